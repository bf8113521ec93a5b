// Benches and whole quarries that the tests of several subjects share.
import ./command { Files, files_with_areas }

pub const top: Str = "Top,120,110\n"
pub const top_and_low: Str = "Top,120,110\nLow,110,100\n"
pub const three_benches: Str = "Top,120,110\nMiddle,110,100\nBottom,100,90\n"

const benches_csv: [u8] = embed "../../example/benches.csv"
const holes_csv: [u8] = embed "../../example/holes.csv"
const samples_csv: [u8] = embed "../../example/samples.csv"

pub const example = Files { benches: benches_csv, holes: holes_csv, samples: samples_csv }

// Two holes through both benches, one of them slanted, and one that stops at the top one's floor.
pub const three_holes = files_with_areas(
  top_and_low,
  "A,120,90,20,400\nB,116,30,32,600\nC,120,90,10,100\n",
  "A,0,9,54,1,1\nA,9,10,,,\nA,10,11,54,1,1\nA,11,12,54,1,1\nA,12,20,32,2,30\n"
    + "B,0,4,50,2,5\nB,4,12,50,2,5\nB,12,32,45,3,10\nC,0,10,55,0.5,0.5\n",
)

pub table Rock | oxides: Str {
  lime         | "54,1,1"
  cement       | "50,2,5"
  aggregate    | "44,2,10"
  shale        | "5,2,60"
}

pub type SmallArea = Int where 1 <= it <= 500
pub type CoreMetres = Int where 0 <= it <= 10

// A hole through one 10 m bench. What isn't core is logged as lost, or has no row.
pub data Column { area: SmallArea, rock: Rock, core: CoreMetres, is_loss_logged: Bool }

pub fn files_of_columns(columns: [Column]) -> Files {
  var holes = "", samples = ""
  for i, Column { area, rock, core, is_loss_logged } in columns {
    holes += "H{i},120,90,10,{area}\n"
    if core > 0 { samples += "H{i},0,{core},{rock.oxides}\n" }
    if core < 10 and is_loss_logged { samples += "H{i},{core},10,,,\n" }
  }

  files_with_areas(top, holes, samples)
}
