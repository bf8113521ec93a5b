// Benches and whole quarries that the tests of several subjects share.
import ./command { Files, files_with_areas }

pub const top: Str = "Top,120,110\n"
pub const top_and_low: Str = "Top,120,110\nLow,110,100\n"
pub const three_benches: Str = "Top,120,110\nMiddle,110,100\nBottom,100,90\n"

const benches_csv: [u8] = embed "../../example/benches.csv"
const holes_csv: [u8] = embed "../../example/holes.csv"
const samples_csv: [u8] = embed "../../example/samples.csv"

pub const example = Files { benches: benches_csv, holes: holes_csv, samples: samples_csv }

// Two holes through both benches, one of them slanted, and one that stops at the top one's floor.
pub const three_holes = files_with_areas(
  top_and_low,
  "A,120,90,20,400\nB,116,30,32,600\nC,120,90,10,100\n",
  "A,0,9,54,1,1\nA,9,10,,,\nA,10,11,54,1,1\nA,11,12,54,1,1\nA,12,20,32,2,30\n"
    + "B,0,4,50,2,5\nB,4,12,50,2,5\nB,12,32,45,3,10\nC,0,10,55,0.5,0.5\n",
)

// Benches of 19,080 t each, where the low one has saleable, waste and ungraded stone.
pub const mixed_benches = files_with_areas(
  "Top,100,90\nLow,90,80\n",
  "A,100,90,20,410\nB,100,90,20,230\nC,100,90,10,80\n",
  "A,0,8,54,1,1\nA,8,10,,,\nA,10,20,50,2,5\nB,0,10,50,2,5\nB,10,20,30,2,35\nC,0,10,54,1,1\n",
)

// Benches of 2,500 t, 2,499 t and 400 t.
pub const small_benches = files_with_areas(
  "Top,100,90\nMid,90,80.004\nLow,80.004,78.404\n",
  "A,100,90,21.596,100\n",
  "A,0,10,54,1,1\nA,10,19.996,50,2,5\nA,19.996,21.596,54,1,1\n",
)

// One bench, with a hole of lime and a hole of lost core.
pub fn lime_and_lost(lime_area: Int, lost_area: Int) -> Files {
  holes = "A,100,90,10,{lime_area}\nB,100,90,10,{lost_area}\n"
  files_with_areas("Top,100,90\n", holes, "A,0,10,54,1,1\nB,0,10,,,\n")
}

pub table Rock | oxides: Str {
  lime         | "54,1,1"
  cement       | "50,2,5"
  aggregate    | "44,2,10"
  shale        | "5,2,60"
}

pub type SmallArea = Int where 1 <= it <= 500
pub type CoreMetres = Int where 0 <= it <= 10

// A hole through one 10 m bench. What isn't core is logged as lost, or has no row.
pub data Column { area: SmallArea, rock: Rock, core: CoreMetres, is_loss_logged: Bool }

pub fn files_of_columns(columns: [Column]) -> Files {
  var holes = "", samples = ""
  for i, Column { area, rock, core, is_loss_logged } in columns {
    holes += "H{i},120,90,10,{area}\n"
    if core > 0 { samples += "H{i},0,{core},{rock.oxides}\n" }
    if core < 10 and is_loss_logged { samples += "H{i},{core},10,,,\n" }
  }

  files_with_areas(top, holes, samples)
}
