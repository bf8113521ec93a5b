// Benches and whole quarries that the tests of several subjects share.
import ./command { Files, files_with_areas }

pub const top: Str = "Top,120,110\n"
pub const top_and_low: Str = "Top,120,110\nLow,110,100\n"
pub const three_benches: Str = "Top,120,110\nMiddle,110,100\nBottom,100,90\n"

const benches_csv: [u8] = embed "../../example/benches.csv"
const holes_csv: [u8] = embed "../../example/holes.csv"
const samples_csv: [u8] = embed "../../example/samples.csv"

pub const example = Files { benches: benches_csv, holes: holes_csv, samples: samples_csv }

// Two holes through both benches, one of them slanted, and one that stops at the top one's floor.
pub const three_holes = files_with_areas(
  top_and_low,
  "A,120,90,20,400\nB,116,30,32,600\nC,120,90,10,100\n",
  "A,0,9,54,1,1\nA,9,10,,,\nA,10,11,54,1,1\nA,11,12,54,1,1\nA,12,20,32,2,30\n"
    + "B,0,4,50,2,5\nB,4,12,50,2,5\nB,12,32,45,3,10\nC,0,10,55,0.5,0.5\n",
)
