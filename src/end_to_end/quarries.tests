// Benches and whole quarries that the tests of several subjects share.
import ./command { Files }

pub const top: Str = "Top,120,110\n"
pub const top_and_low: Str = "Top,120,110\nLow,110,100\n"
pub const three_benches: Str = "Top,120,110\nMiddle,110,100\nBottom,100,90\n"

const benches_csv: [u8] = embed "../../example/benches.csv"
const holes_csv: [u8] = embed "../../example/holes.csv"
const samples_csv: [u8] = embed "../../example/samples.csv"

pub const example = Files { benches: benches_csv, holes: holes_csv, samples: samples_csv }
