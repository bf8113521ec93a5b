// benches BENCHES HOLES SAMPLES
//
// Reads the three files, grades every block both ways, and prints what changed.
import cli
import io
import system
import ./blocks { Block }
import ./composite { MinSampled }
import ./listings
import ./report
import ./sheets
import ./survey { Benches, Hole }

// Averages drill samples by their length within each bench, and lists the blocks that change grade.
data Options {
  benches: cli.File,             // CSV with the columns bench, crest and floor
  holes: cli.File,               // CSV with the columns hole, collar, dip and depth
  samples: cli.File,             // CSV with the columns hole, from, to, cao, mgo and sio2
  min_sampled: MinSampled = 75,  // leave a block ungraded if less of it than this was sampled
  list: Listing?,                // print them all as CSV, in place of the report
}

type Listing = blocks | pieces

Options is cli.Cli {
  benches as "BENCHES"
  holes as "HOLES"
  samples as "SAMPLES"
  min_sampled as "--min-sampled PERCENT"
  list as "--list"
}

type Failure { message: Text }

fn read_sheet<T: Owned>(file: cli.File, parse: fn(Str) -> T fails sheets.Invalid) -> T {
  text = io.read_text(file.path()) catch e { fail Failure { message: "{e.unquoted()}" } }
  parse(text) catch e { fail Failure { message: "{file}: {e.message}" } }
}

fn blocks_of(holes: [Hole], benches: Benches, min_sampled: MinSampled) -> List<Block> {
  holes.flat_map(hole => blocks.of_hole(hole, benches, min_sampled)) catch e {
    fail Failure { message: "the Python module failed: {e}" }
  }
}

fn run(options: Options) {
  benches = read_sheet(options.benches, sheets.read_benches)
  empty_holes = read_sheet(options.holes, sheets.read_holes)
  holes = read_sheet(options.samples, text => sheets.read_samples(text, empty_holes))

  output = match options.list {
    none => report.changes(blocks_of(holes, benches, options.min_sampled), options.min_sampled)
    some(:blocks) => listings.of_blocks(blocks_of(holes, benches, options.min_sampled))
    some(:pieces) => listings.of_pieces(holes, benches)
  }

  io.write_stdout(output) catch e { fail Failure { message: "the output is incomplete: {e}" } }
}

fn main() -> u8 {
  options = cli.read<Options>("benches") catch e { return cli.report(e) }
  run(options) catch e {
    return io.report(1, "benches: {system.unquoted_line(e.message)}")
  }

  0
}
