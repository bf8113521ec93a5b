// benches BENCHES HOLES SAMPLES
//
// Reads the three files, grades every block both ways, and prints what changed.
import cli
import glue
import io
import system
import ./blocks
import ./composite { MinSampled }
import ./report
import ./sheets

// Averages drill samples by their length within each bench, and lists the blocks that change grade.
data Options {
  benches: cli.File,             // CSV with the columns bench, crest and floor
  holes: cli.File,               // CSV with the columns hole, collar, dip and depth
  samples: cli.File,             // CSV with the columns hole, from, to, cao, mgo and sio2
  min_sampled: MinSampled = 75,  // leave a block ungraded if less of it than this was sampled
}

Options is cli.Cli {
  benches as "BENCHES"
  holes as "HOLES"
  samples as "SAMPLES"
  min_sampled as "--min-sampled PERCENT"
}

type Failure { message: Text }

fn read_sheet<T: Owned>(file: cli.File, parse: fn(Str) -> T fails sheets.Invalid) -> T {
  text = io.read_text(file.path()) catch e { fail Failure { message: "{e.unquoted()}" } }
  parse(text) catch e { fail Failure { message: "{file}: {e.message}" } }
}

fn run(options: Options) {
  benches = read_sheet(options.benches, sheets.read_benches)
  empty_holes = read_sheet(options.holes, sheets.read_holes)
  holes = read_sheet(options.samples, text => sheets.read_samples(text, empty_holes))

  all = holes.flat_map(
    hole => blocks.of_hole(hole, benches, options.min_sampled)
  ) catch glue.LibraryError(e) {
    fail Failure { message: "the Python module failed: {e}" }
  }

  io.write_stdout(report.changes(all, options.min_sampled)) catch e {
    fail Failure { message: "the output is incomplete: {e}" }
  }
}

fn main() -> u8 {
  options = cli.read<Options>("benches") catch e { return cli.report(e) }
  run(options) catch e {
    return io.report(1, "benches: {system.unquoted_line(e.message)}")
  }

  0
}
