// benches BENCHES HOLES SAMPLES
//
// Reads the three files, grades every block both ways, and prints what changed.
import cli
import glue
import io
import system
import ./blocks { Block }
import ./composite { MinSampled }
import ./legacy { Legacy }
import ./listings
import ./outside { Outside }
import ./report { Report, Weighed }
import ./rounding { Precision, Step }
import ./sheets
import ./survey { Benches, Density, Hole }
import ./weight { Weighing }
import ./whole_bench { BenchTotals, WholeBench }

// Averages drill samples by their length within each bench, and lists the blocks that change grade.
data Options {
  benches: cli.File,             // CSV with the columns bench, crest and floor
  holes: cli.File,               // CSV with the columns hole, collar, dip and depth
  samples: cli.File,             // CSV with the columns hole, from, to, cao, mgo and sio2
  min_sampled: MinSampled = 75,  // leave a block ungraded if less of it than this was sampled
  density: Density?,             // tonnes per cubic metre; HOLES then needs the column area
  round: Step?,                  // show each bench's tonnes in multiples of this; needs --density
  list: Listing?,                // print them all as CSV, in place of the report
}

type Listing = blocks | pieces | tonnes

Options is cli.Cli {
  benches as "BENCHES"
  holes as "HOLES"
  samples as "SAMPLES"
  min_sampled as "--min-sampled PERCENT"
  density as "--density DENSITY"
  round as "--round STEP"
  list as "--list"
}

// What's to be printed. The listing of tonnes is the only one that can't do without a density.
type Output = report | blocks | pieces | tonnes(Density)

fn Options.output(self) -> Output {
  claim fails == (@density is none and (@list == :tonnes or @round is not none))
  claim if succeeds {
    match result {
      :report => @list is none
      :blocks => @list == :blocks
      :pieces => @list == :pieces
      :tonnes(density) => @list == :tonnes and @density == density
    }
  }

  output: Output = match @list {
    none => :report
    some(:blocks) => :blocks
    some(:pieces) => :pieces
    some(:tonnes) =>
      :tonnes(@density else fail cli.invalid("benches", "--list tonnes needs --density"))
  }

  if @round is not none and @density is none {
    fail cli.invalid("benches", "--round needs --density")
  }

  output
}

fn Options.precision(self) -> Precision {
  if @round is some(step) { :rounded_to(step) } else { :exact }
}

// Python is given this many holes at a time. Fewer would need more calls, and more would need more
// memory.
const batch_size = 100

type Failure { message: Text }

// Whatever is printed, every block and bench is judged by the share on the command line, and the
// report names that share.
spec fn was_asked_for(share: MinSampled) -> Bool {
  any cli.read<Options>(_, _, _, _, _) returned options { share == options.min_sampled }
}

claim before composite.by_bench(_, _, share) { was_asked_for(share) }
claim before whole_bench.totals(_, _, _, share, _) { was_asked_for(share) }
claim before report.text_of(shown) { was_asked_for(shown.min_sampled) }

// All stone is weighed at the density on the command line, if there is one, by the areas that were
// read.
spec fn is_given_weighing(weighing: Weighing?) -> Bool {
  any cli.read<Options>(_, _, _, _, _) returned options {
    weighing?.density == options.density
      and if weighing is some(known) {
        any sheets.read_holes_and_areas(_) returned found { found.1 == known.areas }
      }
  }
}

claim before whole_bench.totals(_, _, _, _, weighing) { is_given_weighing(weighing) }
claim before report.text_of(shown) { is_given_weighing(shown.weighed?.weighing) }
claim before listings.of_blocks(_, weighing) { is_given_weighing(weighing) }

// The benches' tonnes are shown to the step on the command line, if there is one.
spec fn is_given_step(precision: Precision) -> Bool {
  any cli.read<Options>(_, _, _, _, _) returned options {
    if precision is :rounded_to(step) { options.round == step } else { options.round is none }
  }
}

claim before report.text_of(shown) {
  if shown.weighed is some(weighed) { is_given_step(weighed.precision) }
}

claim before listings.of_tonnes(_, precision) { is_given_step(precision) }

// Without a density, no area is read, so none can be refused.
claim before sheets.read_holes_and_areas(_) {
  any cli.read<Options>(_, _, _, _, _) returned options { options.density is not none }
}

// The limits that these two put on calls to Python cover the whole program.
claim never uses Legacy except [blocks_of, graded_benches]

fn read_sheet<T: Owned>(file: cli.File, parse: fn(Str) -> T fails sheets.Invalid) -> T {
  text = io.read_text(file.path()) catch e { fail Failure { message: "{e.unquoted()}" } }
  parse(text) catch e { fail Failure { message: "{file}: {e.message}" } }
}

fn python_failure(error: glue.LibraryError) -> Failure {
  Failure { message: "the Python module failed: {error}" }
}

fn blocks_of(holes: [Hole], benches: Benches, min_sampled: MinSampled) -> List<Block> {
  // Each hole is graded once, in order, and all of its blocks are kept.
  claim before blocks.of_holes(batch, levels, share) {
    start = batch_size * blocks.of_holes.calls.size
    start < holes.size
      and batch == holes[start..min(start + batch_size, holes.size)]
      and levels == benches
      and share == min_sampled
  }

  claim if succeeds {
    found = blocks.of_holes.calls.map(call => call.result else [])
    batch_size * found.size >= holes.size and result == found.flat_map(part => part)
  }

  // A hole that couldn't be graded is never skipped.
  claim fails == (blocks.of_holes failed _)

  // Calls to Python are slow, so a hundred holes share two, however many blocks they have.
  claim Legacy.averages.calls.size + Legacy.grades.calls.size <= 2 * holes.size.ceil_div(100)

  var all = List<Block>()
  for done in 0..holes.size.ceil_div(batch_size) {
    invariant blocks.of_holes.calls.size == done
    invariant Legacy.averages.calls.size + Legacy.grades.calls.size <= 2 * done

    batch = holes[done * batch_size..].first_items(batch_size)
    all += blocks.of_holes(batch, benches, min_sampled) catch e { fail python_failure(e) }
  }

  all
}

fn graded_benches(totals: [BenchTotals]) -> List<WholeBench> {
  claim if succeeds {
    any whole_bench.with_grades(asked) returned graded { asked == totals and graded == result }
  }

  claim fails == (whole_bench.with_grades failed _)
  claim Legacy.averages.calls.size + Legacy.grades.calls.size <= 1

  whole_bench.with_grades(totals) catch e { fail python_failure(e) }
}

// Whether these are the benches, and the holes with their samples, that were read.
spec fn were_read(holes: [Hole], benches: Benches) -> Bool {
  (any sheets.read_benches(_) returned found { found == benches })
    and any sheets.read_samples(_, empty) returned found {
      found == holes
        and (sheets.read_holes returned empty
          or any sheets.read_holes_and_areas(_) returned both { both.0 == empty })
    }
}

spec fn are_all_blocks(all: [Block]) -> Bool {
  any blocks_of(holes, benches, _) returned found { found == all and were_read(holes, benches) }
}

// Whether these are the names of just the holes that were read and have no block.
spec fn are_in_no_bench(names: [Text]) -> Bool {
  any blocks_of(holes, benches, _) returned all {
    were_read(holes, benches) and names == blocks.holes_in_no_bench(holes, all)
  }
}

// Whether these are the lengths in no bench of all the samples that were read.
spec fn is_all_outside(lengths: Outside) -> Bool {
  any outside.of_holes(holes, benches) returned found {
    found == lengths and were_read(holes, benches)
  }
}

// Whether these are the totals of all the blocks, holes and benches.
spec fn are_all_totals(totals: [BenchTotals]) -> Bool {
  any whole_bench.totals(holes, benches, all, _, _) returned found {
    found == totals and were_read(holes, benches) and are_all_blocks(all)
  }
}

spec fn are_all_benches(benches: [WholeBench]) -> Bool {
  any graded_benches(totals) returned found { found == benches and are_all_totals(totals) }
}

// A listing has no place for these holes, so they go to standard error.
fn warn_of_no_bench(holes: [Text]) {
  claim Log.line.calls.size == holes.size

  for name in holes {
    Log.line("benches: hole {system.unquoted_line(name)} is in no bench")
  }
}

// The holes have their samples.
data Quarry { benches: Benches, holes: List<Hole> }

fn with_samples(file: cli.File, take benches: Benches, holes: [Hole]) -> Quarry {
  Quarry { benches, holes: read_sheet(file, text => sheets.read_samples(text, holes)) }
}

fn read_weighed_quarry(options: Options, density: Density) -> (Quarry, Weighing) {
  benches = read_sheet(options.benches, sheets.read_benches)
  (holes, areas) = read_sheet(options.holes, sheets.read_holes_and_areas)
  (with_samples(options.samples, benches, holes), Weighing { density, areas })
}

fn read_quarry(options: Options) -> (Quarry, Weighing?) {
  if options.density is some(density) { return read_weighed_quarry(options, density) }

  benches = read_sheet(options.benches, sheets.read_benches)
  holes = read_sheet(options.holes, sheets.read_holes)
  (with_samples(options.samples, benches, holes), none)
}

fn report_on(options: Options) -> Text {
  claim if succeeds {
    any report.text_of(shown) returned text {
      result == text
        and are_all_blocks(shown.blocks)
        and are_in_no_bench(shown.holes_in_no_bench)
        and is_all_outside(shown.samples_in_no_bench)
        and if shown.weighed is some(weighed) { are_all_benches(weighed.benches) }
    }
  }

  (Quarry { benches, holes }, weighing) = read_quarry(options)
  all = blocks_of(holes, benches, options.min_sampled)
  weighed = if weighing is some(known) {
    totals = whole_bench.totals(holes, benches, all, options.min_sampled, known)
    Weighed { weighing: known, benches: graded_benches(totals), precision: options.precision() }
  } else {
    none
  }

  report.text_of(Report {
    holes_in_no_bench: blocks.holes_in_no_bench(holes, all),
    samples_in_no_bench: outside.of_holes(holes, benches),
    blocks: all,
    min_sampled: options.min_sampled,
    weighed,
  })
}

fn list_blocks(options: Options) -> Text {
  claim if succeeds {
    any listings.of_blocks(all, _) returned text {
      result == text
        and are_all_blocks(all)
        and any warn_of_no_bench(names) returned _ { are_in_no_bench(names) }
    }
  }

  (Quarry { benches, holes }, weighing) = read_quarry(options)
  all = blocks_of(holes, benches, options.min_sampled)
  warn_of_no_bench(blocks.holes_in_no_bench(holes, all))
  listings.of_blocks(all, weighing)
}

fn list_pieces(options: Options) -> Text {
  claim if succeeds {
    any listings.of_pieces(holes, benches) returned text {
      result == text and were_read(holes, benches)
    }
  }

  (Quarry { benches, holes }, _) = read_quarry(options)
  listings.of_pieces(holes, benches)
}

fn list_tonnes(options: Options, density: Density) -> Text {
  claim if succeeds {
    any listings.of_tonnes(totals, _) returned text {
      result == text
        and are_all_totals(totals)
        and any warn_of_no_bench(names) returned _ { are_in_no_bench(names) }
    }
  }

  (Quarry { benches, holes }, weighing) = read_weighed_quarry(options, density)
  all = blocks_of(holes, benches, options.min_sampled)
  warn_of_no_bench(blocks.holes_in_no_bench(holes, all))
  totals = whole_bench.totals(holes, benches, all, options.min_sampled, weighing)
  listings.of_tonnes(totals, options.precision())
}

fn run(options: Options) {
  // What's printed is the whole report or listing that was asked for, of all that was read.
  claim before io.write_stdout(output) {
    match options.list {
      none => report_on returned output
      some(:blocks) => list_blocks returned output
      some(:pieces) => list_pieces returned output
      some(:tonnes) => list_tonnes returned output
    }
  }

  // No hole or bench is graded twice, and no hole is named twice.
  claim blocks_of.calls.size <= 1
    and graded_benches.calls.size <= 1
    and warn_of_no_bench.calls.size <= 1

  claim io.write_stdout.calls.size <= 1
  claim if succeeds { io.write_stdout returned _ }
  claim fails
    == (Options.output failed _
      or read_sheet failed _
      or blocks_of failed _
      or graded_benches failed _
      or io.write_stdout failed _)

  output = match options.output() {
    :report => report_on(options)
    :blocks => list_blocks(options)
    :pieces => list_pieces(options)
    :tonnes(density) => list_tonnes(options, density)
  }

  io.write_stdout(output) catch e { fail Failure { message: "the output is incomplete: {e}" } }
}

fn main() -> u8 {
  options = cli.read<Options>("benches") catch e { return cli.report(e) }
  run(options) catch e {
    return match e {
      cli.Error(usage) => cli.report(usage)
      Failure(failure) => io.report(1, "benches: {system.unquoted_line(failure.message)}")
    }
  }

  0
}
