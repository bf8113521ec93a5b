// Reads the benches, holes and samples from CSV. A mistake refuses the whole file, since a row that
// was skipped could change a grade.
import csv
import ./survey {
  Area, Assay, Bench, Benches, Content, Depth, Dip, Elevation, Hole, Percent, Sample,
}

pub data Invalid { message: Text }

// A sample's three oxides may add up to a little over 100%, for the laboratory's error.
const max_oxides: Percent = 101

type Name = Text where not it.is_empty(), "can't be empty"

data BenchRow { bench: Name, crest: Elevation, floor: Elevation }
data HoleRow { hole: Name, collar: Elevation, dip: Dip, depth: Depth }
data SampleRow { hole: Name, from: Depth, to: Depth, cao: Content?, mgo: Content?, sio2: Content? }

BenchRow is csv.Csv
HoleRow is csv.Csv
SampleRow is csv.Csv

// This repeats a HoleRow's fields. Sharing them by format.Flat would make wide files slower to
// read, and could change which of a row's mistakes is named.
data AreaRow { hole: Name, collar: Elevation, dip: Dip, depth: Depth, area: Area }

AreaRow is csv.Csv

data Numbered<T> { line: Int, value: T }

fn invalid(line: Int, problem: Str) -> Invalid { Invalid { message: "line {line}: {problem}" } }

// The numbers of the lines that aren't blank, among the first `count`.
spec fn filled_lines(lines: [Str], count: Int) -> [Int] {
  require count <= lines.size

  range_list(0, count).filter(i => not is_blank_row(lines[i])).map(i => i + 1)
}

// Headings may be in any case and order, and other columns and blank rows are ignored.
fn rows_of<T: csv.Csv + Owned>(text: Str) -> List<Numbered<T>> {
  // No row that the CSV reader finds is dropped.
  claim if succeeds {
    result.size == csv.LineReader.add_line.calls.count(call => call.result == :row)
  }

  // The first line that isn't blank has the headings, and each later one is one row.
  spec lines = text.trim_prefix("\u{feff}").lines()
  spec filled = filled_lines(lines, lines.size)
  claim if succeeds {
    filled.size == result.size + 1 and every i, row in result { row.line == filled[i + 1] }
  }

  var rows = List<Numbered<T>>()
  var reader = csv.named_line_reader_with(csv.Options {
    header_rules: csv.HeaderRules { duplicate_names: :first },
    max_row_bytes: text.size + 1,
  })

  var has_headings = false
  for at, line in text.trim_prefix("\u{feff}").lines() {
    spec so_far = filled_lines(lines, at)

    invariant if has_headings {
      so_far.size == rows.size + 1
    } else {
      so_far.size == 0 and rows.size == 0
    }

    invariant every i, row in rows { row.line == so_far[i + 1] }

    if is_blank_row(line) { continue }

    number = at + 1
    outcome = if has_headings { reader.add_line(line) } else { reader.add_line(line.lower_ascii()) }
    if outcome is :invalid(problem) { fail invalid(number, "{problem.message()}") }

    // CSV allows a line break between quotes, but then two ditto marks would swallow rows.
    if reader.is_mid_row() {
      fail invalid(number, "a quote isn't closed on this line, and a cell can't hold a line break")
    }

    if line.has('\r') { fail invalid(number, "a cell can't hold a line break") }

    match (has_headings, outcome) {
      (false, :need_input) => check_headings<T>(reader.names)
      (true, :row) => rows.push(decoded<T>(reader, number))
      else => panic("the reader takes its first line as the headings, and each later one as a row")
    }

    has_headings = true
  }

  if not has_headings { check_headings<T>([]) }
  rows
}

fn is_blank_row(line: Str) -> Bool {
  line.split(',').all(cell => cell.is_blank() or is_quoted_blank(cell))
}

fn is_quoted_blank(cell: Str) -> Bool {
  not cell.has('\r') and (cell.strip_prefix(`"`)?.strip_suffix(`"`)?.is_blank() else false)
}

fn check_headings<T: csv.Csv>(headings: [Text]) {
  for column in csv.column_names<T>() {
    count = headings.count(heading => heading.trim() == column)
    if count == 0 { fail Invalid { message: "there's no column named {column}" } }
    if count > 1 {
      fail Invalid { message: "there's more than one column named {column}" }
    }
  }
}

fn decoded<T: csv.Csv + Owned>(reader: csv.LineReader, line: Int) -> Numbered<T> {
  value = reader.decode<T>(csv.RecordOptions { trim_cells: true }) catch e {
    fail invalid(line, "{e.column}: {e.message}")
  }

  Numbered { line, value }
}

// The rows may come in any order.
pub fn read_benches(text: Str) -> Benches {
  claim if succeeds {
    any rows_of<BenchRow>(source) returned rows {
      source == text and last benches_of(rows) returned found and found == result
    }
  }

  claim fails == (rows_of failed _ or benches_of failed _)

  benches_of(rows_of<BenchRow>(text))
}

spec fn BenchRow.describes(self, bench: Bench) -> Bool {
  bench.name == @bench and bench.crest == @crest and bench.floor == @floor
}

fn from_the_top(rows: [Numbered<BenchRow>]) -> List<Numbered<BenchRow>> {
  claim is_permutation(result, rows)
  claim every i in 1..result.size { result[i].value.crest <= result[i - 1].value.crest }

  rows.sorted_by(row => -row.value.crest)
}

fn benches_of(rows: [Numbered<BenchRow>]) -> Benches {
  // Benches that have their own names and meet are always accepted.
  spec top_down = from_the_top(rows)
  claim succeeds
    == (rows.size > 0
      and top_down.all_distinct(row => row.value.bench)
      and (every row in top_down { row.value.floor < row.value.crest })
      and every i in 1..top_down.size { top_down[i].value.crest == top_down[i - 1].value.floor })

  // Each row is one bench. No two share a name, which the older module would pool.
  claim if succeeds {
    result.size == rows.size and result.all_distinct(bench => bench.name) and every row in rows {
      any bench in result { row.value.describes(bench) }
    }
  }

  var benches = List<Bench>(), names = Set<Text>()
  sorted = from_the_top(rows)
  for at, Numbered { line, value: row } in sorted {
    invariant benches.size == at and every i, bench in benches { sorted[i].value.describes(bench) }
    invariant every name: Text {
      names.has(name) == any bench in benches { bench.name == name }
    }

    invariant benches.all_distinct(bench => bench.name)

    if row.floor >= row.crest { fail invalid(line, "the floor must be below the crest") }
    if names.has(row.bench) { fail invalid(line, "bench {row.bench} is listed twice") }
    if benches.last() is some(above) and above.floor != row.crest {
      fail invalid(
        line,
        "the crest must be {above.floor}, which is the floor of bench {above.name}",
      )
    }

    names.add(row.bench)
    benches.push(Bench { name: row.bench, crest: row.crest, floor: row.floor })
  }

  if benches.is_empty() { fail Invalid { message: "there are no benches" } }
  benches
}

// Returns the holes in the file's order, with no samples yet.
pub fn read_holes(text: Str) -> List<Hole> {
  claim if succeeds {
    any rows_of<HoleRow>(source) returned rows {
      source == text and last holes_of(rows) returned found and found == result
    }
  }

  claim fails == (rows_of failed _ or holes_of failed _)

  holes_of(rows_of<HoleRow>(text))
}

spec fn HoleRow.describes(self, hole: Hole) -> Bool {
  hole.name == @hole and hole.collar == @collar and hole.dip == @dip and hole.depth == @depth
}

fn holes_of(rows: [Numbered<HoleRow>]) -> List<Hole> {
  claim succeeds == rows.all_distinct(row => row.value.hole)
  claim if succeeds {
    result.size == rows.size and every i, hole in result { rows[i].value.describes(hole) }
  }

  var holes = List<Hole>(), names = Set<Text>()
  for at, Numbered { line, value: row } in rows {
    invariant every name: Text {
      names.has(name) == any i in 0..at { rows[i].value.hole == name }
    }

    if names.has(row.hole) { fail invalid(line, "hole {row.hole} is listed twice") }
    names.add(row.hole)
    holes.push(Hole {
      name: row.hole,
      collar: row.collar,
      dip: row.dip,
      depth: row.depth,
      samples: [],
    })
  }

  holes
}

fn without_area(row: Numbered<AreaRow>) -> Numbered<HoleRow> {
  claim result.value.hole == row.value.hole
    and result.value.collar == row.value.collar
    and result.value.dip == row.value.dip
    and result.value.depth == row.value.depth

  AreaRow { hole, collar, dip, depth, .. } = row.value
  Numbered { line: row.line, value: HoleRow { hole, collar, dip, depth } }
}

// Like read_holes, but every hole has to have an area, and those are returned by name.
pub fn read_holes_and_areas(text: Str) -> (List<Hole>, Map<Text, Area>) {
  claim if succeeds {
    any rows_of<AreaRow>(source) returned rows {
      source == text
        and (any holes_of(plain) returned found {
          plain == rows.map(without_area) and found == result.0
        })
        and every row in rows { result.1.get(row.value.hole) == row.value.area }
    }
  }

  claim if succeeds {
    every hole in result.0 { result.1.has(hole.name) }
  }

  claim fails == (rows_of failed _ or holes_of failed _)

  rows = rows_of<AreaRow>(text)
  (holes_of(rows.map(without_area)), Map.of(rows, row => (row.value.hole, row.value.area)))
}

// Returns the holes with their samples. The rows may come in any order.
pub fn read_samples(text: Str, holes: [Hole]) -> List<Hole> {
  claim if succeeds {
    any rows_of<SampleRow>(source) returned rows {
      source == text and last with_samples(holes, rows) returned found and found == result
    }
  }

  claim fails == (rows_of failed _ or with_samples failed _)

  // No impossible analysis gets as far as being averaged, graded or listed.
  claim if succeeds {
    every hole in result {
      every sample in hole.samples {
        if sample.assay is some(assay) { assay.cao + assay.mgo + assay.sio2 <= 101 }
      }
    }
  }

  with_samples(holes, rows_of<SampleRow>(text))
}

// An empty cell matches only lost core, and never a 0.
spec fn SampleRow.describes(self, sample: Sample) -> Bool {
  sample.from == @from
    and sample.to == @to
    and sample.assay?.cao == @cao
    and sample.assay?.mgo == @mgo
    and sample.assay?.sio2 == @sio2
}

spec fn SampleRow.fits(self, hole_depth: Depth) -> Bool {
  @from < @to <= hole_depth and (@is_lost() or @is_measured())
}

spec fn SampleRow.is_apart_from(self, other: SampleRow) -> Bool {
  @hole != other.hole or @to <= other.from or other.to <= @from
}

spec fn has_no_mistake(rows: [Numbered<SampleRow>], holes: [Hole]) -> Bool {
  every i, row in rows {
    holes.any(hole => hole.name == row.value.hole)
      and (every hole in holes {
        if hole.name == row.value.hole { row.value.fits(hole.depth) }
      })
      and every j in 0..i { row.value.is_apart_from(rows[j].value) }
  }
}

spec fn is_same_drilling(a: Hole, b: Hole) -> Bool {
  a.name == b.name and a.collar == b.collar and a.dip == b.dip and a.depth == b.depth
}

fn with_samples(holes: [Hole], rows: [Numbered<SampleRow>]) -> List<Hole> {
  claim if has_no_mistake(rows, holes) { succeeds }
  claim if succeeds {
    result.size == holes.size and every i, hole in result { is_same_drilling(hole, holes[i]) }
  }

  // Every row is a sample of the hole that it names, and there are no other samples.
  claim if succeeds {
    every row in rows {
      any hole in result {
        hole.name == row.value.hole and any sample in hole.samples { row.value.describes(sample) }
      }
    }
  }

  claim if succeeds {
    every hole in result {
      every sample in hole.samples {
        any row in rows { hole.name == row.value.hole and row.value.describes(sample) }
      }
    }
  }

  positions = positions_of(holes)
  var by_hole = List.filled(holes.size, List<Numbered<Sample>>())
  for done, Numbered { line, value: row } in rows {
    invariant every k in 0..done {
      positions.get(rows[k].value.hole) is some(i)
        and any sample in by_hole[i] { rows[k].value.describes(sample.value) }
    }

    invariant every i, samples in by_hole {
      every sample in samples {
        any earlier in rows[..done] {
          holes[i].name == earlier.value.hole and earlier.value.describes(sample.value)
        }
      }
    }

    invariant if has_no_mistake(rows, holes) {
      every samples in by_hole { are_all_apart(samples) }
    }

    at = positions.get(row.hole) else fail invalid(line, "hole {row.hole} isn't among the holes")
    by_hole[at].push(Numbered { line, value: sample_of(row, line, holes[at].depth) })
  }

  var filled = List<Hole>()
  for i, hole in holes {
    invariant filled.size == i and every k, done in filled { is_same_drilling(done, holes[k]) }
    invariant every k, done in filled {
      is_permutation(done.samples, by_hole[k].map(sample => sample.value))
    }

    filled.push(Hole { ..hole, samples: in_order(by_hole[i]) })
  }

  filled
}

fn positions_of(holes: [Hole]) -> Map<Text, Int> {
  claim every hole in holes { result.has(hole.name) }
  claim every name, at in result { 0 <= at < holes.size and holes[at].name == name }

  Map.of_pairs(List.filled_by(holes.size, i => (holes[i].name, i)))
}

fn sample_of(row: SampleRow, line: Int, hole_depth: Depth) -> Sample {
  claim succeeds == row.fits(hole_depth)
  claim if succeeds { row.describes(result) }

  if row.to <= row.from { fail invalid(line, "to must be greater than from") }
  if row.to > hole_depth {
    fail invalid(line, "the sample goes past the end of hole {row.hole}, at {hole_depth}")
  }

  Sample { from: row.from, to: row.to, assay: assay_of(row, line) }
}

spec fn SampleRow.is_lost(self) -> Bool { @cao is none and @mgo is none and @sio2 is none }

// A 0 in just one or two of the oxides is a measurement.
spec fn SampleRow.is_measured(self) -> Bool {
  @cao is some(cao) and @mgo is some(mgo) and @sio2 is some(sio2) and 0 < cao + mgo + sio2 <= 101
}

fn assay_of(row: SampleRow, line: Int) -> Assay? {
  // Lost core and measurements are always accepted, and neither is taken for the other.
  claim succeeds == (row.is_lost() or row.is_measured())
  claim if succeeds { (result is none) == row.is_lost() }

  // An empty cell is never read as a number, and no analysis is all zeros.
  claim if succeeds and result is some(assay) {
    row.cao == assay.cao
      and row.mgo == assay.mgo
      and row.sio2 == assay.sio2
      and (assay.cao > 0 or assay.mgo > 0 or assay.sio2 > 0)
  }

  match (row.cao, row.mgo, row.sio2) {
    (none, none, none) => none
    (some(cao), some(mgo), some(sio2)) => {
      // No stone analyses as nothing at all, so this is lost core that someone typed as zeros.
      if cao == 0 and mgo == 0 and sio2 == 0 {
        fail invalid(line, "every oxide is 0; if the core was lost, leave them empty")
      }

      total = cao + mgo + sio2
      if total > max_oxides {
        fail invalid(line, "the oxides add up to {total}%, which is more than {max_oxides}%")
      }

      Assay { cao, mgo, sio2 }
    }
    else => fail invalid(line, "give all three oxides, or none if the core was lost")
  }
}

spec fn are_all_apart(samples: [Numbered<Sample>]) -> Bool {
  every i, a in samples {
    every j in 0..i {
      a.value.to <= samples[j].value.from or samples[j].value.to <= a.value.from
    }
  }
}

fn in_order(samples: [Numbered<Sample>]) -> survey.Samples {
  claim if succeeds { is_permutation(result, samples.map(sample => sample.value)) }

  claim if are_all_apart(samples) { succeeds }

  sorted = samples.sorted_by(sample => sample.value.from)
  for i in 1..sorted.size {
    if sorted[i].value.from < sorted[i - 1].value.to {
      fail invalid(sorted[i].line, "the sample overlaps the one on line {sorted[i - 1].line}")
    }
  }

  sorted.map(sample => sample.value)
}
