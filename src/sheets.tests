import ./fixtures { hole_of, limestone, sample, two_benches }

fn benches_from(rows: Str) -> Benches { read_benches("bench,crest,floor\n{rows}") }
fn holes_from(rows: Str) -> List<Hole> { read_holes("hole,collar,dip,depth\n{rows}") }

fn samples_from(rows: Str) -> List<Sample> {
  read_samples("hole,from,to,cao,mgo,sio2\n{rows}", [hole_of([])])[0].samples
}

fn refusal<T>(read: fn() -> T fails Invalid) -> Text {
  _ = read() catch e { return e.message }
  "accepted"
}

test "benches are put in order from the top" {
  expect benches_from("lower,90,80\nupper,100,90") == two_benches
}

test "a spreadsheet's headings, spaces, extra columns and blank rows are accepted" {
  text = "\u{feff}Dip, Hole ,Azimuth,COLLAR,Depth\r\n90, H1 ,270, 100.0,20\r\n,,,,\r\n"
  expect read_holes(text) == [hole_of([])]
}

test "a blank row is ignored wherever it is, however many cells it has" {
  blank = each("", "  ", "\t", ",", ", ,,", ",,,,,,", `"","","",""`) + each("\n", "\r\n")
  start = each("", "\u{feff}")
  expect read_holes("{start}{blank}hole,collar,dip,depth\n{blank}H1,100,90,20\n{blank}")
    == [hole_of([])]
  expect refusal(() => holes_from("{blank}H1,100,90,20\n{blank}H1,100,90,20"))
    == "line 5: hole H1 is listed twice"
}

test "other columns may share a heading, but one that's read may not" {
  expect read_holes("note,hole,collar,note,dip,depth,Note\na,H1,100,b,90,20,c") == [hole_of([])]
  expect refusal(() => read_holes("hole,collar,dip,depth,{each("dip", " Dip")}\nH1,100,90,20,60"))
    == "there's more than one column named dip"
}

test "a cell with a line break is refused, even in a column that's read or a row that looks blank" {
  row = each(
    "\"H\n, \n2\",100,90,20",
    "H2,100,90,\"20\n\"",
    "\"\n\",,,",
    "\"H2,100,90,20\nH3,100,90,20",
  )
  expect refusal(() => holes_from("H1,100,90,20\n{row}"))
    == "line 3: a quote isn't closed on this line, and a cell can't hold a line break"
}

test "a lone CR is a line break too" {
  row = each("\"H\r2\",100,90,20", "H2,100,90,\"20\r\"", "\"\r\",,,")
  expect refusal(() => holes_from("H1,100,90,20\n{row}"))
    == "line 3: a cell can't hold a line break"
}

table Note   | cell: Str            | is_one_line: Bool {
  empty      | ""                   | true
  plain      | "grey"               | true
  quoted     | `"chert, 2"" bands"` | true
  ditto      | `"`                  | false
  unclosed   | `"grey`              | false
  with_lf    | "\"a\nb\""           | false
  with_cr_lf | "\"a\r\nb\""         | false
  with_cr    | "\"a\rb\""           | false
  with_blank | "\"\n,,\n\""         | false
}

data TypedRow { note: Note, follows_blank: Bool }
type Sheet = benches | holes | samples

// Row 0 is the headings.
fn Sheet.cells(self, row: Int) -> Text {
  match self {
    :benches => if row == 0 { "bench,crest,floor" } else { "B{row},{1 - row},{-row}" }
    :holes => if row == 0 { "hole,collar,dip,depth" } else { "H{row},100,90,20" }
    :samples => if row == 0 { "hole,from,to,cao,mgo,sio2" } else { "H1,{row - 1},{row},54,1,1" }
  }
}

fn Sheet.count_read(self, text: Str) -> Int {
  match self {
    :benches => read_benches(text).size
    :holes => read_holes(text).size
    :samples => read_samples(text, [hole_of([], depth: 100_000)])[0].samples.size
  }
}

test "every row that was typed is read, or the first that isn't on one line is named" (
  headings: TypedRow,
  first: TypedRow,
  others: List<TypedRow>,
  is_note_first: Bool,
  has_cr_lf: Bool,
) {
  sheet = each(Sheet.all)
  var lines = List<Text>(), broken = List<Int>()
  for i, row in [headings, first] + others {
    if row.follows_blank { lines.push(",,") }
    note = row.note.cell
    lines.push(if is_note_first { "{note},{sheet.cells(i)}" } else { "{sheet.cells(i)},{note}" })
    if not row.note.is_one_line { broken.push(lines.size) }
  }

  text = lines.join(if has_cr_lf { "\r\n" } else { "\n" })
  if broken.first() is some(line) {
    message = refusal(() => sheet.count_read(text))
    expect message.starts_with("line {line}: ") and message.ends_with("can't hold a line break")
  } else {
    expect sheet.count_read(text) == 1 + others.size
  }
}

test "a row that isn't CSV is refused, and never skipped" {
  (rows, problem) = each(
    ("H\"2,100,90,20", csv.ErrorKind.bare_quote),
    ("\"H\"2,100,90,20", :text_after_quote),
    ("H2,100,90,20\rH3,100,90,20", :bare_cr),
    ("H2,100,90,20,5", :wrong_cell_count),
    ("H2", :wrong_cell_count),
  )
  expect refusal(() => holes_from("H1,100,90,20\n{rows}")) == "line 3: {problem.message()}"
}

test "samples are put in order, and empty cells are lost core" {
  expect samples_from("H1,5,20,54,1,1\nH1,0,5,, ,")
    == [sample(0, 5, none), sample(5, 20, limestone)]
}

test "a 0 in one or two oxides is a measurement" {
  assay = Assay { cao: each(0, 0.01), mgo: each(0, 0.01), sio2: each(0, 0.01) }
  row = "H1,0,1,{assay.cao},{assay.mgo},{assay.sio2}"
  if assay == (Assay { cao: 0, mgo: 0, sio2: 0 }) {
    expect refusal(() => samples_from(row)).starts_with("line 2: every oxide is 0")
  } else {
    expect samples_from(row) == [sample(0, 1, assay)]
  }
}

test "the oxides may add up to 101%, and not a hundredth more" {
  (most, more) =
    each(("100,1,0", "100,1,0.01"), ("0,100,1", "0.01,100,1"), ("1,0,100", "1,0.01,100"))
  expect samples_from("H1,0,1,{most}").size == 1
  expect refusal(() => samples_from("H1,0,1,{more}"))
    == "line 2: the oxides add up to 101.01%, which is more than 101.00%"
}

test "an empty oxide beside a measured one is neither 0 nor lost core" {
  oxides = each("54,,", ",1,", ",,1", "54,1,", "54,,1", ",1,1", "0,,")
  expect refusal(() => samples_from("H1,0,1,{oxides}"))
    == "line 2: give all three oxides, or none if the core was lost"
}

test "each sample goes to its own hole" {
  holes = holes_from("A,100,90,9\nB,100,90,9\nC,100,90,9")
  filled = read_samples("hole,from,to,cao,mgo,sio2\nC,0,2,,,\nA,0,1,,,\nC,2,3,,,", holes)
  expect filled.map(hole => hole.samples.size) == [1, 0, 2]
}

test "the names of holes are matched exactly, apart from spaces around them" {
  holes = holes_from("A1,100,90,9\na1,100,90,9\nA 1,100,90,9")
  filled = read_samples("hole,from,to,cao,mgo,sio2\n a1 ,0,2,,,", holes)
  expect filled.map(hole => hole.samples.size) == [0, 1, 0]
  expect refusal(() => samples_from("h1,0,1,,,")) == "line 2: hole h1 isn't among the holes"
}

test "any sample that's written as a row reads back the same" (written: Sample) {
  oxides: Text = if written.assay is some(a) { "{a.sio2},{a.mgo},{a.cao}" } else { ",," }
  text = "SiO2,MgO,CaO,To,From,Hole\n{oxides},{written.to},{written.from},H1"
  holes = [hole_of([], depth: 100_000)]
  if oxides == "0.00,0.00,0.00" {
    expect refusal(() => read_samples(text, holes)).starts_with("line 2: every oxide is 0")
  } else if written.assay is some(a) and a.cao + a.mgo + a.sio2 > 101 {
    expect refusal(() => read_samples(text, holes)).starts_with("line 2: the oxides add up to ")
  } else {
    expect read_samples(text, holes)[0].samples == [written]
  }
}

test "mistakes in the benches are refused" {
  (rows, message) = each(
    ("", "there are no benches"),
    ("a,90,90", "line 2: the floor must be below the crest"),
    ("a,100,90\na,90,80", "line 3: bench a is listed twice"),
    ("a,100,90\nb,89,80", "line 3: the crest must be 90.000, which is the floor of bench a"),
    ("a,100,90\nb,91,80", "line 3: the crest must be 90.000, which is the floor of bench a"),
    (",100,90", "line 2: bench: can't be empty"),
    ("a,100001,90", "line 2: crest: must be from -100000 to 100000"),
  )
  expect refusal(() => benches_from(rows)) == message
}

test "mistakes in the holes are refused" {
  bad_dip = "line 2: dip: must be the degrees below horizontal, above 0 and at most 90"
  expect refusal(() => holes_from("H1,100,{each(-60, 0, 91)},20")) == bad_dip
  expect refusal(() => holes_from("H1,-100000.001,90,20"))
    == "line 2: collar: must be from -100000 to 100000"
  expect refusal(() => holes_from("H1,100,90,100000.001"))
    == "line 2: depth: must be from 0 to 100000"
  expect refusal(() => holes_from("H1,100,90,20\nH1,99,90,20")) == "line 3: hole H1 is listed twice"
  expect refusal(() => read_holes("hole,collar,depth")) == "there's no column named dip"
  expect refusal(() => read_holes("")) == "there's no column named hole"
}

fn holes_and_areas_from(rows: Str) -> (List<Hole>, Map<Text, Area>) {
  read_holes_and_areas("hole,collar,dip,depth,area\n{rows}")
}

test "any area reads back the same, and stays with its hole" (first: Area, second: Area) {
  (holes, areas) = holes_and_areas_from("H1,100,90,20,{first}\nH2,100,90,20,{second}")
  expect read_samples("hole,from,to,cao,mgo,sio2\nH1,0,1,,,", holes)
    == [hole_of([sample(0, 1, none)]), Hole { ..hole_of([]), name: "H2" }]
  expect areas.size == 2 and areas.get("H1") == first and areas.get("H2") == second
}

test "a missing or wrong area is refused" {
  (area, problem) = each(
    ("", "is empty, but must be a number with at most 2 decimal places"),
    ("n/a", "must be a number with at most 2 decimal places"),
    ("1.005", "must be a number with at most 2 decimal places"),
    ("0", "must be above 0 and at most 1000000"),
    ("-1", "must be above 0 and at most 1000000"),
    ("1000000.01", "must be above 0 and at most 1000000"),
  )
  expect refusal(() => holes_and_areas_from("A,100,90,20,1000000\nB,100,90,20,{area}"))
    == "line 3: area: {problem}"
}

test "holes with areas need one such column, and their own names" {
  expect refusal(() => read_holes_and_areas("hole,collar,dip,depth\nH1,100,90,20"))
    == "there's no column named area"
  expect refusal(() => read_holes_and_areas("hole,collar,dip,depth,area,Area\nH1,100,90,20,1,2"))
    == "there's more than one column named area"
  expect refusal(() => holes_and_areas_from("H1,100,90,20,1\nH1,99,90,20,1"))
    == "line 3: hole H1 is listed twice"
}

test "of a wrong area and a wrong dip, the one in the earlier column is named" {
  expect refusal(() => holes_and_areas_from("H1,100,0,20,0")).starts_with("line 2: dip: ")
  expect refusal(() => read_holes_and_areas("area,hole,collar,dip,depth\n0,H1,100,0,20"))
    .starts_with("line 2: area: ")
}

test "areas that aren't needed are ignored, however wrong" {
  expect read_holes("hole,collar,dip,depth,area,area\nH1,100,90,20,n/a,0") == [hole_of([])]
}

test "mistakes in the samples are refused" {
  (rows, message) = each(
    ("H2,0,1,,,", "line 2: hole H2 isn't among the holes"),
    ("H1,1,1,,,", "line 2: to must be greater than from"),
    ("H1,-1,1,,,", "line 2: from: must be from 0 to 100000"),
    ("H1,0,20.001,,,", "line 2: the sample goes past the end of hole H1, at 20.000"),
    ("H1,1.999,3,,,\nH1,0,2,54,1,1", "line 2: the sample overlaps the one on line 3"),
    ("H1,0,1,54,,1", "line 2: give all three oxides, or none if the core was lost"),
    ("H1,0,1,0,0,0", "line 2: every oxide is 0; if the core was lost, leave them empty"),
    ("H1,0,1,-99,-99,-99", "line 2: cao: must be from 0 to 100"),
    ("H1,0,1,1,100.01,1", "line 2: mgo: must be from 0 to 100"),
    ("H1,0,1,1,1,-0.01", "line 2: sio2: must be from 0 to 100"),
    ("H1,0,1,54,1,1\nH1,0,1,54,1,1", "line 3: the sample overlaps the one on line 2"),
    ("H1,0,1,n/a,1,1", "line 2: cao: must be a number with at most 2 decimal places"),
    ("H1,0,1.0005,54,1,1", "line 2: to: must be a number with at most 3 decimal places"),
    ("H1,0,1,54,1", "line 2: a row has a different number of cells than the header"),
  )
  expect refusal(() => samples_from(rows)) == message
}
