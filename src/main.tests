// These run the real main, and the real Python module, on a simulated machine.
import csv
import server/scenarios { CommandResult, run_command, write_file }
import ./fixtures { hole_of, limestone, sample, two_benches }
import ./legacy { Grade, Graded, Legacy }
import ./survey { Assay, Bench }

const benches_csv: Str = embed "../example/benches.csv"
const holes_csv: Str = embed "../example/holes.csv"
const samples_csv: Str = embed "../example/samples.csv"

fn with_example(scene: fn()) {
  files = [("benches", benches_csv), ("holes", holes_csv), ("samples", samples_csv)]
  scenarios.run(main, autostart: false, files: files.map(x => (x.0, x.1.bytes)), scene)
}

// Two benches from 120 to 100, with these rows of holes and samples.
fn with_rows(holes: Str, samples: Str, scene: fn()) {
  with_example(() => {
    write_file("benches", "bench,crest,floor\nTop,120,110\nLow,110,100\n")
    write_file("holes", "hole,collar,dip,depth\n{holes}")
    write_file("samples", "hole,from,to,cao,mgo,sio2\n{samples}")
    scene()
  })
}

fn refused(message: Str) -> CommandResult {
  CommandResult { exit_code: 1, stderr: "benches: {message}\n" }
}

fn no_averages(holes: [Hole], benches: [Bench]) -> List<List<Graded?>> {
  List.filled(holes.size, List.filled(benches.size, none))
}

shared type BrokenLegacy {}

BrokenLegacy is Legacy {
  fn grades(self, _averages: [Assay?]) -> List<Grade?> fails glue.LibraryError {
    fail glue.LibraryError { message: "KeyError: 'cao'" }
  }

  fn averages(self, holes: [Hole], benches: [Bench]) -> List<List<Graded?>> {
    no_averages(holes, benches)
  }
}

test "an error in the Python module is reported, and gives no grades"
    with scenarios, Legacy = BrokenLegacy {} {
  with_example(() => {
    expect run_command("benches holes samples")
      == refused("the Python module failed: KeyError: 'cao'")
  })
}

shared type FailsOnSecondHole {}

FailsOnSecondHole is Legacy {
  fn grades(self, averages: [Assay?]) -> List<Grade?> {
    averages.map(average => average.map(_ => Grade { name: "lime", is_saleable: true }))
  }

  fn averages(self, holes: [Hole], benches: [Bench]) -> List<List<Graded?>>
      fails glue.LibraryError {
    if holes.any(hole => hole.collar == 121.5) {
      fail glue.LibraryError { message: "ZeroDivisionError" }
    }

    no_averages(holes, benches)
  }
}

test "an error in one hole's old average refuses the run, and doesn't skip that hole"
    with scenarios, Legacy = FailsOnSecondHole {} {
  options = each("", " --list blocks")
  with_example(() => {
    expect run_command("benches holes samples{options}")
      == refused("the Python module failed: ZeroDivisionError")
  })
}

test "an error in a later batch of holes refuses the run too" with Legacy = FailsOnSecondHole {} {
  holes = List.filled(batch_size, hole_of([])) + [Hole { ..hole_of([]), collar: 121.5 }]
  expect blocks_of(holes, two_benches, 75) fails Failure {
    message: "the Python module failed: ZeroDivisionError",
  }
}

test "a hole has the same blocks in any batch as it has alone" {
  count = each(0, 1, batch_size - 1, batch_size, batch_size + 1, 2 * batch_size + 1)
  holes = List.filled_by(count, i => {
    stone = Assay { ..limestone, cao: survey.Percent(40 + i % 17) }
    depth = survey.Metres(1 + i % 19)
    Hole { ..hole_of([sample(0, depth, stone)], depth: depth), name: "H{i}" }
  })

  expect blocks_of(holes, two_benches, 75)
    == holes.flat_map(hole => blocks.of_holes([hole], two_benches, 75))
}

test "a thousand short holes don't take a thousand calls to Python" {
  holes = List.filled(1000, hole_of([sample(0, 10, limestone)], depth: 10))
  expect blocks_of(holes, two_benches, 75).size == 1000
  expect Legacy.averages.calls.size + Legacy.grades.calls.size <= 20
}

// Like with_rows, for any benches, and for holes that have an area.
fn with_areas(benches: Str, holes: Str, samples: Str, scene: fn()) {
  with_rows("", samples, () => {
    write_file("benches", "bench,crest,floor\n{benches}")
    write_file("holes", "hole,collar,dip,depth,area\n{holes}")
    scene()
  })
}

const top: Str = "Top,120,110\n"
const top_and_low: Str = "Top,120,110\nLow,110,100\n"

// Two holes through both benches, one of them slanted, and one that stops at the top one's floor.
fn with_three_holes(scene: fn()) {
  holes = "A,120,90,20,400\nB,116,30,32,600\nC,120,90,10,100\n"
  samples = "A,0,9,54,1,1\nA,9,10,,,\nA,10,11,54,1,1\nA,11,12,54,1,1\nA,12,20,32,2,30\n"
    + "B,0,4,50,2,5\nB,4,12,50,2,5\nB,12,32,45,3,10\nC,0,10,55,0.5,0.5\n"
  with_areas(top_and_low, holes, samples, scene)
}

// No block of with_three_holes has this average, but its top bench does.
shared type FailsOnWholeBench {}

FailsOnWholeBench is Legacy {
  fn grades(self, averages: [Assay?]) -> List<Grade?> fails glue.LibraryError {
    if averages.any(average => average?.cao == 52.44) {
      fail glue.LibraryError { message: "ValueError" }
    }

    averages.map(average => average.map(_ => Grade { name: "lime", is_saleable: true }))
  }

  fn averages(self, holes: [Hole], benches: [Bench]) -> List<List<Graded?>> {
    no_averages(holes, benches)
  }
}

test "an error in grading a whole bench refuses the run"
    with scenarios, Legacy = FailsOnWholeBench {} {
  with_three_holes(() => {
    expect run_command("benches holes samples").exit_code == 0
    expect run_command("benches holes samples --density 2.5")
      == refused("the Python module failed: ValueError")
  })
}

fn tonnes_listing(rows: [Str]) -> CommandResult {
  CommandResult { stdout: "bench,grade,old_tonnes,new_tonnes,cao,mgo,sio2\n{rows.join("\n")}\n" }
}

// Benches of 19,080 t each, where the low one has saleable, waste and ungraded stone.
fn with_mixed_benches(scene: fn()) {
  holes = "A,100,90,20,410\nB,100,90,20,230\nC,100,90,10,80\n"
  samples =
    "A,0,8,54,1,1\nA,8,10,,,\nA,10,20,50,2,5\nB,0,10,50,2,5\nB,10,20,30,2,35\n" + "C,0,10,54,1,1\n"
  with_areas("Top,100,90\nLow,90,80\n", holes, samples, scene)
}

// Benches of 2,500 t, 2,499 t and 400 t.
fn with_small_benches(scene: fn()) {
  benches = "Top,100,90\nMid,90,80.004\nLow,80.004,78.404\n"
  samples = "A,0,10,54,1,1\nA,10,19.996,50,2,5\nA,19.996,21.596,54,1,1\n"
  with_areas(benches, "A,100,90,21.596,100\n", samples, scene)
}

// One bench, with a hole of lime and a hole of lost core.
fn with_lime_and_lost(lime_area: Int, lost_area: Int, scene: fn()) {
  holes = "A,100,90,10,{lime_area}\nB,100,90,10,{lost_area}\n"
  with_areas("Top,100,90\n", holes, "A,0,10,54,1,1\nB,0,10,,,\n", scene)
}

test "--round rounds the old and new tonnes in --list tonnes" with scenarios {
  listing = tonnes_listing([
    "Top,cement,6000,6000,50.00,2.00,5.00",
    "Top,lime,2000,13000,54.00,1.00,1.00",
    "Top,waste,11000,0,,,",
    "Low,cement,11000,11000,50.00,2.00,5.00",
    "Low,waste,6000,6000,30.00,2.00,35.00",
    "Low,ungraded,2000,2000,,,",
  ])
  with_mixed_benches(() => {
    expect run_command("benches holes samples --density 2.65 --round 1000 --list tonnes") == listing
  })
}

test "a row that reads 0 both ways is still listed, with its oxides" with scenarios {
  listing = tonnes_listing([
    "Top,lime,3000,3000,54.00,1.00,1.00",
    "Mid,cement,2000,2000,50.00,2.00,5.00",
    "Low,lime,0,0,54.00,1.00,1.00",
  ])
  with_small_benches(() => {
    expect run_command("benches holes samples --density 2.5 --round 1000 --list tonnes") == listing
  })
}

test "the rounded old tonnes and new tonnes each add up to the bench's" with scenarios {
  // Lost core is waste by the old average, so each column has 1,450 t and 1,400 t.
  listing = tonnes_listing([
    "Top,lime,2000,2000,54.00,1.00,1.00",
    "Top,waste,1000,0,,,",
    "Top,ungraded,0,1000,,,",
  ])
  with_lime_and_lost(58, 56, () => {
    expect run_command("benches holes samples --density 2.5 --round 1000 --list tonnes") == listing
  })
}

test "the listing follows the report, even where its own nearest figures wouldn't" with scenarios {
  // There are 400 t of lime, 400 t of cement and 600 t ungraded.
  listing = tonnes_listing([
    "Top,cement,0,0,50.00,2.00,5.00",
    "Top,lime,1000,1000,54.00,1.00,1.00",
    "Top,ungraded,0,0,,,",
  ])
  holes = "A,120,90,10,20\nB,120,90,10,20\nC,120,90,10,30\n"
  with_areas(top, holes, "A,0,10,54,1,1\nB,0,10,50,2,5\n", () => {
    expect run_command("benches holes samples --density 2 --round 1000 --list tonnes") == listing
    expect run_command("benches holes samples --density 2 --round 1000").stdout
      .ends_with("\nTop     1,000     1,000      0         0  ungraded                      57%\n")
  })
}

table Rock  | oxides: Str {
  lime      | "54,1,1"
  cement    | "50,2,5"
  aggregate | "44,2,10"
  shale     | "5,2,60"
}

type SmallArea = Int where 1 <= it <= 500
type CoreMetres = Int where 0 <= it <= 10

// A hole through one 10 m bench. What isn't core is logged as lost, or has no row.
data Column { area: SmallArea, rock: Rock, core: CoreMetres, is_loss_logged: Bool }

fn with_columns(columns: [Column], scene: fn()) {
  var holes = "", samples = ""
  for i, Column { area, rock, core, is_loss_logged } in columns {
    holes += "H{i},120,90,10,{area}\n"
    if core > 0 { samples += "H{i},0,{core},{rock.oxides}\n" }
    if core < 10 and is_loss_logged { samples += "H{i},{core},10,,,\n" }
  }

  with_areas(top, holes, samples, scene)
}

// Returns the cells of the top bench's row among the report's whole benches.
fn top_bench_cells(options: Str) -> List<Text> {
  lines = run_command("benches holes samples --density 2.5 {options}").stdout.lines()
  title = lines.find_where(line => line.starts_with("Whole benches")) else panic("it's reported")
  lines[title + 2].words().map(cell => cell.replace(",", ""))
}

// There are 10,600 t each of lime, cement and aggregate, and 10,575 t each of waste and ungraded.
fn with_five_grades(scene: fn()) {
  holes = "A,100,90,10,424\nB,100,90,10,424\nC,100,90,10,424\nD,100,90,10,423\nE,100,90,10,423\n"
  samples = "A,0,10,54,1,1\nB,0,10,50,2,5\nC,0,10,44,2,10\nD,0,10,5,2,60\n"
  with_areas("Top,100,90\n", holes, samples, scene)
}

// Returns the rows of --list tonnes below its headings.
fn listed_tonnes(options: Str) -> List<List<Text>> {
  listing = run_command("benches holes samples --density 2.5 --list tonnes {options}").stdout
  csv.rows(listing, ',')[1..]
}

test "the listing's saleable grades share out the report's saleable stone" with scenarios {
  with_five_grades(() => {
    expect top_bench_cells("--round 1000")[1..5] == ["53000", "32000", "10000", "11000"]
    expect listed_tonnes("--round 1000").map(row => "{row[1]} {row[3]}")
      == ["aggregate 10000", "cement 11000", "lime 11000", "waste 10000", "ungraded 11000"]
  })
}

fn tonnes_in(cell: Str) -> Int { cell.to_int() else panic("the cell holds tonnes") }

test "the report and --list tonnes agree on saleable, waste and ungraded, rounded or not" (
  columns: List<Column>,
  step: Step,
) with scenarios {
  with_columns(columns, () => {
    for options in ["", "--round 100", "--round 1000", "--round {step}"] {
      rows = listed_tonnes(options)
      listed = [["lime", "cement", "aggregate"][..], ["waste"], ["ungraded"]].map(grades => {
        rows.filter(row => grades.has(row[1])).sum(row => tonnes_in(row[3]))
      })

      expect listed == top_bench_cells(options)[2..5].map(cell => tonnes_in(cell))
    }
  })
}

test "a grade whose tonnes didn't change reads the same both ways" with scenarios {
  listing = tonnes_listing([
    "Top,cement,10000,16000,50.00,2.00,5.00",
    "Top,lime,10000,10000,54.00,1.00,1.00",
    "Top,waste,16000,10000,5.00,2.00,60.00",
  ])
  holes = "A,100,90,10,416\nB,100,90,10,404\nC,100,90,10,412\nD,100,90,10,208\n"
  samples = "A,0,10,54,1,1\nB,0,10,5,2,60\nC,0,10,50,2,5\nD,0,8,50,2,5\nD,8,10,,,\n"
  with_areas("Top,100,90\n", holes, samples, () => {
    expect run_command("benches holes samples --density 2.5 --round 1000 --list tonnes") == listing
  })
}

test "a bench where nothing moved has the same old tonnes as new" with scenarios {
  listing = tonnes_listing([
    "Top,aggregate,10000,10000,44.00,2.00,10.00",
    "Top,cement,11000,11000,50.00,2.00,5.00",
    "Top,lime,11000,11000,54.00,1.00,1.00",
    "Top,waste,10000,10000,5.00,2.00,60.00",
    "Top,ungraded,11000,11000,,,",
  ])
  with_five_grades(() => {
    expect run_command("benches holes samples --density 2.5 --round 1000 --list tonnes") == listing
  })
}

test "of two rows that lost the same, the later goes up both ways" with scenarios {
  listing = tonnes_listing([
    "Top,cement,1000,1000,50.00,2.00,5.00",
    "Top,lime,2000,2000,54.00,1.00,1.00",
    "Top,waste,1000,1000,5.00,2.00,60.00",
  ])
  holes = "A,100,90,10,56\nB,100,90,10,56\nC,100,90,10,57.6\n"
  with_areas("Top,100,90\n", holes, "A,0,10,54,1,1\nB,0,10,50,2,5\nC,0,10,5,2,60\n", () => {
    expect run_command("benches holes samples --density 2.5 --round 1000 --list tonnes") == listing
  })
}

test "the old tonnes share out the whole bench if they can't share out the rest" with scenarios {
  // Cement is 500 t both ways. If it read 0, the old 2,000 t of ungraded would have to read 3,000.
  listing = tonnes_listing([
    "Top,cement,1000,0,50.00,2.00,5.00",
    "Top,lime,0,2000,54.00,1.00,1.00",
    "Top,ungraded,2000,1000,,,",
  ])
  holes = "A,100,90,30,64\nB,100,90,10,20\nC,100,90,10,16\n"
  with_areas("Top,100,90\n", holes, "A,0,30,54,1,1\nB,0,10,50,2,5\n", () => {
    expect run_command("benches holes samples --density 2.5 --round 1000 --list tonnes") == listing
  })
}
