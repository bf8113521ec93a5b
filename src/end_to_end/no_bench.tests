// Holes and samples that are in no bench.
import csv
import server/scenarios { CommandResult }
import ../survey { Metres }
import ./command { Files, block_listing, files_of, files_with_areas, run_on }
import ./quarries { top_and_low }

test "the report ends with the holes that are in no bench, in their file's order" with scenarios {
  expected = """
    Compared 1 block. A block needs 75% of its length sampled to be graded.

    Saleable to waste: 0

    Waste to saleable: 0

    Moved to another grade: 0

    Now ungraded: 0

    Newly graded: 0

    Ungraded both ways: 0

    Unchanged: 1

    Samples in no bench: 10.000 m above, 0.000 m below

    Holes in no bench: 2
    Z
    B

    """
  files = files_of(
    top_and_low,
    "Z,12,90,10\nA,120,90,10\nB,1200,90,10\n",
    "A,0,10,54,1,1\nB,0,10,30,1,30\n",
  )
  expect run_on(files) == CommandResult { stdout: expected }
}

test "--list blocks names a hole that's in no bench on standard error" with scenarios {
  listing = block_listing([
    "A,Top,unchanged,lime,54.00,1.00,1.00,lime,54.00,1.00,1.00,10.000,10.000,0.000,0.000,0.000",
  ])
  files = files_of(top_and_low, "A,120,90,10\nB,1200,90,10\n", "A,0,10,54,1,1\nB,0,10,30,1,30\n")
  expect run_on(files, "--list blocks")
    == CommandResult { ..listing, stderr: "benches: hole B is in no bench\n" }
}

test "a hole in no bench is named as it was typed, but can't control the terminal" with scenarios {
  files = files_of(top_and_low, "DH 7/É,12,90,10\nA\u{1b}[2J,12,90,10\n", "")
  expect run_on(files).stdout.ends_with("\n\nHoles in no bench: 2\nDH 7/É\nA\u{fffd}[2J\n")
  expect run_on(files, "--list blocks").stderr
    == "benches: hole DH 7/É is in no bench\nbenches: hole A\\x1b[2J is in no bench\n"
}

test "the report gives the length of the samples in no bench, lost core included" with scenarios {
  expected = """
    Compared 3 blocks. A block needs 75% of its length sampled to be graded.

    Saleable to waste: 0

    Waste to saleable: 1
    Hole  Bench  Old grade   CaO   MgO  SiO2  New grade    CaO   MgO  SiO2  Sampled
    B     Top    waste      0.00  0.00  0.00  cement     50.00  2.00  5.00     100%

    Moved to another grade: 0

    Now ungraded: 0

    Newly graded: 0

    Ungraded both ways: 0

    Unchanged: 2

    Samples in no bench: 3.000 m above, 1,210.500 m below

    """
  samples = "A,0,10,54,1,1\nA,10,20,5,2,60\nB,1,3,,,\nB,3,24.5,50,2,5\nB,26,28,,,\n"
    + "C,0,10,54,1,1\nC,10,1208,54,1,1\n"
  files = files_of("Top,100,90\n", "A,100,90,20\nB,102,30,30\nC,100,90,1300\n", samples)
  expect run_on(files) == CommandResult { stdout: expected }
}

test "the report ends with benches in doubt, then samples and holes in no bench" with scenarios {
  expected = """
    Compared 6 blocks. A block needs 75% of its length sampled to be graded.
    Saleable stone: 45,000 t by the old average, 40,000 t by the new.

    Saleable to waste: 0 (0 t)

    Waste to saleable: 0 (0 t)

    Moved to another grade: 0 (0 t)

    Now ungraded: 3 (6,250 t)
    Hole  Bench  Old grade    CaO   MgO  SiO2  New grade  CaO  MgO  SiO2  Sampled  Tonnes
    B     Top    lime       55.00  0.50  0.50  ungraded                       10%   2,500
    B     Low    cement     49.00  1.50  7.00  ungraded                       40%   2,500
    C     Low    waste       0.00  0.00  0.00  ungraded                        0%   1,250

    Newly graded: 0 (0 t)

    Ungraded both ways: 1 (1,250 t)
    Hole  Bench  Old grade  CaO  MgO  SiO2  New grade  CaO  MgO  SiO2  Sampled  Tonnes
    C     Top    ungraded                   ungraded                        0%   1,250

    Unchanged: 2 (40,000 t)

    Whole benches: 2, rounded to 1,000 t
    Bench  Tonnes  Saleable  Waste  Ungraded  Grade       CaO   MgO  SiO2  Sampled
    Top    24,000    20,000      0     4,000  ungraded                         84%
    Low    24,000    20,000      0     4,000  lime      54.00  1.00  1.00      84%

    Benches in doubt: 1
    Top: aggregate, or cement with its ungraded blocks

    Samples in no bench: 0.000 m above, 6.000 m below

    Holes in no bench: 1
    Z

    """
  holes = "A,100,90,22,800\nB,100,90,20,100\nC,100,90,20,50\nZ,9.5,90,4,100\n"
  samples = "A,0,10,47.5,2,7\nA,10,22,54,1,1\nB,0,1,55,0.5,0.5\nB,10,11,54,1,1\nB,11,14,44,2,13\n"
    + "C,0,20,,,\nZ,0,4,54,1,1\n"
  files = files_with_areas("Low,90,80\nTop,100,90\n", holes, samples)
  expect run_on(files, "--density 2.5 --round 1000") == CommandResult { stdout: expected }
}

// A few values of each, so that holes often start or end just on a boundary.
type Fives = Int where 0 <= it <= 8

// A hole that's sampled has one row for all of its depth, whose core may be lost.
data Drilling { collar: Fives, depth: Fives, is_slanted: Bool, is_sampled: Bool, is_lost: Bool }

fn Drilling.elevation(self) -> Int { 95 + 5 * @collar }

fn Drilling.logged_depth(self) -> Int {
  if @is_sampled { 5 * @depth } else { 0 }
}

fn files_of_drillings(drillings: [Drilling], names: [Text]) -> Files {
  var holes = "", samples = ""
  for i, drilling in drillings {
    dip = if drilling.is_slanted { 30 } else { 90 }
    holes += "{names[i]},{drilling.elevation()},{dip},{5 * drilling.depth}\n"

    oxides = if drilling.is_lost { ",," } else { "54,1,1" }
    to = drilling.logged_depth()
    if to > 0 { samples += "{names[i]},0,{to},{oxides}\n" }
  }

  files_of(top_and_low, holes, samples)
}

test "every hole has a block or is named as being in no bench, and never both" (
  drillings: List<Drilling>,
) with scenarios {
  names = List.filled_by(drillings.size, i => "H{drillings.size - i}")
  files = files_of_drillings(drillings, names)
  listed = run_on(files, "--list blocks")
  rows = csv.rows(listed.stdout, ',')[1..]
  missing = names.filter(name => not rows.any(row => row[0] == name))
  expect listed.exit_code == 0
  expect listed.stderr == missing.map(name => "benches: hole {name} is in no bench\n").join("")

  reported = run_on(files)
  expect reported.exit_code == 0 and reported.stderr == ""
  expect reported.stdout.cut_text("\nHoles in no bench: ").1
    == if missing.is_empty() { none } else { "{missing.size}\n{missing.join("\n")}\n" }
}

fn metres_in(cell: Str) -> Metres {
  Metres.units(cell.replace(",", "").replace(".", "").to_int() else panic("it's a length"))
}

test "every millimetre of a sample is in a block, or is reported as above or below the benches" (
  drillings: List<Drilling>,
) with scenarios {
  logged = Metres(drillings.sum(drilling => drilling.logged_depth()))
  names = List.filled_by(drillings.size, i => "{i}")
  files = files_of_drillings(drillings, names)
  in_blocks = csv.rows(run_on(files, "--list blocks").stdout, ',')[1..]
    .sum(row => metres_in(row[12]) + metres_in(row[13]))

  // A piece that's in no bench is above them if it starts at a collar that is.
  var above = Metres(0), below = Metres(0)
  for row in csv.rows(run_on(files, "--list pieces").stdout, ',')[1..] {
    if row[1] != "" { continue }
    drilling = drillings[row[0].to_int() else panic("a hole is named by its position")]
    is_above = row[4] == "0.000" and drilling.elevation() > 120
    if is_above { above += metres_in(row[6]) } else { below += metres_in(row[6]) }
  }

  expect in_blocks + above + below == logged

  line = "Samples in no bench: {above.text().with_commas()} m above, "
    + "{below.text().with_commas()} m below"
  lines = run_on(files).stdout.lines()
  expect lines.filter(found => found.starts_with("Samples")).join("\n")
    == if in_blocks == logged { "" } else { line }
}
