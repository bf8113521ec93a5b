// Benches whose ungraded blocks would change their grade.
import server/scenarios { CommandResult }
import ../composite { MinSampled }
import ./command { Files, files_with_areas, run_on, samples_file, tonnes_listing, top_bench_cells }
import ./quarries { Column, files_of_columns }

// In the top bench, hole B is shale with 74% of its core. In the low one, it's half drilled cement.
const shale_hole = files_with_areas(
  "Top,100,90\nLow,90,80\n",
  "A,100,90,20,300\nB,100,90,20,100\n",
  "A,0,10,54,1,1\nA,10,20,50,2,5\nB,0,7.4,5,2,60\nB,7.4,10,,,\nB,10,15,48,2,7\n",
)

test "a bench is in doubt if its ungraded blocks would change its grade" with scenarios {
  expected = """
    Compared 4 blocks. A block needs 75% of its length sampled to be graded.
    Saleable stone: 17,500 t by the old average, 15,000 t by the new.

    Saleable to waste: 0 (0 t)

    Waste to saleable: 0 (0 t)

    Moved to another grade: 0 (0 t)

    Now ungraded: 2 (5,000 t)
    Hole  Bench  Old grade    CaO   MgO   SiO2  New grade  CaO  MgO  SiO2  Sampled  Tonnes
    B     Top    waste       2.50  1.00  30.00  ungraded                       74%   2,500
    B     Low    cement     48.00  2.00   7.00  ungraded                       50%   2,500

    Newly graded: 0 (0 t)

    Ungraded both ways: 0 (0 t)

    Unchanged: 2 (15,000 t)

    Whole benches: 2
    Bench  Tonnes  Saleable  Waste  Ungraded  Grade       CaO   MgO  SiO2  Sampled
    Top    10,000     7,500      0     2,500  ungraded                         75%
    Low    10,000     7,500      0     2,500  cement    50.00  2.00  5.00      75%

    Benches in doubt: 1
    Top: lime, or waste with its ungraded blocks

    """
  expect run_on(shale_hole, "--density 2.5") == CommandResult { stdout: expected }
}

test "a bench isn't in doubt once the block that would change it is graded" with scenarios {
  expected = """
    Compared 4 blocks. A block needs 70% of its length sampled to be graded.
    Saleable stone: 17,500 t by the old average, 15,000 t by the new.

    Saleable to waste: 0 (0 t)

    Waste to saleable: 0 (0 t)

    Moved to another grade: 0 (0 t)

    Now ungraded: 1 (2,500 t)
    Hole  Bench  Old grade    CaO   MgO  SiO2  New grade  CaO  MgO  SiO2  Sampled  Tonnes
    B     Low    cement     48.00  2.00  7.00  ungraded                       50%   2,500

    Newly graded: 0 (0 t)

    Ungraded both ways: 0 (0 t)

    Unchanged: 3 (17,500 t)

    Whole benches: 2
    Bench  Tonnes  Saleable  Waste  Ungraded  Grade     CaO   MgO   SiO2  Sampled
    Top    10,000     7,500  2,500         0  waste   41.75  1.25  15.75      93%
    Low    10,000     7,500      0     2,500  cement  50.00  2.00   5.00      75%

    """
  expect run_on(shale_hole, "--density 2.5 --min-sampled 70") == CommandResult { stdout: expected }
}

test "a bench in doubt is listed as any other is" with scenarios {
  listing = tonnes_listing([
    "Top,lime,7500,7500,54.00,1.00,1.00",
    "Top,waste,2500,0,,,",
    "Top,ungraded,0,2500,,,",
    "Low,cement,10000,7500,50.00,2.00,5.00",
    "Low,ungraded,0,2500,,,",
  ])
  expect run_on(shale_hole, "--density 2.5 --list tonnes") == listing
}

test "benches in doubt are named from the top, and can't control the terminal" with scenarios {
  expected = """

    Benches in doubt: 2
    T\u{fffd}[2J: lime, or waste with its ungraded blocks
    Low: waste, or aggregate with its ungraded blocks

    """
  samples = "A,0,10,54,1,1\nA,10,20,41,2,10\nB,0,0.001,5,2,60\nB,10,11,54,1,1\n"
  files =
    files_with_areas("Low,110,100\nT\u{1b}[2J,120,110\n", "A,120,90,20,3\nB,120,90,20,1\n", samples)
  expect run_on(files, "--density 2").stdout.ends_with(expected)
}

test "a better second blend puts a bench in doubt, and no core at all doesn't" with scenarios {
  expected = """
    Compared 4 blocks. A block needs 75% of its length sampled to be graded.
    Saleable stone: 10,613 t by the old average, 7,963 t by the new.

    Saleable to waste: 0 (0 t)

    Waste to saleable: 0 (0 t)

    Moved to another grade: 0 (0 t)

    Now ungraded: 2 (5,300 t)
    Hole  Bench  Old grade    CaO   MgO  SiO2  New grade  CaO  MgO  SiO2  Sampled  Tonnes
    B     Top    lime       54.00  1.00  1.00  ungraded                       10%   2,650
    B     Low    waste       0.00  0.00  0.00  ungraded                        0%   2,650

    Newly graded: 0 (0 t)

    Ungraded both ways: 0 (0 t)

    Unchanged: 2 (15,926 t)

    Whole benches: 2, rounded to 1 t
    Bench  Tonnes  Saleable  Waste  Ungraded  Grade       CaO   MgO  SiO2  Sampled
    Top    10,613         0  7,963     2,650  ungraded                         75%
    Low    10,613     7,963      0     2,650  lime      54.00  1.00  1.00      75%

    Benches in doubt: 1
    Top: waste, or aggregate with its ungraded blocks

    """
  samples = "A,0,10,41,2,10\nA,10,20,54,1,1\nB,0,1,54,1,1\nB,1,20,,,\n"
  files =
    files_with_areas("Top,100,90\nLow,90,80\n", "A,100,90,20,300.5\nB,100,90,20,100\n", samples)
  expect run_on(files, "--density 2.65 --round 1") == CommandResult { stdout: expected }
}

test "--min-sampled never changes a bench's grade to another" (columns: List<Column>)
    with scenarios {
  files = files_of_columns(columns)
  grades = [1, 25, 50, 75, 100].map(share => top_bench_cells(files, "--min-sampled {share}")[5])
  expect Set.of(grades.filter(grade => grade != "ungraded")).size <= 1
}

test "losing some of a hole's core never changes a bench's grade to another" (
  columns: List<Column>,
  share: MinSampled,
) with scenarios {
  files = files_of_columns(columns)
  grade = top_bench_cells(files, "--min-sampled {share}")[5]

  // Every hole that has any core now has all of it.
  rows = List.filled_by(columns.size, i => {
    if columns[i].core > 0 { "H{i},0,10,{columns[i].rock.oxides}\n" } else { "" }
  })

  whole_core = Files { ..files, samples: samples_file(rows.join("")) }
  expect grade == "ungraded" or grade == top_bench_cells(whole_core, "--min-sampled {share}")[5]
}
