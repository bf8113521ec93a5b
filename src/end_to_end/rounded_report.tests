// The option --round, and what it changes in the report.
import server/scenarios { CommandResult }
import ./command { run_on, run_with_arguments }
import ./quarries { example, lime_and_lost, mixed_benches, small_benches }

test "--round is a whole number from 1 to 1,000,000" with scenarios {
  files = lime_and_lost(296, 104)
  expect run_on(files, "--density 2.5 --round 1000000").stdout
    .contains("\nWhole benches: 1, rounded to 1,000,000 t\n")

  for step in ["0", "1000001", "-1000", "2.5", "1,000", "1e3", "99999999999999999999", "t", ""] {
    ran = run_on(files, "--density 2.5 --round {step}")
    expect ran.exit_code == 2 and ran.stdout == "" and ran.stderr.contains("--round")
  }
}

test "--round needs --density" with scenarios {
  options = each("", "--list blocks", "--list pieces")
  files = lime_and_lost(296, 104)
  ran = run_on(files, "--round 1000 {options}")
  expect ran.exit_code == 2 and ran.stdout == ""
  expect ran.stderr.contains("--round needs --density")
}

test "the help describes --round" with scenarios {
  expect run_with_arguments(example, "--help").stdout.lines().any(line => {
    line.contains("--round STEP") and line.contains("each bench's tonnes in multiples")
  })
}

test "--round rounds the whole benches, and no other tonnes in the report" with scenarios {
  expected = """
    Compared 5 blocks. A block needs 75% of its length sampled to be graded.
    Saleable stone: 19,080 t by the old average, 29,945 t by the new.

    Saleable to waste: 0 (0 t)

    Waste to saleable: 1 (10,865 t)
    Hole  Bench  Old grade    CaO   MgO  SiO2  New grade    CaO   MgO  SiO2  Sampled  Tonnes
    A     Top    waste      27.00  0.50  0.50  lime       54.00  1.00  1.00      80%  10,865

    Moved to another grade: 0 (0 t)

    Now ungraded: 0 (0 t)

    Newly graded: 0 (0 t)

    Ungraded both ways: 0 (0 t)

    Unchanged: 4 (25,175 t)

    Whole benches: 2, rounded to 1,000 t
    Bench  Tonnes  Saleable  Waste  Ungraded  Grade     CaO   MgO   SiO2  Sampled
    Top    19,000    19,000      0         0  cement  52.72  1.32   2.28      88%
    Low    19,000    11,000  6,000     2,000  waste   42.81  2.00  15.78      88%

    """
  expect run_on(mixed_benches, "--density 2.65 --round 1000") == CommandResult { stdout: expected }
}

test "half a step rounds up, and a bench that reads 0 keeps its grade" with scenarios {
  expected = """
    Compared 3 blocks. A block needs 75% of its length sampled to be graded.
    Saleable stone: 5,399 t by the old average, 5,399 t by the new.

    Saleable to waste: 0 (0 t)

    Waste to saleable: 0 (0 t)

    Moved to another grade: 0 (0 t)

    Now ungraded: 0 (0 t)

    Newly graded: 0 (0 t)

    Ungraded both ways: 0 (0 t)

    Unchanged: 3 (5,399 t)

    Whole benches: 3, rounded to 1,000 t
    Bench  Tonnes  Saleable  Waste  Ungraded  Grade     CaO   MgO  SiO2  Sampled
    Top     3,000     3,000      0         0  lime    54.00  1.00  1.00     100%
    Mid     2,000     2,000      0         0  cement  50.00  2.00  5.00     100%
    Low         0         0      0         0  lime    54.00  1.00  1.00     100%

    """
  expect run_on(small_benches, "--density 2.5 --round 1000") == CommandResult { stdout: expected }
}

test "a bench isn't graded because its rounded tonnes reach the share" with scenarios {
  expected = """
    Compared 2 blocks. A block needs 75% of its length sampled to be graded.
    Saleable stone: 7,400 t by the old average, 7,400 t by the new.

    Saleable to waste: 0 (0 t)

    Waste to saleable: 0 (0 t)

    Moved to another grade: 0 (0 t)

    Now ungraded: 1 (2,600 t)
    Hole  Bench  Old grade   CaO   MgO  SiO2  New grade  CaO  MgO  SiO2  Sampled  Tonnes
    B     Top    waste      0.00  0.00  0.00  ungraded                        0%   2,600

    Newly graded: 0 (0 t)

    Ungraded both ways: 0 (0 t)

    Unchanged: 1 (7,400 t)

    Whole benches: 1, rounded to 2,500 t
    Bench  Tonnes  Saleable  Waste  Ungraded  Grade     CaO  MgO  SiO2  Sampled
    Top    10,000     7,500      0     2,500  ungraded                      74%

    """
  files = lime_and_lost(296, 104)
  expect run_on(files, "--density 2.5 --round 2500") == CommandResult { stdout: expected }
}

test "a bench's rounded parts add up to its tonnes, and a tie isn't given to saleable"
    with scenarios {
  (lime, lost, figures) = each(
    (58, 56, "Top 3,000 2,000 0 1,000"),  // 1,450 t and 1,400 t
    (62, 64, "Top 3,000 1,000 0 2,000"),  // 1,550 t and 1,600 t
    (60, 60, "Top 3,000 1,000 0 2,000"),  // 1,500 t each
  )
  files = lime_and_lost(lime, lost)
  lines = run_on(files, "--density 2.5 --round 1000").stdout.lines()
  expect lines[lines.size - 1].words().list()[..5].join(" ") == figures
}

test "--round 1 changes only the heading" with scenarios {
  exact = run_on(mixed_benches, "--density 2.65").stdout
  expect run_on(mixed_benches, "--density 2.65 --round 1").stdout
    == exact.replace("Whole benches: 2\n", "Whole benches: 2, rounded to 1 t\n")
}

test "--list blocks and --list pieces are the same with --round" with scenarios {
  expected = """
    hole,bench,change,old_grade,old_cao,old_mgo,old_sio2,new_grade,new_cao,new_mgo,new_sio2,length,sampled,lost,unlogged,undrilled,tonnes
    A,Top,waste_to_saleable,waste,27.00,0.50,0.50,lime,54.00,1.00,1.00,10.000,8.000,2.000,0.000,0.000,10865
    A,Low,unchanged,cement,50.00,2.00,5.00,cement,50.00,2.00,5.00,10.000,10.000,0.000,0.000,0.000,10865
    B,Top,unchanged,cement,50.00,2.00,5.00,cement,50.00,2.00,5.00,10.000,10.000,0.000,0.000,0.000,6095
    B,Low,unchanged,waste,30.00,2.00,35.00,waste,30.00,2.00,35.00,10.000,10.000,0.000,0.000,0.000,6095
    C,Top,unchanged,lime,54.00,1.00,1.00,lime,54.00,1.00,1.00,10.000,10.000,0.000,0.000,0.000,2120

    """
  expect run_on(mixed_benches, "--density 2.65 --round 1000 --list blocks")
    == CommandResult { stdout: expected }
  expect run_on(mixed_benches, "--density 2.65 --round 1000 --list pieces")
    == run_on(mixed_benches, "--list pieces")
}
