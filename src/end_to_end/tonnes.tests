// The tonnes and whole benches that --density adds, and --list tonnes.
import server/scenarios { CommandResult }
import ./command { files_with_areas, run_on, tonnes_listing }
import ./quarries { three_holes, top, top_and_low }

test "--density is from 1 to 5, with up to two places" with scenarios {
  files = files_with_areas(top, "A,120,90,10,400\n", "")
  for density in ["1", "2.65", "5.00"] {
    expect run_on(files, "--density {density}").exit_code == 0
  }

  for density in ["0.99", "5.01", "2.655", "-2", "2,65", "heavy", ""] {
    ran = run_on(files, "--density {density}")
    expect ran.exit_code == 2 and ran.stdout == "" and ran.stderr.contains("--density")
  }
}

test "--list tonnes needs --density" with scenarios {
  files = files_with_areas(top, "A,120,90,10,400\n", "A,0,10,54,1,1\n")
  ran = run_on(files, "--list tonnes")
  expect ran.exit_code == 2 and ran.stdout == ""
  expect ran.stderr.contains("--list tonnes needs --density")
}

test "the report with tonnes" with scenarios {
  expected = """
    Compared 5 blocks. A block needs 75% of its length sampled to be graded.
    Saleable stone: 36,500 t by the old average, 36,500 t by the new.

    Saleable to waste: 1 (10,000 t)
    Hole  Bench  Old grade    CaO   MgO   SiO2  New grade    CaO   MgO   SiO2  Sampled  Tonnes
    A     Low    aggregate  46.67  1.33  10.67  waste      36.40  1.80  24.20     100%  10,000

    Waste to saleable: 1 (10,000 t)
    Hole  Bench  Old grade    CaO   MgO  SiO2  New grade    CaO   MgO  SiO2  Sampled  Tonnes
    A     Top    waste      27.00  0.50  0.50  lime       54.00  1.00  1.00      90%  10,000

    Moved to another grade: 1 (15,000 t)
    Hole  Bench  Old grade    CaO   MgO  SiO2  New grade    CaO   MgO   SiO2  Sampled  Tonnes
    B     Low    cement     50.00  2.00  5.00  aggregate  45.00  3.00  10.00     100%  15,000

    Now ungraded: 0 (0 t)

    Newly graded: 0 (0 t)

    Ungraded both ways: 0 (0 t)

    Unchanged: 2 (11,500 t)

    Whole benches: 2
    Bench  Tonnes  Saleable   Waste  Ungraded  Grade     CaO   MgO   SiO2  Sampled
    Top    21,500    21,500       0         0  cement  52.44  1.36   2.62      95%
    Low    27,500    15,000  10,000     2,500  waste   41.56  2.52  15.68      90%

    """
  expect run_on(three_holes, "--density 2.5") == CommandResult { stdout: expected }
}

test "a block that's now ungraded is no longer saleable stone" with scenarios {
  files =
    files_with_areas(top, "A,120,90,10,300\nB,120,90,10,100\n", "A,0,10,54,1,1\nB,0,5,55,1,1\n")
  expect run_on(files, "--density 2").stdout.lines()[1]
    == "Saleable stone: 8,000 t by the old average, 6,000 t by the new."
}

test "a bench with no tonnes, or with too little sampled, is ungraded" with scenarios {
  expected = """
    Compared 4 blocks. A block needs 75% of its length sampled to be graded.
    Saleable stone: 16,000 t by the old average, 12,000 t by the new.

    Saleable to waste: 0 (0 t)

    Waste to saleable: 0 (0 t)

    Moved to another grade: 0 (0 t)

    Now ungraded: 2 (4,000 t)
    Hole  Bench  Old grade    CaO   MgO  SiO2  New grade  CaO  MgO  SiO2  Sampled  Tonnes
    B     Top    lime       55.00  1.00  1.00  ungraded                       50%   2,000
    B     Low    lime       55.00  1.00  1.00  ungraded                       50%   2,000

    Newly graded: 0 (0 t)

    Ungraded both ways: 0 (0 t)

    Unchanged: 2 (12,000 t)

    Whole benches: 3
    Bench  Tonnes  Saleable  Waste  Ungraded  Grade       CaO   MgO  SiO2  Sampled
    Sky         0         0      0         0  ungraded                          0%
    Top     8,000     6,000      0     2,000  lime      54.00  1.00  1.00      75%
    Low     8,000     6,000      0     2,000  ungraded                         74%

    Holes in no bench: 1
    Z

    """
  holes = "A,120,90,20,300\nB,120,90,20,100\nZ,95,90,5,900\n"
  samples = "A,0,10,54,1,1\nA,10,19.9,54,1,1\nB,0,5,55,1,1\nB,10,15,55,1,1\n"
  files = files_with_areas("Sky,130,120\n{top_and_low}", holes, samples)
  expect run_on(files, "--density 2") == CommandResult { stdout: expected }
}

test "--min-sampled decides which whole benches are graded" with scenarios {
  (share, grade) = each((90, "waste"), (91, "ungraded"))
  lines = run_on(three_holes, "--density 2.5 --min-sampled {share}").stdout.lines()
  expect lines[lines.size - 1].words().get(5) == grade
}

test "--list tonnes has each bench's tonnes of each grade, both ways" with scenarios {
  listing = tonnes_listing([
    "Top,cement,9000,9000,50.00,2.00,5.00",
    "Top,lime,2500,12500,54.20,0.90,0.90",
    "Top,waste,10000,0,,,",
    "Low,aggregate,10000,15000,45.00,3.00,10.00",
    "Low,cement,15000,0,,,",
    "Low,waste,0,10000,36.40,1.80,24.20",
    "Low,ungraded,2500,2500,,,",
  ])
  expect run_on(three_holes, "--density 2.5 --list tonnes") == listing
}

test "--list tonnes blends in an ungraded bench, and counts and names a hole in no bench"
    with scenarios {
  listing = tonnes_listing(["Top,lime,5300,5300,54.01,0.75,1.25", "Top,ungraded,10600,10600,,,"])
  holes = "A,120,90,10,100\nB,120,90,10,100\nZ,1200,90,10,400\n"
  files = files_with_areas(top, holes, "A,0,10,54.01,1,1\nB,0,6,54,0.5,1.5\nZ,0,10,54,1,1\n")
  expect run_on(files, "--density 2.65 --min-sampled 60 --list tonnes")
    == CommandResult { ..listing, stderr: "benches: hole Z is in no bench\n" }
}

test "with no holes, every bench has no tonnes" with scenarios {
  files = files_with_areas(top, "", "")
  expect run_on(files, "--density 2 --list tonnes").stdout.lines().size == 1
  expect run_on(files, "--density 2 --list blocks").stdout.ends_with(",undrilled,tonnes\n")
  expect run_on(files, "--density 2").stdout
    .ends_with("\nTop         0         0      0         0  ungraded                       0%\n")
}
