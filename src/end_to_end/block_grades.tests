// Which blocks are graded, and how the report shows their changes.
import server/scenarios { CommandResult }
import ./command { Files, block_listing, files_of, run_on, samples_file }
import ./quarries { example, three_benches, top_and_low }

test "the example's report" with scenarios {
  expected = """
    Compared 6 blocks. A block needs 75% of its length sampled to be graded.

    Saleable to waste: 1
    Hole  Bench   Old grade    CaO   MgO  SiO2  New grade    CaO   MgO   SiO2  Sampled
    DH1   Middle  aggregate  48.23  1.20  9.55  waste      37.89  2.22  24.52     100%

    Waste to saleable: 1
    Hole  Bench  Old grade    CaO   MgO  SiO2  New grade    CaO   MgO  SiO2  Sampled
    DH1   Top    waste      36.00  0.43  0.83  lime       53.98  0.66  1.27      90%

    Moved to another grade: 2
    Hole  Bench   Old grade    CaO   MgO  SiO2  New grade    CaO   MgO  SiO2  Sampled
    DH1   Bottom  cement     50.10  1.90  5.20  aggregate  48.19  2.00  8.13     100%
    DH2   Middle  cement     50.65  1.55  6.00  lime       53.89  0.78  1.60     100%

    Now ungraded: 1
    Hole  Bench   Old grade    CaO   MgO  SiO2  New grade  CaO  MgO  SiO2  Sampled
    DH2   Bottom  lime       54.90  0.40  0.60  ungraded                       27%

    Newly graded: 0

    Ungraded both ways: 0

    Unchanged: 1

    Samples in no bench: 0.232 m above, 0.000 m below

    """
  expect run_on(example) == CommandResult { stdout: expected }
}

test "--min-sampled decides which blocks are graded" with scenarios {
  expect run_on(example, "--min-sampled 27").stdout.contains("Now ungraded: 0")
  expect run_on(example, "--min-sampled 28").stdout.contains("Now ungraded: 1")
  expect run_on(example, "--min-sampled 91").stdout.contains("Now ungraded: 2")
  expect run_on(example, "--min-sampled {each(0, 101)}").exit_code == 2
}

test "--min-sampled decides which blocks are graded in the listing too" with scenarios {
  (share, ungraded) = each((27, 0), (28, 1), (90, 1), (91, 2))
  listing = run_on(example, "--list blocks --min-sampled {share}").stdout
  expect listing.lines().size == 7 and listing.count(",now_ungraded,") == ungraded
}

test "75% is enough unless another share is given, and a millimetre less isn't" with scenarios {
  (to, change) = each(("7.5", "unchanged"), ("7.499", "now_ungraded"))
  files = files_of(three_benches, "A,120,90,10\n", "A,0,{to},54,1,1\n")
  listing = run_on(files, "--list blocks").stdout
  expect listing.lines()[1].starts_with("A,Top,{change},")
}

test "the report names the share that it used" with scenarios {
  share = each(1, 74, 76, 100)
  expect run_on(example, "--min-sampled {share}").stdout.lines()[0]
    == "Compared 6 blocks. A block needs {share}% of its length sampled to be graded."
}

test "holes with no samples are listed as ungraded" with scenarios {
  files = Files { ..example, samples: samples_file("") }
  expect run_on(files).stdout.contains("Ungraded both ways: 6")
}

test "a fully cored block on a hillside is graded, and a sliver isn't" with scenarios {
  expected = """
    Compared 4 blocks. A block needs 75% of its length sampled to be graded.

    Saleable to waste: 0

    Waste to saleable: 0

    Moved to another grade: 0

    Now ungraded: 1
    Hole  Bench  Old grade    CaO   MgO  SiO2  New grade  CaO  MgO  SiO2  Sampled
    B     Top    lime       55.00  0.50  0.50  ungraded                       40%

    Newly graded: 0

    Ungraded both ways: 0

    Unchanged: 3

    """
  samples = "A,0,7,54,1,1\nA,7,17,50,1,4\nB,0,1,55,0.5,0.5\nB,1,11,50,1,4\n"
  files = files_of(top_and_low, "A,117,90,17\nB,111,90,11\n", samples)
  expect run_on(files) == CommandResult { stdout: expected }
}

test "--list blocks measures from a low collar, and still down to the floor" with scenarios {
  holes = "A,111.875,90,1.875\nB,111.874,90,1.874\nC,116,30,11\nD,120,90,7\n"
  samples = "A,0,1.875,54,1,1\nB,0,1.874,54,1,1\nC,1,2,,,\nC,2,11,50,1,4\nD,0,7,54,1,1\n"
  listing = block_listing([
    "A,Top,unchanged,lime,54.00,1.00,1.00,lime,54.00,1.00,1.00,2.500,1.875,0.000,0.000,0.625",
    "B,Top,now_ungraded,lime,54.00,1.00,1.00,ungraded,,,,2.500,1.874,0.000,0.000,0.626",
    "C,Top,waste_to_saleable,waste,0.00,0.00,0.00,cement,50.00,1.00,4.00,"
      + "12.000,9.000,1.000,1.000,1.000",
    "C,Low,now_ungraded,cement,50.00,1.00,4.00,ungraded,,,,20.000,0.000,0.000,0.000,20.000",
    "D,Top,now_ungraded,lime,54.00,1.00,1.00,ungraded,,,,10.000,7.000,0.000,0.000,3.000",
  ])
  files = files_of(top_and_low, holes, samples)
  expect run_on(files, "--list blocks") == listing
}

test "on an exact half, the two averages can round apart and show a move" with scenarios {
  expected = """
    Compared 1 block. A block needs 75% of its length sampled to be graded.

    Saleable to waste: 1
    Hole  Bench  Old grade    CaO   MgO   SiO2  New grade    CaO   MgO   SiO2  Sampled
    A     Top    aggregate  45.00  1.00  15.00  waste      45.00  1.00  15.01     100%

    Waste to saleable: 0

    Moved to another grade: 0

    Now ungraded: 0

    Newly graded: 0

    Ungraded both ways: 0

    Unchanged: 0

    """
  files = files_of("Top,100,90\n", "A,100,90,10\n", "A,0,5,45,1,15\nA,5,10,45,1,15.01\n")
  expect run_on(files) == CommandResult { stdout: expected }
}
