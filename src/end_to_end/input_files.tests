// What the three files may hold, and how a mistake in one is refused.
import server/scenarios { CommandResult }
import ./command {
  Files, block_listing, files_of, files_with_areas, refused, run_on, run_with_arguments,
}
import ./quarries { example, top, top_and_low }

test "a spreadsheet's headings, extra columns and blank rows are read" with scenarios {
  expected = """
    Compared 2 blocks. A block needs 75% of its length sampled to be graded.

    Saleable to waste: 0

    Waste to saleable: 0

    Moved to another grade: 0

    Now ungraded: 0

    Newly graded: 1
    Hole  Bench  Old grade  CaO  MgO  SiO2  New grade    CaO   MgO  SiO2  Sampled
    A     Low    ungraded                   lime       54.00  1.00  1.00      90%

    Ungraded both ways: 0

    Unchanged: 1

    """
  files = Files {
    benches: copy "\u{feff}Floor,BENCH,Crest\r\n80,Low,90\r\n,,\r\n90,Top,100\r\n".bytes,
    holes: copy "Dip, Hole ,Azimuth,COLLAR,Depth\r\n90, A ,270,100.0,20\r\n\r\n".bytes,
    samples: copy "SiO2,MgO,CaO,To,From,Hole\r\n1,1,54,19,0,A\r\n".bytes,
  }

  expect run_on(files) == CommandResult { stdout: expected }
}

test "a mistake names its file, and nothing is reported" with scenarios {
  expect run_with_arguments(example, "benches holes nothing")
    == refused("nothing: no such file or folder")
  expect run_with_arguments(example, "holes benches samples")
    == refused("holes: there's no column named bench")

  samples = concat([example.samples, "DH1,3,5,50,1,1\n"])
  expect run_on(Files { ..example, samples })
    == refused("samples: line 15: the sample overlaps the one on line 2")
}

test "samples that overlap by a millimetre are refused" with scenarios {
  files = files_of("Top,100,90\n", "A,100,90,10\n", "A,0,5,54,1,1\nA,4.999,10,50,2,5\n")
  expect run_on(files) == refused("samples: line 3: the sample overlaps the one on line 2")
}

// One hole, and a samples file that has headings of its own.
fn one_hole_and(samples: Str) -> Files {
  Files { ..files_of(top_and_low, "A,120,90,10\n", ""), samples: copy samples.bytes }
}

test "ditto marks are refused, and don't swallow the sample between them" with scenarios {
  rows = """
    hole,from,to,cao,mgo,sio2,notes
    A,0,4,54,1,1,grey
    A,4,8,54,1,1,"
    A,8,10,10,1,70,"

    """
  files = one_hole_and(rows)
  expect run_on(files) == refused(
    "samples: line 3: a quote isn't closed on this line, and a cell can't hold a line break"
  )
}

test "a quoted cell on one line is read, and so is a last line with no line break" with scenarios {
  rows = "hole,from,to,cao,mgo,sio2,notes\r\n"
    + "A,0,1,0.5,0.5,100,\"chert, 2\"\" bands\"\r\n"
    + "A,1,10,54,1,1,"
  files = one_hole_and(rows)
  expect run_on(files, "--list blocks") == block_listing([
    "A,Top,waste_to_saleable,waste,27.25,0.75,50.50,aggregate,48.65,0.95,10.90,"
      + "10.000,10.000,0.000,0.000,0.000",
  ])
}

test "oxides that add up to more than 101% are refused, and not graded" with scenarios {
  (rows, line, total) =
    each(("A,0,10,99.9,1,1\n", 2, "101.90"), ("A,0,5,99,1,1\nA,5,10,99,1,1.01\n", 3, "101.01"))
  options = each("", "--list blocks", "--list pieces")
  files = files_of(top_and_low, "A,120,90,10\n", rows)
  expect run_on(files, options)
    == refused("samples: line {line}: the oxides add up to {total}%, which is more than 101.00%")
}

test "samples of exactly 101% are graded, even if their average rounds to more" with scenarios {
  files = files_of(top_and_low, "A,120,90,10\n", "A,0,5,99,1,1\nA,5,10,98.98,1.01,1.01\n")
  listed = run_on(files, "--list blocks")
  expect listed.exit_code == 0 and listed.stdout.contains(",lime,98.99,1.01,1.01,10.000,")
}

test "a missing area is refused with --density, and ignored without" with scenarios {
  listing = block_listing([
    "A,Top,unchanged,lime,54.00,1.00,1.00,lime,54.00,1.00,1.00,10.000,10.000,0.000,0.000,0.000",
    "B,Top,never_graded,ungraded,,,,ungraded,,,,10.000,0.000,0.000,10.000,0.000",
  ])
  options = each("", "--list blocks", "--list pieces", "--list tonnes")
  files = files_with_areas(top, "A,120,90,10,400\nB,120,90,10,\n", "A,0,10,54,1,1\n")
  expect run_on(files, "--density 2.65 {options}")
    == refused("holes: line 3: area: is empty, but must be a number with at most 2 decimal places")
  expect run_on(files, "--list blocks") == listing
}

test "an area of 0 is refused even by --list pieces, which doesn't use it" with scenarios {
  files = files_with_areas("Top,100,90\n", "A,100,90,10,400\nB,100,90,10,0\n", "A,0,10,54,1,1\n")
  expect run_on(files, "--density 2.5 --list pieces")
    == refused("holes: line 3: area: must be above 0 and at most 1000000")
}

// Changes one byte of a file, or cuts it off there.
fn damaged(file: [u8], position: u16, new_byte: u8?) -> List<u8> {
  var bytes = copy file
  at = Int(position) % bytes.size
  if new_byte is some(byte) { bytes[at] = byte } else { bytes.truncate(at) }
  bytes
}

test "damaged samples are reported on or refused, and never panic" (position: u16, new_byte: u8?)
    with scenarios {
  files = Files { ..example, samples: damaged(example.samples, position, new_byte) }
  ran = run_on(files)
  expect if ran.exit_code == 0 {
    ran.stdout.starts_with("Compared")
  } else {
    ran.exit_code == 1 and ran.stdout == "" and ran.stderr.starts_with("benches: samples: ")
  }
}

test "damaged benches or holes are reported on or refused, and never panic" (
  position: u16,
  new_byte: u8?,
) with scenarios {
  (name, files) = each(
    ("benches", Files { ..example, benches: damaged(example.benches, position, new_byte) }),
    ("holes", Files { ..example, holes: damaged(example.holes, position, new_byte) }),
  )
  options = each("", "--density 2.65")
  ran = run_on(files, options)

  // A hole that's lost, renamed or shortened only shows as a mistake in its samples.
  is_named = ran.stderr.starts_with("benches: {name}: ")
    or (name == "holes" and ran.stderr.starts_with("benches: samples: line "))
  expect if ran.exit_code == 0 {
    ran.stdout.starts_with("Compared")
  } else {
    ran.exit_code == 1 and ran.stdout == "" and is_named
  }
}
