// These run the real main, and the real Python module, on a simulated machine.
import server/scenarios { CommandResult, run_command, write_file }
import ./fixtures { hole_of, limestone, sample, two_benches }
import ./legacy { Grade, Graded, Legacy }
import ./survey { Assay, Bench }

const benches_csv: Str = embed "../example/benches.csv"
const holes_csv: Str = embed "../example/holes.csv"
const samples_csv: Str = embed "../example/samples.csv"

fn with_example(scene: fn()) {
  files = [("benches", benches_csv), ("holes", holes_csv), ("samples", samples_csv)]
  scenarios.run(main, autostart: false, files: files.map(x => (x.0, x.1.bytes)), scene)
}

// Two benches from 120 to 100, with these rows of holes and samples.
fn with_rows(holes: Str, samples: Str, scene: fn()) {
  with_example(() => {
    write_file("benches", "bench,crest,floor\nTop,120,110\nLow,110,100\n")
    write_file("holes", "hole,collar,dip,depth\n{holes}")
    write_file("samples", "hole,from,to,cao,mgo,sio2\n{samples}")
    scene()
  })
}

fn refused(message: Str) -> CommandResult {
  CommandResult { exit_code: 1, stderr: "benches: {message}\n" }
}

fn no_averages(holes: [Hole], benches: [Bench]) -> List<List<Graded?>> {
  List.filled(holes.size, List.filled(benches.size, none))
}

shared type BrokenLegacy {}

BrokenLegacy is Legacy {
  fn grades(self, _averages: [Assay?]) -> List<Grade?> fails glue.LibraryError {
    fail glue.LibraryError { message: "KeyError: 'cao'" }
  }

  fn averages(self, holes: [Hole], benches: [Bench]) -> List<List<Graded?>> {
    no_averages(holes, benches)
  }
}

test "an error in the Python module is reported, and gives no grades"
    with scenarios, Legacy = BrokenLegacy {} {
  with_example(() => {
    expect run_command("benches holes samples")
      == refused("the Python module failed: KeyError: 'cao'")
  })
}

shared type FailsOnSecondHole {}

FailsOnSecondHole is Legacy {
  fn grades(self, averages: [Assay?]) -> List<Grade?> {
    averages.map(average => average.map(_ => Grade { name: "lime", is_saleable: true }))
  }

  fn averages(self, holes: [Hole], benches: [Bench]) -> List<List<Graded?>>
      fails glue.LibraryError {
    if holes.any(hole => hole.collar == 121.5) {
      fail glue.LibraryError { message: "ZeroDivisionError" }
    }

    no_averages(holes, benches)
  }
}

test "an error in one hole's old average refuses the run, and doesn't skip that hole"
    with scenarios, Legacy = FailsOnSecondHole {} {
  options = each("", " --list blocks")
  with_example(() => {
    expect run_command("benches holes samples{options}")
      == refused("the Python module failed: ZeroDivisionError")
  })
}

test "an error in a later batch of holes refuses the run too" with Legacy = FailsOnSecondHole {} {
  holes = List.filled(batch_size, hole_of([])) + [Hole { ..hole_of([]), collar: 121.5 }]
  expect blocks_of(holes, two_benches, 75) fails Failure {
    message: "the Python module failed: ZeroDivisionError",
  }
}

test "a hole has the same blocks in any batch as it has alone" {
  count = each(0, 1, batch_size - 1, batch_size, batch_size + 1, 2 * batch_size + 1)
  holes = List.filled_by(count, i => {
    stone = Assay { ..limestone, cao: survey.Percent(40 + i % 17) }
    depth = survey.Metres(1 + i % 19)
    Hole { ..hole_of([sample(0, depth, stone)], depth: depth), name: "H{i}" }
  })

  expect blocks_of(holes, two_benches, 75)
    == holes.flat_map(hole => blocks.of_holes([hole], two_benches, 75))
}

test "a thousand short holes don't take a thousand calls to Python" {
  holes = List.filled(1000, hole_of([sample(0, 10, limestone)], depth: 10))
  expect blocks_of(holes, two_benches, 75).size == 1000
  expect Legacy.averages.calls.size + Legacy.grades.calls.size <= 20
}

// Like with_rows, for any benches, and for holes that have an area.
fn with_areas(benches: Str, holes: Str, samples: Str, scene: fn()) {
  with_rows("", samples, () => {
    write_file("benches", "bench,crest,floor\n{benches}")
    write_file("holes", "hole,collar,dip,depth,area\n{holes}")
    scene()
  })
}

const top: Str = "Top,120,110\n"
const top_and_low: Str = "Top,120,110\nLow,110,100\n"

// Two holes through both benches, one of them slanted, and one that stops at the top one's floor.
fn with_three_holes(scene: fn()) {
  holes = "A,120,90,20,400\nB,116,30,32,600\nC,120,90,10,100\n"
  samples = "A,0,9,54,1,1\nA,9,10,,,\nA,10,11,54,1,1\nA,11,12,54,1,1\nA,12,20,32,2,30\n"
    + "B,0,4,50,2,5\nB,4,12,50,2,5\nB,12,32,45,3,10\nC,0,10,55,0.5,0.5\n"
  with_areas(top_and_low, holes, samples, scene)
}

// No block of with_three_holes has this average, but its top bench does.
shared type FailsOnWholeBench {}

FailsOnWholeBench is Legacy {
  fn grades(self, averages: [Assay?]) -> List<Grade?> fails glue.LibraryError {
    if averages.any(average => average?.cao == 52.44) {
      fail glue.LibraryError { message: "ValueError" }
    }

    averages.map(average => average.map(_ => Grade { name: "lime", is_saleable: true }))
  }

  fn averages(self, holes: [Hole], benches: [Bench]) -> List<List<Graded?>> {
    no_averages(holes, benches)
  }
}

test "an error in grading a whole bench refuses the run"
    with scenarios, Legacy = FailsOnWholeBench {} {
  with_three_holes(() => {
    expect run_command("benches holes samples").exit_code == 0
    expect run_command("benches holes samples --density 2.5")
      == refused("the Python module failed: ValueError")
  })
}
