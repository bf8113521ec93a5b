// How main calls the Python module: in batches, and refusing the run if a call fails. The other
// tests of the whole command are in end_to_end/.
import server/scenarios
import ./end_to_end/command { refused, run_on }
import ./end_to_end/quarries { example, three_holes }
import ./fixtures { hole_of, limestone, sample, two_benches }
import ./legacy { Grade, Graded, Legacy }
import ./survey { Assay, Bench }

test "a hole has the same blocks in any batch as it has alone" {
  count = each(0, 1, batch_size - 1, batch_size, batch_size + 1, 2 * batch_size + 1)
  holes = List.filled_by(count, i => {
    assay = Assay { ..limestone, cao: survey.Percent(40 + i % 17) }
    depth = survey.Metres(1 + i % 19)
    Hole { ..hole_of([sample(0, depth, assay)], depth: depth), name: "H{i}" }
  })

  expect blocks_of(holes, two_benches, 75)
    == holes.flat_map(hole => blocks.of_holes([hole], two_benches, 75))
}

test "a thousand short holes don't take a thousand calls to Python" {
  holes = List.filled(1000, hole_of([sample(0, 10, limestone)], depth: 10))
  expect blocks_of(holes, two_benches, 75).size == 1000
  expect Legacy.averages.calls.size + Legacy.grades.calls.size <= 20
}

fn no_averages(holes: [Hole], benches: [Bench]) -> List<List<Graded?>> {
  List.filled(holes.size, List.filled(benches.size, none))
}

shared type BrokenLegacy {}

BrokenLegacy is Legacy {
  fn grades(self, _averages: [Assay?]) -> List<Grade?> fails glue.LibraryError {
    fail glue.LibraryError { message: "KeyError: 'cao'" }
  }

  fn averages(self, holes: [Hole], benches: [Bench]) -> List<List<Graded?>> {
    no_averages(holes, benches)
  }
}

test "an error in the Python module is reported, and gives no grades"
    with scenarios, Legacy = BrokenLegacy {} {
  expect run_on(example) == refused("the Python module failed: KeyError: 'cao'")
}

shared type FailsOnSecondHole {}

FailsOnSecondHole is Legacy {
  fn grades(self, averages: [Assay?]) -> List<Grade?> {
    averages.map(average => average.map(_ => Grade { name: "lime", is_saleable: true }))
  }

  fn averages(self, holes: [Hole], benches: [Bench]) -> List<List<Graded?>>
      fails glue.LibraryError {
    if holes.any(hole => hole.collar == 121.5) {
      fail glue.LibraryError { message: "ZeroDivisionError" }
    }

    no_averages(holes, benches)
  }
}

test "an error in one hole's old average refuses the run, and doesn't skip that hole"
    with scenarios, Legacy = FailsOnSecondHole {} {
  options = each("", "--list blocks")
  expect run_on(example, options) == refused("the Python module failed: ZeroDivisionError")
}

test "an error in a later batch of holes refuses the run too" with Legacy = FailsOnSecondHole {} {
  holes = List.filled(batch_size, hole_of([])) + [Hole { ..hole_of([]), collar: 121.5 }]
  expect blocks_of(holes, two_benches, 75) fails Failure {
    message: "the Python module failed: ZeroDivisionError",
  }
}

// No block of three_holes has this average, but its top bench does.
shared type FailsOnWholeBench {}

FailsOnWholeBench is Legacy {
  fn grades(self, averages: [Assay?]) -> List<Grade?> fails glue.LibraryError {
    if averages.any(average => average?.cao == 52.44) {
      fail glue.LibraryError { message: "ValueError" }
    }

    averages.map(average => average.map(_ => Grade { name: "lime", is_saleable: true }))
  }

  fn averages(self, holes: [Hole], benches: [Bench]) -> List<List<Graded?>> {
    no_averages(holes, benches)
  }
}

test "an error in grading a whole bench refuses the run"
    with scenarios, Legacy = FailsOnWholeBench {} {
  expect run_on(three_holes).exit_code == 0
  expect run_on(three_holes, "--density 2.5") == refused("the Python module failed: ValueError")
}
