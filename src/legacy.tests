// These call the real Python module.
import ./fixtures { grade_of, hole_of, limestone, shale, two_benches }
import ./survey { Elevation, Sample, Samples }

fn averages_of(collar: Elevation, samples: Samples) -> List<Assay?> {
  Legacy.averages([Hole { ..hole_of(samples), collar }], two_benches)[0]
    .map(graded => graded?.average)
}

expect grade_of(limestone) == Grade { name: "lime", is_saleable: true }
expect grade_of(shale) == Grade { name: "waste", is_saleable: false }

test "stone that's exactly on a cut-off meets it" {
  expect grade_of(Assay { cao: 42, mgo: 8, sio2: 15 }).name == "aggregate"
  expect grade_of(Assay { cao: 41.99, mgo: 8, sio2: 15 }).name == "waste"
  expect grade_of(Assay { cao: 42, mgo: 8.01, sio2: 15 }).name == "waste"
  expect grade_of(Assay { cao: 42, mgo: 8, sio2: 15.01 }).name == "waste"
}

test "the old average ignores length, and puts a whole sample where its midpoint is" {
  samples: Samples = [
    Sample { from: 0, to: 1, assay: shale },
    Sample { from: 1, to: 15, assay: limestone },
  ]
  expect averages_of(100, samples) == [Assay { cao: 37, mgo: 2, sio2: 23 }, none]
}

test "the old average reads lost core as zero" {
  samples: Samples = [
    Sample { from: 0, to: 9, assay: limestone },
    Sample { from: 9, to: 10, assay: none },
  ]
  expect averages_of(90, samples) == [none, Assay { cao: 27, mgo: 0.5, sio2: 0.5 }]
}

test "any assay comes back from Python as it went" (assay: Assay) {
  expect averages_of(100, [Sample { from: 0, to: 1, assay }]) == [assay, none]
}

test "an old average that needs no rounding has the grade that a new one would" (assay: Assay) {
  hole = hole_of([Sample { from: 0, to: 1, assay }])
  expect Legacy.averages([hole], two_benches)[0][0]?.grade == grade_of(assay)
}

test "each average in a list gets its own grade, and a missing one gets none" (
  averages: List<Assay?>,
) {
  expect Legacy.grades(averages) == averages.map(average => average.map(assay => grade_of(assay)))
}

test "each hole in a list gets its own averages and grades" {
  holes = [
    hole_of([Sample { from: 0, to: 1, assay: shale }]),
    hole_of([]),
    Hole { ..hole_of([Sample { from: 0, to: 1, assay: limestone }]), collar: 90 },
  ]
  waste = Graded { average: shale, grade: grade_of(shale) }
  lime = Graded { average: limestone, grade: grade_of(limestone) }
  expect Legacy.averages(holes, two_benches) == [[waste, none], [none, none], [none, lime]]
}
