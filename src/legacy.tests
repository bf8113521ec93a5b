// These call the real Python module.
import ./fixtures { limestone, shale, two_benches }

expect Legacy.grade(limestone) == Grade { name: "lime", is_saleable: true }
expect Legacy.grade(shale) == Grade { name: "waste", is_saleable: false }

test "stone that's exactly on a cut-off meets it" {
  expect Legacy.grade(Assay { cao: 42, mgo: 8, sio2: 15 }).name == "aggregate"
  expect Legacy.grade(Assay { cao: 41.99, mgo: 8, sio2: 15 }).name == "waste"
  expect Legacy.grade(Assay { cao: 42, mgo: 8.01, sio2: 15 }).name == "waste"
  expect Legacy.grade(Assay { cao: 42, mgo: 8, sio2: 15.01 }).name == "waste"
}

test "the old average ignores length, and puts a whole sample where its midpoint is" {
  samples = [Sample { from: 0, to: 1, assay: shale }, Sample { from: 1, to: 15, assay: limestone }]
  expect Legacy.averages(100, samples, two_benches) == [Assay { cao: 37, mgo: 2, sio2: 23 }, none]
}

test "the old average reads lost core as zero" {
  samples = [Sample { from: 0, to: 9, assay: limestone }, Sample { from: 9, to: 10, assay: none }]
  expect Legacy.averages(90, samples, two_benches) == [none, Assay { cao: 27, mgo: 0.5, sio2: 0.5 }]
}

test "any assay comes back from Python as it went" (assay: Assay) {
  expect Legacy.averages(100, [Sample { from: 0, to: 1, assay }], two_benches) == [assay, none]
}
