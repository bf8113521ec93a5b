import ./fixtures { hole_of, limestone, sample, shale, two_benches }

fn upper(hole: Hole, min_sampled: MinSampled = 75) -> Composite {
  by_bench(hole, two_benches, min_sampled)[0]
}

test "a sample weighs as much as its length within the block" {
  hole = hole_of([sample(0, 1, shale), sample(1, 15, limestone)])
  expect upper(hole).average_to_grade() == Assay { cao: 50.6, mgo: 1.2, sio2: 5.4 }
}

test "a slanted hole has more of its length in each block" {
  hole = hole_of([sample(0, 15, limestone), sample(15, 40, shale)], dip: 30, depth: 40)
  expect by_bench(hole, two_benches, 75).map(composite => composite.average_to_grade())
    == [Assay { cao: 45.5, mgo: 1.5, sio2: 12 }, shale]
}

test "lost core and gaps don't dilute the average" {
  composite =
    upper(hole_of([sample(0, 4, limestone), sample(4, 5.5, none), sample(6, 10, limestone)]))
  expect composite == Composite {
    length: 10,
    drilled: 10,
    sampled: 8,
    lost: 1.5,
    average: limestone,
    has_enough: true,
  }

  expect composite.unlogged() == 0.5
}

test "a zero that was measured does count" {
  hole = hole_of([sample(0, 5, limestone), sample(5, 10, Assay { ..limestone, mgo: 0 })])
  expect upper(hole).average_to_grade() == Assay { ..limestone, mgo: 0.5 }
}

test "a millimetre too little leaves a block ungraded" {
  expect upper(hole_of([sample(0, 7.5, limestone)])).average_to_grade() == limestone

  short = upper(hole_of([sample(0, 7.499, limestone)]))
  expect short.average_to_grade() is none and short.percent_sampled() == 74
}

test "a block with too little sampled still knows what was measured, if anything was" {
  expect upper(hole_of([sample(0, 0.001, shale), sample(1, 10, none)])).average == shale
  expect upper(hole_of([sample(0, 10, none)])).average is none
}

test "a hole that stops partway is judged against its block's whole length" {
  short = upper(hole_of([sample(0, 2, limestone)], depth: 2))
  expect short.average_to_grade() is none and short.undrilled() == 8
}

test "a block starts at a collar that's inside its bench, but is at least a quarter of it" {
  cases: List<(Metres, Metres)> = [
    (100.001, 10),
    (100, 10),
    (99.999, 9.999),
    (92.501, 2.501),
    (92.5, 2.5),
    (92.499, 2.5),
    (90.001, 2.5),
    (90, 10),
  ]
  (collar, length) = each(cases)
  expect by_bench(Hole { ..hole_of([]), collar }, two_benches, 75)[0].length == length
}

test "a sliver under a low collar isn't graded on one short sample" {
  low = upper(Hole { ..hole_of([sample(0, 20, limestone)]), collar: 91 })
  expect low.average_to_grade() is none and low.undrilled() == 1.5
}

test "a quarter of a bench is measured along the hole, and rounded up to a millimetre" {
  thick: Benches = [survey.Bench { name: "thick", crest: 100.001, floor: 90 }]
  hole = Hole { ..hole_of([]), collar: 91 }
  expect by_bench(hole, thick, 75)[0].length == 2.501
  expect by_bench(Hole { ..hole, dip: 30 }, thick, 75)[0].length == 5.001
}

test "a block with no samples has no average, however little is asked" {
  expect upper(hole_of([]), min_sampled: 1).average_to_grade() is none
  expect upper(hole_of([sample(0, 20, none)]), min_sampled: 1).average_to_grade() is none
}

test "half of a hundredth rounds up" {
  hole = hole_of([sample(0, 5, limestone), sample(5, 10, Assay { cao: 54.01, mgo: 1.01, sio2: 1 })])
  expect upper(hole).average_to_grade() == Assay { cao: 54.01, mgo: 1.01, sio2: 1 }
}

test "the longest sample of the purest stone doesn't overflow" {
  pure = Assay { cao: 100, mgo: 100, sio2: 100 }
  deep: Benches = [survey.Bench { name: "deep", crest: 100, floor: -99_900 }]
  hole = hole_of([sample(0, 100_000, pure)], depth: 100_000)
  expect by_bench(hole, deep, 100)[0].average_to_grade() == pure
  expect by_bench(Hole { ..hole, dip: 0.01 }, deep, 100)[0].average_to_grade() is none
}
