import ./fixtures { limestone, shale }

test "a sample across a boundary counts in both benches, by its length in each" {
  samples = [
    Sample { from: 9, to: 12, assay: limestone },
    Sample { from: 12, to: 13, assay: shale },
  ]
  expect by_bench(samples, [0, 10, 20]) == [
    Tally { sampled: 1, cao: 5_400_000, mgo: 100_000, sio2: 100_000 },
    Tally { sampled: 3, cao: 12_800_000, mgo: 500_000, sio2: 4_700_000 },
  ]
}

test "lost core adds only to the lost length" {
  expect by_bench([Sample { from: 7, to: 11, assay: none }], [0, 10, 20])
    == [Tally { lost: 3 }, Tally { lost: 1 }]
}

test "stone above and below the benches is left out" {
  expect by_bench([Sample { from: 0, to: 50, assay: none }], [5, 15]) == [Tally { lost: 10 }]
}
