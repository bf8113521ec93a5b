import ./fixtures { hole_of, limestone, sample, two_benches }

test "a sample that ends on the last floor is inside, and a millimetre more isn't" {
  expect of_holes([hole_of([sample(0, 20, limestone)])], two_benches)
    == Outside { above: 0, below: 0 }

  high = Hole { ..hole_of([sample(0, 20.002, limestone)], depth: 21), collar: 100.001 }
  expect of_holes([high], two_benches) == Outside { above: 0.001, below: 0.001 }
}

test "lost core counts along a slanted hole, and a length with no row doesn't" {
  hole = Hole {
    ..hole_of([sample(1, 3, none), sample(50, 55, none)], dip: 30, depth: 60),
    collar: 102,
  }

  expect of_holes([hole, hole], two_benches) == Outside { above: 4, below: 10 }
}
