fn pieces_of(from: Depth, to: Depth, boundaries: [Metres]) -> Text {
  pieces = cut(Sample { from, to, assay: none }, boundaries)
  pieces.map(piece => "{piece.zone}: {piece.from} to {piece.to}").join(", ")
}

test "a sample is cut at each boundary that it crosses" {
  expect pieces_of(8, 12.5, [0, 10, 20]) == "1: 8.000 to 10.000, 2: 10.000 to 12.500"
  expect pieces_of(1, 30, [5, 10, 20])
    == "0: 1.000 to 5.000, 1: 5.000 to 10.000, 2: 10.000 to 20.000, 3: 20.000 to 30.000"
}

test "a sample that only touches a boundary stays whole" {
  expect pieces_of(10, 20, [0, 10, 20, 30]) == "2: 10.000 to 20.000"
}

test "a boundary above the collar cuts nothing" {
  expect pieces_of(0, 2, [-15, -5, 5]) == "2: 0.000 to 2.000"
}

test "a millimetre is a piece" {
  expect pieces_of(9.999, 10.001, [0, 10]) == "1: 9.999 to 10.000, 2: 10.000 to 10.001"
}

test "the pieces add up to the sample" (sample: Sample, boundaries: List<Depth>) {
  pieces = cut(sample, boundaries.map(boundary => Metres.units(boundary.units)).sorted())
  expect pieces.sum(piece => piece.length()) == sample.to - sample.from
}
