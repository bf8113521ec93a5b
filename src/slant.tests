import ./fixtures { two_benches }

test "a vertical hole crosses a bench in the bench's height" {
  expect boundaries(100, 90, two_benches) == [0, 10, 20]
  expect boundaries(103.217, 90, two_benches) == [3.217, 13.217, 23.217]
}

test "a slanted hole takes longer" {
  expect boundaries(100, 30, two_benches) == [0, 20, 40]
  expect boundaries(100, 45, two_benches) == [0, 14.142, 28.284]
  expect boundaries(100, 60, two_benches) == [0, 11.547, 23.094]
}

test "boundaries above the collar are negative" {
  expect boundaries(85, 60, two_benches) == [-17.321, -5.774, 5.774]
}

test "the flattest hole and the greatest drop don't overflow" {
  everything: Benches = [survey.Bench { name: "all", crest: 100_000, floor: -100_000 }]
  expect boundaries(100_000, 0.01, everything)[1] > 1_000_000_000
  expect boundaries(-100_000, 0.01, everything)[0] < -1_000_000_000
}

test "every dip has a sine, and a steeper one's is no less" {
  for hundredths in 1..9000 {
    expect sine_of(survey.Degrees.units(hundredths))
      <= sine_of(survey.Degrees.units(hundredths + 1))
  }
}

// Adds up the sine's power series in whole numbers, to 18 decimal places, with no floats.
fn exact_sine(dip: Dip) -> i128 {
  one: i128 = 1_000_000_000_000_000_000
  pi: i128 = 3_141_592_653_589_793_238
  angle = pi * dip.units / 18_000
  var sum: i128 = 0, term = angle
  for n in 1..=15 {
    sum += term
    term = -term * angle / one * angle / one / (2 * n * (2 * n + 1))
  }

  sum
}

// The proofs take the sine as given, so this tries all 9,000 dips that a file can have.
test "every dip's sine is right to the nearest billionth" {
  for hundredths in 1..=9000 {
    dip = survey.Degrees.units(hundredths)
    expect i128(sine_of(dip)) == (exact_sine(dip) + 500_000_000) / 1_000_000_000
  }
}

test "walking to a boundary reaches its level" (collar: Elevation, dip: Dip) {
  distances = boundaries(collar, dip, two_benches)
  for i, level in [100.0, 90.0, 80.0] {
    along = F64(distances[i])
    reached = F64(collar) - along * (90.0 - F64(dip)).to_radians().cos()

    // The distance is rounded to a millimetre, and the sine to a billionth.
    expect (reached - level).abs() <= 0.0005 + along.abs() * 1e-9
  }
}
