test "a whole goes to the nearest multiple, and half a step rounds up" {
  expect whole(2500, 1000) == 3000 and whole(2499, 1000) == 2000 and whole(400, 1000) == 0
  expect whole(7, 5) == 5 and whole(8, 5) == 10 and whole(2_837_358, 1) == 2_837_358
}

test "parts add up to the rounded whole, where their own nearest multiples wouldn't" {
  expect parts([1400, 1450, 1300], 1000) == [1000, 2000, 1000]
  expect parts([1600, 1550, 1700], 1000) == [2000, 1000, 2000]
  expect parts([300, 200, 100], 1000) == [1000, 0, 0]
}

test "of two parts that lost the same, the later goes up" {
  expect parts([1500, 1500, 0], 1000) == [1000, 2000, 0]
  expect parts([600, 600, 600], 1000) == [0, 1000, 1000]
}

test "parts may be missing, empty or beyond 64 bits" {
  expect parts([], 1000) == [] and parts([0, 0, 0], 1000) == [0, 0, 0]

  huge: Tonnes = 100_000_000_000_000_000_000
  expect parts([huge + 499_999, 1], 1_000_000) == [huge + 1_000_000, 0]
}

test "parts share out a total that isn't their own nearest, and a multiple never moves" {
  expect share_out([1400, 2000, 1400], 4000, 1000) == [1000, 2000, 1000]
  expect share_out([1400, 2000, 1400], 5000, 1000) == [1000, 2000, 2000]
  expect share_out([1400, 2000, 1400], 6000, 1000) == [2000, 2000, 2000]
}

test "parts can share out only what's between all going down and all going up" {
  reached =
    [3000, 4000, 4500, 6000, 7000].filter(total => can_share_out([1400, 2000, 1400], total, 1000))
  expect reached == [4000, 6000]
  expect can_share_out([], 0, 1000) and not can_share_out([0], 1000, 1000)
}

type SmallStep = Int where 1 <= it <= 12
type SmallPart = Int where 0 <= it <= 40

fn distance(shown: [Tonnes], all: [Tonnes]) -> Tonnes {
  List.filled_by(all.size, i => (shown[i] - all[i]).abs()).sum()
}

test "no other multiples that add up are nearer" (drawn: [SmallPart; 4], step: SmallStep) {
  all = drawn.map(part => Tonnes(part))
  shown = parts(all, step)
  expect shown.sum() == (2 * all.sum() + step) / (2 * step) * step

  // Each part tries the two multiples below it and the two above.
  for choice in 0..256 {
    other = List.filled_by(4, i => (all[i] / step - 1 + (choice >> (2 * i)) % 4) * step)
    if other.sum() == shown.sum() { expect distance(shown, all) <= distance(other, all) }
  }
}
