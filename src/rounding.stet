// Rounds a bench's tonnes to a step for show, so that its parts still add up to the whole.
import ./weight { Tonnes }

pub type Step = Int where 1 <= it <= 1_000_000, "must be a whole number from 1 to 1000000"

// Whether this is the multiple of the step that's nearest to the true tonnes, with halves up.
pub spec fn is_nearest(shown: Int, tonnes: Int, step: Step) -> Bool {
  shown % step == 0 and -step < 2 * (shown - tonnes) <= step
}

pub fn whole(tonnes: Tonnes, step: Step) -> Tonnes {
  claim is_nearest(result, tonnes, step)

  multiple_below(tonnes + step / 2, step)
}

fn multiple_below(tonnes: Tonnes, step: Step) -> Tonnes { tonnes - tonnes.floor_mod(step) }

// Whether these are multiples of the step, each less than a step from its true tonnes, and moving a
// step from one to another wouldn't bring them nearer.
spec fn are_near(shown: [Tonnes], all: [Tonnes], step: Step) -> Bool {
  shown.size == all.size
    and (every i, part in shown { part % step == 0 and -step < part - all[i] < step })
    and every i in 0..all.size {
      every j in 0..all.size { (shown[i] - all[i]) - (shown[j] - all[j]) <= step }
    }
}

pub spec fn are_rounded(shown: [Tonnes], all: [Tonnes], step: Step) -> Bool {
  are_near(shown, all, step) and is_nearest(shown.sum(), all.sum(), step)
}

// Each part is rounded down, and then those that lost the most go up a step, until they add up to
// the rounded whole. A tie goes to the later part.
pub fn parts(all: [Tonnes], step: Step) -> List<Tonnes> {
  claim are_rounded(result, all, step)
  claim result.sum() == whole(all.sum(), step)

  // Rounding never shows stone where there's none, or less than none.
  claim every i, part in all {
    if part == 0 { result[i] == 0 }
  }

  claim every i, part in all {
    if part >= 0 { result[i] >= 0 }
  }

  // A step of one tonne changes nothing.
  claim if step == 1 { result == all }

  total = whole(all.sum(), step)
  var shown = all.map(part => multiple_below(part, step))
  proof multiples_add_up(shown, step)
  while shown.sum() < total {
    invariant are_near(shown, all, step)
    invariant shown.sum() <= total

    // The parts are a whole step short, so at least one of them is below its true tonnes.
    proof multiples_add_up(shown, step)
    prove shown.sum() + step <= total
    at = furthest_below(shown, all)
    proof adds_up_to_no_less(shown, all)
    prove shown[at] < all[at]
    prove (shown[at] + step) % step == 0
    shown[at] += step
  }

  shown
}

// Returns the position of the last of the parts that are furthest below their true tonnes.
fn furthest_below(shown: [Tonnes], all: [Tonnes]) -> Int {
  require shown.size == all.size > 0

  claim 0 <= result < all.size
  claim every i in 0..all.size { all[i] - shown[i] <= all[result] - shown[result] }

  var at = 0
  for i in 0..all.size {
    if all[i] - shown[i] >= all[at] - shown[at] { at = i }
  }

  at
}

proof fn multiples_add_up(shown: [Tonnes], step: Step) {
  require every part in shown { part % step == 0 }

  claim shown.sum() % step == 0

  if shown.size > 0 { multiples_add_up(shown[..shown.size - 1], step) }
}

proof fn adds_up_to_no_less(shown: [Tonnes], all: [Tonnes]) {
  require shown.size == all.size

  claim if (every i in 0..all.size { shown[i] >= all[i] }) { shown.sum() >= all.sum() }

  if all.size > 0 {
    adds_up_to_no_less(shown[..all.size - 1], all[..all.size - 1])
  }
}
