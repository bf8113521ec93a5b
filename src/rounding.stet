// Rounds a bench's tonnes to a step for show, so that its parts still add up to the whole.
import ./weight { Tonnes }

pub type Step = Int where 1 <= it <= 1_000_000, "must be a whole number from 1 to 1000000"

// How the benches' tonnes are shown. The report names a step that was asked for, even one of 1.
pub type Precision = exact | rounded_to(Step)

pub fn Precision.step(self) -> Step {
  claim if self is :rounded_to(step) { result == step } else { result == 1 }

  match self {
    :exact => 1
    :rounded_to(step) => step
  }
}

// Whether this is the multiple of the step that's nearest to the true tonnes, with halves up.
pub spec fn is_nearest(shown: Int, tonnes: Int, step: Step) -> Bool {
  shown % step == 0 and -step < 2 * (shown - tonnes) <= step
}

pub fn whole(tonnes: Tonnes, step: Step) -> Tonnes {
  claim is_nearest(result, tonnes, step)

  multiple_below(tonnes + step / 2, step)
}

fn multiple_below(tonnes: Tonnes, step: Step) -> Tonnes { tonnes - tonnes.floor_mod(step) }

// Whether these are multiples of the step, each less than a step from its true tonnes.
pub spec fn are_within_a_step(shown: [Tonnes], all: [Tonnes], step: Step) -> Bool {
  shown.size == all.size
    and every i, part in shown { part % step == 0 and -step < part - all[i] < step }
}

// Whether, as well, moving a step from one to another wouldn't bring them nearer.
pub spec fn are_near(shown: [Tonnes], all: [Tonnes], step: Step) -> Bool {
  are_within_a_step(shown, all, step) and every i in 0..all.size {
    every j in 0..all.size { (shown[i] - all[i]) - (shown[j] - all[j]) <= step }
  }
}

pub spec fn are_rounded(shown: [Tonnes], all: [Tonnes], step: Step) -> Bool {
  are_near(shown, all, step) and is_nearest(shown.sum(), all.sum(), step)
}

// Shares out the rounded whole.
pub fn parts(all: [Tonnes], step: Step) -> List<Tonnes> {
  claim are_rounded(result, all, step)
  claim result.sum() == whole(all.sum(), step)

  // Rounding never shows stone where there's none, or less than none.
  claim every i, part in all {
    if part == 0 { result[i] == 0 }
  }

  claim every i, part in all {
    if part >= 0 { result[i] >= 0 }
  }

  // A step of one tonne changes nothing.
  claim if step == 1 { result == all }

  total = whole(all.sum(), step)
  proof rounded_sum_is_within_reach(all, total, step)
  share_out(all, total, step)
}

spec fn rounded_down(tonnes: Int, step: Step) -> Int { tonnes - tonnes.floor_mod(step) }

spec fn rounded_up(tonnes: Int, step: Step) -> Int { -rounded_down(-tonnes, step) }

// Whether the total can be made by rounding each part either down or up.
pub spec fn is_within_reach(all: [Tonnes], total: Int, step: Step) -> Bool {
  total % step == 0
    and all.sum(part => rounded_down(part, step)) <= total
    and total <= all.sum(part => rounded_up(part, step))
}

pub fn can_share_out(all: [Tonnes], total: Tonnes, step: Step) -> Bool {
  claim result == is_within_reach(all, total, step)

  least = all.sum(part => multiple_below(part, step))
  most = all.sum(part => -multiple_below(-part, step))
  prove least == all.sum(part => rounded_down(part, step))
  prove most == all.sum(part => rounded_up(part, step))
  total % step == 0 and least <= total <= most
}

// Each part is rounded down, and then those that lost the most go up a step, until they add up to
// the total. A tie goes to the later part.
pub fn share_out(all: [Tonnes], total: Tonnes, step: Step) -> List<Tonnes> {
  proved require is_within_reach(all, total, step)

  claim are_near(result, all, step) and result.sum() == total

  var shown = all.map(part => multiple_below(part, step))
  proof multiples_add_up(shown, step)
  while shown.sum() < total {
    invariant are_near(shown, all, step)
    invariant shown.sum() <= total

    // The parts are a whole step short, so at least one of them is below its true tonnes.
    proof multiples_add_up(shown, step)
    prove shown.sum() + step <= total
    at = furthest_below(shown, all)
    proof adds_up_to_no_less(shown, all, step)
    prove shown[at] < all[at]
    prove (shown[at] + step) % step == 0
    shown[at] += step
  }

  shown
}

// Returns the position of the last of the parts that are furthest below their true tonnes.
fn furthest_below(shown: [Tonnes], all: [Tonnes]) -> Int {
  require shown.size == all.size > 0

  claim 0 <= result < all.size
  claim every i in 0..all.size { all[i] - shown[i] <= all[result] - shown[result] }

  var at = 0
  for i in 0..all.size {
    if all[i] - shown[i] >= all[at] - shown[at] { at = i }
  }

  at
}

// A sum has only one nearest multiple.
pub proof fn nearest_is_unique(a: Int, b: Int, tonnes: Int, step: Step) {
  require is_nearest(a, tonnes, step) and is_nearest(b, tonnes, step)

  claim a == b
}

// Whichever way a sum is rounded, its parts can share that out.
pub proof fn rounded_sum_is_within_reach(all: [Tonnes], total: Tonnes, step: Step) {
  require total % step == 0 and -step < total - all.sum() < step

  claim is_within_reach(all, total, step)

  sum_is_between_multiples(all, step)
}

// No way of rounding the parts reaches a total that they can't share out.
pub proof fn any_rounding_is_within_reach(shown: [Tonnes], all: [Tonnes], step: Step) {
  require are_within_a_step(shown, all, step)

  claim is_within_reach(all, shown.sum(), step)

  if all.size > 0 {
    any_rounding_is_within_reach(shown[..all.size - 1], all[..all.size - 1], step)
  }
}

proof fn sum_is_between_multiples(all: [Tonnes], step: Step) {
  spec least = all.sum(part => rounded_down(part, step))
  spec most = all.sum(part => rounded_up(part, step))
  claim least <= all.sum() <= most and least % step == 0 and most % step == 0

  if all.size > 0 { sum_is_between_multiples(all[..all.size - 1], step) }
}

proof fn multiples_add_up(shown: [Tonnes], step: Step) {
  require every part in shown { part % step == 0 }

  claim shown.sum() % step == 0

  if shown.size > 0 { multiples_add_up(shown[..shown.size - 1], step) }
}

proof fn adds_up_to_no_less(shown: [Tonnes], all: [Tonnes], step: Step) {
  require shown.size == all.size and every part in shown { part % step == 0 }

  claim if (every i in 0..all.size { shown[i] >= all[i] }) {
    shown.sum() >= all.sum(part => rounded_up(part, step))
  }

  if all.size > 0 {
    adds_up_to_no_less(shown[..all.size - 1], all[..all.size - 1], step)
  }
}
