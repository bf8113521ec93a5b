// Adds up a bench's stone grade by grade, by the old average and by the new.
import ./legacy { Grade }
import ./rounding { Step }
import ./stone { Stone }
import ./survey { Assay }
import ./weight { Tonnes }

pub data GradeTotal {
  grade: Grade?,  // This is none for ungraded stone.
  old_tonnes: Tonnes,
  new_tonnes: Tonnes,
  blend: Assay?,  // Of the stone with this new grade.
}

spec fn old_tonnes_of(all: [Stone], grade: Grade?) -> Int {
  all.sum(part => if part.by_midpoint?.grade == grade { part.tonnes } else { 0 })
}

spec fn new_tonnes_of(all: [Stone], grade: Grade?) -> Int {
  all.sum(part => if part.by_length?.grade == grade { part.tonnes } else { 0 })
}

// The new tonnes of the saleable grades, of the others, or for none, of the ungraded stone.
pub spec fn new_total(totals: [GradeTotal], is_saleable: Bool?) -> Int {
  totals.sum(total => if total.grade?.is_saleable == is_saleable { total.new_tonnes } else { 0 })
}

// Whether the rows' new tonnes add up to these saleable, waste and ungraded tonnes.
pub spec fn add_up_to(totals: [GradeTotal], figures: [Tonnes]) -> Bool {
  figures.size == 3
    and new_total(totals, true) == figures[0]
    and new_total(totals, false) == figures[1]
    and new_total(totals, none) == figures[2]
}

spec fn GradeTotal.adds_up(self, all: [Stone]) -> Bool {
  @old_tonnes == old_tonnes_of(all, @grade)
    and @new_tonnes == new_tonnes_of(all, @grade)
    and (@blend is none) == (@grade is none or @new_tonnes == 0)
    and if @blend is some(assay) {
      stone.is_blend(assay, all.filter(part => part.by_length?.grade == @grade), :graded)
    }
}

fn total_of(all: [Stone], take grade: Grade?) -> GradeTotal {
  claim result.grade == old grade and result.adds_up(all)

  was = all.filter(part => part.by_midpoint?.grade == grade)
  now = all.filter(part => part.by_length?.grade == grade)
  GradeTotal {
    grade,
    old_tonnes: stone.total_tonnes(was),
    new_tonnes: stone.total_tonnes(now),
    blend: stone.blend(now),
  }
}

spec fn is_before(a: Grade?, b: Grade?) -> Bool {
  a is some(first) and if b is some(second) { first < second }
}

// Returns each grade that the stone has either way, in order of name, and then none.
fn grades_in(all: [Stone]) -> List<Grade?> {
  claim every part in all {
    result.has(part.by_midpoint?.grade) and result.has(part.by_length?.grade)
  }

  claim every i, grade in result {
    every j in 0..i { is_before(result[j], grade) }
  }

  var found = Set<Grade>()
  for at, part in all {
    invariant every done in all[..at] {
      (if done.by_midpoint is some(was) { found.has(was.grade) })
        and if done.by_length is some(now) { found.has(now.grade) }
    }

    if part.by_midpoint is some(was) { found.add(was.grade) }
    if part.by_length is some(now) { found.add(now.grade) }
  }

  var grades = List<Grade?>()
  sorted = found.keys().sorted()
  for at, next in sorted {
    invariant grades.size == at and every i, grade in grades { grade == sorted[i] }

    grades.push(next)
  }

  grades.push(none)
  grades
}

// A grade that has no tonnes either way is left out.
pub fn of_stone(all: [Stone]) -> List<GradeTotal> {
  claim every total in result {
    total.adds_up(all) and total.old_tonnes + total.new_tonnes > 0
  }

  claim every i, total in result {
    every j in 0..i { is_before(result[j].grade, total.grade) }
  }

  // Every tonne is counted exactly once each way.
  claim result.sum(total => total.old_tonnes) == all.sum(part => part.tonnes)
  claim result.sum(total => total.new_tonnes) == all.sum(part => part.tonnes)
  claim every is_saleable: Bool? {
    new_total(result, is_saleable)
      == all.sum(part => if part.by_length?.grade.is_saleable == is_saleable {
        part.tonnes
      } else {
        0
      })
  }

  grades = grades_in(all)
  totals = grades.map(grade => total_of(all, grade))

  // No stone is in two of the totals, all of it is in one, and those that are left out are 0.
  proof none_counts_twice(all, totals)
  prove every grade in grades { totals.any(total => total.grade == grade) }
  prove every part in all { totals.any(total => total.grade == part.by_midpoint?.grade) }

  prove every part in all { totals.any(total => total.grade == part.by_length?.grade) }

  prove totals.sum(total => total.old_tonnes) == all.sum(part => part.tonnes)
  prove totals.sum(total => total.new_tonnes) == all.sum(part => part.tonnes)
  prove every total in totals { total.old_tonnes >= 0 and total.new_tonnes >= 0 }
  totals.filter(total => total.old_tonnes > 0 or total.new_tonnes > 0)
}

// Returns each row's part of the saleable stone, of the waste, or for none, of the ungraded stone.
fn new_parts(totals: [GradeTotal], is_saleable: Bool?) -> List<Tonnes> {
  totals.map(total => if total.grade?.is_saleable == is_saleable { total.new_tonnes } else { 0 })
}

// Returns each row's share of the report's figure for that stone.
fn new_shares(
  totals: [GradeTotal],
  is_saleable: Bool?,
  figure: Tonnes,
  step: Step,
) -> List<Tonnes> {
  proved require figure % step == 0 and -step < figure - new_total(totals, is_saleable) < step

  claim result.size == totals.size and result.sum() == figure
  claim rounding.are_near(result, new_parts(totals, is_saleable), step)
  claim every i, total in totals {
    if total.grade?.is_saleable != is_saleable { result[i] == 0 }
  }

  parts = new_parts(totals, is_saleable)
  proof rounding.rounded_sum_is_within_reach(parts, figure, step)
  rounding.share_out(parts, figure, step)
}

// Returns the saleable, waste and ungraded tonnes that these rows add up to by their new grades.
pub fn report_figures(totals: [GradeTotal]) -> List<Tonnes> {
  claim add_up_to(totals, result)
  claim result.sum() == totals.sum(total => total.new_tonnes)

  [new_parts(totals, true).sum(), new_parts(totals, false).sum(), new_parts(totals, none).sum()]
}

// Returns the true old tonnes, but with its new figure for each row that's the same both ways.
// That's a multiple of the step already, so sharing out leaves it alone.
fn pinned_old(totals: [GradeTotal], now: [Tonnes]) -> List<Tonnes> {
  require now.size == totals.size

  claim result.size == totals.size and every i, total in totals {
    result[i] == if total.old_tonnes == total.new_tonnes { now[i] } else { total.old_tonnes }
  }

  List.filled_by(totals.size, i => {
    if totals[i].old_tonnes == totals[i].new_tonnes { now[i] } else { totals[i].old_tonnes }
  })
}

// A row that's the same both ways keeps its new figure, and the others share out the rest of the
// bench. If they can't, all the rows share out the whole of it.
fn rounded_old(totals: [GradeTotal], now: [Tonnes], step: Step) -> List<Tonnes> {
  proved require rounding.are_within_a_step(now, totals.map(total => total.new_tonnes), step)

  spec exact = totals.map(total => total.old_tonnes)
  claim rounding.are_within_a_step(result, exact, step)
    and rounding.is_nearest(result.sum(), exact.sum(), step)
  claim if rounding.is_within_reach(pinned_old(totals, now), result.sum(), step) {
    rounding.are_near(result, pinned_old(totals, now), step)
  } else {
    rounding.are_near(result, exact, step)
  }

  all = totals.map(total => total.old_tonnes)
  whole = rounding.whole(all.sum(), step)
  pinned = pinned_old(totals, now)
  if rounding.can_share_out(pinned, whole, step) {
    rounding.share_out(pinned, whole, step)
  } else {
    rounding.parts(all, step)
  }
}

// Returns a bench's totals as they're shown. The new tonnes share out the report's rounded figures.
pub fn rounded(totals: [GradeTotal], step: Step) -> List<GradeTotal> {
  // Every row stays, even if it now reads 0 both ways, and keeps its grade and its blend.
  claim result.size == totals.size and every i, total in totals {
    result[i].grade == total.grade and result[i].blend == total.blend
  }

  claim result.map(total => total.old_tonnes)
    == rounded_old(totals, result.map(total => total.new_tonnes), step)
  claim rounding.are_within_a_step(
    result.map(total => total.new_tonnes),
    totals.map(total => total.new_tonnes),
    step,
  )
  claim rounding.is_nearest(
    result.sum(total => total.new_tonnes),
    totals.sum(total => total.new_tonnes),
    step,
  )
  claim add_up_to(result, rounding.parts(report_figures(totals), step))

  // Moving a step between two rows of one of those figures wouldn't bring them nearer.
  claim every is_saleable: Bool? {
    rounding.are_near(new_parts(result, is_saleable), new_parts(totals, is_saleable), step)
  }

  // With no step, they're shown as they are.
  claim if step == 1 { result == totals }

  figures = rounding.parts(report_figures(totals), step)
  saleable = new_shares(totals, true, figures[0], step)
  waste = new_shares(totals, false, figures[1], step)
  ungraded = new_shares(totals, none, figures[2], step)
  now = List.filled_by(totals.size, i => saleable[i] + waste[i] + ungraded[i])
  was = rounded_old(totals, now, step)
  shown = List.filled_by(totals.size, i => GradeTotal {
    ..totals[i],
    old_tonnes: was[i],
    new_tonnes: now[i],
  })

  prove shown.map(total => total.new_tonnes) == now
  prove shown.map(total => total.old_tonnes) == was
  prove new_parts(shown, true) == saleable
  prove new_parts(shown, false) == waste
  prove new_parts(shown, none) == ungraded
  prove new_total(shown, true) == saleable.sum()
  prove new_total(shown, false) == waste.sum()
  prove new_total(shown, none) == ungraded.sum()
  prove add_up_to(shown, figures)
  prove figures.sum() == figures[0] + figures[1] + figures[2]
  proof figures_add_up(shown)
  shown
}

// Whether, with these old tonnes, each row that's truly the same both ways also reads the same.
spec fn shows_no_false_move(was: [Tonnes], shown: [GradeTotal], totals: [GradeTotal]) -> Bool {
  was.size == totals.size and shown.size == totals.size and every i, total in totals {
    if total.old_tonnes == total.new_tonnes { was[i] == shown[i].new_tonnes }
  }
}

// The listing shows no move that didn't happen, if any other rounding of the old tonnes avoids one.
pub proof fn false_move_is_a_last_resort(totals: [GradeTotal], step: Step, other: [Tonnes]) {
  require rounding.are_within_a_step(other, totals.map(total => total.old_tonnes), step)
  require rounding.is_nearest(other.sum(), totals.sum(total => total.old_tonnes), step)

  claim if rounded(totals, step) returns shown and shows_no_false_move(other, shown, totals) {
    shows_no_false_move(shown.map(total => total.old_tonnes), shown, totals)
  }

  if rounded(totals, step) returns shown and shows_no_false_move(other, shown, totals) {
    now = shown.map(total => total.new_tonnes)
    if rounded_old(totals, now, step) returns was and pinned_old(totals, now) returns pinned {
      rounding.any_rounding_is_within_reach(other, pinned, step)
      rounding.nearest_is_unique(
        was.sum(),
        other.sum(),
        totals.sum(total => total.old_tonnes),
        step,
      )
      prove rounding.are_within_a_step(was, pinned, step)
      prove shows_no_false_move(was, shown, totals)
    }
  }
}

proof fn figures_add_up(totals: [GradeTotal]) {
  claim new_total(totals, true) + new_total(totals, false) + new_total(totals, none)
    == totals.sum(total => total.new_tonnes)
}

// The totals of different grades add up to the stone that has one of those grades.
proof fn none_counts_twice(all: [Stone], totals: [GradeTotal]) {
  require totals.all_distinct(total => total.grade)
  require every total in totals { total.adds_up(all) }

  claim totals.sum(total => total.old_tonnes) == all.sum(part => {
    if totals.any(total => total.grade == part.by_midpoint?.grade) { part.tonnes } else { 0 }
  })

  claim totals.sum(total => total.new_tonnes) == all.sum(part => {
    if totals.any(total => total.grade == part.by_length?.grade) { part.tonnes } else { 0 }
  })

  claim every is_saleable: Bool? {
    new_total(totals, is_saleable) == all.sum(part => {
      is_listed = totals.any(total => total.grade == part.by_length?.grade)
      if is_listed and part.by_length?.grade.is_saleable == is_saleable { part.tonnes } else { 0 }
    })
  }

  if totals.size > 0 { none_counts_twice(all, totals[..totals.size - 1]) }
}
