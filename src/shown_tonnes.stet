// Rounds a bench's tonnes for show, in such a way that the report and the listing agree.
import ./grade_rows { GradeRow, new_parts, new_total }
import ./grading { Category, category_of }
import ./rounding { Step }
import ./weight { Tonnes }

// Returns the report's figure for a bench's saleable, waste or ungraded stone. The three share out
// its rounded tonnes.
pub fn figure(rows: [GradeRow], category: Category, step: Step) -> Tonnes {
  spec exact = new_total(rows, category)
  claim result % step == 0 and -step < result - exact < step

  // It never shows stone where there's none, or less than none.
  claim if exact == 0 { result == 0 }
  claim if exact >= 0 { result >= 0 }

  all = Category.all.map(part => grade_rows.new_tonnes_in(rows, part))
  rounding.parts(all, step)[Int(category)]
}

// The three figures add up to the bench's nearest multiple, and moving a step from one to another
// wouldn't bring them nearer.
pub proof fn figures_share_out_the_bench(rows: [GradeRow], step: Step) {
  claim rounding.is_nearest(
    figure(rows, :saleable, step) + figure(rows, :waste, step) + figure(rows, :ungraded, step),
    rows.sum(row => row.new_tonnes),
    step,
  )
  claim every a: Category {
    every b: Category {
      (figure(rows, a, step) - new_total(rows, a)) - (figure(rows, b, step) - new_total(rows, b))
        <= step
    }
  }

  grade_rows.categories_add_up(rows)
}

// Returns each row's share of the report's figure for a category.
fn new_shares(rows: [GradeRow], category: Category, step: Step) -> List<Tonnes> {
  claim result.size == rows.size and result.sum() == figure(rows, category, step)
  claim rounding.are_near(result, new_parts(rows, category), step)
  claim every i, row in rows {
    if category_of(row.grade) != category { result[i] == 0 }
  }

  parts = new_parts(rows, category)
  total = figure(rows, category, step)
  proof rounding.rounded_sum_is_within_reach(parts, total, step)
  rounding.share_out(parts, total, step)
}

// Returns the true old tonnes, but with its new figure for each row that's the same both ways.
// That's a multiple of the step already, so sharing out leaves it alone.
fn pinned_old(rows: [GradeRow], now: [Tonnes]) -> List<Tonnes> {
  require now.size == rows.size

  claim result.size == rows.size and every i, row in rows {
    result[i] == if row.old_tonnes == row.new_tonnes { now[i] } else { row.old_tonnes }
  }

  List.filled_by(rows.size, i => {
    if rows[i].old_tonnes == rows[i].new_tonnes { now[i] } else { rows[i].old_tonnes }
  })
}

// A row that's the same both ways keeps its new figure, and the others share out the rest of the
// bench. If they can't, all the rows share out the whole of it.
fn rounded_old(rows: [GradeRow], now: [Tonnes], step: Step) -> List<Tonnes> {
  proved require rounding.are_within_a_step(now, rows.map(row => row.new_tonnes), step)

  spec exact = rows.map(row => row.old_tonnes)
  claim rounding.are_within_a_step(result, exact, step)
    and rounding.is_nearest(result.sum(), exact.sum(), step)
  claim if rounding.is_within_reach(pinned_old(rows, now), result.sum(), step) {
    rounding.are_near(result, pinned_old(rows, now), step)
  } else {
    rounding.are_near(result, exact, step)
  }

  all = rows.map(row => row.old_tonnes)
  whole = rounding.whole(all.sum(), step)
  pinned = pinned_old(rows, now)
  if rounding.can_share_out(pinned, whole, step) {
    rounding.share_out(pinned, whole, step)
  } else {
    rounding.parts(all, step)
  }
}

// Returns a bench's rows as they're shown. The new tonnes share out the report's rounded figures.
pub fn rounded(rows: [GradeRow], step: Step) -> List<GradeRow> {
  // Every row stays, even if it now reads 0 both ways, and keeps its grade and its blend.
  claim result.size == rows.size and every i, row in rows {
    result[i].grade == row.grade and result[i].blend == row.blend
  }

  claim result.map(row => row.old_tonnes)
    == rounded_old(rows, result.map(row => row.new_tonnes), step)
  claim rounding.are_within_a_step(
    result.map(row => row.new_tonnes),
    rows.map(row => row.new_tonnes),
    step,
  )
  claim rounding.is_nearest(
    result.sum(row => row.new_tonnes),
    rows.sum(row => row.new_tonnes),
    step,
  )

  // The listing agrees with the report at every step.
  claim every category: Category { new_total(result, category) == figure(rows, category, step) }

  // Moving a step between two rows of one of those figures wouldn't bring them nearer.
  claim every category: Category {
    rounding.are_near(new_parts(result, category), new_parts(rows, category), step)
  }

  // With no step, they're shown as they are.
  claim if step == 1 { result == rows }

  saleable = new_shares(rows, :saleable, step)
  waste = new_shares(rows, :waste, step)
  ungraded = new_shares(rows, :ungraded, step)
  now = List.filled_by(rows.size, i => saleable[i] + waste[i] + ungraded[i])
  was = rounded_old(rows, now, step)
  shown =
    List.filled_by(rows.size, i => GradeRow { ..rows[i], old_tonnes: was[i], new_tonnes: now[i] })

  prove shown.map(row => row.new_tonnes) == now
  prove shown.map(row => row.old_tonnes) == was
  prove new_parts(shown, :saleable) == saleable
  prove new_parts(shown, :waste) == waste
  prove new_parts(shown, :ungraded) == ungraded
  prove new_total(shown, :saleable) == saleable.sum()
  prove new_total(shown, :waste) == waste.sum()
  prove new_total(shown, :ungraded) == ungraded.sum()
  proof figures_share_out_the_bench(rows, step)
  proof grade_rows.categories_add_up(shown)
  shown
}

// Whether, with these old tonnes, each row that's truly the same both ways also reads the same.
spec fn shows_no_false_move(was: [Tonnes], shown: [GradeRow], rows: [GradeRow]) -> Bool {
  was.size == rows.size and shown.size == rows.size and every i, row in rows {
    if row.old_tonnes == row.new_tonnes { was[i] == shown[i].new_tonnes }
  }
}

// The listing shows no move that didn't happen, if any other rounding of the old tonnes avoids one.
pub proof fn false_move_is_a_last_resort(rows: [GradeRow], step: Step, other: [Tonnes]) {
  require rounding.are_within_a_step(other, rows.map(row => row.old_tonnes), step)
  require rounding.is_nearest(other.sum(), rows.sum(row => row.old_tonnes), step)

  claim if rounded(rows, step) returns shown and shows_no_false_move(other, shown, rows) {
    shows_no_false_move(shown.map(row => row.old_tonnes), shown, rows)
  }

  if rounded(rows, step) returns shown and shows_no_false_move(other, shown, rows) {
    now = shown.map(row => row.new_tonnes)
    if rounded_old(rows, now, step) returns was and pinned_old(rows, now) returns pinned {
      rounding.any_rounding_is_within_reach(other, pinned, step)
      rounding.nearest_is_unique(was.sum(), other.sum(), rows.sum(row => row.old_tonnes), step)
      prove rounding.are_within_a_step(was, pinned, step)
      prove shows_no_false_move(was, shown, rows)
    }
  }
}
