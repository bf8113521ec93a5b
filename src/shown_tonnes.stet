// Rounds a bench's tonnes for show, in such a way that the report and the listing agree.
import ./grade_rows { GradeRow, add_up_to, new_total }
import ./rounding { Step }
import ./weight { Tonnes }

// Returns each row's part of the saleable stone, of the waste, or for none, of the ungraded stone.
fn new_parts(rows: [GradeRow], is_saleable: Bool?) -> List<Tonnes> {
  rows.map(row => if row.grade?.is_saleable == is_saleable { row.new_tonnes } else { 0 })
}

// Returns each row's share of the report's figure for that stone.
fn new_shares(rows: [GradeRow], is_saleable: Bool?, figure: Tonnes, step: Step) -> List<Tonnes> {
  proved require figure % step == 0 and -step < figure - new_total(rows, is_saleable) < step

  claim result.size == rows.size and result.sum() == figure
  claim rounding.are_near(result, new_parts(rows, is_saleable), step)
  claim every i, row in rows {
    if row.grade?.is_saleable != is_saleable { result[i] == 0 }
  }

  parts = new_parts(rows, is_saleable)
  proof rounding.rounded_sum_is_within_reach(parts, figure, step)
  rounding.share_out(parts, figure, step)
}

// Returns the saleable, waste and ungraded tonnes that these rows add up to by their new grades.
pub fn report_figures(rows: [GradeRow]) -> List<Tonnes> {
  claim add_up_to(rows, result)
  claim result.sum() == rows.sum(row => row.new_tonnes)

  [new_parts(rows, true).sum(), new_parts(rows, false).sum(), new_parts(rows, none).sum()]
}

// Returns the true old tonnes, but with its new figure for each row that's the same both ways.
// That's a multiple of the step already, so sharing out leaves it alone.
fn pinned_old(rows: [GradeRow], now: [Tonnes]) -> List<Tonnes> {
  require now.size == rows.size

  claim result.size == rows.size and every i, row in rows {
    result[i] == if row.old_tonnes == row.new_tonnes { now[i] } else { row.old_tonnes }
  }

  List.filled_by(rows.size, i => {
    if rows[i].old_tonnes == rows[i].new_tonnes { now[i] } else { rows[i].old_tonnes }
  })
}

// A row that's the same both ways keeps its new figure, and the others share out the rest of the
// bench. If they can't, all the rows share out the whole of it.
fn rounded_old(rows: [GradeRow], now: [Tonnes], step: Step) -> List<Tonnes> {
  proved require rounding.are_within_a_step(now, rows.map(row => row.new_tonnes), step)

  spec exact = rows.map(row => row.old_tonnes)
  claim rounding.are_within_a_step(result, exact, step)
    and rounding.is_nearest(result.sum(), exact.sum(), step)
  claim if rounding.is_within_reach(pinned_old(rows, now), result.sum(), step) {
    rounding.are_near(result, pinned_old(rows, now), step)
  } else {
    rounding.are_near(result, exact, step)
  }

  all = rows.map(row => row.old_tonnes)
  whole = rounding.whole(all.sum(), step)
  pinned = pinned_old(rows, now)
  if rounding.can_share_out(pinned, whole, step) {
    rounding.share_out(pinned, whole, step)
  } else {
    rounding.parts(all, step)
  }
}

// Returns a bench's rows as they're shown. The new tonnes share out the report's rounded figures.
pub fn rounded(rows: [GradeRow], step: Step) -> List<GradeRow> {
  // Every row stays, even if it now reads 0 both ways, and keeps its grade and its blend.
  claim result.size == rows.size and every i, row in rows {
    result[i].grade == row.grade and result[i].blend == row.blend
  }

  claim result.map(row => row.old_tonnes)
    == rounded_old(rows, result.map(row => row.new_tonnes), step)
  claim rounding.are_within_a_step(
    result.map(row => row.new_tonnes),
    rows.map(row => row.new_tonnes),
    step,
  )
  claim rounding.is_nearest(
    result.sum(row => row.new_tonnes),
    rows.sum(row => row.new_tonnes),
    step,
  )
  claim add_up_to(result, rounding.parts(report_figures(rows), step))

  // Moving a step between two rows of one of those figures wouldn't bring them nearer.
  claim every is_saleable: Bool? {
    rounding.are_near(new_parts(result, is_saleable), new_parts(rows, is_saleable), step)
  }

  // With no step, they're shown as they are.
  claim if step == 1 { result == rows }

  figures = rounding.parts(report_figures(rows), step)
  saleable = new_shares(rows, true, figures[0], step)
  waste = new_shares(rows, false, figures[1], step)
  ungraded = new_shares(rows, none, figures[2], step)
  now = List.filled_by(rows.size, i => saleable[i] + waste[i] + ungraded[i])
  was = rounded_old(rows, now, step)
  shown =
    List.filled_by(rows.size, i => GradeRow { ..rows[i], old_tonnes: was[i], new_tonnes: now[i] })

  prove shown.map(row => row.new_tonnes) == now
  prove shown.map(row => row.old_tonnes) == was
  prove new_parts(shown, true) == saleable
  prove new_parts(shown, false) == waste
  prove new_parts(shown, none) == ungraded
  prove new_total(shown, true) == saleable.sum()
  prove new_total(shown, false) == waste.sum()
  prove new_total(shown, none) == ungraded.sum()
  prove add_up_to(shown, figures)
  prove figures.sum() == figures[0] + figures[1] + figures[2]
  proof figures_add_up(shown)
  shown
}

// Whether, with these old tonnes, each row that's truly the same both ways also reads the same.
spec fn shows_no_false_move(was: [Tonnes], shown: [GradeRow], rows: [GradeRow]) -> Bool {
  was.size == rows.size and shown.size == rows.size and every i, row in rows {
    if row.old_tonnes == row.new_tonnes { was[i] == shown[i].new_tonnes }
  }
}

// The listing shows no move that didn't happen, if any other rounding of the old tonnes avoids one.
pub proof fn false_move_is_a_last_resort(rows: [GradeRow], step: Step, other: [Tonnes]) {
  require rounding.are_within_a_step(other, rows.map(row => row.old_tonnes), step)
  require rounding.is_nearest(other.sum(), rows.sum(row => row.old_tonnes), step)

  claim if rounded(rows, step) returns shown and shows_no_false_move(other, shown, rows) {
    shows_no_false_move(shown.map(row => row.old_tonnes), shown, rows)
  }

  if rounded(rows, step) returns shown and shows_no_false_move(other, shown, rows) {
    now = shown.map(row => row.new_tonnes)
    if rounded_old(rows, now, step) returns was and pinned_old(rows, now) returns pinned {
      rounding.any_rounding_is_within_reach(other, pinned, step)
      rounding.nearest_is_unique(was.sum(), other.sum(), rows.sum(row => row.old_tonnes), step)
      prove rounding.are_within_a_step(was, pinned, step)
      prove shows_no_false_move(was, shown, rows)
    }
  }
}

proof fn figures_add_up(rows: [GradeRow]) {
  claim new_total(rows, true) + new_total(rows, false) + new_total(rows, none)
    == rows.sum(row => row.new_tonnes)
}
