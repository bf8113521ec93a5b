// Writes the report of the blocks whose grade changed, and of the whole benches.
import unicode { Align }
import ./blocks { Block, Change }
import ./cell_text { grade_cells, shows_grade }
import ./composite { MinSampled }
import ./grading { Category, category_of }
import ./outside { Outside }
import ./rounding { Precision, Step }
import ./shown_tonnes
import ./weight { Tonnes, Weighing }
import ./whole_bench { Doubt, WholeBench }

pub data Report {
  blocks: List<Block>,
  min_sampled: MinSampled,
  weighed: Weighed?,
  samples_in_no_bench: Outside,
  holes_in_no_bench: List<Text>,
}

// What a report has only if the stone was weighed. The precision applies to the benches alone.
pub data Weighed { weighing: read Weighing, benches: List<WholeBench>, precision: Precision }

table heading(change: Change) -> Str {
  :saleable_to_waste => "Saleable to waste"
  :waste_to_saleable => "Waste to saleable"
  :regraded          => "Moved to another grade"
  :now_ungraded      => "Now ungraded"
  :newly_graded      => "Newly graded"
  :never_graded      => "Ungraded both ways"
  :unchanged         => "Unchanged"
}

spec fn shows_block(cells: [Text], block: Block, weighed: Weighed?) -> Bool {
  cells.size >= 11
    and cells[11..]
      == (if weighed is some(known) { [with_commas(block.tonnes(known.weighing))] } else { [] })
    and cells[0] == block.hole
    and cells[1] == block.bench
    and shows_grade(cells[2..6], block.by_midpoint)
    and shows_grade(cells[6..10], block.by_length)
    and cells[10] == "{block.composite.percent_sampled()}%"
}

fn with_commas(tonnes: Tonnes) -> Text { tonnes.text().with_commas() }

fn row(block: Block, weighed: Weighed?) -> List<Text> {
  claim shows_block(result, block, weighed)

  var cells = [block.hole, block.bench]
    + grade_cells(block.by_midpoint)
    + grade_cells(block.by_length)
    + ["{block.composite.percent_sampled()}%"]
  if weighed is some(known) { cells.push(with_commas(block.tonnes(known.weighing))) }
  cells
}

fn table_of(listed: [Block], weighed: Weighed?) -> Text {
  // Below the headings, there's one row for each block.
  claim any unicode.format_table(rows, _) returned text {
    result == text
      and rows.size == listed.size + 1
      and every i, block in listed { shows_block(rows[i + 1], block, weighed) }
  }

  var headings: List<Text> = [
    "Hole", "Bench", "Old grade", "CaO", "MgO", "SiO2", "New grade", "CaO", "MgO", "SiO2",
    "Sampled",
  ]
  if weighed is not none { headings.push("Tonnes") }

  graded: List<Align> = [:left, :right, :right, :right]
  unicode.format_table(
    [headings] + listed.map(block => row(block, weighed)),
    [Align.left, :left] + graded + graded + [:right, :right],
  )
}

fn title(change: Change, found: [Block], weighed: Weighed?) -> Text {
  claim result
    == "\n{heading(change)}: {found.size.with_commas()}"
      + (if weighed is some(known) {
        " ({with_commas(blocks.total_tonnes(found, known.weighing))} t)\n"
      } else {
        "\n"
      })

  counted = "\n{heading(change)}: {found.size.with_commas()}"
  if weighed is some(known) {
    "{counted} ({with_commas(blocks.total_tonnes(found, known.weighing))} t)\n"
  } else {
    "{counted}\n"
  }
}

fn section(all: [Block], change: Change, weighed: Weighed?) -> Text {
  // It counts and weighs just the blocks with this change, and lists them all unless they're
  // unchanged.
  spec found = all.filter(block => block.change() == change)
  claim if change == :unchanged or found.is_empty() {
    result == title(change, found, weighed)
  } else {
    result == title(change, found, weighed) + table_of(found, weighed)
  }

  listed = all.filter(block => block.change() == change)
  var text = title(change, listed, weighed)
  if change != :unchanged and not listed.is_empty() { text += table_of(listed, weighed) }
  text
}

// Only the four figures in tonnes depend on the step.
spec fn shows_bench(cells: [Text], bench: WholeBench, step: Step) -> Bool {
  totals = bench.totals
  cells.size == 10
    and cells[0] == totals.bench
    and cells[1] == with_commas(rounding.whole(totals.tonnes, step))
    and cells[2] == with_commas(shown_tonnes.figure(totals.by_grade, :saleable, step))
    and cells[3] == with_commas(shown_tonnes.figure(totals.by_grade, :waste, step))
    and cells[4] == with_commas(shown_tonnes.figure(totals.by_grade, :ungraded, step))
    and shows_grade(cells[5..9], bench.graded())
    and cells[9] == "{totals.percent_sampled()}%"
}

fn bench_row(bench: WholeBench, step: Step) -> List<Text> {
  claim shows_bench(result, bench, step)

  totals = bench.totals
  [totals.bench, with_commas(rounding.whole(totals.tonnes, step))]
    + Category.all.map(
      category => with_commas(shown_tonnes.figure(totals.by_grade, category, step))
    )
    + grade_cells(bench.graded())
    + ["{totals.percent_sampled()}%"]
}

fn benches_title(count: Size, precision: Precision) -> Text {
  rounded = if precision is :rounded_to(step) { ", rounded to {step.with_commas()} t" } else { "" }
  "\nWhole benches: {count.with_commas()}{rounded}\n"
}

fn benches_section(benches: [WholeBench], precision: Precision) -> Text {
  // It counts the benches, and has a row for each below the headings.
  claim any unicode.format_table(rows, _) returned text {
    result
        == "\nWhole benches: {benches.size.with_commas()}"
          + (if precision is :rounded_to(step) {
            ", rounded to {step.with_commas()} t\n"
          } else {
            "\n"
          })
          + text
      and rows.size == benches.size + 1
      and every i, bench in benches { shows_bench(rows[i + 1], bench, precision.step()) }
  }

  headings: List<Text> = [
    "Bench", "Tonnes", "Saleable", "Waste", "Ungraded", "Grade", "CaO", "MgO", "SiO2", "Sampled",
  ]
  benches_title(benches.size, precision)
    + unicode.format_table([headings] + benches.map(bench => bench_row(bench, precision.step())), [
      :left,
      :right,
      :right,
      :right,
      :right,
      :left,
      :right,
      :right,
      :right,
      :right,
    ])
}

fn doubt_line(bench: Str, doubt: Doubt) -> Text {
  "{bench}: {doubt.grade.name}, or {doubt.with_ungraded.name} with its ungraded blocks"
}

fn doubt_lines(benches: [WholeBench]) -> List<Text> {
  // There's one for each bench that's in doubt, and no more.
  claim result.size == benches.count(bench => bench.verdict is :in_doubt(_))
  claim every bench in benches {
    if bench.verdict is :in_doubt(doubt) { result.has(doubt_line(bench.totals.bench, doubt)) }
  }

  benches.filter_map(bench => {
    if bench.verdict is :in_doubt(doubt) { doubt_line(bench.totals.bench, doubt) } else { none }
  })
}

fn section_of_lines(name: Str, lines: [Text]) -> Text {
  // It's left out if there are no lines. Otherwise it counts them, and has a row for each.
  claim if lines.is_empty() {
    result == ""
  } else {
    any unicode.format_table(rows, _) returned text {
      result == "\n{name}: {lines.size.with_commas()}\n" + text
        and rows.size == lines.size
        and every i, line in lines { rows[i] == [line] }
    }
  }

  if lines.is_empty() { return "" }
  "\n{name}: {lines.size.with_commas()}\n" + unicode.format_table(lines.map(line => [line]), [])
}

fn outside_section(lengths: Outside) -> Text {
  claim result.is_empty() == (lengths.above == 0 and lengths.below == 0)

  if lengths.above == 0 and lengths.below == 0 { return "" }
  "\nSamples in no bench: {lengths.above.text().with_commas()} m above, "
    + "{lengths.below.text().with_commas()} m below\n"
}

fn saleable_line(all: [Block], weighing: Weighing) -> Text {
  // A block counts by an average only if that gave it a grade, and the grade is saleable.
  spec by_old = all.filter(block => block.by_midpoint is some(was) and was.grade.is_saleable)
  spec by_new = all.filter(block => block.by_length is some(now) and now.grade.is_saleable)
  claim result
    == "Saleable stone: {with_commas(blocks.total_tonnes(by_old, weighing))} t by the old average, "
      + "{with_commas(blocks.total_tonnes(by_new, weighing))} t by the new.\n"

  was = blocks.total_tonnes(
    all.filter(block => category_of(block.by_midpoint?.grade) == :saleable),
    weighing,
  )
  now = blocks.total_tonnes(
    all.filter(block => category_of(block.by_length?.grade) == :saleable),
    weighing,
  )
  "Saleable stone: {with_commas(was)} t by the old average, {with_commas(now)} t by the new.\n"
}

pub fn text_of(report: Report) -> Text {
  // It names the share that it was given, and has every section once, with the moves first.
  claim result
    == "Compared {report.blocks.size.with_noun("block", "blocks")}. "
      + "A block needs {report.min_sampled}% of its length sampled to be graded.\n"
      + (if report.weighed is some(known) {
        saleable_line(report.blocks, known.weighing)
      } else {
        ""
      })
      + section(report.blocks, :saleable_to_waste, report.weighed)
      + section(report.blocks, :waste_to_saleable, report.weighed)
      + section(report.blocks, :regraded, report.weighed)
      + section(report.blocks, :now_ungraded, report.weighed)
      + section(report.blocks, :newly_graded, report.weighed)
      + section(report.blocks, :never_graded, report.weighed)
      + section(report.blocks, :unchanged, report.weighed)
      + (if report.weighed is some(known) {
        benches_section(known.benches, known.precision)
          + section_of_lines("Benches in doubt", doubt_lines(known.benches))
      } else {
        ""
      })
      + outside_section(report.samples_in_no_bench)
      + section_of_lines("Holes in no bench", report.holes_in_no_bench)

  var text = "Compared {report.blocks.size.with_noun("block", "blocks")}. "
  text += "A block needs {report.min_sampled}% of its length sampled to be graded.\n"
  if report.weighed is some(known) { text += saleable_line(report.blocks, known.weighing) }
  for change in Change.all { text += section(report.blocks, change, report.weighed) }
  if report.weighed is some(known) {
    text += benches_section(known.benches, known.precision)
    text += section_of_lines("Benches in doubt", doubt_lines(known.benches))
  }

  text
    + outside_section(report.samples_in_no_bench)
    + section_of_lines("Holes in no bench", report.holes_in_no_bench)
}
