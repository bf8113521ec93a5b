// Writes the blocks, the pieces of the samples or the benches' tonnes as CSV for a spreadsheet.
import csv
import ./blocks { Block }
import ./cell_text { grade_cells, oxide_cells, shows_grade, shows_oxides }
import ./cutting
import ./grade_rows { GradeRow }
import ./rounding { Precision, Step }
import ./shown_tonnes
import ./slant
import ./survey { Benches, Hole }
import ./weight { Weighing }
import ./whole_bench { BenchTotals }

// Each listing begins with two names, which a spreadsheet mustn't take for numbers.
fn sheet_with(headings: Str) -> csv.Writer {
  var sheet = csv.Writer.for_people(',', [:words, :words], line_ending: :lf)
  sheet.write_row(headings.split(',').map(heading => Text(heading)))
  sheet
}

fn block_row(block: Block, weighing: Weighing?) -> List<Text> {
  claim result.size >= 16
    and result[16..] == (if weighing is some(known) { [block.tonnes(known).text()] } else { [] })
    and result[0] == block.hole
    and result[1] == block.bench
    and result[2] == block.change().name
    and shows_grade(result[3..7], block.by_midpoint)
    and shows_grade(result[7..11], block.by_length)

  core = block.composite
  lengths = [core.length, core.sampled, core.lost, core.unlogged(), core.undrilled()]
  var cells = [block.hole, block.bench, block.change().name]
    + grade_cells(block.by_midpoint)
    + grade_cells(block.by_length)
    + lengths.map(length => length.text())
  if weighing is some(known) { cells.push(block.tonnes(known).text()) }
  cells
}

pub fn of_blocks(all: [Block], weighing: Weighing?) -> Text {
  // After the headings, there's one row for each block, in order.
  claim csv.Writer.write_row.calls.size == 1 + all.size
  claim before csv.Writer.write_row(_, cells) {
    written = csv.Writer.write_row.calls.size
    written == 0 or (written <= all.size and cells == block_row(all[written - 1], weighing))
  }

  var sheet = sheet_with(
    "hole,bench,change,old_grade,old_cao,old_mgo,old_sio2,new_grade,new_cao,new_mgo,new_sio2,"
      + "length,sampled,lost,unlogged,undrilled"
      + if weighing is not none { ",tonnes" } else { "" }
  )
  for block in all { sheet.write_row(block_row(block, weighing)) }
  sheet.take_text()
}

fn tonnes_row(bench: Str, row: GradeRow) -> List<Text> {
  claim result.size == 7
    and result[0] == bench
    and result[1] == (row.grade?.name else "ungraded")
    and result[2] == row.old_tonnes.text()
    and result[3] == row.new_tonnes.text()
    and shows_oxides(result[4..], row.blend)

  grade: Text = row.grade?.name else "ungraded"
  [Text(bench), grade, row.old_tonnes.text(), row.new_tonnes.text()] + oxide_cells(row.blend)
}

fn bench_rows(totals: BenchTotals, step: Step) -> List<List<Text>> {
  claim result.size == totals.by_grade.size
  claim every row in shown_tonnes.rounded(totals.by_grade, step) {
    result.has(tonnes_row(totals.bench, row))
  }

  shown_tonnes.rounded(totals.by_grade, step).map(row => tonnes_row(totals.bench, row))
}

// Returns a row for each grade of each bench in turn.
fn tonnes_rows(all: [BenchTotals], step: Step) -> List<List<Text>> {
  claim result.size == all.sum(totals => totals.by_grade.size)
  claim every totals in all {
    every row in bench_rows(totals, step) { result.has(row) }
  }

  all.flat_map(totals => bench_rows(totals, step))
}

pub fn of_tonnes(all: [BenchTotals], precision: Precision) -> Text {
  // After the headings, each of those rows is written once, in order.
  spec rows = tonnes_rows(all, precision.step())
  claim csv.Writer.write_row.calls.size == 1 + rows.size
  claim before csv.Writer.write_row(_, cells) {
    written = csv.Writer.write_row.calls.size
    written == 0 or (written <= rows.size and cells == rows[written - 1])
  }

  var sheet = sheet_with("bench,grade,old_tonnes,new_tonnes,cao,mgo,sio2")
  for row in tonnes_rows(all, precision.step()) { sheet.write_row(row) }
  sheet.take_text()
}

// A piece that's above or below all the benches is listed too, with no bench.
pub fn of_pieces(holes: [Hole], benches: Benches) -> Text {
  var sheet = sheet_with("hole,bench,sample_from,sample_to,from,to,length,cao,mgo,sio2")
  for hole in holes {
    boundaries = slant.boundaries(hole.collar, hole.dip, benches)
    for sample in hole.samples {
      for piece in cutting.cut(sample, boundaries) {
        bench: Text = if piece.bench(benches.size) is some(at) { benches[at].name } else { "" }
        lengths = [sample.from, sample.to, piece.from, piece.to, piece.length()]
        sheet.write_row(
          [hole.name, bench] + lengths.map(length => length.text()) + oxide_cells(sample.assay)
        )
      }
    }
  }

  sheet.take_text()
}
