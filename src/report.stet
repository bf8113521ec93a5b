// Writes the report of the blocks whose grade changed.
import unicode { Align }
import ./blocks { Block, Change, Graded }
import ./composite { MinSampled }
import ./survey { Assay }

table heading(change: Change) -> Str {
  :saleable_to_waste => "Saleable to waste"
  :waste_to_saleable => "Waste to saleable"
  :regraded          => "Moved to another grade"
  :now_ungraded      => "Now ungraded"
  :newly_graded      => "Newly graded"
  :never_graded      => "Ungraded both ways"
  :unchanged         => "Unchanged"
}

// What wasn't measured is left empty, and never shown as 0.
pub fn oxide_cells(assay: Assay?) -> List<Text> {
  Assay { cao, mgo, sio2 } = assay else return ["", "", ""]
  [cao.text(), mgo.text(), sio2.text()]
}

pub fn grade_cells(graded: Graded?) -> List<Text> {
  name: Text = graded?.grade.name else "ungraded"
  [name] + oxide_cells(graded?.average)
}

fn row(block: Block) -> List<Text> {
  [block.hole, block.bench]
    + grade_cells(block.by_midpoint)
    + grade_cells(block.by_length)
    + ["{block.composite.percent_sampled()}%"]
}

fn table_of(listed: [Block]) -> Text {
  headings: List<Text> = [
    "Hole", "Bench", "Old grade", "CaO", "MgO", "SiO2", "New grade", "CaO", "MgO", "SiO2",
    "Sampled",
  ]
  graded: List<Align> = [:left, :right, :right, :right]
  unicode.format_table(
    [headings] + listed.map(row),
    [Align.left, :left] + graded + graded + [:right],
  )
}

pub fn changes(all: [Block], min_sampled: MinSampled) -> Text {
  var text = "Compared {all.size.with_noun("block", "blocks")}. "
  text += "A block needs {min_sampled}% of its length sampled to be graded.\n"
  for change in Change.all {
    listed = all.filter(block => block.change() == change)
    text += "\n{heading(change)}: {listed.size.with_commas()}\n"
    if change != :unchanged and not listed.is_empty() { text += table_of(listed) }
  }

  text
}
