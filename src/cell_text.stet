// Writes a grade and its oxides as cells, which read the same in the report and the listings.
import ./legacy { Graded }
import ./survey { Assay }

// What wasn't measured is left empty, and never shown as 0.
pub spec fn shows_oxides(cells: [Text], assay: Assay?) -> Bool {
  cells.size == 3
    and if assay is some(known) {
      cells[0] == known.cao.text()
        and cells[1] == known.mgo.text()
        and cells[2] == known.sio2.text()
    } else {
      every cell in cells { cell.is_empty() }
    }
}

pub spec fn shows_grade(cells: [Text], graded: Graded?) -> Bool {
  cells.size == 4
    and shows_oxides(cells[1..], graded?.average)
    and if graded is some(known) { cells[0] == known.grade.name } else { cells[0] == "ungraded" }
}

pub fn oxide_cells(assay: Assay?) -> List<Text> {
  claim shows_oxides(result, assay)

  Assay { cao, mgo, sio2 } = assay else return ["", "", ""]
  [cao.text(), mgo.text(), sio2.text()]
}

pub fn grade_cells(graded: Graded?) -> List<Text> {
  claim shows_grade(result, graded)

  name: Text = graded?.grade.name else "ungraded"
  [name] + oxide_cells(graded?.average)
}
