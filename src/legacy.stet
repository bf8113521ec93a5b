// Calls the geologist's older Python module, legacy/quarry_grades.py. legacy.py answers the port.
import glue
import ./survey { Assay, Bench, Hole }

// The older module alone knows the grades, and which of them can be sold.
pub data Grade { name: Text, is_saleable: Bool }

Grade is Ordered

pub data Graded { average: Assay, grade: Grade }

// A call takes far longer than the work for one hole, so each operation takes a list.
pub port Legacy {
  // Returns the grade of each average, or none where there's no average.
  grades(averages: [Assay?]) readonly -> List<Grade?> fails glue.LibraryError
    guarded claim if succeeds {
      result.size == averages.size
        and every i, grade in result { (grade is none) == (averages[i] is none) }
    }

  // Returns each hole's average by midpoints for each bench, or none where no midpoint falls.
  // Its grade is the module's for that average as the module returned it, before it's rounded to be
  // shown, so `grades` may give the rounded one another. It fails if the module returns an average
  // under a name that's no bench's.
  averages(holes: [Hole], benches: [Bench]) readonly -> List<List<Graded?>> fails glue.LibraryError
    guarded claim if succeeds {
      result.size == holes.size and every by_bench in result { by_bench.size == benches.size }
    }
}
