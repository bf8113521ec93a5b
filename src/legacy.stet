// Calls the geologist's older Python module, legacy/quarry_grades.py. legacy.py answers the port.
import glue
import ./survey { Assay, Bench, Elevation, Sample }

// The older module alone knows the grades, and which of them can be sold.
pub data Grade { name: Text, is_saleable: Bool }

pub port Legacy {
  grade(assay: Assay) readonly -> Grade fails glue.LibraryError

  // Returns a hole's average by midpoints for each bench, or none where no midpoint falls.
  averages(collar: Elevation, samples: [Sample], benches: [Bench]) readonly -> List<Assay?>
    fails glue.LibraryError
    guarded claim if succeeds { result.size == benches.size }
}
