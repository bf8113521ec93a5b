// Adds up the stone of all the holes in each bench, and grades the bench as a whole.
import ./blocks { Block }
import ./composite { MinSampled }
import ./grade_rows { GradeRow, new_total }
import ./grading { Category }
import ./legacy { Grade, Graded, Legacy }
import ./parcels { Parcel }
import ./rounding { Step, is_nearest }
import ./shown_tonnes { figure }
import ./survey { Assay, Benches, Density, Hole }
import ./weight { Tonnes }

pub data BenchTotals {
  bench: Text,
  tonnes: Tonnes,
  sampled: Tonnes,
  average: Assay?,       // This is none if too little was sampled.
  second_blend: Assay?,  // Of all the measured stone, graded or not, to check the average against.
  by_grade: List<GradeRow>,
}

// This rounds down, so that a bench that falls just short never seems to have enough.
pub fn BenchTotals.percent_sampled(self) -> i128 {
  claim if @tonnes > 0 and @sampled >= 0 { 0 <= 100 * @sampled - result * @tonnes < @tonnes }
  claim if @tonnes == 0 { result == 0 }

  if @tonnes == 0 { 0 } else { @sampled * 100 / @tonnes }
}

pub spec fn BenchTotals.adds_up(self, all: [Parcel]) -> Bool {
  @tonnes == all.sum(parcel => parcel.tonnes)
    and (every category: Category {
      new_total(@by_grade, category) == grade_rows.parcels_total(all, category)
    })
    and @sampled == all.sum(parcel => parcel.sampled)
}

fn totals_of(bench: Str, all: [Parcel], min_sampled: MinSampled) -> BenchTotals {
  claim result.bench == bench and result.adds_up(all)
  claim result.by_grade == grade_rows.of_parcels(all)
  claim (result.average is not none)
    == (result.tonnes > 0 and 100 * result.sampled >= min_sampled * result.tonnes)
  claim if result.average is some(average) { parcels.is_blend(average, all, :graded) }
  claim (result.second_blend is none) == (result.average is none)
  claim if result.second_blend is some(blend) { parcels.is_blend(blend, all, :measured) }

  // Every tonne is counted exactly once.
  spec saleable = new_total(result.by_grade, :saleable)
  spec waste = new_total(result.by_grade, :waste)
  claim saleable + waste + new_total(result.by_grade, :ungraded) == result.tonnes
  claim result.by_grade.sum(row => row.old_tonnes) == result.tonnes
  claim result.by_grade.sum(row => row.new_tonnes) == result.tonnes

  // However good its graded blocks look, a bench isn't graded if they're too small a share of it.
  claim if result.average is not none { 100 * (saleable + waste) >= min_sampled * result.tonnes }

  // The percentage that's shown never contradicts whether it was graded.
  claim (result.average is not none) == (result.percent_sampled() >= min_sampled)

  tonnes = parcels.total_tonnes(all)
  sampled = all.sum(parcel => parcel.sampled)
  average = if sampled * 100 >= tonnes * min_sampled { parcels.blend(all) } else { none }
  second_blend = if average is none { none } else { parcels.blend(all, :measured) }
  by_grade = grade_rows.of_parcels(all)
  BenchTotals { bench, tonnes, sampled, average, second_blend, by_grade }
}

// Whatever the step, every tonne that's shown is counted exactly once, in the report and each way
// in the listing.
pub proof fn rounded_figures_add_up(
  bench: Str,
  all: [Parcel],
  min_sampled: MinSampled,
  step: Step,
) {
  claim if totals_of(bench, all, min_sampled) returns found {
    is_nearest(
      figure(found.by_grade, :saleable, step)
        + figure(found.by_grade, :waste, step)
        + figure(found.by_grade, :ungraded, step),
      found.tonnes,
      step,
    )
  }

  claim if totals_of(bench, all, min_sampled) returns found {
    if shown_tonnes.rounded(found.by_grade, step) returns rows {
      is_nearest(rows.sum(row => row.old_tonnes), found.tonnes, step)
        and is_nearest(rows.sum(row => row.new_tonnes), found.tonnes, step)
    }
  }

  if totals_of(bench, all, min_sampled) returns found {
    shown_tonnes.figures_share_out_the_bench(found.by_grade, step)
  }
}

// Returns the totals of each bench, from the top.
pub fn totals(
  holes: [Hole],
  benches: Benches,
  all: [Block],
  min_sampled: MinSampled,
  density: Density,
) -> List<BenchTotals> {
  claim result.size == benches.size and every i, bench in benches {
    own_blocks = all.filter(block => block.bench == bench.name)
    result[i]
      == totals_of(bench.name, parcels.in_bench(holes, bench, own_blocks, density), min_sampled)
  }

  by_bench = all.group_by(block => block.bench)
  benches.map(bench => {
    own_blocks = by_bench.get(bench.name) else []
    totals_of(bench.name, parcels.in_bench(holes, bench, own_blocks, density), min_sampled)
  })
}

// The two grades of a bench whose ungraded blocks would change it.
pub data Doubt { grade: Grade, with_ungraded: Grade }

// A bench that's in doubt isn't graded.
pub data WholeBench { totals: BenchTotals, graded: Graded?, doubt: Doubt? }

// The second blend can only take the first one's grade away.
fn judged(totals: BenchTotals, first: Graded?, second: Graded?) -> WholeBench {
  if first is some(own) and second is some(other) and own.grade != other.grade {
    WholeBench {
      totals,
      graded: none,
      doubt: Doubt { grade: own.grade, with_ungraded: other.grade },
    }
  } else {
    WholeBench { totals, graded: first, doubt: none }
  }
}

// Both blends of all the benches go to Python at once.
pub fn with_grades(all: [BenchTotals]) -> List<WholeBench> {
  // What's graded is the bench's own average, so one that has none gets no grade. Nor does one
  // that's in doubt.
  claim if succeeds {
    result.size == all.size and every i, bench in result {
      bench.totals == all[i]
        and bench.graded?.average == if bench.doubt is none { all[i].average } else { none }
    }
  }

  claim if succeeds {
    every bench in result {
      if bench.doubt is none { grading.is_graded_by_legacy(bench.graded) }
    }
  }

  // A bench keeps its grade only if Python gave its second blend the same one.
  claim if succeeds {
    every bench in result {
      if bench.graded is some(own) and bench.totals.second_blend is some(average) {
        grading.is_graded_by_legacy(Graded { average, grade: own.grade })
      }
    }
  }

  // It's in doubt only if Python gave its two blends different grades, which are the ones named.
  claim if succeeds {
    every bench in result {
      if bench.doubt is some(doubt) {
        doubt.grade != doubt.with_ungraded
          and bench.totals.average is some(first)
          and bench.totals.second_blend is some(second)
          and grading.is_graded_by_legacy(Graded { average: first, grade: doubt.grade })
          and grading.is_graded_by_legacy(Graded { average: second, grade: doubt.with_ungraded })
      }
    }
  }

  claim fails == (Legacy.grades failed _)
  claim Legacy.averages.calls.size + Legacy.grades.calls.size <= 1

  graded = grading.graded(all.map(bench => bench.average) + all.map(bench => bench.second_blend))
  List.filled_by(all.size, i => judged(all[i], graded[i], graded[all.size + i]))
}
