// Adds up the stone of all the holes in each bench, and grades the bench as a whole.
import ./blocks { Block }
import ./composite { MinSampled }
import ./grade_rows { GradeRow, new_total }
import ./grading { Category, is_graded_by_legacy }
import ./legacy { Grade, Graded, Legacy }
import ./parcels { Parcel }
import ./rounding { Step, is_nearest }
import ./shown_tonnes { figure }
import ./survey { Assay, Benches, Hole }
import ./weight { Tonnes, Weighing }

// The first blend is of a bench's graded stone. The second takes in its other measured stone too,
// and is only there to check the first one's grade.
pub data Blends { first: Assay, second: Assay }

pub data BenchTotals {
  bench: Text,
  tonnes: Tonnes,
  sampled: Tonnes,
  blends: Blends?,  // This is none if too little was sampled.
  by_grade: List<GradeRow>,
}

// This rounds down, so that a bench that falls just short never seems to have enough.
pub fn BenchTotals.percent_sampled(self) -> i128 {
  claim if @tonnes > 0 and @sampled >= 0 { 0 <= 100 * @sampled - result * @tonnes < @tonnes }
  claim if @tonnes == 0 { result == 0 }

  if @tonnes == 0 { 0 } else { @sampled * 100 / @tonnes }
}

pub spec fn BenchTotals.adds_up(self, all: [Parcel]) -> Bool {
  @tonnes == all.sum(parcel => parcel.tonnes)
    and (every category: Category {
      new_total(@by_grade, category) == grade_rows.parcels_total(all, category)
    })
    and @sampled == all.sum(parcel => parcel.sampled)
}

// Returns none if no tonnes are graded.
fn blends_of(all: [Parcel]) -> Blends? {
  Blends { first: try parcels.blend(all, :graded), second: try parcels.blend(all, :measured) }
}

fn totals_of(bench: Str, all: [Parcel], min_sampled: MinSampled) -> BenchTotals {
  claim result.bench == bench and result.adds_up(all)
  claim result.by_grade == grade_rows.of_parcels(all)
  claim (result.blends is not none)
    == (result.tonnes > 0 and 100 * result.sampled >= min_sampled * result.tonnes)
  claim if result.blends is some(blends) {
    parcels.is_blend(blends.first, all, :graded) and parcels.is_blend(blends.second, all, :measured)
  }

  // Every tonne is counted exactly once.
  spec saleable = new_total(result.by_grade, :saleable)
  spec waste = new_total(result.by_grade, :waste)
  claim saleable + waste + new_total(result.by_grade, :ungraded) == result.tonnes
  claim result.by_grade.sum(row => row.old_tonnes) == result.tonnes
  claim result.by_grade.sum(row => row.new_tonnes) == result.tonnes

  // However good its graded blocks look, a bench isn't graded if they're too small a share of it.
  claim if result.blends is not none { 100 * (saleable + waste) >= min_sampled * result.tonnes }

  // The percentage that's shown never contradicts whether it was graded.
  claim (result.blends is not none) == (result.percent_sampled() >= min_sampled)

  // Only graded stone has any sampled tonnes.
  prove all.sum(parcel => parcel.sampled)
    <= grade_rows.parcels_total(all, :saleable) + grade_rows.parcels_total(all, :waste)

  tonnes = parcels.total_tonnes(all)
  sampled = all.sum(parcel => parcel.sampled)
  blends = if sampled * 100 >= tonnes * min_sampled { blends_of(all) } else { none }
  BenchTotals { bench, tonnes, sampled, blends, by_grade: grade_rows.of_parcels(all) }
}

// Whatever the step, every tonne that's shown is counted exactly once, in the report and each way
// in the listing.
pub proof fn rounded_figures_add_up(
  bench: Str,
  all: [Parcel],
  min_sampled: MinSampled,
  step: Step,
) {
  claim if totals_of(bench, all, min_sampled) returns found {
    is_nearest(
      figure(found.by_grade, :saleable, step)
        + figure(found.by_grade, :waste, step)
        + figure(found.by_grade, :ungraded, step),
      found.tonnes,
      step,
    )
  }

  claim if totals_of(bench, all, min_sampled) returns found {
    if shown_tonnes.rounded(found.by_grade, step) returns rows {
      is_nearest(rows.sum(row => row.old_tonnes), found.tonnes, step)
        and is_nearest(rows.sum(row => row.new_tonnes), found.tonnes, step)
    }
  }

  if totals_of(bench, all, min_sampled) returns found {
    shown_tonnes.figures_share_out_the_bench(found.by_grade, step)
  }
}

// Returns the totals of each bench, from the top.
pub fn totals(
  holes: [Hole],
  benches: Benches,
  all: [Block],
  min_sampled: MinSampled,
  weighing: Weighing,
) -> List<BenchTotals> {
  claim result.size == benches.size and every i, bench in benches {
    own_blocks = all.filter(block => block.bench == bench.name)
    result[i]
      == totals_of(bench.name, parcels.in_bench(holes, bench, own_blocks, weighing), min_sampled)
  }

  by_bench = all.group_by(block => block.bench)
  benches.map(bench => {
    own_blocks = by_bench.get(bench.name) else []
    totals_of(bench.name, parcels.in_bench(holes, bench, own_blocks, weighing), min_sampled)
  })
}

// The two grades of a bench whose ungraded blocks would change it.
pub data Doubt { grade: Grade, with_ungraded: Grade }

pub type Verdict = graded(Graded) | in_doubt(Doubt) | too_little_sampled

pub data WholeBench { totals: BenchTotals, verdict: Verdict }

pub fn WholeBench.graded(self) -> Graded? {
  claim if @verdict is :graded(own) { result == own } else { result is none }

  if @verdict is :graded(own) { own } else { none }
}

// The second blend can only take the first one's grade away.
fn verdict_on(first: Graded?, second: Graded?) -> Verdict {
  (some(own), some(other)) = (first, second) else return :too_little_sampled
  if own.grade == other.grade { return :graded(own) }
  :in_doubt(Doubt { grade: own.grade, with_ungraded: other.grade })
}

// Whether Python gave these grades to the first blend and the second.
spec fn Blends.were_graded(self, first: Grade, second: Grade) -> Bool {
  is_graded_by_legacy(Graded { average: @first, grade: first })
    and is_graded_by_legacy(Graded { average: @second, grade: second })
}

pub fn with_grades(all: [BenchTotals]) -> List<WholeBench> {
  claim if succeeds {
    result.size == all.size and every i, bench in result { bench.totals == all[i] }
  }

  // A bench has its first blend and that one's grade only if Python gave its second blend the same
  // grade. It's in doubt only if Python gave them different grades, which are the ones named.
  claim if succeeds {
    every bench in result {
      match bench.verdict {
        :graded(own) => bench.totals.blends is some(blends)
          and own.average == blends.first
          and blends.were_graded(own.grade, own.grade)
        :in_doubt(doubt) => bench.totals.blends is some(blends)
          and doubt.grade != doubt.with_ungraded
          and blends.were_graded(doubt.grade, doubt.with_ungraded)
        :too_little_sampled => bench.totals.blends is none
      }
    }
  }

  claim fails == (Legacy.grades failed _)
  claim Legacy.averages.calls.size + Legacy.grades.calls.size <= 1

  (firsts, seconds) = grading.graded_together(
    all.map(bench => bench.blends?.first),
    all.map(bench => bench.blends?.second),
  )
  List.filled_by(all.size, i => WholeBench {
    totals: all[i],
    verdict: verdict_on(firsts[i], seconds[i]),
  })
}
