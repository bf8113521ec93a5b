// Has the older module grade the new averages, of blocks and of whole benches alike, and says what
// each grade counts as.
import ./legacy { Grade, Graded, Legacy }
import ./survey { Assay }

// What stone counts as, in the order of the report's columns. Ungraded stone is neither saleable
// nor waste.
pub type Category = saleable | waste | ungraded

pub fn category_of(grade: Grade?) -> Category {
  claim (result == :ungraded) == (grade is none)
  claim (result == :saleable) == (grade is some(known) and known.is_saleable)

  known = grade else return :ungraded
  if known.is_saleable { :saleable } else { :waste }
}

// Whether the answer has just this average and this grade, or is none as they are.
spec fn is_answer(answer: Graded?, average: Assay?, grade: Grade?) -> Bool {
  answer?.average == average and answer?.grade == grade
}

pub fn graded(averages: [Assay?]) -> List<Graded?> {
  claim if succeeds {
    any Legacy.grades(asked) returned grades {
      asked == averages
        and result.size == averages.size
        and every i, answer in result { is_answer(answer, averages[i], grades[i]) }
    }
  }

  grades = Legacy.grades(averages)
  List.filled_by(averages.size, i => Graded { average: try averages[i], grade: try grades[i] })
}

// Grades two lists in one call to Python, since a call is slow.
pub fn graded_together(first: [Assay?], second: [Assay?]) -> (List<Graded?>, List<Graded?>) {
  claim if succeeds {
    are_answers(result.0, first) and are_answers(result.1, second)
  }

  var answers = graded(first + second)
  of_second = answers.split_off(first.size)
  (answers, of_second)
}

spec fn are_answers(answers: [Graded?], averages: [Assay?]) -> Bool {
  answers.size == averages.size and every i, answer in answers {
    answer?.average == averages[i] and is_graded_by_legacy(answer)
  }
}

// Whether the old grading function gave this grade to this average.
pub spec fn is_graded_by_legacy(answer: Graded?) -> Bool {
  any Legacy.grades(averages) returned grades {
    any i, average in averages { is_answer(answer, average, grades[i]) }
  }
}
