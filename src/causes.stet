// Traces a verdict back to the answers that decided it.
import ./questionnaire { Alternative, Condition, Gate, Question, Sum, Test }
import ./route { Step, Verdict }

part causes_meaning, causes_suffice

// The positions of some questions, in order.
pub type Causes = List<Size>

// Each question's causes are earlier questions, which were to be asked and have clear answers.
pub spec fn are_sound(known: [Causes], steps: [Step]) -> Bool {
  every at in 0..known.size {
    every cause in known[at] { cause < at and route.is_relied_on(steps, cause) }
  }
}

// Returns, for each question, the earlier answers that put it on the route or ruled it out.
pub fn of_questions(questions: [Question], steps: [Step]) -> List<Causes> {
  proved require questionnaire.only_look_back(questions)
  require steps.size == questions.size
  claim result.size == questions.size and are_sound(result, steps)
  claim are_exact(result, questions, steps)

  var known = List<Causes>()
  for at, question in questions { known.push(of_question(question, steps[..at], known)) }

  known
}

fn of_question(question: Question, steps: [Step], known: [Causes]) -> Causes {
  proved require known.size == steps.size, questionnaire.are_before(question.gates, steps.size)
  proved require are_sound(known, steps)
  claim every cause in result { route.is_relied_on(steps, cause) }
  claim every cause: Size {
    result.has(cause) == question_rests_on(cause, question, steps, known)
  }

  verdict = route.question_verdict(question, steps)
  if verdict is :skipped | :unknown { return [] }

  var cited = List<Size>()
  for at, gate in question.gates {
    invariant every cause: Size {
      cited.has(cause) == any each in question.gates[..at] {
        decides(each, question, steps) and condition_rests_on(cause, each.condition, steps, known)
      }
    }

    if route.gate_verdict(gate, steps) == verdict {
      cited += of_condition(gate.condition, steps, known)
    }
  }

  in_order(cited)
}

// Returns the answers that make a conflict rule hold.
pub fn of_conflict(condition: Condition, steps: [Step], known: [Causes]) -> Causes {
  proved require known.size == steps.size, condition.is_before(steps.size)
  proved require are_sound(known, steps)
  claim every cause in result { route.is_relied_on(steps, cause) }
  claim every cause: Size {
    result.has(cause) == conflict_rests_on(cause, condition, steps, known)
  }

  var cited = List<Size>()
  for at, alternative in condition.alternatives {
    invariant every cause: Size {
      cited.has(cause) == any each in condition.alternatives[..at] {
        route.shows_conflict(each, steps)
          and any test in each.tests { test_rests_on(cause, test, steps, known) }
      }
    }

    if route.finds_conflict(alternative, steps) {
      cited += alternative.tests.flat_map(test => of_test(test, steps, known))
    }
  }

  in_order(cited)
}

// Returns the answers that make a gate's condition apply, or that rule it out. `known` has the
// causes of the questions that it names.
fn of_condition(condition: Condition, steps: [Step], known: [Causes]) -> Causes {
  proved require known.size == steps.size, condition.is_before(steps.size)
  proved require are_sound(known, steps)
  proved require route.is_true(condition, steps) or route.is_false(condition, steps)
  claim every cause in result { route.is_relied_on(steps, cause) }
  claim every cause: Size {
    result.has(cause) == condition_rests_on(cause, condition, steps, known)
  }

  verdict = route.condition_verdict(condition, steps)
  var cited = List<Size>()
  for at, alternative in condition.alternatives {
    invariant every cause: Size {
      cited.has(cause) == any each in condition.alternatives[..at] {
        alternative_rests_on(cause, each, verdict == :applies, steps, known)
      }
    }

    if route.alternative_verdict(alternative, steps) == verdict {
      cited += of_alternative(alternative, verdict, steps, known)
    }
  }

  in_order(cited)
}

fn of_alternative(
  alternative: Alternative,
  verdict: Verdict,
  steps: [Step],
  known: [Causes],
) -> List<Size> {
  proved require known.size == steps.size, alternative.is_before(steps.size)
  proved require are_sound(known, steps)
  proved require verdict is :applies | :ruled_out
  proved require if verdict == :applies {
    every test in alternative.tests { route.test_is_true(test, steps) }
  }

  claim every cause in result { route.is_relied_on(steps, cause) }
  claim every cause: Size {
    result.has(cause) == alternative_rests_on(cause, alternative, verdict == :applies, steps, known)
  }

  var cited = List<Size>()
  for test in alternative.tests {
    if route.test_verdict(test, steps) == verdict { cited += of_test(test, steps, known) }
  }

  cited
}

// A farmer isn't asked about a question that was ruled out, but about the answers that ruled it
// out. Any other question without a clear answer on the route decides nothing.
fn of_test(test: Test, steps: [Step], known: [Causes]) -> List<Size> {
  proved require known.size == steps.size, test.is_before(steps.size)
  proved require are_sound(known, steps)
  claim every cause in result { route.is_relied_on(steps, cause) }
  claim every cause: Size {
    result.has(cause) == test_rests_on(cause, test, steps, known)
  }

  test.questions().flat_map(question => {
    match steps[question].standing() {
      :applies => [question]
      :ruled_out => known[question]
      :skipped | :unknown => []
    }
  })
}

fn in_order(positions: [Size]) -> Causes {
  claim every position: Size { result.has(position) == positions.has(position) }

  Set.of(positions).keys().sorted()
}
