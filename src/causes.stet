// Traces a verdict back to the answers that decided it.
import ./questionnaire { Alternative, Condition, Question, Test }
import ./route { Step, Verdict }

// The positions of some questions, in order.
pub type Causes = List<Size>

// Each question's causes are earlier questions, which were to be asked and have clear answers.
pub spec fn are_sound(known: [Causes], steps: [Step]) -> Bool {
  every at in 0..known.size {
    every cause in known[at] { cause < at and route.is_relied_on(steps, cause) }
  }
}

// Returns, for each question, the earlier answers that put it on the route or ruled it out.
pub fn of_questions(questions: [Question], steps: [Step]) -> List<Causes> {
  require steps.size == questions.size
  claim result.size == questions.size and are_sound(result, steps)

  var known = List<Causes>()
  for at, question in questions { known.push(of_question(question, steps[..at], known)) }

  known
}

fn of_question(question: Question, steps: [Step], known: [Causes]) -> Causes {
  proved require are_sound(known, steps)
  claim every cause in result { route.is_relied_on(steps, cause) }

  verdict = route.question_verdict(question, steps)
  if verdict is :skipped | :unknown { return [] }

  deciding = question.gates.filter(gate => route.gate_verdict(gate, steps) == verdict)
  in_order(deciding.flat_map(gate => of_condition(gate.condition, steps, known)))
}

// Returns the answers that make a condition apply, or that rule it out. `known` has the causes of
// the questions that it names.
pub fn of_condition(condition: Condition, steps: [Step], known: [Causes]) -> Causes {
  proved require are_sound(known, steps)
  proved require route.is_true(condition, steps) or route.is_false(condition, steps)
  claim every cause in result { route.is_relied_on(steps, cause) }

  verdict = route.condition_verdict(condition, steps)
  deciding =
    condition.alternatives.filter(each => route.alternative_verdict(each, steps) == verdict)
  in_order(deciding.flat_map(alternative => of_alternative(alternative, verdict, steps, known)))
}

fn of_alternative(
  alternative: Alternative,
  verdict: Verdict,
  steps: [Step],
  known: [Causes],
) -> List<Size> {
  proved require are_sound(known, steps)
  proved require verdict is :applies | :ruled_out
  claim every cause in result { route.is_relied_on(steps, cause) }

  deciding = alternative.tests.filter(test => route.test_verdict(test, steps) == verdict)
  deciding.flat_map(test => of_test(test, steps, known))
}

// A farmer isn't asked about a question that was ruled out, but about the answers that ruled it
// out.
fn of_test(test: Test, steps: [Step], known: [Causes]) -> List<Size> {
  proved require are_sound(known, steps)
  proved require route.test_is_true(test, steps) or route.test_is_false(test, steps)
  claim every cause in result { route.is_relied_on(steps, cause) }

  test.questions().flat_map(question => {
    if steps[question].verdict == :ruled_out { known[question] } else { [question] }
  })
}

fn in_order(positions: [Size]) -> Causes {
  claim every position in result { positions.has(position) }

  Set.of(positions).keys().sorted()
}
