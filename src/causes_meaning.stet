// Says in plain logic which answers are to be cited. causes.stet is proved to cite just those.
part of causes

// `known` has the causes of each of the first questions, and nothing else.
pub spec fn are_exact(known: [Causes], questions: [Question], steps: [Step]) -> Bool {
  known.size <= questions.size and known.size <= steps.size and every at in 0..known.size {
    every cause: Size {
      known[at].has(cause) == question_rests_on(cause, questions[at], steps[..at], known[..at])
    }
  }
}

spec fn question_rests_on(cause: Size, question: Question, steps: [Step], known: [Causes]) -> Bool {
  opaque
  any gate in question.gates {
    decides(gate, question, steps) and condition_rests_on(cause, gate.condition, steps, known)
  }
}

// A question that's asked rests on all its gates, and one that's ruled out on each `only if` that
// failed.
spec fn decides(gate: Gate, question: Question, steps: [Step]) -> Bool {
  route.is_asked(question, steps)
    or (gate.kind == :only_if and route.is_false(gate.condition, steps))
}

// A conflict rule rests on every test of each alternative that holds.
pub spec fn conflict_rests_on(
  cause: Size,
  condition: Condition,
  steps: [Step],
  known: [Causes],
) -> Bool {
  opaque
  any alternative in condition.alternatives {
    route.shows_conflict(alternative, steps)
      and any test in alternative.tests { test_rests_on(cause, test, steps, known) }
  }
}

spec fn condition_rests_on(
  cause: Size,
  condition: Condition,
  steps: [Step],
  known: [Causes],
) -> Bool {
  opaque
  any alternative in condition.alternatives {
    alternative_rests_on(cause, alternative, route.is_true(condition, steps), steps, known)
  }
}

// A true condition rests on its true alternatives, and a false one on its false tests.
spec fn alternative_rests_on(
  cause: Size,
  alternative: Alternative,
  is_true: Bool,
  steps: [Step],
  known: [Causes],
) -> Bool {
  (if is_true {
    every test in alternative.tests { route.test_is_true(test, steps) }
  })
    and any test in alternative.tests {
      (is_true or route.test_is_false(test, steps)) and test_rests_on(cause, test, steps, known)
    }
}

spec fn test_rests_on(cause: Size, test: Test, steps: [Step], known: [Causes]) -> Bool {
  opaque
  match test {
    :choice(choice) => stands_for(cause, choice.question, steps, known)
    :comparison(comparison) => (any at in comparison.left.questions {
      stands_for(cause, at, steps, known)
    }) or any at in comparison.right.questions { stands_for(cause, at, steps, known) }
  }
}

// A clear answer on the route stands for itself, and the answers that ruled a question out stand
// for that question.
spec fn stands_for(cause: Size, at: Size, steps: [Step], known: [Causes]) -> Bool {
  if route.was_ruled_out(steps, at) {
    at < known.size and known[at].has(cause)
  } else {
    cause == at and route.is_relied_on(steps, at)
  }
}
