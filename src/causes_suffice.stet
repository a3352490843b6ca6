// Proves that no cause is missing, without reference to how they're chosen: any other farm that
// gave the cited answers is asked the same question, has it ruled out, or has the same conflict.
part of causes

// On the other route, each cited question was asked too, and got the same answer.
pub spec fn agrees_on(cited: [Size], steps: [Step], other: [Step]) -> Bool {
  every cause in cited { is_answered_alike(steps, other, cause) }
}

spec fn is_answered_alike(steps: [Step], other: [Step], at: Int) -> Bool {
  route.is_relied_on(steps, at)
    and route.is_relied_on(other, at)
    and other[at].answer == steps[at].answer
}

pub proof fn causes_settle_a_question(
  questions: [Question],
  steps: [Step],
  known: [Causes],
  other: [Step],
  at: Int,
) {
  require route.follows_the_rules(questions, steps), route.follows_the_rules(questions, other)
  require known.size == steps.size, are_exact(known, questions, steps), 0 <= at < steps.size
  decreases at
  claim if steps[at].verdict is :applies | :ruled_out and agrees_on(known[at], steps, other) {
    other[at].verdict == steps[at].verdict
  }

  if steps[at].verdict is :applies | :ruled_out and agrees_on(known[at], steps, other) {
    prove every earlier in 0..at {
      if steps[earlier].verdict == :ruled_out and agrees_on(known[earlier], steps, other) {
        other[earlier].verdict == :ruled_out
      }
    } by {
      causes_settle_a_question(questions, steps, known, other, earlier)
    }

    question_is_settled(questions[at], known[at], steps[..at], known[..at], other[..at])
  }
}

pub proof fn causes_settle_a_conflict(
  questions: [Question],
  steps: [Step],
  known: [Causes],
  other: [Step],
  condition: Condition,
  cited: [Size],
) {
  require route.follows_the_rules(questions, steps), route.follows_the_rules(questions, other)
  require known.size == steps.size, are_exact(known, questions, steps)
  require every cause: Size {
    if conflict_rests_on(cause, condition, steps, known) { cited.has(cause) }
  }

  require route.is_conflict(condition, steps), agrees_on(cited, steps, other)
  claim route.is_conflict(condition, other)

  prove every at in 0..steps.size {
    if steps[at].verdict == :ruled_out and agrees_on(known[at], steps, other) {
      other[at].verdict == :ruled_out
    }
  } by {
    causes_settle_a_question(questions, steps, known, other, at)
  }

  prove every alternative in condition.alternatives {
    if route.shows_conflict(alternative, steps) {
      every test in alternative.tests { route.is_true_in_a_conflict(test, other) }
    }
  } by {
    prove every test in alternative.tests { route.is_true_in_a_conflict(test, other) } by {
      test_is_settled(test, cited, steps, known, other)
    }
  }
}

// The other route agrees on what's cited, and each earlier question's causes rule it out there too.
spec fn shares(cited: [Size], steps: [Step], known: [Causes], other: [Step]) -> Bool {
  known.size == steps.size
    and other.size == steps.size
    and (every cause in cited {
      if cause < steps.size { is_answered_alike(steps, other, cause) }
    })
    and every at in 0..steps.size {
      if steps[at].verdict == :ruled_out and (every cause in known[at] { cited.has(cause) }) {
        other[at].verdict == :ruled_out
      }
    }
}

proof fn question_is_settled(
  question: Question,
  cited: [Size],
  steps: [Step],
  known: [Causes],
  other: [Step],
) {
  require shares(cited, steps, known, other)
  require every cause: Size {
    if question_rests_on(cause, question, steps, known) { cited.has(cause) }
  }

  claim if route.is_asked(question, steps) { route.is_asked(question, other) }
  claim if route.is_ruled_out(question, steps) { route.is_ruled_out(question, other) }

  prove every gate in question.gates {
    if decides(gate, question, steps) {
      (if route.is_true(gate.condition, steps) { route.is_true(gate.condition, other) })
        and if not route.is_true(gate.condition, steps) and route.is_false(gate.condition, steps) {
          route.is_false(gate.condition, other)
        }
    }
  } by {
    condition_is_settled(gate.condition, cited, steps, known, other)
  }
}

proof fn condition_is_settled(
  condition: Condition,
  cited: [Size],
  steps: [Step],
  known: [Causes],
  other: [Step],
) {
  require shares(cited, steps, known, other)
  require every cause: Size {
    if condition_rests_on(cause, condition, steps, known) { cited.has(cause) }
  }

  claim if route.is_true(condition, steps) { route.is_true(condition, other) }
  claim if route.is_false(condition, steps) { route.is_false(condition, other) }

  prove every test: Test {
    if every cause: Size {
      if test_rests_on(cause, test, steps, known) { cited.has(cause) }
    } {
      (if route.test_is_true(test, steps) { route.test_is_true(test, other) })
        and if route.test_is_false(test, steps) { route.test_is_false(test, other) }
    }
  } by {
    test_is_settled(test, cited, steps, known, other)
  }
}

proof fn test_is_settled(test: Test, cited: [Size], steps: [Step], known: [Causes], other: [Step]) {
  require shares(cited, steps, known, other)
  require every cause: Size {
    if test_rests_on(cause, test, steps, known) { cited.has(cause) }
  }

  claim if route.test_is_true(test, steps) { route.test_is_true(test, other) }
  claim if route.test_is_false(test, steps) { route.test_is_false(test, other) }
  claim if route.is_true_in_a_conflict(test, steps) { route.is_true_in_a_conflict(test, other) }

  if test is :comparison(comparison) {
    sum_is_settled(comparison.left, cited, steps, known, other)
    sum_is_settled(comparison.right, cited, steps, known, other)
  }
}

proof fn sum_is_settled(sum: Sum, cited: [Size], steps: [Step], known: [Causes], other: [Step]) {
  require shares(cited, steps, known, other)
  require every at in sum.questions {
    every cause: Size {
      if stands_for(cause, at, steps, known) { cited.has(cause) }
    }
  }

  claim if route.is_known(sum, steps) {
    route.is_known(sum, other)
      and route.value_of(sum, other) == route.value_of(sum, steps)
      and route.has_a_value(sum, other) == route.has_a_value(sum, steps)
  }

  claim route.value_of(sum, other) >= route.value_of(sum, steps)
  claim if route.has_an_answer(sum, steps) { route.has_an_answer(sum, other) }

  prove every at in sum.questions {
    (if route.was_ruled_out(steps, at) { route.was_ruled_out(other, at) })
      and if route.is_relied_on(steps, at) { is_answered_alike(steps, other, at) }
  }
}
