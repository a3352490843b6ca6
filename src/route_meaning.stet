// Says in plain logic when a question is asked or ruled out, and when a conflict rule holds.
// route.stet is proved to agree with it.
part of route

// The question was to be asked, and has a clear answer.
pub spec fn is_relied_on(route: [Step], at: Int) -> Bool {
  0 <= at < route.size
    and route[at].verdict == :applies
    and route[at].answer is not (:blank | :unclear(_))
}

pub spec fn was_ruled_out(route: [Step], at: Int) -> Bool {
  0 <= at < route.size and route[at].verdict == :ruled_out
}

pub spec fn follows_the_rules(questions: [Question], route: [Step]) -> Bool {
  route.size == questions.size and every at in 0..route.size {
    (route[at].verdict == :applies) == is_asked(questions[at], route[..at])
      and (route[at].verdict == :ruled_out) == is_ruled_out(questions[at], route[..at])
  }
}

pub spec fn is_asked(question: Question, route: [Step]) -> Bool {
  every gate in question.gates { is_true(gate.condition, route) }
}

pub spec fn is_ruled_out(question: Question, route: [Step]) -> Bool {
  any gate in question.gates { gate.kind == :only_if and is_false(gate.condition, route) }
}

// A condition may be neither true nor false.
pub spec fn is_true(condition: Condition, route: [Step]) -> Bool {
  any alternative in condition.alternatives {
    every test in alternative.tests { test_is_true(test, route) }
  }
}

pub spec fn is_false(condition: Condition, route: [Step]) -> Bool {
  every alternative in condition.alternatives {
    any test in alternative.tests { test_is_false(test, route) }
  }
}

pub spec fn test_is_true(test: Test, route: [Step]) -> Bool {
  match test {
    :choice(choice) =>
      is_relied_on(route, choice.question) and is_met(choice, route[choice.question].answer)
    :comparison(comparison) => is_known(comparison.left, route)
      and is_known(comparison.right, route)
      and has_a_value(comparison.left, route)
      and has_a_value(comparison.right, route)
      and compares(comparison, route)
  }
}

pub spec fn test_is_false(test: Test, route: [Step]) -> Bool {
  match test {
    :choice(choice) => was_ruled_out(route, choice.question)
      or (is_relied_on(route, choice.question)
        and not is_met(choice, route[choice.question].answer))
    :comparison(comparison) => is_known(comparison.left, route)
      and is_known(comparison.right, route)
      and not compares(comparison, route)
  }
}

pub spec fn is_conflict(condition: Condition, route: [Step]) -> Bool {
  any alternative in condition.alternatives { shows_conflict(alternative, route) }
}

pub spec fn shows_conflict(alternative: Alternative, route: [Step]) -> Bool {
  every test in alternative.tests { is_true_in_a_conflict(test, route) }
}

pub spec fn is_true_in_a_conflict(test: Test, route: [Step]) -> Bool {
  test_is_true(test, route)
    or (test is :comparison(comparison) and is_already_true(comparison, route))
}

// The greater side's clear answers and fixed numbers are enough by themselves.
spec fn is_already_true(comparison: Comparison, route: [Step]) -> Bool {
  compares(comparison, route) and match comparison.operator {
    :above | :at_least => has_an_answer(comparison.left, route)
      and is_known(comparison.right, route)
      and has_a_value(comparison.right, route)
    :below | :at_most => has_an_answer(comparison.right, route)
      and is_known(comparison.left, route)
      and has_a_value(comparison.left, route)
    :equal | :unequal => false
  }
}

spec fn is_met(choice: ChoiceTest, answer: Answer) -> Bool {
  choice.is_chosen == (answer is :choices(choices) and choices.has(choice.option))
}

pub spec fn is_known(sum: Sum, route: [Step]) -> Bool {
  every at in sum.questions { is_relied_on(route, at) or was_ruled_out(route, at) }
}

pub spec fn has_a_value(sum: Sum, route: [Step]) -> Bool {
  sum.questions.is_empty() or has_an_answer(sum, route)
}

pub spec fn has_an_answer(sum: Sum, route: [Step]) -> Bool {
  any at in sum.questions { is_relied_on(route, at) }
}

spec fn compares(comparison: Comparison, route: [Step]) -> Bool {
  difference = value_of(comparison.left, route) - value_of(comparison.right, route)
  if difference < 0 { return comparison.operator is :below | :at_most | :unequal }
  if difference > 0 { return comparison.operator is :above | :at_least | :unequal }
  comparison.operator is :equal | :at_most | :at_least
}

pub spec fn value_of(sum: Sum, route: [Step]) -> Int {
  sum.constants.sum(constant => constant.units) + sum.questions.sum(at => units_at(route, at))
}

spec fn units_at(route: [Step], at: Int) -> Int {
  if is_relied_on(route, at) and route[at].answer is :amount(amount) { amount.units } else { 0 }
}
