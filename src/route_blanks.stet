// Proves that nothing which can lead to a call rests on a blank, an unclear answer, or an answer
// that's off the route. Put anything at all in their place, and the same verdicts are reached.
part of route

// These are any two results of `walk`, for forms that agree on the first route's clear answers.
pub proof fn only_clear_answers_on_the_route_count(
  questions: [Question],
  route: [Step],
  other: [Step],
  conflict: Condition,
) {
  require follows_the_rules(questions, route), follows_the_rules(questions, other)
  require every at in 0..route.size {
    if is_relied_on(route, at) { other[at].answer == route[at].answer }
  }

  claim upholds(other, route)
  claim if is_conflict(conflict, route) { is_conflict(conflict, other) }

  walk_is_upheld(questions, route, other, questions.size)
  prove every test: Test {
    if is_true_in_a_conflict(test, route) { is_true_in_a_conflict(test, other) }
  } by {
    test_is_upheld(test, route, other)
  }
}

// Each question that was to be asked or was ruled out still is, and the answers relied on are the
// same.
spec fn upholds(other: [Step], route: [Step]) -> Bool {
  other.size == route.size and every at in 0..route.size {
    (if route[at].verdict is :applies | :ruled_out { other[at].verdict == route[at].verdict })
      and (if is_relied_on(route, at) { other[at].answer == route[at].answer })
  }
}

proof fn walk_is_upheld(questions: [Question], route: [Step], other: [Step], count: Int) {
  require follows_the_rules(questions, route), follows_the_rules(questions, other)
  require every at in 0..route.size {
    if is_relied_on(route, at) { other[at].answer == route[at].answer }
  }

  require 0 <= count <= questions.size
  claim upholds(other[..count], route[..count])

  if count > 0 {
    walk_is_upheld(questions, route, other, count - 1)
    question_is_upheld(questions[count - 1], route[..count - 1], other[..count - 1])
  }
}

proof fn question_is_upheld(question: Question, route: [Step], other: [Step]) {
  require upholds(other, route)
  claim if is_asked(question, route) { is_asked(question, other) }
  claim if is_ruled_out(question, route) { is_ruled_out(question, other) }

  prove every gate in question.gates {
    (if is_true(gate.condition, route) { is_true(gate.condition, other) })
      and (if is_false(gate.condition, route) { is_false(gate.condition, other) })
  } by {
    condition_is_upheld(gate.condition, route, other)
  }
}

proof fn condition_is_upheld(condition: Condition, route: [Step], other: [Step]) {
  require upholds(other, route)
  claim if is_true(condition, route) { is_true(condition, other) }
  claim if is_false(condition, route) { is_false(condition, other) }

  prove every test: Test {
    (if test_is_true(test, route) { test_is_true(test, other) })
      and (if test_is_false(test, route) { test_is_false(test, other) })
  } by {
    test_is_upheld(test, route, other)
  }
}

proof fn test_is_upheld(test: Test, route: [Step], other: [Step]) {
  require upholds(other, route)
  claim if test_is_true(test, route) { test_is_true(test, other) }
  claim if test_is_false(test, route) { test_is_false(test, other) }
  claim if is_true_in_a_conflict(test, route) { is_true_in_a_conflict(test, other) }

  // A sum that's known can't change, and any other can only grow.
  if test is :comparison(comparison) {
    sum_is_upheld(comparison.left, route, other)
    sum_is_upheld(comparison.right, route, other)
  }
}

proof fn sum_is_upheld(sum: Sum, route: [Step], other: [Step]) {
  require upholds(other, route)
  claim if is_known(sum, route) {
    is_known(sum, other) and value_of(sum, other) == value_of(sum, route)
  }

  claim value_of(sum, other) >= value_of(sum, route)
}
