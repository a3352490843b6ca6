// Walks the route that a farmer should have taken through the questionnaire.
import ./answers { Answer }
import ./questionnaire {
  Alternative, ChoiceTest, Comparison, Condition, Gate, Operator, Question, Sum, Test,
}

part route_meaning, route_blanks

// Whether a question, a condition or a test applies to a farm.
// - ruled_out: the farm's answers say that it doesn't.
// - skipped: it rests on a question that the farmer was spared, so nothing follows from it.
// - unknown: it rests on an answer that's blank or unclear.
pub type Verdict = ruled_out | skipped | unknown | applies

// A route has one step for each question, including those that it passes over.
pub data Step { verdict: Verdict, answer: Answer }

pub fn walk(questions: [Question], given: [Answer]) -> List<Step> {
  proved require questionnaire.only_look_back(questions)
  require given.size == questions.size
  claim follows_the_rules(questions, result)
  claim every at in 0..result.size { result[at].answer == given[at] }

  var route = List<Step>()
  for at, question in questions {
    route.push(Step { verdict: question_verdict(question, route), answer: given[at] })
  }

  route
}

pub fn question_verdict(question: Question, route: [Step]) -> Verdict {
  proved require questionnaire.are_before(question.gates, route.size)
  claim (result == :applies) == is_asked(question, route)
  claim (result == :ruled_out) == is_ruled_out(question, route)

  all_of(question.gates.map(gate => gate_verdict(gate, route)))
}

pub fn gate_verdict(gate: Gate, route: [Step]) -> Verdict {
  proved require gate.condition.is_before(route.size)
  claim (result == :applies) == is_true(gate.condition, route)
  claim (result == :ruled_out) == (gate.kind == :only_if and is_false(gate.condition, route))

  verdict = condition_verdict(gate.condition, route)
  if gate.kind == :ask_if and verdict == :ruled_out { :skipped } else { verdict }
}

pub fn condition_verdict(condition: Condition, route: [Step]) -> Verdict {
  proved require condition.is_before(route.size)
  claim (result == :applies) == is_true(condition, route)
  claim (result == :ruled_out) == is_false(condition, route)

  any_of(condition.alternatives.map(alternative => alternative_verdict(alternative, route)))
}

pub fn alternative_verdict(alternative: Alternative, route: [Step]) -> Verdict {
  proved require alternative.is_before(route.size)
  claim (result == :applies) == every test in alternative.tests { test_is_true(test, route) }
  claim (result == :ruled_out) == any test in alternative.tests { test_is_false(test, route) }

  all_of(alternative.tests.map(test => test_verdict(test, route)))
}

pub fn test_verdict(test: Test, route: [Step]) -> Verdict {
  proved require test.is_before(route.size)
  claim (result == :applies) == test_is_true(test, route)
  claim (result == :ruled_out) == test_is_false(test, route)

  match test {
    :choice(choice) => choice_verdict(choice, route[choice.question])
    :comparison(comparison) => comparison_verdict(comparison, route)
  }
}

// Whether one alternative of a conflict rule holds. Unlike a gate, it may have a sum that isn't
// known in full.
pub fn finds_conflict(alternative: Alternative, route: [Step]) -> Bool {
  proved require alternative.is_before(route.size)
  claim result == shows_conflict(alternative, route)

  alternative.tests.all(test => {
    test_verdict(test, route) == :applies
      or (test is :comparison(comparison) and holds_already(comparison, route))
  })
}

fn all_of(verdicts: [Verdict]) -> Verdict {
  if verdicts.has(:ruled_out) { return :ruled_out }
  if verdicts.has(:skipped) { return :skipped }
  if verdicts.has(:unknown) { :unknown } else { :applies }
}

fn any_of(verdicts: [Verdict]) -> Verdict {
  if verdicts.has(:applies) { return :applies }
  if verdicts.has(:unknown) { return :unknown }
  if verdicts.has(:skipped) { :skipped } else { :ruled_out }
}

// What later questions inherit from this one. Its answer may only be used if this is `applies`.
pub fn Step.standing(self) -> Verdict {
  if @verdict == :applies and not @answer.is_clear() { :unknown } else { @verdict }
}

fn choice_verdict(choice: ChoiceTest, step: Step) -> Verdict {
  if step.standing() != :applies { return step.standing() }

  is_chosen = step.answer is :choices(choices) and choices.has(choice.option)
  if is_chosen == choice.is_chosen { :applies } else { :ruled_out }
}

fn comparison_verdict(comparison: Comparison, route: [Step]) -> Verdict {
  proved require comparison.left.is_before(route.size), comparison.right.is_before(route.size)

  Comparison { left, operator, right } = comparison
  if has_standing(left, route, :skipped) or has_standing(right, route, :skipped) { return :skipped }
  if has_standing(left, route, :unknown) or has_standing(right, route, :unknown) { return :unknown }
  if not holds(total(left, route), operator, total(right, route)) { return :ruled_out }

  // A farm with no irrigation doesn't irrigate "more than 0 acres". But nor is it one that
  // irrigates "less than 5 acres", to be asked what those are.
  if is_all_ruled_out(left, route) or is_all_ruled_out(right, route) { :skipped } else { :applies }
}

// No amount is negative, so whatever the greater side lacks could only make it greater.
fn holds_already(comparison: Comparison, route: [Step]) -> Bool {
  proved require comparison.left.is_before(route.size), comparison.right.is_before(route.size)
  claim result == is_already_true(comparison, route)

  Comparison { left, operator, right } = comparison
  if operator is :equal | :unequal { return false }

  greater = if operator is :above | :at_least { left } else { right }
  lesser = if operator is :above | :at_least { right } else { left }
  has_standing(greater, route, :applies)
    and not has_standing(lesser, route, :skipped)
    and not has_standing(lesser, route, :unknown)
    and not is_all_ruled_out(lesser, route)
    and holds(total(left, route), operator, total(right, route))
}

fn has_standing(sum: Sum, route: [Step], standing: Verdict) -> Bool {
  proved require sum.is_before(route.size)

  sum.questions.any(question => route[question].standing() == standing)
}

fn is_all_ruled_out(sum: Sum, route: [Step]) -> Bool {
  proved require sum.is_before(route.size)

  not sum.questions.is_empty() and not has_standing(sum, route, :applies)
}

// The total is in an Amount's smallest units, and is wide enough for any number of them.
fn total(sum: Sum, route: [Step]) -> i128 {
  proved require sum.is_before(route.size)
  claim result == value_of(sum, route)

  sum.constants.sum(constant => i128(constant.units))
    + sum.questions.sum(question => i128(route[question].units_counted()))
}

// Only a clear answer on the route adds anything. So if a question is skipped or unknown, a total
// is just the least that its sum could be.
fn Step.units_counted(self) -> Int {
  if @verdict == :applies and @answer is :amount(amount) { amount.units } else { 0 }
}

fn holds(left: i128, operator: Operator, right: i128) -> Bool {
  match operator {
    :below => left < right
    :at_most => left <= right
    :equal => left == right
    :unequal => left != right
    :at_least => left >= right
    :above => left > right
  }
}
