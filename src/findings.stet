// Decides what a farmer has to be called about.
import ./answers { Flaw }
import ./causes { Causes }
import ./questionnaire { Question, Questionnaire }
import ./route { Step }

// Each holds the position of its question, or of its conflict rule.
pub type Problem =
  | missing(Size)
  | unclear(Size, Flaw)
  | names_no_farm(Size)  // a required farm id whose clear answer says nothing
  | contradiction(Size)  // an answer to a question that an earlier answer ruled out
  | conflict(Size)

pub data Finding { problem: Problem, causes: Causes }

// Returns the positions of the questions that its point quotes.
pub fn Finding.questions(self) -> List<Size> {
  match @problem {
    :missing(at) | :unclear(at, _) | :names_no_farm(at) | :contradiction(at) => [at] + @causes
    :conflict(_) => @causes
  }
}

// The questions and the conflict rule that it names are in the census.
pub spec fn Finding.fits(self, census: Questionnaire) -> Bool {
  (every cause in @causes { cause < census.questions.size }) and match @problem {
    :missing(at) | :unclear(at, _) | :names_no_farm(at) | :contradiction(at) =>
      at < census.questions.size
    :conflict(at) => at < census.conflicts.size
  }
}

// Lists the problems with single questions in the form's order, and then the conflict rules'.
// `sent` has the values that were written for each question.
pub fn find(census: Questionnaire, sent: [List<Text>], steps: [Step]) -> List<Finding> {
  proved require census.is_well_formed()
  require sent.size == census.questions.size, steps.size == census.questions.size

  claim are_the_problems(census, sent, steps, result)

  // Nobody is called about a question that they were spared, or whose route is unknown. Nor about
  // one that was ruled out, unless something that they wrote there says something.
  claim every finding in result {
    if question_of(finding.problem) is some(at) {
      steps[at].verdict is not (:skipped | :unknown)
        and if steps[at].verdict == :ruled_out {
          any value in sent[at] { answers.says_something(census.questions[at].kind, value) }
        }
    }
  }

  // Whatever is cited as a cause is a clear answer on the route, and comes before the question.
  claim every finding in result {
    every cause in finding.causes {
      route.is_relied_on(steps, cause)
        and if question_of(finding.problem) is some(at) { cause < at }
    }
  }

  // The causes are all the answers that decided the point, and no others.
  claim any known: List<Causes> { cite_their_causes(census, steps, known, result) }

  // So the causes on a sheet are enough to explain its points.
  claim if route.follows_the_rules(census.questions, steps) {
    every finding in result { is_explained(census, steps, finding) }
  }

  known = causes.of_questions(census.questions, steps)
  var found = List<Finding>()
  for at, question in census.questions {
    // No problem is found twice.
    invariant found.all_distinct(finding => finding.problem)
    invariant every finding in found {
      question_of(finding.problem) is some(earlier) and earlier < at
    }

    // Only real problems have been found.
    invariant every finding in found {
      is_problem(census, sent, steps, finding.problem)
        and cites_its_causes(census, steps, known, finding)
    }

    invariant every problem: Problem {
      if is_problem(census, sent, steps, problem)
          and question_of(problem) is some(earlier)
          and earlier < at {
        any finding in found { finding.problem == problem }
      }
    }

    if problem_with(at, question, sent[at], steps[at]) is some(problem) {
      found.push(Finding { problem, causes: known[at] })
    }
  }

  for at, conflict in census.conflicts {
    // No problem is found twice.
    invariant found.all_distinct(finding => finding.problem)
    invariant every finding in found {
      if finding.problem is :conflict(earlier) { earlier < at }
    }

    invariant every finding in found {
      is_problem(census, sent, steps, finding.problem)
        and cites_its_causes(census, steps, known, finding)
    }

    // Only the later conflict rules are still to be found.
    invariant every problem: Problem {
      if is_problem(census, sent, steps, problem)
          and (if problem is :conflict(earlier) { earlier < at }) {
        any finding in found { finding.problem == problem }
      }
    }

    if conflict.condition.alternatives.any(
      alternative => route.finds_conflict(alternative, steps)
    ) {
      found.push(Finding {
        problem: :conflict(at),
        causes: causes.of_conflict(conflict.condition, steps, known),
      })
    }
  }

  prove every finding in found {
    if route.follows_the_rules(census.questions, steps) { is_explained(census, steps, finding) }
  } by {
    exact_causes_explain(census, sent, steps, known, finding)
  }

  found
}

fn problem_with(at: Size, question: Question, values: [Text], step: Step) -> Problem? {
  match (step.verdict, step.answer) {
    (:applies, :blank) if question.is_required => :missing(at)
    (:applies, :unclear(flaw)) => :unclear(at, flaw)
    (:applies, :words(_) | :amount(_) | :choices(_))
      if question.is_farm_id and question.is_required and not says_something(question, values) =>
        :names_no_farm(at)
    (:ruled_out, _) if says_something(question, values) => :contradiction(at)
    else => none
  }
}

fn says_something(question: Question, values: [Text]) -> Bool {
  values.any(value => answers.says_something(question.kind, value))
}

// Only real problems are reported, each of them once, and none is left out.
pub spec fn are_the_problems(
  census: Questionnaire,
  sent: [List<Text>],
  steps: [Step],
  found: [Finding],
) -> Bool {
  (every finding in found { is_problem(census, sent, steps, finding.problem) })
    and found.all_distinct(finding => finding.problem)
    and every problem: Problem {
      if is_problem(census, sent, steps, problem) {
        any finding in found { finding.problem == problem }
      }
    }
}

pub spec fn is_problem(
  census: Questionnaire,
  sent: [List<Text>],
  steps: [Step],
  problem: Problem,
) -> Bool {
  match problem {
    :missing(at) => at < steps.size
      and at < census.questions.size
      and steps[at].verdict == :applies
      and steps[at].answer == :blank
      and census.questions[at].is_required
    :unclear(at, flaw) =>
      at < steps.size and steps[at].verdict == :applies and steps[at].answer == :unclear(flaw)
    :names_no_farm(at) => at < steps.size
      and at < sent.size
      and at < census.questions.size
      and steps[at].verdict == :applies
      and is_an_empty_id(census.questions[at], sent[at], steps[at])
    :contradiction(at) => at < steps.size
      and at < sent.size
      and at < census.questions.size
      and steps[at].verdict == :ruled_out
      and any value in sent[at] { answers.says_something(census.questions[at].kind, value) }
    :conflict(at) =>
      at < census.conflicts.size and route.is_conflict(census.conflicts[at].condition, steps)
  }
}

// A required farm id has a clear answer, which says nothing.
spec fn is_an_empty_id(question: Question, values: [Text], step: Step) -> Bool {
  question.is_farm_id
    and question.is_required
    and step.answer.is_clear()
    and every value in values { not answers.says_something(question.kind, value) }
}

pub spec fn cite_their_causes(
  census: Questionnaire,
  steps: [Step],
  known: [Causes],
  found: [Finding],
) -> Bool {
  known.size == steps.size
    and causes.are_exact(known, census.questions, steps)
    and every finding in found { cites_its_causes(census, steps, known, finding) }
}

spec fn cites_its_causes(
  census: Questionnaire,
  steps: [Step],
  known: [Causes],
  finding: Finding,
) -> Bool {
  match finding.problem {
    :missing(at) | :unclear(at, _) | :names_no_farm(at) | :contradiction(at) =>
      at < known.size and finding.causes == known[at]
    :conflict(at) => at < census.conflicts.size and every cause: Size {
      finding.causes.has(cause)
        == causes.conflict_rests_on(cause, census.conflicts[at].condition, steps, known)
    }
  }
}

// Any farm that gave the cited answers is asked that question too, has it ruled out too, or has the
// same conflict. So a point that cites nothing is one that's asked of every farm.
pub spec fn is_explained(census: Questionnaire, steps: [Step], finding: Finding) -> Bool {
  opaque
  every other: List<Step> {
    if route.follows_the_rules(census.questions, other)
        and causes.agrees_on(finding.causes, steps, other) {
      arises_on(census, other, finding.problem)
    }
  }
}

spec fn arises_on(census: Questionnaire, steps: [Step], problem: Problem) -> Bool {
  match problem {
    :missing(at) | :unclear(at, _) | :names_no_farm(at) =>
      at < steps.size and steps[at].verdict == :applies
    :contradiction(at) => route.was_ruled_out(steps, at)
    :conflict(at) =>
      at < census.conflicts.size and route.is_conflict(census.conflicts[at].condition, steps)
  }
}

proof fn exact_causes_explain(
  census: Questionnaire,
  sent: [List<Text>],
  steps: [Step],
  known: [Causes],
  finding: Finding,
) {
  require route.follows_the_rules(census.questions, steps),
    is_problem(census, sent, steps, finding.problem)
  require known.size == steps.size, causes.are_exact(known, census.questions, steps)
  require cites_its_causes(census, steps, known, finding)
  claim is_explained(census, steps, finding)

  prove every other: List<Step> {
    if route.follows_the_rules(census.questions, other)
        and causes.agrees_on(finding.causes, steps, other) {
      arises_on(census, other, finding.problem)
    }
  } by {
    match finding.problem {
      :missing(at) | :unclear(at, _) | :names_no_farm(at) | :contradiction(at) =>
        causes.causes_settle_a_question(census.questions, steps, known, other, at)
      :conflict(at) => causes.causes_settle_a_conflict(
        census.questions,
        steps,
        known,
        other,
        census.conflicts[at].condition,
        finding.causes,
      )
    }
  }
}

pub spec fn question_of(problem: Problem) -> Int? {
  match problem {
    :missing(at) | :unclear(at, _) | :names_no_farm(at) | :contradiction(at) => at
    :conflict(_) => none
  }
}
