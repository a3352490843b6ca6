// Decides what a farmer has to be called about.
import ./answers { Flaw }
import ./causes { Causes }
import ./questionnaire { Question, Questionnaire }
import ./route { Step }

// Each holds the position of its question, or of its conflict rule.
pub type Problem =
  | missing(Size)
  | unclear(Size, Flaw)
  | contradiction(Size)  // an answer to a question that an earlier answer ruled out
  | conflict(Size)

pub data Finding { problem: Problem, causes: Causes }

// Lists the problems with single questions in the form's order, and then the conflict rules'.
// `sent` has the values that were written for each question.
pub fn find(census: Questionnaire, sent: [List<Text>], steps: [Step]) -> List<Finding> {
  require sent.size == census.questions.size, steps.size == census.questions.size

  // Only real problems are reported, and none is left out.
  claim every finding in result { is_problem(census, sent, steps, finding.problem) }
  claim every problem: Problem {
    if is_problem(census, sent, steps, problem) {
      any finding in result { finding.problem == problem }
    }
  }

  // Nobody is called about a question that they were spared, or whose route is unknown. Nor about
  // one that was ruled out, unless something that they wrote there says something.
  claim every finding in result {
    if question_of(finding.problem) is some(at) {
      steps[at].verdict is not (:skipped | :unknown)
        and if steps[at].verdict == :ruled_out {
          any value in sent[at] { answers.says_something(census.questions[at].kind, value) }
        }
    }
  }

  // Whatever is cited as a cause is a clear answer on the route, and comes before the question.
  claim every finding in result {
    every cause in finding.causes {
      route.is_relied_on(steps, cause)
        and if question_of(finding.problem) is some(at) { cause < at }
    }
  }

  // The causes are all the answers that decided the point, and no others.
  claim any known: List<Causes> { cite_their_causes(census, steps, known, result) }

  known = causes.of_questions(census.questions, steps)
  var found = List<Finding>()
  for at, question in census.questions {
    if problem_with(at, question, sent[at], steps[at]) is some(problem) {
      found.push(Finding { problem, causes: known[at] })
    }
  }

  for at, conflict in census.conflicts {
    if route.condition_verdict(conflict.condition, steps) == :applies {
      found.push(Finding {
        problem: :conflict(at),
        causes: causes.of_condition(conflict.condition, steps, known),
      })
    }
  }

  prove cite_their_causes(census, steps, known, found)
  found
}

fn problem_with(at: Size, question: Question, values: [Text], step: Step) -> Problem? {
  match (step.verdict, step.answer) {
    (:applies, :blank) if question.is_required => :missing(at)
    (:applies, :unclear(flaw)) => :unclear(at, flaw)
    (:ruled_out, _) if values.any(value => answers.says_something(question.kind, value)) =>
      :contradiction(at)
    else => none
  }
}

spec fn is_problem(
  census: Questionnaire,
  sent: [List<Text>],
  steps: [Step],
  problem: Problem,
) -> Bool {
  match problem {
    :missing(at) => at < steps.size
      and at < census.questions.size
      and steps[at].verdict == :applies
      and steps[at].answer == :blank
      and census.questions[at].is_required
    :unclear(at, flaw) =>
      at < steps.size and steps[at].verdict == :applies and steps[at].answer == :unclear(flaw)
    :contradiction(at) => at < steps.size
      and at < sent.size
      and at < census.questions.size
      and steps[at].verdict == :ruled_out
      and any value in sent[at] { answers.says_something(census.questions[at].kind, value) }
    :conflict(at) =>
      at < census.conflicts.size and route.is_true(census.conflicts[at].condition, steps)
  }
}

spec fn cite_their_causes(
  census: Questionnaire,
  steps: [Step],
  known: [Causes],
  found: [Finding],
) -> Bool {
  known.size == steps.size
    and causes.are_exact(known, census.questions, steps)
    and every finding in found {
      match finding.problem {
        :missing(at) | :unclear(at, _) | :contradiction(at) =>
          at < known.size and finding.causes == known[at]
        :conflict(at) => at < census.conflicts.size and every cause: Size {
          finding.causes.has(cause)
            == causes.condition_rests_on(cause, census.conflicts[at].condition, steps, known)
        }
      }
    }
}

spec fn question_of(problem: Problem) -> Int? {
  match problem {
    :missing(at) | :unclear(at, _) | :contradiction(at) => at
    :conflict(_) => none
  }
}
