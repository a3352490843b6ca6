// Decides what a farmer has to be called about.
import ./answers { Flaw }
import ./causes { Causes }
import ./questionnaire { Question, Questionnaire }
import ./route { Step }

// Each holds the position of its question, or of its conflict rule.
pub type Problem =
  | missing(Size)
  | unclear(Size, Flaw)
  | contradiction(Size)  // an answer to a question that an earlier answer ruled out
  | conflict(Size)

pub data Finding { problem: Problem, causes: Causes }

// Lists the problems with single questions in the form's order, and then the conflict rules'.
pub fn find(census: Questionnaire, steps: [Step]) -> List<Finding> {
  require steps.size == census.questions.size

  known = causes.of_questions(census.questions, steps)
  var found = List<Finding>()
  for at, question in census.questions {
    if problem_with(at, question, steps[at]) is some(problem) {
      found.push(Finding { problem, causes: known[at] })
    }
  }

  for at, conflict in census.conflicts {
    if route.condition_verdict(conflict.condition, steps) == :applies {
      found.push(Finding {
        problem: :conflict(at),
        causes: causes.of_condition(conflict.condition, steps, known),
      })
    }
  }

  found
}

fn problem_with(at: Size, question: Question, step: Step) -> Problem? {
  match (step.verdict, step.answer) {
    (:applies, :blank) if question.is_required => :missing(at)
    (:applies, :unclear(flaw)) => :unclear(at, flaw)
    (:ruled_out, answer) if answer.says_something() => :contradiction(at)
    else => none
  }
}
