// Finds the questions on which one farm's forms disagree, and writes the farm's points for them.
import ./answers { Answer, Meaning }
import ./forms { CheckedForm }
import ./pieces
import ./printable { one_line }
import ./questionnaire { Questionnaire }
import ./route { Step }
import ./sheet

// What's kept of a form, to compare with its farm's others. It has an item for each question,
// which is none if that answer isn't compared.
pub data Replies { file_name: Text, by_question: List<Reply?> = [] }

// The code compares meanings. The answer itself is only there for the claims.
pub type Reply { meaning: Meaning, sent: List<Text>, answer: ProofOnly<Answer> }
  claim @answer is :amount(_) | :choices(_) and @answer.meaning() == @meaning

fn Replies.to(self, question: Size) -> read Reply? {
  if @by_question.get(question) is some(some(reply)) { reply } else { none }
}

pub fn replies_on(file_name: Str, form: CheckedForm) -> Replies {
  proved require form.sent.size == form.steps.size
  claim result.file_name == file_name
  claim result.by_question.size == form.steps.size
  claim every at, kept in result.by_question {
    (kept is not none) == is_compared(form.steps[at])
      and if kept is some(reply) {
        reply.answer == form.steps[at].answer and reply.sent == form.sent[at]
      }
  }

  by_question = List.filled_by(form.steps.size, at => reply_at(form.steps[at], form.sent[at]))
  Replies { file_name, by_question }
}

fn reply_at(step: Step, sent: [Text]) -> Reply? {
  if not is_compared(step) { return none }
  Reply { meaning: try step.answer.meaning(), sent, answer: proof_only(step.answer) }
}

// An answer that's off its form's route is left out, or a farmer could be called about a question
// that they were told to skip.
fn is_compared(step: Step) -> Bool {
  step.verdict == :applies and step.answer is :amount(_) | :choices(_)
}

// In the farmer's terms, nothing is compared unless they were to be asked it, and a blank never is.
pub proof fn what_is_compared(census: Questionnaire, form: CheckedForm, at: Size) {
  require form.fits(census), form.is_judged_by(census), at < census.questions.size
  claim is_compared(form.steps[at])
    == (census.questions[at].kind != :text
      and route.is_asked(census.questions[at], form.steps[..at])
      and form.steps[at].answer.is_clear())
  claim if form.sent[at].all(value => answers.trim(value).is_empty()) {
    not is_compared(form.steps[at])
  }
}

// Returns the positions of the questions on which the forms disagree, in order.
pub fn find(census: Questionnaire, farm: [Replies]) -> List<Size> {
  claim every at: Size {
    result.has(at) == (at < census.questions.size and two_differ(farm, at))
  }

  claim result.is_empty() == all_agree(census, farm)
  claim every next in 1..result.size { result[next - 1] < result[next] }

  if farm.size < 2 { return [] }

  var found = List<Size>()
  for at in 0..census.questions.size {
    if disagree(farm, at) { found.push(at) }
  }

  found
}

pub spec fn all_agree(census: Questionnaire, farm: [Replies]) -> Bool {
  opaque
  every at in 0..census.questions.size { not two_differ(farm, at) }
}

spec fn two_differ(farm: [Replies], at: Size) -> Bool {
  any one in farm {
    any other in farm {
      one.to(at) is some(first)
        and other.to(at) is some(second)
        and not mean_the_same(first.answer, second.answer)
    }
  }
}

pub spec fn mean_the_same(first: Answer, second: Answer) -> Bool {
  if first is :choices(these) and second is :choices(those) {
    every option: Text { these.has(option) == those.has(option) }
  } else {
    first == second
  }
}

fn disagree(farm: [Replies], at: Size) -> Bool {
  claim result == two_differ(farm, at)

  replies = farm.filter_map(form => form.to(at))
  prove every first in replies {
    every second in replies {
      (first.meaning == second.meaning) == mean_the_same(first.answer, second.answer)
    }
  } by {
    answers.same_options_mean_the_same(first.answer, second.answer)
  }

  replies.any(reply => reply.meaning != replies[0].meaning)
}

pub fn points(census: Questionnaire, farm: [Replies]) -> Text {
  claim every at in find(census, farm) { result.contains(point(census, farm, at)) }

  // Forms that agree add nothing to their farm's sheet.
  claim if all_agree(census, farm) { result == "" }

  texts = find(census, farm).map(at => point(census, farm, at))
  proof pieces.join_has_each(texts, "")
  texts.join("")
}

fn point(census: Questionnaire, farm: [Replies], at: Size) -> Text {
  proved require at < census.questions.size

  // It's always open, and quotes the question and every answer that was compared.
  claim result.starts_with("[ ] ") and result.contains(sheet.question_line(census, at))
  claim every form in farm { result.contains(line(form, at)) }

  lines = farm.map(form => line(form, at))
  "[ ] DIFFERENT: the farm's forms disagree.\n"
    + sheet.question_line(census, at)
    + lines.join("")
    + "\n"
}

// A form whose answer wasn't compared has no line.
fn line(form: Replies, at: Size) -> Text {
  claim result.is_empty() == (form.to(at) is none)
  claim if form.to(at) is some(compared) {
    result.contains(one_line(form.file_name))
      and result.contains(sheet.in_quotes_or_blank(compared.sent))
  }

  reply = form.to(at) else return ""
  "        {one_line(form.file_name)}: {sheet.in_quotes_or_blank(reply.sent)}\n"
}
