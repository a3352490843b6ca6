// Finds the questions on which one farm's forms disagree, and writes the farm's points for them.
import ./answers { Answer }
import ./forms { CheckedForm }
import ./questionnaire { Questionnaire }
import ./route { Step }
import ./sheet

// What's kept of a form, to compare with its farm's others. A question goes by its position.
pub data Replies { file_name: Text, by_question: Map<Size, Reply> = Map() }
pub data Reply { answer: Answer, sent: List<Text> }

pub fn replies_on(file_name: Str, form: CheckedForm) -> Replies {
  proved require form.sent.size == form.steps.size

  var by_question = Map<Size, Reply>()
  for at, step in form.steps {
    if is_compared(step) {
      by_question[at] = Reply { answer: step.answer, sent: form.sent[at] }
    }
  }

  Replies { file_name, by_question }
}

// An answer that's off its form's route is left out, or a farmer could be called about a question
// that they were told to skip.
fn is_compared(step: Step) -> Bool {
  step.verdict == :applies and step.answer is :amount(_) | :choices(_)
}

// Returns the positions of the questions on which the forms disagree, in order.
pub fn find(census: Questionnaire, farm: [Replies]) -> List<Size> {
  if farm.size < 2 { return [] }

  var found = List<Size>()
  for at in 0..census.questions.size {
    if disagree(farm, at) { found.push(at) }
  }

  found
}

pub spec fn two_differ(farm: [Replies], at: Size) -> Bool {
  any one in farm {
    any other in farm {
      one.by_question.get(at) is some(first)
        and other.by_question.get(at) is some(second)
        and not mean_the_same(first.answer, second.answer)
    }
  }
}

spec fn mean_the_same(first: Answer, second: Answer) -> Bool {
  if first is :choices(these) and second is :choices(those) {
    every option: Text { these.has(option) == those.has(option) }
  } else {
    first == second
  }
}

fn disagree(farm: [Replies], at: Size) -> Bool {
  claim result == two_differ(farm, at)

  first = farm.first_where(form => form.by_question.has(at)) else return false
  farm.any(form => {
    form.by_question.get(at) is some(reply)
      and not are_same(reply.answer, first.by_question[at].answer)
  })
}

fn are_same(first: Answer, second: Answer) -> Bool {
  claim result == mean_the_same(first, second)

  first == second
    or (first is :choices(these) and second is :choices(those) and Set.of(these) == Set.of(those))
}

pub fn points(census: Questionnaire, farm: [Replies]) -> Text {
  find(census, farm).map(at => point(census, farm, at)).join("")
}

fn point(census: Questionnaire, farm: [Replies], at: Size) -> Text {
  proved require at < census.questions.size

  lines = farm.map(form => line(form, at))
  "[ ] DIFFERENT: the farm's forms disagree.\n" + sheet.wording(census, at) + lines.join("") + "\n"
}

// A form whose answer wasn't compared has no line.
fn line(form: Replies, at: Size) -> Text {
  reply = form.by_question.get(at) else return ""
  "        {sheet.on_one_line(form.file_name)}: {sheet.quoted(reply.sent)}\n"
}
