// Finds the questions on which one farm's forms disagree, and writes the farm's points for them.
import ./answers { Amount }
import ./forms { CheckedForm }
import ./questionnaire { Questionnaire }
import ./route { Step }
import ./sheet

// What's kept of a form, to compare with its farm's others. A question goes by its position.
pub data Replies { file_name: Text, by_question: Map<Size, Reply> = Map() }
pub data Reply { value: Value, quoted: Text }

// Answers that differ only in how they're written have the same value.
pub type Value = amount(Amount) | options(Set<Text>)

pub fn replies_on(file_name: Str, form: CheckedForm) -> Replies {
  proved require form.sent.size == form.steps.size

  var by_question = Map<Size, Reply>()
  for at, step in form.steps {
    if value_of(step) is some(value) {
      by_question[at] = Reply { value, quoted: sheet.quoted(form.sent[at]) }
    }
  }

  Replies { file_name, by_question }
}

// Returns none if the answer isn't compared. One that's off its form's route never is, or a farmer
// could be called about a question that they were told to skip.
fn value_of(step: Step) -> Value? {
  if step.verdict != :applies { return none }

  match step.answer {
    :amount(amount) => :amount(amount)
    :choices(choices) => :options(Set.of(choices))
    :blank | :unclear(_) | :words(_) => none
  }
}

// Returns the positions of the questions on which the forms disagree, in order.
pub fn find(census: Questionnaire, farm: [Replies]) -> List<Size> {
  var found = List<Size>()
  for at in 0..census.questions.size {
    if disagree(farm, at) { found.push(at) }
  }

  found
}

pub spec fn two_differ(farm: [Replies], at: Size) -> Bool {
  any one in farm {
    any other in farm {
      one.by_question.get(at) is some(first)
        and other.by_question.get(at) is some(second)
        and first.value != second.value
    }
  }
}

fn disagree(farm: [Replies], at: Size) -> Bool {
  claim result == two_differ(farm, at)

  first = farm.first_where(form => form.by_question.has(at)) else return false
  farm.any(form => {
    form.by_question.get(at) is some(reply) and reply.value != first.by_question[at].value
  })
}

pub fn points(census: Questionnaire, farm: [Replies]) -> Text {
  find(census, farm).map(at => point(census, farm, at)).join("")
}

fn point(census: Questionnaire, farm: [Replies], at: Size) -> Text {
  proved require at < census.questions.size

  lines = farm.map(form => line(form, at))
  "[ ] DIFFERENT: the farm's forms disagree.\n" + sheet.wording(census, at) + lines.join("") + "\n"
}

// A form whose answer wasn't compared has no line.
fn line(form: Replies, at: Size) -> Text {
  reply = form.by_question.get(at) else return ""
  "        {sheet.on_one_line(form.file_name)}: {reply.quoted}\n"
}
