// Writes what a clerk needs for a call about one form.
import printf
import unicode
import ./answers { Amount, Bounds, Flaw, Kind }
import ./findings { Finding }
import ./forms { CheckedForm }
import ./questionnaire { Questionnaire }

const max_shown_width = 160

// Makes outside text fit on one line, so that it can't pass for part of the sheet or steer a
// terminal.
pub fn shown(text: Str) -> Text {
  line = printf.replace_control_chars(text.replace("\r\n", " ").replace("\n", " "))
  unicode.truncate(line, max_shown_width, "…")
}

type Sheet { census: read Questionnaire, form: read CheckedForm, text: Text = "" }

pub fn write(census: Questionnaire, file_name: Str, form: CheckedForm) -> Text {
  var sheet = Sheet { census, form }
  sheet.add_heading(file_name)
  for finding in form.findings { sheet.add_finding(finding) }
  sheet.add_notes()
  sheet.text
}

fn Sheet.line(edit self, line: Str) { @text.add("{line}\n") }

fn Sheet.add_heading(edit self, file_name: Str) {
  @line("Form: {shown(file_name)}")
  for at, question in @census.questions {
    if question.is_contact { @line("{question.prompt}: {@written(at) else "(blank)"}") }
  }
}

fn Sheet.add_finding(edit self, finding: Finding) {
  (headline, question, link) = match finding.problem {
    :missing(at) => ("MISSING: a required question was left blank.", some(at), "Asked because of:")
    :unclear(at, flaw) => ("UNCLEAR: {flaw_text(flaw)}.", some(at), "Asked because of:")
    :contradiction(at) =>
      ("CONFLICT: an earlier answer rules this one out.", some(at), "Ruled out by:")
    :conflict(at) => ("CONFLICT: {@census.conflicts[at].message}", none, "")
  }

  @line("\n[ ] {headline}")
  if question is some(at) {
    @add_answer(at)
    if finding.problem is not :contradiction(_) {
      @line("        Expected: {expected(@census.questions[at].kind)}")
    }

    @line("    {if finding.causes.is_empty() { "Asked of every farm." } else { link }}")
  }

  for cause in finding.causes { @add_answer(cause) }
}

fn Sheet.add_answer(edit self, at: Size) {
  question = @census.questions[at]
  section = question.section.map(title => " ({title})") else ""
  @line("      Q{at + 1}{section} {question.prompt}")
  if @written(at) is some(words) { @line("        Answered: \"{words}\"") }
}

fn Sheet.add_notes(edit self) {
  var unchecked = List<Text>()
  for at, step in @form.steps {
    if step.verdict == :unknown { unchecked.push("Q{at + 1}") }
  }

  if not unchecked.is_empty() {
    @line(
      "\nNot checked, since a blank or unclear answer leaves the route unknown: {unchecked.join(", ")}"
    )
  }

  if not @form.unknown_fields.is_empty() {
    @line("\nIgnored, since the rules have no such field: {shown(@form.unknown_fields.join(", "))}")
  }
}

// Returns the farmer's own words, or none for a blank.
fn Sheet.written(self, at: Size) -> Text? {
  values = answers.filled_in(@form.sent[at])
  if values.is_empty() { none } else { shown(values.join(", ")) }
}

table flaw_text(flaw: Flaw) -> Str {
  :not_a_number    => "the answer can't be read as a number"
  :not_whole       => "the answer isn't a whole number"
  :too_low         => "the number is too low"
  :too_high        => "the number is too high"
  :not_an_option   => "the answer isn't one of the options"
  :several_answers => "the form has more than one answer"
}

fn expected(kind: Kind) -> Text {
  match kind {
    :text => "text"
    :number(bounds) => expected_number(bounds)
    :one_of(options) => "one of {options.join(", ")}"
    :any_of(options) => "any of {options.join(", ")}"
  }
}

fn expected_number(bounds: Bounds) -> Text {
  noun = if bounds.is_whole { "a whole number" } else { "a number" }
  upper = bounds.high.map(high => "to {amount_text(high)}") else "up"
  "{noun} from {amount_text(bounds.low)} {upper}"
}

fn amount_text(amount: Amount) -> Text { amount.text().without_trailing_zeros().with_commas() }
