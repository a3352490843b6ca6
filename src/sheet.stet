// Writes what a clerk needs for a call about one form.
import ./answers { Amount, Bounds, Flaw, Kind }
import ./findings { Finding }
import ./forms { CheckedForm }
import ./pieces
import ./printable { one_line, short_line, short_list }
import ./questionnaire { Questionnaire }

pub fn write(census: Questionnaire, file_name: Str, form: CheckedForm) -> Text {
  proved require form.fits(census)

  // A sheet has one point for each finding, and no others.
  claim result == heading(census, file_name, form) + points(census, form) + notes(form)
  claim has_every_point(result, census, form)

  heading(census, file_name, form) + points(census, form) + notes(form)
}

pub spec fn has_every_point(text: [u8], census: Questionnaire, form: CheckedForm) -> Bool {
  every finding in form.findings {
    point(census, form, finding) returns _ and text.contains(point(census, form, finding))
  }
}

fn heading(census: Questionnaire, file_name: Str, form: CheckedForm) -> Text {
  proved require form.fits(census)

  var text = "Form: {one_line(file_name)}\n"
  for at, question in census.questions {
    if question.is_contact and form.steps[at].verdict != :skipped {
      text.add("{question.prompt}: {own_words(form.sent[at]) else "(blank)"}\n")
    }
  }

  text + changes(census, form)
}

fn changes(census: Questionnaire, form: CheckedForm) -> Text {
  proved require form.fits(census)

  var text = ""
  for at, step in form.steps {
    if step.verdict != :skipped and form.replaced.get(at) is some(was) {
      text.add(question_line(census, at))
      text.add(
        "        Was: {in_quotes_or_blank(was)}\n        Now: {in_quotes_or_blank(form.sent[at])}\n"
      )
    }
  }

  if text.is_empty() { "" } else { "\nChanged by phone:\n{text}" }
}

fn points(census: Questionnaire, form: CheckedForm) -> Text {
  proved require form.fits(census)
  claim result == form.findings.map(finding => point(census, form, finding)).join("")
  claim has_every_point(result, census, form)

  texts = form.findings.map(finding => point(census, form, finding))
  proof pieces.join_has_each(texts, "")
  texts.join("")
}

fn point(census: Questionnaire, form: CheckedForm, finding: Finding) -> Text {
  proved require form.fits(census), finding.fits(census)

  // It quotes the question that it's about, and each answer that made that a problem.
  claim if findings.question_of(finding.problem) is some(at) {
    result.contains(question_and_answer(census, form, at))
  }

  claim if finding.problem is :conflict(at) { result.contains(census.conflicts[at].message) }
  claim every cause in finding.causes { result.contains(question_and_answer(census, form, cause)) }

  // It's ticked exactly if it's closed.
  claim result.starts_with(if form.closed.has(finding.problem) { "\n[x] " } else { "\n[ ] " })

  problem = problem_text(census, form, finding)
  quotes = finding.causes.map(cause => question_and_answer(census, form, cause))
  proof pieces.join_has_each(quotes, "")
  reason = form.closed.get(finding.problem) else return "\n[ ] " + problem + quotes.join("")
  "\n[x] " + problem + quotes.join("") + "    Accepted: \"{short_line(reason)}\"\n"
}

// Returns a point's headline, and all else that comes before its causes.
fn problem_text(census: Questionnaire, form: CheckedForm, finding: Finding) -> Text {
  proved require form.fits(census), finding.fits(census)
  claim if findings.question_of(finding.problem) is some(at) {
    result.contains(question_and_answer(census, form, at))
  }

  claim if finding.problem is :conflict(at) { result.contains(census.conflicts[at].message) }

  match finding.problem {
    :missing(at) =>
      "MISSING: a required question was left blank.\n" + ask_again(census, form, at, finding.causes)
    :unclear(at, flaw) =>
      "UNCLEAR: {flaw_text(flaw)}.\n" + ask_again(census, form, at, finding.causes)
    :names_no_farm(at) =>
      "UNCLEAR: the answer doesn't name a farm.\n" + ask_again(census, form, at, finding.causes)
    :contradiction(at) => "CONFLICT: an earlier answer rules this one out.\n"
      + question_and_answer(census, form, at)
      + lead_in(finding.causes, "Ruled out by:")
    :conflict(at) => "CONFLICT: {census.conflicts[at].message}\n"
  }
}

// Quotes a question on the route, and says what sort of answer the clerk should ask for.
fn ask_again(census: Questionnaire, form: CheckedForm, at: Size, causes: [Size]) -> Text {
  proved require form.fits(census), at < census.questions.size
  claim result.contains(question_and_answer(census, form, at))

  question_and_answer(census, form, at)
    + "        Expected: {expected(census.questions[at].kind)}\n"
    + lead_in(causes, "Asked because of:")
}

// Returns the line that leads from a point's question to its causes.
fn lead_in(causes: [Size], link: Str) -> Text {
  "    {if causes.is_empty() { "Asked of every farm." } else { link }}\n"
}

fn question_and_answer(census: Questionnaire, form: CheckedForm, at: Size) -> Text {
  proved require form.fits(census), at < census.questions.size

  // It has this question's wording, and what was written for it.
  claim result.contains(census.questions[at].prompt)
  claim if own_words(form.sent[at]) is some(words) { result.contains(words) }

  asked = question_line(census, at)
  words = own_words(form.sent[at]) else return asked
  answer = "        Answered: \"{words}\"\n"
  prove asked.contains(census.questions[at].prompt) and answer.contains(words)
  asked + answer
}

// Returns the line with a question's number, its section and its wording.
pub fn question_line(census: Questionnaire, at: Size) -> Text {
  proved require at < census.questions.size

  question = census.questions[at]
  section = question.section.map(title => " ({title})") else ""
  "      Q{at + 1}{section} {question.prompt}\n"
}

fn notes(form: CheckedForm) -> Text {
  var text = "", unchecked = List<Text>()
  for at, step in form.steps {
    if step.verdict == :unknown { unchecked.push("Q{at + 1}") }
  }

  if not unchecked.is_empty() {
    text.add(
      "\nNot checked, since a blank or unclear answer leaves the route unknown: {unchecked.join(", ")}\n"
    )
  }

  if not form.unknown_fields.is_empty() {
    names = Set.of(form.unknown_fields).keys()
    text.add("\nIgnored, since the rules have no such field: {short_list(names)}\n")
  }

  text
}

// Returns the farmer's own words, or none for a blank.
fn own_words(sent: [Text]) -> Text? {
  claim (result is none) == sent.all(value => answers.trim(value).is_empty())
  claim if result is some(words) { words == short_list(answers.filled_in(sent)) }

  values = answers.filled_in(sent)
  if values.is_empty() { none } else { short_list(values) }
}

pub fn in_quotes_or_blank(sent: [Text]) -> Text {
  own_words(sent).map(words => "\"{words}\"") else "(blank)"
}

table flaw_text(flaw: Flaw) -> Str {
  :not_a_number    => "the answer can't be read as a number"
  :not_whole       => "the answer isn't a whole number"
  :too_low         => "the number is too low"
  :too_high        => "the number is too high"
  :not_an_option   => "the answer isn't one of the options"
  :several_answers => "the form has more than one answer"
}

fn expected(kind: Kind) -> Text {
  match kind {
    :text => "text"
    :number(bounds) => expected_number(bounds)
    :one_of(options) => "one of {options.join(", ")}"
    :any_of(options) => "any of {options.join(", ")}"
  }
}

fn expected_number(bounds: Bounds) -> Text {
  noun = if bounds.is_whole { "a whole number" } else { "a number" }
  upper = bounds.high.map(high => "to {amount_text(high)}") else "up"
  "{noun} from {amount_text(bounds.low)} {upper}"
}

fn amount_text(amount: Amount) -> Text { amount.text().without_trailing_zeros().with_commas() }
