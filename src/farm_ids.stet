// Decides which farm a form belongs to.
import ./answers { Meaning }
import ./differences
import ./forms { CheckedForm }
import ./printable { short_line }
import ./questionnaire { Questionnaire }
import ./route

// A form with no farm id on its route is a farm by itself.
pub type FarmKey = id(Meaning) | file(Text)

// Forms with the same key share a sheet, which has the first one's heading.
pub data Identity { key: FarmKey, heading: Text }

pub fn identify(census: Questionnaire, file_name: Str, form: CheckedForm) -> Identity {
  proved require form.fits(census)

  id = id_on(census, form)
    else return Identity { key: :file(file_name), heading: "Farm with no id" }
  key: FarmKey = if id.is_on_route { :id(id.meaning) } else { :file(file_name) }
  Identity { key, heading: "Farm {short_line(id.written)}" }
}

// Forms are from the same farm if their ids are on their routes, and have the same meaning. One
// that's off the route may be any stranger's "skip", and is only fit to be shown.
data FarmId { written: Text, meaning: Meaning, is_on_route: Bool }

// Returns none if the form doesn't give one.
fn id_on(census: Questionnaire, form: CheckedForm) -> FarmId? {
  proved require form.fits(census)

  at = try census.questions.find_where(question => question.is_farm_id)
  if form.steps[at].verdict == :skipped { return none }

  meaning = try form.steps[at].answer.meaning()
  kind = census.questions[at].kind
  values = answers.filled_in(form.sent[at])
  if not values.any(value => answers.says_something(kind, value)) { return none }

  written = if kind is :any_of(_) { values.join(", ") } else { values[0] }
  FarmId { written, meaning, is_on_route: form.steps[at].verdict == :applies }
}

// Whatever is written in an id off the route, that form shares a sheet with no other file's. So it
// can't change another form's sheet, or be compared with it.
pub proof fn only_an_id_on_the_route_joins_forms(
  census: Questionnaire,
  name: Str,
  form: CheckedForm,
  other_name: Str,
  other: CheckedForm,
) {
  require form.fits(census), form.is_judged_by(census), other.fits(census), name != other_name
  claim if identify(census, name, form).key == identify(census, other_name, other).key {
    any at, question in census.questions {
      question.is_farm_id and route.is_asked(question, form.steps[..at])
    }
  }
}

// Two ids on the route name one farm exactly when they'd agree as answers, however they're written.
// Text is left out, since it's never compared as an answer.
pub proof fn ids_that_agree_name_one_farm(
  census: Questionnaire,
  at: Size,
  name: Str,
  form: CheckedForm,
  other_name: Str,
  other: CheckedForm,
) {
  require census.questions.find_where(question => question.is_farm_id) == at
  require census.questions[at].kind != :text
  require gives_an_id(census, at, form), gives_an_id(census, at, other)
  claim (identify(census, name, form).key == identify(census, other_name, other).key)
    == differences.mean_the_same(form.steps[at].answer, other.steps[at].answer)

  answers.same_options_mean_the_same(form.steps[at].answer, other.steps[at].answer)
}

// The question was to be asked, and has a clear answer that says something.
spec fn gives_an_id(census: Questionnaire, at: Size, form: CheckedForm) -> Bool {
  at < census.questions.size
    and form.fits(census)
    and form.is_judged_by(census)
    and route.is_relied_on(form.steps, at)
    and any value in answers.filled_in(form.sent[at]) {
      answers.says_something(census.questions[at].kind, value)
    }
}
