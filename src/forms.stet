// Checks one saved form against the questionnaire.
import ./answers
import ./findings { Finding }
import ./questionnaire { Questionnaire }
import ./route { Step }
import ./submission { Caps, Refusal }

// `sent` and `steps` have an item for each question.
pub data CheckedForm {
  sent: List<List<Text>>,
  steps: List<Step>,
  findings: List<Finding>,
  unknown_fields: List<Text>,
}

pub fn check(census: Questionnaire, saved: [u8], caps: Caps) -> CheckedForm {
  var sent = List.filled(census.questions.size, List<Text>()), unknown_fields = List<Text>()
  for part in submission.open(saved, caps) {
    name = part.name.utf8_lossy()
    if census.find(name) is some(at) {
      sent[at].push(part.content.utf8() else fail Refusal.not_utf8(name))
    } else {
      unknown_fields.push(name)
    }
  }

  // Some other survey's form would look like a farmer who had answered nothing.
  if sent.all(values => values.is_empty()) { fail Refusal.no_known_field }

  given = List.filled_by(sent.size, at => answers.interpret(census.questions[at].kind, sent[at]))
  steps = route.walk(census.questions, given)
  CheckedForm { sent, steps, findings: findings.find(census, sent, steps), unknown_fields }
}

// Returns the farm's id as it was written, or none if the form doesn't give one.
pub fn CheckedForm.farm_id(self, census: Questionnaire) -> Text? {
  at = try census.questions.find_where(question => question.is_farm_id)
  if not @steps[at].answer.is_clear() { return none }

  kind = census.questions[at].kind
  values = answers.filled_in(@sent[at])
  if values.any(value => answers.says_something(kind, value)) { values.join(", ") } else { none }
}
