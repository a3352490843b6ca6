// What the tests of several modules share.
import ./answers { Answer }
import ./calls { Call }
import ./forms { CheckedForm }
import ./questionnaire { Questionnaire }
import ./settling { Settled }
import ./submission { Caps }

// Only a test of the caps comes near these.
pub const roomy = Caps { form_bytes: 100_000, parts: 1000, part_bytes: 10_000 }

// Every test writes a form's answers in one way, as in "crops=rice|crops=oats|power=5 hp".
fn fields_in(pairs: Str) -> List<(Text, Text)> {
  var fields = List<(Text, Text)>()
  for pair in pairs.split('|') {
    if pair.is_empty() { continue }
    (name, some(value)) = pair.cut('=') else panic("a pair has an =")
    fields.push((name, value))
  }

  fields
}

// Writes a pair for each of a field's values.
pub fn pairs_of(name: Str, values: [Text]) -> Text {
  values.map(value => "{name}={value}").join("|")
}

pub fn sent_for(census: Questionnaire, pairs: Str) -> List<List<Text>> {
  var sent = List.filled(census.questions.size, List<Text>())
  for (name, value) in fields_in(pairs) {
    sent[census.find(name) else panic("the test names a question")].push(value)
  }

  sent
}

pub fn answers_for(census: Questionnaire, pairs: Str) -> List<Answer> {
  var given = List<Answer>()
  for at, values in sent_for(census, pairs) {
    given.push(answers.interpret(census.questions[at].kind, values))
  }

  given
}

// Writes a form as a browser sends it.
pub fn form_of(pairs: Str) -> Text {
  var form = ""
  for (name, value) in fields_in(pairs) {
    form.add("--XyZ\r\nContent-Disposition: form-data; name=\"{name}\"\r\n\r\n{value}\r\n")
  }

  form + "--XyZ--\r\n"
}

// Gives the field of this name a file name, as a browser does for an upload.
pub fn with_file_name(form: Str, field: Str, file_name: Str) -> Text {
  form.replace("name=\"{field}\"", "name=\"{field}\"; filename=\"{file_name}\"")
}

// Says that the field of this name is in a transfer encoding.
pub fn with_encoding(form: Str, field: Str, encoding: Str) -> Text {
  form.replace("name=\"{field}\"", "name=\"{field}\"\r\nContent-Transfer-Encoding: {encoding}")
}

pub fn checked(census: Questionnaire, pairs: Str) -> CheckedForm {
  forms.check(census, form_of(pairs), roomy)
}

// Checks forms that are named 0, 1, 2 and so on, and applies to each the rows of the log that the
// command would give it.
pub fn all_settled(census: Questionnaire, folder: [Text], log: Str = "") -> List<Settled> {
  names = List.filled_by(folder.size, at => "{at}")
  addressed = calls.address(calls.parse(census, log), names)
  expect addressed.to_no_file == []

  List.filled_by(folder.size, at => {
    rows: [Call] = addressed.by_file.get(names[at]) else []
    settling.settle(census, checked(census, folder[at]), rows)
  })
}

// The same, for one form.
pub fn settled(census: Questionnaire, pairs: Str, log: Str) -> Settled {
  all_settled(census, [pairs], log)[0]
}
