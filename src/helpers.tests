import ./answers { Answer }
import ./questionnaire { Questionnaire }

// Every test writes a form's answers in one way, as in "crops=rice|crops=oats|power=5 hp".
fn fields_in(pairs: Str) -> List<(Text, Text)> {
  var fields = List<(Text, Text)>()
  for pair in pairs.split('|') {
    if pair.is_empty() { continue }
    (name, some(value)) = pair.cut('=') else panic("a pair has an =")
    fields.push((name, value))
  }

  fields
}

// Writes a pair for each of a field's values.
pub fn pairs_of(name: Str, values: [Text]) -> Text {
  values.map(value => "{name}={value}").join("|")
}

pub fn sent_for(census: Questionnaire, pairs: Str) -> List<List<Text>> {
  var sent = List.filled(census.questions.size, List<Text>())
  for (name, value) in fields_in(pairs) {
    sent[census.find(name) else panic("the test names a question")].push(value)
  }

  sent
}

pub fn answers_for(census: Questionnaire, pairs: Str) -> List<Answer> {
  var given = List<Answer>()
  for at, values in sent_for(census, pairs) {
    given.push(answers.interpret(census.questions[at].kind, values))
  }

  given
}

// Writes a form as a browser sends it.
pub fn form_of(pairs: Str) -> Text {
  var form = ""
  for (name, value) in fields_in(pairs) {
    form.add("--XyZ\r\nContent-Disposition: form-data; name=\"{name}\"\r\n\r\n{value}\r\n")
  }

  form + "--XyZ--\r\n"
}

// Gives the field of this name a file name, as a browser does for an upload.
pub fn with_file_name(form: Str, field: Str, file_name: Str) -> Text {
  form.replace("name=\"{field}\"", "name=\"{field}\"; filename=\"{file_name}\"")
}
