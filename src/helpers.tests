import ./answers { Answer }
import ./questionnaire { Questionnaire }

// Reads answers that are written as in "crops=rice crops=oats acres=5".
pub fn sent_for(census: Questionnaire, pairs: Str) -> List<List<Text>> {
  var sent = List.filled(census.questions.size, List<Text>())
  for pair in pairs.words() {
    (name, some(value)) = pair.cut('=') else panic("a pair has an =")
    sent[census.find(name) else panic("the test names a question")].push(value)
  }

  sent
}

pub fn answers_for(census: Questionnaire, pairs: Str) -> List<Answer> {
  var given = List<Answer>()
  for at, values in sent_for(census, pairs) {
    given.push(answers.interpret(census.questions[at].kind, values))
  }

  given
}

// Writes a form as a browser sends it, from pairs such as "acres=5".
pub fn form_of(pairs: Str) -> Text { form_with(pairs.words().map(pair => "{pair}")) }

// The same, for values that may have spaces in them.
pub fn form_with(pairs: [Text]) -> Text {
  var form = ""
  for pair in pairs {
    (name, some(value)) = pair.cut('=') else panic("a pair has an =")
    form.add("--XyZ\r\nContent-Disposition: form-data; name=\"{name}\"\r\n\r\n{value}\r\n")
  }

  form + "--XyZ--\r\n"
}

// Gives the field of this name a file name, as a browser does for an upload.
pub fn with_file_name(form: Str, field: Str, file_name: Str) -> Text {
  form.replace("name=\"{field}\"", "name=\"{field}\"; filename=\"{file_name}\"")
}
