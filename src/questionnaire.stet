// The rules of one census, as notation.stet reads them.
import ./answers { Kind }

pub data Questionnaire { title: Text, questions: List<Question> = [] }

// `name` is the name of the form's field.
pub data Question {
  name: Text,
  prompt: Text,
  kind: Kind,
  section: Text? = none,
  is_required: Bool = true,
  is_farm_id: Bool = false,
  is_contact: Bool = false,
}

// Returns the position of the question that has this name.
pub fn Questionnaire.find(self, name: Str) -> Size? {
  @questions.find_where(question => question.name == name)
}
