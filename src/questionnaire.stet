// The rules of one census, as notation.stet reads them.
import ./answers { Amount, Kind }

pub data Questionnaire {
  title: Text,
  questions: List<Question> = [],
  conflicts: List<Conflict> = [],
}

// `name` is the name of the form's field. The question is asked if all of its gates are open, and
// they only name earlier questions.
pub data Question {
  name: Text,
  prompt: Text,
  kind: Kind,
  section: Text? = none,
  gates: List<Gate> = [],
  is_required: Bool = true,
  is_farm_id: Bool = false,
  is_contact: Bool = false,
}

// A closed `ask if` gate only spares the farmer the question. A closed `only if` gate means that
// the farm has none of what the question asks about.
pub data Gate { kind: GateKind, condition: Condition }
pub type GateKind = ask_if | only_if

// Answers that can't all be right.
pub data Conflict { message: Text, condition: Condition }

// A condition is alternatives joined by `or`, and each of those is tests joined by `and`.
pub data Condition { alternatives: List<Alternative> }
pub data Alternative { tests: List<Test> }
pub type Test = choice(ChoiceTest) | comparison(Comparison)

// Here and in a Sum, a question is named by its position in the questionnaire.
pub data ChoiceTest { question: Size, option: Text, is_chosen: Bool }
pub data Comparison { left: Sum, operator: Operator, right: Sum }
pub data Sum { questions: List<Size> = [], constants: List<Amount> = [] }

// A symbol comes before any other that it begins with, since the first that matches is taken.
pub table Operator | symbol: Str {
  at_most          | "<="
  at_least         | ">="
  below            | "<"
  above            | ">"
  equal            | "="
  unequal          | "!="
}

// Returns the position of the question that has this name.
pub fn Questionnaire.find(self, name: Str) -> Size? {
  claim if result is some(at) { at < @questions.size and @questions[at].name == name }
  claim if result is none {
    every question in @questions { question.name != name }
  }

  @questions.find_where(question => question.name == name)
}

// Returns the positions of the questions that a test reads.
pub fn Test.questions(self) -> List<Size> {
  match self {
    :choice(choice) => [choice.question]
    :comparison(comparison) => comparison.left.questions + comparison.right.questions
  }
}

// No two questions share a field, and no condition names a question that hasn't been reached yet.
pub spec fn Questionnaire.is_well_formed(self) -> Bool {
  @questions.all_distinct(question => question.name)
    and only_look_back(@questions)
    and every conflict in @conflicts { conflict.condition.is_before(@questions.size) }
}

pub spec fn only_look_back(questions: [Question]) -> Bool {
  every at in 0..questions.size { are_before(questions[at].gates, at) }
}

// They only name questions before the one at `end`.
pub spec fn are_before(gates: [Gate], end: Int) -> Bool {
  every gate in gates { gate.condition.is_before(end) }
}

pub spec fn Condition.is_before(self, end: Int) -> Bool {
  every alternative in @alternatives { alternative.is_before(end) }
}

pub spec fn Alternative.is_before(self, end: Int) -> Bool {
  every test in @tests { test.is_before(end) }
}

pub spec fn Test.is_before(self, end: Int) -> Bool {
  match self {
    :choice(choice) => choice.question < end
    :comparison(comparison) => comparison.left.is_before(end) and comparison.right.is_before(end)
  }
}

pub spec fn Sum.is_before(self, end: Int) -> Bool {
  every at in @questions { at < end }
}
