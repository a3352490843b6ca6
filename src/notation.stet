// Reads a rules file, whose notation README.md describes. Line breaks and indentation mean nothing.
import scan { Scanner }
import ./answers { Amount, Bounds, Kind }
import ./questionnaire {
  Alternative, ChoiceTest, Comparison, Condition, Conflict, Gate, Operator, Question, Questionnaire,
  Sum, Test,
}

const word_bytes = ascii_set_where(c => {
  c is 'a'..='z' | 'A'..='Z' | '0'..='9' | '_' | '-' | '.' | '[' | ']'
})

const quote_or_line_end = ascii_set("\"\n")

// `census` has all that has been read so far, and `section` is the one that new questions go in.
type Parser { input: Scanner, census: Questionnaire, section: Section? = none }
  claim @census.is_well_formed()
  claim if @section is some(section) {
    questionnaire.are_before(section.gates, @census.questions.size)
  }

type Section { title: Text, gates: List<Gate> }

// Fails with the first mistake, and its line and column.
pub fn parse(text: Str) -> Questionnaire {
  claim if succeeds { result.is_well_formed() }

  // A Scanner only ends a line at LF.
  rules = text.trim_prefix("\u{feff}").replace("\r\n", "\n").replace("\r", "\n")
  var parser = Parser {
    input: scan.new(rules, scan.Comments { line: "#" }),
    census: Questionnaire { title: "" },
  }

  parser.read_census()
  parser.census
}

fn Parser.read_census(edit self) {
  @expect_keyword("census")
  @census.title = @read_quoted()
  while @input.skip_to_token() is not none {
    if @eat("section") {
      @read_section()
    } else if @eat("question") {
      @read_question()
    } else if @eat("conflict") {
      @read_conflict()
    } else {
      fail @input.error("expected `section`, `question` or `conflict`")
    }
  }

  if @census.questions.is_empty() { fail @input.error("the census has no questions") }
}

fn Parser.read_section(edit self) {
  title = @read_quoted()
  var gates = List<Gate>()
  while @read_gate() is some(gate) { gates.push(gate) }
  @section = Section { title, gates }
}

fn Parser.read_conflict(edit self) {
  message = @read_quoted()
  @expect_keyword("if")
  condition = @read_condition()
  @census.conflicts.push(Conflict { message, condition })
}

fn Parser.read_question(edit self) {
  start = @next_offset()
  name = @read_word("the question's name")
  if not name[0].is_letter() {
    fail @input.error_at(start, "a name has to begin with a letter")
  }

  if @census.find(name) is not none {
    fail @input.error_at(start, "there's already a question named `{name}`")
  }

  prompt = @read_quoted()
  kind = @read_kind()
  var question = Question { name, prompt, kind }
  if @section is some(section) {
    question.section = section.title
    question.gates = section.gates
  }

  while @read_detail(edit question) {}

  @census.questions.push(question)
}

// Reads one of the details that may follow a question's kind. Returns false if there are no more.
fn Parser.read_detail(edit self, edit question: Question) -> Bool {
  claim question.name == old question.name
  claim if questionnaire.are_before(old question.gates, @census.questions.size) {
    questionnaire.are_before(question.gates, @census.questions.size)
  }

  start = @next_offset()
  if @read_gate() is some(gate) {
    question.gates.push(gate)
  } else if @eat("optional") {
    question.is_required = false
  } else if @eat("contact") {
    question.is_contact = true
  } else if @eat("farm") {
    @expect_keyword("id")
    if @census.questions.any(earlier => earlier.is_farm_id) {
      fail @input.error_at(start, "another question is already the farm id")
    }

    question.is_farm_id = true
  } else {
    return false
  }

  true
}

fn Parser.read_kind(edit self) -> Kind {
  if @eat("text") { return :text }
  if @eat("yes/no") { return :one_of(["yes", "no"]) }
  if @eat("one") { return :one_of(@read_options()) }
  if @eat("any") { return :any_of(@read_options()) }

  is_whole = @eat("whole")
  if not @eat("number") {
    fail @input.error("expected `text`, `yes/no`, `one of`, `any of`, `number` or `whole number`")
  }

  var bounds = Bounds { is_whole }
  if @eat("from") { bounds.low = @read_amount() }
  if @eat("to") {
    start = @next_offset()
    high = @read_amount()
    if high < bounds.low {
      fail @input.error_at(start, "the range ends before it begins")
    }

    bounds.high = high
  }

  :number(bounds)
}

fn Parser.read_options(edit self) -> List<Text> {
  @expect_keyword("of")
  var options = List<Text>()
  loop {
    start = @next_offset()
    option = @read_word("an option").lower_ascii()
    if options.has(option) { fail @input.error_at(start, "`{option}` is listed twice") }
    options.push(option)
    if not @input.eat_token(",") { return options }
  }
}

fn Parser.read_gate(edit self) -> Gate? {
  claim if succeeds and result is some(gate) { gate.condition.is_before(@census.questions.size) }

  is_only = @eat("only")
  if not is_only and not @eat("ask") { return none }

  @expect_keyword("if")
  Gate { kind: if is_only { :only_if } else { :ask_if }, condition: @read_condition() }
}

fn Parser.read_condition(edit self) -> Condition {
  claim if succeeds { result.is_before(@census.questions.size) }

  var alternatives = List<Alternative>()
  loop {
    var tests: List<Test> = [@read_test()]
    while @eat("and") { tests.push(@read_test()) }
    alternatives.push(Alternative { tests })
    if not @eat("or") { return Condition { alternatives } }
  }
}

// The kind of the question that a test begins with says what sort of test it is.
fn Parser.read_test(edit self) -> Test {
  claim if succeeds { result.is_before(@census.questions.size) }

  before = @input
  question = @read_reference()
  match copy @census.questions[question].kind {
    :one_of(options) => {
      @expect_keyword("is")
      is_chosen = not @eat("not")
      :choice(ChoiceTest { question, option: @read_option_among(options), is_chosen })
    }
    :any_of(options) => {
      is_chosen = @eat("has")
      if not is_chosen and not @eat("lacks") { fail @input.error("expected `has` or `lacks`") }
      :choice(ChoiceTest { question, option: @read_option_among(options), is_chosen })
    }
    :number(_) | :text => {
      @input = before
      :comparison(Comparison { left: @read_sum(), operator: @read_operator(), right: @read_sum() })
    }
  }
}

fn Parser.read_option_among(edit self, options: [Text]) -> Text {
  start = @next_offset()
  option = @read_word("an option").lower_ascii()
  if not options.has(option) {
    fail @input.error_at(start, "expected one of {options.join(", ")}")
  }

  option
}

fn Parser.read_operator(edit self) -> Operator {
  for operator in Operator.all {
    if @input.eat_token(operator.symbol) { return operator }
  }

  fail @input.error("expected =, !=, <, <=, > or >=")
}

fn Parser.read_sum(edit self) -> Sum {
  claim if succeeds { result.is_before(@census.questions.size) }

  var sum = Sum {}
  loop {
    if @input.skip_to_token() is some(byte) and byte.is_letter() {
      sum.questions.push(@read_number_reference())
    } else {
      sum.constants.push(@read_amount())
    }

    if not @input.eat_token("+") { return sum }
  }
}

fn Parser.read_number_reference(edit self) -> Size {
  start = @next_offset()
  position = @read_reference()
  question = @census.questions[position]
  if question.kind is not :number(_) {
    fail @input.error_at(start, "`{question.name}` isn't a number, so it can't be compared")
  }

  position
}

// A question isn't in the census until its gates are read, so no route can depend on itself.
fn Parser.read_reference(edit self) -> Size {
  claim if succeeds { result < old @census.questions.size }

  start = @next_offset()
  name = @read_word("a question's name")
  @census.find(name) else fail @input.error_at(start, "no earlier question is named `{name}`")
}

fn Parser.read_amount(edit self) -> Amount {
  start = @next_offset()
  word = @read_word("a number")
  answers.parse_amount(word) else fail @input.error_at(start, "expected a number")
}

fn Parser.read_quoted(edit self) -> Text {
  if not @input.eat_token("\"") { fail @input.error("expected text in double quotes") }
  text: Text = @input.eat_until_one_of(quote_or_line_end)
  if not @input.eat("\"") { fail @input.error("expected a closing quote on this line") }
  text
}

fn Parser.read_word(edit self, expected: Str) -> Text {
  claim if succeeds { result.size > 0 }

  word: Text = @input.eat_word(word_bytes)
  if word.is_empty() { fail @input.error("expected {expected}") }
  word
}

fn Parser.eat(edit self, keyword: Str) -> Bool { @input.eat_keyword(keyword, word_bytes) }

fn Parser.expect_keyword(edit self, keyword: Str) {
  if not @eat(keyword) { fail @input.error("expected `{keyword}`") }
}

// Returns where the next word starts, for a message about it.
fn Parser.next_offset(edit self) -> Size {
  _ = @input.skip_to_token()
  @input.offset()
}
