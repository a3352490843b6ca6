// Returns the column and the message of the mistake in some rules that follow a title.
fn mistake(rules: Str) -> Text {
  _ = parse("census \"Test\"\n{rules}") catch e { return "{e.column}: {e.message}" }
  "no mistake"
}

test "questions have a kind, a section and details" {
  census = parse("""
    \u{feff}# A comment.
    census "Crops #1"
    question id "Farm number" text farm id
    section "Land"
    question phone "Phone"
      text  # Another comment.
      optional contact
    """)
  expect census.title == "Crops #1"
  expect census.questions == [
    Question { name: "id", prompt: "Farm number", kind: :text, is_farm_id: true },
    Question {
      name: "phone",
      prompt: "Phone",
      kind: :text,
      section: "Land",
      is_required: false,
      is_contact: true,
    },
  ]
}

fn kind_of(words: Str) -> Kind { parse(`census "" question a "" ` + words).questions[0].kind }

test "each kind of answer" {
  expect kind_of("yes/no") == :one_of(["yes", "no"])
  expect kind_of("one of Well, river") == :one_of(["well", "river"])
  expect kind_of("any of 1,2") == :any_of(["1", "2"])
  expect kind_of("number") == :number(Bounds {})
  expect kind_of("number to 2.5") == :number(Bounds { high: 2.5 })
  expect kind_of("whole number from 1 to 9") == :number(Bounds { is_whole: true, low: 1, high: 9 })
}

test "a mistake in a question is reported with its place" {
  expect parse("") fails scan.ParseError { message: "expected `census`", line: 1, .. }
  expect mistake("") == "1: the census has no questions"
  expect mistake(`question 1a "" text`) == "10: a name has to begin with a letter"
  expect mistake(`question a text`) == "12: expected text in double quotes"
  expect mistake("question a \"A\ntext") == "14: expected a closing quote on this line"
  expect mistake(`question a "" date`).starts_with("15: expected `text`, ")
  expect mistake(`question a "" text optinal`).starts_with("20: expected `section`")
  expect mistake(`question a "" one of x, X`) == "25: `x` is listed twice"
  expect mistake(`question a "" number to -1`) == "25: expected a number"
  expect mistake(`question a "" number from 2 to 1`) == "32: the range ends before it begins"
  expect mistake(`question a "" text question a "" text`)
    == "29: there's already a question named `a`"
  expect mistake(`question a "" text farm id question b "" text farm id`)
    == "47: another question is already the farm id"
}
