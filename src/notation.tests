// Returns the column and the message of the mistake in some rules that follow a title.
fn mistake(rules: Str) -> Text {
  _ = parse("census \"Test\"\n{rules}") catch e { return "{e.column}: {e.message}" }
  "no mistake"
}

test "questions have a kind, a section and details" {
  census = parse("""
    \u{feff}# A comment.
    census "Crops #1"
    question id "Farm number" text farm id
    section "Land"
    question phone "Phone"
      text  # Another comment.
      optional contact
    """)
  expect census.title == "Crops #1"
  expect census.questions == [
    Question { name: "id", prompt: "Farm number", kind: :text, is_farm_id: true },
    Question {
      name: "phone",
      prompt: "Phone",
      kind: :text,
      section: "Land",
      is_required: false,
      is_contact: true,
    },
  ]
}

fn kind_of(words: Str) -> Kind { parse(`census "" question a "" ` + words).questions[0].kind }

test "each kind of answer" {
  expect kind_of("yes/no") == :one_of(["yes", "no"])
  expect kind_of("one of Well, river") == :one_of(["well", "river"])
  expect kind_of("any of 1,2") == :any_of(["1", "2"])
  expect kind_of("number") == :number(Bounds {})
  expect kind_of("number to 2.5") == :number(Bounds { high: 2.5 })
  expect kind_of("whole number from 1 to 9") == :number(Bounds { is_whole: true, low: 1, high: 9 })
}

test "a mistake in a question is reported with its place" {
  expect parse("") fails scan.ParseError { message: "expected `census`", line: 1, .. }
  expect mistake("") == "1: the census has no questions"
  expect mistake(`question 1a "" text`) == "10: a name has to begin with a letter"
  expect mistake(`question a text`) == "12: expected text in double quotes"
  expect mistake("question a \"A\ntext") == "14: expected a closing quote on this line"
  expect mistake(`question a "" date`).starts_with("15: expected `text`, ")
  expect mistake(`question a "" text optinal`).starts_with("20: expected `section`")
  expect mistake(`question a "" one of x, X`) == "25: `x` is listed twice"
  expect mistake(`question a "" number to -1`) == "25: expected a number"
  expect mistake(`question a "" number from 2 to 1`) == "32: the range ends before it begins"
  expect mistake(`question a "" text question a "" text`)
    == "29: there's already a question named `a`"
  expect mistake(`question a "" text farm id question b "" text farm id`)
    == "47: another question is already the farm id"
}

const basics =
  `question wet "" yes/no question crops "" any of rice, oats ` + `question acres "" number`

fn condition_of(words: Str) -> Condition {
  parse("census \"\" {basics} conflict \"\" if {words}").conflicts[0].condition
}

fn chosen(question: Size, option: Str, is_chosen: Bool = true) -> Test {
  :choice(ChoiceTest { question, option, is_chosen })
}

test "`and` binds more tightly than `or`" {
  expect condition_of(
    "wet is yes and crops has Rice or wet is not yes and crops lacks oats"
  ).alternatives
    == [
      Alternative { tests: [chosen(0, "yes"), chosen(1, "rice")] },
      Alternative { tests: [chosen(0, "yes", false), chosen(1, "oats", false)] },
    ]
}

test "sums are compared" {
  (symbol, operator) = each(
    ("<", Operator.below),
    ("<=", Operator.at_most),
    (">", Operator.above),
    (">=", Operator.at_least),
    ("=", Operator.equal),
    ("!=", Operator.unequal),
  )
  left = Sum { questions: [2], constants: [0.5] }
  expect condition_of("acres + 0.5 {symbol} 9").alternatives[0].tests
    == [:comparison(Comparison { left, operator, right: Sum { constants: [9] } })]
}

test "a section's gates go on each of its questions, and no further" {
  census = parse("""
    census "" {basics}
    section "Water" only if wet is yes
    question pump "" text ask if acres > 5
    question well "" text
    section "Help"
    question hands "" number
    """)
  expect census.questions[3..].map(question => question.gates.map(gate => gate.kind))
    == [[:only_if, :ask_if], [:only_if], []]
  expect census.questions[4].gates[0].condition == condition_of("wet is yes")
}

fn gate_mistake(words: Str) -> Text {
  mistake("{basics} question note \"\" text question me \"\" number\n{words}")
}

test "a mistake in a condition is reported with its place" {
  expect gate_mistake("ask if me > 0") == "8: no earlier question is named `me`"
  expect gate_mistake("ask if 1 > 0") == "8: no earlier question is named `1`"
  expect gate_mistake("ask wet is no") == "5: expected `if`"
  expect gate_mistake("ask if wet is maybe") == "15: expected one of yes, no"
  expect gate_mistake("ask if wet > 0") == "12: expected `is`"
  expect gate_mistake("ask if crops is rice") == "14: expected `has` or `lacks`"
  expect gate_mistake("ask if acres is 5") == "14: expected =, !=, <, <=, > or >="
  expect gate_mistake("ask if note = 5") == "8: `note` isn't a number, so it can't be compared"
  expect gate_mistake("ask if acres > wet") == "16: `wet` isn't a number, so it can't be compared"
  expect gate_mistake("ask if acres > 1 and") == "21: expected a question's name"
}

const sample_rules: [u8] = embed "../sample/census.rules"

// The walk reads earlier steps by their positions, and would panic on any other.
test "damaged rules are refused, or name only earlier questions" (
  position: u16,
  length: u8,
  new: Text,
) {
  start = Int(position) % sample_rules.size
  end = min(start + length, sample_rules.size)
  census = parse(concat([sample_rules[..start], new, sample_rules[end..]]).utf8_lossy()) catch _ {
    return
  }

  for at, question in census.questions {
    for gate in question.gates {
      tests = gate.condition.alternatives.flat_map(alternative => alternative.tests)
      expect tests.all(test => test.questions().all(named => named < at))
    }
  }
}

table LineEnd | text: Str {
  lf          | "\n"
  crlf        | "\r\n"
  cr          | "\r"
}

// Characters at which some other programs end a line.
table Lookalike       | text: Str {
  vertical_tab        | "\u{b}"
  form_feed           | "\u{c}"
  record_separator    | "\u{1e}"
  next_line           | "\u{85}"
  line_separator      | "\u{2028}"
  paragraph_separator | "\u{2029}"
}

type Line = empty | comment | rule | rule_and_comment | typo | open_quote
type Lines = List<(Line, Lookalike, LineEnd)> where it.size <= 8

test "a line ends at LF, CRLF or a lone CR, in any mix, and at nothing else" (lines: Lines) {
  var rules = "census \"\" question a \"\" number\n", number = 2
  var messages = List<Text>(), mistakes = List<(Int, Int)>()
  for (line, lookalike, end) in lines {
    // This LF would only make a CRLF of the last line's end.
    if line == :empty and end == :lf and rules.ends_with("\r") { continue }

    message = "{number}{lookalike.text}#"
    rule = "conflict \"{message}\" if a > 0"
    rules.add(match line {
      :empty => ""
      :comment => "#{lookalike.text}{rule}"
      :rule => rule
      :rule_and_comment => "{rule} #{lookalike.text}{rule}"
      :typo => "conflict \"{lookalike.text}\" if b > 0"
      :open_quote => "conflict \"{lookalike.text}"
    })

    rules.add(end.text)

    if line is :rule | :rule_and_comment { messages.push(message) }
    if line == :typo { mistakes.push((number, 17)) }
    if line == :open_quote { mistakes.push((number, 12)) }
    number += 1
  }

  if mistakes.first() is some((line, column)) {
    expect parse(rules) fails scan.ParseError { line, column, .. }
  } else {
    expect parse(rules).conflicts.map(conflict => conflict.message) == messages
  }
}
