import ./notation

fn read(log: [u8]) -> List<Call> {
  parse(
    notation.parse("""
      census ""
      question acres "" number
      question crops "" any of maize, beans
      conflict "Too large, surely." if acres > 100
      conflict " Spaced out. " if acres > 200
      conflict "Q1" if acres > 300
      conflict "Q3" if acres > 400
      """),
    log,
  )
}

fn change(row: Size, question: Size, values: [Text]) -> Call {
  Call { row, file_name: "a", action: :change(question, values) }
}

test "a change has any number of values" {
  expect read("a,change,Q2,maize,beans\na,change,Q1,\"1,200\"\na,change,Q2\na,change,Q2,,maize")
    == [
      change(1, 1, ["maize", "beans"]),
      change(2, 0, ["1,200"]),
      change(3, 1, []),
      change(4, 1, ["", "maize"]),
    ]
}

test "an accept names a question, or else a conflict rule's message" {
  (cell, subject) = each(
    ("Q2", Subject.question(1)),
    (`"Too large, surely."`, Subject.conflict("Too large, surely.")),
    (" Spaced out. ", Subject.conflict("Spaced out.")),
    ("Q1", Subject.question(0)),
    ("Q3", Subject.conflict("Q3")),
  )
  expect read("a,accept,{cell},It is")
    == [Call { row: 1, file_name: "a", action: :accept(subject, "It is") }]
}

test "a byte-order mark, spaces, empty rows and empty cells at a row's end are ignored" {
  end = each("\n", "\r\n")
  expect read("\u{feff}\"a\", change\u{a0},\u{200b}Q1 , 5\t,, ,\"\"{end}") == [change(1, 0, ["5"])]
  expect read(each("", "\u{feff}", end, ",, ,{end}\u{2060}{end}")) == []
}

test "rows are numbered as a spreadsheet shows them" {
  expect read("\u{feff}\n,,\r\na,change,Q2,\"one\n\n\"\"two\"\"\"\n\na,change,Q1\n")
    == [change(3, 1, ["one\n\n\"two\""]), change(5, 0, [])]
}

test "the first row with a mistake is named, whatever is wrong with a later one" {
  (bad, mistake) = each(
    (",change,Q1,5", Mistake.no_file_name),
    ("a", Mistake.unknown_action("")),
    ("a,Change,Q1,5", Mistake.unknown_action("Change")),
    ("a;change;Q1;5", Mistake.unknown_action("")),
    ("a,change", Mistake.unknown_question("")),
    ("a,change,Spaced out.,5", Mistake.unknown_question("Spaced out.")),
    ("a,accept,spaced out.,Why", Mistake.unknown_subject("spaced out.")),
    ("a,accept,Q4,Why", Mistake.unknown_subject("Q4")),
    ("a,accept,Q1, ,", Mistake.not_one_reason),
    ("a,accept,Q1,Idle,too", Mistake.not_one_reason),
    ("a,accept,Q1,,Idle", Mistake.not_one_reason),
    ("a,change,Q1,5\u{0}", Mistake.not_text),
    ("\u{0}", Mistake.not_text),
    ("a,change,Q1,5?", Mistake.not_text),
    ("a,change,Q1,\"5\n?\"", Mistake.not_text),
    ("a,change,Q1,3\" pump", Mistake.not_csv(:bare_quote)),
    ("a,change,Q1,\"3\" pump", Mistake.not_csv(:text_after_quote)),
    ("a,change,Q1,5\ra,change,Q1,6", Mistake.not_csv(:bare_cr)),
  )
  for later in ["", "a,change,Q1,5", "a,erase", "\u{0}", "?", "\""] {
    log = "a,change,Q2,\"\u{fffd}\n\"\n\n{bad}\n{later}".bytes.replace("?", [0xff])
    expect read(log) fails BadRow { row: 3, mistake }
  }
}

test "a quote that's never closed is a mistake in the row where it opens" {
  expect read("\na,change,Q1,\"5\na,change,Q1,6\n") fails BadRow {
    row: 2,
    mistake: :not_csv(:unclosed_quote),
  }
}

test "a question is only known by the number that a sheet gives it" {
  cell = each(
    "Q0",
    "Q3",
    "Q-1",
    "Q+1",
    "Q01",
    "Q 1",
    "Q1.0",
    "q1",
    "1",
    "Q",
    "acres",
    "Q{"9".repeat(30)}",
  )
  expect read("a,change,{cell},5") fails BadRow { row: 1, mistake: :unknown_question(cell) }
}
