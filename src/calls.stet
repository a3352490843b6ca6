// Reads the log of what the clerks' calls settled, which README.md describes.
import csv
import ./answers
import ./questionnaire { Questionnaire }

// One row of the log. Rows are numbered from 1, as a spreadsheet shows them.
pub data Call { row: Size, file_name: Text, action: Action }

// A question is named by its position in the questionnaire.
pub type Action =
  | change(question: Size, values: List<Text>)
  | accept(subject: Subject, reason: Text)

pub type Subject = question(Size) | conflict(message: Text)

// The question that it changes is in the census.
pub spec fn Call.fits(self, census: Questionnaire) -> Bool {
  if @action is :change(at, _) { at < census.questions.size }
}

// Of all the files in the folder, this one and no other has the name in the row's cell.
pub spec fn Call.names_only(self, file: Text, folder: [Text]) -> Bool {
  @files_named(folder) == [file]
}

spec fn Call.files_named(self, folder: [Text]) -> List<Text> {
  folder.filter(name => answers.trim(name) == @file_name)
}

// The rows of a log, sorted by which files they name.
pub data Addressed {
  by_file: Map<Text, List<Call>> = Map(),
  to_no_file: List<Call> = [],
  to_several: List<Call> = [],
}

// A file has the rows that name only it, in order, and each other row is kept with its reason.
pub spec fn Addressed.is_from(self, log: [Call], folder: [Text]) -> Bool {
  (every file in folder {
    (@by_file.get(file) else []) == log.filter(call => call.names_only(file, folder))
  })
    and @to_no_file == log.filter(call => call.files_named(folder).is_empty())
    and @to_several == log.filter(call => call.files_named(folder).size > 1)
}

// A cell has been trimmed, so it can't tell apart names that only differ in the spaces at their
// ends.
pub fn address(log: [Call], folder: [Text]) -> Addressed {
  claim result.is_from(log, folder)

  files_by_cell = folder.group_by(name => copy answers.trim(name))
  var addressed = Addressed {}
  for done, call in log {
    invariant addressed.is_from(log[..done], folder)

    files: [Text] = files_by_cell.get(call.file_name) else []
    prove files == call.files_named(folder)
    match files {
      [] => addressed.to_no_file.push(call)
      [file] => addressed.by_file.get_or_insert(file, []).push(call)
      else => addressed.to_several.push(call)
    }
  }

  addressed
}

pub data BadRow { row: Size, mistake: Mistake }

pub type Mistake =
  | not_text
  | not_csv(csv.ErrorKind)
  | no_file_name
  | unknown_action(Text)
  | unknown_question(Text)
  | unknown_subject(Text)
  | not_one_reason

pub fn Mistake.message(self) -> Text {
  match self {
    :not_text => "it has a zero byte, or isn't UTF-8"
    :not_csv(kind) => "it isn't CSV: {kind.message()}"
    :no_file_name => "it has no file name"
    :unknown_action(cell) => "expected `change` or `accept`, not `{cell}`"
    :unknown_question(cell) => "no question is numbered `{cell}`"
    :unknown_subject(cell) => "no question or conflict rule goes by `{cell}`"
    :not_one_reason => "an accept needs exactly one reason"
  }
}

// Returns the rows that aren't empty, in order. Fails with the first row that has a mistake.
pub fn parse(census: Questionnaire, log: [u8]) -> List<Call> {
  claim if succeeds {
    every call in result { call.fits(census) }
  }

  text = as_text(log)
  var reader = csv.reader_with_blank_lines(text.trim_prefix("\u{feff}"), ',')
  var calls = List<Call>(), row: Size = 1
  while reader.next() catch e { fail BadRow { row, mistake: :not_csv(e.kind) } } {
    cells = trimmed(reader.row)
    if not cells.is_empty() {
      calls.push(call_in(census, row, cells) catch mistake { fail BadRow { row, mistake } })
    }

    row += 1
  }

  calls
}

// A zero byte marks where the log stops being UTF-8, so that the error can name that row, or an
// earlier one that has some other mistake.
fn as_text(log: [u8]) -> Text {
  at = log.find_invalid_utf8() else return log.utf8_lossy()
  concat([log[..at], "\u{0}", log[at..]]).utf8_lossy()
}

// Trims each cell, and drops the empty ones at the end.
fn trimmed(row: [Text]) -> List<Text> {
  last = row.find_last_where(cell => not answers.trim(cell).is_empty()) else return []
  row[..last + 1].map(cell => "{answers.trim(cell)}")
}

fn call_in(census: Questionnaire, row: Size, cells: [Text]) -> Call {
  if cells.any(cell => cell.has(0)) { fail Mistake.not_text }
  [file_name, ..] = cells else fail Mistake.no_file_name
  if file_name.is_empty() { fail Mistake.no_file_name }

  verb: Str = cells.get(1) else ""
  target: Str = cells.get(2) else ""
  rest = cells[min(3, cells.size)..]
  action: Action = match verb {
    "change" => {
      at = question_numbered(census, target) else fail Mistake.unknown_question(target)
      :change(at, rest)
    }
    "accept" => {
      subject = subject_named(census, target) else fail Mistake.unknown_subject(target)
      [reason] = rest else fail Mistake.not_one_reason
      :accept(subject, reason)
    }
    else => fail Mistake.unknown_action(verb)
  }

  Call { row, file_name, action }
}

// Returns the position of the question that a sheet numbers in just this way, such as Q7.
fn question_numbered(census: Questionnaire, cell: Str) -> Size? {
  number = try (try cell.strip_prefix("Q")).to_int()
  if 1 <= number <= census.questions.size and cell == "Q{number}" { number - 1 } else { none }
}

fn subject_named(census: Questionnaire, cell: Str) -> Subject? {
  if question_numbered(census, cell) is some(at) { return :question(at) }

  is_message = census.conflicts.any(conflict => answers.trim(conflict.message) == cell)
  if is_message { :conflict(cell) } else { none }
}
