// census-check RULES FORMS [--calls FILE]
//
// Checks each saved form in a folder against a census's rules, and prints the callback sheets.
must only panic explicitly

import cli
import io
import system
import ./calls { Call }
import ./forms
import ./notation
import ./printable { short_line }
import ./questionnaire { Questionnaire }
import ./report { Report }
import ./settling
import ./submission { Cap, Caps, Refusal }

// Prints a callback sheet for each farm in a folder of saved census forms.
data Options {
  rules: cli.File,                  // the questionnaire's rules
  forms: cli.File,                  // the folder of saved forms
  calls: cli.File?,                 // the CSV log of what the calls settled
  max_form_bytes: Cap = 1_000_000,  // set aside a form that's larger
  max_parts: Cap = 1000,            // set aside a form that has more parts
  max_part_bytes: Cap = 100_000,    // set aside a form that has a larger part
}

Options is cli.Cli { rules as "RULES", forms as "FORMS", calls as "--calls FILE" }

const exit_some_left_out: u8 = 1
const exit_could_not_check: u8 = 2
const exit_output_lost: u8 = 3

type Failure { exit_code: u8 = exit_could_not_check, message: Text }

fn read_rules(file: cli.File) -> Questionnaire {
  text = io.read_text(file.path()) catch e { fail Failure { message: e.unquoted() } }
  notation.parse(text) catch e {
    fail Failure { message: "{file}:{e.line}:{e.column}: {e.message}" }
  }
}

fn read_calls(census: Questionnaire, given: cli.File?) -> List<Call> {
  claim if succeeds {
    every call in result { call.fits(census) }
  }

  file = given else return []
  log = io.read(file.path()) catch e { fail Failure { message: e.unquoted() } }
  calls.parse(census, log) catch e {
    fail Failure { message: "{file}: row {e.row}: {short_line(e.mistake.message())}" }
  }
}

fn read_form(folder: io.Folder, name: Str, max_bytes: Cap) -> List<u8> {
  claim if succeeds {
    last io.Folder.read(_, file, _) returned saved and file == name and saved == result
  }

  folder.read(name, max_bytes) catch e {
    fail match e.reason {
      :too_large => Refusal.too_large(max_bytes)
      :is_folder | :link | :not_file => Refusal.not_a_file
      else => Refusal.unreadable(e.reason)
    }
  }
}

fn check_folder(
  census: Questionnaire,
  folder: io.Folder,
  names: [Text],
  caps: Caps,
  log: [Call],
) -> Report {
  proved require census.is_well_formed(), every call in log { call.fits(census) }

  // Every file is checked or set aside, exactly once.
  claim result.files.map(file => file.name) == names

  // What's filed under a name is the result of checking that file, under these rules and caps,
  // and of applying just the rows that name it.
  claim before Report.add_checked(_, rules, name, form) {
    rules == census
      and last read_form(_, file, _) returned saved
      and file == name
      and last forms.check(used, checked, limits) returned found
      and used == census
      and checked == saved
      and limits == caps
      and last settling.settle(applied, before_calls, rows) returned settled
      and applied == census
      and before_calls == found
      and rows == log.filter(call => call.names_only(name, names))
      and settled.form == form
  }

  // A form that has been checked is never set aside instead.
  claim result.files.count(file => file.farm is not none)
    == forms.check.calls.count(call => call.result is not none)

  addressed = calls.address(log, names)
  var report = Report.new()
  for at, name in names {
    invariant report.files.map(file => file.name) == names[..at]
    invariant report.files.count(file => file.farm is not none)
      == forms.check.calls.count(call => call.result is not none)

    rows: [Call] = addressed.by_file.get(name) else []
    form = forms.check(census, read_form(folder, name, caps.form_bytes), caps) catch refusal {
      report.add_set_aside(name, refusal)
      report.add_unused(rows, :set_aside)
      continue
    }

    settled = settling.settle(census, form, rows)
    report.add_checked(census, name, settled.form)
    report.add_unused(settled.unmatched, :no_such_point)
  }

  report.add_unused(addressed.to_no_file, :not_in_folder)
  report.add_unused(addressed.to_several, :several_files)
  report
}

fn run(options: Options) {
  // Unless it stops early or loses its output, it prints the report on the whole folder, and
  // nothing else. It only succeeds if no file was set aside, and every row of the log was used.
  claim if succeeds or fails Failure { exit_code: exit_some_left_out, .. } {
    last read_rules returned census
      and last read_calls(read_with, _) returned log
      and last io.Folder.list_names returned names
      and last check_folder(rules, _, files, caps, rows) returned report
      and rules == census
      and read_with == census
      and rows == log
      and files == names
      and caps == Caps {
        form_bytes: options.max_form_bytes,
        parts: options.max_parts,
        part_bytes: options.max_part_bytes,
      }
      and io.printed() == report.text(census).bytes
      and succeeds
        == (report.unused.is_empty() and every file in report.files { file.farm is not none })
  }

  census = read_rules(options.rules)
  log = read_calls(census, options.calls)
  folder = io.Folder.open_to_read(options.forms.path()) catch e {
    fail Failure { message: e.unquoted() }
  }

  names = folder.list_names() catch e { fail Failure { message: e.unquoted() } }
  caps = Caps {
    form_bytes: options.max_form_bytes,
    parts: options.max_parts,
    part_bytes: options.max_part_bytes,
  }

  report = check_folder(census, folder, names, caps, log)

  io.with_stdout(print => print(report.text(census))) catch e {
    fail Failure {
      exit_code: exit_output_lost,
      message: "the output is incomplete: {e.unquoted()}",
    }
  }

  var left_out = List<Text>()
  set_aside = report.set_aside_count()
  if set_aside > 0 {
    left_out.push("{set_aside.with_noun("file")} set aside, and not checked")
  }

  if not report.unused.is_empty() {
    left_out.push("{report.unused.size.with_noun("call")} not used")
  }

  if not left_out.is_empty() {
    fail Failure { exit_code: exit_some_left_out, message: left_out.join("; ") }
  }
}

fn main() -> u8 {
  options = cli.read<Options>("census-check", reject_repeats: true) catch e { return cli.report(e) }
  run(options) catch failure {
    return io.report(failure.exit_code, "census-check: {system.unquoted_line(failure.message)}")
  }

  0
}
