// A scene runs the real main on a simulated machine. This file has what scenes share, and the
// scenes about the command line and the exit code. Each other subject has a file in scenes/.
import server/scenarios { CommandResult, run_command, start_command, write_file }
import ./helpers { form_of }
import ./scenes/censuses { crop_census, just_acres, wet_or_dry }

// Plays a scene on a machine that has the tool and no files.
pub fn with_tool(scene: fn()) { scenarios.run(main, autostart: false, scene) }

pub const good_form: Text = form_of("id=A|wet=no|pump=diesel")

pub const sheet_of_good_form = """
  ========================================================================
  Farm A: 1 point to settle
  Form: good

  [ ] CONFLICT: an earlier answer rules this one out.
        Q3 Pump?
          Answered: "diesel"
      Ruled out by:
        Q2 Irrigated?
          Answered: "no"

  """

// Plays a scene with `wet_or_dry` as the rules, and `good_form` in the folder.
pub fn with_good_form(scene: fn()) {
  with_tool(() => {
    write_file("census.rules", wet_or_dry)
    write_file("forms/good", good_form)
    scene()
  })
}

// Saves forms such as "id=A|power=5 hp", in files named a.form, b.form and so on.
pub fn save_forms(submissions: [Str]) {
  for at, pairs in submissions {
    write_file("forms/{Char(u8('a' + at))}.form", form_of(pairs))
  }
}

// Returns what's printed for forms that can all be checked.
pub fn sheets_for(census: Str, submissions: [Str]) -> Text {
  write_file("census.rules", census)
  save_forms(submissions)
  run = run_command("census.rules forms")
  expect run.exit_code == 0
  run.stdout
}

// Runs the tool with this log, on the forms that have been saved.
pub fn run_with_calls(log: [u8], census: Str = crop_census) -> CommandResult {
  write_file("census.rules", census)
  write_file("calls.csv", log)
  run_command("census.rules forms --calls calls.csv")
}

pub fn stopped_by(message: Str) -> CommandResult {
  CommandResult { exit_code: 2, stderr: "census-check: {message}\n" }
}

test "a folder of whole forms gives sheets, and exits with 0" with scenarios {
  with_good_form(() => {
    cover = "Test\n1 file: 1 checked, 0 set aside.\n1 farm: 1 to call.\n"
    expect run_command("census.rules forms")
      == CommandResult { stdout: "{cover}\n{sheet_of_good_form}" }
  })
}

test "nothing is checked without good rules and a folder" with scenarios {
  with_good_form(() => {
    write_file("typo", wet_or_dry.replace("if wet", "if wat"))
    expect run_command("typo forms") == stopped_by("typo:4:36: no earlier question is named `wat`")
    expect run_command("absent forms") == stopped_by("absent: no such file or folder")
    expect run_command("census.rules absent") == stopped_by("absent: no such file or folder")
  })
}

test "a reader that goes away ends the tool with 141" with scenarios {
  with_good_form(() => {
    process = start_command("census.rules forms")
    process.close_output()
    expect process.wait_for_exit(1m) == 141
  })
}

test "a second log stops the run, so that the first isn't dropped" with scenarios {
  with_tool(() => {
    write_file("census.rules", just_acres)
    save_forms(["farm=A|acres=20", "farm=B|acres=20"])
    write_file("mon.csv", "a.form,change,Q2,999\n")
    write_file("tue.csv", "b.form,change,Q2,30\n")
    run = run_command("census.rules forms --calls mon.csv --calls tue.csv")
    expect run.exit_code == 2 and run.stdout == ""
    expect run.stderr.contains("--calls was given twice")
  })
}

test "any option that's given twice stops the run, even with the same value" with scenarios {
  with_good_form(() => {
    write_file("1000", "")  // This makes 1000 a good value for every option.
    options = run_command("--help").stdout.lines().filter_map(line => {
      if line.starts_with("  --") { some("{line.trim().cut(' ').0}") } else { none }
    })

    expect options.has("--calls") and options.has("--max-parts")
    for option in options {
      expect run_command("census.rules forms {option} 1000").exit_code == 0
      for first in ["{option} 1000", "{option}=1000"] {
        run = run_command("{first} census.rules forms {option} 1000")
        expect run.exit_code == 2 and run.stdout == ""
        expect run.stderr.contains("{option} was given twice")
      }
    }
  })
}
