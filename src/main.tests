// A scene runs the real main on a simulated machine. This file has what scenes share, and the
// scenes about the command line and the exit code. Each other subject has a file in scenes/.
import server/scenarios { CommandResult, run_command, start_command, write_file }
import ./helpers { checked, form_of }
import ./scenes/censuses { crop_census, just_acres, too_wet, wet_or_dry }

// Plays a scene on a machine that has the tool and no files.
pub fn with_tool(scene: fn()) { scenarios.run(main, autostart: false, scene) }

pub const good_form: Text = form_of("id=A|wet=no|pump=diesel")

pub const sheet_of_good_form = """
  ========================================================================
  Farm A: 1 point to settle
  Form: good

  [ ] CONFLICT: an earlier answer rules this one out.
        Q3 Pump?
          Answered: "diesel"
      Ruled out by:
        Q2 Irrigated?
          Answered: "no"

  """

// Plays a scene with `wet_or_dry` as the rules, and `good_form` in the folder.
pub fn with_good_form(scene: fn()) {
  with_tool(() => {
    write_file("census.rules", wet_or_dry)
    write_file("forms/good", good_form)
    scene()
  })
}

// Saves forms such as "id=A|power=5 hp", in files named a.form, b.form and so on.
pub fn save_forms(submissions: [Str]) {
  for at, pairs in submissions {
    write_file("forms/{Char(u8('a' + at))}.form", form_of(pairs))
  }
}

// Returns what's printed for forms that can all be checked.
pub fn sheets_for(census: Str, submissions: [Str]) -> Text {
  write_file("census.rules", census)
  save_forms(submissions)
  run = run_command("census.rules forms")
  expect run.exit_code == 0
  run.stdout
}

// Runs the tool with this log, on the forms that have been saved.
pub fn run_with_calls(log: [u8], census: Str = crop_census) -> CommandResult {
  write_file("census.rules", census)
  write_file("calls.csv", log)
  run_command("census.rules forms --calls calls.csv")
}

pub fn stopped_by(message: Str) -> CommandResult {
  CommandResult { exit_code: 2, stderr: "census-check: {message}\n" }
}

test "a folder of whole forms gives sheets, and exits with 0" with scenarios {
  with_good_form(() => {
    cover = "Test\n1 file: 1 checked, 0 set aside.\n1 farm: 1 to call.\n"
    expect run_command("census.rules forms")
      == CommandResult { stdout: "{cover}\n{sheet_of_good_form}" }
  })
}

test "nothing is checked without good rules and a folder" with scenarios {
  with_good_form(() => {
    write_file("typo", wet_or_dry.replace("if wet", "if wat"))
    expect run_command("typo forms") == stopped_by("typo:4:36: no earlier question is named `wat`")
    expect run_command("absent forms") == stopped_by("absent: no such file or folder")
    expect run_command("census.rules absent") == stopped_by("absent: no such file or folder")
  })
}

test "a reader that goes away ends the tool with 141" with scenarios {
  with_good_form(() => {
    process = start_command("census.rules forms")
    process.close_output()
    expect process.wait_for_exit(1m) == 141
  })
}

test "rows that can't be used are listed in order, and the rest still apply" with scenarios {
  with_tool(() => {
    save_forms(["farm=A1|acres=20|irrigated=0"])
    write_file(
      "forms/b.form",
      form_of("farm=B2|acres=20|irrigated=0").trim_suffix("\r\n--XyZ--\r\n"),
    )
    log = """
      c.form,change,Q3,5

      a.form,accept,Q7,Idle
      b.form,change,Q4,0
      a.form,change,Q7,Kestrel

      """
    sheets = """
      Crop Census
      2 files: 1 checked, 1 set aside.
      1 farm: 1 to call.

      SET ASIDE, AND NOT CHECKED
        b.form: damaged: it's cut short

      CALLS NOT USED
        row 1: c.form isn't in the folder
        row 3: a.form has no such point
        row 4: b.form was set aside

      ========================================================================
      Farm A1: 1 point to settle
      Form: a.form
      Telephone: (blank)

      Changed by phone:
            Q7 (Water) Which pump?
              Was: (blank)
              Now: "Kestrel"

      [ ] CONFLICT: an earlier answer rules this one out.
            Q7 (Water) Which pump?
              Answered: "Kestrel"
          Ruled out by:
            Q4 Acres irrigated?
              Answered: "0"

      """
    expect run_with_calls(log) == CommandResult {
      exit_code: 1,
      stdout: sheets,
      stderr: "census-check: 1 file set aside, and not checked; 3 calls not used\n",
    }
  })
}

test "one unused row is enough to exit with 1, and its file's name can't add lines" with scenarios {
  with_tool(() => {
    save_forms(["farm=A1|acres=20|irrigated=0"])
    name = each("A.form", "./a.form", "../forms/a.form", "a\nform", "a".repeat(255))
    unused = "\nCALLS NOT USED\n  row 1: {name.replace("\n", " ")} isn't in the folder\n"
    sheets = run_with_calls("").stdout.replace("to call.\n", "to call.\n{unused}")
    expect run_with_calls("\"{name}\",change,Q3")
      == CommandResult { exit_code: 1, stdout: sheets, stderr: "census-check: 1 call not used\n" }
  })
}

test "nothing is checked if the log can't be read, or has a mistake" with scenarios {
  with_tool(() => {
    save_forms(["farm=A1|acres=20|irrigated=0|pump=Kestrel"])
    for (rest, message) in [
      ("\na.form,change,Q8,1", "row 3: no question is numbered `Q8`"),
      ("a.form,accept,Q7, ", "row 2: an accept needs exactly one reason"),
      ("absent,accept,Too wet.,Yes", "row 2: no question or conflict rule goes by `Too wet.`"),
      ("a.form,\"set\nto\",Q3", "row 2: expected `change` or `accept`, not `set to`"),
      (" ,change,Q3", "row 2: it has no file name"),
      ("a.form,change,Q3,\"2", "row 2: it isn't CSV: a quote isn't closed"),
      ("a.form,change,Q3,\u{0}", "row 2: it has a zero byte, or isn't UTF-8"),
    ] {
      expect run_with_calls("a.form,change,Q3,25\n{rest}\n") == stopped_by("calls.csv: {message}")
    }

    expect run_command("census.rules forms --calls absent")
      == stopped_by("absent: no such file or folder")
  })
}

// The questions of `crop_census` that a generated log asks about, each with a few values.
table Asked | number: Int | wording: Str          | values: Str {
  acres     | 3           | "Acres under crops?"  | "|10|60|lots"
  irrigated | 4           | "Acres irrigated?"    | "|0|20|20.0"
  workers   | 5           | "How many workers?"   | "|3|few|many"
  pump      | 7           | "(Water) Which pump?" | "|none|Heron|heron"
}

type Pick = Int where 0 <= it < 4
type Picks = [Pick; 4]  // a value for each of Asked
type Row = change(Asked, Pick) | accept(Asked) | accept_rule
type Named = a | b | cut | absent
type Rows = List<(Named, Row)> where it.size <= 16

fn Asked.value(self, pick: Pick) -> Str { @values.split('|').list()[pick] }

fn pairs_picked(id: Str, picks: Picks) -> Text {
  fields = Asked.all.map(asked => "{asked.name}={asked.value(picks[Int(asked)])}")
  fields.join("|") + "|farm={id}|sources=well"
}

// Returns the points and the notes that a farmer who had written these answers would get.
fn by_post(picks: Picks) -> (List<Text>, Text) {
  census = notation.parse(crop_census)
  text = sheet.write(census, "", checked(census, pairs_picked("A", picks)))
  (points, note) = text.cut_text("\nNot checked")
  (
    points.split_text("\n[ ] ").map(point => "{point}")[1..],
    note.map(rest => "\nNot checked{rest}") else "",
  )
}

// What a clerk would make of one form's rows, by keeping a copy of each point that's accepted.
// Returns the farm's sheet, and the numbers of the rows that found no point.
fn by_phone(named: Named, saved: Picks, rows: Rows) -> (Text, List<Int>) {
  var picks = saved, changed = Set<Asked>(), accepted = Map<Text, Int>(), unmatched = List<Int>()
  for at, (whose, row) in rows {
    if whose != named { continue }
    if row is :change(asked, pick) {
      picks[Int(asked)] = pick
      _ = changed.add(asked)
      continue
    }

    found = by_post(picks).0.first_where(point => {
      if point.contains(too_wet) { return row == :accept_rule }
      row is :accept(asked) and point.lines()[1].starts_with("      Q{asked.number} ")
    })

    if found is some(point) { accepted[point] = at + 1 } else { unmatched.push(at + 1) }
  }

  var text = "", open = 0
  for asked in Asked.all {
    is_skipped = asked == :workers and Asked.acres.value(picks[0]) == "10"
    if is_skipped or not changed.has(asked) { continue }

    if text.is_empty() { text.add("\nChanged by phone:\n") }
    text.add("      Q{asked.number} {asked.wording}\n")
    for (label, all) in [("Was", saved), ("Now", picks)] {
      value = asked.value(all[Int(asked)])
      text.add("        {label}: {if value == "" { "(blank)" } else { "\"{value}\"" }}\n")
    }
  }

  (points, note) = by_post(picks)
  for point in points {
    if accepted.get(point) is some(number) {
      text.add("\n[x] {point}    Accepted: \"Call {number}\"\n")
    } else {
      text.add("\n[ ] {point}")
      open += 1
    }
  }

  status = if open == 0 { "no call needed" } else { "{open.with_noun("point")} to settle" }
  top = "\n{"=".repeat(72)}\nFarm {named.name}: {status}\nForm: {named.name}\nTelephone: (blank)\n"
  (top + text + note, unmatched)
}

fn expect_as_by_hand(a: Picks, b: Picks, rows: Rows) {
  (sheet_of_a, unmatched_in_a) = by_phone(:a, a, rows)
  (sheet_of_b, unmatched_in_b) = by_phone(:b, b, rows)
  var log = "", unused = ""
  for at, (named, row) in rows {
    log.add(match row {
      :change(asked, pick) => "{named.name},change,Q{asked.number},{asked.value(pick)}\n"
      :accept(asked) => "{named.name},accept,Q{asked.number},Call {at + 1}\n"
      :accept_rule => "{named.name},accept,{too_wet},Call {at + 1}\n"
    })

    if named == :cut { unused.add("  row {at + 1}: cut was set aside\n") }
    if named == :absent { unused.add("  row {at + 1}: absent isn't in the folder\n") }
    if (unmatched_in_a + unmatched_in_b).has(at + 1) {
      unused.add("  row {at + 1}: {named.name} has no such point\n")
    }
  }

  farms = [sheet_of_a, sheet_of_b].sorted_by(text => text.contains("no call needed"))
  to_call = farms.count(text => text.contains(" to settle"))
  sheets = "Crop Census\n3 files: 2 checked, 1 set aside.\n2 farms: {to_call} to call.\n"
    + "\nSET ASIDE, AND NOT CHECKED\n  cut: damaged: it's cut short\n"
    + (if unused.is_empty() { "" } else { "\nCALLS NOT USED\n{unused}" })
    + farms.join("")

  write_file("forms/a", form_of(pairs_picked("a", a)))
  write_file("forms/b", form_of(pairs_picked("b", b)))
  write_file("forms/cut", form_of(pairs_picked("a", a))[..100])
  expect run_with_calls(log).stdout == sheets
}

test "any log gives what a clerk would work out by hand" (a: Picks, b: Picks, rows: Rows)
    with scenarios {
  with_tool(() => expect_as_by_hand(a, b, rows))
}

// Generated logs seldom change what an accepted point quotes, so this tries each way to.
test "any change or two after every point is accepted gives what a clerk would work out by hand"
    with scenarios {
  saved: Picks = each([1, 2, 0, 0], [2, 1, 2, 2], [3, 0, 2, 2])
  asked = each(Asked.all)
  accepts = Asked.all.map(other => (Named.a, Row.accept(other))) + [(Named.a, Row.accept_rule)]
  with_tool(() => {
    for first in 0..4 {
      for second in 0..4 {
        changes = [first, second].map(pick => (Named.a, Row.change(asked, pick)))
        expect_as_by_hand(saved, saved, accepts + changes[..1] + accepts + changes[1..])
      }
    }
  })
}

test "a second log stops the run, so that the first isn't dropped" with scenarios {
  with_tool(() => {
    write_file("census.rules", just_acres)
    save_forms(["farm=A|acres=20", "farm=B|acres=20"])
    write_file("mon.csv", "a.form,change,Q2,999\n")
    write_file("tue.csv", "b.form,change,Q2,30\n")
    run = run_command("census.rules forms --calls mon.csv --calls tue.csv")
    expect run.exit_code == 2 and run.stdout == ""
    expect run.stderr.contains("--calls was given twice")
  })
}

test "any option that's given twice stops the run, even with the same value" with scenarios {
  with_good_form(() => {
    write_file("1000", "")  // This makes 1000 a good value for every option.
    options = run_command("--help").stdout.lines().filter_map(line => {
      if line.starts_with("  --") { some("{line.trim().cut(' ').0}") } else { none }
    })

    expect options.has("--calls") and options.has("--max-parts")
    for option in options {
      expect run_command("census.rules forms {option} 1000").exit_code == 0
      for first in ["{option} 1000", "{option}=1000"] {
        run = run_command("{first} census.rules forms {option} 1000")
        expect run.exit_code == 2 and run.stdout == ""
        expect run.stderr.contains("{option} was given twice")
      }
    }
  })
}

test "a row that could mean two files changes neither, even if it matches one exactly"
    with scenarios {
  with_tool(() => {
    write_file("forms/ a.form", form_of("farm=A1|acres="))
    write_file("forms/a.form", form_of("farm=B|acres=20"))
    write_file("forms/c.form", form_of("farm=C|acres="))
    log = "\" a.form\",change,Q2,999\na.form,change,Q2,30\nc.form,change,Q2,7\n"
    run = run_with_calls(log, just_acres)
    expect run.stdout == """
      C
      3 files: 3 checked, 0 set aside.
      3 farms: 1 to call.

      CALLS NOT USED
        row 1: a.form could mean more than one file
        row 2: a.form could mean more than one file

      ========================================================================
      Farm A1: 1 point to settle
      Form:  a.form

      [ ] MISSING: a required question was left blank.
            Q2 Acres?
              Expected: a number from 0 up
          Asked of every farm.

      ========================================================================
      Farm B: no call needed
      Form: a.form

      ========================================================================
      Farm C: no call needed
      Form: c.form

      Changed by phone:
            Q2 Acres?
              Was: (blank)
              Now: "7"

      """
    expect run.exit_code == 1
  })
}

test "a row reaches a name with spaces at its ends, unless a set-aside file matches too"
    with scenarios {
  with_tool(() => {
    write_file("forms/ a.form", form_of("farm=A|acres="))
    write_file("forms/b.form ", form_of("farm=B|acres="))
    write_file("forms/c.form", form_of("farm=C|acres=5"))
    write_file("forms/c.form ", form_of("farm=X").trim_suffix("\r\n--XyZ--\r\n"))
    log = "\" a.form\",change,Q2,999\nb.form,accept,Q2,Declined\nc.form,change,Q2,6\n"
    run = run_with_calls(log, just_acres)
    expect run.stdout == """
      C
      4 files: 3 checked, 1 set aside.
      3 farms: 0 to call.

      SET ASIDE, AND NOT CHECKED
        c.form : damaged: it's cut short

      CALLS NOT USED
        row 3: c.form could mean more than one file

      ========================================================================
      Farm A: no call needed
      Form:  a.form

      Changed by phone:
            Q2 Acres?
              Was: (blank)
              Now: "999"

      ========================================================================
      Farm B: no call needed
      Form: b.form\u{20}

      [x] MISSING: a required question was left blank.
            Q2 Acres?
              Expected: a number from 0 up
          Asked of every farm.
          Accepted: "Declined"

      ========================================================================
      Farm C: no call needed
      Form: c.form

      """
    expect run.exit_code == 1
  })
}

// Ways to write a file's name. `bare` is what's left without the spaces at its ends.
table Name  | written: Str      | bare: Str {
  plain     | "a.form"          | "a.form"
  before    | " a.form"         | "a.form"
  after     | "a.form\u{a0} "   | "a.form"
  invisible | "\u{200b}a.form"  | "a.form"
  capital   | "A.form"          | "A.form"
  inside    | "a .form"         | "a .form"
  other     | "b.form"          | "b.form"
  around    | " b.form\u{feff}" | "b.form"
}

type Entry = whole | cut | folder
type Entries = List<(Name, Entry)> where it.size <= 5
type Cells = List<Name> where it.size <= 6

test "a row changes the one file that it names, or else is listed" (entries: Entries, cells: Cells)
    with scenarios {
  with_tool(() => {
    files = Map.of_pairs(entries)
    write_file("forms/stranger", form_of("farm=stranger|acres=0"))
    for name, entry in files {
      form = form_of("farm={name.name}|acres=0")
      path = "forms/{name.written}" + if entry == :folder { "/inner" } else { "" }
      write_file(path, if entry == :cut { form[..100] } else { form[..] })
    }

    var log = "", unused = List<Text>(), changed = Map<Text, Int>()
    for at, cell in cells {
      log.add("\"{cell.written}\",change,Q2,{at + 1}\n")
      row = "  row {at + 1}: {cell.bare}"
      match files.keys().filter(name => name.bare == cell.bare) {
        [] => unused.push("{row} isn't in the folder")
        [name] if files[name] == :whole => changed[name.name] = at + 1
        [_] => unused.push("{row} was set aside")
        else => unused.push("{row} could mean more than one file")
      }
    }

    run = run_with_calls(log, just_acres)
    listed = run.stdout.lines().filter(line => line.starts_with("  row "))
    expect listed.map(line => copy line) == unused
    is_all_used = unused.is_empty() and files.all((_, entry) => entry == :whole)
    expect run.exit_code == if is_all_used { 0 } else { 1 }

    expect run.stdout.count("Changed by phone:") == changed.size
    for name, entry in files {
      change = changed.get(name.name).map(acres => {
        "\nChanged by phone:\n      Q2 Acres?\n        Was: \"0\"\n        Now: \"{acres}\"\n"
      })

      form = "Farm {name.name}: no call needed\nForm: {sheet.on_one_line(name.written)}\n"
      expect run.stdout.contains(form + (change else "")) == (entry == :whole)
    }
  })
}
