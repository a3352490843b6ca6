// Which file a row of the log reaches, and what becomes of a row that can't be used.
import server/scenarios { CommandResult, run_command, write_file }
import ../helpers { form_of }
import ../main { run_with_calls, save_forms, stopped_by, with_tool }
import ../printable
import ./censuses { just_acres }

test "nothing is checked if the log can't be read, or has a mistake" with scenarios {
  with_tool(() => {
    save_forms(["farm=A1|acres=20|irrigated=0|pump=Kestrel"])
    for (rest, message) in [
      ("\na.form,change,Q8,1", "row 3: no question is numbered `Q8`"),
      ("a.form,accept,Q7, ", "row 2: an accept needs exactly one reason"),
      ("absent,accept,Too wet.,Yes", "row 2: no question or conflict rule goes by `Too wet.`"),
      ("a.form,\"set\nto\",Q3", "row 2: expected `change` or `accept`, not `set to`"),
      (" ,change,Q3", "row 2: it has no file name"),
      ("a.form,change,Q3,\"2", "row 2: it isn't CSV: a quote isn't closed"),
      ("a.form,change,Q3,\u{0}", "row 2: it has a zero byte, or isn't UTF-8"),
    ] {
      expect run_with_calls("a.form,change,Q3,25\n{rest}\n") == stopped_by("calls.csv: {message}")
    }

    expect run_command("census.rules forms --calls absent")
      == stopped_by("absent: no such file or folder")
  })
}

test "rows that can't be used are listed in order, and the rest still apply" with scenarios {
  with_tool(() => {
    save_forms(["farm=A1|acres=20|irrigated=0"])
    write_file(
      "forms/b.form",
      form_of("farm=B2|acres=20|irrigated=0").trim_suffix("\r\n--XyZ--\r\n"),
    )
    log = """
      c.form,change,Q3,5

      a.form,accept,Q7,Idle
      b.form,change,Q4,0
      a.form,change,Q7,Kestrel

      """
    sheets = """
      Crop Census
      2 files: 1 checked, 1 set aside.
      1 farm: 1 to call.

      SET ASIDE, AND NOT CHECKED
        b.form: damaged: it's cut short

      CALLS NOT USED
        row 1: c.form isn't in the folder
        row 3: a.form has no such point
        row 4: b.form was set aside

      ========================================================================
      Farm A1: 1 point to settle
      Form: a.form
      Telephone: (blank)

      Changed by phone:
            Q7 (Water) Which pump?
              Was: (blank)
              Now: "Kestrel"

      [ ] CONFLICT: an earlier answer rules this one out.
            Q7 (Water) Which pump?
              Answered: "Kestrel"
          Ruled out by:
            Q4 Acres irrigated?
              Answered: "0"

      """
    expect run_with_calls(log) == CommandResult {
      exit_code: 1,
      stdout: sheets,
      stderr: "census-check: 1 file set aside, and not checked; 3 calls not used\n",
    }
  })
}

test "one unused row is enough to exit with 1, and its file's name can't add lines" with scenarios {
  with_tool(() => {
    save_forms(["farm=A1|acres=20|irrigated=0"])
    name = each("A.form", "./a.form", "../forms/a.form", "a\nform", "a".repeat(255))
    unused = "\nCALLS NOT USED\n  row 1: {name.replace("\n", " ")} isn't in the folder\n"
    sheets = run_with_calls("").stdout.replace("to call.\n", "to call.\n{unused}")
    expect run_with_calls("\"{name}\",change,Q3")
      == CommandResult { exit_code: 1, stdout: sheets, stderr: "census-check: 1 call not used\n" }
  })
}

test "a row that could mean two files changes neither, even if it matches one exactly"
    with scenarios {
  with_tool(() => {
    write_file("forms/ a.form", form_of("farm=A1|acres="))
    write_file("forms/a.form", form_of("farm=B|acres=20"))
    write_file("forms/c.form", form_of("farm=C|acres="))
    log = "\" a.form\",change,Q2,999\na.form,change,Q2,30\nc.form,change,Q2,7\n"
    run = run_with_calls(log, just_acres)
    expect run.stdout == """
      C
      3 files: 3 checked, 0 set aside.
      3 farms: 1 to call.

      CALLS NOT USED
        row 1: a.form could mean more than one file
        row 2: a.form could mean more than one file

      ========================================================================
      Farm A1: 1 point to settle
      Form:  a.form

      [ ] MISSING: a required question was left blank.
            Q2 Acres?
              Expected: a number from 0 up
          Asked of every farm.

      ========================================================================
      Farm B: no call needed
      Form: a.form

      ========================================================================
      Farm C: no call needed
      Form: c.form

      Changed by phone:
            Q2 Acres?
              Was: (blank)
              Now: "7"

      """
    expect run.exit_code == 1
  })
}

test "a row reaches a name with spaces at its ends, unless a set-aside file matches too"
    with scenarios {
  with_tool(() => {
    write_file("forms/ a.form", form_of("farm=A|acres="))
    write_file("forms/b.form ", form_of("farm=B|acres="))
    write_file("forms/c.form", form_of("farm=C|acres=5"))
    write_file("forms/c.form ", form_of("farm=X").trim_suffix("\r\n--XyZ--\r\n"))
    log = "\" a.form\",change,Q2,999\nb.form,accept,Q2,Declined\nc.form,change,Q2,6\n"
    run = run_with_calls(log, just_acres)
    expect run.stdout == """
      C
      4 files: 3 checked, 1 set aside.
      3 farms: 0 to call.

      SET ASIDE, AND NOT CHECKED
        c.form : damaged: it's cut short

      CALLS NOT USED
        row 3: c.form could mean more than one file

      ========================================================================
      Farm A: no call needed
      Form:  a.form

      Changed by phone:
            Q2 Acres?
              Was: (blank)
              Now: "999"

      ========================================================================
      Farm B: no call needed
      Form: b.form\u{20}

      [x] MISSING: a required question was left blank.
            Q2 Acres?
              Expected: a number from 0 up
          Asked of every farm.
          Accepted: "Declined"

      ========================================================================
      Farm C: no call needed
      Form: c.form

      """
    expect run.exit_code == 1
  })
}

// Ways to write a file's name. `bare` is what's left without the spaces at its ends.
table Name  | written: Str      | bare: Str {
  plain     | "a.form"          | "a.form"
  before    | " a.form"         | "a.form"
  after     | "a.form\u{a0} "   | "a.form"
  invisible | "\u{200b}a.form"  | "a.form"
  capital   | "A.form"          | "A.form"
  inside    | "a .form"         | "a .form"
  other     | "b.form"          | "b.form"
  around    | " b.form\u{feff}" | "b.form"
}

type Entry = whole | cut | folder
type Entries = List<(Name, Entry)> where it.size <= 5
type Cells = List<Name> where it.size <= 6

test "a row changes the one file that it names, or else is listed" (entries: Entries, cells: Cells)
    with scenarios {
  with_tool(() => {
    files = Map.of_pairs(entries)
    write_file("forms/stranger", form_of("farm=stranger|acres=0"))
    for name, entry in files {
      form = form_of("farm={name.name}|acres=0")
      path = "forms/{name.written}" + if entry == :folder { "/inner" } else { "" }
      write_file(path, if entry == :cut { form[..100] } else { form[..] })
    }

    var log = "", unused = List<Text>(), changed = Map<Text, Int>()
    for at, cell in cells {
      log.add("\"{cell.written}\",change,Q2,{at + 1}\n")
      row = "  row {at + 1}: {cell.bare}"
      match files.keys().filter(name => name.bare == cell.bare) {
        [] => unused.push("{row} isn't in the folder")
        [name] if files[name] == :whole => changed[name.name] = at + 1
        [_] => unused.push("{row} was set aside")
        else => unused.push("{row} could mean more than one file")
      }
    }

    run = run_with_calls(log, just_acres)
    listed = run.stdout.lines().filter(line => line.starts_with("  row "))
    expect listed.map(line => copy line) == unused
    is_all_used = unused.is_empty() and files.all((_, entry) => entry == :whole)
    expect run.exit_code == if is_all_used { 0 } else { 1 }

    expect run.stdout.count("Changed by phone:") == changed.size
    for name, entry in files {
      change = changed.get(name.name).map(acres => {
        "\nChanged by phone:\n      Q2 Acres?\n        Was: \"0\"\n        Now: \"{acres}\"\n"
      })

      form = "Farm {name.name}: no call needed\nForm: {printable.one_line(name.written)}\n"
      expect run.stdout.contains(form + (change else "")) == (entry == :whole)
    }
  })
}
