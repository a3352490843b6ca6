// Which files are set aside, and that the rest are still checked.
import server/scenarios { CommandResult, main_host, run_command, write_file }
import ../helpers { form_of, with_encoding, with_file_name }
import ../main { good_form, save_forms, sheet_of_good_form, with_good_form, with_tool }
import ./censuses { dry_creek, just_acres }

test "bad files are listed, and the rest are still checked" with scenarios {
  with_good_form(() => {
    write_file("forms/big", good_form.replace("diesel", "x".repeat(1_000_000)))
    write_file("forms/cut", good_form[..100])
    write_file("forms/folder/inner", good_form)
    write_file("forms/locked", good_form)
    main_host().edit_disk(disk => disk.denied.push("forms/locked"))
    cover = """
      Test
      5 files: 1 checked, 4 set aside.
      1 farm: 1 to call.

      SET ASIDE, AND NOT CHECKED
        big: oversized: it has more than 1,000,000 bytes
        cut: damaged: it's cut short
        folder: it's a folder, a link or something else that isn't a plain file
        locked: it can't be read: access is denied

      """
    expect run_command("census.rules forms") == CommandResult {
      exit_code: 1,
      stdout: "{cover}\n{sheet_of_good_form}",
      stderr: "census-check: 4 files set aside, and not checked\n",
    }
  })
}

test "a failing disk never hides a file, or has part of one checked" with scenarios {
  with_good_form(() => {
    write_file("forms/other", form_of("id=B|wet=no"))
    run = simulate(only: [:error], () => run_command("census.rules forms"))
    if run.exit_code == 2 {
      expect run.stdout == ""
      return
    }

    // The simulation fails writes to standard output too.
    if run.stderr.contains("the output is incomplete") {
      expect run.exit_code == 3
      return
    }

    sheet_of_other = "{"=".repeat(72)}\nFarm B: no call needed\nForm: other\n"
    var set_aside = 0
    for (name, sheet) in [("good", sheet_of_good_form[..]), ("other", sheet_of_other[..])] {
      is_set_aside = run.stdout.contains("\n  {name}: it can't be read: ")
      expect run.stdout.contains(sheet) != is_set_aside
      if is_set_aside { set_aside += 1 }
    }

    expect run.stdout.lines()[1] == "2 files: {2 - set_aside} checked, {set_aside} set aside."
    expect run.exit_code == if set_aside == 0 { 0 } else { 1 }
  })
}

test "each cap can be set" with scenarios {
  with_good_form(() => {
    expect run_command("census.rules forms --max-form-bytes 99").stdout
      .contains("it has more than 99 bytes")
    expect run_command("census.rules forms --max-parts 2").stdout
      .contains("it has more than 2 parts")
    expect run_command("census.rules forms --max-part-bytes 5").stdout
      .contains("a part has more than 5 bytes")
    expect run_command("census.rules forms --max-parts 3 --max-part-bytes 6").exit_code == 0
    for cap in ["form-bytes", "parts", "part-bytes"] {
      expect run_command("census.rules forms --max-{cap} {Int.max_value()}").exit_code == 0
    }

    expect run_command("census.rules forms --max-parts 0").exit_code == 2
  })
}

test "a form with a wiped stretch is set aside, and its lost answers get no call" with scenarios {
  with_good_form(() => {
    // The stretch runs from one answer to a later one, or from one field's name to a later one's.
    (first, last, filler, reason) = each(
      ("17", "sel", u8(0), "the answer to id isn't UTF-8 text"),
      ("et\"", "mp\"", u8(0xff), "a part's header isn't UTF-8"),
    )
    var saved = copy form_of("id=A17|wet=yes|pump=diesel").bytes
    start = saved.find_bytes(first) else panic("it's in the form")
    end = saved.find_bytes(last) else panic("it's in the form")
    for at in start..end { saved[at] = filler }

    write_file("forms/good", saved)
    expect run_command("census.rules forms").stdout == """
      Test
      1 file: 0 checked, 1 set aside.
      0 farms: 0 to call.

      SET ASIDE, AND NOT CHECKED
        good: damaged: {reason}

      """
  })
}

test "a form that's wiped from inside a field that the rules don't name is set aside"
    with scenarios {
  with_tool(() => {
    write_file("census.rules", dry_creek)
    write_file("forms/a.form", form_of("id=A|saved_by=front{"\u{0}".repeat(62)}|irrigated=0"))
    with_photo = form_of("id=B|photo=GIF89a\u{1}\u{0}\u{1}\u{0};|acres=40|irrigated=0")
    write_file("forms/b.form", with_file_name(with_photo, "photo", "field.gif"))
    write_file("forms/c.form", form_of("id=C|saved_by=front desk|acres=40|irrigated=0"))
    run = run_command("census.rules forms")
    expect run.stdout == """
      Dry Creek
      3 files: 2 checked, 1 set aside.
      2 farms: 0 to call.

      SET ASIDE, AND NOT CHECKED
        a.form: damaged: the answer to saved_by isn't UTF-8 text

      ========================================================================
      Farm B: no call needed
      Form: b.form

      Ignored, since the rules have no such field: photo

      ========================================================================
      Farm C: no call needed
      Form: c.form

      Ignored, since the rules have no such field: saved_by

      """
    expect run.exit_code == 1
  })
}

test "a byte-order mark, empty lines or a folded header don't get a form set aside" with scenarios {
  with_tool(() => {
    write_file("census.rules", dry_creek)
    for (id, start) in [
      ("A", "\u{feff}"),
      ("B", "\r\n\r\n"),
      ("C", "Content-Type: multipart/form-data;\r\n boundary=XyZ\r\n\r\n"),
      ("D", "\u{feff}\nContent-Type: multipart/form-data;\r\n\tboundary=XyZ\r\n\r\n"),
      ("E", "\u{feff}\r\n40\r\n"),
    ] {
      write_file("forms/{id.lower_ascii()}.form", start + form_of("id={id}|acres=40|irrigated=0"))
    }

    run = run_command("census.rules forms")
    expect run.stdout == """
      Dry Creek
      5 files: 4 checked, 1 set aside.
      4 farms: 0 to call.

      SET ASIDE, AND NOT CHECKED
        e.form: it isn't a saved form

      ========================================================================
      Farm A: no call needed
      Form: a.form

      ========================================================================
      Farm B: no call needed
      Form: b.form

      ========================================================================
      Farm C: no call needed
      Form: c.form

      ========================================================================
      Farm D: no call needed
      Form: d.form

      """
    expect run.exit_code == 1
  })
}

const with_remarks: Text = just_acres + ` question note "Remarks" text optional`

test "a form may be as large as the caps on bytes, and no larger" with scenarios {
  with_tool(() => {
    write_file("census.rules", with_remarks)
    at_the_caps = "farm=A|acres=20|note=sixsix"
    save_forms([at_the_caps, "farm=B|acres=200|note=sixsix", "farm=C|acres=1,000.5"])
    size = form_of(at_the_caps).size
    run = run_command("census.rules forms --max-form-bytes {size} --max-part-bytes 6")
    expect run.stdout == """
      C
      3 files: 1 checked, 2 set aside.
      1 farm: 0 to call.

      SET ASIDE, AND NOT CHECKED
        b.form: oversized: it has more than {size} bytes
        c.form: oversized: a part has more than 6 bytes

      ========================================================================
      Farm A: no call needed
      Form: a.form

      """
    expect run.exit_code == 1
  })
}

test "a blank and a field that the rules don't name both count as parts" with scenarios {
  with_tool(() => {
    write_file("census.rules", with_remarks)
    save_forms(["farm=A|acres=20|submit=Send", "farm=B|acres=20|note=|submit=Send"])
    run = run_command("census.rules forms --max-parts 3")
    expect run.stdout == """
      C
      2 files: 1 checked, 1 set aside.
      1 farm: 0 to call.

      SET ASIDE, AND NOT CHECKED
        b.form: oversized: it has more than 3 parts

      ========================================================================
      Farm A: no call needed
      Form: a.form

      Ignored, since the rules have no such field: submit

      """
    expect run.exit_code == 1
  })
}

test "each kind of damage has its reason, and an encoding or a true length is no damage"
    with scenarios {
  with_tool(() => {
    whole = form_of("farm=X|acres=20")
    headers = "POST / HTTP/1.1\r\nContent-Type: multipart/form-data; boundary=XyZ\r\n"
    printable = form_of("farm=Pe=C3=B1a|acres=20")
    write_file("census.rules", with_remarks)
    write_file("forms/a.form", with_encoding(printable, "farm", "quoted-printable"))
    write_file("forms/b.form", with_encoding(form_of("farm=Qg==|acres=20"), "farm", "base64"))
    write_file("forms/c.form", whole.replace(`name="acres"`, `nome="acres"`))
    write_file("forms/d.form", whole + whole)
    write_file("forms/e.form", "{headers}Content-Length: {whole.size + 1}\r\n\r\n{whole}")
    write_file("forms/f.form", "{headers}Content-Length: {whole.size}\r\n\r\n{whole}")
    write_file("forms/g.form", form_of("cows=4"))
    write_file("forms/old/h.form", whole)
    run = run_command("census.rules forms")
    expect run.stdout == """
      C
      8 files: 2 checked, 6 set aside.
      2 farms: 0 to call.

      SET ASIDE, AND NOT CHECKED
        b.form: a part is in a transfer encoding that can't be read
        c.form: damaged: a part has no field name
        d.form: damaged: its boundaries and its parts don't match
        e.form: damaged: it's cut short
        g.form: it has none of this census's questions
        old: it's a folder, a link or something else that isn't a plain file

      ========================================================================
      Farm Peña: no call needed
      Form: a.form

      ========================================================================
      Farm X: no call needed
      Form: f.form

      """
    expect run.exit_code == 1
  })
}
