import ./helpers { form_of }
import ./notation
import ./submission { Caps }

// Checks forms that are named 0, 1, 2 and so on.
fn report_on(pairs_of_forms: [Str]) -> Report {
  census = notation.parse(`census "" question id "" text optional farm id question acres "" number`)
  caps = Caps { form_bytes: 10_000, parts: 20, part_bytes: 100 }
  var report = Report.new()
  for at, pairs in pairs_of_forms {
    report.add_checked(census, "{at}", forms.check(census, form_of(pairs), caps))
  }

  report
}

fn outline(report: Report) -> List<Text> {
  report.text("Title").lines().filter_map(line => {
    if line.starts_with("Farm ") or line.starts_with("Form: ") { some("{line}") } else { none }
  })
}

test "each farm has one sheet, and those to call come first" {
  expect outline(report_on(["id=A acres=1", "id=B", "id=C acres=1", "id=b acres=1"])) == [
    "Farm B: 1 point to settle",
    "Form: 1",
    "Form: 3",
    "Farm A: no call needed",
    "Form: 0",
    "Farm C: no call needed",
    "Form: 2",
  ]
}

test "forms with no id aren't taken for the same farm" {
  expect outline(report_on(["acres=1", "id=0 acres=1"]))
    == ["Farm with no id: no call needed", "Form: 0", "Farm with no id: no call needed", "Form: 1"]
}

test "the cover accounts for every file" {
  expect Report.new().text("Title")
    == "Title\n0 files: 0 checked, 0 set aside.\n0 farms: 0 to call.\n"

  var report = report_on(["id=A acres=1", "id=A", "id=B acres=2"])
  report.add_set_aside("big\nfile", :too_large(2000))
  expect report.cover("Title") == """
    Title
    4 files: 3 checked, 1 set aside.
    2 farms: 1 to call.

    SET ASIDE, AND NOT CHECKED
      big file: oversized: it has more than 2,000 bytes

    """
}
