// How the forms of one farm are compared.
import server/scenarios { CommandResult, run_command, write_file }
import ../helpers { form_of }
import ../main { run_with_calls, save_forms, sheets_for, with_good_form, with_tool }
import ./censuses { crop_census, dry_creek, too_wet }

// In place of workers and a pump, it has a yes or no for forms to disagree on.
const with_owner: Text = crop_census
  .replace(`workers "How many workers?"`, `owned "Do you own the land?"`)
  .replace("whole number ask if acres >= 50", "yes/no")
  .replace(`question pump "Which pump?" text`, "")

test "a farm whose forms disagree is one to call, and its sheet comes first" with scenarios {
  with_tool(() => {
    expect sheets_for(with_owner, [
      "farm=B2|phone=555-0102|acres=30|irrigated=0|owned=yes",
      "farm=A1|phone=555-0101|acres=20|irrigated=0|owned=yes",
      "farm=a1|phone=555-0101|acres=200|irrigated=0|owned=yes",
    ]) == """
      Crop Census
      3 files: 3 checked, 0 set aside.
      2 farms: 1 to call.

      ========================================================================
      Farm A1: 1 point to settle
      This farm has 2 forms. Each was checked by itself.

      [ ] DIFFERENT: the farm's forms disagree.
            Q3 Acres under crops?
              b.form: "20"
              c.form: "200"

      Form: b.form
      Telephone: 555-0101

      ------------------------------------------------------------------------
      Form: c.form
      Telephone: 555-0101

      ========================================================================
      Farm B2: no call needed
      Form: a.form
      Telephone: 555-0102

      """
  })
}

test "forms agree whatever their spelling, order or text" with scenarios {
  with_tool(() => {
    expect sheets_for(with_owner, [
      "farm=A1|phone=555-0101|acres=1,200|irrigated=5|owned=yes|sources=well|sources=canal",
      "farm=A1|phone=555-0199|acres=1200.0|irrigated=05|owned=YES|sources=Canal|sources=well|sources=well",
    ]) == """
      Crop Census
      2 files: 2 checked, 0 set aside.
      1 farm: 0 to call.

      ========================================================================
      Farm A1: no call needed
      This farm has 2 forms. Each was checked by itself.

      Form: a.form
      Telephone: 555-0101

      ------------------------------------------------------------------------
      Form: b.form
      Telephone: 555-0199

      """
  })
}

test "each question that differs gets one point, which quotes every form" with scenarios {
  with_tool(() => {
    expect sheets_for(with_owner, [
      "farm=A1|phone=555-0101|acres=20|irrigated=5|owned=yes|sources=well",
      "farm=A1|phone=555-0101|acres=20|irrigated=5|owned=no|sources=well",
      "farm=A1|phone=555-0101|acres=20|irrigated=5|owned=Yes|sources=well|sources=river",
    ]) == """
      Crop Census
      3 files: 3 checked, 0 set aside.
      1 farm: 1 to call.

      ========================================================================
      Farm A1: 2 points to settle
      This farm has 3 forms. Each was checked by itself.

      [ ] DIFFERENT: the farm's forms disagree.
            Q5 Do you own the land?
              a.form: "yes"
              b.form: "no"
              c.form: "Yes"

      [ ] DIFFERENT: the farm's forms disagree.
            Q6 (Water) Water from where?
              a.form: "well"
              b.form: "well"
              c.form: "well, river"

      Form: a.form
      Telephone: 555-0101

      ------------------------------------------------------------------------
      Form: b.form
      Telephone: 555-0101

      ------------------------------------------------------------------------
      Form: c.form
      Telephone: 555-0101

      """
  })
}

test "a difference lists its answers in the order of their files' names" with scenarios {
  with_good_form(() => {
    for name in ["z", "9", "Z", "10"] {
      write_file("forms/{name}", form_of("id=A|wet=yes|pump=hand"))
    }

    expect run_command("census.rules forms").stdout.contains("""
      [ ] DIFFERENT: the farm's forms disagree.
            Q2 Irrigated?
              10: "yes"
              9: "yes"
              Z: "yes"
              good: "no"
              z: "yes"

      Form: 10
      """)
  })
}

test "blank and unclear answers aren't compared, and keep their own points" with scenarios {
  with_tool(() => {
    expect sheets_for(with_owner, [
      "farm=A1|phone=555-0101|acres=20|irrigated=0|owned=",
      "farm=A1|phone=555-0101|acres=about 30|irrigated=0|owned=yes",
      "farm=A1|phone=555-0101|acres=25|irrigated=0|owned=yes",
    ]) == """
      Crop Census
      3 files: 3 checked, 0 set aside.
      1 farm: 1 to call.

      ========================================================================
      Farm A1: 3 points to settle
      This farm has 3 forms. Each was checked by itself.

      [ ] DIFFERENT: the farm's forms disagree.
            Q3 Acres under crops?
              a.form: "20"
              c.form: "25"

      Form: a.form
      Telephone: 555-0101

      [ ] MISSING: a required question was left blank.
            Q5 Do you own the land?
              Expected: one of yes, no
          Asked of every farm.

      ------------------------------------------------------------------------
      Form: b.form
      Telephone: 555-0101

      [ ] UNCLEAR: the answer can't be read as a number.
            Q3 Acres under crops?
              Answered: "about 30"
              Expected: a number from 0 up
          Asked of every farm.

      ------------------------------------------------------------------------
      Form: c.form
      Telephone: 555-0101

      """
  })
}

test "forms that only differ where they were told to skip get no call" with scenarios {
  with_tool(() => {
    dry = "id=A|acres=10|irrigated=0"
    census = dry_creek.replace("well, river", "well, none, nil")
    sheets = sheets_for(census, ["{dry}|hands=3|source=none", "{dry}|hands=4|source=nil"])
    expect sheets.contains("Farm A: no call needed")
    expect sheets == sheets_for(census, [dry, dry])
  })
}

test "a change can settle a difference, or make one by moving a form" with scenarios {
  with_tool(() => {
    save_forms([
      "farm=A1|phone=555-0101|acres=20|irrigated=0|owned=yes",
      "farm=A1|phone=555-0101|acres=200|irrigated=0|owned=yes",
      "farm=B2|phone=555-0101|acres=30|irrigated=0|owned=yes",
      "farm=B3|phone=555-0101|acres=35|irrigated=0|owned=yes",
    ])
    log = "b.form,change,Q3,20\nd.form,change,Q1,B2\n"
    sheets = """
      Crop Census
      4 files: 4 checked, 0 set aside.
      2 farms: 1 to call.

      ========================================================================
      Farm B2: 1 point to settle
      This farm has 2 forms. Each was checked by itself.

      [ ] DIFFERENT: the farm's forms disagree.
            Q3 Acres under crops?
              c.form: "30"
              d.form: "35"

      Form: c.form
      Telephone: 555-0101

      ------------------------------------------------------------------------
      Form: d.form
      Telephone: 555-0101

      Changed by phone:
            Q1 Farm number
              Was: "B3"
              Now: "B2"

      ========================================================================
      Farm A1: no call needed
      This farm has 2 forms. Each was checked by itself.

      Form: a.form
      Telephone: 555-0101

      ------------------------------------------------------------------------
      Form: b.form
      Telephone: 555-0101

      Changed by phone:
            Q3 Acres under crops?
              Was: "200"
              Now: "20"

      """
    expect run_with_calls(log, with_owner) == CommandResult { stdout: sheets }
  })
}

test "an accept never finds or closes a difference" with scenarios {
  with_tool(() => {
    save_forms([
      "farm=A1|phone=555-0101|acres=20|irrigated=0|owned=yes",
      "farm=A1|phone=555-0101|acres=200|irrigated=0|owned=yes",
    ])
    log = "b.form,accept,Q3,Both are right\n"
    sheets = """
      Crop Census
      2 files: 2 checked, 0 set aside.
      1 farm: 1 to call.

      CALLS NOT USED
        row 1: b.form has no such point

      ========================================================================
      Farm A1: 1 point to settle
      This farm has 2 forms. Each was checked by itself.

      [ ] DIFFERENT: the farm's forms disagree.
            Q3 Acres under crops?
              a.form: "20"
              b.form: "200"

      Form: a.form
      Telephone: 555-0101

      ------------------------------------------------------------------------
      Form: b.form
      Telephone: 555-0101

      """
    expect run_with_calls(log, with_owner)
      == CommandResult { exit_code: 1, stdout: sheets, stderr: "census-check: 1 call not used\n" }
  })
}

test "closing a conflict leaves a difference in the answers that it quotes" with scenarios {
  with_tool(() => {
    rest = "farm=A1|irrigated=15|owned=yes|sources=well"
    save_forms(["acres=10|{rest}", "acres=20|{rest}"])
    run = run_with_calls("a.form,accept,{too_wet},Waters a pasture", with_owner)
    expect run.stdout.lines().filter(line => line.starts_with("Farm ") or line.starts_with("["))
      == [
        "Farm A1: 1 point to settle",
        "[ ] DIFFERENT: the farm's forms disagree.",
        "[x] CONFLICT: More land is irrigated than is cropped.",
      ]
  })
}
