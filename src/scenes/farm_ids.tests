// Which farm a form belongs to.
import server/scenarios
import ../main { run_with_calls, save_forms, sheets_for, with_tool }
import ./censuses { dry_creek, just_acres, registered_only }

test "a form whose required id names no farm gets a call" with scenarios {
  with_tool(() => {
    expect sheets_for(dry_creek, [
      "id=n/a|acres=40|irrigated=0",
      "id=—|acres=40|irrigated=0",
      "id=C|acres=40|irrigated=5|source=well|pump=none|power=1",
    ]) == """
      Dry Creek
      3 files: 3 checked, 0 set aside.
      3 farms: 2 to call.

      ========================================================================
      Farm with no id: 1 point to settle
      Form: a.form

      [ ] UNCLEAR: the answer doesn't name a farm.
            Q1 Farm number
              Answered: "n/a"
              Expected: text
          Asked of every farm.

      ========================================================================
      Farm with no id: 1 point to settle
      Form: b.form

      [ ] UNCLEAR: the answer doesn't name a farm.
            Q1 Farm number
              Answered: "—"
              Expected: text
          Asked of every farm.

      ========================================================================
      Farm C: no call needed
      Form: c.form

      """
  })
}

test "a form whose required id is the number 0 gets a call" with scenarios {
  with_tool(() => {
    census = """
      census "Crop Census"
      question farm "Farm number" whole number farm id
      question acres "Acres under crops?" number
      """
    expect sheets_for(census, ["farm=0|acres=20", "farm=7|acres=20"]) == """
      Crop Census
      2 files: 2 checked, 0 set aside.
      2 farms: 1 to call.

      ========================================================================
      Farm with no id: 1 point to settle
      Form: a.form

      [ ] UNCLEAR: the answer doesn't name a farm.
            Q1 Farm number
              Answered: "0"
              Expected: a whole number from 0 up
          Asked of every farm.

      ========================================================================
      Farm 7: no call needed
      Form: b.form

      """
  })
}

test "a word for none is a good answer to an optional id" with scenarios {
  with_tool(() => {
    census = dry_creek.replace("farm id", "farm id optional")
    expect sheets_for(census, ["id=n/a|acres=40|irrigated=0"]) == """
      Dry Creek
      1 file: 1 checked, 0 set aside.
      1 farm: 0 to call.

      ========================================================================
      Farm with no id: no call needed
      Form: a.form

      """
  })
}

test "an id's options name one farm in any case or order, and however often" with scenarios {
  with_tool(() => {
    census = just_acres.replace(`"Farm number" text`, `"Plots" any of north, south`)
    expect sheets_for(census, [
      "farm=south|farm=north|acres=20",
      "farm=north|farm=south|acres=200",
      "farm=North|farm=SOUTH|farm=north|acres=20",
      "farm=north|acres=5",
    ]) == """
      C
      4 files: 4 checked, 0 set aside.
      2 farms: 1 to call.

      ========================================================================
      Farm south, north: 1 point to settle
      This farm has 3 forms. Each was checked by itself.

      [ ] DIFFERENT: the farm's forms disagree.
            Q2 Acres?
              a.form: "20"
              b.form: "200"
              c.form: "20"

      Form: a.form

      ------------------------------------------------------------------------
      Form: b.form

      ------------------------------------------------------------------------
      Form: c.form

      ========================================================================
      Farm north: no call needed
      Form: d.form

      """
  })
}

test "an id or a contact that the farmer was told to skip isn't used" with scenarios {
  with_tool(() => {
    census = """
      census "Test"
      question listed "On the register?" yes/no
      question id "Register number" text farm id ask if listed is yes
      question agent "Agent's phone" text contact ask if listed is yes
      """
    expect sheets_for(census, ["listed=no|id=skip|agent=555", "listed=no|id=skip"]) == """
      Test
      2 files: 2 checked, 0 set aside.
      2 farms: 0 to call.

      ========================================================================
      Farm with no id: no call needed
      Form: a.form

      ========================================================================
      Farm with no id: no call needed
      Form: b.form

      """
  })
}

test "an id of unknown route joins no forms, until a change puts it on the route" with scenarios {
  with_tool(() => {
    save_forms([
      "farm=skip|acres=20",
      "farm=skip|acres=200",
      "registered=yes|farm=F1|acres=30",
      "farm=F1|acres=40",
      "farm=f1|acres=50",
    ])
    run = run_with_calls("e.form,change,Q1,yes\n", registered_only)
    expect run.stdout == """
      C
      5 files: 5 checked, 0 set aside.
      4 farms: 1 to call.

      ========================================================================
      Farm F1: 1 point to settle
      This farm has 2 forms. Each was checked by itself.

      [ ] DIFFERENT: the farm's forms disagree.
            Q3 Acres?
              c.form: "30"
              e.form: "50"

      Form: c.form

      ------------------------------------------------------------------------
      Form: e.form

      Changed by phone:
            Q1 Registered?
              Was: (blank)
              Now: "yes"

      ========================================================================
      Farm skip: no call needed
      Form: a.form

      Not checked, since a blank or unclear answer leaves the route unknown: Q2

      ========================================================================
      Farm skip: no call needed
      Form: b.form

      Not checked, since a blank or unclear answer leaves the route unknown: Q2

      ========================================================================
      Farm F1: no call needed
      Form: d.form

      Not checked, since a blank or unclear answer leaves the route unknown: Q2

      """
    expect run.exit_code == 0
  })
}

test "a ruled-out id joins no forms, whether its conflict is open or closed" with scenarios {
  with_tool(() => {
    stranger = "registered=no|farm=not registered"
    save_forms(["{stranger}|acres=20", "{stranger}|acres=200", "{stranger}|acres=5"])
    log = "a.form,accept,Q2,Has no number\nb.form,accept,Q2,Has no number\n"
    run = run_with_calls(log, registered_only.replace("ask if", "only if"))
    conflict = """
      CONFLICT: an earlier answer rules this one out.
            Q2 Farm number
              Answered: "not registered"
          Ruled out by:
            Q1 Registered?
              Answered: "no"
      """
    expect run.stdout == """
      C
      3 files: 3 checked, 0 set aside.
      3 farms: 1 to call.

      ========================================================================
      Farm not registered: 1 point to settle
      Form: c.form

      [ ] {conflict}

      ========================================================================
      Farm not registered: no call needed
      Form: a.form

      [x] {conflict}
          Accepted: "Has no number"

      ========================================================================
      Farm not registered: no call needed
      Form: b.form

      [x] {conflict}
          Accepted: "Has no number"

      """
    expect run.exit_code == 0
  })
}

test "a change that takes an id off the route parts its form from the farm" with scenarios {
  with_tool(() => {
    save_forms(["registered=yes|farm=F1|acres=30", "registered=yes|farm=F1|acres=40"])
    run = run_with_calls("b.form,change,Q1", registered_only)
    expect run.stdout.lines()[2] == "2 farms: 0 to call."
    expect run.stdout.count("Farm F1: no call needed") == 2
  })
}

test "ids that are equal numbers name one farm, as its first file wrote it" with scenarios {
  with_tool(() => {
    census = just_acres.replace("text farm id", "whole number farm id")
    expect sheets_for(census, [
      "farm=07|acres=20",
      "farm=1,200|acres=5",
      "farm=7.0|acres=25",
      "farm=1200|acres=5.0",
    ]) == """
      C
      4 files: 4 checked, 0 set aside.
      2 farms: 1 to call.

      ========================================================================
      Farm 07: 1 point to settle
      This farm has 2 forms. Each was checked by itself.

      [ ] DIFFERENT: the farm's forms disagree.
            Q2 Acres?
              a.form: "20"
              c.form: "25"

      Form: a.form

      ------------------------------------------------------------------------
      Form: c.form

      ========================================================================
      Farm 1,200: no call needed
      This farm has 2 forms. Each was checked by itself.

      Form: b.form

      ------------------------------------------------------------------------
      Form: d.form

      """
  })
}
