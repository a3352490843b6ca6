// How answers are read, and how a sheet quotes them.
import server/scenarios
import ../main { sheets_for, with_tool }
import ./censuses { dry_creek }

test "on the route, a zero with its unit is still unclear, and two ids are still no id"
    with scenarios {
  with_tool(() => {
    expect sheets_for(dry_creek, [
      "id=A|acres=10|irrigated=4|source=well|pump=—|power=0 hp",
      "id=B|id=C|acres=10|irrigated=0|pump=no pump",
    ]) == """
      Dry Creek
      2 files: 2 checked, 0 set aside.
      2 farms: 2 to call.

      ========================================================================
      Farm A: 1 point to settle
      Form: a.form

      [ ] UNCLEAR: the answer can't be read as a number.
            Q7 (Water) Pump horsepower?
              Answered: "0 hp"
              Expected: a number from 1 to 500
          Asked because of:
            Q3 Acres irrigated?
              Answered: "4"

      ========================================================================
      Farm with no id: 2 points to settle
      Form: b.form

      [ ] UNCLEAR: the form has more than one answer.
            Q1 Farm number
              Answered: "B, C"
              Expected: text
          Asked of every farm.

      [ ] CONFLICT: an earlier answer rules this one out.
            Q6 (Water) Which pump?
              Answered: "no pump"
          Ruled out by:
            Q3 Acres irrigated?
              Answered: "0"

      """
  })
}

test "an answer that's repeated in another spelling is still one answer" with scenarios {
  with_tool(() => {
    expect sheets_for(dry_creek, [
      "id=a1|id=A1|acres=5|acres=5.0|irrigated=2|source=Well|source=well|pump=hand|power=1",
    ]) == """
      Dry Creek
      1 file: 1 checked, 0 set aside.
      1 farm: 0 to call.

      ========================================================================
      Farm a1: no call needed
      Form: a.form

      """
  })
}

test "an invisible character is a space" with scenarios {
  with_tool(() => {
    expect sheets_for(dry_creek, [
      "id=A|acres=40|irrigated=0|pump=\u{200b}",
      "id=B|acres=\u{feff}40 \u{200b}|irrigated=5|source=well|pump= \u{2060}\u{200b} |power=1",
      "id=C|acres=40|irrigated=0|pump=none\u{200b}",
    ]) == """
      Dry Creek
      3 files: 3 checked, 0 set aside.
      3 farms: 1 to call.

      ========================================================================
      Farm B: 1 point to settle
      Form: b.form

      [ ] MISSING: a required question was left blank.
            Q6 (Water) Which pump?
              Expected: text
          Asked because of:
            Q3 Acres irrigated?
              Answered: "5"

      ========================================================================
      Farm A: no call needed
      Form: a.form

      ========================================================================
      Farm C: no call needed
      Form: c.form

      """
  })
}

test "a number has to be within its bounds, and a choice among its options" with scenarios {
  with_tool(() => {
    census = """
      census "C"
      question farm "Farm number" text farm id
      question acres "Acres?" number from 0.5 to 5000
      question hands "Workers?" whole number
      question crops "Crops?" any of maize, wheat optional
      """
    expect sheets_for(census, [
      "farm=A|acres=0.4|hands=2.5|crops=maize|crops=kale",
      "farm=B|acres=5,000.01|hands=1,5",
      "farm=C|acres=5,000|hands=2.0|crops=Wheat",
      "farm=D|acres=.5|hands=0",
    ]) == """
      C
      4 files: 4 checked, 0 set aside.
      4 farms: 2 to call.

      ========================================================================
      Farm A: 3 points to settle
      Form: a.form

      [ ] UNCLEAR: the number is too low.
            Q2 Acres?
              Answered: "0.4"
              Expected: a number from 0.5 to 5,000
          Asked of every farm.

      [ ] UNCLEAR: the answer isn't a whole number.
            Q3 Workers?
              Answered: "2.5"
              Expected: a whole number from 0 up
          Asked of every farm.

      [ ] UNCLEAR: the answer isn't one of the options.
            Q4 Crops?
              Answered: "maize, kale"
              Expected: any of maize, wheat
          Asked of every farm.

      ========================================================================
      Farm B: 2 points to settle
      Form: b.form

      [ ] UNCLEAR: the number is too high.
            Q2 Acres?
              Answered: "5,000.01"
              Expected: a number from 0.5 to 5,000
          Asked of every farm.

      [ ] UNCLEAR: the answer can't be read as a number.
            Q3 Workers?
              Answered: "1,5"
              Expected: a whole number from 0 up
          Asked of every farm.

      ========================================================================
      Farm C: no call needed
      Form: c.form

      ========================================================================
      Farm D: no call needed
      Form: d.form

      """
  })
}

test "a sheet shortens each value to one line, and notes each unknown field once" with scenarios {
  with_tool(() => {
    census = """
      census "C"
      question farm "Farm number" text farm id
      question wet "Irrigated?" yes/no
      question pump "Which pump?" text only if wet is yes
      """
    pumps = "pump={"x".repeat(161)}|pump={"y".repeat(160)}|pump=Kestrel\r\n[x] diesel"
    expect sheets_for(census, ["farm=A|wet=no|{pumps}|by=desk|Wet=yes|by=post"]) == """
      C
      1 file: 1 checked, 0 set aside.
      1 farm: 1 to call.

      ========================================================================
      Farm A: 1 point to settle
      Form: a.form

      [ ] CONFLICT: an earlier answer rules this one out.
            Q3 Which pump?
              Answered: "{"x".repeat(159)}…, {"y".repeat(160)}, Kestrel [x] diesel"
          Ruled out by:
            Q2 Irrigated?
              Answered: "no"

      Ignored, since the rules have no such field: by, Wet

      """
  })
}
