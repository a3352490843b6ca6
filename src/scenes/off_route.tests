// What's written in a question that was ruled out or skipped, or whose route is unknown.
import server/scenarios
import ../main { sheets_for, with_tool }
import ./censuses { dry_creek }

test "a dry farm isn't called for a dash, a none or a zero" with scenarios {
  with_tool(() => {
    expect sheets_for(dry_creek, [
      "id=A|acres=10|irrigated=0|source=N/A|pump=—|power=0",
      "id=B|acres=10|irrigated=0|source=–|pump=none|pump=-|power=0 hp",
      "id=C|acres=10|irrigated=0|power=None.|power=0,0",
    ]) == """
      Dry Creek
      3 files: 3 checked, 0 set aside.
      3 farms: 0 to call.

      ========================================================================
      Farm A: no call needed
      Form: a.form

      ========================================================================
      Farm B: no call needed
      Form: b.form

      ========================================================================
      Farm C: no call needed
      Form: c.form

      """
  })
}

test "a ruled-out answer gets a call even if it's unreadable or not among the options"
    with scenarios {
  with_tool(() => {
    expect sheets_for(dry_creek, ["id=A|acres=10|irrigated=0|source=borehole|power=5 hp"]) == """
      Dry Creek
      1 file: 1 checked, 0 set aside.
      1 farm: 1 to call.

      ========================================================================
      Farm A: 2 points to settle
      Form: a.form

      [ ] CONFLICT: an earlier answer rules this one out.
            Q5 (Water) Where from?
              Answered: "borehole"
          Ruled out by:
            Q3 Acres irrigated?
              Answered: "0"

      [ ] CONFLICT: an earlier answer rules this one out.
            Q7 (Water) Pump horsepower?
              Answered: "5 hp"
          Ruled out by:
            Q3 Acres irrigated?
              Answered: "0"

      """
  })
}

test "a ruled-out answer gets a call even if it's out of range or one of several" with scenarios {
  with_tool(() => {
    expect sheets_for(dry_creek, [
      "id=A|acres=10|irrigated=0|power=900",
      "id=B|acres=10|irrigated=0|pump=Honda|pump=Kestrel",
      "id=C|acres=10|irrigated=0|power=none|power=0.5",
    ]) == """
      Dry Creek
      3 files: 3 checked, 0 set aside.
      3 farms: 3 to call.

      ========================================================================
      Farm A: 1 point to settle
      Form: a.form

      [ ] CONFLICT: an earlier answer rules this one out.
            Q7 (Water) Pump horsepower?
              Answered: "900"
          Ruled out by:
            Q3 Acres irrigated?
              Answered: "0"

      ========================================================================
      Farm B: 1 point to settle
      Form: b.form

      [ ] CONFLICT: an earlier answer rules this one out.
            Q6 (Water) Which pump?
              Answered: "Honda, Kestrel"
          Ruled out by:
            Q3 Acres irrigated?
              Answered: "0"

      ========================================================================
      Farm C: 1 point to settle
      Form: c.form

      [ ] CONFLICT: an earlier answer rules this one out.
            Q7 (Water) Pump horsepower?
              Answered: "none, 0.5"
          Ruled out by:
            Q3 Acres irrigated?
              Answered: "0"

      """
  })
}

test "an untidy answer gets no call if its question was skipped, or its route is unknown"
    with scenarios {
  with_tool(() => {
    expect sheets_for(dry_creek, [
      "id=A|acres=10|irrigated=0|hands=a few",
      "id=B|acres=10|irrigated=|source=borehole|power=5 hp",
    ]) == """
      Dry Creek
      2 files: 2 checked, 0 set aside.
      2 farms: 1 to call.

      ========================================================================
      Farm B: 1 point to settle
      Form: b.form

      [ ] MISSING: a required question was left blank.
            Q3 Acres irrigated?
              Expected: a number from 0 up
          Asked of every farm.

      Not checked, since a blank or unclear answer leaves the route unknown: Q5, Q6, Q7

      ========================================================================
      Farm A: no call needed
      Form: a.form

      """
  })
}

test "an untidy ruled-out answer doesn't steer the route or enter a sum" with scenarios {
  with_tool(() => {
    census = """
      census "Dry Creek"
      question id "Farm number" text farm id
      question acres "Acres under crops?" number
      question crops "Which crops?" any of maize, wheat
      question maize "Acres of maize?" number only if crops has maize
      question wheat "Acres of wheat?" number only if crops has wheat
      question store "Where is the wheat stored?" text ask if wheat > 5
      conflict "The crops add up to too much." if maize + wheat > acres
      """
    expect sheets_for(census, ["id=A|acres=30|crops=maize|maize=30|wheat=12 acres"]) == """
      Dry Creek
      1 file: 1 checked, 0 set aside.
      1 farm: 1 to call.

      ========================================================================
      Farm A: 1 point to settle
      Form: a.form

      [ ] CONFLICT: an earlier answer rules this one out.
            Q5 Acres of wheat?
              Answered: "12 acres"
          Ruled out by:
            Q3 Which crops?
              Answered: "maize"

      """
  })
}

test "a gate on a ruled-out answer only rules its question out if it wouldn't hold for 0"
    with scenarios {
  with_tool(() => {
    census = """
      census "C"
      question farm "Farm number" text farm id
      question wet "Irrigated?" yes/no
      question crops "Crops?" any of maize, rice
      question hp "Horsepower?" number only if wet is yes
      question rain "Rain-fed acres?" number ask if wet is not yes and crops lacks rice or hp > 50
      question small "Small pump's make?" text only if hp < 5
      question big "Large pump's make?" text only if hp >= 5
      """
    expect sheets_for(census, [
      "farm=A|wet=no|crops=maize|small=Wren|big=Heron",
      "farm=B|wet=no|crops=rice",
      "farm=C|wet=yes|crops=rice|hp=60|big=Heron",
    ]) == """
      C
      3 files: 3 checked, 0 set aside.
      3 farms: 2 to call.

      ========================================================================
      Farm A: 2 points to settle
      Form: a.form

      [ ] MISSING: a required question was left blank.
            Q5 Rain-fed acres?
              Expected: a number from 0 up
          Asked because of:
            Q2 Irrigated?
              Answered: "no"
            Q3 Crops?
              Answered: "maize"

      [ ] CONFLICT: an earlier answer rules this one out.
            Q7 Large pump's make?
              Answered: "Heron"
          Ruled out by:
            Q2 Irrigated?
              Answered: "no"

      ========================================================================
      Farm C: 1 point to settle
      Form: c.form

      [ ] MISSING: a required question was left blank.
            Q5 Rain-fed acres?
              Expected: a number from 0 up
          Asked because of:
            Q4 Horsepower?
              Answered: "60"

      ========================================================================
      Farm B: no call needed
      Form: b.form

      """
  })
}
