// Conflict rules whose sums are only known in part.
import server/scenarios
import ../main { sheets_for, with_tool }

test "a sum that's already too large gets a call, whatever its blank stands for" with scenarios {
  with_tool(() => {
    census = """
      census "Dry Creek"
      question id "Farm number" text farm id
      question acres "Acres under crops?" number
      question maize "Acres of maize?" number
      question other "Acres of other crops?" number optional
      conflict "The crops add up to more than the land." if maize + other > acres
      conflict "Some land isn't accounted for." if maize + other + 1 < acres
      """
    expect sheets_for(census, [
      "id=A|acres=10|maize=500|other=",
      "id=B|acres=10|maize=10|other=",
      "id=C|acres=10|maize=4|other=",
      "id=D|acres=10|maize=11|other=a few",
    ]) == """
      Dry Creek
      4 files: 4 checked, 0 set aside.
      4 farms: 2 to call.

      ========================================================================
      Farm A: 1 point to settle
      Form: a.form

      [ ] CONFLICT: The crops add up to more than the land.
            Q2 Acres under crops?
              Answered: "10"
            Q3 Acres of maize?
              Answered: "500"

      ========================================================================
      Farm D: 2 points to settle
      Form: d.form

      [ ] UNCLEAR: the answer can't be read as a number.
            Q4 Acres of other crops?
              Answered: "a few"
              Expected: a number from 0 up
          Asked of every farm.

      [ ] CONFLICT: The crops add up to more than the land.
            Q2 Acres under crops?
              Answered: "10"
            Q3 Acres of maize?
              Answered: "11"

      ========================================================================
      Farm B: no call needed
      Form: b.form

      ========================================================================
      Farm C: no call needed
      Form: c.form

      """
  })
}

test "a sum that's already too large cites nothing that's skipped or of unknown route"
    with scenarios {
  with_tool(() => {
    census = """
      census "Dry Creek"
      question id "Farm number" text farm id
      question acres "Acres under crops?" number
      question maize "Acres of maize?" number
      question grows_beans "Did you grow beans?" yes/no
      question beans "Acres of beans?" number only if grows_beans is yes
      question orchard "Acres of orchard?" number ask if acres >= 50
      conflict "The crops add up to more than the land." if acres + 1 < maize + beans + orchard
      """
    expect sheets_for(census, [
      "id=A|acres=10|maize=12|grows_beans=no|orchard=7",
      "id=B|acres=10|maize=11|grows_beans=no|orchard=7",
      "id=C|acres=60|maize=70|grows_beans=|beans=5|orchard=0",
      "id=D|acres=60|maize=50|grows_beans=|beans=40|orchard=0",
    ]) == """
      Dry Creek
      4 files: 4 checked, 0 set aside.
      4 farms: 3 to call.

      ========================================================================
      Farm A: 1 point to settle
      Form: a.form

      [ ] CONFLICT: The crops add up to more than the land.
            Q2 Acres under crops?
              Answered: "10"
            Q3 Acres of maize?
              Answered: "12"
            Q4 Did you grow beans?
              Answered: "no"

      ========================================================================
      Farm C: 2 points to settle
      Form: c.form

      [ ] MISSING: a required question was left blank.
            Q4 Did you grow beans?
              Expected: one of yes, no
          Asked of every farm.

      [ ] CONFLICT: The crops add up to more than the land.
            Q2 Acres under crops?
              Answered: "60"
            Q3 Acres of maize?
              Answered: "70"
            Q6 Acres of orchard?
              Answered: "0"

      Not checked, since a blank or unclear answer leaves the route unknown: Q5

      ========================================================================
      Farm D: 1 point to settle
      Form: d.form

      [ ] MISSING: a required question was left blank.
            Q4 Did you grow beans?
              Expected: one of yes, no
          Asked of every farm.

      Not checked, since a blank or unclear answer leaves the route unknown: Q5

      ========================================================================
      Farm B: no call needed
      Form: b.form

      """
  })
}

test "a blank still leaves a gate, a != and a lesser side unsettled" with scenarios {
  with_tool(() => {
    census = """
      census "Dry Creek"
      question id "Farm number" text farm id
      question acres "Acres under crops?" number optional
      question maize "Acres of maize?" number
      question other "Acres of other crops?" number optional
      question store "Where is the harvest stored?" text ask if maize + other > 100
      conflict "All of the land is in use, with none left fallow." if maize + other >= acres
      conflict "The crops don't add up to the land." if maize + other != acres
      """
    expect sheets_for(census, [
      "id=A|acres=200|maize=200|other=",
      "id=B|acres=|maize=500|other=",
      "id=C|acres=10|maize=30|other=",
      "id=D|acres=0|maize=|other=",
    ]) == """
      Dry Creek
      4 files: 4 checked, 0 set aside.
      4 farms: 3 to call.

      ========================================================================
      Farm A: 1 point to settle
      Form: a.form

      [ ] CONFLICT: All of the land is in use, with none left fallow.
            Q2 Acres under crops?
              Answered: "200"
            Q3 Acres of maize?
              Answered: "200"

      Not checked, since a blank or unclear answer leaves the route unknown: Q5

      ========================================================================
      Farm C: 1 point to settle
      Form: c.form

      [ ] CONFLICT: All of the land is in use, with none left fallow.
            Q2 Acres under crops?
              Answered: "10"
            Q3 Acres of maize?
              Answered: "30"

      Not checked, since a blank or unclear answer leaves the route unknown: Q5

      ========================================================================
      Farm D: 1 point to settle
      Form: d.form

      [ ] MISSING: a required question was left blank.
            Q3 Acres of maize?
              Expected: a number from 0 up
          Asked of every farm.

      Not checked, since a blank or unclear answer leaves the route unknown: Q5

      ========================================================================
      Farm B: no call needed
      Form: b.form

      Not checked, since a blank or unclear answer leaves the route unknown: Q5

      """
  })
}
