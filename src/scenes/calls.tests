// What the log's changes and accepts do to a sheet.
import server/scenarios { CommandResult }
import ../main { run_with_calls, save_forms, with_tool }

test "a change can clear a point, or open a new question" with scenarios {
  with_tool(() => {
    save_forms([
      "farm=A1|phone=555-0101|acres=20|irrigated=0|pump=Kestrel",
      "farm=B2|phone=555-0102|acres=30|irrigated=|workers=3",
    ])
    log = """
      a.form,change,Q7
      b.form,change,Q6,well,canal
      b.form,change,Q4,40
      b.form,change,Q5,2
      b.form,change,Q4,12

      """
    sheets = """
      Crop Census
      2 files: 2 checked, 0 set aside.
      2 farms: 1 to call.

      ========================================================================
      Farm B2: 1 point to settle
      Form: b.form
      Telephone: 555-0102

      Changed by phone:
            Q4 Acres irrigated?
              Was: (blank)
              Now: "12"
            Q6 (Water) Water from where?
              Was: (blank)
              Now: "well, canal"

      [ ] MISSING: a required question was left blank.
            Q7 (Water) Which pump?
              Expected: text
          Asked because of:
            Q4 Acres irrigated?
              Answered: "12"

      ========================================================================
      Farm A1: no call needed
      Form: a.form
      Telephone: 555-0101

      Changed by phone:
            Q7 (Water) Which pump?
              Was: "Kestrel"
              Now: (blank)

      """
    expect run_with_calls(log) == CommandResult { stdout: sheets }
  })
}

test "a spreadsheet's log can replace a contact, and move a form to another farm" with scenarios {
  with_tool(() => {
    save_forms([
      "farm=A1|phone=555-0101|acres=20|irrigated=0",
      "farm=n/a|phone=555-0199|acres=1200 ac|irrigated=0|workers=4",
    ])
    log = [
      "\u{feff}b.form,change,Q1,a1,,\r\n",
      ",,,,,\r\n",
      " b.form , change , Q2 , 555-0102 ,,\r\n",
      "b.form,change,Q3,\"1,200\",,\r\n",
      "b.form,change,Q7,\"Kestrel 3\"\" diesel\",,\r\n",
      "b.form,accept,Q7,Idle,,\r\n",
    ].join("")
    sheets = """
      Crop Census
      2 files: 2 checked, 0 set aside.
      1 farm: 1 to call.

      ========================================================================
      Farm A1: 1 point to settle
      This farm has 2 forms. Each was checked by itself.

      [ ] DIFFERENT: the farm's forms disagree.
            Q3 Acres under crops?
              a.form: "20"
              b.form: "1,200"

      Form: a.form
      Telephone: 555-0101

      ------------------------------------------------------------------------
      Form: b.form
      Telephone: 555-0102

      Changed by phone:
            Q1 Farm number
              Was: "n/a"
              Now: "a1"
            Q2 Telephone
              Was: "555-0199"
              Now: "555-0102"
            Q3 Acres under crops?
              Was: "1200 ac"
              Now: "1,200"
            Q7 (Water) Which pump?
              Was: (blank)
              Now: "Kestrel 3" diesel"

      [x] CONFLICT: an earlier answer rules this one out.
            Q7 (Water) Which pump?
              Answered: "Kestrel 3" diesel"
          Ruled out by:
            Q4 Acres irrigated?
              Answered: "0"
          Accepted: "Idle"

      """
    expect run_with_calls(log) == CommandResult { stdout: sheets }
  })
}

test "an accepted point is shown as closed, and changes no answer" with scenarios {
  with_tool(() => {
    save_forms([
      "farm=A1|acres=20|irrigated=0|pump=Kestrel",
      "farm=B2|acres=10|irrigated=15|sources=well",
      "farm=C3|acres=|irrigated=0",
    ])
    log = """
      a.form,accept,Q7,The pump is idle
      b.form,accept,More land is irrigated than is cropped.,"Waters a pasture, too"
      c.form,accept,Q3,No reply
      c.form,accept,Q3,Won't say

      """
    sheets = """
      Crop Census
      3 files: 3 checked, 0 set aside.
      3 farms: 1 to call.

      ========================================================================
      Farm B2: 1 point to settle
      Form: b.form
      Telephone: (blank)

      [ ] MISSING: a required question was left blank.
            Q7 (Water) Which pump?
              Expected: text
          Asked because of:
            Q4 Acres irrigated?
              Answered: "15"

      [x] CONFLICT: More land is irrigated than is cropped.
            Q3 Acres under crops?
              Answered: "10"
            Q4 Acres irrigated?
              Answered: "15"
          Accepted: "Waters a pasture, too"

      ========================================================================
      Farm A1: no call needed
      Form: a.form
      Telephone: (blank)

      [x] CONFLICT: an earlier answer rules this one out.
            Q7 (Water) Which pump?
              Answered: "Kestrel"
          Ruled out by:
            Q4 Acres irrigated?
              Answered: "0"
          Accepted: "The pump is idle"

      ========================================================================
      Farm C3: no call needed
      Form: c.form
      Telephone: (blank)

      [x] MISSING: a required question was left blank.
            Q3 Acres under crops?
              Expected: a number from 0 up
          Asked of every farm.
          Accepted: "Won't say"

      Not checked, since a blank or unclear answer leaves the route unknown: Q5

      """
    expect run_with_calls(log) == CommandResult { stdout: sheets }
  })
}

test "an accepted point is open again if what it quotes has changed" with scenarios {
  with_tool(() => {
    save_forms([
      "farm=A1|acres=10|irrigated=15|sources=well|pump=Kestrel",
      "farm=B2|acres=10|irrigated=15|sources=well|pump=Kestrel",
      "farm=C3|acres=60|irrigated=0",
    ])
    log = """
      a.form,accept,More land is irrigated than is cropped.,Waters a pasture
      b.form,accept,More land is irrigated than is cropped.,Waters a pasture
      c.form,accept,Q5,Won't say
      a.form,change,Q4,150
      b.form,change,Q7,Heron
      b.form,change,Q4,16
      b.form,change,Q4,15
      c.form,change,Q5,a few

      """
    sheets = """
      Crop Census
      3 files: 3 checked, 0 set aside.
      3 farms: 2 to call.

      ========================================================================
      Farm A1: 1 point to settle
      Form: a.form
      Telephone: (blank)

      Changed by phone:
            Q4 Acres irrigated?
              Was: "15"
              Now: "150"

      [ ] CONFLICT: More land is irrigated than is cropped.
            Q3 Acres under crops?
              Answered: "10"
            Q4 Acres irrigated?
              Answered: "150"

      ========================================================================
      Farm C3: 1 point to settle
      Form: c.form
      Telephone: (blank)

      Changed by phone:
            Q5 How many workers?
              Was: (blank)
              Now: "a few"

      [ ] UNCLEAR: the answer can't be read as a number.
            Q5 How many workers?
              Answered: "a few"
              Expected: a whole number from 0 up
          Asked because of:
            Q3 Acres under crops?
              Answered: "60"

      ========================================================================
      Farm B2: no call needed
      Form: b.form
      Telephone: (blank)

      Changed by phone:
            Q4 Acres irrigated?
              Was: "15"
              Now: "15"
            Q7 (Water) Which pump?
              Was: "Kestrel"
              Now: "Heron"

      [x] CONFLICT: More land is irrigated than is cropped.
            Q3 Acres under crops?
              Answered: "10"
            Q4 Acres irrigated?
              Answered: "15"
          Accepted: "Waters a pasture"

      """
    expect run_with_calls(log) == CommandResult { stdout: sheets }
  })
}

test "an accept closes each rule with its message, and a change reopens just those that quote it"
    with scenarios {
  with_tool(() => {
    census = """
      census "C"
      question farm "Farm number" text farm id
      question acres "Acres?" number
      question wet "Irrigated acres?" number
      conflict "Too wet." if wet > acres
      conflict "Too wet." if wet > 100
      """
    save_forms(["farm=A|acres=10|wet=150", "farm=B|acres=10|wet=150"])
    log = """
      a.form,accept,Too wet.,Waters a pasture
      b.form,accept,Too wet.,Waters a pasture
      b.form,change,Q2,10.0

      """
    sheets = """
      C
      2 files: 2 checked, 0 set aside.
      2 farms: 1 to call.

      ========================================================================
      Farm B: 1 point to settle
      Form: b.form

      Changed by phone:
            Q2 Acres?
              Was: "10"
              Now: "10.0"

      [ ] CONFLICT: Too wet.
            Q2 Acres?
              Answered: "10.0"
            Q3 Irrigated acres?
              Answered: "150"

      [x] CONFLICT: Too wet.
            Q3 Irrigated acres?
              Answered: "150"
          Accepted: "Waters a pasture"

      ========================================================================
      Farm A: no call needed
      Form: a.form

      [x] CONFLICT: Too wet.
            Q2 Acres?
              Answered: "10"
            Q3 Irrigated acres?
              Answered: "150"
          Accepted: "Waters a pasture"

      [x] CONFLICT: Too wet.
            Q3 Irrigated acres?
              Answered: "150"
          Accepted: "Waters a pasture"

      """
    expect run_with_calls(log, census) == CommandResult { stdout: sheets }
  })
}
