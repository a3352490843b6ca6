import ./helpers { checked, settled }
import ./notation

const rules = """
  census "Test"
  question phone "Phone" text optional contact
  question acres "Acres?" number to 1000.5
  section "Water"
  question wet "Any irrigation?" yes/no
  question wet_acres "Irrigated acres?" whole number from 1 only if wet is yes
  question pump "Pump?" text only if wet is yes
  conflict "Too much is irrigated." if wet_acres > acres
  """

fn sheet_for(pairs: Str, log: Str = "") -> Text {
  census = notation.parse(rules)
  write(census, "a.form", settled(census, pairs, log).form)
}

test "a contradiction shows both answers" {
  expect sheet_for("phone=555|acres=9|wet=No|pump=diesel") == """
    Form: a.form
    Phone: 555

    [ ] CONFLICT: an earlier answer rules this one out.
          Q5 (Water) Pump?
            Answered: "diesel"
        Ruled out by:
          Q3 (Water) Any irrigation?
            Answered: "No"

    """
}

test "a blank shows why it was asked, and a conflict shows what it compared" {
  expect sheet_for("acres=9|wet=yes|wet_acres=10") == """
    Form: a.form
    Phone: (blank)

    [ ] MISSING: a required question was left blank.
          Q5 (Water) Pump?
            Expected: text
        Asked because of:
          Q3 (Water) Any irrigation?
            Answered: "yes"

    [ ] CONFLICT: Too much is irrigated.
          Q2 Acres?
            Answered: "9"
          Q4 (Water) Irrigated acres?
            Answered: "10"

    """
}

test "what couldn't be checked is a note, and not a point to settle" {
  expect sheet_for("phone=555|acres=ten|wet=no|wet=yes|cows=4") == """
    Form: a.form
    Phone: 555

    [ ] UNCLEAR: the answer can't be read as a number.
          Q2 Acres?
            Answered: "ten"
            Expected: a number from 0 to 1,000.5
        Asked of every farm.

    [ ] UNCLEAR: the form has more than one answer.
          Q3 (Water) Any irrigation?
            Answered: "no, yes"
            Expected: one of yes, no
        Asked of every farm.

    Not checked, since a blank or unclear answer leaves the route unknown: Q4, Q5

    Ignored, since the rules have no such field: cows

    """
}

test "an unclear answer says what's wrong with it, and what was expected" {
  (kind, value, flaw, wanted) = each(
    ("whole number", "1.5", "the answer isn't a whole number", "a whole number from 0 up"),
    ("number from 2 to 9", "1", "the number is too low", "a number from 2 to 9"),
    ("number from 2 to 9", "10", "the number is too high", "a number from 2 to 9"),
    ("any of rice, oats", "kale", "the answer isn't one of the options", "any of rice, oats"),
  )
  census = notation.parse(`census "" question it "It?" ` + kind)
  expect write(census, "a.form", checked(census, "it={value}")) == """
    Form: a.form

    [ ] UNCLEAR: {flaw}.
          Q1 It?
            Answered: "{value}"
            Expected: {wanted}
        Asked of every farm.

    """
}

test "a long list doesn't hide the box that made a question required, or a misspelled field" {
  crops = List.filled_by(20, at => "vegetable_{at}")
  census = notation.parse("""
    census ""
    question crops "Crops?" any of {crops.join(", ")}
    question acres "Acres?" number only if crops has vegetable_19
    """)
  pairs = crops.map(crop => "crops={crop}|equipment=hoe").join("|") + "|Acres=4"
  expect write(census, "a.form", checked(census, pairs)) == """
    Form: a.form

    [ ] MISSING: a required question was left blank.
          Q2 Acres?
            Expected: a number from 0 up
        Asked because of:
          Q1 Crops?
            Answered: "{crops.join(", ")}"

    Ignored, since the rules have no such field: equipment, Acres

    """
}

test "each changed question is listed once, in order, and a changed contact is used" {
  log = "0,change,Q5\n0,change,Q2,8\n0,change,Q1,556,\"5\n57\"\n0,change,Q2,9"
  expect sheet_for("acres=9|wet=no|pump=diesel|pump=hand", log) == """
    Form: a.form
    Phone: 556, 5 57

    Changed by phone:
          Q1 Phone
            Was: (blank)
            Now: "556, 5 57"
          Q2 Acres?
            Was: "9"
            Now: "9"
          Q5 (Water) Pump?
            Was: "diesel, hand"
            Now: (blank)

    [ ] UNCLEAR: the form has more than one answer.
          Q1 Phone
            Answered: "556, 5 57"
            Expected: text
        Asked of every farm.

    """
}

test "a change is listed unless its question ends up skipped" {
  (gate, wet, is_listed) = each(
    ("ask if", "no", false),
    ("ask if", "yes", true),
    ("ask if", "", true),
    ("only if", "no", true),
  )
  census =
    notation.parse(`census "" question wet "" yes/no question it "" text ` + "{gate} wet is yes")
  pairs = "wet={wet}|it=none"
  saved = checked(census, pairs)
  changed = settled(census, pairs, "0,change,Q2,nil").form
  list = "\nChanged by phone:\n      Q2 \n        Was: \"none\"\n        Now: \"nil\"\n"
  expect write(census, "a", changed) == write(census, "a", saved)
    .replace("Form: a\n", if is_listed { "Form: a\n{list}" } else { "Form: a\n" })
}

test "a closed point stays in its place, and ends with its reason on one line" {
  log = "0,accept,Q2,\"No\n[ ] reply\"\n0,accept,Q3,{"é".repeat(500)}"
  expect sheet_for("phone=5|phone=6|wet=maybe", log) == """
    Form: a.form
    Phone: 5, 6

    [ ] UNCLEAR: the form has more than one answer.
          Q1 Phone
            Answered: "5, 6"
            Expected: text
        Asked of every farm.

    [x] MISSING: a required question was left blank.
          Q2 Acres?
            Expected: a number from 0 to 1,000.5
        Asked of every farm.
        Accepted: "No [ ] reply"

    [x] UNCLEAR: the answer isn't one of the options.
          Q3 (Water) Any irrigation?
            Answered: "maybe"
            Expected: one of yes, no
        Asked of every farm.
        Accepted: "{"é".repeat(159)}…"

    Not checked, since a blank or unclear answer leaves the route unknown: Q4, Q5

    """
}
