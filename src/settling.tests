import ./calls
import ./helpers { form_of }
import ./notation
import ./submission { Caps }

const rules = """
  census "Test"
  question acres "" number
  question irrigated "" number
  question hands "" whole number ask if acres >= 50
  question sources "" any of well, river only if irrigated > 0
  conflict "Too wet." if irrigated > acres
  """

fn checked(census: Questionnaire, pairs: Str) -> CheckedForm {
  forms.check(census, form_of(pairs), Caps { form_bytes: 10_000, parts: 20, part_bytes: 1000 })
}

test "a changed form is judged as if the farmer had written its last changes" {
  census = notation.parse(rules)
  acres = each("", "lots", "10", "60")
  irrigated = each("", "0", "20")
  sources = each("", "none", "well", "well,river", "well,pond")
  log = "a,change,Q4,river\na,change,Q1,7\n"
    + "a,change,Q4,{sources}\na,change,Q2,{irrigated}\na,change,Q1,{acres}"
  saved = checked(census, "acres=5 acres=6 irrigated=3 hands=few sources=well cows=4")
  changed = with_changes(census, saved, calls.parse(census, log))

  ticked = sources.replace(",", " sources=")
  written = checked(census, "acres={acres} irrigated={irrigated} hands=few sources={ticked} cows=4")
  expect changed.steps == written.steps and changed.findings == written.findings
  expect changed.unknown_fields == ["cows"]
  expect changed.replaced.keys().sorted() == [0, 1, 3] and changed.replaced[0] == ["5", "6"]
}
