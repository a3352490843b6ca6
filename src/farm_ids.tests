import ./forms { census_with, kinds, nothings, values_of_all_sorts }
import ./helpers { checked }
import ./notation

// Returns the id as a sheet would show it.
fn id_in(kind: Str, pairs: Str) -> Text? {
  census = notation.parse(`census "" question id "" ` + "{kind} farm id")
  id_on(census, checked(census, pairs))?.written
}

test "only a real answer identifies a farm" {
  expect id_in("text", "id=F1") == "F1"
  expect id_in("text", each("id=", "id=n/a", "id=F1|id=F2")) is none
}

test "a farm id that's unclear or zero names no farm" {
  expect id_in("whole number to 500", "id=12") == "12"
  expect id_in("whole number to 500", "id={each("00", "F1", "1.5", "900")}") is none
}

test "no way of saying nothing names a farm" { expect id_in("text", "id={each(nothings)}") is none }

test "a required id that was asked either names a farm or gets a call, and never both" {
  census = census_with("{each(kinds)} farm id", each("", "ask if wet is yes", "only if wet is yes"))
  for first in values_of_all_sorts {
    for second in ["", first, first.upper_ascii(), "-", "F1"] {
      form = checked(census, "wet=yes|it={first}|it={second}")
      expect form.findings.size == if id_on(census, form) is none { 1 } else { 0 }
    }
  }
}
