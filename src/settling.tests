import ./calls
import ./helpers { checked, settled }
import ./notation

const rules = """
  census "Test"
  question acres "" number
  question irrigated "" number
  question hands "" whole number ask if acres >= 50
  question sources "" any of well, river only if irrigated > 0
  conflict "Too wet." if irrigated > acres
  conflict "Too wet." if irrigated > 100 or sources has river and irrigated > 50
  """

test "a changed form is judged as if the farmer had written its last changes" {
  census = notation.parse(rules)
  acres = each("", "lots", "10", "60")
  irrigated = each("", "0", "20")
  sources = each("", "none", "well", "well,river", "well,pond")
  log = "a,change,Q4,river\na,change,Q1,7\n"
    + "a,change,Q4,{sources}\na,change,Q2,{irrigated}\na,change,Q1,{acres}"
  saved = checked(census, "acres=5|acres=6|irrigated=3|hands=few|sources=well|cows=4")
  changed = with_changes(census, saved, calls.parse(census, log))

  ticked = sources.replace(",", "|sources=")
  written = checked(census, "acres={acres}|irrigated={irrigated}|hands=few|sources={ticked}|cows=4")
  expect changed.steps == written.steps and changed.findings == written.findings
  expect changed.unknown_fields == ["cows"]
  expect changed.replaced.keys().sorted() == [0, 1, 3] and changed.replaced[0] == ["5", "6"]
}

// Applies rows that are written without their file's name.
fn after(pairs: Str, rows: [Str]) -> Settled {
  settled(notation.parse(rules), pairs, rows.map(row => "0,{row}\n").join(""))
}

// Returns the reason that each point was closed for, or "open".
fn reasons(pairs: Str, rows: [Str]) -> List<Text> {
  form = after(pairs, rows).form
  form.findings.map(finding => "{form.closed.get(finding.problem) else "open"}")
}

test "an accept closes its own question's point, or each rule with its message, and nothing else" {
  pairs = "acres=60|irrigated=200"
  expect reasons(pairs, ["accept,Q4,Why"]) == ["open", "Why", "open", "open"]
  expect reasons(pairs, ["accept,Too wet.,Why"]) == ["open", "open", "Why", "Why"]
  expect reasons(pairs, ["accept,Q2,Why"]) == ["open", "open", "open", "open"]
}

test "an accept is unmatched if its point only came later, but not if it has gone since" {
  rows = ["accept,Q4,Early", "accept,Q1,Gone", "change,Q1,9", "change,Q2,5"]
  expect after("irrigated=0", rows).unmatched.map(call => call.row) == [1]
  expect reasons("irrigated=0", rows) == ["open"]
}

test "a point stays closed only while its values are written as they were" {
  long = "x".repeat(200)
  pairs = "acres=9|irrigated=0|sources=well|sources={long}"
  for same in ["Q1,10", "Q2, 0 ,0", "Q4,well,,{long},well"] {
    expect reasons(pairs, ["accept,Q4,Why", "change,{same}"]) == ["Why"]
  }

  for different in [
    "Q2,0.0",
    "Q4,Well,{long}",
    "Q4,{long},well",
    "Q4,well,{long}y",
    "Q4,\"well, {long}\"",
    "Q2,5",
  ] {
    expect reasons(pairs, ["accept,Q4,Why", "change,{different}"]) == ["open"]
  }
}

test "a point is open again if it cites other questions, even with the old values unchanged" {
  pairs = "acres=200|irrigated=101|hands=1|sources=well"
  expect reasons(pairs, ["accept,Too wet.,Why", "change,Q4,river"]) == ["open"]
}

test "a rule isn't closed by accepting another that has its message" {
  pairs = "acres=9|irrigated=60|sources=well"
  expect reasons(pairs, ["accept,Too wet.,Why", "change,Q4,river"]) == ["Why", "open"]
}

test "the reason is from the last row that accepted the point as it ends up" {
  rows = ["accept,Q1,First", "accept,Q1,Second", "change,Q1,many", "accept,Q1,Third"]
  expect reasons("acres=lots|irrigated=0", rows) == ["Third"]
  expect reasons("acres=lots|irrigated=0", rows + ["change,Q1,lots"]) == ["Second"]
}
