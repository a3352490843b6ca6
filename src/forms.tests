import ./helpers { checked, form_of, pairs_of, roomy, with_file_name }
import ./notation

fn small_census() -> Questionnaire {
  notation.parse("""
    census "Test"
    question id "" text farm id
    question crops "" any of rice, oats
    question oats "" number only if crops has oats
    """)
}

test "parts are matched to questions by name, in any order" {
  form = checked(small_census(), "oats=4|crops=rice|submit=Send|id=F1|crops=oats")
  expect form.sent == [["F1"], ["rice", "oats"], ["4"]]
  expect form.findings == [] and form.unknown_fields == ["submit"]
}

test "a field that's absent is as blank as an empty one" {
  expect checked(small_census(), "id=F1|crops=oats|{each("", "oats=")}").findings
    == [Finding { problem: :missing(2), causes: [1] }]
}

test "a form for some other survey is refused" {
  expect checked(small_census(), "cows=4") fails Refusal.no_known_field
}

test "a field that isn't text is the reason, even on a form for some other survey" {
  expect checked(small_census(), "cows=\u{0}|goats=\u{0}") fails Refusal.not_text("cows")
}

test "a field has to be UTF-8 text, unless it's an attachment that answers no question" {
  field = each("id", "photo")
  byte: u8 = each(0, 0xff)
  form = form_of("id=F1|crops=rice|{field}=?")
  for unattached in [form, with_file_name(form, field, "")] {
    garbled = unattached.bytes.replace("?", [byte])
    expect check(small_census(), garbled, roomy) fails Refusal.not_text(field)
  }

  attached = with_file_name(form, field, "a.gif").bytes.replace("?", [byte])
  if field == "photo" {
    expect check(small_census(), attached, roomy).findings == []
  } else {
    expect check(small_census(), attached, roomy) fails Refusal.not_text(field)
  }
}

// Some of these have options that mean "none", and a range that 0 is below.
pub const kinds: List<Text> = [
  "text",
  "yes/no",
  "one of well, river",
  "any of well, none",
  "number",
  "whole number from 1 to 5000",
]

pub const nothings: List<Text> = [
  "",
  " \u{a0}",
  "no",
  "None.",
  " NIL ",
  "nothing",
  "N/A",
  "na",
  "Not applicable",
  "0",
  "-",
  "--",
  "–",
  "—",
]

// These say nothing in a number question, and something in any other.
const zeros: List<Text> = ["0 acres", "0,0", "0.00", "00", "-0", "about 0", "0 m²", "0.0000000"]

const somethings: List<Text> = [
  "yes", "well", "Well", "borehole", "3", "0.5", "10", "6000", "-3", "1,5", "0.0000001",
  "99999999999999999999", "12 acres", "0 to 5", "１0", "a few", "skip", "no pump", "Nonesuch", "O",
  "?", ".",
]

pub const values_of_all_sorts: List<Text> = nothings + zeros + somethings

// `wet` decides what becomes of the question `it`.
pub fn census_with(kind: Str, gate: Str) -> Questionnaire {
  notation.parse(`census "" question wet "" yes/no optional question it "" ` + "{kind} {gate}")
}

fn findings_on(census: Questionnaire, wet: Str, values: [Text]) -> List<Finding> {
  checked(census, pairs_of("it", values) + "|wet={wet}").findings
}

test "no way of saying nothing gets a call about a ruled-out question of any kind" {
  census = census_with(each(kinds), "only if wet is yes")
  for first in nothings {
    for second in nothings { expect findings_on(census, "no", [first, second]) == [] }
  }
}

test "a ruled-out question gets one call exactly when some value says something" {
  kind = each(kinds)
  census = census_with(kind, "only if wet is yes")
  worth_a_call = if kind.contains("number") { somethings } else { somethings + zeros }
  call: List<Finding> = [Finding { problem: :contradiction(1), causes: [0] }]
  for first in values_of_all_sorts {
    for second in values_of_all_sorts {
      is_due = worth_a_call.has(first) or worth_a_call.has(second)
      expect findings_on(census, "no", [first, second]) == if is_due { call } else { [] }
    }
  }
}

test "nothing gets a call if its question was skipped, or its route is unknown" {
  (gate, wet) = each(("ask if", "no"), ("ask if", ""), ("only if", ""))
  census = census_with(each(kinds), "{gate} wet is yes")
  for value in values_of_all_sorts {
    expect findings_on(census, wet, [value]) == []
    expect findings_on(census, wet, [value, "7"]) == []
  }
}

test "a form is refused whichever stretch of it a failing disk wipes" {
  // Some senders give each part a second header.
  headers_end = each("\r\n\r\n", "\r\nContent-Type: text/plain\r\n\r\n")
  whole = form_of("id=F1|crops=oats|oats=40").replace("\r\n\r\n", headers_end)
  census = small_census()
  expect check(census, whole, roomy).findings == []

  filler: u8 = each(0, 0xff)
  for start in 0..whole.size {
    var saved = copy whole.bytes
    for end in start..whole.size {
      saved[end] = filler
      expect check(census, saved, roomy) fails _
    }
  }
}

test "a wipe with zero bytes is refused wherever it begins, unless an attachment takes it in" {
  set_time_limit(120s)

  // Each form has something besides answers, and a blank, which can pass for the end of a header.
  whole = each(
    form_of("id=F1|by=desk|oats=|crops=rice"),
    with_file_name(form_of("id=F1|scan=|crops=rice"), "scan", ""),
    with_file_name(form_of("id=F1|scan=GIF|oats=|crops=rice"), "scan", "a.gif"),
    "Content-Type: multipart/form-data; boundary=XyZ\r\nHost: a\r\n\r\n"
      + form_of("id=F1|oats=|crops=rice"),
  )
  census = small_census()
  expect check(census, whole, roomy).findings == []

  // An attachment goes on until a whole boundary line ends it.
  attachment = "GIF\r\n--XyZ\r"
  for start in 0..whole.size {
    if whole.find_bytes(attachment) is some(at) and at <= start < at + attachment.size { continue }

    var saved = copy whole.bytes
    for end in start..whole.size {
      saved[end] = 0
      expect check(census, saved, roomy) fails _
    }
  }
}

test "no other question, and no id that wasn't asked, gets a call for saying nothing" {
  (kind, gate, wet) = each(
    ("text", "", ""),
    ("text contact", "", ""),
    ("text farm id optional", "", ""),
    ("text farm id", "ask if wet is yes", "no"),
    ("text farm id", "only if wet is yes", "no"),
    ("text farm id", "only if wet is yes", ""),
  )
  census = census_with(kind, gate)
  for value in nothings.filter(nothing => not answers.trim(nothing).is_empty()) {
    expect findings_on(census, wet, [value]) == []
  }

  expect findings_on(census_with("number farm id optional", ""), "", ["0"]) == []
  expect findings_on(census_with("one of north, none", ""), "", ["none"]) == []
}

test "a required id of any kind whose clear answer says nothing doesn't name a farm" {
  (kind, value) = each(
    ("number", "0"),
    ("whole number", "00"),
    ("yes/no", "No"),
    ("one of north, none", "none"),
    ("any of north, none", "none"),
  )
  expect findings_on(census_with("{kind} farm id", ""), "", [value])
    == [Finding { problem: :names_no_farm(1), causes: [] }]
}
