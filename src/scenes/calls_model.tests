// A slow model of the log of calls, and the scenes that compare the tool with it.
import server/scenarios { write_file }
import ../helpers { checked, form_of }
import ../main { run_with_calls, with_tool }
import ../notation
import ../sheet
import ./censuses { crop_census, too_wet }

// The questions of `crop_census` that a generated log asks about, each with a few values.
table Asked | number: Int | wording: Str          | values: Str {
  acres     | 3           | "Acres under crops?"  | "|10|60|lots"
  irrigated | 4           | "Acres irrigated?"    | "|0|20|20.0"
  workers   | 5           | "How many workers?"   | "|3|few|many"
  pump      | 7           | "(Water) Which pump?" | "|none|Heron|heron"
}

type Pick = Int where 0 <= it < 4
type Picks = [Pick; 4]  // a value for each of Asked
type Row = change(Asked, Pick) | accept(Asked) | accept_rule
type Named = a | b | cut | absent
type Rows = List<(Named, Row)> where it.size <= 16

fn Asked.value(self, pick: Pick) -> Str { @values.split('|').list()[pick] }

fn pairs_picked(id: Str, picks: Picks) -> Text {
  fields = Asked.all.map(asked => "{asked.name}={asked.value(picks[Int(asked)])}")
  fields.join("|") + "|farm={id}|sources=well"
}

// Returns the points and the notes that a farmer who had written these answers would get.
fn by_post(picks: Picks) -> (List<Text>, Text) {
  census = notation.parse(crop_census)
  text = sheet.write(census, "", checked(census, pairs_picked("A", picks)))
  (points, note) = text.cut_text("\nNot checked")
  (
    points.split_text("\n[ ] ").map(point => "{point}")[1..],
    note.map(rest => "\nNot checked{rest}") else "",
  )
}

// What a clerk would make of one form's rows, by keeping a copy of each point that's accepted.
// Returns the farm's sheet, and the numbers of the rows that found no point.
fn by_phone(named: Named, saved: Picks, rows: Rows) -> (Text, List<Int>) {
  var picks = saved, changed = Set<Asked>(), accepted = Map<Text, Int>(), unmatched = List<Int>()
  for at, (whose, row) in rows {
    if whose != named { continue }
    if row is :change(asked, pick) {
      picks[Int(asked)] = pick
      _ = changed.add(asked)
      continue
    }

    found = by_post(picks).0.first_where(point => {
      if point.contains(too_wet) { return row == :accept_rule }
      row is :accept(asked) and point.lines()[1].starts_with("      Q{asked.number} ")
    })

    if found is some(point) { accepted[point] = at + 1 } else { unmatched.push(at + 1) }
  }

  var text = "", open = 0
  for asked in Asked.all {
    is_skipped = asked == :workers and Asked.acres.value(picks[0]) == "10"
    if is_skipped or not changed.has(asked) { continue }

    if text.is_empty() { text.add("\nChanged by phone:\n") }
    text.add("      Q{asked.number} {asked.wording}\n")
    for (label, all) in [("Was", saved), ("Now", picks)] {
      value = asked.value(all[Int(asked)])
      text.add("        {label}: {if value == "" { "(blank)" } else { "\"{value}\"" }}\n")
    }
  }

  (points, note) = by_post(picks)
  for point in points {
    if accepted.get(point) is some(number) {
      text.add("\n[x] {point}    Accepted: \"Call {number}\"\n")
    } else {
      text.add("\n[ ] {point}")
      open += 1
    }
  }

  status = if open == 0 { "no call needed" } else { "{open.with_noun("point")} to settle" }
  top = "\n{"=".repeat(72)}\nFarm {named.name}: {status}\nForm: {named.name}\nTelephone: (blank)\n"
  (top + text + note, unmatched)
}

fn expect_as_by_hand(a: Picks, b: Picks, rows: Rows) {
  (sheet_of_a, unmatched_in_a) = by_phone(:a, a, rows)
  (sheet_of_b, unmatched_in_b) = by_phone(:b, b, rows)
  var log = "", unused = ""
  for at, (named, row) in rows {
    log.add(match row {
      :change(asked, pick) => "{named.name},change,Q{asked.number},{asked.value(pick)}\n"
      :accept(asked) => "{named.name},accept,Q{asked.number},Call {at + 1}\n"
      :accept_rule => "{named.name},accept,{too_wet},Call {at + 1}\n"
    })

    if named == :cut { unused.add("  row {at + 1}: cut was set aside\n") }
    if named == :absent { unused.add("  row {at + 1}: absent isn't in the folder\n") }
    if (unmatched_in_a + unmatched_in_b).has(at + 1) {
      unused.add("  row {at + 1}: {named.name} has no such point\n")
    }
  }

  farms = [sheet_of_a, sheet_of_b].sorted_by(text => text.contains("no call needed"))
  to_call = farms.count(text => text.contains(" to settle"))
  sheets = "Crop Census\n3 files: 2 checked, 1 set aside.\n2 farms: {to_call} to call.\n"
    + "\nSET ASIDE, AND NOT CHECKED\n  cut: damaged: it's cut short\n"
    + (if unused.is_empty() { "" } else { "\nCALLS NOT USED\n{unused}" })
    + farms.join("")

  write_file("forms/a", form_of(pairs_picked("a", a)))
  write_file("forms/b", form_of(pairs_picked("b", b)))
  write_file("forms/cut", form_of(pairs_picked("a", a))[..100])
  expect run_with_calls(log).stdout == sheets
}

test "any log gives what a clerk would work out by hand" (a: Picks, b: Picks, rows: Rows)
    with scenarios {
  with_tool(() => expect_as_by_hand(a, b, rows))
}

// Generated logs seldom change what an accepted point quotes, so this tries each way to.
test "any change or two after every point is accepted gives what a clerk would work out by hand"
    with scenarios {
  saved: Picks = each([1, 2, 0, 0], [2, 1, 2, 2], [3, 0, 2, 2])
  asked = each(Asked.all)
  accepts = Asked.all.map(other => (Named.a, Row.accept(other))) + [(Named.a, Row.accept_rule)]
  with_tool(() => {
    for first in 0..4 {
      for second in 0..4 {
        changes = [first, second].map(pick => (Named.a, Row.change(asked, pick)))
        expect_as_by_hand(saved, saved, accepts + changes[..1] + accepts + changes[1..])
      }
    }
  })
}
