import ./helpers { all_settled, checked, pairs_of }
import ./notation

fn small_census() -> Questionnaire {
  notation.parse(`census "Title" question id "" text optional farm id question acres "" number`)
}

// The forms are named 0, 1, 2 and so on.
fn report_on(folder: [Text], log: Str = "", census: Questionnaire = small_census()) -> Report {
  var report = Report.new()
  for at, settled in all_settled(census, folder, log) {
    report.add_checked(census, "{at}", settled.form)
  }

  report
}

fn outline(report: Report, census: Questionnaire = small_census()) -> List<Text> {
  report.text(census).lines().filter_map(line => {
    if line.starts_with("Farm ") or line.starts_with("Form: ") { some("{line}") } else { none }
  })
}

test "each farm has one sheet, and those to call come first" {
  expect outline(report_on(["id=A|acres=1", "id=B", "id=C|acres=1", "id=b|acres=1"])) == [
    "Farm B: 1 point to settle",
    "Form: 1",
    "Form: 3",
    "Farm A: no call needed",
    "Form: 0",
    "Farm C: no call needed",
    "Form: 2",
  ]
}

test "a closed point isn't counted, and is no reason to call" {
  report = report_on(["id=A", "id=B", "id=B"], "0,accept,Q2,Won't say\n1,accept,Q2,No reply")
  expect outline(report)
    == ["Farm B: 1 point to settle", "Form: 1", "Form: 2", "Farm A: no call needed", "Form: 0"]
  expect report.totals(small_census()).farms_to_call == 1
}

test "forms with no id aren't taken for the same farm" {
  expect outline(report_on(["acres=1", "id=0|acres=1"]))
    == ["Farm with no id: no call needed", "Form: 0", "Farm with no id: no call needed", "Form: 1"]
}

test "the cover accounts for every file" {
  expect Report.new().text(small_census())
    == "Title\n0 files: 0 checked, 0 set aside.\n0 farms: 0 to call.\n"

  var report = report_on(["id=A|acres=1", "id=A", "id=B|acres=2"])
  report.add_set_aside("big\nfile", :too_large(2000))
  expect report.cover(small_census()) == """
    Title
    4 files: 3 checked, 1 set aside.
    2 farms: 1 to call.

    SET ASIDE, AND NOT CHECKED
      big file: oversized: it has more than 2,000 bytes

    """
}

// Ways to write a farm's id. `farm` is empty if it names none.
table Id    | written: Str | farm: Str {
  upper     | "É1"         | "first"
  lower     | " é1 "       | "first"
  two_chars | "E\u{301}1"  | "first"
  no_accent | "E1"         | "second"
  longer    | "E10"        | "third"
  file_name | "1"          | "fourth"
  blank     | ""           | ""
  dash      | "-"          | ""
}

// Ways to answer `acres`. `amount` is none if there's nothing to compare.
table Acres  | written: Str | amount: Int? {
  blank      | ""           | none
  unclear    | "lots"       | none
  zero       | "0"          | 0
  zero_point | "0.0"        | 0
  five       | "5"          | 5
}

// Where the id stands on a form's route, and the earlier answer that puts it there.
table Standing | written: Str {
  asked        | "listed"
  skipped      | "spared"
  ruled_out    | "unlisted"
  unknown      | ""
}

data Sent { id: Id, acres: Acres, standing: Standing }
type Folder = List<Sent> where it.size <= 8

fn Sent.pairs(self) -> Text {
  "register={@standing.written}|id={@id.written}|acres={@acres.written}"
}

test "forms are gathered as a clerk would gather them by hand" (folder: Folder) {
  expect_gathered_by_hand(folder.map(sent => Sent { ..sent, standing: :asked }))
}

test "forms whose ids may be off the route are gathered as a clerk would gather them" (
  folder: Folder,
) {
  expect_gathered_by_hand(folder)
}

fn expect_gathered_by_hand(folder: [Sent]) {
  census = notation.parse("""
    census "Title"
    question register "" one of listed, spared, unlisted optional
    question id "" text optional farm id ask if register is listed only if register is not unlisted
    question acres "" number
    """)
  report = report_on(folder.map(sent => sent.pairs()), census: census)

  var piles = List<List<Size>>()
  for at, sent in folder {
    same_farm = piles.find_where(pile => {
      folder[pile[0]].standing == :asked and folder[pile[0]].id.farm == sent.id.farm
    })

    if sent.standing == :asked and sent.id.farm != "" and same_farm is some(pile) {
      piles[pile].push(at)
    } else {
      piles.push([at])
    }
  }

  var to_call = List<Text>(), others = List<Text>()
  for pile in piles {
    Sent { id, standing, .. } = folder[pile[0]]
    name = if id.farm == "" or standing == :skipped { "with no id" } else { id.written.trim() }
    amounts = pile.filter_map(at => folder[at].acres.amount)
    var points = pile.size - amounts.size + (if amounts.min() == amounts.max() { 0 } else { 1 })
    if standing == :ruled_out and id.farm != "" { points += 1 }
    files = pile.map(at => "Form: {at}")
    if points == 0 {
      others += ["Farm {name}: no call needed"] + files
    } else {
      to_call += ["Farm {name}: {points.with_noun("point")} to settle"] + files
    }
  }

  expect outline(report, census) == to_call + others
  farms_to_call = to_call.count(line => line.starts_with("Farm "))
  expect report.text(census).lines()[2]
    == "{piles.size.with_noun("farm")}: {farms_to_call} to call."
}

test "what's written in a skipped question changes nothing that's printed" {
  kind = each("text", "number", "one of 7, well", "any of 7, well")
  detail = each("", "optional", "contact", "farm id")
  gate = each("ask if wet is yes", "only if spared > 0")
  census = notation.parse("""
    census ""
    question wet "" yes/no
    question spared "" number ask if wet is yes
    question it "" {kind} {detail} {gate}
    question acres "" number
    """)
  texts = ["", each("it=7", "it=well", "it=skip", "it=7|it=8")].map(written => {
    folder = ["acres=", "acres=1"].map(rest => "wet=no|{written}|{rest}")
    report_on(folder, census: census).text(census)
  })

  expect texts[1] == texts[0]
}

test "no value, field or file goes unnamed, however many there are or however long its name" {
  census = notation.parse("""
    census ""
    question wet "" yes/no
    question it "" {each("text", "any of a, b")} {each("", "only if wet is yes")}
    """)
  padding = "x".repeat(each(1, 20, 145))
  values = List.filled_by(each(2, 9, 100), at => "{padding}-value-{at}.")
  fields = values.map(value => value.replace("value", "field"))
  pairs = "wet=no|{pairs_of("it", values)}|" + fields.map(name => "{name}=").join("|")

  // The longest names that most disks allow.
  files = ["1".pad_start(255, 'f'), "2".pad_start(255, 'f')]
  var report = Report.new()
  report.add_checked(census, files[0], checked(census, pairs))
  report.add_set_aside(files[1], :cut_short)

  text = report.text(census)
  for name in values + fields + files { expect text.contains(name) }
}

// Ways to write an answer. Those of one kind with the same `answer` mean the same.
table Spelling | kind: Str            | written: Str | answer: Int {
  upper        | "text"               | "É1"         | 1
  lower        | "text"               | " é1"        | 1
  two_chars    | "text"               | "E\u{301}1"  | 1
  no_accent    | "text"               | "E1"         | 2
  digit        | "text"               | "7"          | 3
  zero_digit   | "text"               | "07"         | 4
  plain        | "number"             | "1200"       | 1
  comma        | "number"             | "1,200"      | 1
  zeros        | "number"             | "01200.00"   | 1
  point        | "number"             | "1.200"      | 2
  well         | "one of well, river" | "well"       | 1
  capitals     | "one of well, river" | "WELL"       | 1
  river        | "one of well, river" | "River"      | 2
}

test "two spellings are one answer, and one farm, exactly when they mean the same" {
  first = each(Spelling.all)
  census = notation.parse(`census "" question id "" ` + "{first.kind} farm id")
  for second in Spelling.all.filter(other => other.kind == first.kind) {
    pairs: List<Text> = ["id={first.written}", "id={second.written}"]
    is_same = first.answer == second.answer
    both = checked(census, pairs.join("|"))
    expect both.findings.map(finding => finding.problem)
      == if is_same { [] } else { [:unclear(0, :several_answers)] }

    report = report_on([pairs.join("|")] + pairs, census: census)
    expect report.totals(census).farms == if is_same { 1 } else { 3 }
  }
}

const spaces: List<Text> = [
  " ",
  "\t",
  "\r\n",
  "\u{a0}",
  "\u{3000}",
  "\u{200b}",
  "\u{2060}",
  "\u{feff}",
]

// Reports on two forms that have these values in the question `it`.
fn report_with(census: Questionnaire, first: [Text], second: [Text]) -> Text {
  folder = [first, second].map(values => pairs_of("it", values) + "|wet=no")
  report_on(folder, census: census).text(census)
}

test "spaces of any sort at either end of a value change nothing that's printed" {
  kind = each("text", "number", "one of 7, well", "any of 7, well")
  detail = each("", "optional", "contact", "farm id", "only if wet is yes")
  census = notation.parse(`census "" question wet "" yes/no question it "" ` + "{kind} {detail}")
  for value in ["", "7", "0", "Well", "None.", "—", "0 acres", "x".repeat(160)] {
    plain = report_with(census, [value], [value])
    for space in spaces + [spaces.join(""), spaces.reversed().join("")] {
      expect report_with(census, [space + value], [value + space]) == plain
      expect report_with(census, [value], [space + value + space, value, space]) == plain
    }
  }
}
