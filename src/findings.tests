import ./helpers { answers_for, sent_for }
import ./notation

const rules = """
  census "Test"
  question acres "" number
  question wet "" yes/no
  question wet_acres "" number only if wet is yes
  question pump "" text only if wet_acres > 0
  question hands "" number ask if acres > 50 or wet_acres > 20
  question remarks "" one of good, bad optional
  conflict "" if wet_acres > acres
  """

fn findings_for(pairs: Str, more_rules: Str = "") -> List<Finding> {
  census = notation.parse("{rules} {more_rules}")
  find(census, sent_for(census, pairs), route.walk(census.questions, answers_for(census, pairs)))
}

fn finding(problem: Problem, take causes: Causes = []) -> Finding { Finding { problem, causes } }

test "a form that follows its route needs no call" {
  expect findings_for("acres=10|wet=no") == []
  expect findings_for("acres=60|wet=yes|wet_acres=60|pump=diesel|hands=0") == []
}

test "a pump without irrigation is traced to the answer that ruled it out" {
  expect findings_for("acres=10|wet=no|pump=diesel") == [finding(:contradiction(3), [1])]
  expect findings_for("acres=10|wet=yes|wet_acres=0|pump=diesel")
    == [finding(:contradiction(3), [2])]
}

test "nobody is called about a question they were told to skip" {
  expect findings_for("acres=10|wet=no|wet_acres={each("0", "n/a")}|pump=None") == []
  expect findings_for("acres=10|wet=no|hands={each("3", "lots")}") == []
}

test "a required blank comes with just the answers that made it required" {
  expect findings_for("wet=no") == [finding(:missing(0))]
  expect findings_for("acres=60|wet=no") == [finding(:missing(4), [0])]
  expect findings_for("acres=30|wet=yes|wet_acres=30")
    == [finding(:missing(3), [2]), finding(:missing(4), [2])]
}

test "what depends on a blank isn't held against the farmer" {
  expect findings_for("acres=10") == [finding(:missing(1))]
  expect findings_for("acres=10|wet_acres=99|pump=diesel|hands=lots") == [finding(:missing(1))]
  expect findings_for("acres=10|wet=yes|pump=diesel") == [finding(:missing(2), [1])]
}

test "an unclear answer is asked again, even if it was optional" {
  expect findings_for("acres=ten|wet=no|remarks=so-so")
    == [finding(:unclear(0, :not_a_number)), finding(:unclear(5, :not_an_option))]
}

test "a conflict needs every answer that it compares" {
  expect findings_for("acres=0|wet=yes|wet_acres=5|pump=hand") == [finding(:conflict(0), [0, 2])]
  expect findings_for("wet=yes|wet_acres=5|pump=hand") == [finding(:missing(0))]
}

test "a conflict cites the answer that left a question out of its sum" {
  expect findings_for("acres=60|wet=no|hands=1", `conflict "" if wet_acres + hands < 2`)
    == [finding(:conflict(1), [1, 4])]
}

// What a clerk would make of `rules` by hand, with none of the program's logic.
fn by_hand(acres: Str, wet: Str, wet_acres: Str, pump: Str, hands: Str) -> List<Finding> {
  var found = asked_number(0, acres, [])
  if wet == "" { found.push(finding(:missing(1))) }
  if wet == "maybe" { found.push(finding(:unclear(1, :not_an_option))) }

  if wet == "yes" { found += asked_number(2, wet_acres, [1]) }
  if wet == "no" and wet_acres != "" and wet_acres != "0" {
    found.push(finding(:contradiction(2), [1]))
  }

  irrigated = if wet == "yes" { wet_acres.to_int() } else { none }
  if pump == "" and irrigated is some(n) and n > 0 { found.push(finding(:missing(3), [2])) }
  if pump == "diesel" and wet == "no" { found.push(finding(:contradiction(3), [1])) }
  if pump == "diesel" and irrigated == 0 { found.push(finding(:contradiction(3), [2])) }

  var why_large = List<Size>()
  if acres.to_int() is some(n) and n > 50 { why_large.push(0) }
  if irrigated is some(n) and n > 20 { why_large.push(2) }
  if not why_large.is_empty() { found += asked_number(4, hands, why_large) }

  if irrigated is some(part) and acres.to_int() is some(whole) and part > whole {
    found.push(finding(:conflict(0), [0, 2]))
  }

  found
}

fn asked_number(at: Size, written: Str, causes: [Size]) -> List<Finding> {
  if written == "" { return [finding(:missing(at), causes)] }
  if written == "lots" { [finding(:unclear(at, :not_a_number), causes)] } else { [] }
}

test "every mix of answers gives what a clerk would find by hand" {
  acres = each("", "lots", "0", "20", "50", "51")
  wet = each("", "maybe", "yes", "no")
  wet_acres = each("", "lots", "0", "20", "21", "60")
  pump = each("", "none", "diesel")
  hands = each("", "lots", "3")
  expect findings_for("acres={acres}|wet={wet}|wet_acres={wet_acres}|pump={pump}|hands={hands}")
    == by_hand(acres, wet, wet_acres, pump, hands)
}

// What can become of a term of a sum. It adds `least`, or if it `is_open`, any amount from that up.
table Term      | gate: Str                   | written: Str | least: Int | is_open: Bool | is_answered: Bool {
  zero          | "ask if wet is no"          | "0"          | 0          | false         | true
  five          | "ask if wet is no"          | "5"          | 5          | false         | true
  blank         | "ask if wet is no"          | ""           | 0          | true          | false
  unclear       | "ask if wet is no"          | "101"        | 0          | true          | false
  skipped       | "ask if wet is yes"         | "50"         | 0          | true          | false
  unknown_route | "only if unanswered is yes" | "50"         | 0          | true          | false
  ruled_out     | "only if wet is yes"        | "50"         | 0          | false         | false
}

fn is_so(left: Int, symbol: Str, right: Int) -> Bool {
  symbol.has(if left < right { '<' } else if left > right { '>' } else { '=' })
}

test "a sum is a conflict exactly when it has an answer, and nothing else could put it right" {
  first = each(Term.all)
  second = each(Term.all)
  limit = each(Term.all)
  (symbol, mirrored) = each(("<", ">"), ("<=", ">="), ("=", "="), (">=", "<="), (">", "<"))
  for extra in [0, 5, 6] {
    census = notation.parse("""
      census ""
      question wet "" yes/no
      question unanswered "" yes/no
      question first "" number to 100 {first.gate}
      question second "" number to 100 {second.gate}
      question limit "" number to 100 {limit.gate}
      conflict "" if first + second + {extra} {symbol} limit
      conflict "" if limit {mirrored} first + second + {extra}
      """)
    pairs = "wet=no|first={first.written}|second={second.written}|limit={limit.written}"
    steps = route.walk(census.questions, answers_for(census, pairs))
    found = find(census, sent_for(census, pairs), steps)

    least = first.least + second.least + extra
    most = if first.is_open or second.is_open { least + 100 } else { least }
    is_due = (first.is_answered or second.is_answered)
      and limit.is_answered
      and is_so(least, symbol, limit.least)
      and is_so(most, symbol, limit.least)

    var cited = List<Size>()
    if first == :ruled_out or second == :ruled_out { cited.push(0) }
    if first.is_answered { cited.push(2) }
    if second.is_answered { cited.push(3) }
    cited.push(4)
    expect found.filter(point => point.problem is :conflict(_))
      == if is_due { [finding(:conflict(0), cited), finding(:conflict(1), cited)] } else { [] }
  }
}

test "a sum that's already too large counts in an `and` or an `or` like any test that holds" {
  sum = "acres + hands > 5"
  expect findings_for("acres=10|wet=no", `conflict "" if wet is yes and ` + sum) == []
  expect findings_for("acres=10|wet=no", `conflict "" if wet is no and ` + sum)
    == [finding(:conflict(1), [0, 1])]
  expect findings_for("acres=10|wet=no", `conflict "" if wet is yes or ` + sum)
    == [finding(:conflict(1), [0])]
  expect findings_for("acres=10|wet=no", `conflict "" if wet is no or ` + sum)
    == [finding(:conflict(1), [0, 1])]
}
