import ./helpers { sent_for }
import ./notation

// Checks forms that are named 0, 1, 2 and so on.
fn farm_of(census: Questionnaire, pairs_of_forms: [Text]) -> List<Replies> {
  List.filled_by(pairs_of_forms.size, at => {
    replies_on("{at}", forms.judge(census, sent_for(census, pairs_of_forms[at])))
  })
}

// Whether two forms disagree on `it`, which is a question of this kind.
fn get_a_point(kind: Str, first: Str, second: Str) -> Bool {
  census = notation.parse(`census "" question it "" ` + kind)
  found = find(census, farm_of(census, [first, second]))
  expect find(census, farm_of(census, [second, first])) == found
  found == [0]
}

test get_a_point {
  "number", "it=20", "it=200"                  => true
  "number", "it=0", "it=0.000001"              => true
  "number", "it=1,200", "it=1200.0"            => false
  "number", "it=5|it=5.0", "it=05"             => false
  "number", "it=", "it=5"                      => false
  "number", "it=lots", "it=5"                  => false
  "number", "it=6|it=7", "it=5"                => false
  "number to 10", "it=11", "it=5"              => false
  "whole number", "it=5.5", "it=5"             => false
  "yes/no", "it=yes", "it=no"                  => true
  "yes/no", "it=yes", "it=YES"                 => false
  "one of a, none", "it=a", "it=none"          => true
  "one of a, b", "it=a", "it=c"                => false
  "any of a, b", "it=a", "it=a|it=b"           => true
  "any of a, b", "it=a|it=A", "it=a|it=b"      => true
  "any of a, b", "it=a|it=b", "it=B|it=a|it=A" => false
  "any of a, b", "", "it=a"                    => false
  "any of a, b", "it=b|it=c", "it=a"           => false
  "text", "it=20", "it=200"                    => false
}

test "an answer isn't compared if it's skipped, ruled out or of unknown route" {
  gate = each("ask if", "only if")
  census = notation.parse("""
    census ""
    question wet "" yes/no
    question power "" number {gate} wet is yes
    """)
  wet = each("no", "", "maybe")
  farm = farm_of(census, ["wet={wet}|power={each(0, 3)}", "wet=yes|power=5", "wet={wet}|power=4"])
  expect find(census, farm) == if wet == "no" { [0] } else { [] }
}

test "each question gets one point, with a line for each answer that was compared" {
  census = notation.parse("""
    census ""
    question acres "Acres?" number
    section "Water"
    question from "From?" any of well, river ask if acres > 1
    """)
  farm = farm_of(census, [
    "from=river",
    "acres=5|from=well",
    "acres=5.0|from=Well|from=river",
    "acres=1|from=river",
  ])
  expect points(census, farm) == """
    [ ] DIFFERENT: the farm's forms disagree.
          Q1 Acres?
            1: "5"
            2: "5.0"
            3: "1"

    [ ] DIFFERENT: the farm's forms disagree.
          Q2 (Water) From?
            1: "well"
            2: "Well, river"


    """
}

test "a long answer is compared whole and shown short, and a name is shown whole on one line" {
  census = notation.parse(`census "" question acres "Acres?" number`)
  name = "f".repeat(250)
  farm = [1, 2].map(last => {
    form = forms.judge(census, [[" {"0".repeat(200)}{last}\n"]])
    replies_on("{name}\n{last}", form)
  })

  lines = points(census, farm).lines().map(text => "{text}")
  for last in [1, 2] {
    expect lines[1 + last] == "        {name} {last}: \"{"0".repeat(159)}…\""
  }
}
