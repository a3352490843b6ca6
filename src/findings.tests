import ./helpers { answers_for }
import ./notation

const rules = """
  census "Test"
  question acres "" number
  question wet "" yes/no
  question wet_acres "" number only if wet is yes
  question pump "" text only if wet_acres > 0
  question hands "" number ask if acres > 50 or wet_acres > 20
  question remarks "" one of good, bad optional
  conflict "" if wet_acres > acres
  """

fn findings_for(pairs: Str, more_rules: Str = "") -> List<Finding> {
  census = notation.parse("{rules} {more_rules}")
  find(census, route.walk(census.questions, answers_for(census, pairs)))
}

fn finding(problem: Problem, take causes: Causes = []) -> Finding { Finding { problem, causes } }

test "a form that follows its route needs no call" {
  expect findings_for("acres=10 wet=no") == []
  expect findings_for("acres=60 wet=yes wet_acres=60 pump=diesel hands=0") == []
}

test "a pump without irrigation is traced to the answer that ruled it out" {
  expect findings_for("acres=10 wet=no pump=diesel") == [finding(:contradiction(3), [1])]
  expect findings_for("acres=10 wet=yes wet_acres=0 pump=diesel")
    == [finding(:contradiction(3), [2])]
}

test "nobody is called about a question they were told to skip" {
  expect findings_for("acres=10 wet=no wet_acres={each("0", "n/a")} pump=None") == []
  expect findings_for("acres=10 wet=no hands={each("3", "lots")}") == []
}

test "a required blank comes with just the answers that made it required" {
  expect findings_for("wet=no") == [finding(:missing(0))]
  expect findings_for("acres=60 wet=no") == [finding(:missing(4), [0])]
  expect findings_for("acres=30 wet=yes wet_acres=30")
    == [finding(:missing(3), [2]), finding(:missing(4), [2])]
}

test "what depends on a blank isn't held against the farmer" {
  expect findings_for("acres=10") == [finding(:missing(1))]
  expect findings_for("acres=10 wet_acres=99 pump=diesel hands=lots") == [finding(:missing(1))]
  expect findings_for("acres=10 wet=yes pump=diesel") == [finding(:missing(2), [1])]
}

test "an unclear answer is asked again, even if it was optional" {
  expect findings_for("acres=ten wet=no remarks=so-so")
    == [finding(:unclear(0, :not_a_number)), finding(:unclear(5, :not_an_option))]
}

test "a conflict needs every answer that it compares" {
  expect findings_for("acres=0 wet=yes wet_acres=5 pump=hand") == [finding(:conflict(0), [0, 2])]
  expect findings_for("wet=yes wet_acres=5 pump=hand") == [finding(:missing(0))]
}

test "a conflict cites the answer that left a question out of its sum" {
  expect findings_for("acres=60 wet=no hands=1", `conflict "" if wet_acres + hands < 2`)
    == [finding(:conflict(1), [1, 4])]
}
