import ./helpers { answers_for }
import ./notation

const rules = """
  census "Test"
  question acres "" number
  question crops "" any of rice, oats
  question rice "" number only if crops has rice
  question oats "" number only if crops has oats
  question wet "" yes/no
  question hands "" number ask if acres > 50
  """

// Returns the verdict on a last question that has these gates.
fn verdict(gates: Str, pairs: Str) -> Verdict {
  census = notation.parse("{rules} question last \"\" text {gates}")
  route = walk(census.questions, answers_for(census, pairs))
  route[route.size - 1].verdict
}

test "a question is asked if all of its gates are open" {
  expect verdict("", "") == :applies
  expect verdict("only if wet is yes ask if acres > 1", "wet=yes|acres=2") == :applies
  expect verdict("only if wet is yes ask if acres > 1", "wet=yes|acres=1") == :skipped
  expect verdict("only if wet is yes ask if acres > 1", "wet=no|acres=1") == :ruled_out
  expect verdict("only if wet is not yes and crops lacks rice", "wet=no|crops=oats") == :applies
}

test "each operator, below, at and above its limit" {
  (symbol, expected) =
    each(("<", "TFF"), ("<=", "TTF"), ("=", "FTF"), ("!=", "TFT"), (">=", "FTT"), (">", "FFT"))
  for at, acres in ["0.299999", "0.3", "0.300001"] {
    expect verdict("only if acres {symbol} 0.1 + 0.2", "acres={acres}")
      == if expected[at] == 'T' { Verdict.applies } else { Verdict.ruled_out }
  }
}

test "a blank or unclear answer is not zero, no or nothing ticked" {
  condition = each("acres = 0", "acres > 0", "acres < 5", "wet is not yes", "crops lacks rice")
  expect verdict("only if {condition}", each("", "acres=lots|wet=maybe|crops=kale")) == :unknown
}

test "a blank doesn't matter if the other answers settle the route" {
  expect verdict("only if wet is yes or acres > 1", "acres=2") == :applies
  expect verdict("only if wet is yes or acres > 1", "acres=1") == :unknown
  expect verdict("only if wet is yes and acres > 1", "acres=1") == :ruled_out
  expect verdict("only if wet is yes and acres > 1", "acres=2") == :unknown
}

test "an answer that's off the route doesn't steer it" {
  expect verdict("only if rice > 0", "crops=oats|rice=9") == :ruled_out
  expect verdict("only if rice > 0", "rice=9") == :unknown
  expect verdict("only if hands > 0", "acres=5|hands={each(0, 9)}") == :skipped
  expect verdict("only if hands > 0 or wet is yes", "acres=5|wet=no") == :skipped
}

test "a sum leaves out what's ruled out, but never a blank" {
  gate = "only if rice + oats < acres"
  expect verdict(gate, "acres=9|crops=rice|rice=8|oats=5") == :applies
  expect verdict(gate, "acres=9|crops=rice|rice=9") == :ruled_out
  expect verdict(gate, "acres=9|crops=rice|crops=oats|rice=8") == :unknown
  expect verdict("only if rice + hands < acres", "acres=9|crops=rice|rice=8") == :skipped
}

test "a ruled-out question doesn't open a gate by itself" {
  expect verdict("only if {each("rice < 5", "rice = 0", "acres > rice")}", "acres=9|crops=oats")
    == :skipped
}

test "the largest amounts add up" {
  big = "9000000000000"
  expect verdict(
    "only if rice + oats > acres + {big}",
    "acres={big}|crops=rice|crops=oats|rice={big}|oats={big}.000001",
  ) == :applies
}
