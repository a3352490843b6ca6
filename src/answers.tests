const acres: Kind = :number(Bounds { high: 5000 })
const pumps: Kind = :number(Bounds { is_whole: true, low: 1 })
const yes_or_no: Kind = :one_of(["yes", "no"])
const crops: Kind = :any_of(["maize", "wheat", "none"])

test "nothing, or only spaces, is a blank of any kind" {
  kind = each(Kind.text, acres, yes_or_no, crops)
  expect interpret(kind, []) == :blank
  expect interpret(kind, ["", " \t\r\n", "\u{a0}", "\u{200b} \u{2060}\u{feff}"]) == :blank
}

test "only white space and three invisible characters are trimmed, and only from the ends" {
  for code in 0..=0xffff {
    char = Char.of(u32(code)) else continue
    padded = "{char}a{char}b{char}"
    is_trimmed = unicode.trim("{char}").is_empty() or code is 0x200b | 0x2060 | 0xfeff
    expect trim(padded) == if is_trimmed { "a{char}b" } else { padded }
    expect trim("{char}").is_empty() == is_trimmed
  }
}

test "numbers are read exactly" {
  expect interpret(acres, ["0"]) == :amount(0)
  expect interpret(acres, [" 12.5 "]) == :amount(12.5)
  expect interpret(acres, [".5"]) == :amount(0.5)
  expect interpret(acres, ["007."]) == :amount(7)
  expect interpret(acres, ["1,200.25"]) == :amount(1200.25)
  expect interpret(acres, ["0.000001"]) == :amount(0.000001)
  expect interpret(pumps, ["2.0"]) == :amount(2)
  expect interpret(pumps, ["9,000,000,000,000"]) == :amount(9_000_000_000_000)
}

test "what isn't plainly a number isn't guessed at" {
  value = each(
    "ten",
    "-",
    ".",
    ",",
    "-3",
    "+3",
    "1e3",
    "1,5",
    "0,500",
    ",500",
    "1234,567",
    "1.2.3",
    "1.200,5",
    "12 acres",
    "1 200",
    "0.0000001",
    "99999999999999999999",
  )
  expect interpret(acres, [value]) == :unclear(:not_a_number)
}

test "a number has to be within its bounds" {
  expect interpret(acres, ["5000"]) == :amount(5000)
  expect interpret(acres, ["5000.01"]) == :unclear(:too_high)
  expect interpret(pumps, ["1"]) == :amount(1)
  expect interpret(pumps, ["0"]) == :unclear(:too_low)
  expect interpret(pumps, ["1.5"]) == :unclear(:not_whole)
}

test "an amount reads back as it's printed" (amount: Amount) {
  expect parse_amount(amount.text()) == amount
  expect parse_amount(amount.text().without_trailing_zeros().with_commas()) == amount
}

test "digits are read as the library's decimals read them" {
  whole = each("", "0", "7", "0".repeat(40) + "12", "9223372036854", "9223372036855")
  fraction = each("0", "5", "000001", "0000001", "775807", "775808", "25" + "0".repeat(40))
  expect parse_amount("{whole}.{fraction}")?.units == Number.read("{whole}.{fraction}")?.units
}

test "choices have to be among the options, in any case" {
  expect interpret(yes_or_no, ["YES"]) == :choices(["yes"])
  expect interpret(yes_or_no, ["maybe"]) == :unclear(:not_an_option)
  expect interpret(crops, ["", "wheat", "maize"]) == :choices(["wheat", "maize"])
  expect interpret(crops, ["wheat", "kale"]) == :unclear(:not_an_option)
}

test "a repeated answer counts once, and different ones are unclear" {
  expect interpret(acres, ["5", "", " 5"]) == :amount(5)
  expect interpret(acres, ["5", "6"]) == :unclear(:several_answers)
  expect interpret(acres, ["lots", each("5", "many", "Lots")]) == :unclear(:several_answers)
  expect interpret(acres, ["lots", " lots"]) == :unclear(:not_a_number)
  expect interpret(yes_or_no, ["yes", "no"]) == :unclear(:several_answers)
}

test "zero, no and none don't say that there is something" {
  expect not says_something(:text, each("None.", "N/A", "-", "0", ""))
  expect not says_something(acres, each("0", "0.0", "n/a"))
  expect not says_something(yes_or_no, "no")
  expect not says_something(crops, "none")

  expect says_something(:text, "Nonesuch diesel")
  expect says_something(acres, "0.1")
  expect says_something(yes_or_no, "yes")
  expect says_something(crops, "maize")
}

test "a number says something exactly when it's above zero" (amount: Amount) {
  written = each(amount.text(), amount.text().without_trailing_zeros().with_commas())
  expect says_something(pumps, written + each("", " acres")) == (amount > 0)
}
