// Says in plain logic what a written answer means. answers.stet is proved to agree with it.
part of answers

// One of the values is these words, apart from spaces around them.
pub spec fn was_written(sent: [Text], words: Str) -> Bool {
  not words.is_empty() and any value in sent { trim(value) == words }
}

// Any other value is a blank or a repeat, perhaps in another case.
pub spec fn is_all_that_was_written(sent: [Text], words: Str) -> Bool {
  was_written(sent, words) and every other: Text {
    if was_written(sent, other) { unicode.name_key(other) == unicode.name_key(words) }
  }
}

pub spec fn was_chosen(sent: [Text], option: Str) -> Bool {
  any words: Text { was_written(sent, words) and words.lower_ascii() == option }
}

pub spec fn is_within(amount: Amount, bounds: Bounds) -> Bool {
  bounds.low <= amount
    and (if bounds.high is some(high) { amount <= high })
    and if bounds.is_whole { amount.units % 1_000_000 == 0 }
}

// The text is digits, perhaps with a point and with commas between thousands, and this is its
// value.
pub spec fn spells(text: [u8], amount: Amount) -> Bool {
  (before_point, after_point) = text.cut('.')
  whole = before_point.filter(byte => byte != ',')
  fraction = after_point else []
  whole.size + fraction.size > 0
    and are_digits(whole)
    and are_digits(fraction)
    and (not before_point.has(',') or has_thousands_commas(before_point))
    and is_millionths_of(amount.units, whole, fraction)
}

spec fn are_digits(text: [u8]) -> Bool {
  every byte in text { '0' <= byte <= '9' }
}

spec fn has_thousands_commas(text: [u8]) -> Bool {
  groups = text.parts(',')
  1 <= groups[0].size <= 3
    and text[0] != '0'
    and every at in 1..groups.size { groups[at].size == 3 }
}

// With nothing rounded, as 12.5 is 125 tenths and 12,500,000 millionths.
spec fn is_millionths_of(units: Int, whole: [u8], fraction: [u8]) -> Bool {
  units * 10.power(fraction.size) == value_of_digits(whole + fraction, 10) * 1_000_000
}

// Choices have the same meaning exactly when they have the same options.
pub proof fn same_options_mean_the_same(first: Answer, second: Answer) {
  claim if first is :choices(these) and second is :choices(those) {
    (first.meaning() == second.meaning())
      == every option: Text { these.has(option) == those.has(option) }
  }

  if first is :choices(these)
      and second is :choices(those)
      and every option: Text { these.has(option) == those.has(option) } {
    same_members_sorted(each_once_in_order(these), each_once_in_order(those), (a, b) => a < b)
  }
}

proof fn dropping_commas(text: [u8]) {
  claim text.replace(",", "") == text.filter(byte => byte != ',')
}

// So the units are the digits up to the sixth place, and any after that are zeros.
proof fn six_places(units: Int, whole: [u8], fraction: [u8]) {
  require are_digits(fraction)

  spec places = min(fraction.size, 6)
  claim is_millionths_of(units, whole, fraction)
    == (units == value_of_digits(whole + fraction[..places] + repeated_byte('0', 6 - places), 10)
      and every digit in fraction[places..] { digit == '0' })

  if fraction.size >= 6 {
    zeros_multiply_by_ten(units, whole + fraction[..6], fraction[6..])
    power_of_sum(10, 6, fraction.size - 6)
  } else {
    prove is_millionths_of(units, whole, fraction)
      == (units == value_of_digits(whole + fraction, 10) * 10.power(6 - places))
  }
}

proof fn zeros_multiply_by_ten(number: Int, head: [u8], tail: [u8]) {
  require are_digits(tail)
  claim (number * 10.power(tail.size) == value_of_digits(head + tail, 10))
    == (number == value_of_digits(head, 10) and every digit in tail { digit == '0' })

  if tail.size > 0 { zeros_multiply_by_ten(number, head, tail[..tail.size - 1]) }
}
