// Works out what a farmer meant by what was sent for one question.
import unicode

part answers_meaning

pub type Number = Decimal(6)
pub type Amount = Number where it >= 0

// The sort of answer that a question takes. A choice's options are in lower case.
pub type Kind = text | number(Bounds) | one_of(List<Text>) | any_of(List<Text>)

pub data Bounds { is_whole: Bool = false, low: Amount = 0, high: Amount? = none }

pub type Answer = blank | unclear(Flaw) | words(Text) | amount(Amount) | choices(List<Text>)

pub type Flaw = not_a_number | not_whole | too_low | too_high | not_an_option | several_answers

// Two clear answers are the same exactly when they have the same meaning, however they're written.
pub type Meaning =
  | amount(Amount)
  | text(Text)           // as a key, which is the same in any case
  | options(List<Text>)  // sorted, with no repeats

// What people write to say that they have none of something.
const words_for_nothing: List<Text> = [
  "no", "none", "nil", "nothing", "n/a", "na", "not applicable", "0", "-", "--", "–", "—",
]

// Whether the answer can be relied on to choose a route or to find a conflict.
pub fn Answer.is_clear(self) -> Bool { self is not (:blank | :unclear(_)) }

// Returns a value without the spaces at either end, of which some can't be seen.
pub fn trim(value: Str) -> Str { unicode.trim_where(value, is_space) }

// Besides white space, there's the zero-width space, the word joiner and the byte-order mark.
fn is_space(char: Char) -> Bool {
  char.is_space() or char is '\u{200b}' | '\u{2060}' | '\u{feff}'
}

// Whether a value says that the farm has some of what the question asks about. It goes by what was
// written, since "12 acres" says so even though it can't be read as an answer.
pub fn says_something(kind: Kind, value: Str) -> Bool {
  // Neither a blank nor a zero says anything, and any other digit always does.
  claim if trim(value).is_empty() { not result }
  claim if kind is :number(_) and is_written_as_zero(trim(value)) { not result }
  claim if any char in trim(value).chars { char is '1'..='9' } { result }

  words = trim(value)
  if words.is_empty() or words_for_nothing.has(words.trim_suffix(".").lower_ascii()) {
    return false
  }

  not (kind is :number(_) and has_only_zeros(words))
}

// Whether there's a 0, and no other digit of any script.
fn has_only_zeros(words: Str) -> Bool {
  words.has('0') and words.chars.all(char => char == '0' or not unicode.is_digit(char))
}

// Such as 0, 0.0 or "0 acres".
spec fn is_written_as_zero(words: Str) -> Bool {
  words.has('0') and every char in words.chars { Int(char) < 128 and char is not '1'..='9' }
}

// Returns the values that were sent, trimmed, without the empty ones and the repeats.
pub fn filled_in(sent: [Text]) -> List<Text> {
  claim result.is_empty() == sent.all(value => trim(value).is_empty())
  claim every words in result { was_written(sent, words) }
  claim every value in sent { trim(value).is_empty() or result.has(trim(value)) }

  claim result.all_distinct(words => words)

  var values = Set<Text>()
  for at, value in sent {
    invariant every words in values { was_written(sent, words) }
    invariant every earlier in sent[..at] { trim(earlier).is_empty() or values.has(trim(earlier)) }

    trimmed = trim(value)
    if not trimmed.is_empty() { _ = values.add(trimmed) }
  }

  values.keys()
}

// Returns none if the answer isn't clear.
pub fn Answer.meaning(self) -> Meaning? {
  match self {
    :blank | :unclear(_) => none
    :words(words) => Meaning.text(unicode.name_key(words))
    :amount(amount) => Meaning.amount(amount)
    :choices(choices) => Meaning.options(each_once_in_order(choices))
  }
}

fn each_once_in_order(choices: [Text]) -> List<Text> {
  claim every option: Text { result.has(option) == choices.has(option) }
  claim result.strictly_sorted((first, second) => first < second)

  var options = choices.sorted()
  options.dedup()
  options
}

// Reads all the values that a form has for one question. Ticked boxes each send their own.
pub fn interpret(kind: Kind, sent: [Text]) -> Answer {
  // An answer is blank exactly when nothing but spaces was sent.
  claim (result == :blank) == sent.all(value => trim(value).is_empty())

  // A clear number is the one that was written, and is in its question's range. Any such number is
  // clear.
  claim every amount: Amount {
    (result == :amount(amount))
      == (kind is :number(bounds)
        and is_within(amount, bounds)
        and (any words: Text { was_written(sent, words) })
        and every words: Text {
          if was_written(sent, words) { spells(words, amount) }
        })
  }

  // Clear choices are just those that were written, and are among the options.
  claim if result is :choices(choices) {
    kind is :one_of(options) | :any_of(options)
      and (kind is :any_of(_) or choices.size == 1)
      and (every choice in choices { options.has(choice) and was_chosen(sent, choice) })
      and every words: Text {
        if was_written(sent, words) { choices.has(words.lower_ascii()) }
      }
  }

  // Options that are written as their question asks are clear.
  claim if kind is :one_of(options) | :any_of(options) and result is :unclear(_) {
    (any words: Text {
      was_written(sent, words) and not options.has(words.lower_ascii())
    })
      or (kind is :one_of(_) and any first: Text, second: Text {
        was_chosen(sent, first) and was_chosen(sent, second) and first != second
      })
  }

  // Text is clear exactly when one thing was written, in whatever case, and is then as written.
  claim (result is :words(_))
    == (kind == :text and any words: Text { is_all_that_was_written(sent, words) })
  claim if result is :words(words) { is_all_that_was_written(sent, words) }

  values = filled_in(sent)
  if values.is_empty() { return :blank }

  prove every value in values { was_chosen(sent, value.lower_ascii()) }

  if are_several_answers(kind, values) { return :unclear(:several_answers) }

  prove if kind == :text { is_all_that_was_written(sent, values[0]) }

  match kind {
    :text => :words(values[0])
    :number(bounds) => interpret_number(values[0], bounds)
    :one_of(options) => interpret_choices(values[..1], options)
    :any_of(options) => interpret_choices(values, options)
  }
}

// Whether a question that takes one answer was sent more. The values have no repeats, so they're
// only one answer if they're spellings of it, as 5 and 5.0 are.
fn are_several_answers(kind: Kind, values: [Text]) -> Bool {
  values.size > 1 and match kind {
    :text => not are_all_equal(values.map(value => unicode.name_key(value)))
    :number(_) => {
      amounts = values.map(value => parse_amount(value))
      amounts.has(none) or not are_all_equal(amounts)
    }
    :one_of(_) => not are_all_equal(values.map(value => value.lower_ascii()))
    :any_of(_) => false
  }
}

fn are_all_equal<T: Equal>(items: [T]) -> Bool { items.all(item => item == items[0]) }

fn interpret_choices(values: [Text], options: [Text]) -> Answer {
  choices = values.map(value => value.lower_ascii())
  if choices.all(choice => options.has(choice)) {
    :choices(choices)
  } else {
    :unclear(:not_an_option)
  }
}

fn interpret_number(value: Str, bounds: Bounds) -> Answer {
  claim result is :amount(_) | :unclear(_)
  claim every amount: Amount {
    (result == :amount(amount)) == (spells(value, amount) and is_within(amount, bounds))
  }

  amount = parse_amount(value) else return :unclear(:not_a_number)
  if bounds.is_whole and amount.round(0, :down) != amount { return :unclear(:not_whole) }
  if amount < bounds.low { return :unclear(:too_low) }
  if bounds.high is some(high) and amount > high { return :unclear(:too_high) }

  :amount(amount)
}

// Reads a number such as 12, 0.5, .5 or 1,200.25.
pub fn parse_amount(text: Str) -> Amount? {
  // The result is the number that's written, and is none only if no Amount is.
  claim every amount: Amount { (result == some(amount)) == spells(text, amount) }

  (whole, after_point) = text.cut('.')
  fraction = after_point else ""
  digits = whole.replace(",", "")
  proof dropping_commas(whole)
  if not is_digits(digits + fraction) { return none }
  if whole.has(',') and not is_grouped_in_thousands(whole) { return none }

  Number.units(try millionths(digits, fraction))
}

// Returns none if there's a seventh decimal place that isn't 0, or if the number is too large.
fn millionths(whole: [u8], fraction: [u8]) -> Int? {
  proved require are_digits(whole), are_digits(fraction)
  claim if result is some(units) { units >= 0 }
  claim every units: Int {
    (result == some(units)) == is_millionths_of(units, whole, fraction)
  } by {
    six_places(units, whole, fraction)
  }

  places = min(fraction.size, 6)
  if fraction[places..].any(digit => digit != '0') { return none }

  concat([whole, fraction[..places], List.filled(6 - places, u8('0'))]).parse_digits(10)
}

fn is_digits(text: Str) -> Bool {
  not text.is_empty() and text.bytes.all(byte => byte.is_digit())
}

// Any other comma may be a decimal comma, so dropping it could turn 1,5 acres into 15.
fn is_grouped_in_thousands(whole: Str) -> Bool {
  claim result == has_thousands_commas(whole)

  groups = whole.split(',').list()
  1 <= groups[0].size <= 3
    and not whole.starts_with("0")
    and groups[1..].all(group => group.size == 3)
}
