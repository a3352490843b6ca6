// These tests call the real Go code.
import ./helpers { form_of, roomy, with_encoding }

const whole: Text = form_of("acres=12|wet=|pump=diesel")
const headers = "POST /census HTTP/1.1\r\ncontent-type: multipart/form-data; boundary=\"XyZ\"\r\n"

fn pairs_in(saved: [u8]) -> Text {
  open(saved, roomy).map(part => "{part.name.utf8_lossy()}={part.content.utf8_lossy()}").join("|")
}

test "a form is read with or without headers, and with either line ending" {
  saved = each("", "{headers}\r\n") + whole
  expect pairs_in(saved.replace("\r\n", each("\r\n", "\n"))) == "acres=12|wet=|pump=diesel"
  expect pairs_in(saved.trim_end()) == "acres=12|wet=|pump=diesel"
  expect pairs_in("{headers}Content-Length: {whole.size}\r\n\r\n{whole}")
    == "acres=12|wet=|pump=diesel"
}

test "each cap allows its limit and no more" {
  exact = Caps { form_bytes: whole.size, parts: 3, part_bytes: 6 }
  expect open(whole, exact).size == 3
  expect open(whole, Caps { ..exact, form_bytes: whole.size - 1 }) fails Refusal.too_large(_)
  expect open(whole, Caps { ..exact, parts: 2 }) fails Refusal.too_many_parts(2)
  expect open(whole, Caps { ..exact, part_bytes: 5 }) fails Refusal.part_too_large(5)
}

fn is_refused(saved: [u8], caps: Caps = roomy) -> Bool {
  _ = open(saved, caps) catch _ { return true }
  false
}

test "a form that's cut anywhere is refused" {
  saved = each("", "{headers}\r\n") + whole.trim_end()
  for size in 0..saved.size { expect is_refused(saved[..size]) }
}

test "no change to one byte loses a part unnoticed" {
  byte: u8 = each('?', '\n', '\r', ' ', '-', ':', '"', 0, 0xff)
  for at in 0..whole.size {
    var saved = copy whole.bytes
    saved[at] = byte
    expect is_refused(saved) or open(saved, roomy).size == 3
  }
}

test "parts that Go would pass over are noticed" {
  expect open(whole + whole, roomy) fails Refusal.broken_boundaries
  expect open("{headers}\r\n-{whole}", roomy) fails Refusal.broken_boundaries
  expect open(whole.replace("12\r\n--XyZ", "12\r\n--Xy"), roomy) fails Refusal.broken_boundaries
  expect open(whole.replace("12\r\n", "12\n"), roomy) fails Refusal.broken_boundaries
}

test "other damage has its reason" {
  expect open(each("", "Dear office,\n\nHello."), roomy) fails Refusal.not_a_form
  expect open("Content-Type: text/plain\n\n{whole}", roomy) fails Refusal.malformed(_)
  expect open(
    "{headers}Content-Length: {whole.size + 1}\r\n\r\n{whole}",
    roomy,
  ) fails Refusal.cut_short
  expect open(whole.replace("\r\n\r\n12", "\r\n12"), roomy) fails Refusal.malformed(_)
  expect open(whole.replace("name=\"wet\"", "nome=\"wet\""), roomy) fails Refusal.unnamed_part
  expect open("{headers}Host: \u{0}\r\n\r\n{whole}", roomy) fails Refusal.wiped_http_header
}

// Faults that a form can have together, in the order that decides which one it's refused for.
type Fault =
  | too_large
  | wrong_content_type
  | under_its_length
  | text_before_start
  | garbled_header
  | text_after_end
  | no_end
  | second_disposition
  | header_without_colon
  | too_many_parts
  | part_too_large
  | part_lost_by_go
  | unnamed_part
  | unknown_encoding
  | wiped_http_header

// Each fault is in a part of its own. A ? stands for a byte that isn't UTF-8.
fn refusal_of(faults: [Fault]) -> Refusal? {
  var head = copy headers, body = form_of("a=1|b=2|c=3|d=four|e=5|f=6|g=7|h=8|i=9"), caps = roomy
  for fault in faults {
    match fault {
      :too_large => caps.form_bytes = 1
      :wrong_content_type => head = head.replace("multipart/form-data", "text/plain")
      :under_its_length => head.add("Content-Length: 9999\r\n")
      :text_before_start => body = "Dear office,\r\n{body}"
      :garbled_header => body = body.replace(`"a"`, `"a?"`)
      :text_after_end => body.add("Yours, Ann\r\n")
      :no_end => body = body.replace("--XyZ--\r\n", "")
      :second_disposition => body = body.replace("\n2\r", "\nContent-Disposition: 2\r")
      :header_without_colon => body = body.replace("\r\n\r\n3", "\r\n3")
      :too_many_parts => caps.parts = 7
      :part_too_large => caps.part_bytes = 3
      :part_lost_by_go => body = body.replace("5\r\n", "5\n")
      :unnamed_part => body = body.replace(`name="g"`, `nome="g"`)
      :unknown_encoding => body = with_encoding(body, "h", "base64")
      :wiped_http_header => head.add("Host: \u{0}\r\n")
    }
  }

  _ = open("{head}\r\n{body}".bytes.replace("?", [0xff]), caps) catch refusal { return refusal }
  none
}

test "a form with two faults is refused for the one that comes first" {
  for at, first in Fault.all {
    expect refusal_of([first]) is not none
    for second in Fault.all[at + 1..] {
      // There's no text after an end that's missing.
      if (first, second) == (:text_after_end, :no_end) { continue }
      expect refusal_of([first, second]) == refusal_of([first])
    }
  }
}

test Refusal.message {
  :not_a_form          => "it isn't a saved form"
  :no_known_field      => "it has none of this census's questions"
  :wiped_http_header   => "damaged: an HTTP header has a zero byte"
  :unnamed_part        => "damaged: a part has no field name"
  :unknown_encoding    => "a part is in a transfer encoding that can't be read"
  :not_text("pump")    => "damaged: the answer to pump isn't UTF-8 text"
  :malformed("a typo") => "damaged: a typo"
}

fn encoded(encoding: Str, value: Str) -> Text { with_encoding(form_of("a={value}"), "a", encoding) }

test "an encoding is undone or refused" {
  expect pairs_in(encoded("quoted-printable", "caf=C3=A9")) == "a=café"
  expect pairs_in(encoded("8BIT", "café")) == "a=café"
  expect open(encoded("base64", "MTI="), roomy) fails Refusal.unknown_encoding
}

test "any bytes are read or refused" (before: List<u8>, inside: List<u8>, position: u8) {
  at = Int(position) % whole.size
  for caps in [roomy, Caps { ..roomy, parts: 10, part_bytes: 100 }] {
    _ = is_refused(concat([before, whole[..at], inside, whole[at..]]), caps)
    _ = is_refused(concat([whole[..at], inside, whole[at..]]), caps)
  }
}

// Bits of an answer that come close to looking like the end of its part.
table Piece     | bytes: [u8] {
  word          | "12"
  line_end      | "\r\n"
  line_feed     | "\n"
  return_alone  | "\r"
  space         | " "
  dashes        | "--"
  near_boundary | "--Xy"
  long_boundary | "--XyZ1"
  header        | "Content-Type: text/plain"
  escape        | "=41"
}

type Pieces = List<Piece> where it.size <= 8
type Values = List<Pieces> where it.size <= 5

test "each part of a whole form comes back byte for byte" (values: Values) {
  // The padding takes the parts across the end of Go's first buffer.
  padding = "x".repeat(each(0, 3950))
  contents = [concat([padding])] + values.map(pieces => concat(pieces.map(piece => piece.bytes)))
  var pairs = List<Text>()
  for at, content in contents { pairs.push("q{at}={content.utf8_lossy()}") }

  parts = open(form_of(pairs.join("|")), roomy)
  expect parts.map(part => "{part.name.utf8_lossy()}={part.content.utf8_lossy()}") == pairs
}

test "a part that's over the cap is refused, and is never cut to fit" {
  cap = each(1, 4095, 4096, 4097)
  for size in [cap - 1, cap, cap + 1, cap + 2, 2 * cap] {
    saved = form_of("a=1|b={"9".repeat(size)}|c=1")
    caps = Caps { ..roomy, part_bytes: cap }
    if size <= cap {
      expect open(saved, caps).map(part => part.content.size) == [1, size, 1]
    } else {
      expect open(saved, caps) fails Refusal.part_too_large(_)
    }
  }
}

test "a form that has lost or repeated a boundary or a header is refused" {
  lines = whole.lines()
  for at, line in lines {
    lost = lines[..at] + lines[at + 1..]
    repeated = lines[..=at] + lines[at..]
    if line.starts_with("--") or line.starts_with("Content-") {
      expect is_refused(lost.join("\r\n")) and is_refused(repeated.join("\r\n"))
    }
  }
}

// Each _ is a place where a header may be folded.
const foldable =
  "Content-Type:_multipart/form-data;_boundary=XyZ\r\nAccept: a,_b\r\nContent-Length:_"

test "a form reads the same however its file begins and its HTTP headers are folded" {
  start = each("", "\u{feff}") + each("", "\n", "\r\n", "\r\n\n\r\n")
  line_end = each("\r\n", "\n")
  body = whole.replace("\r\n", line_end)
  expect pairs_in(start + body) == "acres=12|wet=|pump=diesel"

  gap = each(" ", "\r\n ", "\r\n\t", " \r\n \t ", "\r\n \r\n ")
  head = (each("", "POST / HTTP/1.1\r\n") + foldable.replace("_", gap)).replace("\r\n", line_end)
  rest = line_end + each("", " ") + line_end + body
  expect pairs_in("{start}{head}{body.size}{rest}") == "acres=12|wet=|pump=diesel"
  expect open("{start}{head}{body.size + 1}{rest}", roomy) fails Refusal.cut_short
}

test "what's passed over at the start counts toward a form's size" {
  saved = "\u{feff}\r\n{whole}"
  expect open(saved, Caps { ..roomy, form_bytes: saved.size }).size == 3
  expect open(saved, Caps { ..roomy, form_bytes: saved.size - 1 }) fails Refusal.too_large(_)
}

test "nothing else is passed over at the start" {
  start = each("\u{feff}\u{feff}", "\n\u{feff}", " \r\n", "\n\t\n", "\r", " ", "\u{200b}", "\n40\n")
  expect open(start + whole, roomy) fails Refusal.not_a_form
  expect open(" \r\n{headers}\r\n{whole}", roomy) fails Refusal.not_a_form
}
