// These tests call the real Go code.
import ./helpers { form_of }

const roomy = Caps { form_bytes: 10_000, parts: 10, part_bytes: 100 }
const whole: Text = form_of("acres=12 wet= pump=diesel")
const headers = "POST /census HTTP/1.1\r\ncontent-type: multipart/form-data; boundary=\"XyZ\"\r\n"

fn pairs_in(saved: [u8], caps: Caps = roomy) -> Text {
  open(saved, caps).map(part => "{part.name.utf8_lossy()}={part.content.utf8_lossy()}").join(" ")
}

test "a form is read with or without headers, and with either line ending" {
  saved = each("", "{headers}\r\n") + whole
  expect pairs_in(saved.replace("\r\n", each("\r\n", "\n"))) == "acres=12 wet= pump=diesel"
  expect pairs_in(saved.trim_end()) == "acres=12 wet= pump=diesel"
  expect pairs_in("{headers}Content-Length: {whole.size}\r\n\r\n{whole}")
    == "acres=12 wet= pump=diesel"
}

test "each cap allows its limit and no more" {
  exact = Caps { form_bytes: whole.size, parts: 3, part_bytes: 6 }
  expect open(whole, exact).size == 3
  expect open(whole, Caps { ..exact, form_bytes: whole.size - 1 }) fails Refusal.too_large(_)
  expect open(whole, Caps { ..exact, parts: 2 }) fails Refusal.too_many_parts(2)
  expect open(whole, Caps { ..exact, part_bytes: 5 }) fails Refusal.part_too_large(5)
}

fn is_refused(saved: [u8]) -> Bool {
  _ = open(saved, roomy) catch _ { return true }
  false
}

test "a form that's cut anywhere is refused" {
  saved = each("", "{headers}\r\n") + whole.trim_end()
  for size in 0..saved.size { expect is_refused(saved[..size]) }
}

test "no change to one byte loses a part unnoticed" {
  byte: u8 = each('?', '\n', '\r', ' ', '-', ':', '"', 0, 0xff)
  for at in 0..whole.size {
    var saved = copy whole.bytes
    saved[at] = byte
    expect is_refused(saved) or open(saved, roomy).size == 3
  }
}

test "parts that Go would pass over are noticed" {
  expect open(whole + whole, roomy) fails Refusal.broken_boundaries
  expect open("{headers}\r\n-{whole}", roomy) fails Refusal.broken_boundaries
  expect open(whole.replace("12\r\n--XyZ", "12\r\n--Xy"), roomy) fails Refusal.broken_boundaries
  expect open(whole.replace("12\r\n", "12\n"), roomy) fails Refusal.broken_boundaries
}

test "other damage has its reason" {
  expect open(each("", "Dear office,\n\nHello."), roomy) fails Refusal.not_a_form
  expect open("Content-Type: text/plain\n\n{whole}", roomy) fails Refusal.malformed(_)
  expect open(
    "{headers}Content-Length: {whole.size + 1}\r\n\r\n{whole}",
    roomy,
  ) fails Refusal.cut_short
  expect open(whole.replace("\r\n\r\n12", "\r\n12"), roomy) fails Refusal.malformed(_)
  expect open(whole.replace("name=\"wet\"", "nome=\"wet\""), roomy) fails Refusal.unnamed_part
}

fn encoded(encoding: Str, value: Str) -> Text {
  form_of("a={value}").replace("\r\n\r\n", "\r\nContent-Transfer-Encoding: {encoding}\r\n\r\n")
}

test "an encoding is undone or refused" {
  expect pairs_in(encoded("quoted-printable", "caf=C3=A9")) == "a=café"
  expect pairs_in(encoded("8BIT", "café")) == "a=café"
  expect open(encoded("base64", "MTI="), roomy) fails Refusal.unknown_encoding
}

test "any bytes are read or refused" (before: List<u8>, inside: List<u8>, position: u8) {
  at = Int(position) % whole.size
  _ = is_refused(concat([before, whole[..at], inside, whole[at..]]))
  _ = is_refused(concat([whole[..at], inside, whole[at..]]))
}
