// Opens a saved form, and refuses one that's oversized or damaged.
import system { FsError }
import ./splitter { Part, Splitter }

pub type Cap = Int where it >= 1
pub data Caps { form_bytes: Cap, parts: Cap, part_bytes: Cap }

// Why a form is set aside.
pub type Refusal =
  | too_large(Cap)
  | too_many_parts(Cap)
  | part_too_large(Cap)
  | unreadable(FsError)
  | not_a_file
  | not_a_form
  | cut_short
  | broken_boundaries
  | garbled_header
  | wiped_http_header
  | unnamed_part
  | unknown_encoding
  | no_known_field
  | not_text(Text)   // with the field's name
  | malformed(Text)  // with Go's reason

pub fn Refusal.message(self) -> Text {
  match self {
    :too_large(cap) => "oversized: it has more than {cap.with_noun("byte")}"
    :too_many_parts(cap) => "oversized: it has more than {cap.with_noun("part")}"
    :part_too_large(cap) => "oversized: a part has more than {cap.with_noun("byte")}"
    :unreadable(error) => "it can't be read: {error}"
    :not_a_file => "it's a folder, a link or something else that isn't a plain file"
    :not_a_form => "it isn't a saved form"
    :no_known_field => "it has none of this census's questions"
    :cut_short => "damaged: it's cut short"
    :broken_boundaries => "damaged: its boundaries and its parts don't match"
    :garbled_header => "damaged: a part's header isn't UTF-8"
    :wiped_http_header => "damaged: an HTTP header has a zero byte"
    :unnamed_part => "damaged: a part has no field name"
    :unknown_encoding => "a part is in a transfer encoding that can't be read"
    :not_text(name) => "damaged: the answer to {name} isn't UTF-8 text"
    :malformed(detail) => "damaged: {detail}"
  }
}

// Returns the parts of a saved form, which is a multipart body with or without its HTTP headers.
// A form with several faults is refused for the first that's found, so the checks' order matters.
pub fn open(saved: [u8], caps: Caps) -> List<Part> {
  // Whatever Go returns, a form that's accepted is within the caps.
  claim if succeeds {
    saved.size <= caps.form_bytes
      and result.size <= caps.parts
      and result.all(part => part.content.size <= caps.part_bytes)
  }

  // Its parts are the ones that Go returned, with none dropped or changed.
  claim if succeeds { last Splitter.split returned parts and parts == result }

  if saved.size > caps.form_bytes { fail Refusal.too_large(caps.form_bytes) }

  body = find_body(skip_to_start(saved))
  if body.declared_size is some(size) and body.content.size < size { fail Refusal.cut_short }

  framed_parts = check_framing(body)
  parts = split_past_caps(body, caps)
  if parts.size > caps.parts { fail Refusal.too_many_parts(caps.parts) }
  if parts.any(part => part.content.size > caps.part_bytes) {
    fail Refusal.part_too_large(caps.part_bytes)
  }

  if parts.size != framed_parts { fail Refusal.broken_boundaries }
  if parts.any(part => part.name.is_empty()) { fail Refusal.unnamed_part }
  if not parts.all(part => is_plain(part.encoding)) { fail Refusal.unknown_encoding }

  // A wiped stretch that begins among the HTTP headers may have swallowed the first parts.
  if body.headers.has(0) { fail Refusal.wiped_http_header }

  parts
}

// Passes over the byte-order mark and the empty lines that an editor may put first.
fn skip_to_start(saved: [u8]) -> [u8] {
  var rest = saved.strip_prefix("\u{feff}") else saved
  loop {
    rest = rest.strip_prefix("\r\n") else rest.strip_prefix("\n") else return rest
  }
}

// `declared_size` is the Content-Length, if the HTTP headers give one.
type Body { headers: [u8], content: [u8], boundary: List<u8>, declared_size: Int? = none }

// Fails if the file neither begins with a boundary nor has HTTP headers that name one.
fn find_body(saved: [u8]) -> Body {
  if saved.strip_prefix("--") is some(rest) {
    return Body { headers: "", content: saved, boundary: rest.cut('\n').0.trim_end() }
  }

  (headers, content) = cut_headers(saved) else fail Refusal.not_a_form
  unfolded = unfold(headers)
  content_type = header(unfolded, "Content-Type") else fail Refusal.not_a_form
  boundary = Splitter.boundary(content_type) catch e { fail Refusal.malformed(e.message) }
  declared_size = header(unfolded, "Content-Length")?.to_int()
  Body { headers, content, boundary, declared_size }
}

// Returns what comes before the first empty line, and what comes after it. A line of spaces will do
// for one, unless it's part of a folded header.
fn cut_headers(saved: [u8]) -> ([u8], [u8])? {
  var rest = saved
  loop {
    (line, some(after)) = rest.cut('\n') else return none
    before = saved[..saved.size - rest.size]
    is_folded =
      line.first() is some(' ' | '\t') and not before.is_empty() and not after.starts_with("--")
    if line.trim().is_empty() and not is_folded { return (before, after) }
    rest = after
  }
}

// A header goes on in the following lines that begin with a space or a tab.
fn unfold(headers: [u8]) -> List<u8> {
  headers.replace("\r\n", "\n").replace("\n ", " ").replace("\n\t", " ")
}

fn header(headers: [u8], name: Str) -> [u8]? {
  line = try headers.split('\n').first_where(line => is_header(line, name))
  line[name.size + 1..].trim()
}

fn is_header(line: [u8], name: Str) -> Bool {
  line.cut(':') is (before, some(_)) and before.equals_no_case_ascii(name)
}

// Go is asked for one part and one byte more than the caps allow, so that going over them shows.
// A cap may be the largest Int, but neither number can be over the size of the body.
fn split_past_caps(body: Body, caps: Caps) -> List<Part> {
  part_count = min(caps.parts, body.content.size) + 1
  part_bytes = min(caps.part_bytes, body.content.size) + 1
  Splitter.split(body.content, body.boundary, part_count, part_bytes) catch e {
    fail Refusal.malformed(e.message)
  }
}

// Refuses a body whose boundaries or parts' headers are damaged, and returns how many parts it has.
// Go can lose a part without an error, and its answer would then look blank.
fn check_framing(body: Body) -> Int {
  opening = concat(["--", body.boundary])
  closing = concat([opening, "--"])
  content = body.content.trim()

  // Go ignores what's before the first boundary.
  if content.cut('\n').0.trim_end() != opening { fail Refusal.broken_boundaries }

  var openings = 0, dispositions = 0, is_in_headers = false, is_closed = false
  for line in content.split('\n') {
    // It also ignores what's after the last.
    if is_closed { fail Refusal.broken_boundaries }

    is_closed = line.trim_end() == closing
    if line.trim_end() == opening {
      openings += 1
      is_in_headers = true
    }

    if line.trim().is_empty() { is_in_headers = false }
    if is_header(line, "Content-Disposition") { dispositions += 1 }

    // It accepts a header that has been overwritten as far as a later part's.
    if is_in_headers and line.utf8() is none { fail Refusal.garbled_header }
  }

  // It takes a form that ends among a part's headers for a whole one.
  if not is_closed { fail Refusal.cut_short }

  // It joins two parts if the boundary between them is garbled.
  if dispositions != openings { fail Refusal.broken_boundaries }

  openings
}

fn is_plain(encoding: [u8]) -> Bool {
  ["", "7bit", "8bit", "binary"].any(name => encoding.equals_no_case_ascii(name))
}
