// Writes the cover, which accounts for every file, and for each row of the log that wasn't used.
import ./pieces
import ./printable { one_line, short_line }
import ./submission { Refusal }

pub data Totals { checked: Size, set_aside: Size, farms: Size, farms_to_call: Size }

pub data UnusedCall { row: Size, file_name: Text, why: WhyUnused }

pub table WhyUnused | words: Str {
  set_aside         | "was set aside"
  not_in_folder     | "isn't in the folder"
  several_files     | "could mean more than one file"
  no_such_point     | "has no such point"
}

// `set_aside` has the line of each file that was.
pub fn write(title: Str, totals: Totals, set_aside: [Text], unused: [UnusedCall]) -> Text {
  claim result.starts_with(totals.text(title))
  claim every line in set_aside { result.contains(line) }

  var top = totals.text(title)
  if not set_aside.is_empty() { top.add("\nSET ASIDE, AND NOT CHECKED\n") }
  proof pieces.join_has_each(set_aside, "")
  top + set_aside.join("") + unused_text(unused)
}

pub fn Totals.text(self, title: Str) -> Text {
  files = @checked + @set_aside
  "{title}\n{files.with_noun("file")}: {@checked.with_commas()} checked, "
    + "{@set_aside.with_commas()} set aside.\n"
    + "{@farms.with_noun("farm")}: {@farms_to_call.with_commas()} to call.\n"
}

pub fn set_aside_line(file_name: Str, refusal: Refusal) -> Text {
  claim result.starts_with("  {one_line(file_name)}: ")

  "  {one_line(file_name)}: {short_line(refusal.message())}\n"
}

fn unused_text(unused: [UnusedCall]) -> Text {
  if unused.is_empty() { return "" }

  lines = unused.sorted_by(call => call.row).map(call => unused_line(call))
  "\nCALLS NOT USED\n" + lines.join("")
}

fn unused_line(call: UnusedCall) -> Text {
  "  row {call.row}: {one_line(call.file_name)} {call.why.words}\n"
}
