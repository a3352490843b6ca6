// Gathers the sheets by farm, under a cover that accounts for every file.
import unicode
import ./forms { CheckedForm }
import ./questionnaire { Questionnaire }
import ./sheet { shown }
import ./submission { Refusal }

pub type Report { farms: Map<FarmKey, Farm>, set_aside: List<Text> }

// A form with no farm id is a farm by itself.
type FarmKey = id(Text) | file(Text)
type Farm { heading: Text, forms: List<Text> = [], points: Int = 0 }

pub fn Report.new() -> Report { Report { farms: Map(), set_aside: [] } }

pub fn Report.add_checked(edit self, census: Questionnaire, file_name: Str, form: CheckedForm) {
  (key, heading) = match form.farm_id(census) {
    some(id) => (FarmKey.id(unicode.name_key(id)), "Farm {shown(id)}")
    none => (FarmKey.file(file_name), "Farm with no id")
  }

  edit farm = @farms.get_or_insert(key, Farm { heading })
  farm.forms.push(sheet.write(census, file_name, form))
  farm.points += form.findings.size
}

pub fn Report.add_set_aside(edit self, file_name: Str, refusal: Refusal) {
  @set_aside.push("{shown(file_name)}: {shown(reason(refusal))}")
}

pub fn Report.set_aside_count(self) -> Size { @set_aside.size }

// The farms that need a call come first.
pub fn Report.text(self, title: Str) -> Text {
  var text = @cover(title)
  for needs_call in [true, false] {
    for _, farm in @farms {
      if farm.needs_call() == needs_call { text.add(farm.text()) }
    }
  }

  text
}

fn Report.cover(self, title: Str) -> Text {
  checked = @farms.map((_, farm) => farm.forms.size).sum()
  files = checked + @set_aside.size
  var text = "{title}\n{files.with_noun("file")}: {checked.with_commas()} checked, "
  text.add("{@set_aside.size.with_commas()} set aside.\n")
  calls = @farms.count((_, farm) => farm.needs_call())
  text.add("{@farms.size.with_noun("farm")}: {calls.with_commas()} to call.\n")

  if not @set_aside.is_empty() { text.add("\nSET ASIDE, AND NOT CHECKED\n") }
  for line in @set_aside { text.add("  {line}\n") }

  text
}

fn Farm.needs_call(self) -> Bool { @points > 0 }

fn Farm.text(self) -> Text {
  status = if @needs_call() { "{@points.with_noun("point")} to settle" } else { "no call needed" }
  var text = "\n{"=".repeat(72)}\n{@heading}: {status}\n"
  if @forms.size > 1 {
    text.add("This farm has {@forms.size} forms. Each was checked by itself.\n\n")
  }

  text + @forms.join("\n{"-".repeat(72)}\n")
}

fn reason(refusal: Refusal) -> Text {
  match refusal {
    :too_large(cap) => "oversized: it has more than {cap.with_noun("byte")}"
    :too_many_parts(cap) => "oversized: it has more than {cap.with_noun("part")}"
    :part_too_large(cap) => "oversized: a part has more than {cap.with_noun("byte")}"
    :unreadable(error) => "it can't be read: {error}"
    :not_a_file => "it's a folder, a link or something else that isn't a plain file"
    :not_a_form => "it isn't a saved form"
    :no_known_field => "it has none of this census's questions"
    :cut_short => "damaged: it's cut short"
    :broken_boundaries => "damaged: its boundaries and its parts don't match"
    :unnamed_part => "damaged: a part has no field name"
    :unknown_encoding => "a part is in a transfer encoding that can't be read"
    :not_utf8(name) => "damaged: the answer to {name} isn't UTF-8"
    :malformed(detail) => "damaged: {detail}"
  }
}
