// Gathers the sheets by farm, under a cover that accounts for every file.
import unicode
import ./forms { CheckedForm }
import ./questionnaire { Questionnaire }
import ./sheet { shown }
import ./submission { Refusal }

pub type Report {
  farms: Map<FarmKey, Farm>,
  set_aside: List<Text>,
  pub readonly files: ProofOnly<List<File>>,  // all that have been added, in order
}
  // Each file is in one place, which is its farm's sheet or the list of those set aside.
  claim @set_aside == texts_under(none, @files)
  claim every key, farm in @farms {
    farm.forms == texts_under(key, @files) and not farm.forms.is_empty()
  }
  claim every file in @files {
    if file.farm is some(key) { @farms.has(key) }
  }
  claim @farms.values().sum(farm => farm.forms.size) + @set_aside.size == @files.size

  // A farm's points are those of its forms.
  claim every key, farm in @farms {
    farm.points == @files.filter(file => file.farm == key).sum(file => file.points)
  }

// `farm` is none if the file was set aside. `text` is its sheet, or else its line on the cover.
pub spec data File { name: Text, farm: FarmKey?, text: Text, points: Size }

// A form with no farm id is a farm by itself.
pub type FarmKey = id(Text) | file(Text)
type Farm { heading: Text, forms: List<Text> = [], points: Int = 0 }

spec fn texts_under(farm: FarmKey?, files: [File]) -> List<Text> {
  files.filter(file => file.farm == farm).map(file => file.text)
}

pub fn Report.new() -> Report {
  claim result.files.is_empty()

  Report { farms: Map(), set_aside: [], files: proof_only([]) }
}

pub fn Report.add_checked(edit self, census: Questionnaire, file_name: Str, form: CheckedForm) {
  claim @files
    == old @files + [
      File {
        name: file_name,
        farm: farm_of(census, file_name, form).0,
        text: sheet.write(census, file_name, form),
        points: form.findings.size,
      },
    ]

  (key, heading) = farm_of(census, file_name, form)
  text = sheet.write(census, file_name, form)
  @files =
    proof_only(@files + [File { name: file_name, farm: key, text, points: form.findings.size }])
  edit farm = @farms.get_or_insert(key, Farm { heading })
  farm.forms.push(text)
  farm.points += form.findings.size
}

// Returns the key and the heading of the farm that a form belongs to.
fn farm_of(census: Questionnaire, file_name: Str, form: CheckedForm) -> (FarmKey, Text) {
  match form.farm_id(census) {
    some(id) => (FarmKey.id(unicode.name_key(id)), "Farm {shown(id)}")
    none => (FarmKey.file(file_name), "Farm with no id")
  }
}

pub fn Report.add_set_aside(edit self, file_name: Str, refusal: Refusal) {
  claim @files
    == old @files
      + [File { name: file_name, farm: none, text: set_aside_line(file_name, refusal), points: 0 }]

  text = set_aside_line(file_name, refusal)
  @files = proof_only(@files + [File { name: file_name, farm: none, text, points: 0 }])
  @set_aside.push(text)
}

fn set_aside_line(file_name: Str, refusal: Refusal) -> Text {
  claim result.starts_with("  {shown(file_name)}: ")

  "  {shown(file_name)}: {shown(reason(refusal))}\n"
}

pub fn Report.set_aside_count(self) -> Size {
  claim result == @files.count(file => file.farm is none)

  @set_aside.size
}

// The farms that need a call come first.
pub fn Report.text(self, title: Str) -> Text {
  var text = @cover(title)
  for needs_call in [true, false] {
    for _, farm in @farms {
      if farm.needs_call() == needs_call { text.add(farm.text()) }
    }
  }

  text
}

fn Report.cover(self, title: Str) -> Text {
  checked = @farms.map((_, farm) => farm.forms.size).sum()
  files = checked + @set_aside.size
  var text = "{title}\n{files.with_noun("file")}: {checked.with_commas()} checked, "
  text.add("{@set_aside.size.with_commas()} set aside.\n")
  calls = @farms.count((_, farm) => farm.needs_call())
  text.add("{@farms.size.with_noun("farm")}: {calls.with_commas()} to call.\n")

  if not @set_aside.is_empty() { text.add("\nSET ASIDE, AND NOT CHECKED\n") }

  text + @set_aside.join("")
}

fn Farm.needs_call(self) -> Bool { @points > 0 }

fn Farm.text(self) -> Text {
  status = if @needs_call() { "{@points.with_noun("point")} to settle" } else { "no call needed" }
  var text = "\n{"=".repeat(72)}\n{@heading}: {status}\n"
  if @forms.size > 1 {
    text.add("This farm has {@forms.size} forms. Each was checked by itself.\n\n")
  }

  text + @forms.join("\n{"-".repeat(72)}\n")
}

fn reason(refusal: Refusal) -> Text {
  match refusal {
    :too_large(cap) => "oversized: it has more than {cap.with_noun("byte")}"
    :too_many_parts(cap) => "oversized: it has more than {cap.with_noun("part")}"
    :part_too_large(cap) => "oversized: a part has more than {cap.with_noun("byte")}"
    :unreadable(error) => "it can't be read: {error}"
    :not_a_file => "it's a folder, a link or something else that isn't a plain file"
    :not_a_form => "it isn't a saved form"
    :no_known_field => "it has none of this census's questions"
    :cut_short => "damaged: it's cut short"
    :broken_boundaries => "damaged: its boundaries and its parts don't match"
    :unnamed_part => "damaged: a part has no field name"
    :unknown_encoding => "a part is in a transfer encoding that can't be read"
    :not_utf8(name) => "damaged: the answer to {name} isn't UTF-8"
    :malformed(detail) => "damaged: {detail}"
  }
}
