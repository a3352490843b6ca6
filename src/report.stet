// Gathers the checked forms by farm, and puts the cover and the farms' sheets in order.
import ./calls { Call }
import ./cover { Totals, UnusedCall, WhyUnused }
import ./differences { Replies }
import ./farm_ids { FarmKey, Identity }
import ./farms { Farm }
import ./forms { CheckedForm }
import ./pieces
import ./questionnaire { Questionnaire }
import ./sheet
import ./submission { Refusal }

pub type Report {
  farms: Map<FarmKey, Farm>,
  checked: Size = 0,
  set_aside: List<Text>,
  pub readonly unused: List<UnusedCall> = [],
  pub readonly files: ProofOnly<List<File>>,  // all that have been added, in order
}
  // Each file is in one place, which is its farm's sheet or the list of those set aside.
  claim @set_aside == texts_under(none, @files)
  claim every key, farm in @farms {
    farm.forms == texts_under(key, @files) and not farm.forms.is_empty()
  }
  claim every file in @files {
    if file.farm is some(key) { @farms.has(key) }
  }
  claim @checked == @files.count(file => file.farm is not none)

  // A farm has the open points and the replies of just its own forms.
  claim every key, farm in @farms { farm.form_points == points_on(key, @files) }
  claim every key, farm in @farms { farm.replies == replies_from(key, @files) }

// `farm` is none if the file was set aside. `text` is its sheet, or else its line on the cover.
pub spec data File { name: Text, farm: FarmKey?, text: Text, points: Size, replies: Replies }

spec fn texts_under(farm: FarmKey?, files: [File]) -> List<Text> {
  files.filter(file => file.farm == farm).map(file => file.text)
}

spec fn points_on(farm: FarmKey, files: [File]) -> Int {
  files.filter(file => file.farm == farm).sum(file => file.points)
}

spec fn replies_from(farm: FarmKey, files: [File]) -> List<Replies> {
  files.filter(file => file.farm == farm).map(file => file.replies)
}

// One more file adds to its own farm, and to no other.
proof fn adding_a_file(files: [File], last: File) {
  claim every farm: FarmKey? {
    texts_under(farm, files + [last])
      == if last.farm == farm {
        texts_under(farm, files) + [last.text]
      } else {
        texts_under(farm, files)
      }
  }

  claim every farm: FarmKey {
    points_on(farm, files + [last])
      == points_on(farm, files) + if last.farm == farm { last.points } else { 0 }
  }

  claim every farm: FarmKey {
    replies_from(farm, files + [last])
      == if last.farm == farm {
        replies_from(farm, files) + [last.replies]
      } else {
        replies_from(farm, files)
      }
  }
}

pub fn Report.new() -> Report {
  claim result.files.is_empty()

  Report { farms: Map(), set_aside: [], files: proof_only([]) }
}

pub fn Report.add_checked(edit self, census: Questionnaire, file_name: Str, form: CheckedForm) {
  proved require form.fits(census)
  claim @files
    == old @files + [
      File {
        name: file_name,
        farm: farm_ids.identify(census, file_name, form).key,
        text: sheet.write(census, file_name, form),
        points: form.open_points(),
        replies: differences.replies_on(file_name, form),
      },
    ]

  Identity { key, heading } = farm_ids.identify(census, file_name, form)
  text = sheet.write(census, file_name, form)
  points = form.open_points()
  replies = differences.replies_on(file_name, form)
  spec file = File { name: file_name, farm: key, text, points, replies }
  proof adding_a_file(@files, file)
  prove if not @farms.has(key) { @files.filter(each => each.farm == key).is_empty() }
  @files = proof_only(@files + [file])
  @checked += 1
  edit farm = @farms.get_or_insert(key, Farm { heading })
  farm.forms.push(text)
  farm.form_points = Size.of(farm.form_points + points) else panic("every point takes up memory")
  farm.replies.push(replies)
}

pub fn Report.add_set_aside(edit self, file_name: Str, refusal: Refusal) {
  claim @files
    == old @files + [
      File {
        name: file_name,
        farm: none,
        text: cover.set_aside_line(file_name, refusal),
        points: 0,
        replies: Replies { file_name },
      },
    ]

  text = cover.set_aside_line(file_name, refusal)
  @files = proof_only(
    @files + [File { name: file_name, farm: none, text, points: 0, replies: Replies { file_name } }]
  )
  @set_aside.push(text)
}

pub fn Report.add_unused(edit self, rows: [Call], why: WhyUnused) {
  claim @files == old @files

  @unused += rows.map(call => UnusedCall { row: call.row, file_name: call.file_name, why })
}

pub fn Report.set_aside_count(self) -> Size {
  claim result == @files.count(file => file.farm is none)

  @set_aside.size
}

// The farms that need a call come first.
pub fn Report.text(self, census: Questionnaire) -> Text {
  claim result
    == @cover(census) + @sheets(census, needs_call: true) + @sheets(census, needs_call: false)

  // No file's sheet or line is left out.
  claim every file in @files { result.contains(file.text) }

  @cover(census) + @sheets(census, needs_call: true) + @sheets(census, needs_call: false)
}

// One of the farm's forms has an open point, or two of them disagree.
spec fn has_a_point(census: Questionnaire, files: [File], farm: FarmKey) -> Bool {
  (any file in files { file.farm == farm and file.points > 0 })
    or not differences.all_agree(census, replies_from(farm, files))
}

// Returns the sheets of the farms that need a call, or of those that don't.
fn Report.sheets(self, census: Questionnaire, needs_call: Bool) -> Text {
  claim result
    == @farms.keys()
      .filter(key => has_a_point(census, @files, key) == needs_call)
      .map(key => @farms[key].text(census))
      .join("")
  claim every file in @files {
    if file.farm is some(key) and has_a_point(census, @files, key) == needs_call {
      result.contains(file.text)
    }
  }

  texts = @farms_where(census, needs_call).map(key => @farms[key].text(census))
  proof pieces.join_has_each(texts, "")  // Each farm's sheet is in the result.
  prove every file in @files {
    if file.farm is some(key) and has_a_point(census, @files, key) == needs_call {
      texts.join("").contains(file.text)
    }
  } by {
    // The file is on its farm's sheet, which is one of these.
    if file.farm is some(key) {
      prove @farms[key].forms.has(file.text)
      prove @farms[key].text(census).contains(file.text)
      prove texts.has(@farms[key].text(census))
      prove texts.join("").contains(@farms[key].text(census))
      pieces.piece_of_a_piece(texts.join(""), @farms[key].text(census), file.text)
    }
  }

  texts.join("")
}

fn Report.farms_where(self, census: Questionnaire, needs_call: Bool) -> List<FarmKey> {
  // A farm is called exactly if one of its forms has an open point, or two of them disagree.
  claim result == @farms.keys().filter(key => has_a_point(census, @files, key) == needs_call)

  prove every key, farm in @farms {
    if farm.needs_call(census) returns _ {
      farm.needs_call(census) == has_a_point(census, @files, key)
    }
  }

  @farms.keys().filter(key => @farms[key].needs_call(census) == needs_call)
}

fn Report.cover(self, census: Questionnaire) -> Text {
  claim result.starts_with(@totals(census).text(census.title))
  claim every file in @files {
    if file.farm is none { result.contains(file.text) }
  }

  cover.write(census.title, @totals(census), @set_aside, @unused)
}

fn Report.totals(self, census: Questionnaire) -> Totals {
  claim result.checked == @files.count(file => file.farm is not none)
  claim result.set_aside == @files.count(file => file.farm is none)
  claim result.farms == @farms.size
  claim result.farms_to_call == @farms.keys().count(key => has_a_point(census, @files, key))

  Totals {
    checked: @checked,
    set_aside: @set_aside_count(),
    farms: @farms.size,
    farms_to_call: @farms_where(census, needs_call: true).size,
  }
}
