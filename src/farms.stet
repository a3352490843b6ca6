// Writes one farm's sheet, from those of its forms and the points on which they disagree.
import ./differences { Replies }
import ./pieces
import ./questionnaire { Questionnaire }

// `forms` has each form's own part of the sheet, and `form_points` counts the open points on those.
pub data Farm {
  heading: Text,
  forms: List<Text> = [],
  form_points: Size = 0,
  replies: List<Replies> = [],
}

fn Farm.points(self, census: Questionnaire) -> Int {
  @form_points + differences.find(census, @replies).size
}

pub fn Farm.needs_call(self, census: Questionnaire) -> Bool { @points(census) > 0 }

pub fn Farm.text(self, census: Questionnaire) -> Text {
  claim result.starts_with(@banner(census))
  claim result.contains(differences.points(census, @replies))
  claim every form in @forms { result.contains(form) }

  var top = @banner(census)
  if @forms.size > 1 {
    top.add("This farm has {@forms.size} forms. Each was checked by itself.\n\n")
  }

  divider = "\n{"-".repeat(72)}\n"
  above_forms = top + differences.points(census, @replies)
  proof pieces.join_has_each(@forms, divider)
  proof pieces.joined_has_both(top, differences.points(census, @replies))
  above_forms + @forms.join(divider)
}

fn Farm.banner(self, census: Questionnaire) -> Text {
  // A clerk is only told that no call is needed if the farm has no points.
  claim result.ends_with(": no call needed\n") == (@points(census) <= 0)
  claim if @points(census) > 0 {
    result.ends_with(": {@points(census).with_noun("point")} to settle\n")
  }

  // In particular, never if two of its forms disagree, whatever has been closed.
  claim if not differences.all_agree(census, @replies) {
    not result.ends_with(": no call needed\n")
  }

  points = @points(census)
  status = if points > 0 { "{points.with_noun("point")} to settle" } else { "no call needed" }
  "\n{"=".repeat(72)}\n{@heading}: {status}\n"
}
