// Applies the rows of the log of calls to the one form that they name.
import ./calls { Call }
import ./forms { CheckedForm }
import ./questionnaire { Questionnaire }

// Returns the form as if the farmer had written what the calls changed.
pub fn with_changes(census: Questionnaire, saved: CheckedForm, calls: [Call]) -> CheckedForm {
  proved require census.is_well_formed(), saved.fits(census)
  proved require every call in calls { call.fits(census) }

  var sent = saved.sent, replaced = Map<Size, List<Text>>()
  for call in calls {
    if call.action is :change(at, values) {
      _ = replaced.get_or_insert_by(at, () => saved.sent[at])
      sent[at] = values
    }
  }

  CheckedForm { ..forms.judge(census, sent, saved.unknown_fields), replaced }
}
