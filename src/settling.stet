// Applies the rows of the log of calls to the one form that they name.
import ./answers
import ./calls { Call, Subject }
import ./findings { Finding, Problem }
import ./forms { CheckedForm }
import ./questionnaire { Questionnaire }

// `unmatched` has the accepts that found no point at their rows.
pub data Settled { form: CheckedForm, unmatched: List<Call> = [] }

pub fn settle(census: Questionnaire, take saved: CheckedForm, calls: [Call]) -> Settled {
  proved require census.is_well_formed(), saved.fits(census)
  proved require every call in calls { call.fits(census) }

  if calls.is_empty() { return Settled { form: saved } }

  // The last state is worked out first, so that no accept has to keep a copy of what it quoted.
  form = with_changes(census, saved, calls)
  var earlier = saved, is_stale = false
  var closed = Map<Problem, Text>(), unmatched = List<Call>()
  for call in calls {
    match call.action {
      :change(at, values) => {
        earlier.sent[at] = values
        is_stale = true
      }
      :accept(subject, reason) => {
        if is_stale { earlier = forms.judge(census, take earlier.sent) }
        is_stale = false

        accepted = earlier.findings.filter(finding => is_about(census, finding.problem, subject))
        if accepted.is_empty() { unmatched.push(call) }
        for finding in accepted {
          if still_stands(finding, earlier, form) { closed[finding.problem] = reason }
        }
      }
    }
  }

  Settled { form: CheckedForm { ..form, closed }, unmatched }
}

// Returns the form as if the farmer had written what the calls changed.
fn with_changes(census: Questionnaire, saved: CheckedForm, calls: [Call]) -> CheckedForm {
  proved require census.is_well_formed(), saved.fits(census)
  proved require every call in calls { call.fits(census) }

  var sent = saved.sent, replaced = Map<Size, List<Text>>()
  for call in calls {
    if call.action is :change(at, values) {
      _ = replaced.get_or_insert_by(at, () => saved.sent[at])
      sent[at] = values
    }
  }

  CheckedForm { ..forms.judge(census, sent), unknown_fields: saved.unknown_fields, replaced }
}

fn is_about(census: Questionnaire, problem: Problem, subject: Subject) -> Bool {
  match problem {
    :missing(at) | :unclear(at, _) | :contradiction(at) => subject == :question(at)
    :conflict(at) => subject == :conflict(answers.trim(census.conflicts[at].message))
  }
}

// Whether a point of the earlier form is on the later one, and quotes the same values there.
fn still_stands(finding: Finding, earlier: CheckedForm, later: CheckedForm) -> Bool {
  later.findings.has(finding) and finding.questions().all(at => {
    answers.filled_in(earlier.sent[at]) == answers.filled_in(later.sent[at])
  })
}
