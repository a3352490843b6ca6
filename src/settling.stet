// Applies the rows of the log of calls to the one form that they name.
import ./answers
import ./calls { Call, Subject }
import ./findings { Finding, Problem }
import ./forms { CheckedForm }
import ./questionnaire { Questionnaire }

part settling_meaning

// `unmatched` has the accepts that found no point at their rows.
pub data Settled { form: CheckedForm, unmatched: List<Call> = [] }

pub fn settle(census: Questionnaire, take saved: CheckedForm, calls: [Call]) -> Settled {
  proved require census.is_well_formed(), saved.fits(census)
  proved require saved.is_as_if_written(census), saved.replaced.is_empty(), saved.closed.is_empty()
  proved require every call in calls { call.fits(census) }
  claim result.form.fits(census)

  // The route and the points are those of a farmer who had written the changed answers.
  claim is_sent_after(result.form.sent, saved.sent, calls) and result.form.is_as_if_written(census)
  claim result.form.is_judged_by(census)
  claim are_replaced(result.form.replaced, saved.sent, calls)

  // A point is closed exactly when a call accepted that very point, and what it quotes is the same.
  claim every finding in result.form.findings {
    result.form.closed.get(finding.problem)
      == reason_for(census, saved.sent, calls, finding, result.form.sent)
  }

  if calls.is_empty() { return Settled { form: saved } }

  // The last state is worked out first, so that no accept has to keep a copy of what it quoted.
  form = with_changes(census, saved, calls)
  spec written = saved.sent
  var earlier = saved, is_stale = false
  var closed = Map<Problem, Text>(), unmatched = List<Call>()
  for done, call in calls {
    invariant is_sent_after(earlier.sent, written, calls[..done])
    invariant is_stale or (earlier.fits(census) and earlier.is_as_if_written(census))
    invariant every finding in form.findings {
      closed.get(finding.problem) == reason_for(census, written, calls[..done], finding, form.sent)
    }

    match call.action {
      :change(at, values) => {
        earlier.sent[at] = values
        is_stale = true
      }
      :accept(subject, reason) => {
        if is_stale { earlier = forms.judge(census, take earlier.sent) }
        is_stale = false

        accepted = points_about(census, earlier, subject)
        if accepted.is_empty() { unmatched.push(call) }
        proof stood_on(earlier, census, written, calls[..done], form.sent)
        close(edit closed, accepted, reason, earlier, form)
      }
    }
  }

  Settled { form: CheckedForm { ..form, closed }, unmatched }
}

// Returns the form as if the farmer had written what the calls changed.
fn with_changes(census: Questionnaire, saved: CheckedForm, calls: [Call]) -> CheckedForm {
  proved require census.is_well_formed(), saved.fits(census)
  proved require every call in calls { call.fits(census) }
  claim result.fits(census) and result.is_as_if_written(census)
  claim is_sent_after(result.sent, saved.sent, calls)
  claim are_replaced(result.replaced, saved.sent, calls)

  var sent = saved.sent, replaced = Map<Size, List<Text>>()
  for call in calls {
    if call.action is :change(at, values) {
      _ = replaced.get_or_insert_by(at, () => saved.sent[at])
      sent[at] = values
    }
  }

  CheckedForm { ..forms.judge(census, sent), unknown_fields: saved.unknown_fields, replaced }
}

fn points_about(census: Questionnaire, form: CheckedForm, subject: Subject) -> List<Finding> {
  proved require form.fits(census)
  claim every finding: Finding {
    result.has(finding) == (form.findings.has(finding) and names(census, subject, finding.problem))
  }

  form.findings.filter(finding => match finding.problem {
    :missing(at) | :unclear(at, _) | :names_no_farm(at) | :contradiction(at) =>
      subject == :question(at)
    :conflict(at) => subject == :conflict(answers.trim(census.conflicts[at].message))
  })
}

// Closes each point of the later form that was accepted on the earlier one, if it still quotes the
// same values.
fn close(
  edit closed: Map<Problem, Text>,
  accepted: [Finding],
  reason: Str,
  earlier: CheckedForm,
  later: CheckedForm,
) {
  proved require earlier.sent.size == later.sent.size
  proved require later.findings.all_distinct(finding => finding.problem)
  proved require every finding in later.findings {
    every at in finding.questions() { at < later.sent.size }
  }

  claim every finding in later.findings {
    if accepted.has(finding) and has_same_values(finding, earlier.sent, later.sent) {
      closed.get(finding.problem) == reason
    } else {
      closed.get(finding.problem) == (old closed).get(finding.problem)
    }
  }

  for done, finding in later.findings {
    invariant every position, each in later.findings {
      if position < done
          and accepted.has(each)
          and has_same_values(each, earlier.sent, later.sent) {
        closed.get(each.problem) == reason
      } else {
        closed.get(each.problem) == (old closed).get(each.problem)
      }
    }

    if accepted.has(finding) and is_unchanged(finding, earlier.sent, later.sent) {
      closed[finding.problem] = reason
    }
  }
}

// Values are compared as a sheet would quote them, but unshortened.
fn is_unchanged(finding: Finding, earlier: [List<Text>], later: [List<Text>]) -> Bool {
  proved require earlier.size == later.size, every at in finding.questions() { at < later.size }
  claim result == has_same_values(finding, earlier, later)

  finding.questions().all(at => answers.filled_in(earlier[at]) == answers.filled_in(later[at]))
}
