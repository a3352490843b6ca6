// Says in plain logic what the rows for a form do to it. settling.stet is proved to agree with it.
part of settling

// The values of the question at `at` are those of its last change, or else the saved ones.
spec fn values_after(saved: [Text], at: Int, calls: [Call]) -> [Text] {
  last = calls.last() else return saved
  if last.action is :change(question, values) and question == at { return values }
  values_after(saved, at, calls[..calls.size - 1])
}

spec fn is_sent_after(sent: [List<Text>], saved: [List<Text>], calls: [Call]) -> Bool {
  sent.size == saved.size
    and every at in 0..saved.size { sent[at] == values_after(saved[at], at, calls) }
}

// The saved values are kept for just the questions that a call changes.
spec fn are_replaced(replaced: Map<Size, List<Text>>, saved: [List<Text>], calls: [Call]) -> Bool {
  every at in 0..saved.size {
    if any call in calls { call.action is :change(question, _) and question == at } {
      replaced.get(at) == saved[at]
    } else {
      not replaced.has(at)
    }
  }
}

// The reason of the last call that accepted this very point, when it quoted the values that it has
// in `now`.
spec fn reason_for(
  census: Questionnaire,
  saved: [List<Text>],
  calls: [Call],
  finding: Finding,
  now: [List<Text>],
) -> Text? {
  last = calls.last() else return none
  earlier = calls[..calls.size - 1]
  if last.action is :accept(subject, reason)
      and names(census, subject, finding.problem)
      and stood_after(census, saved, earlier, finding, now) {
    return reason
  }

  reason_for(census, saved, earlier, finding, now)
}

spec fn names(census: Questionnaire, subject: Subject, problem: Problem) -> Bool {
  match subject {
    :question(at) => findings.question_of(problem) == at
    :conflict(message) => problem is :conflict(at)
      and at < census.conflicts.size
      and answers.trim(census.conflicts[at].message) == message
  }
}

// Once those calls had been made, the form had this point, and it quoted the same values as in
// `now`.
spec fn stood_after(
  census: Questionnaire,
  saved: [List<Text>],
  calls: [Call],
  finding: Finding,
  now: [List<Text>],
) -> Bool {
  opaque
  any sent: List<List<Text>> {
    is_sent_after(sent, saved, calls)
      and census.is_well_formed()
      and sent.size == census.questions.size
      and forms.judge(census, sent) returns _
      and forms.judge(census, sent).findings.has(finding)
      and has_same_values(finding, sent, now)
  }
}

// Each question that the point quotes has the same values on both forms.
spec fn has_same_values(finding: Finding, earlier: [List<Text>], later: [List<Text>]) -> Bool {
  earlier.size == later.size and every at in 0..later.size {
    if findings.question_of(finding.problem) == at or finding.causes.has(at) {
      answers.filled_in(earlier[at]) == answers.filled_in(later[at])
    }
  }
}

// The calls leave just one set of values, so this form settles what stood after them.
proof fn stood_on(
  form: CheckedForm,
  census: Questionnaire,
  saved: [List<Text>],
  calls: [Call],
  now: [List<Text>],
) {
  require is_sent_after(form.sent, saved, calls), form.is_as_if_written(census)
  claim every finding: Finding {
    stood_after(census, saved, calls, finding, now)
      == (form.findings.has(finding) and has_same_values(finding, form.sent, now))
  }
}
