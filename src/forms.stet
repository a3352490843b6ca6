// Checks one saved form against the questionnaire.
import ./answers
import ./causes { Causes }
import ./findings { Finding, Problem }
import ./questionnaire { Question, Questionnaire }
import ./route { Step }
import ./splitter { Part }
import ./submission { Caps, Refusal }

// `sent` and `steps` have an item for each question. If a call has changed a question, `sent` has
// its new values, and `replaced` has those of the saved form. `closed` has the reason for each
// finding that a call has closed.
pub data CheckedForm {
  sent: List<List<Text>>,
  steps: List<Step>,
  findings: List<Finding>,
  unknown_fields: List<Text> = [],
  replaced: Map<Size, List<Text>> = Map(),
  closed: Map<Problem, Text> = Map(),
}

// A closed point is no reason to call.
pub fn CheckedForm.open_points(self) -> Size {
  claim (result == 0) == every finding in @findings { @closed.has(finding.problem) }

  @findings.count(finding => not @closed.has(finding.problem))
}

pub fn check(census: Questionnaire, saved: [u8], caps: Caps) -> CheckedForm {
  proved require census.is_well_formed()
  claim if succeeds { result.fits(census) }

  // The answers are those in this form's parts, which were opened under these caps.
  claim if succeeds {
    any submission.open(opened, limits) returned parts {
      opened == saved
        and limits == caps
        and are_sorted_from(parts, census, result.sent, result.unknown_fields)
    }
  }

  claim if succeeds {
    result.is_judged_by(census) and result.is_as_if_written(census)
  }

  claim if succeeds { result.has_just_the_required_blanks(census) }
  claim if succeeds { result.replaced.is_empty() and result.closed.is_empty() }

  // A form that opens is only refused if it can't be read as answers to this census.
  claim if fails {
    submission.open failed _
      or any submission.open(_, _) returned parts { not are_answers_to(census, parts) }
  }

  (sent, unknown_fields) = sort_parts(census, submission.open(saved, caps))
  CheckedForm { ..judge(census, sent), unknown_fields }
}

// Walks the route and finds the problems, whether the values were written or given by phone.
pub fn judge(census: Questionnaire, take sent: List<List<Text>>) -> CheckedForm {
  proved require census.is_well_formed(), sent.size == census.questions.size
  claim result.sent == sent
  claim result.fits(census) and result.is_judged_by(census)
  claim result.has_just_the_required_blanks(census)

  given = List.filled_by(sent.size, at => answers.interpret(census.questions[at].kind, sent[at]))
  steps = route.walk(census.questions, given)
  found = findings.find(census, sent, steps)
  prove every at, question in census.questions {
    findings.is_problem(census, sent, steps, :missing(at))
      == (question.is_required
        and route.is_asked(question, steps[..at])
        and every value in sent[at] { answers.trim(value).is_empty() })
  }

  CheckedForm { sent, steps, findings: found }
}

// Returns the values for each question, and the names of the other fields. Refuses a form whose
// fields aren't text, or aren't this census's.
fn sort_parts(census: Questionnaire, parts: [Part]) -> (List<List<Text>>, List<Text>) {
  proved require census.is_well_formed()
  claim succeeds == are_answers_to(census, parts)
  claim if succeeds { are_sorted_from(parts, census, result.0, result.1) }

  var sent = List.filled(census.questions.size, List<Text>()), unknown_fields = List<Text>()
  for done, part in parts {
    invariant are_sorted_from(parts[..done], census, sent, unknown_fields)
    invariant every earlier in parts[..done] { is_readable(earlier, census) }

    name = part.name.utf8_lossy()
    if census.find(name) is some(at) {
      sent[at].push(text_of(part) else fail Refusal.not_text(name))
    } else {
      // Nobody reads this field, but damage in it may have taken answers with it.
      is_attachment = not part.file_name.is_empty()
      if not is_attachment and text_of(part) is none { fail Refusal.not_text(name) }
      unknown_fields.push(name)
    }
  }

  // Some other survey's form would look like a farmer who had answered nothing.
  if sent.all(values => values.is_empty()) { fail Refusal.no_known_field }

  (sent, unknown_fields)
}

// Returns none if the part isn't UTF-8, or has a zero byte. Nobody types one of those, and a wiped
// stretch of them may have swallowed the next parts.
fn text_of(part: Part) -> Str? {
  if part.content.has(0) { none } else { part.content.utf8() }
}

// Each question has the contents of just the parts that bear its name, in order.
spec fn are_sorted_from(
  parts: [Part],
  census: Questionnaire,
  sent: [List<Text>],
  unknown_fields: [Text],
) -> Bool {
  sent.size == census.questions.size
    and (every at, question in census.questions {
      sent[at].map(value => value.bytes)
        == parts.filter(part => is_for(part, question)).map(part => part.content)
    })
    and unknown_fields.map(name => name.bytes)
      == parts.filter(part => not is_known(part, census)).map(part => part.name.utf8_lossy())
}

spec fn are_answers_to(census: Questionnaire, parts: [Part]) -> Bool {
  (any part in parts { is_known(part, census) })
    and every part in parts { is_readable(part, census) }
}

// Only an attachment that answers no question may hold any bytes.
spec fn is_readable(part: Part, census: Questionnaire) -> Bool {
  is_text(part.content) or (not part.file_name.is_empty() and not is_known(part, census))
}

spec fn is_text(content: [u8]) -> Bool { is_utf8(content) and not content.has(0) }

spec fn is_known(part: Part, census: Questionnaire) -> Bool {
  any question in census.questions { is_for(part, question) }
}

spec fn is_for(part: Part, question: Question) -> Bool { part.name.utf8_lossy() == question.name }

// The route and the findings are the ones that follow from what was sent.
pub spec fn CheckedForm.is_judged_by(self, census: Questionnaire) -> Bool {
  @sent.size == census.questions.size
    and route.follows_the_rules(census.questions, @steps)
    and (every at, question in census.questions {
      answers.interpret(question.kind, @sent[at]) returns _
        and @steps[at].answer == answers.interpret(question.kind, @sent[at])
    })
    and findings.are_the_problems(census, @sent, @steps, @findings)
    and (any known: List<Causes> { findings.cite_their_causes(census, @steps, known, @findings) })
    and every finding in @findings { findings.is_explained(census, @steps, finding) }
}

// In the farmer's terms, a blank gets a call exactly if its question is required and was to be
// asked.
spec fn CheckedForm.has_just_the_required_blanks(self, census: Questionnaire) -> Bool {
  @fits(census) and every at, question in census.questions {
    (any finding in @findings { finding.problem == :missing(at) })
      == (question.is_required
        and route.is_asked(question, @steps[..at])
        and every value in @sent[at] { answers.trim(value).is_empty() })
  }
}

// It has the route and the findings that any form with these values gets.
pub spec fn CheckedForm.is_as_if_written(self, census: Questionnaire) -> Bool {
  census.is_well_formed()
    and @sent.size == census.questions.size
    and judge(census, @sent) returns _
    and @steps == judge(census, @sent).steps
    and @findings == judge(census, @sent).findings
}

// It has an item for each question, and its findings only name what's in the census.
pub spec fn CheckedForm.fits(self, census: Questionnaire) -> Bool {
  @sent.size == census.questions.size
    and @steps.size == census.questions.size
    and every finding in @findings { finding.fits(census) }
}
