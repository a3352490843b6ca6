# Notes

## Open questions
- **Is an answer to a skipped question worth a call?** The spec wants the pump on a farm with no
  irrigated land caught, and also wants nobody called about a question they were rightly told to
  skip. So the rules say which kind of skip each one is. After `ask if`, whatever was written is
  ignored. After `only if`, an answer that says there is something contradicts the earlier answer,
  and the call is about that contradiction. A blank, a 0 or a "none" there never leads to a call.
- **What does a crop that isn't grown add to a total?** A question that an `only if` has ruled out
  is left out of a sum, because the farmer's earlier answer says there is none, and the sheet shows
  that answer. Any other blank leaves the sum unknown.
- **Which form counts when a farm sent two?** Nothing says which is newer, so each is checked by
  itself, and both go on the farm's one sheet.

## Rules that must always hold
1. Nobody is called about a question they were rightly told to skip. The one thing reported there
   is an answer that contradicts an earlier one.
2. A blank is never taken for zero, or for any other answer.
3. When a blank leaves the route unknown, the questions that depend on it aren't held against the
   farmer.
4. Every required blank on the farmer's route, and every conflict, is on the farm's sheet, with the
   earlier answers that made it a problem.
5. A damaged or oversized form is never checked as if it were whole.
6. Every file in the folder is either checked or listed as set aside, and a bad one doesn't stop
   the rest.

## Other rules
- A field that's absent, empty or only spaces is blank. So is a group of boxes with none ticked.
- A number may have up to six decimal places, and commas between thousands. It can't be negative or
  over about nine trillion. Anything else, such as "1,5" or "12 acres", is unclear.
- An answer is also unclear if it's out of range or not among the options, or if a single answer was
  sent with two different values. On the route it's a point to settle, even if the question is
  optional. Off the route it's ignored.
- Options match in any case. Field names have to match exactly.
- The words for "none" are no, none, nil, nothing, n/a, na, not applicable, 0, -, --, – and —, in
  any case, and with or without a full stop.
- A field that the rules don't name is noted on the sheet, and is no reason to call. A form with none
  of the census's fields is set aside.
- A form is set aside if it has text before its first boundary or after its last, is shorter than its
  Content-Length, has a part with no name or in base64, or has an answer that isn't UTF-8.
- Subfolders, links and unreadable files are listed as set aside. No file is moved or changed.
- Farm ids match in any case. A form with no id, or one such as "n/a", has a sheet to itself.
- Sheets that need a call come first, and otherwise they're in the order of their files' names.
- A sheet shows up to 160 columns of an answer, on one line, with control characters replaced.
