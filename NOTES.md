# Notes

## Open questions
None.

## Rules that must always hold
1. Nobody is called about a question that they were rightly told to skip, or whose route a blank leaves
   unknown, whatever is written there. The one exception is a ruled-out question. That gets a call exactly
   when something written there says something, unless that point is closed.
2. A blank is never taken for zero, or for any other answer. So a conflict rule is only reported if it
   would still hold whatever filled the blanks.
3. What's written off the route reaches no further than its own question. In a skipped one, it changes
   nothing on a sheet. In a ruled-out one, it never steers the route or enters a sum. In a farm id, it
   never changes another form's sheet, or gets a farm a DIFFERENT point.
4. Every required blank on the farmer's route, and every conflict, is on the farm's sheet, with the
   earlier answers that made it a problem.
5. A damaged or oversized form is never checked as if it were whole. That includes one that's wiped with
   zero bytes from inside any field but an attachment.
6. Every file in the folder is either checked or listed as set aside, and a bad one doesn't stop
   the rest.
7. No sheet depends on the spaces at either end of a value, or on whether the rules' lines end in LF, CRLF
   or a lone CR.
8. A form with changes has exactly the points that it would have if the farmer had written those answers.
9. A point is only closed by accepting that very point. If what it quotes has changed since, it's open.
10. No row of the log of calls gets a set-aside form checked, or touches a form that it doesn't name, or
    that it can't tell from another.
11. Comparing a farm's forms changes no form's own part of the sheet, and nothing on the sheet of a farm
    whose forms agree. A farm with a DIFFERENT point is never marked "no call needed".

## Other rules

### Answers
- The spaces are Unicode's white space, and the invisible U+200B, U+2060 and U+FEFF. They're dropped
  from both ends of a value, wherever it's read or quoted.
- A field that's absent, empty or only spaces is blank. So is a group of boxes with none ticked.
- A number may have up to six decimal places, and commas between thousands. It can't be negative or
  over about nine trillion. Anything else, such as "1,5", "0 acres" or "none", is unclear.
- An answer is also unclear if it's out of range or not among the options, or if a single answer was
  sent with two different values. On the route it's a point to settle, even if the question is optional.
- Values aren't different if they're the same number, as 5 and 5.0 are, or the same words in another
  case.
- Options match in any case. Field names have to match exactly.
- The words for none, which README.md lists, count in any case, and with or without a full stop.
- A word for none is a good answer to a text question, other than a required farm id. So an irrigated farm
  whose pump is "-" isn't called.
- A digit of any script, such as the １ in "１0", keeps a value from counting as 0. The ² in "0 m²"
  isn't a digit.

### Points and sheets
- A ruled-out question gets at most one point, which is a conflict that quotes what was written. It's
  never reported as unclear.
- If a sum leaves out a ruled-out question, the sheet shows the answer that ruled it out.
- A conflict rule that a blank leaves unsettled gets no point or note.
- A field that the rules don't name is noted once on the sheet, and is no reason to call.
- A farm id or a contact that was skipped isn't used. One that's ruled out, or whose route is unknown,
  is still shown, so several sheets can have the same heading.
- Sheets that need a call come first, and otherwise they're in the order of their files' names.
- A sheet shows every value of an answer that it quotes, and up to 160 columns of each, on one line,
  with control characters replaced. A file's name is never shortened.
- Only the caps limit a sheet's length, so that nothing a point rests on is hidden. A hostile form can
  print a line of over 100 KB, by many values or by combining marks.

### A farm's forms
- Farm ids match in any case. 7 and 07 are one farm if the id is a number, and two if it's text.
- A form has no id if that's blank, unclear (as two different ids are) or says nothing, such as "n/a"
  or "—". It then has a sheet to itself.
- When forms are compared, a 0 or an option such as "no" or "none" on the route is an answer like any other.
- A DIFFERENT point only lists the answers that were compared.

### Files
- One byte-order mark and then any empty lines are passed over at the start of a file, though they
  count toward its size. A line of spaces isn't empty there.
- An HTTP header goes on in the following lines that begin with a space or a tab. But a line of only
  spaces just before the first boundary ends the headers.
- A form is set aside if it has other text before its first boundary or after its last, is shorter than
  its Content-Length, has a zero byte in its HTTP headers, or has a part with no name, in base64 or with
  a header that isn't UTF-8.
- It's set aside if an answer or an attachment has a line that begins "Content-Disposition:", since
  that's how a lost boundary is noticed.
- It's set aside if a field isn't UTF-8 or has a zero byte, unless that field is an attachment: one that
  the rules don't name, and whose header gives a file name that isn't empty.
- It's set aside if it has none of the census's fields.
- Subfolders, links and unreadable files are listed as set aside. No file is moved or changed.

### The command line
- `--help` prints the help as soon as it's reached, so giving it twice is no error.

### The log of calls
- An action and a question have to match exactly, so `Change`, `q7` and `Q07` stop the run. A file's name
  has to as well, apart from the spaces at its ends, which are the same ones as for a value.
- A subfolder or a link counts among the names that a row could mean. No row can name a file whose name is
  all spaces.
- The CSV is strict. A quote inside an unquoted cell, a space outside a cell's quotes, or a CR with no LF
  stops the run. A line break inside quotes doesn't begin a row.
- Every row is checked for mistakes, even one whose form is absent or set aside.
- An empty cell before the last one counts as a cell. It's a blank value in a change, and one reason too
  many in an accept.
- A conflict rule's message is trimmed as a cell is, or one with a space at its end could never be given.
  If a message is also a question's number, the cell means the question.
- Accepting a question closes that question's own point, and no conflict rule that cites it.
- A point's values are compared as the sheet lists them: trimmed, in order, and without blanks or
  repeats. So 15 to 15.0, or "well, canal" to "canal, well", opens it again. Changing back closes it.
- An accept whose point has since changed or gone was still used, and isn't listed on the cover.
- A change is listed even if it gives the value that was there. If every changed question ends up
  skipped, there's no "Changed by phone" heading.
