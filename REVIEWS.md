# Reviews

## 2027-01-06, of commit 19e9787
Three bugs, each seen in the built program. The first needs a farm id that has a condition, which the
sample census doesn't have. The other two are small.

### Bugs, worst first
**1. What's written in a farm id of unknown route gets two unrelated farmers called.**

    census "C"
    question registered "Registered?" yes/no optional
    question farm "Farm number" text farm id ask if registered is yes
    question acres "Acres?" number

- Input: both forms leave `registered` blank, and have "skip" for `farm`. `acres` is 20 on a.form, and 200
  on b.form.
- Right answer: no call. NOTES.md's rule 8 says that nothing written in a question whose route is unknown
  leads to a call, and SPEC.md that such a question isn't held against the farmer. NOTES.md does say that
  such an id is still used, but makes no exception to rule 8 for it.
- What it did: "1 farm: 1 to call" and "Farm skip: 1 point to settle", with a DIFFERENT point on Q3, while
  each form says that Q2 wasn't checked. An `accept` can't close that point. With `farm` blank too, it
  prints "2 farms: 0 to call", so it's what was written there that leads to the call.
- A ruled-out id does the same. With `only if` in place of `ask if`, two farmers who answer "no" and write
  "not registered" become "Farm not registered". It's still to call after both conflicts are accepted.

**2. A row of the log changes another farm's form, if its file's name begins with a space.**
- Input: the folder has ` a.form` (with a space first) for farm A1, whose Q3 is blank, and `a.form` for farm
  B, whose Q3 is 20. The log is `" a.form",change,Q3,999`.
- Right answer: A1's form is changed, or the row is refused. Rule 15 says that no row touches another
  form's answers, though README.md does say that cells are trimmed.
- What it did: farm B's answer went from 20 to 999, A1's stayed missing, and it exited with 0. Without
  `a.form`, the cover says "a.form isn't in the folder", so no row can settle that form.

**3. A comparison that begins with a fixed number is refused.**
- Input: `conflict "Too large." if 100 < acres`, or `if 1 + irrigated > acres`.
- Right answer: they're read as `acres > 100` and `irrigated + 1 > acres` are. README.md says that a test
  may be "two sums compared", and sets no order for their terms.
- What it did: it exited with 2, saying "no earlier question is named `100`". A test expects that message
  for `1 > 0`, so the limit may be meant, but nothing tells a clerk of it.

### For the owner to decide
Each was tried, and may be deliberate, but could hurt a user.
1. **Forms that disagree can still get "no call needed".** With `acres` under `only if grows is yes`, one
   form says yes and 20, and the other leaves the optional `grows` blank and says 200. This is NOTES.md's
   open question. It also happens with 20 and 2000 under `number to 1000`, once a clerk has accepted the
   2000 as true, since that answer stays unclear.
2. **Any placeholder that isn't a word for none is a farm's id.** Two farmers who write "unknown" become
   one farm, and a clerk is told to settle the difference between their acres. A single form whose
   required id is "?" gets "Farm ?: no call needed".
3. **If `--calls` is given twice, the first log is dropped without a word.** With `--calls mon.csv --calls
   tue.csv`, a farm that Monday's change left with two points got "no call needed", and the exit code was 0.
4. **A log can give a wrong answer with no warning.** After a question was added, a change meant for acres
   went to cows, as README.md warns. A log that's cut short in its last cell, from 200 to 2, is used too.
5. **Some damage is checked as whole, despite rule 5.** Zeros from inside an attachment through the next
   field got a farmer called about an answer that they had given. Losing the bytes from the end of one
   answer to the end of the next hid a dry farm's pump, and gave "no call needed". That form had no
   Content-Length.
6. **Some ways of writing nothing get a call on a ruled-out text question:** "N.A.", "0.0", "no" followed
   by an invisible direction mark (U+200F), and a lone U+200E or soft hyphen. The other way round,
   "ten (0 last year)" in a ruled-out number question gets none.

### Also tried, with nothing found
- 500 random censuses, each with 40 forms and 30 changes, against a separate model. All 8,732 farms had
  the expected number of points and place in the order.
- Each sample form cut at every byte, and wiped from every byte with 1, 64 and 512 zeros. All were set
  aside, except where a cut left just the first, whole copy of the doubled 107.form.
- A form twice in one file, one attached to another, a chunked one, lines like a boundary, huge headers
  and boundaries, odd attachment names, links, and the output written into the folder or given as the log.
- Logs with semicolons, in UTF-16, with a quote left open, with a repeated row, and two joined together.
- Size: 100,000 forms with a log of 200,000 rows took 4 s, and one farm of 50,000 forms 1.3 s. A chain of
  1,000 questions, and 1 MB of combining marks, took under a second each. With the caps raised, a 1.2 GB
  attachment took 7 s. Nothing crashed the splitter.

## 2027-01-06, a second review, of commit 3d437cc
The code hasn't changed, so the three bugs above still stand. This review looked at how the rules are read,
which ids match, files' names, parts' headers and how the command is run. It found two more bugs, each seen
in the built program. Both give a wrong "no call needed", but both need unusual input.

### Bugs, worst first
**1. If the rules' lines end in a bare CR, every rule after the first comment is dropped without a word.**

    printf 'census "C"\rquestion acres "Acres?" number\r# A check\rconflict "Too large." if acres > 100\r'

- Input: those rules, with the line ends of an old Mac text file, and one form whose `acres` is 200.
- Right answer: the conflict is reported, or the rules are refused, as a log with a bare CR is. README.md
  says that layout is free, and the same file without its comment does report the conflict.
- What it did: "1 farm: 0 to call" and "no call needed", with exit code 0 and no warning.
- The sample census does it too, if it's saved that way without its opening comment. 102.form, the dry farm
  with a pump, gets "no call needed". The only hint is a note that `pump` and two more fields were ignored.

**2. A farm id of kind `any of` names two farms if its options come in another order.**

    census "C"
    question farm "Plots" any of north, south farm id
    question acres "A" number

- Input: one form sends north and then south for `farm`, with 20 acres. The other sends south and then
  north, with 200.
- Right answer: one farm, with a DIFFERENT point on Q2. README.md says that forms with the same id share a
  sheet, and that options are the same if the same ones are chosen, in any order.
- What it did: "2 farms: 0 to call", with "no call needed" for "Farm north, south" and "Farm south, north".

### For the owner to decide
Each was tried, and may be deliberate, but could hurt a user.
1. **Some ordinary forms can't be described in the rules, and README.md doesn't say so.** The options
   `maïs`, `n/a`, `10+` and `sweet potato` are refused, and quoting doesn't help. So are the fields `año`
   and `_x`, and a number with a comma, as in `to 100,000`, which is how a sheet prints it. The exit code is
   2, but most of the errors only say "expected `section`, `question` or `conflict`".
2. **Ids that a clerk would read as one can make two farms,** so their 20 and 200 acres get "no call
   needed". It happens with "A 1" if one form has a no-break space or two spaces inside, and with "A1" if
   one ends in a direction mark. The Turkish "IŞIK-7" and "Işık-7" do it too, though NOTES.md says that ids
   match in any case.
3. **A log can't always name a file as its sheet does.** If `peña.form` has its ñ as two characters on disk,
   a row with the usual one gets "peña.form isn't in the folder". If the name is in Latin-1, the sheet shows
   `pe�a.form`, and a row with either spelling is unused.
4. **One more kind of damage is checked as whole.** If a part loses the empty line after its headers, an
   answer that has a colon and ends in a line break is read as blank. With "Kestrel: 3-inch diesel" as its
   pump, 102.form then gets "no call needed". This is README.md's gap of damage that leaves a well-formed form.
5. **In a ruled-out number question, "0½" and "l0" (with the letter l) get no call,** while a zero in another
   script, "０" or "٠", gets one.
6. **A large census with long sums is slow.** This one had three pages of 100 questions. Each later page was
   under `only if` the sum of the page before is over 0, and each question on the second also under its own
   on the first. 10,000 forms of zeros, with no points, took 98 s. With pages of 30 they took 6 s.

### Also tried, with nothing found
- Rules with CRLF, `#` inside quotes, options that look like keywords, and ranges with six decimal places.
- Parts in quoted-printable, with folded headers or an encoded field name, and an empty upload. Line
  separators and terminal controls in an answer or a file's name never broke a line of the sheet.
- A run of 60,000 forms, paused for 70 s while one was removed, one cut short and one replaced by a link.
  Just those three were set aside.
- The program and the folder reached by links, the rules and the log from pipes, an empty folder, closed
  standard streams, no main.foreign, and the largest caps.
- Size: 100,000 files set aside with 200,000 unused rows, a row of 500,000 cells followed by a million empty
  rows, and 1,000 changes and accepts on one form each took under a second. 2,000 forms of 1,000 answers
  took 12 s.

## 2027-01-07, what became of these
Fixed: the first review's bugs 1 and 2 and its question 3 (a second `--calls`), and both of the second
review's bugs. The owner has decided that the other findings stand as built.
