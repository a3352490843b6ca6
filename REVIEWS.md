# Reviews

## 2027-01-06, of commit 19e9787
Three bugs, each seen in the built program. The first needs a farm id that has a condition, which the
sample census doesn't have. The other two are small.

### Bugs, worst first
**1. What's written in a farm id of unknown route gets two unrelated farmers called.**

    census "C"
    question registered "Registered?" yes/no optional
    question farm "Farm number" text farm id ask if registered is yes
    question acres "Acres?" number

- Input: both forms leave `registered` blank, and have "skip" for `farm`. `acres` is 20 on a.form, and 200
  on b.form.
- Right answer: no call. NOTES.md's rule 8 says that nothing written in a question whose route is unknown
  leads to a call, and SPEC.md that such a question isn't held against the farmer. NOTES.md does say that
  such an id is still used, but makes no exception to rule 8 for it.
- What it did: "1 farm: 1 to call" and "Farm skip: 1 point to settle", with a DIFFERENT point on Q3, while
  each form says that Q2 wasn't checked. An `accept` can't close that point. With `farm` blank too, it
  prints "2 farms: 0 to call", so it's what was written there that leads to the call.
- A ruled-out id does the same. With `only if` in place of `ask if`, two farmers who answer "no" and write
  "not registered" become "Farm not registered". It's still to call after both conflicts are accepted.

**2. A row of the log changes another farm's form, if its file's name begins with a space.**
- Input: the folder has ` a.form` (with a space first) for farm A1, whose Q3 is blank, and `a.form` for farm
  B, whose Q3 is 20. The log is `" a.form",change,Q3,999`.
- Right answer: A1's form is changed, or the row is refused. Rule 15 says that no row touches another
  form's answers, though README.md does say that cells are trimmed.
- What it did: farm B's answer went from 20 to 999, A1's stayed missing, and it exited with 0. Without
  `a.form`, the cover says "a.form isn't in the folder", so no row can settle that form.

**3. A comparison that begins with a fixed number is refused.**
- Input: `conflict "Too large." if 100 < acres`, or `if 1 + irrigated > acres`.
- Right answer: they're read as `acres > 100` and `irrigated + 1 > acres` are. README.md says that a test
  may be "two sums compared", and sets no order for their terms.
- What it did: it exited with 2, saying "no earlier question is named `100`". A test expects that message
  for `1 > 0`, so the limit may be meant, but nothing tells a clerk of it.

### For the owner to decide
Each was tried, and may be deliberate, but could hurt a user.
1. **Forms that disagree can still get "no call needed".** With `acres` under `only if grows is yes`, one
   form says yes and 20, and the other leaves the optional `grows` blank and says 200. This is NOTES.md's
   open question. It also happens with 20 and 2000 under `number to 1000`, once a clerk has accepted the
   2000 as true, since that answer stays unclear.
2. **Any placeholder that isn't a word for none is a farm's id.** Two farmers who write "unknown" become
   one farm, and a clerk is told to settle the difference between their acres. A single form whose
   required id is "?" gets "Farm ?: no call needed".
3. **If `--calls` is given twice, the first log is dropped without a word.** With `--calls mon.csv --calls
   tue.csv`, a farm that Monday's change left with two points got "no call needed", and the exit code was 0.
4. **A log can give a wrong answer with no warning.** After a question was added, a change meant for acres
   went to cows, as README.md warns. A log that's cut short in its last cell, from 200 to 2, is used too.
5. **Some damage is checked as whole, despite rule 5.** Zeros from inside an attachment through the next
   field got a farmer called about an answer that they had given. Losing the bytes from the end of one
   answer to the end of the next hid a dry farm's pump, and gave "no call needed". That form had no
   Content-Length.
6. **Some ways of writing nothing get a call on a ruled-out text question:** "N.A.", "0.0", "no" followed
   by an invisible direction mark (U+200F), and a lone U+200E or soft hyphen. The other way round,
   "ten (0 last year)" in a ruled-out number question gets none.

### Also tried, with nothing found
- 500 random censuses, each with 40 forms and 30 changes, against a separate model. All 8,732 farms had
  the expected number of points and place in the order.
- Each sample form cut at every byte, and wiped from every byte with 1, 64 and 512 zeros. All were set
  aside, except where a cut left just the first, whole copy of the doubled 107.form.
- A form twice in one file, one attached to another, a chunked one, lines like a boundary, huge headers
  and boundaries, odd attachment names, links, and the output written into the folder or given as the log.
- Logs with semicolons, in UTF-16, with a quote left open, with a repeated row, and two joined together.
- Size: 100,000 forms with a log of 200,000 rows took 4 s, and one farm of 50,000 forms 1.3 s. A chain of
  1,000 questions, and 1 MB of combining marks, took under a second each. With the caps raised, a 1.2 GB
  attachment took 7 s. Nothing crashed the splitter.
