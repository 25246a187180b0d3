# Notes

## Rules that must always hold
1. A question that I wasn't shown is never counted as wrong.
2. Versions with no chain of shared questions are never put on one scale, or ranked together. The
   questions of one bank scale count as chained together.
3. I get a finite estimate and error bar, even with a perfect or a zero score.
4. A suspect key is flagged, and never changed. Answers are marked by the key as it was given.
5. Giving the key's answer never lowers my estimate, for the same fitted questions.
6. I'm not rated lower because my version was harder. Versions with fewer than 10 students on a scale
   bend this rule, and README.md says by how much.
7. An `NA` or the like never counts against me unless the person running it said that it's a real
   answer.
8. A right answer is never left out as not shown, with or without `--exact-case`.
9. If I answered only banked questions, my estimate and error bar come from my answers and the bank
   alone, whoever else is in the file.
10. A banked question's scale, key and numbers never change, however many terms it's carried through.
11. Asking for ranks changes no ability, error bar or other result.
12. If you and I gave the same answers to the same questions, in any versions and any order of rows,
    we get the same estimate, rank and percentile.
13. On average, my pass mark doesn't grow steadily harder or easier just because a bank is carried
    through more terms.
14. Small versions firm up a link between larger ones only through the questions that they share.
15. A question that only weakly linked versions answered never joins the bank. A version is weakly
    linked if its link error is above 0.25, and a small version has the link error of its group.

## Other rules
These are the rules that neither SPEC.md nor README.md gives.

### Reading the files
- Spaces around a cell, a marker or a real answer are ignored, and so is the case of a column's
  name. Semicolons, tabs or bars can separate the cells.
- A one-letter answer is one Unicode character, so a letter with a separate combining accent isn't
  one. It's only changed if it has a one-character capital, so `ß` stays `ß`. Other answers, names,
  markers and real answers have to match exactly.
- `--not-shown` outranks the other options. A blank marker leaves out every blank answer, even with
  `--blank-is-wrong`, and an answer that `--real-answer` also names is left out.
- A second attempt is a second counted answer to a question, by one student in one version. A row
  that's left out isn't an attempt, and its question needn't be in the key.

### Scales and versions
- Only counted answers link students. A version's name doesn't, so one version can be on two scales.
  Nor does a student who takes two versions, who gets an estimate for each and counts as two in the
  totals.
- The scales that aren't the bank's are numbered after its highest, from the largest. Those with
  students are printed in order of number. Students keep the file's order, and questions the key's.
- Only shared questions place a named version on the scale. Its own aren't assumed to be like others'.
- Without a bank, link errors measure from the largest version of 10 or more, even if the small ones
  outnumber it.
- In link errors, only answers join the students of small versions, even those of one version. Each
  counts toward the group's average by the information in their answers.
- With `--two-stage`, the versions table and the notes know just one version, `(unnamed)`.

### Questions and levels
- A question with a sharpness below 0.1 has no difficulty.
- A suspect question keeps its weight, unless it's backwards, with a sharpness of zero or less. Even
  then it's marked by the key, and links versions.
- A question gets only its most telling concern, and easier and harder than banked come last, in that
  order. An unchosen key needs 20 answers. Flat means a sharpness below 0.3, with at least 5 right and
  5 wrong answers.
- Ability levels are checked from -3 to 3, in steps of 0.5. On a bank's scale, the pool includes the
  scale's unanswered banked questions that are in the key.
- In the `suspects` and `options` exports, a cell that a spreadsheet would run as a formula gets a
  leading `'`. The other exports keep ids exact.

### A scale's notes
A scale gets each of these notes that applies, in this order:
1. Whether it's the bank's, if there's a bank that isn't empty.
2. That a fit didn't converge, even if it's only the second one that measures drift.
3. That the key is outvoted: a wrong option, other than a blank, is more popular than the key on more
   than half of the questions.
4. Which versions are weakly linked.
5. How many questions have fewer than 50 answers, leaving out the banked ones.
6. Which versions' keys are outvoted, by their own students on the scale and on the questions that
   those have a counted answer for.
7. How many versions are small.
8. That `--two-stage` may be needed. For this, a question is shared if each of the scale's versions of
   10 or more has a counted answer for it.

### The bank
- A bank's limits, for a row that's read or saved, are a difficulty from -20 to 20, and a sharpness
  from 0.1 to 20. A new question has to be within them before it's rounded to four decimals.
- A scale's number is a positive whole number below 2^63, written without a decimal point.
- A bank's key is compared with the key file's as an answer would be. A banked question needn't be in
  the key.
- A header alone is an empty bank, which is the same as none.
- `--csv bank` prints the given bank's rows first, in order, with their five cells as written, less
  any spaces around them. Other columns are dropped. The new rows follow by scale, in the key's order.
- On a bank's scale, each version's mean and spread are fitted around the banked questions. The new
  questions with 50 or more answers are drawn toward a sharpness that's learned from them, and not
  toward a fixed one, so that a pass mark holds steady (rule 13).
- On a bank's scale, the report always has the versions table.
- A banked question's move is measured with its banked sharpness, by a second fit whose numbers are
  used for nothing else.
