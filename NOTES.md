# Notes

## Open questions
- How should `--rank` treat a class that's on several scales? Its ticket ranks each student against
  the whole class, but that would put unlinked versions on one scale, against rule 2. So today each
  scale is ranked by itself, and each has a rank 1.
- Should one weakly linked small version mark all the small ones as weak? Today they're judged by
  their average, so that one dropout can't keep a whole class's questions out of the bank. A few
  weakly linked ones among many firm ones may go unnamed.

## Rules that must always hold
1. A question that I wasn't shown is never counted as wrong.
2. Versions with no chain of shared questions are never put on one scale. The questions of one bank
   scale count as chained together.
3. I get a finite estimate and error bar, even with a perfect or a zero score.
4. A suspect key is flagged, and never changed. Answers are marked by the key as it was given.
5. Giving the key's answer never lowers my estimate, for the same fitted questions.
6. I'm not rated lower because my version was harder.
7. An `NA` or the like never counts against me unless the person running it said that it's a real
   answer.
8. A right answer is never left out as not shown, with or without `--exact-case`.
9. If I answered only banked questions, my estimate and error bar come from my answers and the bank
   alone, whoever else is in the file.
10. A banked question's scale, key and numbers never change, however many terms it's carried through.
11. Asking for ranks changes no ability, error bar or other result.
12. If you and I gave the same answers to the same questions, we get the same rank and percentile.
13. On average, my pass mark doesn't grow steadily harder or easier just because a bank is carried
    through more terms.
14. Small versions firm up a link between larger ones only through the questions that they share.
15. A question that only weakly linked versions answered never joins the bank.

## Other rules
- Spaces around a cell, a marker or a real answer are ignored, and so is the case of a column's
  name. Semicolons, tabs or bars can separate the cells.
- Without `--exact-case`, an answer of one Unicode character is matched and printed as its capital,
  if it has a one-character capital, so `ß` stays `ß`. A letter with a separate combining accent is
  two characters. Other answers, names, markers and real answers have to match exactly.
- `--exact-case` doesn't change which answers look like `NA`.
- A key is refused if a marker would count as one of its answers.
- A blank answer isn't counted, unless `--blank-is-wrong` is given.
- A blank marker leaves out every blank answer, even with `--blank-is-wrong`.
- An answer that `--not-shown` and `--real-answer` both name is left out.
- An answer to a question that isn't in the key is refused, and so is a question that's in it twice.
- A second attempt at a question, by one student in one version, is refused.
- A row that's left out as blank or not shown isn't a repeat, and its question needn't be in the key.
- Only counted answers link students. A version's name doesn't, so one version can be on two scales.
- A shared student is no link. A student who takes two versions gets an estimate for each, and
  counts as two in the totals.
- The `version` column is optional. Without it, all of a student's rows are one version's.
- A bank's scale keeps its number. The others are numbered after the bank's highest, from the largest.
  Those with students are printed in order of number. Students keep the file's order, and questions
  the key's.
- Only shared questions place a named version on the scale. Its own aren't assumed to be like others'.
- The same answers earn the same estimate in any version of a scale, whatever the order of their rows.
- `--rank` ranks each student among this run's students on the same scale, by ability as printed.
- A question with a sharpness below 0.1 has no difficulty.
- A suspect question keeps its weight, unless it's backwards, with a sharpness of zero or less. Then
  it has no weight in the abilities, but it's still marked by the key and still links versions.
- A question gets only its most telling concern. A likely wrong key or a second answer needs 5 strong
  students behind it, and an unchosen key needs 20 answers. Flat means a sharpness below 0.3, with at
  least 5 right and 5 wrong answers.
- A note warns of a link error above 0.25, of questions with fewer than 50 answers, of a fit that
  didn't converge, and of a key that's outvoted on most questions.
- On a scale with several versions, a note names each one with 10 or more students there among whom
  a wrong option, other than a blank, is more popular than the key on more than half of the
  questions that they have a counted answer for. A very hard version may be named.
- Versions with fewer than 10 students on a scale are fitted as one group, which bends rule 6. In
  README.md's simulation, a much harder one costs about 0.25 with 9 students to a version, 0.5 with 5,
  0.74 with 3, 0.95 with 2 and 1.4 with 1, and it can be more. If there are two or more, a note counts
  them.
- Link errors measure from the largest version of 10 or more, even if the small ones outnumber it.
- In link errors, only answers join the students of small versions, even those of one version. Their
  group's error is that of their average, in which each counts by the information in their answers.
- A note suggests `--two-stage` if every student of one version has more shared questions right than
  every student of another. Only a scale's versions of 10 or more count, and a question is shared if
  each of them has a counted answer for it.
- Those three notes follow a scale's others, in that order.
- With `--two-stage`, the versions table and the notes know just one version, `(unnamed)`.
- Ability levels are checked from -3 to 3, in steps of 0.5.
- In the `suspects` and `options` exports, a cell that a spreadsheet would run as a formula gets a
  leading `'`. The other exports keep ids exact.

## The bank
- `--csv bank` prints the given bank's rows first, in order, with their five cells as written, less
  any spaces around them. Other columns are dropped.
- Then, by scale and in the key's order, comes each other question that has 50 or more answers, isn't
  suspect, and is within the limits before it's rounded to four decimals.
- But one that a weakly linked version answered is left out, unless a version of 10 or more that isn't
  weakly linked answered it too. Weakly linked means named in that note, singly or as a small version.
 a difficulty from -20 to 20, and a sharpness from 0.1 to 20.
- A bank is refused for an empty cell, a repeated question, a number outside the limits, a scale that
  isn't a positive whole number, or a key that differs from the key file's as an answer.
- A scale's number is written without a decimal point, and has to be below 2^63.
- A header alone is an empty bank, which is the same as none. A banked question needn't be in the key.
- Responses that chain two bank scales together are refused.
- Students with a chain to a banked question are on its scale, which keeps its origin and unit. New
  questions, and each version's mean and spread, are fitted around the banked questions' numbers.
- There, the new questions with 50 or more answers are drawn toward a sharpness that's learned from
  them, and not toward a fixed one, for rule 13. A single course can still wander.
- With a bank that isn't empty, each scale's first note says whether it's the bank's.
- On a bank's scale, the report always has the versions table, link errors measure from the bank, the
  note on few answers counts only new questions, and the pool includes the scale's unanswered banked
  questions that are in the key.
- A bank's numbers are taken as exact. Flat and backwards use a banked question's banked sharpness.
- Drift is judged among a scale's banked questions with 50 or more answers, if there are at least
  three. One whose difficulty has moved, less their median move, by more than both 0.5 and three
  standard errors is easier or harder than banked. Those are the least telling concerns, in that
  order, and the question keeps its numbers and its weight.
- A move is measured with the banked sharpness, by a second fit whose numbers are used for nothing
  else. If that one doesn't converge, the usual note says so.
