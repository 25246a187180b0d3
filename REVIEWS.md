# Reviews

## 2027-01-07, at 96adcee
I found two bugs, both where versions have fewer than 10 students.

I also tried about 3,000 random classes, with and without a bank, checking ranks by a plain count and
reading each saved bank back. None panicked. I tried odd CSV and markers, files that were cut short,
pasted together, linked or piped, leaks, README.md's examples, and ten million responses (8 seconds).

In the simulations for the bugs, abilities and difficulties are normal with a spread of 1,
sharpnesses are uniform from 0.8 to 2, and every key is right.

### Bug 1: two small late sittings hide a weak link between two large versions
Keep q09 as the example's only shared question. Then label 9 students of each term as late sitters,
and change no answer:

    awk -F, 'NR==1 || $2=="spring" || $3=="q09" || $3>"q16"' examples/responses.csv > tmp/one.csv
    sed -E 's/^(s(00|15)[1-9],[a-z]+)/\1-late/' tmp/one.csv > tmp/late.csv
    tmp/main tmp/one.csv examples/key.csv --csv versions
    tmp/main tmp/late.csv examples/key.csv --csv versions

**Right answer:** both runs warn that spring is weakly linked to autumn, since the same answers to
q09 are all that joins them. NOTES.md says that only shared questions place a named version.

**What it did:** the first gives spring a link error of 0.40, and the warning. The second gives 0.23
and no such warning. Its only note is about the two small versions. If q09's key is B, so that the
link has no weight at all, the error falls from 10.00 to 0.27.

It moves the large versions' students too. I simulated two versions of 300 students, each with 30
questions of its own, and one very easy shared question (difficulty -4, sharpness 1). The second's
students are 1 stronger and its questions 1 harder. Each has a late sitting of like students, under
its own version name. Over 30 classes:

| Students in each late sitting | Second version is too low by, on average | Its link error | Weak-link warnings |
|-:|-:|-:|-:|
| 0 | 0.08 | 0.56 | 30 |
| 9 | 0.44 | 0.15 | 0 |
| 10 | 0.18 | 0.56 | 30 |

### Bug 2: a small, harder version costs up to three times what's stated
Simulate about 300 students from one population, in many small versions. Each version has the same 5
shared questions, and 40 of its own. Those average -1.5 in difficulty in half of the versions, and
1.5 in the rest.

**Right answer:** a harder version costs nothing (rule 6), or at worst the "about 0.25" that NOTES.md
allows for small ones. README.md says "about 0.2".

**What it did:** that holds only for the largest of the small versions. The note on small versions is
printed, but no weak link is named. Over 20 classes:

| Students in each version | A hard version costs | Hard versions' share of the top 30 ranks |
|-:|-:|-:|
| 10 | 0.06 | 51% |
| 9 | 0.25 | 44% |
| 5 | 0.46 | 36% |
| 3 | 0.77 | 21% |

Two versions of 3 students are enough to show it, at 0.80.

### For the owner to decide
These follow the rules as they're written, but each could hurt a user.
- **Should a weakly linked version's questions be banked?** With tmp/one.csv and B as q09's key, the
  link error is 10.00, yet `--csv bank` saves both versions' questions on scale 1. That run warns.
  A later one with that bank shows link errors of 0.05 and 0.07, and no warning.
- **Should `--rank` warn that skipping pays?** Blanks aren't counted by default. In the example, s002
  goes from rank 148 to 47 by leaving its nine wrong answers blank. A note only counts the rows.
- **Should it warn that an easy version can't win the prize?** With 300 like students on each of an
  easy and a hard version, the easy one took 11% of the top 10 places, and never rank 1 in 30 classes.
- **Should a student who's alone on a scale be ranked?** One wrong answer to a question that nobody
  else had gives rank 1. With `--csv`, the note on scales goes to standard error.
- **Should a class far from the bank's 0 get a warning?** Estimates are drawn toward that 0. On 20
  questions, a class at 1 is rated about 0.2 too low, and one at 2 about 0.6. Their 95% intervals
  hold about 90% and 72% of true abilities, which matters for a pass mark that's carried over.
- **Should a shared question be checked for differing between versions?** With one of five leaked to
  one version, two like groups came out 0.26 apart, at a link error of 0.07. With its options
  shuffled in one version, they were 0.44 apart in one of two classes. Nothing was flagged there.
- **Should a missing `version` column get a note?** Without it, a gap of 0.85 between two groups came
  out as 0.60, and one student's harder make-up quiz cost 0.60, with no weak link named.
- **Should a common `-` get a note?** With a fifth of the answers as `-` and no `--not-shown`, all of
  them were counted wrong, with no note or suspect.
- **Are README.md's warnings on drift enough?** A total leak of 6 of 10 banked questions raised a
  class by 1.3, and the four sound ones were called harder. A banked question that had gone wholly
  flat wasn't flagged from 5,000 answers.
