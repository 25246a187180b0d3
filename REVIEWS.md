# Reviews

## 2027-01-07, at 96adcee
I found two bugs, both where versions have fewer than 10 students.

I also tried about 3,000 random classes, with and without a bank, checking ranks by a plain count and
reading each saved bank back. None panicked. I tried odd CSV and markers, files that were cut short,
pasted together, linked or piped, leaks, README.md's examples, and ten million responses (8 seconds).

In the simulations for the bugs, abilities and difficulties are normal with a spread of 1,
sharpnesses are uniform from 0.8 to 2, and every key is right.

### Bug 1: two small late sittings hide a weak link between two large versions
Keep q09 as the example's only shared question. Then label 9 students of each term as late sitters,
and change no answer:

    awk -F, 'NR==1 || $2=="spring" || $3=="q09" || $3>"q16"' examples/responses.csv > tmp/one.csv
    sed -E 's/^(s(00|15)[1-9],[a-z]+)/\1-late/' tmp/one.csv > tmp/late.csv
    tmp/main tmp/one.csv examples/key.csv --csv versions
    tmp/main tmp/late.csv examples/key.csv --csv versions

**Right answer:** both runs warn that spring is weakly linked to autumn, since the same answers to
q09 are all that joins them. NOTES.md says that only shared questions place a named version.

**What it did:** the first gives spring a link error of 0.40, and the warning. The second gives 0.23
and no such warning. Its only note is about the two small versions. If q09's key is B, so that the
link has no weight at all, the error falls from 10.00 to 0.27.

It moves the large versions' students too. I simulated two versions of 300 students, each with 30
questions of its own, and one very easy shared question (difficulty -4, sharpness 1). The second's
students are 1 stronger and its questions 1 harder. Each has a late sitting of like students, under
its own version name. Over 30 classes:

| Students in each late sitting | Second version is too low by, on average | Its link error | Weak-link warnings |
|-:|-:|-:|-:|
| 0 | 0.08 | 0.56 | 30 |
| 9 | 0.44 | 0.15 | 0 |
| 10 | 0.18 | 0.56 | 30 |

### Bug 2: a small, harder version costs up to three times what's stated
Simulate about 300 students from one population, in many small versions. Each version has the same 5
shared questions, and 40 of its own. Those average -1.5 in difficulty in half of the versions, and
1.5 in the rest.

**Right answer:** a harder version costs nothing (rule 6), or at worst the "about 0.25" that NOTES.md
allows for small ones. README.md says "about 0.2".

**What it did:** that holds only for the largest of the small versions. The note on small versions is
printed, but no weak link is named. Over 20 classes:

| Students in each version | A hard version costs | Hard versions' share of the top 30 ranks |
|-:|-:|-:|
| 10 | 0.06 | 51% |
| 9 | 0.25 | 44% |
| 5 | 0.46 | 36% |
| 3 | 0.77 | 21% |

Two versions of 3 students are enough to show it, at 0.80.

### For the owner to decide
These follow the rules as they're written, but each could hurt a user.
- **Should a weakly linked version's questions be banked?** With tmp/one.csv and B as q09's key, the
  link error is 10.00, yet `--csv bank` saves both versions' questions on scale 1. That run warns.
  A later one with that bank shows link errors of 0.05 and 0.07, and no warning.
- **Should `--rank` warn that skipping pays?** Blanks aren't counted by default. In the example, s002
  goes from rank 148 to 47 by leaving its nine wrong answers blank. A note only counts the rows.
- **Should it warn that an easy version can't win the prize?** With 300 like students on each of an
  easy and a hard version, the easy one took 11% of the top 10 places, and never rank 1 in 30 classes.
- **Should a student who's alone on a scale be ranked?** One wrong answer to a question that nobody
  else had gives rank 1. With `--csv`, the note on scales goes to standard error.
- **Should a class far from the bank's 0 get a warning?** Estimates are drawn toward that 0. On 20
  questions, a class at 1 is rated about 0.2 too low, and one at 2 about 0.6. Their 95% intervals
  hold about 90% and 72% of true abilities, which matters for a pass mark that's carried over.
- **Should a shared question be checked for differing between versions?** With one of five leaked to
  one version, two like groups came out 0.26 apart, at a link error of 0.07. With its options
  shuffled in one version, they were 0.44 apart in one of two classes. Nothing was flagged there.
- **Should a missing `version` column get a note?** Without it, a gap of 0.85 between two groups came
  out as 0.60, and one student's harder make-up quiz cost 0.60, with no weak link named.
- **Should a common `-` get a note?** With a fifth of the answers as `-` and no `--not-shown`, all of
  them were counted wrong, with no note or suspect.
- **Are README.md's warnings on drift enough?** A total leak of 6 of 10 banked questions raised a
  class by 1.3, and the four sound ones were called harder. A banked question that had gone wholly
  flat wasn't flagged from 5,000 answers.

## 2027-01-07, at 0d9595b
I found two more bugs, both in classes of ordinary size. The code hasn't changed since the review
above, so its bugs still stand.

I also tried absent and guessing students, versions three standard deviations apart, keys that are
partly wrong, control characters and formulas in answers, swapped files, an emptied bank, a full disk,
and notes that name 300,000 students or questions. None panicked. One student who answers a whole
pool of 20,000 questions takes a run from 0.7 seconds to 14.

### Bug 3: versions that are assigned by the score on the shared questions are pulled far apart
This is a two-stage quiz. Everyone answers five shared questions, and those with three right go on
to the upper version. The two versions' own questions have exactly the same curves, and every answer
follows the model. Save this as tmp/routed.py:

    import math, random
    random.seed(1)
    def answer(ability, difficulty):
        chance = 1 / (1 + math.exp(1.4 * (difficulty - ability)))
        return "A" if random.random() < chance else random.choice("BCD")
    print("student,version,question,answer")
    for student in range(1000):
        ability = random.gauss(0, 1)
        given = {f"s{i}": answer(ability, i / 2 - 1) for i in range(5)}
        version = "upper" if list(given.values()).count("A") >= 3 else "lower"
        given |= {f"{version}{i}": answer(ability, i / 5 - 2) for i in range(21)}
        for question in given: print(student, version, question, given[question], sep=",")

Then run:

    python3 tmp/routed.py > tmp/routed.csv
    awk -F, '!seen[$3]++ {print $3 "," (NR == 1 ? "answer" : "A")}' tmp/routed.csv > tmp/key.csv
    tmp/main tmp/routed.csv tmp/key.csv --rank
    cut -d, -f1,3,4 tmp/routed.csv | tmp/main - tmp/key.csv --rank

**Right answer:** the versions are equally hard and every question is equally sharp, so the same
score should earn about the same ability in both. SPEC.md has linked versions put on one scale. The
second run, without the `version` column, gets that right from the same answers.

**What it did:** it ranks 9 right above 19 right, with no note or suspect, and a link error of 0.05.
`--csv bank` saves all 47 questions.

| | With the `version` column | Without it |
|-|-:|-:|
| Student 77, upper, 9 of 26 right | 0.22, rank 488 | -0.64, rank 755 |
| Student 446, lower, 19 of 26 right | 0.14, rank 490 | 0.98, rank 128 |
| Average ability for 13 right, upper and lower | 0.57 and -0.51 | -0.01 and 0.02 |
| Difficulty of upper10 and lower10, both truly 0 | 0.67 and -0.65 | 0.01 and -0.07 |
| 95% intervals that hold the true ability, over 20 classes | 52% | 95% |

It's as bad when the upper version really is harder: the intervals hold 53%, or 49% with 10,000
students. With 3 shared questions they hold 41%, and with 10 they hold 74%. If the versions are
assigned by an earlier test that isn't in the file, they hold 95%.

### Bug 4: a bank's unit stretches or shrinks steadily from term to term
Simulate ten terms, each with new students whose abilities are normal with a mean of 0 and a spread
of 1. Term t, from 0, has questions 10t to 10t + 19, so it reuses ten of the last term's, much as in
README.md's example. Question i has a difficulty of (i mod 10 - 4.5) / 3, and all have one sharpness.
Each term, give the last bank to `--bank`, and save the next with `--csv bank`.

**Right answer:** on average, every term has a spread of about 1, and the same share below a pass
mark. README.md says that a bank keeps its scale's 0 and unit, so that a pass mark can be carried
over. One run on all ten terms' answers, with no bank, finds the last term's spread within 4% of the
first's, on average, for each row below.

**What it did:** the unit creeps the same way each term, in a direction that depends on the
sharpness. No note warns of it, and link errors average 0.08 or less. These are averages of 40
courses. In the first row 39 of them stretched, and in the third all 40 shrank.

| Students in each term | Sharpness | Spread in the first, fifth and tenth terms | Rated below -1 in those terms |
|-:|-:|-:|-:|
| 100 | 2.0 | 1.00, 1.31, 1.66 | 16%, 20%, 24% |
| 100 | 1.4 | 1.00, 1.06, 1.14 | 15%, 15%, 14% |
| 100 | 0.7 | 1.00, 0.71, 0.59 | 11%, 8%, 6% |
| 200 | 2.0 | 1.00, 1.19, 1.34 | 15%, 19%, 21% |
| 1,000 | 2.0 | 1.00, 1.03, 1.08 | 15%, 15%, 16% |

If every term reuses the same ten questions instead, the first row's spread stays at about 1.08.

### For the owner to decide
- **Should two questions with the same answers get a note?** With 1,000 students and 10 questions, I
  exported one question a second time under another name. Its sharpness went from 1.3 to 6.3, and the
  intervals held 81% of true abilities, with no note or suspect.
- **Should a less popular second answer be flagged?** With 3,000 students, a second right answer that
  took 15% of the right answers was flagged in none of 40 classes, and one that took 25% in 17. It
  needs a fifth of the strong students, though README.md and NOTES.md mention only the 5 students.
- **Should README.md's warning on upside-down ranks be wider?** It speaks of a key that's mostly
  wrong. On a true-or-false quiz with 300 students and 2 of 5 keys wrong, 4 of 100 classes were ranked
  upside down, 3 of them with no note. With 4 of 10 keys wrong it was 2, and with four options, none.
- **Should a second `--bank` be refused?** Only the last is read, with no note.
