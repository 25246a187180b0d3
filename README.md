# Quiz Question Calibrator

When students get different questions from a shared pool, their raw scores can't be compared, since
some had harder questions than others. `calibrate` is a command that works out each question's
difficulty and each student's ability together, so that everyone is on one scale. It also lists the
questions whose key looks wrong, and the ability levels that the pool measures poorly.

It fits a two-parameter item response model. Versions of a quiz are put on one scale if they share
questions, directly or through other versions, and a question bank keeps that scale from term to term.

## A first run
Build the command, from this folder:

    stet build -o tmp/calibrate

It reads two CSV files. The responses have a row for each question that a student was shown, and the
key has each question's right answer. The ones in examples/ are from a simulated class:

    $ head -n 3 examples/responses.csv
    student,version,question,answer
    s001,spring,q01,B
    s001,spring,q02,B

    $ head -n 3 examples/key.csv
    question,answer
    q01,B
    q02,A

Give it both files, and it prints a report, which ends with each student's ability:

    $ tmp/calibrate examples/responses.csv examples/key.csv > tmp/report.txt
    $ grep -A 4 '^Abilities' tmp/report.txt
    Abilities (low to high is a 95% interval)
    student  version  right  shown  ability  error    low   high
    s001     spring      14     16     0.73   0.56  -0.38   1.83
    s002     spring       7     16    -1.41   0.38  -2.16  -0.67
    s003     spring      14     16     0.75   0.57  -0.36   1.86

The average student is at 0. Student s001 got 14 of 16 questions right, and is rated 0.73 standard
deviations above that. The quiz is short, so the truth could well be anywhere from -0.38 to 1.83.

The report begins with the suspect questions. In this class, q07 has the wrong key:

    $ grep -A 6 'q07:' tmp/report.txt
      q07: likely wrong key. The key says D, but stronger students prefer C. It has no weight in the
      abilities.
        option  role   chosen  % of all  % of strong  mean ability
        D       key        14        18           15         -0.36
        A       wrong       8        10            0         -0.65
        B       wrong       4         5            0         -0.88
        C       wrong      54        68           85         -0.03

The program never changes a key. If you agree with it, correct the key and run it again. To open the
abilities in a spreadsheet, ask for them as CSV:

    $ tmp/calibrate examples/responses.csv examples/key.csv --csv abilities > tmp/abilities.csv

Ten million responses take about 15 seconds on four cores, and 2 GB of memory. With a bank, they take
about half as long again.

## Files and options
The files are CSV with a header. Other columns are ignored, but no two may have the same name. `-`
reads the responses from standard input.

| File | Columns | Rows |
|-|-|-|
| responses | `student`, `question`, `answer`, and optionally `version` | One for each question that a student was shown |
| key | `question`, `answer` | One for each question |
| bank | `scale`, `question`, `key`, `difficulty`, `sharpness` | One for each banked question |

A shared question has to have the same name and option labels in every version, so undo any shuffling
of options first.

Without a `version` column, the fit takes everyone for one population. If the versions went to
different kinds of student, that understates the gap between them: in a large pool, about 0.7 of a
real gap of 0.9 is lost. All of a student's rows are also taken for one quiz, so one student who took
two unrelated versions puts them on one scale, with no note.

Exports often have `NA` or the like for a question that wasn't shown. So the responses are refused at
the first `NA`, `N/A`, `#N/A`, `NULL` or `NaN`, in any mix of cases, unless it's exactly its own
question's key, a `--not-shown` marker or a `--real-answer`. Other markers, such as `-`, can't be
recognized, and count as wrong answers unless you give them to `--not-shown`.

| Option | What it does |
|-|-|
| `--bank FILE` | Keeps to the scales and numbers that an earlier `--csv bank` printed. If it's given twice, only the last is read |
| `--csv TABLE` | Prints just `abilities`, `questions`, `suspects`, `options`, `levels`, `versions` or `bank`, as CSV. The notes go to standard error |
| `--rank` | Adds each student's `rank` and `percentile` to the abilities, in the report and in `--csv abilities`. Other tables are unchanged |
| `--two-stage` | Fits all the versions' students as one class. Use it if the score on the shared questions chose each student's version |
| `--blank-is-wrong` | Counts an empty answer as shown and skipped. By default it isn't counted |
| `--not-shown MARKER` | Doesn't count rows with this answer. Use it if your export has `NA` or the like for an unshown question |
| `--real-answer ANSWER` | Marks this answer like any other, though it looks like a marker. It can be repeated, as `--not-shown` can |
| `--exact-case` | Matches and prints answers and keys as written, for options such as `g` and `G`. By default a one-letter answer in any alphabet is read as its capital |
| `--max-error N` | Calls an ability level poorly measured if its standard error is above N (0.5 by default) |

The command exits with 1 for a mistake in a file, 2 for a bad option or an unreadable file, 3 if
standard output couldn't be written, and 141 if its reader closed the pipe. Suspect questions don't
change the exit code.

## Reading the report
- **Ability** is in standard deviations from the scale's average student. It's the most probable
  value under a standard normal prior, so short quizzes and extreme scores are drawn toward 0.
  `error` is its standard error, which takes the fitted questions and the links as exact. On a
  bank's scale, 0 and the unit are those of the class that began it.
- **Difficulty** is the ability at which half the students are right, and **sharpness** is how fast
  that changes: the chance is `1 / (1 + exp(-sharpness * (ability - difficulty)))`.
- **Suspect questions** have a likely wrong key, a key that nobody chose or a possible second
  answer, or are backwards, flat or drifted. In simulations the program named 9 in 10 wrong keys from
  100 answers, and 6 in 10 from 25, so "None found" says less about a small class. If most of a
  version's key is wrong, it may rank that version's students upside down, and flag the sound
  questions or none. So on a scale with several versions, a note names each one of 10 or more
  students in which a wrong option is more popular than the key on most questions. A very hard
  version may be named too.
- **Poorly measured levels** are `poor: pool` if even the whole pool would leave too large an error,
  and `poor: quiz` if only a quiz with an average share of each question would.
- **Link error** is roughly how far a version could be off from the largest one, or on a bank's
  scale, from the bank. A note names the weakly linked versions, whose error is above 0.25.
- **Small versions,** with fewer than 10 students, are fitted as one group, and a note says so if
  there are two or more. [A harder one costs its students](#what-a-harder-small-version-costs). They
  only firm up other versions' links through the questions that they share. Their own link error is
  that of their average, so it doesn't show how far off they are from each other. A few weakly linked
  ones among many firm ones may go unnamed, and have their questions banked.

## Two-stage quizzes
**Use `--two-stage` if answers in the file chose each student's version,** as when everyone starts
with five shared questions, and those with three right go on to the upper version. Without it, the
versions are pulled far apart: in one simulation, 9 right of 26 outranked 19 on an equally hard
version, and the 95% intervals held about half of the true abilities.

With it, all results are as if there were no `version` column, so no weak link between versions is
named. But a student still gets a separate, labelled estimate for each version, and is no link. Don't
use it if the versions were chosen some other way, such as by class or by a test that isn't in the
file, since it would understate a real gap between them.

A note suggests the option if every student of one version outscored every student of another, on
the questions that all the scale's versions of 10 or more students share. **The note can miss a
two-stage quiz:** one student who was moved to the other version is enough, and so is a tie at the
cut that went both ways, a version of under 10, or another version without the shared questions.

## Ranks
`--rank` ranks the students by ability as printed, to two decimals, whichever version they took. The
rows keep their order. Here are three from the example:

    $ tmp/calibrate examples/responses.csv examples/key.csv --rank | grep -E '^(student|s071|s107|s114)'
    student  version  right  shown  ability  error    low   high  rank  percentile
    s071     spring      15     16     1.09   0.65  -0.17   2.36    14          90
    s107     autumn      13     16     0.68   0.38  -0.08   1.43    37          76
    s114     autumn      16     16     1.71   0.58   0.58   2.84     1          99

- `rank` is 1 plus the number of students with a higher ability, so ties share one, as in 1, 2, 2, 4.
- `percentile` is the percentage of students with a lower ability, plus half the percentage with the
  same, counting the student. It's rounded to a whole number, with halves going up, so a class of one
  gets 50.
- A student who took two versions is ranked twice, and counts as two. One with no estimate isn't
  counted. Only this run's students count, with or without a bank.

**Nearby ranks mean little where the error bars overlap.** All three of those students' bars do,
though they're up to 36 places apart.

**Each scale is ranked by itself.** If no chain of shared questions links all the students, each
scale has its own rank 1, and ranks on different scales can't be compared.

## From term to term
By itself, each run puts its own average student at 0. To carry a pass mark over, keep a bank. The
example has two terms, so take them apart, and save a bank from the first:

    $ grep -v autumn examples/responses.csv > tmp/spring.csv
    $ grep -v spring examples/responses.csv > tmp/autumn.csv
    $ tmp/calibrate tmp/spring.csv examples/key.csv --csv bank > tmp/bank1.csv
    Note: Questions in the key that nobody answered: q17, q18, q19, q20, q21, q22, q23, q24.

The bank has each question with 50 or more answers that isn't suspect, if its difficulty is from -20 to
20 and its sharpness from 0.1 to 20. Here those are q01 to q16, except q07:

    $ head -n 3 tmp/bank1.csv
    scale,question,key,difficulty,sharpness
    1,q01,B,-1.9992,1.6352
    1,q02,A,-2.1556,1.0056

The autumn quiz reuses q09 to q16, and adds q17 to q24. Give it the bank:

    $ tmp/calibrate tmp/autumn.csv examples/key.csv --bank tmp/bank1.csv > tmp/report.txt

The banked questions keep their numbers, and the rest is fitted around them. So 0 is still the
spring's average student, and this class comes out stronger:

    $ grep -A 1 '^version' tmp/report.txt
    version  students  mean  spread  link error
    autumn         80  0.41    0.98        0.07

Then save the bank for next term. It has the old rows as they were, and seven new ones. **Save it
under a new name,** since `>` would empty the old bank before it's read.

    $ tmp/calibrate tmp/autumn.csv examples/key.csv --bank tmp/bank1.csv --csv bank > tmp/bank2.csv
    Note: Questions in the key that nobody answered: q01, q02, q03, q04, q05, q06, q07, q08.
    Note: (scale 1) This scale is the bank's, so 0 may not be this class's average.

**A weak link isn't banked,** since later runs would take it as exact. A new question is left out if
a weakly linked version answered it, unless a version of 10 or more students that isn't weakly linked
did too. So a class that's only weakly linked to the bank adds nothing to it.

Students with no chain of shared questions to the bank get a new scale, and a note. Responses that
chain two of the bank's scales together are refused, and so is a bank whose key differs from the key
file's. To correct a banked question's key, delete its row.

**Never paste separate banks together.** Each has its own origin and unit, even if both call their
scale 1, and the program can't tell.

On average a bank's 0 and unit hold steady, but
[a single course can wander](#how-far-a-course-can-wander).

### Drift
A banked question is `easier than banked` or `harder than banked` if its difficulty has moved, less
the median move, by more than both 0.5 and three standard errors. That's only judged among a scale's
banked questions with 50 or more answers, if there are at least three. The question keeps its numbers
and its weight, so a leak flatters the class until you delete its row from the bank, which refits it.
Do that before you save the next bank, or the new questions will be banked as harder than they are.

**A leak of most of the banked questions looks like a stronger class,** and the sound ones may then
be called harder.

The bank's numbers are taken as exact, so a bank from a small class raises the most
[false alarms](#how-often-drift-is-found). Flat and backwards use a banked question's banked
sharpness, so one that has since gone flat may not be flagged. A run without `--bank` checks for that.

## Other limits
- A shared question isn't checked for differing between versions, as it might after a leak to one.
- Skipping questions can raise a student's rank, unless `--blank-is-wrong` is given.
- Students with an easy version seldom reach the top ranks.
- On a bank's scale, a class that's far from 0 is rated too near it: by about 0.2 if it's at 1, and by
  about 0.55 if it's at 2.
- A question that's exported under two names gets no note, and makes the error bars too narrow.
- A second right answer is only flagged if a fifth of the strong students chose it.
- A short true-or-false quiz can be ranked upside down even if under half of its keys are wrong.

## What's proved and what's tested
A *sitting* is one student's answers to one version, and a *mark* is one counted answer, right or
wrong. The proofs take Stet's libraries as given, including how CSV is split into cells and what each
letter's capital is. **They don't cover the fit or the printing.** So whether a question's numbers
are right, and whether versions are compared fairly, is only tested.

### What's proved
- **Only shown questions are marked.** Each row of the responses gets one mark, unless it's left out
  as blank or by `--not-shown`, and there are no other marks. A question's counts of right and wrong
  answers are those of its marks. A right answer is never left out, with or without `--exact-case`.
  That unshown questions play no part in the fit is only tested.
- **An `NA` or the like is never marked wrong** unless it was given as a real answer. That covers
  the five spellings above, in any mix of cases.
- **Files are refused only for these reasons,** once their CSV and header have been read. That good
  CSV and headers are read is only tested.
  - Responses are refused for a row with no student or question, a second attempt, a question that
    isn't in the key, an `NA` or the like that's neither the key nor named by an option, or having
    nothing to count. With a bank, they're also refused for chaining two of its scales together, or
    for running out of scale numbers.
  - A key is refused for an empty cell, a repeated question, or an answer that matches a
    `--not-shown` marker.
  - A bank is refused for an empty cell, a repeated question, a bad scale number, a number outside
    the limits, or a key that differs from the key file's.
- **The key is never changed.** Keys and answers are read as the files have them, apart from spaces
  and, without `--exact-case`, the case of a single letter. In the results, a mark is right exactly
  when its answer equals its question's key. No run changes a file.
- **Only linked sittings share a scale.** Two sittings are on one scale exactly when a chain of
  shared questions joins them, however weakly. The questions of one bank scale count as chained.
  Each sitting that has marks is on just one scale, with all of them.
- **A banked question keeps its scale, key and numbers,** and is never added to the bank again. The
  bank is read as the file has it, apart from spaces. A scale with no banked question gets a number
  of its own, above the bank's. Turning a row's difficulty and sharpness into the chance of a right
  answer is only tested.
- **A question that only weakly linked versions answered never joins the bank.** If any of them
  answered one that joins, so did a version of 10 or more students that isn't weakly linked. That
  means a link error above 0.25. The link errors, and sorting students into versions, are only tested.
- **If you answered only banked questions, your classmates can't move your estimate** or its error
  bar. In any two runs with one bank, the same marks in any order get exactly the same ones.
- **The same answers get the same estimate, rank and percentile.** That holds for any two sittings
  in a run that answered the same questions, in any order, and got the same ones right.
- **The formulas for rank and percentile are as above,** for any list of numbers, and a higher
  number always has a better rank. Who is counted, that they're ranked by ability as printed, and
  that each row gets its own student's rank and percentile, are only tested.
- **Ranking only adds two cells** to each row of the abilities table, and changes no other cell of
  it. That `--rank` changes no other table or note, and isn't used by the fit, is only tested.
- **An estimate comes from the sitting's own marks** and its questions' numbers, and nothing else.
  These hold for any numbers that pass the check below:
  - The estimate and its error bar are finite, whatever the score.
  - The estimate is where the ability's probability stops rising, to about 1e-10. The formulas for
    the chance of a right answer and for the error bar are only tested.
  - A perfect score is never below 0, and a zero score never above it.
  - Giving the key's answer never lowers the estimate, while the questions' numbers stay the same.
    Changing an answer and running again refits them, which can lower it slightly.
- **Some questions are always listed as suspect:** those with no weight in the abilities, which
  means a sharpness of zero or less, those that meet NOTES.md's terms for an unchosen key or for
  flat, and those that are found to have drifted. No other question is judged to be flat or to have
  an unchosen key, and a likely wrong key or a second answer always has 5 strong students behind it.
  **Spotting a wrong key, a second answer or drift is only tested,** as is counting who chose each
  option, and listing each suspect with its own concern.

### What's checked on every call
The program stops if either of these is false:
- Each fitted sharpness and intercept is a number within a million of 0, and a sitting's weights
  add up to less than about 200 million. That the fit always gives such numbers is only tested.
- Each standard error in the table of levels is above 0 and at most 1.

### What's only tested
- Tests run the whole command, to check how the options and files reach the readers, the messages and
  the exit codes. A script runs this page's examples.
- Every cell of the report and of each export is compared with made-up results, and each note is
  tried with and without its cause.
- The fit is compared with the model's definition, and tried on simulated classes. It recovers the
  questions, puts the average student at 0 with a spread of 1, and gives intervals that hold about 95%
  of true abilities in a large class. If every version has 30 or more students, a harder one isn't
  penalized on average. It hasn't been compared with other software or tried on real data.
- The fit around a bank is tested in the same two ways. A stronger class comes out stronger, and its
  new questions no easier. Intervals hold fewer than 95% of true abilities in a class that's far from
  the bank's 0. Over ten terms, a pass mark holds steady on average, but one constant in the fit was
  tuned on simulations like that test's.
- The other conditions for joining the bank are tested, and so is that a question which meets them all
  does join.
- Tests check who chose each option, and their abilities on the other questions.
- Slow models check which versions are named for their keys or counted as small, when a note suggests
  `--two-stage`, and that small versions only firm up a link through shared questions.
- A test checks that `--two-stage` is like having no `version` column.
- What a harder small version costs is measured, and compared with the figures by size below.
- Tests check which levels are flagged, the link errors, and the order of the scales and the rows.
- Scripts check that very large files finish in time. Thousands of versions that also share thousands
  of questions still take minutes.

## What the simulations found
### What a harder small version costs
A harder small version costs its students about 0.25 with 9 students to a version, 0.5 with 5, 0.74
with 3, 0.95 with 2 and 1.4 with 1. Those are averages from `test/small_versions.py`, for versions that
share 5 questions and have 40 of their own, which are 3 harder in some than in the others. More shared
questions lower the cost, and a wider gap or more of their own raises it. With 100 of their own it's
0.5 to 1.8.

### How far a course can wander
Each term's link to the bank adds a little noise, which no link error shows. `test/courses.py 1000`
simulated courses of ten like classes of 100, whose true mean is 0 and spread 1. Each term has 20
questions, and reuses ten of the last term's. The ranges hold nine courses in ten.

| Sharpness | Average spread, second and tenth terms | Tenth term's spread | Its mean | Its share rated below -1 |
|-:|-:|-:|-:|-:|
| 0.7 | 0.91, 0.92 | 0.62 to 1.28 | -0.66 to 0.68 | 2% to 26% |
| 1.4 | 1.03, 1.04 | 0.69 to 1.50 | -0.45 to 0.48 | 4% to 28% |
| 2.0 | 1.06, 1.10 | 0.74 to 1.55 | -0.44 to 0.43 | 6% to 29% |

Classes of 1,000 wander less than half as far. It also helps to reuse questions from the earliest
terms, and not only from the last. A class that's stronger or more spread out comes out so, but if
nine in a row are 1.4 times as spread out as the first, the last looks about a tenth narrower than
the second term did. A term's new questions are steadied together, so versions that each keep to
their own line of much sharper or blunter questions may still creep apart.

### How often drift is found
`slow/drift_rates.py` measured these rates, from 1,000 simulated pairs of terms each. The second class
is 0.7 stronger, and 10 of its 20 questions are banked, or 5 in the last two columns. A leak makes a
question easier by 1.0 or 2.0. False alarms are a share of the sound banked questions.

| Students in each term | False alarms, no leak | One leak of 1.0 found | One leak of 2.0 found | Leaks of 2.0 in 2 of 5: found | and false alarms |
|-|-:|-:|-:|-:|-:|
| 60, then 60 | 3.5% | 50% | 88% | 71% | 11.2% |
| 200, then 200 | 1.7% | 93% | 100% | 99% | 8.8% |
| 1,000, then 1,000 | 0.0% | 100% | 100% | 100% | 0.1% |
| 60, then 1,000 | 10.9% | 89% | 100% | 98% | 20.4% |
| 1,000, then 200 | 0.2% | 97% | 100% | 100% | 2.4% |
