# Quiz Question Calibrator

`calibrate` reads quiz responses and an answer key, and fits a two-parameter item response model. It
reports each student's ability with an error bar, each question's difficulty and sharpness, the
questions whose key looks wrong, and the ability levels that the pool measures poorly. Versions that
share questions, directly or through other versions, are put on one scale.

    stet build -o tmp/calibrate
    tmp/calibrate examples/responses.csv examples/key.csv
    tmp/calibrate examples/responses.csv examples/key.csv --csv abilities > tmp/abilities.csv

The example is a simulated class in which q07 has the wrong key. Its report includes:

    q07: likely wrong key. The key says D, but stronger students prefer C. It has no weight in the
    abilities.
      option  role   chosen  % of all  % of strong  mean ability
      D       key        14        18           15         -0.36
      A       wrong       8        10            0         -0.65
      B       wrong       4         5            0         -0.88
      C       wrong      54        68           85         -0.03

If you agree, correct the key and run it again. Ten million responses take about 15 seconds on four
cores, and 2 GB.

## Input
Both files are CSV with a header. Other columns are ignored, but no two may have the same name. `-`
reads the responses from standard input.

| File | Columns | Rows |
|-|-|-|
| responses | `student`, `question`, `answer`, and optionally `version` | One for each question that a student was shown |
| key | `question`, `answer` | One for each question |

A shared question has to have the same name and option labels in every version, so undo any shuffling
of options first.

Without a `version` column, the fit takes everyone for one population. If the versions went to
different kinds of student, that understates the gap between them: in a large pool, about 0.7 of a
real gap of 0.9 is lost. All of a student's rows are also taken for one quiz, so one student who took
two unrelated versions puts them on one scale, with no warning.

Exports often have `NA` or the like for a question that wasn't shown. So the responses are refused at
the first `NA`, `N/A`, `#N/A`, `NULL` or `NaN`, in any mix of cases, unless it's exactly its own
question's key, a `--not-shown` marker or a `--real-answer`. Other markers, such as `-`, can't be
recognized, and count as wrong answers unless you give them to `--not-shown`.

| Option | What it does |
|-|-|
| `--csv TABLE` | Prints just `abilities`, `questions`, `suspects`, `options`, `levels` or `versions`, as CSV. The notes go to standard error |
| `--blank-is-wrong` | Counts an empty answer as shown and skipped. By default it isn't counted |
| `--not-shown MARKER` | Doesn't count rows with this answer. Use it if your export has `NA` or the like for an unshown question |
| `--real-answer ANSWER` | Marks this answer like any other, though it looks like a marker. It can be repeated, as `--not-shown` can |
| `--exact-case` | Matches and prints answers and keys as written, for options such as `g` and `G`. By default a one-letter answer in any alphabet is read as its capital |
| `--max-error N` | Calls an ability level poorly measured if its standard error is above N (0.5 by default) |

It exits with 1 for a mistake in a file, 2 for a bad option or an unreadable file, 3 if standard
output couldn't be written, and 141 if its reader closed the pipe. Suspect questions don't change the
exit code.

## Reading the report
- **Ability** is in standard deviations from the scale's average student. It's the most probable
  value under a standard normal prior, so short quizzes and extreme scores are drawn toward 0.
  `error` is its standard error, which takes the fitted questions and the links as exact.
- **Difficulty** is the ability at which half the students are right, and **sharpness** is how fast
  that changes: the chance is `1 / (1 + exp(-sharpness * (ability - difficulty)))`.
- **Suspect questions** have a likely wrong key, a key that nobody chose or a possible second answer,
  or are backwards or flat. In simulations it named 9 in 10 wrong keys from 100 answers, and 6 in 10
  from 25, so "None found" says less about a small class. If most of a version's key is wrong, it may
  rank that version's students upside down, and flag the sound questions or none. So on a scale
  with several versions, a note names each one of 10 or more students in which a wrong option is more
  popular than the key on most questions. A very hard version may be named too.
- **Poorly measured levels** are `poor: pool` if even the whole pool would leave too large an error,
  and `poor: quiz` if only a quiz with an average share of each question would.
- **Link error** is roughly how far a version could be off from the largest one. Versions with
  fewer than 10 students are fitted as one group, so no link error shows how far off they are from
  each other, and a harder one can cost its students about 0.2. A note warns if there are two or more.

## What's proved and what's tested
A *sitting* is one student's answers to one version. The proofs take the claims of Stet's libraries
as given, including how CSV is split into cells and what each letter's capital is.

Proved:
- **Only shown questions count.** Each mark comes from a row of the responses with that student,
  version, question and answer, and which wasn't left out as blank or by a marker. Each such row has
  one mark, and the counts of right and wrong answers to a question are those of its marks. A right
  answer is never left out as not shown, with or without `--exact-case`.
- **An `NA` or the like is never marked wrong** unless it was given as a real answer. That covers
  the five spellings above, in any mix of cases.
- **Valid files are accepted.** Once the CSV and header have been read, responses are refused only
  for a row with no student or question, an answer that's repeated or isn't in the key, an `NA` or
  the like that's neither the key nor named by an option, or having nothing to count. A key is
  refused only for an empty cell, a repeated question or an answer that matches a marker. That good
  CSV and headers are read is only tested.
- **The key is never changed.** It's read as the file has it, apart from spaces and, without
  `--exact-case`, the case of a single letter. Answers are read in the same way. A mark is right
  exactly when its answer equals that key's, and it still has its own question and key in the
  results. No run changes a file.
- **Only linked sittings share a scale.** In the results, two sittings with marks are on one scale
  exactly when a chain of shared questions joins them. Each is on just one, with all its marks.
- **An estimate comes from the sitting's own marks** and its scale's fitted questions, and nothing
  else. For any fitted questions that pass the check below:
  - The estimate and its error bar are finite, whatever the score.
  - The estimate is where the ability's probability stops rising, to about 1e-10, so it can't be
    stuck at a bound. This takes the formula for the chance of a right answer as it's written, and
    that formula and the error bar's size are only tested.
  - A perfect score is never below 0, and a zero score never above it.
  - Giving the key's answer never lowers the estimate.
- **Suspects.** A question's weight is its sharpness, or zero if that's negative. The list of
  suspects has just the questions that are judged suspect, which include any with no weight. Given
  who chose each option, a question is always judged suspect if it meets NOTES.md's terms for an
  unchosen key or for flat, and is never called either otherwise. A likely wrong key or a second
  answer always has 5 strong students behind it. The rest of those two rules is only tested.

Checked on every call, so that the program stops if it's false:
- Each fitted sharpness and intercept is a number within a million of 0, and a sitting's weights
  add up to less than about 200 million. That the fit always gives such numbers is only tested.
- Each standard error in the table of levels is above 0 and at most 1.

Only tested:
- Passing the options and the files to the readers, and the messages and exit codes.
- Printing. Every cell of the report and of each export is compared with made-up results, and each
  note is tried with and without its cause.
- The fit, against the model's definition and simulated classes: it recovers the questions, puts the
  average student at 0 with a spread of 1, and gives intervals that hold about 95% of true abilities
  in a large class. With 30 or more students to a version, it doesn't penalize a harder one. It
  hasn't been compared with other software or tried on real data.
- Who chose each option, and their abilities on the other questions.
- Which versions are named for their keys or counted as small, against a slow model.
- Which levels are flagged, the link errors, and the order of the scales and the rows.
- That very large files finish in time. Thousands of versions that also share thousands of questions
  still take minutes.
