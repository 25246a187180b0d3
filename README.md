# Quiz Question Calibrator

`calibrate` reads quiz responses and an answer key, and fits a two-parameter item response model. It
reports each student's ability with an error bar, each question's difficulty and sharpness, the
questions whose key looks wrong, and the ability levels that the pool measures poorly. Versions that
share questions, directly or through other versions, are put on one scale.

    stet build -o tmp/calibrate
    tmp/calibrate examples/responses.csv examples/key.csv
    tmp/calibrate examples/responses.csv examples/key.csv --csv abilities > tmp/abilities.csv

The example is a simulated class in which q07 has the wrong key. Its report includes:

    q07: likely wrong key. The key says D, but stronger students prefer C. It has no weight in the
    abilities.
      option  role   chosen  % of all  % of strong  mean ability
      D       key        14        18           15         -0.35
      A       wrong       8        10            0         -0.65
      B       wrong       4         5            0         -0.89
      C       wrong      54        68           85         -0.02

If you agree, correct the key and run it again. Ten million responses take about 15 seconds on four
cores, and 2 GB.

## Input
Both files are CSV with a header. Other columns are ignored, and `-` reads the responses from
standard input.

| File | Columns | Rows |
|-|-|-|
| responses | `student`, `question`, `answer`, and optionally `version` | One for each question that a student was shown |
| key | `question`, `answer` | One for each question |

A shared question has to have the same name and option labels in every version, so undo any shuffling
of options first. Name the versions if they went to different kinds of student. Otherwise the fit
takes everyone for one population, and understates the gap between the groups.

| Option | What it does |
|-|-|
| `--csv TABLE` | Prints just `abilities`, `questions`, `suspects`, `options`, `levels` or `versions`, as CSV. The notes go to standard error |
| `--blank-is-wrong` | Counts an empty answer as shown and skipped. By default it isn't counted |
| `--not-shown MARKER` | Doesn't count rows with this answer. Use it if your export has `NA` or the like for an unshown question |
| `--max-error N` | Calls an ability level poorly measured if its standard error is above N (0.5 by default) |

It exits with 1 for a mistake in a file, 2 for a bad option or an unreadable file, and 3 if output
was lost. Suspect questions don't change the exit code.

## Reading the report
- **Ability** is in standard deviations from the scale's average student. It's the most probable
  value under a standard normal prior, so short quizzes and extreme scores are drawn toward 0.
  `error` is its standard error, which takes the fitted questions and the links as exact.
- **Difficulty** is the ability at which half the students are right, and **sharpness** is how fast
  that changes: the chance is `1 / (1 + exp(-sharpness * (ability - difficulty)))`.
- **Suspect questions** have a likely wrong key, a key that nobody chose or a possible second answer,
  or are backwards or flat. In simulations it named 9 in 10 wrong keys from 100 answers, and 6 in 10
  from 25, so "None found" says less about a small class.
- **Poorly measured levels** are `poor: pool` if even the whole pool would leave too large an error,
  and `poor: quiz` if only a quiz with an average share of each question would.
- **Link error** is roughly how far a version could be off from the largest one.

## What's proved and what's tested
Proved:
- Recording a response adds one mark, for the student and question that it names and no others. A
  mark is right exactly when its answer equals the key's, and recording never changes the key.
- No run changes a file, so the key's file is never changed.
- Two sittings (each is one student's answers to one version) get the same scale label exactly when
  a chain of shared questions joins them.
- An ability estimate is finite, whatever the score.
- No question has a negative weight, and any with no weight is judged suspect.

Checked on every call: each standard error is above 0 and at most 1.

Only tested:
- Reading the CSV, which includes leaving out blank and marked rows, and printing the results.
- Dividing the sittings by their labels, against a plain search, and that the later stages use only
  the marks on their own scale.
- That the key's answer never lowers an estimate, on generated questions.
- The fit, against the model's definition and simulated classes: it recovers the questions, doesn't
  penalize a harder version, and gives intervals that hold about 95% of true abilities in a large
  class. It hasn't been compared with other software or tried on real data.
- Which questions and levels are flagged, and the link errors.
