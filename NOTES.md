# Notes

## Open questions
The spec leaves these open. Each says what the program does today.

- **Does an empty answer mean "skipped" or "not shown"?** Exports use it for both. It isn't counted,
  so that a question that wasn't shown can't be marked wrong. `--blank-is-wrong` counts it.
- **Does a student who takes two versions link them?** No, since the spec allows only shared
  questions to. That student gets an estimate for each version.
- **Which attempt counts when a student answers a question twice in one version?** Neither. The
  file is refused.
- **What does a question count for when stronger students do worse on it?** The model would lower
  the estimate of whoever gave the key's answer, which in effect changes the key. So it's still
  marked by the key, but it has no weight in the ability estimates.

## Rules that must always hold
1. A question that I wasn't shown is never counted as wrong.
2. Versions with no chain of shared questions are never put on one scale.
3. I get a finite estimate and error bar, even with a perfect or a zero score.
4. A suspect key is flagged, and never changed. Answers are marked by the key as it was given.
5. Giving the key's answer never lowers my estimate, for the same fitted questions.
6. I'm not rated lower because my version was harder.
