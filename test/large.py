#!/usr/bin/env python3
"""Runs the built program, $PROGRAM, on a simulated course, and compares its output with the truth.

usage: large.py [STUDENTS]
"""
import collections
import math
import random
import statistics
import sys

from simulation import Files, Question, sitting

STUDENTS = int(sys.argv[1]) if len(sys.argv) > 1 else 30_000
QUESTIONS, PER_QUIZ, VERSIONS = 600, 30, 5

rng = random.Random(1)
difficulty = [-2 + 4 * q / QUESTIONS + rng.gauss(0, 0.4) for q in range(QUESTIONS)]
sharpness = [rng.uniform(0.8, 2.2) for _ in range(QUESTIONS)]
pool = [Question(q, sharpness[q], difficulty[q]) for q in range(QUESTIONS)]
miskeyed = set(rng.sample(range(QUESTIONS), 12))
abilities = []


def responses():
    """Each version draws from its own part of the pool, so the first and last share no questions.

    The harder versions go to abler students.
    """
    for student in range(STUDENTS):
        version = student % VERSIONS
        ability = rng.gauss(0.3 * (version - 2), 0.9)
        abilities.append(ability)
        quiz = rng.sample(pool[100 * version:][:200], PER_QUIZ)
        yield from sitting(rng, student, ability, quiz, f"v{version}")


files = Files()
files.write_key(range(QUESTIONS), miskeyed)
files.write_responses(responses())

rows = files.table("abilities", notes="")
assert len(rows) == STUDENTS and all(row["scale"] == "1" for row in rows)
assert all(row["shown"] == str(PER_QUIZ) for row in rows)
covered = statistics.mean(
    float(row["low"]) <= abilities[int(row["student"])] <= float(row["high"]) for row in rows
)
assert 0.93 < covered < 0.97, covered

# The ranks follow from the printed abilities, and nothing else changes.
counts = collections.Counter(float(row["ability"]) for row in rows)
standings, lower = {}, 0
for ability, same in sorted(counts.items()):
    percentile = math.floor(100 * (lower + same / 2) / STUDENTS + 0.5)
    standings[ability] = {"rank": str(1 + STUDENTS - lower - same), "percentile": str(percentile)}
    lower += same

ranked = files.table("abilities", "--rank", notes="")
assert ranked == [row | standings[float(row["ability"])] for row in rows]

for row in files.table("versions", notes=""):
    true_mean = 0.3 * (int(row["version"][1:]) - 2)
    assert abs(float(row["mean"]) - true_mean) < 0.05, row
    assert abs(float(row["spread"]) - 0.9) < 0.04, row

suspects = files.table("suspects", notes="")
flagged = {int(row["question"]): (row["concern"], row["rival"]) for row in suspects}
assert flagged == {q: ("likely wrong key", "A") for q in miskeyed}, (flagged, miskeyed)

# A bank from a class that was 0.7 weaker has every third sound question. Four have since leaked.
banked = [q for q in range(0, QUESTIONS, 3) if q not in miskeyed]
leaked = set(rng.sample(banked, 4))
files.write_bank((2, q, "A", difficulty[q] + 0.7 + (q in leaked), sharpness[q]) for q in banked)

note = "Note: (scale 2) This scale is the bank's, so 0 may not be this class's average.\n"
saved = files.table("bank", "--bank", files.bank, notes=note)
added = [q for q in range(QUESTIONS) if q % 3 and q not in miskeyed]
assert [(row["scale"], int(row["question"])) for row in saved] == [("2", q) for q in banked + added]
shift = statistics.mean(
    float(row["difficulty"]) - difficulty[int(row["question"])] for row in saved[len(banked):]
)
assert abs(shift - 0.7) < 0.05, shift

suspects = files.table("suspects", "--bank", files.bank, notes=note)
flagged = {int(row["question"]): row["concern"] for row in suspects}
expected = {q: "likely wrong key" for q in miskeyed} | {q: "easier than banked" for q in leaked}
assert flagged == expected, (flagged, expected)
