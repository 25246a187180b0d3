#!/usr/bin/env python3
"""Runs the built program, $PROGRAM, on a simulated course, and compares its output with the truth.

usage: large.py [STUDENTS]
"""
import csv
import math
import os
import random
import statistics
import subprocess
import sys

STUDENTS = int(sys.argv[1]) if len(sys.argv) > 1 else 30_000
QUESTIONS, PER_QUIZ, VERSIONS = 600, 30, 5

rng = random.Random(1)
difficulty = [-2 + 4 * q / QUESTIONS + rng.gauss(0, 0.4) for q in range(QUESTIONS)]
sharpness = [rng.uniform(0.8, 2.2) for _ in range(QUESTIONS)]
miskeyed = set(rng.sample(range(QUESTIONS), 12))

with open("key.csv", "w") as key:
    key.write("question,answer\n")
    key.writelines(f"{q},{'B' if q in miskeyed else 'A'}\n" for q in range(QUESTIONS))

# Each version draws from its own part of the pool, so the first and last share no questions. The
# harder versions go to abler students.
abilities = []
with open("responses.csv", "w") as responses:
    responses.write("student,version,question,answer\n")
    for student in range(STUDENTS):
        version = student % VERSIONS
        ability = rng.gauss(0.3 * (version - 2), 0.9)
        abilities.append(ability)
        for q in rng.sample(range(100 * version, 100 * version + 200), PER_QUIZ):
            knows = rng.random() < 1 / (1 + math.exp(sharpness[q] * (difficulty[q] - ability)))
            responses.write(f"{student},v{version},{q},{'A' if knows else rng.choice('BCD')}\n")


def table(name):
    command = [os.environ["PROGRAM"], "responses.csv", "key.csv", "--csv", name]
    finished = subprocess.run(command, capture_output=True, text=True, check=True)
    assert finished.stderr == "", finished.stderr
    return list(csv.DictReader(finished.stdout.splitlines()))


rows = table("abilities")
assert len(rows) == STUDENTS and all(row["scale"] == "1" for row in rows)
assert all(row["shown"] == str(PER_QUIZ) for row in rows)
covered = statistics.mean(
    float(row["low"]) <= abilities[int(row["student"])] <= float(row["high"]) for row in rows
)
assert 0.93 < covered < 0.97, covered

for row in table("versions"):
    true_mean = 0.3 * (int(row["version"][1:]) - 2)
    assert abs(float(row["mean"]) - true_mean) < 0.05, row
    assert abs(float(row["spread"]) - 0.9) < 0.04, row

flagged = {int(row["question"]): (row["concern"], row["rival"]) for row in table("suspects")}
assert flagged == {q: ("likely wrong key", "A") for q in miskeyed}, (flagged, miskeyed)
