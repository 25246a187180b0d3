#!/usr/bin/env python3
"""Measures the rates of drift found and of false alarms that README.md gives.

usage: PROGRAM=tmp/calibrate slow/drift_rates.py [TRIALS]

Each trial banks a first term of 20 questions. A class that's 0.7 stronger then answers 20 questions,
of which some are banked, and some of those have leaked.
"""
import csv
import math
import multiprocessing
import os
import random
import subprocess
import sys
import tempfile

TRIALS = int(sys.argv[1]) if len(sys.argv) > 1 else 1000
QUIZ_LENGTH, STRONGER_BY = 20, 0.7


def run_term(rng, folder, questions, students, mean, options):
    """`questions` has a sharpness and a difficulty for each name."""
    rows = ["student,question,answer"]
    for student in range(students):
        ability = rng.gauss(mean, 1)
        for name, (sharpness, difficulty) in questions.items():
            knows = rng.random() < 1 / (1 + math.exp(sharpness * (difficulty - ability)))
            rows.append(f"{student},{name},{'A' if knows else rng.choice('BCD')}")

    with open(f"{folder}/key.csv", "w") as key:
        key.write("question,answer\n")
        key.writelines(f"{name},A\n" for name in questions)

    command = [os.environ["PROGRAM"], "-", f"{folder}/key.csv", *options]
    done = subprocess.run(command, input="\n".join(rows), capture_output=True, text=True, check=True)
    assert "didn't converge" not in done.stderr
    return done.stdout


def draw_questions(rng, prefix, count):
    return {f"{prefix}{i}": (rng.uniform(0.8, 2), rng.uniform(-1.5, 1.5)) for i in range(count)}


def trial(seed, first_size, second_size, reused, leaks, easier_by):
    """Returns how many leaked questions were called easier, and how many sound ones drifted."""
    rng = random.Random(seed)
    with tempfile.TemporaryDirectory() as folder:
        first = draw_questions(rng, "old", QUIZ_LENGTH)
        bank = run_term(rng, folder, first, first_size, 0, ["--csv", "bank"])
        with open(f"{folder}/bank.csv", "w") as file:
            file.write(bank)

        banked = [row["question"] for row in csv.DictReader(bank.splitlines())][:reused]
        second = draw_questions(rng, "new", QUIZ_LENGTH - reused)
        for i, name in enumerate(banked):
            sharpness, difficulty = first[name]
            second[name] = (sharpness, difficulty - easier_by if i < leaks else difficulty)

        options = ["--bank", f"{folder}/bank.csv", "--csv", "suspects"]
        suspects = run_term(rng, folder, second, second_size, STRONGER_BY, options)

    concerns = {row["question"]: row["concern"] for row in csv.DictReader(suspects.splitlines())}
    return (
        sum(concerns.get(name) == "easier than banked" for name in banked[:leaks]),
        sum("than banked" in concerns.get(name, "") for name in banked[leaks:]),
    )


def main():
    print("first second reused leaks easier_by  found  false_alarms")
    with multiprocessing.Pool() as pool:
        for sizes in [(60, 60), (200, 200), (1000, 1000), (60, 1000), (1000, 200)]:
            for reused, leaks, easier_by in [(10, 0, 0), (10, 1, 1), (10, 1, 2), (5, 2, 2)]:
                setting = (*sizes, reused, leaks, easier_by)
                counts = pool.starmap(trial, [(seed, *setting) for seed in range(TRIALS)])
                found, false_alarms = (sum(column) / TRIALS for column in zip(*counts))
                found_rate = f"{found / leaks:.0%}" if leaks else "-"
                false_rate = f"{false_alarms / (reused - leaks):.1%}"
                print("{:5} {:6} {:6} {:5} {:9} {:>6} {:>13}".format(*setting, found_rate, false_rate))


if __name__ == "__main__":
    main()
