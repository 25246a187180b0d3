#!/usr/bin/env python3
"""Measures the rates of drift found and of false alarms that README.md gives.

usage: PROGRAM=tmp/calibrate slow/drift_rates.py [TRIALS]

Each trial banks a first term of 20 questions. A class that's 0.7 stronger then answers 20 questions,
of which some are banked, and some of those have leaked.
"""
import multiprocessing
import pathlib
import random
import sys
import tempfile

sys.path.append(str(pathlib.Path(__file__).resolve().parent.parent / "test"))
from simulation import Files, Question, one_class

TRIALS = int(sys.argv[1]) if len(sys.argv) > 1 else 1000
QUIZ_LENGTH, STRONGER_BY = 20, 0.7


def write_term(rng, files, quiz, students, mean):
    files.write_key(question.name for question in quiz)
    files.write_responses(one_class(rng, quiz, students, mean))


def draw_questions(rng, prefix, count):
    return [
        Question(f"{prefix}{i}", rng.uniform(0.8, 2), rng.uniform(-1.5, 1.5)) for i in range(count)
    ]


def trial(seed, first_size, second_size, reused, leaks, easier_by):
    """Returns how many leaked questions were called easier, and how many sound ones drifted."""
    rng = random.Random(seed)
    with tempfile.TemporaryDirectory() as folder:
        files = Files(folder)
        first = draw_questions(rng, "old", QUIZ_LENGTH)
        write_term(rng, files, first, first_size, 0)
        bank = files.table("bank")
        files.write_bank(row.values() for row in bank)

        banked = [row["question"] for row in bank[:reused]]
        second = draw_questions(rng, "new", QUIZ_LENGTH - reused)
        for i, old in enumerate(question for question in first if question.name in banked):
            second.append(old._replace(difficulty=old.difficulty - easier_by) if i < leaks else old)

        write_term(rng, files, second, second_size, STRONGER_BY)
        suspects = files.table("suspects", "--bank", files.bank)

    concerns = {row["question"]: row["concern"] for row in suspects}
    return (
        sum(concerns.get(name) == "easier than banked" for name in banked[:leaks]),
        sum("than banked" in concerns.get(name, "") for name in banked[leaks:]),
    )


def main():
    print("first second reused leaks easier_by  found  false_alarms")
    with multiprocessing.Pool() as pool:
        for sizes in [(60, 60), (200, 200), (1000, 1000), (60, 1000), (1000, 200)]:
            for reused, leaks, easier_by in [(10, 0, 0), (10, 1, 1), (10, 1, 2), (5, 2, 2)]:
                setting = (*sizes, reused, leaks, easier_by)
                counts = pool.starmap(trial, [(seed, *setting) for seed in range(TRIALS)])
                found, false_alarms = (sum(column) / TRIALS for column in zip(*counts))
                found_rate = f"{found / leaks:.0%}" if leaks else "-"
                false_rate = f"{false_alarms / (reused - leaks):.1%}"
                print("{:5} {:6} {:6} {:5} {:9} {:>6} {:>13}".format(*setting, found_rate, false_rate))


if __name__ == "__main__":
    main()
