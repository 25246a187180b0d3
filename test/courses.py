#!/usr/bin/env python3
"""Carries a bank through ten terms with the built program, $PROGRAM, in many simulated courses.

usage: courses.py [COURSES]

It prints the averages and the ranges that README.md gives.
"""
import collections
import multiprocessing
import random
import statistics
import sys
import tempfile

from simulation import Files, Question, one_class

COURSES = int(sys.argv[1]) if len(sys.argv) > 1 else 200
TERMS, PASS_MARK = 10, -1

# Sharpnesses are drawn from a range. Each term reuses the last term's last questions, and adds some.
Design = collections.namedtuple(
    "Design", "sharpnesses students reused added difficulty", defaults=[100, 10, 10, 0]
)
Term = collections.namedtuple("Term", "mean spread failing")


def measure(files):
    [version] = files.table("versions", "--bank", files.bank)
    students = files.table("abilities", "--bank", files.bank)
    failing = statistics.fmean(float(row["ability"]) < PASS_MARK for row in students)
    return Term(float(version["mean"]), float(version["spread"]), failing)


def course(seed, design):
    """Returns the second term, the tenth, and another tenth that's stronger and more spread out."""
    rng = random.Random(seed)
    pool = [
        Question(i, rng.uniform(*design.sharpnesses), design.difficulty + (i % 10 - 4.5) / 3)
        for i in range(design.reused + TERMS * design.added)
    ]
    measured = []
    with tempfile.TemporaryDirectory() as folder:
        files, bank = Files(folder), []
        files.write_key(question.name for question in pool)
        for term in range(TERMS):
            quiz = pool[term * design.added:][:design.reused + design.added]
            files.write_bank(row.values() for row in bank)
            files.write_responses(one_class(rng, quiz, design.students))
            bank = files.table("bank", "--bank", files.bank)
            if term in (1, TERMS - 1):
                measured.append(measure(files))

        files.write_responses(one_class(rng, quiz, design.students, mean=0.7, spread=1.4))
        measured.append(measure(files))

    return measured


def check(workers, design, courses):
    terms = list(zip(*workers.starmap(course, [(seed, design) for seed in range(courses)])))
    second, tenth, unusual = (Term(*map(statistics.fmean, zip(*term))) for term in terms)
    print(design)
    for name, early, late, values in zip(Term._fields, second, tenth, zip(*terms[1])):
        low, *_, high = statistics.quantiles(values, n=20)
        print(f"  {name}: {early:.2f}, then {late:.2f}, and 9 in 10 from {low:.2f} to {high:.2f}")

    assert abs(tenth.spread / second.spread - 1) < 0.15
    assert abs(tenth.mean - second.mean) < 0.15
    assert abs(tenth.failing - second.failing) < 0.04

    # Forcing every class to look alike would pass those.
    assert abs((unusual.mean - tenth.mean) / tenth.spread - 0.7) < 0.15, unusual
    assert abs(unusual.spread / tenth.spread - 1.4) < 0.2, unusual


def main():
    with multiprocessing.Pool() as workers:
        for sharpness in 2, 1.4, 0.7:
            check(workers, Design((sharpness, sharpness)), COURSES)

        rng = random.Random(1)
        for bluntest in 0.5, 1, 1.5, 2:
            design = Design(
                sharpnesses=(bluntest, round(bluntest * rng.uniform(1.3, 2), 1)),
                students=rng.randint(60, 150),
                reused=rng.randint(6, 12),
                added=rng.randint(6, 12),
                difficulty=round(rng.uniform(-0.8, 0.8), 1),
            )
            check(workers, design, COURSES // 2)


if __name__ == "__main__":
    main()
