#!/usr/bin/env python3
"""Checks what README.md says that a harder small version costs, against $PROGRAM.

usage: small_versions.py [CLASSES]

About 300 like students sit versions of one size. Each version has the same 5 shared questions and
40 of its own, which average -1.5 in difficulty in half of the versions, and 1.5 in the rest.
"""
import pathlib
import random
import re
import statistics
import sys

from simulation import Files, Question, sitting

CLASSES = int(sys.argv[1]) if len(sys.argv) > 1 else 20
PROJECT = pathlib.Path(__file__).parent.parent


def draw_questions(rng, prefix, count, difficulty):
    return [
        Question(f"{prefix}.{i}", rng.uniform(0.8, 2), rng.gauss(difficulty, 1)) for i in range(count)
    ]


def cost_in_one_class(rng, size):
    """Returns how much lower the hard versions' students are rated, for the same true ability."""
    shared = draw_questions(rng, "shared", 5, 0)
    pool, rows, abilities = list(shared), [], []
    for version in range(2 * round(150 / size)):
        own = draw_questions(rng, version, 40, 1.5 if version % 2 else -1.5)
        pool += own
        for _ in range(size):
            student, ability = len(abilities), rng.gauss(0, 1)
            abilities.append(ability)
            rows += sitting(rng, student, ability, shared + own, version)

    files = Files()
    files.write_key(question.name for question in pool)
    files.write_responses(rows)
    easy, hard = errors = [], []
    for row in files.table("abilities"):
        errors[int(row["version"]) % 2].append(float(row["ability"]) - abilities[int(row["student"])])

    return statistics.fmean(easy) - statistics.fmean(hard)


def cost(size):
    return statistics.fmean(cost_in_one_class(random.Random(seed), size) for seed in range(CLASSES))


def stated_costs():
    """Reads a sentence such as "about 0.25 with 9 students to a version, 0.5 with 5, ..."."""
    text = " ".join((PROJECT / "README.md").read_text(encoding="utf-8").split())
    return {int(size): float(amount) for amount, size in re.findall(r"(\d\.\d+) with (\d)\b", text)}


measured = {size: cost(size) for size in (9, 5, 3, 2, 1)}
print({size: round(amount, 2) for size, amount in measured.items()})
stated = stated_costs()
assert stated.keys() == measured.keys(), stated
assert all(abs(stated[size] - measured[size]) < 0.07 for size in measured), stated
