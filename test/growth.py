#!/usr/bin/env python3
"""Runs the built program, $PROGRAM, on files that are large in one way, with a limit on its time.

Each takes a few seconds. Work that grew much faster than the file would take many minutes.
"""
import random

from simulation import Files

rng = random.Random(1)


def responses(sittings, options):
    """Every question is alike, and has this many wrong options."""
    for student, (version, questions) in enumerate(sittings):
        ability = rng.gauss(0, 1)
        for q in questions:
            yield student, version, q, "A" if rng.gauss(0, 1) < ability else rng.randrange(options)


def check(name, question_count, sittings, options=3, bank_scale=lambda q: 1):
    """`sittings` has a version and a list of questions for each student."""
    print(name, flush=True)
    files = Files()
    files.write_key(range(question_count))
    files.write_responses(responses(sittings, options))

    # Every other question is banked, with about the curve that those answers follow.
    files.write_bank((bank_scale(q), q, "A", 0, 1.7) for q in range(0, question_count, 2))

    for extra in [], ["--bank", files.bank], ["--rank"]:
        finished = files.run(*extra, timeout=60)
        assert f"\n{len(sittings) - 1} " in finished.stdout


def versions_of_ten(quizzes):
    return [(version, quiz) for version, quiz in enumerate(quizzes) for _ in range(10)]


check("many versions", 50, versions_of_ten(rng.sample(range(50), 10) for _ in range(6000)))
check("a chain of versions", 1505, versions_of_ten(range(5 * i, 5 * i + 10) for i in range(300)))
check("a version each", 50, [(i, rng.sample(range(50), 10)) for i in range(30_000)])
check("a large pool", 20_000, [(i % 5, rng.sample(range(20_000), 20)) for i in range(4000)])
check(
    "a version each, from a large pool, beside two large ones",
    10_000,
    [(i if i % 10 else i % 20 - 20, rng.sample(range(10_000), 20)) for i in range(10_000)],
)
check("a long quiz", 1000, [("", range(1000))] * 50)
check("many scales", 10_000, [("", [q]) for q in range(10_000)], bank_scale=lambda q: q + 1)
check("many options", 5, [("", range(5))] * 40_000, options=1_000_000)
