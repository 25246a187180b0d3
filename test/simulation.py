"""What the scripts share: simulating answers, and running the built program, $PROGRAM, on them."""
import collections
import csv
import math
import os
import pathlib
import subprocess

Question = collections.namedtuple("Question", "name sharpness difficulty")


def answer(rng, ability, question):
    """A is the right answer, and a student who doesn't know it picks B, C or D."""
    chance = 1 / (1 + math.exp(question.sharpness * (question.difficulty - ability)))
    return "A" if rng.random() < chance else rng.choice("BCD")


def sitting(rng, student, ability, quiz, version=""):
    """Returns one student's rows of the responses."""
    return [(student, version, question.name, answer(rng, ability, question)) for question in quiz]


def one_class(rng, quiz, students, mean=0, spread=1):
    """Returns the rows of a class whose students all answer the same questions."""
    return [row for i in range(students) for row in sitting(rng, i, rng.gauss(mean, spread), quiz)]


class Files:
    """The program's input files, in one folder. Each run reads what was last written there."""

    def __init__(self, folder="."):
        self.responses, self.key, self.bank = (
            pathlib.Path(folder, f"{name}.csv") for name in ("responses", "key", "bank")
        )

    def write_responses(self, rows):
        write_csv(self.responses, "student,version,question,answer", rows)

    def write_key(self, names, miskeyed=()):
        rows = ((name, "B" if name in miskeyed else "A") for name in names)
        write_csv(self.key, "question,answer", rows)

    def write_bank(self, rows):
        write_csv(self.bank, "scale,question,key,difficulty,sharpness", rows)

    def run(self, *options, timeout=None):
        """Returns the finished process. It has to succeed, and its fits have to converge."""
        command = [os.environ["PROGRAM"], self.responses, self.key, *options]
        done = subprocess.run(command, capture_output=True, text=True, check=True, timeout=timeout)
        assert "didn't converge" not in done.stdout + done.stderr
        return done

    def table(self, name, *options, notes=None):
        """Returns an export's rows as dicts. If `notes` is given, the run's have to be just those."""
        done = self.run("--csv", name, *options)
        assert notes is None or done.stderr == notes, done.stderr
        return list(csv.DictReader(done.stdout.splitlines()))


def write_csv(path, header, rows):
    with open(path, "w", newline="") as file:
        file.write(f"{header}\n")
        csv.writer(file, lineterminator="\n").writerows(rows)
