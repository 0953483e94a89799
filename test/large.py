#!/usr/bin/env python3
"""Runs every command of the built program on a dictionary as large as a printed one.

The matches and lessons are compared with a model that has only the old reader's steps to go on.
An argument sets another number of entries, for timing.
"""
import os
import pathlib
import random
import subprocess
import sys
import time

sys.dont_write_bytecode = True

import model

SIZE = int(sys.argv[1]) if len(sys.argv) > 1 else 15_000
rng = random.Random(1)


def random_line():
    def held():
        return rng.choice("ABCDEFGILMNOPRSTUVWXY145") + "." + rng.choice(
            "testa nariz boca queixo barriga olho< orelha> bochecha< ombro< ombro> peito peito> neutro neutro<".split()
        )

    def pose():
        return held() + "." + rng.choice("parado toque cima baixo frente tras abre fecha torce reto< reto> arco< circulo>".split())

    def phrase():
        form = rng.choice([pose(), f"= {pose()}", f"~ {pose()}", f"{pose()} / {held()}", f"{pose()} & {pose()}"])
        return form + rng.choice(["", "", " *2", " *3"])

    steps = " ; ".join(phrase() for _ in range(rng.choice([1, 1, 2, 3])))
    word = f"PALAVRA {rng.randrange(200)}"  # There are few words, so that variants turn up.
    hand = rng.choice("<>>>") + rng.choice(["", "", "", "!"])
    return f"{word} | {rng.choice(['BR', 'BR', 'SP', 'RJ'])} | {hand} | {steps}\n"


def run(*arguments):
    start = time.monotonic()
    output = subprocess.run([os.environ["PROGRAM"], *arguments], check=True, stdout=subprocess.PIPE).stdout
    print(f"{' '.join(arguments)}: {time.monotonic() - start:.2f} s")
    return output.decode()


def save(name, text):
    pathlib.Path(name).write_text(text, encoding="utf-8")


lines = [random_line() for _ in range(SIZE - 100)]
text = "".join(lines + rng.sample(lines, 100))  # Duplicates are too rare to leave to chance.
save("large.txt", text)
assert run("check", "large.txt") == f"Both readers agree on {SIZE:,} entries.\n"

matches = run("duplicates", "large.txt") + run("pairs", "large.txt")
assert sorted(matches.splitlines()) == model.matches(text)
assert {line.split()[0] for line in matches.splitlines()} == {"duplicates:", "homonyms:", "contrasting", "variants"}

save("swapped.txt", run("swap", "large.txt"))
assert run("swap", "swapped.txt") == text
for expected in pathlib.Path("swapped.txt").read_bytes(), text.encode():
    assert run("swap", "large.txt", "--in-place") == ""
    assert pathlib.Path("large.txt").read_bytes() == expected
for before, after in zip(text.splitlines(), pathlib.Path("swapped.txt").read_text().splitlines(), strict=True):
    start, mark, steps = before.partition("!")  # No word here has one.
    assert after == start.translate(str.maketrans("<>", "><")) + mark + steps
assert run("duplicates", "swapped.txt") + run("pairs", "swapped.txt") == matches

lessons = [
    (model.lesson_arguments(**request), model.lesson(text, **request))
    for request in [
        {},
        {"region": "SP", "count": SIZE},
        {"words": ["palavra 7", "PALAVRA 70", "NADA"], "by": "place"},
        {"each": True},
        {"each": True, "region": "SP", "count": SIZE},
    ]
]


def check_lessons(name):
    for arguments, expected in lessons:
        assert run("lesson", name, *arguments) == expected


check_lessons("large.txt")
check_lessons("swapped.txt")

expansions = run("expand", "large.txt")
for options in [[], ["--shorthand"]]:
    run("write", "large.txt", "--in-place", *options)
    assert run("expand", "large.txt") == expansions
    check_lessons("large.txt")
