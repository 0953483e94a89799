#!/usr/bin/env python3
"""Compares the built program's lessons with a model's, on small and crowded dictionaries.

There are few words and codes, so that ties, homonyms and mirrored changes are common.
"""
import concurrent.futures
import os
import pathlib
import random
import subprocess
import sys

sys.dont_write_bytecode = True

import model

CODES = ["A B C 5", "boca peito peito< peito> olho< olho>", "parado toque reto< reto> arco<"]
rng = random.Random(1)


def random_word():
    return rng.choice(["PALAVRA", "Palavra"]) + f" {rng.randrange(16)}"


def random_dictionary():
    # Longer signs only contrast if one feature varies much more than the others.
    sizes = rng.sample([4, 1, rng.choice([1, 1, 2])], 3)
    codes = [rng.sample(choices.split(), size) for choices, size in zip(CODES, sizes)]

    def pose():
        return ".".join(rng.choice(choices) for choices in codes)

    forms = rng.sample(["{}", "= {}", "~ {}", "{} *2", "- & {}", "{} & {}", "{} ; {} ; {}", "= {} ; {} & {}"], 2)

    def line():
        steps = rng.choice(forms).format(pose(), pose(), pose())
        region, hand = rng.choice(["BR", "BR", "BR", "SP", "RJ"]), rng.choice([">", "<", ">!", "<!"])
        return rng.choice(["", "", "", "# note\n"]) + f"{random_word()} | {region} | {hand} | {steps}\n"

    return "".join(line() for _ in range(rng.randrange(40)))


def random_request():
    choices = {
        "words": [random_word() for _ in range(rng.randrange(8))],
        "region": rng.choice(["BR", "SP", "RJ", "AM"]),
        "by": rng.choice(model.FEATURES),
        "count": rng.randrange(1, 6),
    }
    return {name: value for name, value in choices.items() if rng.random() < 0.3}


def with_each(request):
    return {name: value for name, value in request.items() if name != "by"} | {"each": True}


def check(round, text, request):
    """Returns the lessons that it compared."""
    path = pathlib.Path(f"words-{round}.txt")

    def run(command, contents, *arguments):
        path.write_text(contents, encoding="utf-8")
        line = [os.environ["PROGRAM"], command, path, *arguments]
        return subprocess.run(line, check=True, stdout=subprocess.PIPE).stdout.decode()

    versions = [text, run("swap", text)]
    if round % 20 == 0:  # Writing starts Python, which is slow.
        versions += [run("write", text), run("write", text, "--shorthand")]

    compared = ""
    for asked in request, with_each(request):
        expected = model.lesson(text, **asked)
        compared += expected
        for version in versions:
            assert run("lesson", version, *model.lesson_arguments(**asked)) == expected, (version, asked)
    return compared


# Most of the time goes on starting the program, so several rounds run at once.
rounds = [(round, random_dictionary(), random_request()) for round in range(200)]
with concurrent.futures.ThreadPoolExecutor(4) as pool:
    lessons = "".join(pool.map(lambda each: check(*each), rounds))

for part in [
    "\n5. ", "no pairs\n", "no pairs left", "same sign as", "left out", "no sign in SP", ", reto< vs",
    "place:\n3. ", "movement:\n3. ",
]:
    assert part in lessons, f"no lesson has {part!r}"
