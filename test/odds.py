#!/usr/bin/env python3
"""Plays many days with the built program, and checks the crystal ball against what happens.

With no arguments, it makes a quick check, to catch odds that go badly wrong. Given seeds, it holds
the odds on those to NOTES.md's limit.
"""
import argparse
import os
import re
import subprocess
from concurrent.futures import ThreadPoolExecutor

CLASSMATES = ["Agnes", "Briar", "Cora", "Dulcie", "Edith"]


def listen(game):
    """Returns all that's printed up to the next prompt, or the end."""
    printed = ""
    for line in game.stdout:
        printed += line
        if line.endswith("What now?\n") or line.startswith("Type next"):
            break
    return printed


def tell(game, line):
    print(line, file=game.stdin, flush=True)
    return listen(game)


def tempting(game, seed, wishes):
    """The player gives a classmate's fifth wish four pushes, and then lists nothing but that animal."""
    classmate = CLASSMATES[seed % len(CLASSMATES)]
    animal = re.search(r"confides: (.*)\.", tell(game, f"ask {classmate}"))[1].split(", ")[4]
    for _ in range(4):
        tell(game, f"tempt {classmate} {animal}")
    return [animal]


def asking(asked, listed, feeds=0):
    """The player asks some of her wishes, counted from 1, may feed them, and lists some."""
    def plan(game, seed, wishes):
        for wish in asked:
            for verb in ["ask"] + ["feed"] * feeds:
                tell(game, f"{verb} {wishes[wish - 1]}")
        return [wishes[wish - 1] for wish in listed]
    return plan


PLANS = {
    "ask nobody, list wish 3": asking([], [3]),
    "ask wish 3, list it": asking([3], [3]),
    "ask wishes 1 to 3, list 1 and 2": asking([1, 2, 3], [1, 2]),
    "ask wishes 1 to 5, list 1 to 3": asking([1, 2, 3, 4, 5], [1, 2, 3]),
    "ask wish 3, feed it twice, list it": asking([3], [3], feeds=2),
    "tempt a classmate four times, list that animal": tempting,
}


def going_home_alone(plan, seed, length):
    """Returns, for each day, the percentage that the ball foretold, and 100 or 0 for whether it happened."""
    command = ["timeout", "60", os.environ["PROGRAM"], "--seed", str(seed), "--days", str(length)]
    days = []
    with subprocess.Popen(command, stdin=subprocess.PIPE, stdout=subprocess.PIPE, text=True) as game:
        for day in range(length):
            morning = tell(game, "next") if day else listen(game)
            wishes = re.search(r"  You +(.*)", morning)[1].split(", ")
            names = " ".join(plan(game, seed, wishes))
            odds_of_nobody = tell(game, f"try {names}").splitlines()[2].split()[-2]
            foretold = 0 if odds_of_nobody == "-" else float(odds_of_nobody.rstrip("%"))
            evening = tell(game, f"submit {names}")
            days.append((foretold, 100 if re.search(r"\d\. +You +nobody", evening) else 0))
    assert game.returncode == 0
    return days


def check(seeds, length, limit):
    """For each plan, the odds of going home alone average within `limit` points of what happens."""
    errors = []
    with ThreadPoolExecutor(os.cpu_count()) as pool:
        for name, plan in PLANS.items():
            days = sum(pool.map(lambda seed: going_home_alone(plan, seed, length), seeds), [])
            foretold, happened = (sum(column) / len(days) for column in zip(*days))
            print(f"{name}: foretold {foretold:.0f}%, happened {happened:.0f}%")
            errors.append(abs(foretold - happened))

    assert max(errors) < limit


parser = argparse.ArgumentParser(description=__doc__)
parser.add_argument("--seeds", type=int, nargs=2, metavar=("FIRST", "LAST"))
parser.add_argument("--days", type=int, help="the length of each seed's game")
options = parser.parse_args()
if (options.seeds is None) != (options.days is None):
    parser.error("--seeds and --days go together")

# Chance alone makes a difference of about 3 points over 200 days, and about 6 over 60.
if options.seeds:
    first, last = options.seeds
    check(range(first, last + 1), options.days, limit=10)
else:
    check(range(60), length=1, limit=15)
    check(range(12), length=5, limit=15)
