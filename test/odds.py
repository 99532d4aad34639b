#!/usr/bin/env python3
"""Plays many days with the built program, and checks the crystal ball against what happens.

It plays seeds 0 to 199, unless it's given a first and a last.
"""
import os
import re
import subprocess
import sys
from concurrent.futures import ThreadPoolExecutor

CLASSMATES = ["Agnes", "Briar", "Cora", "Dulcie", "Edith"]
FIRST, LAST = map(int, sys.argv[1:] or [0, 199])
SEEDS = range(FIRST, LAST + 1)


def play(seed, commands):
    command = [os.environ["PROGRAM"], "--seed", str(seed)]
    return subprocess.run(command, input="\n".join(commands), text=True, check=True,
                          capture_output=True, timeout=60).stdout


def tempting(seed):
    """The player gives a classmate's fifth wish four pushes, and then lists nothing but that animal."""
    classmate = CLASSMATES[seed % len(CLASSMATES)]
    ask = f"ask {classmate}"
    animal = re.search(r"confides: (.*)\.", play(seed, [ask]))[1].split(", ")[4]
    return [ask] + [f"tempt {classmate} {animal}"] * 4, [animal]


def asking(asked, listed, feeds=0):
    """The player asks some of her wishes, counted from 1, may feed them, and lists some."""
    def plan(seed):
        wishes = re.search(r"  You +(.*)", play(seed, []))[1].split(", ")
        verbs = ["ask"] + ["feed"] * feeds
        purchases = [f"{verb} {wishes[wish - 1]}" for wish in asked for verb in verbs]
        return purchases, [wishes[wish - 1] for wish in listed]
    return plan


PLANS = {
    "ask nobody, list wish 3": asking([], [3]),
    "ask wish 3, list it": asking([3], [3]),
    "ask wishes 1 to 3, list 1 and 2": asking([1, 2, 3], [1, 2]),
    "ask wishes 1 to 5, list 1 to 3": asking([1, 2, 3, 4, 5], [1, 2, 3]),
    "ask wish 3, feed it twice, list it": asking([3], [3], feeds=2),
    "tempt a classmate four times, list that animal": tempting,
}


def going_home_alone(plan, seed):
    """Returns the percentage that the ball foretold, and 100 or 0 for whether it happened."""
    purchases, animals = plan(seed)
    names = " ".join(animals)
    printed = play(seed, [*purchases, f"try {names}", f"submit {names}"])
    odds_of_nobody = printed.split("THE CRYSTAL BALL")[1].splitlines()[2].split()[-2]
    foretold = 0 if odds_of_nobody == "-" else float(odds_of_nobody.rstrip("%"))
    return foretold, 100 if re.search(r"\d\. +You +nobody", printed) else 0


# Over 200 days, chance alone makes a difference of about 3 points.
errors = []
with ThreadPoolExecutor(os.cpu_count()) as pool:
    for name, plan in PLANS.items():
        days = pool.map(lambda seed: going_home_alone(plan, seed), SEEDS)
        foretold, happened = (sum(column) / len(SEEDS) for column in zip(*days))
        print(f"{name}: foretold {foretold:.0f}%, happened {happened:.0f}%")
        errors.append(abs(foretold - happened))
assert max(errors) < 10
