#!/usr/bin/env python3
"""Plays many days with the built program, and checks the crystal ball against what happens."""
import os
import re
import subprocess

CLASSMATES = ["Agnes", "Briar", "Cora", "Dulcie", "Edith"]
DAYS = 200


def play(seed, commands):
    command = [os.environ["PROGRAM"], "--seed", str(seed)]
    return subprocess.run(command, input="\n".join(commands), text=True, check=True,
                          capture_output=True, timeout=60).stdout


# The player gives a classmate's fifth wish four pushes, and then lists nothing but that animal.
foretold = happened = 0
for seed in range(DAYS):
    classmate = CLASSMATES[seed % len(CLASSMATES)]
    ask = f"ask {classmate}"
    animal = re.search(r"confides: (.*)\.", play(seed, [ask]))[1].split(", ")[4]
    tempts = [f"tempt {classmate} {animal}"] * 4
    printed = play(seed, [ask, *tempts, f"try {animal}", f"submit {animal}"])
    odds_of_nobody = printed.split("THE CRYSTAL BALL")[1].splitlines()[2].split()[-2]
    foretold += 0 if odds_of_nobody == "-" else float(odds_of_nobody.rstrip("%"))
    happened += 100 if re.search(r"\d\. +You +nobody", printed) else 0

# Over this many days, chance alone makes a difference of about 3 points.
foretold, happened = foretold / DAYS, happened / DAYS
print(f"alone after tempting: foretold {foretold:.0f}%, happened {happened:.0f}%")
assert abs(foretold - happened) < 10
