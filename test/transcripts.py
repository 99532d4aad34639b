#!/usr/bin/env python3
"""Plays many days with the built program, and checks the rules against what it prints."""
import os
import random
import re
import subprocess

APPRENTICES = ["You", "Agnes", "Briar", "Cora", "Dulcie", "Edith"]
ANIMALS = ["Mittens", "Soot", "Quill", "Vesper", "Pudding", "Wart"]
POINTS = [10, 7, 5, 3, 2, 1]


def play(seed, commands):
    command = [os.environ["PROGRAM"], "--seed", str(seed)]
    return subprocess.run(command, input="\n".join(commands), text=True, check=True,
                          capture_output=True, timeout=60).stdout


def section(printed, start, end):
    """Returns the names on each indented line between two headings, along with the line."""
    lines = printed.split(start)[1].split(end)[0].replace(" you", " You").splitlines()
    name = "|".join(APPRENTICES + ANIMALS)
    return [(re.findall(name, line), line) for line in lines if line.startswith(" ")]


def read_lists(printed):
    lists, truth = {}, {}
    for names, line in section(printed, "THE LISTS", "THE PROPOSALS"):
        if "truly:" in line:
            truth[author] = names
        else:
            author = names[0]
            lists[author] = truth[author] = names[1:]
    return lists, truth


def follow_proposals(printed, lists):
    """Returns everyone's partner, going by nothing but the printed proposals and jiltings."""
    partners, unasked = {}, {name: list(lists[name]) for name in APPRENTICES}
    for names, line in section(printed, "THE PROPOSALS", "THE SCORES"):
        if "jilted" in line:
            animal, owner = names[-2:]
            assert partners.pop(animal) == owner and partners.pop(owner) == animal, line
        if "proposed" in line:
            assert unasked[names[0]].pop(0) == names[1], line
        if " yes" in line:
            suitor, animal = names[:2]
            assert suitor not in partners and animal not in partners, line
            partners[suitor], partners[animal] = animal, suitor
    return partners


def check_day(printed):
    lists, truth = read_lists(printed)
    partners = follow_proposals(printed, lists)

    def prefers(chooser, other):
        wanted = lists[chooser]
        return other in (wanted[:wanted.index(partners[chooser])] if chooser in partners else wanted)

    def points(name):
        return POINTS[truth[name].index(partners[name])] if name in partners else 0

    assert not any(prefers(a, b) and prefers(b, a) for a in APPRENTICES for b in ANIMALS)
    rows = [row for row in section(printed, "THE SCORES", "The Silver") if re.match(r" +\d\.", row[1])]
    assert sorted(names[0] for names, _ in rows) == sorted(APPRENTICES)
    for (apprentice, *familiar), line in rows:
        assert familiar == ([partners[apprentice]] if apprentice in partners else []), line
        familiars_points = str(points(familiar[0])) if familiar else "-"
        assert line.split()[-2:] == [str(points(apprentice)), familiars_points], line
    return lists


dice = random.Random(1)
for seed in [*range(40), -2**63, 2**63 - 1]:
    print("seed", seed)
    animal, classmate = dice.choice(ANIMALS), dice.choice(APPRENTICES[1:])
    treats = [f"ask {animal}", f"feed {animal}", f"ask {classmate}", f"tempt {classmate} {animal}"]
    classmates_lists = []
    for _ in range(2):
        submitted = dice.sample(ANIMALS, dice.randint(1, 6))
        lists = check_day(play(seed, treats + ["submit " + " ".join(submitted)]))
        assert lists["You"] == submitted
        classmates_lists.append([lists[name] for name in APPRENTICES[1:]])
    assert classmates_lists[0] == classmates_lists[1]
