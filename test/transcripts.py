#!/usr/bin/env python3
"""Plays many days and terms with the built program, and checks the rules against what it prints."""
import itertools
import os
import random
import re
import subprocess

APPRENTICES = ["You", "Agnes", "Briar", "Cora", "Dulcie", "Edith"]
ANIMALS = ["Mittens", "Soot", "Quill", "Vesper", "Pudding", "Wart"]
POINTS = [10, 7, 5, 3, 2, 1]
ORDINALS = ["1st", "2nd", "3rd", "4th", "5th", "6th"]
EVERY_LIST = [names for size in range(1, 7) for names in itertools.permutations(ANIMALS, size)]


def play(seed, commands, *options):
    command = [os.environ["PROGRAM"], "--seed", str(seed), *options]
    return subprocess.run(command, input="\n".join(commands), text=True, check=True,
                          capture_output=True, timeout=60).stdout


def section(printed, start, end):
    """Returns the names on each indented line between two headings, along with the line."""
    lines = printed.split(start)[1].split(end)[0].replace(" you", " You").splitlines()
    name = "|".join(APPRENTICES + ANIMALS)
    return [(re.findall(name, line), line) for line in lines if line.startswith(" ")]


def read_lists(printed):
    lists, truth = {}, {}
    for names, line in section(printed, "THE LISTS", "THE PROPOSALS"):
        if "truly:" in line:
            truth[author] = names
        else:
            author = names[0]
            lists[author] = truth[author] = names[1:]
    return lists, truth


def follow_proposals(printed, lists):
    """Returns everyone's partner, going by nothing but the printed proposals and jiltings."""
    partners, unasked = {}, {name: list(lists[name]) for name in APPRENTICES}
    welcome = {name: lists[name] for name in ANIMALS}  # Those who beat all its owners so far.
    for names, line in section(printed, "THE PROPOSALS", "THE SCORES"):
        if "jilted" in line:
            animal, owner = names[-2:]
            assert partners.pop(animal) == owner and partners.pop(owner) == animal, line
        if "proposed" in line:
            assert unasked[names[0]].pop(0) == names[1], line
            assert (" yes" in line) == (names[0] in welcome[names[1]]), line
        if " yes" in line:
            suitor, animal = names[:2]
            assert suitor not in partners and animal not in partners, line
            partners[suitor], partners[animal] = animal, suitor
            welcome[animal] = welcome[animal][:welcome[animal].index(suitor)]
    assert all(name in partners or not unasked[name] for name in APPRENTICES)
    return partners


def familiars_if_animals_propose(lists):
    """Returns the stable matching that the animals like best, by the textbook's method."""
    familiars, unasked = {}, {name: iter(lists[name]) for name in ANIMALS}
    free = list(ANIMALS)
    while free:
        animal = free.pop()
        for apprentice in unasked[animal]:
            wanted, held = lists[apprentice], familiars.get(apprentice)
            if animal in wanted and (not held or wanted.index(animal) < wanted.index(held)):
                familiars[apprentice] = animal
                free += [held] if held else []
                break
    return familiars


def check_notebook(printed, truth):
    """The last notebook shows the player's true wishes and those that she asked for, and no others."""
    _, spending = section(printed, "THE TREATS", "THE LISTS")[0]
    known = ["You", *re.findall(r"asked (\w+)", spending)]
    last_look = printed[printed.rindex("YOUR NOTEBOOK"):]
    shown = {names[0]: names[1:] for names, _ in section(last_look, "best first)", "What now?")}
    assert shown == {name: truth[name] if name in known else [] for name in truth}


def check_hindsight(printed, lists, ranking):
    def outcome(names):
        familiar = familiars_if_animals_propose({**lists, "You": names}).get("You")
        return (POINTS[ranking.index(familiar)], familiar) if familiar else (0, "nobody")

    def familiar_and_points(names):
        points, familiar = outcome(names)
        return f"{familiar} ({points} point{'' if points == 1 else 's'})"

    said = printed.split("IN HINDSIGHT\n")[1].split("\n\n")[0].splitlines()
    if lists["You"] != ranking:
        assert said.pop(0) == f"  Honesty would have brought you {familiar_and_points(ranking)}."
    best = max(EVERY_LIST, key=outcome)
    if outcome(best) == outcome(lists["You"]):
        assert said == ["  No list would have earned you more than yours did."]
    else:
        assert said[0] == f"  The best you could have had was {familiar_and_points(best)}, with this list:"
        assert outcome(re.findall(r"\w+", said[1])) == outcome(best)


def check_matching(lists, partners):
    """The matches are stable by the lists, and the animals have traded up as far as they can."""
    def prefers(chooser, other):
        wanted = lists[chooser]
        return other in (wanted[:wanted.index(partners[chooser])] if chooser in partners else wanted)

    assert not any(prefers(a, b) and prefers(b, a) for a in APPRENTICES for b in ANIMALS)
    assert familiars_if_animals_propose(lists) == {a: partners[a] for a in APPRENTICES if a in partners}


def true_scores(truth, partners):
    """Returns each apprentice's points, along with her familiar's."""
    def points(name):
        return POINTS[truth[name].index(partners[name])] if name in partners else 0

    return {name: (points(name), points(partners.get(name))) for name in APPRENTICES}


def ranks_by(scores):
    """Returns each apprentice's place, which is one more than the number who beat her."""
    return {name: 1 + sum(rival > score for rival in scores.values()) for name, score in scores.items()}


def check_scoreboard(printed, truth, partners, scores):
    """Each apprentice has her true row, best first, and each animal with no owner is named."""
    ranks = ranks_by(scores)
    rows = [row for row in section(printed, "THE SCORES", "The Silver") if re.match(r" +\d\.", row[1])]
    assert sorted(names[0] for names, _ in rows) == sorted(APPRENTICES)
    for (apprentice, *familiar), line in rows:
        assert familiar == ([partners[apprentice]] if apprentice in partners else []), line
        points, familiars_points = scores[apprentice]
        assert line.split()[-2:] == [str(points), str(familiars_points) if familiar else "-"], line
        wish = ORDINALS[truth[apprentice].index(familiar[0])] if familiar else "-"
        assert line.split()[0] == f"{ranks[apprentice]}." and line.split()[-3] == wish, line
    assert [ranks[names[0]] for names, _ in rows] == sorted(ranks.values())
    assert re.findall(r"(\w+) the \w+ stays in", printed) == [a for a in ANIMALS if a not in partners]


def check_broom(printed, scores):
    """The Silver Broom goes to all in first place."""
    winners = re.search(r"The Silver Broom goes to (.*)[.!]", printed)[1].replace("you", "You")
    assert re.split(", | and ", winners) == [name for name, rank in ranks_by(scores).items() if rank == 1]


def check_day(printed):
    """Checks one day's notebook and ceremony, and returns its lists and scores."""
    lists, truth = read_lists(printed)
    partners = follow_proposals(printed, lists)
    scores = true_scores(truth, partners)
    check_notebook(printed, truth)
    check_matching(lists, partners)
    check_scoreboard(printed, truth, partners, scores)
    check_broom(printed, scores)
    check_hindsight(printed, lists, truth["You"])
    return lists, scores


def standings_table(heading, totals, treats):
    ranks = ranks_by(totals)
    rows = [f"  {ranks[name]}.  {name:10}  {totals[name][0]:6}  {totals[name][1]:17}  {treats[name]:11}\n"
            for name in sorted(APPRENTICES, key=ranks.get)]
    return f"THE STANDINGS ({heading})\n      Apprentice  Points  Familiars' points  Treats kept\n{''.join(rows)}"


def check_term(seed, length, days):
    """Plays these days of a term, and returns the player's wishes and the classmates' lists on each."""
    commands = [line for day in days for line in ["look", *day[:-1], "standings", "look", day[-1], "next"]]
    printed = play(seed, commands[:-1], "--days", str(length))
    totals, treats = dict.fromkeys(APPRENTICES, (0, 0)), dict.fromkeys(APPRENTICES, 0)
    seen = []
    for number, day in enumerate(re.split(rf"\nDAY \d+ OF {length}\n\n", printed)[1:], 1):
        assert f"\nDAY {number} OF {length}\n\nYOUR NOTEBOOK" in printed
        assert day.split("\n\n")[0].count("?") == 11
        assert int(re.search(r"You have (\d+)", day)[1]) == treats["You"] + 5
        assert standings_table(f"{number - 1} of {length} days played", totals, treats) in day

        lists, scores = check_day(day)
        for (name, *_), line in section(day, "THE TREATS", "THE LISTS"):
            treats[name] += 5 - line.count("asked") - line.count("tempted") - 2 * line.count("fed")
            totals[name] = (totals[name][0] + scores[name][0], totals[name][1] + scores[name][1])
        assert min(treats.values()) >= 0
        evening = standings_table(f"{number} of {length} days played", totals, treats)
        ending = day.split(f".\n\n{evening}\n")[1]
        assert number == len(days) or ending == f"Type next for day {number + 1}.\n"
        seen.append((read_lists(day)[1]["You"], [lists[name] for name in APPRENTICES[1:]]))

    *others, last = [name.replace("You", "you") for name in APPRENTICES if totals[name] == max(totals.values())]
    champions = f"{', '.join(others)} and {last}" if others else last
    farewell = (f"The Golden Cauldron goes to {champions}{'!' if 'you' in champions else '.'}" if len(days) == length
                else f"Type next for day {len(days) + 1}.\nYou slip away before the term is over.")
    assert len(seen) == len(days)
    assert ending == f"{farewell}\n\nTo play this again, use --seed {seed} --days {length}.\n"
    return seen


def random_day():
    """The player may save or splurge, and then hands in any list."""
    animal, classmate = dice.choice(ANIMALS), dice.choice(APPRENTICES[1:])
    splurge = [f"ask {animal}", *[f"feed {animal}"] * 5, f"ask {classmate}", *[f"tempt {classmate} {animal}"] * 5]
    return dice.choice([[], [], splurge]) + ["submit " + " ".join(dice.sample(ANIMALS, dice.randint(1, 6)))]


def check_undo(seed, length):
    """The player undoes every slip, and the rest is printed just as in the game without them,
    whatever she asked in between. Returns the number of slips."""
    def answers(commands):
        """Returns the answers that aren't between a pair of helps, and then those that are."""
        kept, slips, is_slipping = [], [], False
        for answer in play(seed, commands, "--days", str(length)).split("What now?\n"):
            if answer.startswith("COMMANDS"):
                is_slipping = not is_slipping
                kept.append(answer)
            else:
                (slips if is_slipping else kept).append(answer)
        return kept, slips

    plain, slipping = [], []
    for _ in range(length):
        animal, classmate = dice.choice(ANIMALS), dice.choice(APPRENTICES[1:])
        asks = [f"ask {animal}", f"ask {classmate}"]
        sways = [f"feed {animal}", *[f"tempt {classmate} {name}" for name in dice.sample(ANIMALS, 2)]]
        ending = [dice.choice(sways), "look", "try", "submit " + " ".join(dice.sample(ANIMALS, 3)), "next"]

        late_ask = f"ask {dice.choice(ANIMALS + APPRENTICES[1:])}"
        muddle = dice.choices(sways, k=4)
        muddle.insert(dice.randint(1, 4), late_ask)

        # A refused slip leaves an undo over, which does nothing. The late ask is typed again, in
        # case the slips had left no treat for it.
        plain += [*asks, "help", late_ask, "help", *ending]
        slipping += [*asks, "help", *muddle, *["undo"] * 4, late_ask, "help", *ending]

    kept, slips = answers(slipping)
    assert kept == answers(plain)[0]
    return sum(answer.startswith("You take back") for answer in slips)


dice = random.Random(1)
for seed in [*range(40), -2**63, 2**63 - 1]:
    print("seed", seed)
    animal, classmate = dice.choice(ANIMALS), dice.choice(APPRENTICES[1:])
    treats = [f"ask {animal}", f"feed {animal}", f"ask {classmate}", f"tempt {classmate} {animal}"]
    classmates_lists = []
    for _ in range(2):
        submitted = dice.sample(ANIMALS, dice.randint(1, 6))
        printed = play(seed, treats + ["look", "submit " + " ".join(submitted)])
        assert printed.endswith(f".\n\nTo play this again, use --seed {seed}.\n")
        lists, _ = check_day(printed)
        assert lists["You"] == submitted
        classmates_lists.append([lists[name] for name in APPRENTICES[1:]])
    assert classmates_lists[0] == classmates_lists[1]

print("seed 7, tempting with an animal that wasn't asked")
check_day(play(7, ["ask Agnes", "tempt Agnes Wart", "look", "submit Pudding Quill"]))

for seed, length in [(0, 2), (1, 2), (2, 3), (7, 5), (33, 5), (-2**63, 4), (2**63 - 1, 30)]:
    print("seed", seed, "days", length)
    days = [random_day() for _ in range(length)]
    seen = check_term(seed, length, days)

    # The classmates don't see the day's list, and neither play nor the term's length changes a deal.
    assert check_term(seed, length, [days[0][:-1] + ["submit Wart"]]) == seen[:1]
    other = check_term(seed, 6, [random_day() for _ in range(min(length, 5))])
    assert [wishes for wishes, _ in other] == [wishes for wishes, _ in seen[:5]]

for seed, length in [(0, 1), (1, 1), (7, 1), (918, 1), (2, 2), (33, 5)]:
    print("seed", seed, "days", length, "with slips")
    assert check_undo(seed, length) > 0
