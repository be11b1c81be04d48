#!/usr/bin/env python3
"""Runs the built program with sizes and a stock, and checks what it prints against the stock file.

This shares no code with the program. Lengths are in tenths of a millimetre.
"""
import math
import os
import random
import re
import subprocess
from collections import Counter
from fractions import Fraction

GROUP = re.compile(r"^[LR]\d+ +(left|right) +(\d+) +([\d/]+) +\S+ +\S+ +(\d+\.\d) +([\d.]+)  \d", re.M)
SIDES = {"left": 0, "right": 1}


def run(arguments):
    print(arguments, flush=True)
    command = [os.environ["PROGRAM"], *arguments.split()]
    return subprocess.run(command, capture_output=True, text=True, timeout=120)


def tenths(text):
    return int(10 * Fraction(text))


def written(length):
    return f"{length / 10:g}"


def spoke_length(erd, diameter, distance, turn):
    angle = 2 * math.pi * turn
    hub_hole = (diameter / 2 * math.cos(angle), diameter / 2 * math.sin(angle), distance)
    return 10 * math.dist(hub_hole, (erd / 2, 0, 0)) - 12


def first_choice(groups, stock, tolerance):
    """Tries every way to supply the groups, nearest and then shortest first."""
    if not groups:
        return []
    (wanted, spokes), *rest = groups
    for length in sorted(stock, key=lambda length: (abs(length - wanted), length)):
        if abs(length - wanted) <= tolerance and stock[length] >= spokes:
            others = first_choice(rest, stock - Counter({length: spokes}), tolerance)
            if others is not None:
                return [length, *others]
    return None


def check_pattern(text, sizes, stock, tolerance):
    erd, diameters, distances = sizes
    groups, picks, taken = [], [], Counter()
    for flange, spokes, turn, length, pick in GROUP.findall(text):
        exact = spoke_length(erd, diameters[SIDES[flange]], distances[SIDES[flange]], Fraction(turn))
        assert abs(tenths(length) - exact) <= 0.5 + 1e-9
        assert abs(tenths(pick) - tenths(length)) <= tolerance
        groups.append((tenths(length), int(spokes)))
        picks.append(tenths(pick))
        taken[tenths(pick)] += int(spokes)

    assert sum(taken.values()) == int(text.split()[0])
    assert all(spokes <= stock[length] for length, spokes in taken.items())
    listed = ", ".join(f"{taken[length]} of {written(length)} mm" for length in sorted(taken))
    assert f"\nTake from stock: {listed}\n" in text
    if len(groups) <= 12:
        assert picks == first_choice(groups, stock, tolerance)


def most_spokes(text):
    return int(re.search(r"^Pattern 1: (\d+)", text, re.M)[1]) if text else 0


def lacings(text):
    return re.findall(r"^Once laced.*|^Rim hole  .*\n(?:.+\n)+|.*stopped early.*", text, re.M)


def lace(question, sizes, lines, tolerance):
    """Checks the answer, and returns it with the one that has no stock."""
    stock = Counter()
    for length, count in lines:
        stock[length] += count
    with open("stock.txt", "w") as file:
        file.writelines(f"{written(length)} {count}\n" for length, count in lines)

    erd, diameters, distances = sizes
    measured = f"--erd {erd} --flange-diameter %d,%d --flange-distance %dmm,%dmm" % (diameters + distances)
    plain = run(question)
    stocked = run(f"{question} {measured} --stock stock.txt --tolerance {written(tolerance)}")
    assert plain.returncode == 0 and stocked.returncode == (0 if stocked.stdout else 1), stocked.stderr

    for text in re.split(r"^Pattern \d+: ", stocked.stdout, flags=re.M)[1:]:
        check_pattern(text, sizes, stock, tolerance)

    sentence = f"Without --stock, this wheel takes {most_spokes(plain.stdout)} spokes."
    if not stocked.stdout:
        advice = " Narrower angle limits may find more." if "stopped early" in stocked.stderr else ""
        assert stocked.stderr.endswith(f"{sentence}{advice}\n")
    elif most_spokes(stocked.stdout) < most_spokes(plain.stdout):
        assert f"\n\n{sentence}\n\nPattern  " in stocked.stdout
    else:
        assert "Without --stock" not in stocked.stdout
    return stocked.stdout, plain.stdout


WHEELCHAIR = (530, (50, 60), (35, 20))
LARGEST = (1000, (950, 900), (200, 0))
EVERYTHING = [(length, 100000) for length in range(10, 10001, 10)]

# Five lengths on the shelf, for the commonest mismatches. The search has to finish on all of these.
draw = random.Random(1)
outcomes = Counter()
for hub, rim in ((36, 24), (24, 36), (32, 24), (36, 28), (28, 24), (36, 32)):
    question = f"--hub {hub} --rim {rim} --min-angle 40 --max-angle 80"
    for _ in range(15):
        lines = [(10 * draw.randint(244, 263), draw.randint(4, 20)) for _ in range(5)]
        stocked, plain = lace(question, WHEELCHAIR, lines, 10)
        assert "stopped early" not in stocked
        outcomes[most_spokes(stocked) == most_spokes(plain)] += 1
assert outcomes[True] >= 10 and outcomes[False] >= 10, outcomes

# A stock that can build everything changes no lacing, even where the search stops early.
for question in (
    "--hub 36 --rim 32 --min-angle 40 --max-angle 80",
    "--hub 48 --rim 40 --min-angle 0 --max-angle 120 --patterns 100",
    "--hub 1000 --rim 1000 --min-angle 0 --max-angle 179 --patterns 100",
):
    stocked, plain = lace(question, LARGEST, EVERYTHING, 5)
    assert lacings(stocked) == lacings(plain)

# A few of every length, which nearly fills the file, on a wheel whose groups are in the hundreds.
CROWDED = [(length, draw.randint(0, 9)) for length in range(10, 10001)]
stocked, _ = lace("--hub 996 --rim 998 --min-angle 40 --max-angle 80", LARGEST, CROWDED, 50)
assert most_spokes(stocked) == 992

# With broken holes, the sentence about --stock is about the same rim, and a full stock changes nothing.
for hub, rim in ((36, 24), (24, 36), (32, 36), (28, 32)):
    for _ in range(5):
        broken = draw.sample(range(1, rim + 1), 2)
        question = f"--hub {hub} --rim {rim} --min-angle 40 --max-angle 80 --broken %d,%d" % (*broken,)
        lines = [(10 * draw.randint(244, 263), draw.randint(4, 20)) for _ in range(5)]
        stocked, _ = lace(question, WHEELCHAIR, lines, 10)
        assert not re.search(r"^ +(%d|%d)  (left|right|empty)" % (*broken,), stocked, re.M)
        stocked, plain = lace(question, LARGEST, EVERYTHING, 5)
        assert lacings(stocked) == lacings(plain)
