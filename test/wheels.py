#!/usr/bin/env python3
"""Runs the built program, and checks what it prints from the hole numbers alone.

This shares no code with the program. It covers the usual sizes, and the largest ones.
"""
import cmath
import itertools
import math
import os
import random
import re
import subprocess
from collections import Counter, defaultdict, namedtuple
from fractions import Fraction

SPOKE = re.compile(r"^ +(\d+)  (left|right) +(\d+)  (\w+) +([\d/]+)  ([LR]\d+)$", re.M)
GROUP = re.compile(r"^([LR]\d+) +(left|right) +(\d+) +([\d/]+) +(\S+) +(\S+)  ([\d ]+)$", re.M)
COMPARISON = re.compile(
    r"^Pattern +Spokes +Repeats +Groups +Gap +Same flange +Same lean +Degrees\n((?:.+\n)*)", re.M
)
SPACING = re.compile(
    r"neighbouring spokes are up to [\d/]+ turn \(\S+ deg\) apart,"
    r" and nothing holds the rim between them\."
)
HALF = Fraction(1, 2)
CAUTION = "are geometry only. Their strength and their spokes' clearance are\nunknown"

Spoke = namedtuple("Spoke", "rim_hole flange angle")
Summary = namedtuple(
    "Summary", "spokes repeats groups gap same_flange same_lean least most spoke_set"
)


def check_pattern(text, hub, rim, offset, least, most, staggered, broken):
    """Checks one pattern's tables, and returns what the comparison should say of it."""
    title = re.match(r"(\d+) spokes, repeating (\d+) times \(every (\d+) rim holes\)\n", text)
    count, repeats, sector_holes = map(int, title.groups())
    place = re.search(r"left hub hole 1 is (?:in line with|(.*) clockwise from) rim", text)[1]
    [twist] = read_angles(place) if place else [0]
    first_hole = {"left": twist, "right": twist + offset}

    spokes, ends, angles, groups = [], [], defaultdict(list), defaultdict(list)
    for rim_hole, flange, hub_hole, lean, turn, group in SPOKE.findall(text):
        rim_end = Fraction(int(rim_hole) - 1, rim)
        hub_end = (first_hole[flange] + Fraction(int(hub_hole) - 1, hub // 2)) % 1
        angle = (rim_end - hub_end + HALF) % 1 - HALF
        assert 1 <= int(rim_hole) <= rim and 1 <= int(hub_hole) <= hub // 2
        assert abs(angle) == Fraction(turn) and least <= 360 * abs(angle) <= most
        assert lean == ("forward" if angle > 0 else "backward" if angle < 0 else "radial")
        assert not staggered or (int(rim_hole) % 2 == 1) == (flange == "left")
        spokes.append(Spoke(int(rim_hole), flange, angle))
        ends.append((flange, hub_end, rim_end))
        angles[flange].append(angle)
        groups[group].append((flange, abs(angle), rim_hole))

    # Each rim hole has one row, which says that it's broken if it is, or else is a spoke's or empty.
    rows = text.partition("\nRim hole ")[2].strip().splitlines()[1:]
    assert [int(row.split()[0]) for row in rows] == list(range(1, rim + 1))
    for hole, row in enumerate(rows, 1):
        if hole in broken:
            assert row.split()[1:] == ["broken"]
        else:
            assert SPOKE.match(row) or row.split()[1:] == ["empty"]

    # No hole takes two spokes, and the pattern repeats.
    assert count == len({end[:2] for end in ends}) == len({end[2] for end in ends}) == len(ends)
    sector = Fraction(1, repeats)
    assert repeats >= 2 and repeats * sector_holes == rim
    assert {(flange, (a + sector) % 1, (b + sector) % 1) for flange, a, b in ends} == set(ends)

    for flange in ("left", "right"):
        assert len(angles[flange]) == count // 2 > 0
        assert Counter(angles[flange]) == Counter(-angle for angle in angles[flange])

        # The harm that the rules prevent: equal tensions mustn't pull the hub aside or wind it up.
        points = [(0.1 * point(a), point(b)) for side, a, b in ends if side == flange]
        pulls = [(a, (b - a) / abs(b - a)) for a, b in points]
        assert abs(sum(pull for _, pull in pulls)) < 1e-9
        assert abs(sum((a.conjugate() * pull).imag for a, pull in pulls)) < 1e-9

        used = {hole for _, side, hole, *_ in SPOKE.findall(text) if side == flange}
        empty = re.search(rf"Empty {flange} hub holes: +(.*)", text)[1].replace("none", "").split()
        assert empty == [str(hole) for hole in range(1, hub // 2 + 1) if str(hole) not in used]

    listed = {}
    for name, flange, size, turn, degrees, crosses, holes in GROUP.findall(text):
        assert name not in listed and name[0] == flange[0].upper()
        listed[name] = [(flange, Fraction(turn), hole) for hole in holes.split()]
        assert len(listed[name]) == int(size)
        check_decimal(degrees, 360 * Fraction(turn))
        check_decimal(crosses, hub // 2 * Fraction(turn))
    assert listed == groups

    summary = summarize(spokes, rim, repeats)
    assert len(listed) == summary.groups
    check_notes(text, spokes, rim)
    return summary


def check_notes(text, spokes, rim):
    """Checks that a pattern has just the notes that are due, word for word and in order."""
    due = []
    for flange in ("left", "right"):
        degrees = [360 * abs(spoke.angle) for spoke in spokes if spoke.flange == flange]
        if not any(degrees):
            due.append(f"every {flange} spoke is radial, so that flange can't drive or brake the rim.")
        elif all(angle < 10 for angle in degrees):
            due.append(
                f"every {flange} spoke is less than 10 deg from radial,"
                " so that flange can barely drive or brake the rim."
            )
    if len(due) == 1:
        due.append(
            "the hub can go in the other way round,"
            " which swaps the flanges' jobs but may need other spoke lengths."
        )
    if any(abs(spoke.angle) >= Fraction(1, 4) for spoke in spokes):
        due.append("spokes at a quarter turn or more run back over their flange.")

    notes = re.findall(r"^Note: (.*)$", text, re.M)
    widest = max(Fraction(b.rim_hole - a.rim_hole, rim) % 1 for a, b in neighbours(spokes))
    if widest > Fraction(1, 8):
        assert notes and SPACING.fullmatch(notes[-1]) and read_angles(notes.pop()) == [widest]
    assert notes == due


def summarize(spokes, rim, repeats):
    """Follows the words of the printed key, around the whole rim."""
    flanges = [[s.angle for s in spokes if s.flange == side] for side in ("left", "right")]
    sizes = [abs(spoke.angle) for spoke in spokes]
    return Summary(
        spokes=len(spokes),
        repeats=repeats,
        groups=len({(spoke.flange, abs(spoke.angle)) for spoke in spokes}),
        gap=max((b.rim_hole - a.rim_hole - 1) % rim for a, b in neighbours(spokes)),
        same_flange=sum(a.flange == b.flange for a, b in neighbours(spokes)),
        same_lean=sum(a * b > 0 for angles in flanges for a, b in neighbours(angles)),
        least=min(sizes),
        most=max(sizes),
        spoke_set=frozenset(tuple(sorted(angles)) for angles in flanges),
    )


def neighbours(ring):
    return zip(ring, ring[1:] + ring[:1])


def check_comparison(text, summaries):
    rows = COMPARISON.search(text)[1].splitlines()
    assert len(rows) == len(summaries)
    for number, (row, summary) in enumerate(zip(rows, summaries), 1):
        *counts, degrees = row.split(maxsplit=7)
        assert list(map(int, counts)) == [number, *summary[:6]], row
        shown, exact = degrees.split(" to "), sorted({summary.least, summary.most})
        assert len(shown) == len(exact), row
        for decimal, angle in zip(shown, exact):
            check_decimal(decimal, 360 * angle)

    # They're in the order that NOTES.md gives, and no two use the same set of spokes.
    ranks = [(s.gap, s.same_flange, s.same_lean, s.most - s.least, -s.repeats) for s in summaries]
    assert ranks == sorted(ranks)
    assert len({summary.spoke_set for summary in summaries}) == len(summaries)


def check_heading(text, hub, rim, offset, least, most, staggered, broken):
    heading = dict(re.findall(r"^(.+): +(.+)$", text.partition("\n\n")[0], re.M))
    drilling, rim_side = ("staggered", rim // 2) if staggered else ("centre-drilled", rim)
    assert heading["Hub"] == f"{hub} holes, {hub // 2} on each flange"
    assert heading["Rim"].startswith(f"{rim} holes, {drilling}")
    assert heading.get("Broken holes") == (" ".join(map(str, sorted(broken))) or None)
    assert read_angles(heading["Flange offset"]) == [offset]
    assert read_angles(heading["Spoke angles"]) == [Fraction(least, 360), Fraction(most, 360)]
    assert heading["Shared symmetry"] == f"{math.gcd(hub // 2, rim_side)}-fold"


def read_angles(text):
    """Returns each angle that's written in both ways, and checks that they agree."""
    found = re.findall(r"([\d/]+) turn \((\S+) deg\)", text)
    for turn, degrees in found:
        check_decimal(degrees, 360 * Fraction(turn))
    return [Fraction(turn) for turn, _ in found]


def check_no_strength_is_claimed(text):
    before, caution, after = text.partition(CAUTION)
    assert caution
    assert not re.search(r"test|streng|strong|safe|prove|certif|rated", before + after, re.I)


def point(turn):
    return cmath.exp(2j * cmath.pi * turn)


def check_decimal(text, exact):
    error = abs(Fraction(text.lstrip("~")) - exact)
    assert error <= Fraction(1, 2000) and text.startswith("~") == (error > 0)


def lace(hub, rim, least, most, offset=None, staggered=False, wanted=None, broken=()):
    """Checks every pattern that's printed, and returns how many spokes they have."""
    arguments = f"--hub {hub} --rim {rim} --min-angle {least} --max-angle {most}"
    arguments += "" if offset is None else f" --offset {offset}"
    arguments += " --staggered" if staggered else ""
    arguments += f" --patterns {wanted}" if wanted else ""
    arguments += f" --broken {','.join(map(str, broken))}" if broken else ""
    print(arguments, flush=True)
    run = subprocess.run([os.environ["PROGRAM"], *arguments.split()], capture_output=True, text=True)
    assert run.returncode == 0, run.stderr
    assert "missed a pattern with more spokes" not in run.stdout

    offset = Fraction(1, hub) if offset is None else offset
    question = (hub, rim, offset, least, most, staggered, broken)
    check_heading(run.stdout, *question)
    check_no_strength_is_claimed(run.stdout)

    patterns = re.split(r"^Pattern \d+: ", run.stdout, flags=re.M)[1:]
    summaries = [check_pattern(text, *question) for text in patterns]
    check_comparison(run.stdout, summaries)
    assert len(patterns) == wanted if wanted else len(patterns) <= 3
    [count] = {summary.spokes for summary in summaries}
    return count


for hub, rim in itertools.product((24, 28, 32, 36, 40, 48), repeat=2):
    assert lace(hub, rim, 40, 80, staggered=True) <= lace(hub, rim, 40, 80)

for steps in range(8):
    lace(36, 24, 0, 75, offset=Fraction(steps, 144))

# Long lists reach the uneven patterns, in which the comparison's columns differ.
for hub, rim in ((36, 24), (24, 36), (20, 32), (36, 27)):
    lace(hub, rim, 0, 100, wanted=40)

# One flange is all radial, and then both.
lace(24, 12, 0, 20)
lace(24, 24, 0, 20)

# Flanges whose widest spokes are just under 10 degrees, exactly at it, and just over.
for hub, rim in ((36, 32), (36, 24), (16, 12), (40, 36), (36, 28)):
    for most in (9, 10, 11):
        lace(hub, rim, 0, most)

# Small and sparse wheels, whose widest spacing is near 1/8 turn or well over it.
for hub, rim in itertools.product((8, 12, 16, 24), (8, 12, 16, 24, 28, 32)):
    lace(hub, rim, 0, 120)
for least in range(0, 120, 7):
    lace(36, 32, least, least + 2)

# Broken holes never add spokes, and it doesn't matter which rim hole is called the first.
draw = random.Random(1)
for hub, rim, staggered in itertools.product((24, 28, 32, 36), (24, 32, 36), (False, True)):
    broken = draw.sample(range(1, rim + 1), draw.randint(1, 3))
    renumbered = [(hole + 1) % rim + 1 for hole in broken]
    count = lace(hub, rim, 30, 80, staggered=staggered, broken=broken)
    assert count == lace(hub, rim, 30, 80, staggered=staggered, broken=renumbered)
    assert count <= lace(hub, rim, 30, 80, staggered=staggered)

# A rim with holes to spare loses no spoke to any one of them.
for hole in range(1, 37):
    assert lace(24, 36, 40, 80, broken=[hole]) == 24

assert lace(36, 27, 30, 80) == 24
assert lace(1000, 1000, 0, 179) == 1000
assert lace(1000, 1000, 0, 179, wanted=100) == 1000
assert lace(996, 998, 40, 80) == 992
assert lace(996, 998, 40, 80, broken=[7]) == 992
assert lace(996, 998, 40, 80, broken=[7, 100, 333, 334, 801]) >= 976
