#!/usr/bin/env python3
"""Takes outlines of large levels with the built program, and checks their contents and time."""
import random
import time
from fractions import Fraction

from helpers import make, run, spelled

STAMPS = 100_000
FAR = 1_000_000_000
EVERYTHING = f"{-FAR},{-FAR} {FAR},{FAR}"
rng = random.Random(1)


def outlines(level, windows):
    """Each call takes a second or less. The limit leaves room for a slow and busy machine."""
    start = time.monotonic()
    lines = run("batch", level, lines=[f"outline {window}" for window in windows])
    assert time.monotonic() - start < 20, level
    return lines


def square(x, y, size):
    return [(x, y), (x + size, y), (x + size, y + size), (x, y + size)]


def many_holes():
    """Diamonds that touch in pairs. Its answer is known, byte for byte."""
    holes = [
        [(x - 2, y), (x, y + 2), (x + 2, y), (x, y - 2)]
        for x in range(5, 2500, 5)
        for y in range(5, 1000)
        if y % 10 in (5, 9)
    ]
    assert len(holes) > 0.99 * STAMPS
    block = spelled(square(0, 0, 2502))
    carves = [f"carve {spelled(hole)}" for hole in rng.sample(holes, len(holes))]
    make("sponge", [f"fill {block}"] + carves)
    expected = [f"piece {block}"] + [f"hole {spelled(hole)}" for hole in holes] + ["end"]
    assert outlines("sponge", [EVERYTHING]) == expected

    # If each of these took time for the whole level, they'd take minutes.
    places = [(10 * rng.randrange(240), 10 * rng.randrange(90)) for _ in range(1000)]
    lines = outlines("sponge", [spelled(square(x + 3, y + 2, 50)) for x, y in places])
    assert lines.count("end") == len(places) and len(lines) > 50 * len(places)


def one_shared_corner():
    holes = [[(0, 0), (3 * STAMPS, y + 1), (3 * STAMPS, y)] for y in range(0, 2 * STAMPS, 2)]
    block = spelled(square(-1, -1, 4 * STAMPS))
    carves = [f"carve {spelled(hole)}" for hole in rng.sample(holes, len(holes))]
    make("fan", [f"fill {block}"] + carves)
    expected = [f"piece {block}"] + [f"hole {spelled(hole)}" for hole in holes] + ["end"]
    assert outlines("fan", [EVERYTHING]) == expected


def window_of_many_corners():
    window = spelled((x, x * x) for x in range(-31_000, 31_001))
    make("block", [f"fill {EVERYTHING}"])
    assert outlines("block", [window]) == [f"piece {window}", "end"]


def scattered():
    """The loops cross a level line just where the point queries along it change."""
    reach, size, stamps = FAR - 10_000_000, 6_000_000, []
    for _ in range(STAMPS):
        x, y = rng.randint(-reach, reach), rng.randint(-reach, reach)
        corners = [(x + rng.randint(-size, size), y + rng.randint(-size, size)) for _ in range(3)]
        stamps.append(f"{rng.choice(['fill', 'fill', 'carve'])} {spelled(corners)}")

    make("scattered", stamps)
    crossings = []
    for line in outlines("scattered", [EVERYTHING])[:-1]:
        words = line.split()[1:]
        if len({",-" in word for word in words}) == 1:
            continue
        corners = [tuple(map(Fraction, word.split(","))) for word in words]
        for (x0, y0), (x1, y1) in zip(corners, corners[1:] + corners[:1]):
            if (y0 <= 0) != (y1 <= 0):
                crossings.append((x0 - y0 * (x1 - x0) / (y1 - y0), 1 if y1 < y0 else -1))

    assert len(crossings) > 100
    places = [int(x) + step for x, _ in crossings for step in (-1, 0, 1)]
    places += range(-FAR, FAR, FAR // 500)
    answers = run("batch", "scattered", lines=[f"point {x},0" for x in places])
    windings = [sum(turn for at, turn in crossings if at <= x) for x in places]
    assert windings == [int(answer == "solid") for answer in answers]


many_holes()
one_shared_corner()
window_of_many_corners()
scattered()
