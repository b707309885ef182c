#!/usr/bin/env python3
"""Sculpts a large level with the built program, and compares it with the spec's rule."""
import math
import random
from collections import defaultdict

from helpers import make, run, spelled

STAMPS = 40_000
WIDTH, HEIGHT, RADIUS = 400_000, 2_000, 100
rng = random.Random(1)


def info(level):
    return {name: int(value) for name, value in map(str.split, run("info", level))}


def request(verb, positions):
    return f"{verb} {spelled(positions)}"


def covers(corners, x, y):
    """Counts the edges that pass to the right of the point."""
    crossings = 0
    for edge in zip(corners, corners[1:] + corners[:1]):
        (x0, y0), (x1, y1) = sorted(edge, key=lambda corner: corner[1])
        crossings += y0 <= y < y1 and (x - x0) * (y1 - y0) < (y - y0) * (x1 - x0)
    return crossings % 2 == 1


def random_shape(x, y):
    count, radius, phase = rng.randint(3, 8), rng.randint(20, RADIUS), rng.random()
    angles = [math.tau * (phase + i / count) for i in range(count)]
    return [(x + round(radius * math.cos(a)), y + round(radius * math.sin(a))) for a in angles]


def many_stamps():
    # The first fifth go from left to right, which is the order that makes a tree most lopsided.
    places = [rng.randrange(WIDTH) for _ in range(STAMPS)]
    places[: STAMPS // 5] = sorted(places[: STAMPS // 5])
    stamps, near = [], defaultdict(list)
    for x in places:
        stamp = (rng.choice(["fill", "fill", "carve"]), random_shape(x, rng.randrange(HEIGHT)))
        stamps.append(stamp)
        for column in range(x // RADIUS - 1, x // RADIUS + 2):
            near[column].append(stamp)

    run("new", "wide")
    for start in range(0, STAMPS, 1000):
        run("batch", "wide", lines=[request(*stamp) for stamp in stamps[start : start + 1000]])

    points = sorted(corners[0] for _, corners in stamps)
    answers = run("batch", "wide", lines=[request("point", [point]) for point in points])
    assert len(answers) == len(points)
    for (x, y), answer in zip(points, answers):
        verbs = [verb for verb, corners in near[x // RADIUS] if covers(corners, x, y)]
        assert answer == ("solid" if verbs[-1:] == ["fill"] else "empty"), (x, y, answer)

    facts = info("wide")
    assert facts["stamps"] == STAMPS, facts
    assert facts["height"] <= 2 * facts["lines"].bit_length() + 6, facts
    assert facts["page-depth"] <= 4 and facts["rebuilds-discarded"] == 0, facts
    assert facts["lines"] / facts["pages"] >= 200, facts
    assert run("check", "wide") == ["ok"]

    run("carve", "wide", "-1000000000,-1000000000", "1000000000,1000000000")
    facts = info("wide")
    assert facts["lines"] == 0 and facts["free-pages"] == facts["pages"] - 2, facts
    assert run("check", "wide") == ["ok"]


def many_corners():
    corners = [(x, x * x) for x in range(-31_000, 31_001)]
    make("bowl", [request("fill", corners)])
    rays = [request("ray", [(x, -9), (x, -8)]) for x, _ in corners[1:-1]]
    assert run("batch", "bowl", lines=rays) == [f"hit {x},{y}" for x, y in corners[1:-1]]
    assert run("check", "bowl") == ["ok"]


many_stamps()
many_corners()
