#!/usr/bin/env python3
"""Has the built program copy a large level, a read-only one and one that's being stamped."""
import filecmp
import os
import random
import subprocess
import time
from concurrent.futures import ThreadPoolExecutor

from helpers import PROGRAM, make, run

STAMPS, POSTS, ROWS = 1_000_000, 600, 60
rng = random.Random(1)


def many_stamps():
    places = ((rng.randrange(10_000_000), rng.randrange(100_000)) for _ in range(STAMPS))
    make("wide", (f"fill {x},{y} {x + 50},{y + 5} {x + 30},{y + 60}" for x, y in places))

    # It takes about a tenth of a second.
    start = time.monotonic()
    assert run("copy", "wide", "kept/wide") == []
    assert time.monotonic() - start < 5
    assert os.listdir("kept/wide") == ["pages"]
    assert filecmp.cmp("wide/pages", "kept/wide/pages", shallow=False)
    assert run("info", "kept/wide")[0] == f"stamps {STAMPS}"


def read_only():
    make("final", ["fill 0,0 9,9"])
    usual_mode = os.stat("final/pages").st_mode
    os.chmod("final/pages", 0o444)
    run("copy", "final", "draft")
    assert os.stat("draft/pages").st_mode == usual_mode
    run("carve", "draft", "0,0", "9,9")
    assert run("point", "final", "1,1") == ["solid"]


def carve_rows():
    """Carves rows through all the posts, and kills some of those stamps partway."""
    for y in range(0, 2 * ROWS, 2):
        process = subprocess.Popen([PROGRAM, "carve", "busy", f"-1,{y}", f"{3 * POSTS},{y + 1}"])
        time.sleep(rng.uniform(0, 0.05))
        process.kill()
        assert process.wait() in (0, -9)


def count_rows(level):
    """How many rows have been carved. It has to be the same ones at the first and last posts."""
    points = [f"point {x},{y}" for x in (0, 3 * POSTS - 3) for y in range(0, 2 * ROWS, 2)]
    answers = run("batch", level, lines=points)
    assert answers[:ROWS] == answers[ROWS:], level
    return answers[:ROWS].count("empty")


def during_stamps():
    make("busy", [f"fill {3 * i},0 {3 * i + 2},{1000 + i}" for i in range(POSTS)])
    with ThreadPoolExecutor(1) as pool:
        carving = pool.submit(carve_rows)
        for index in range(ROWS):
            spare, earlier = f"spare/{index}", count_rows("busy")
            run("copy", "busy", spare)
            assert os.listdir(spare) == ["pages"] and run("check", spare) == ["ok"]
            rows = count_rows(spare)
            assert earlier <= rows <= count_rows("busy")
            assert run("info", spare)[0] == f"stamps {POSTS + rows}"
        carving.result()


many_stamps()
read_only()
during_stamps()
