#!/usr/bin/env python3
"""Two editors stamp one level at once, and their commands are killed at random moments."""
import random
import subprocess
import time
from concurrent.futures import ThreadPoolExecutor

from helpers import PROGRAM, make, run

POSTS, ROUNDS = 600, 50


def is_cut(y):
    """Whether the row has been carved. It has to be the same at every post."""
    answers = set(run("batch", "level", lines=[f"point {3 * i},{y}" for i in range(POSTS)]))
    assert len(answers) == 1, f"the stamp at row {y} is only partly there"
    return answers == {"empty"}


def edit(editor):
    """Carves rows through all the posts, and returns whether each of them is there."""
    rng, rows, longest_wait = random.Random(editor), {}, 0.02
    for y in range(2 * editor, 4 * ROUNDS, 4):
        process = subprocess.Popen([PROGRAM, "carve", "level", f"-1,{y}", f"{3 * POSTS},{y + 1}"])
        time.sleep(rng.uniform(0, longest_wait))
        process.kill()
        code = process.wait()
        assert code in (0, -9), code

        # Keep the kills near the moment when a stamp ends, however fast this machine is.
        longest_wait = longest_wait * 0.8 if code == 0 else min(longest_wait * 1.25, 0.5)
        rows[y] = is_cut(y)
        assert rows[y] or code != 0, f"the stamp at row {y} was lost"
    return rows


make("level", [f"fill {3 * i},0 {3 * i + 2},{1000 + i}" for i in range(POSTS)])
with ThreadPoolExecutor(2) as pool:
    first, second = pool.map(edit, [0, 1])

rows = first | second
assert all(is_cut(y) == was_cut for y, was_cut in rows.items())
assert run("info", "level")[0] == f"stamps {POSTS + sum(rows.values())}"
assert run("check", "level") == ["ok"]
