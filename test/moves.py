#!/usr/bin/env python3
"""Moves, links and puts back levels with the usual tools, while the built program stamps one."""
import fcntl
import os
import signal
import subprocess
import tempfile
import time
from pathlib import Path

from helpers import PROGRAM, run

POSTS = 30_000
TOP = Path.cwd()
REPLACED = "ground: the level at current was removed or replaced\n"


def files(level):
    return {path.name: path.read_bytes() for path in Path(level).iterdir()}


def is_locked(level):
    folder = os.open(level, os.O_RDONLY)
    try:
        fcntl.flock(folder, fcntl.LOCK_SH | fcntl.LOCK_NB)
        return False
    except BlockingIOError:
        return True
    finally:
        os.close(folder)


def batch_during(script, is_stale):
    """Runs the shell script while a batch is at work in `cave`, of which `kept` is a copy."""
    os.chdir(tempfile.mkdtemp(dir=TOP))
    run("new", "cave")
    run("fill", "cave", "-9,-9", "-5,-5")
    subprocess.run("cp -a cave kept && ln -s cave current", shell=True, check=True)
    kept = files("kept")
    if is_stale:
        run("carve", "cave", "-9,-9", "-5,-5")

    with open(TOP / "posts") as posts:
        batch = subprocess.Popen(
            [PROGRAM, "batch", "current"], stdin=posts, stderr=subprocess.PIPE, text=True
        )
    while not is_locked("cave"):
        assert batch.poll() is None
        time.sleep(0.001)

    # The batch takes over a second, and is held up for however long the script takes.
    time.sleep(0.1)
    batch.send_signal(signal.SIGSTOP)
    try:
        subprocess.run(script, shell=True, check=True)
    finally:
        batch.send_signal(signal.SIGCONT)
    message = batch.communicate()[1]
    return (batch.returncode, message), kept


(TOP / "posts").write_text("".join(f"fill {3 * i},0 {3 * i + 2},{i + 1}\n" for i in range(POSTS)))

for script, own, other in [
    ("ln -sfn kept current", "cave", "kept"),
    ("mv cave moved && mv kept cave", "moved", "cave"),
    ("chmod -R g+w cave", "cave", "kept"),
]:
    outcome, kept = batch_during(script, is_stale=False)
    assert outcome == (0, "") and files(other) == kept, (script, outcome)
    assert run("info", own)[0] == f"stamps {POSTS + 1}" and run("check", own) == ["ok"], script

for script in [
    'rm -r cave && "$PROGRAM" copy kept cave',
    "mv kept/pages cave/pages",
    "cp kept/pages cave/pages",
    "cp -a kept/. cave",
]:
    for is_stale in (False, True):
        outcome, kept = batch_during(script, is_stale)
        assert outcome == (1, REPLACED), (script, outcome)
        assert files("cave") == kept, script
