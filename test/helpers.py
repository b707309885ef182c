"""Runs the built program for the scripts beside this file."""
import os
import subprocess

PROGRAM = os.environ["PROGRAM"]


def run(*arguments, lines=()):
    """The lines that a command prints, when it's given these. It has to succeed."""
    script = "".join(f"{line}\n" for line in lines)
    return subprocess.run(
        [PROGRAM, *arguments], input=script, text=True, stdout=subprocess.PIPE, check=True
    ).stdout.splitlines()


def make(level, stamps):
    run("new", level)
    run("batch", level, lines=stamps)


def spelled(positions):
    return " ".join(f"{x},{y}" for x, y in positions)
