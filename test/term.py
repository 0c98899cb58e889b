#!/usr/bin/env python3
"""Runs twelve weeks with the built program, $PROGRAM, and room for one lesson on each trip."""
import os
import resource
import subprocess
from pathlib import Path

PROGRAM = os.environ["PROGRAM"]


def term(name, schools, visits_a_week, film=0, largest_file=resource.RLIM_INFINITY):
    """Returns how many lessons each school got."""
    top = Path(name)
    (top / "bag").mkdir(parents=True)

    def run(*arguments, limit=resource.RLIM_INFINITY):
        subprocess.run([PROGRAM, *arguments], cwd=top, check=True, stdout=subprocess.DEVNULL,
                       preexec_fn=lambda: resource.setrlimit(resource.RLIMIT_FSIZE, (limit, limit)))

    run("init", "office", "office", *schools)
    for school in schools:
        run("init", school, school, "office")
    if film:
        (top / "office/chaska/film").write_bytes(bytes(film))
        run("visit", "office", "bag", "--space", "0")

    for week in range(12):
        for school in schools:
            (top / "office" / school / f"week {week}").write_bytes(bytes(300_000))
        for _ in range(visits_a_week):
            run("visit", "office", "bag", "--space", "500K", limit=largest_file)
        for school in schools:
            run("visit", school, "bag")
    return [len(os.listdir(top / school / "office")) for school in schools]


two = ["chaska", "pisac"]
assert term("larger than the room", two, 1, film=2_000_000) == [6, 6]
assert term("larger than a file can be", two, 1, film=450_000, largest_file=400_000) == [6, 6]
assert term("two visits", two, 2) == [6, 6]
assert term("three visits", two + ["lares"], 3) == [4, 4, 4]
assert term("six schools", two + ["lares", "calca", "urubamba", "maras"], 2) == [2] * 6
