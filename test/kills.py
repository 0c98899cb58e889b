#!/usr/bin/env python3
"""Carries a term's files with the built program, $PROGRAM, and kills it at random moments."""
import os
import random
import shutil
import subprocess
import time
from pathlib import Path

PROGRAM = os.environ["PROGRAM"]
rng = random.Random(1)


def run(*arguments):
    return subprocess.run([PROGRAM, *arguments], check=True, capture_output=True, text=True).stdout


def files_in(folder):
    return {str(path.relative_to(folder)): path.read_bytes()
            for path in Path(folder).rglob("*") if path.is_file()}


def visit_despite_kills(station, after_each_kill=lambda: None):
    """Gives each try a little longer, until one finishes."""
    patience = 0.002
    while True:
        process = subprocess.Popen([PROGRAM, "visit", station, "bag"], stdout=subprocess.DEVNULL)
        time.sleep(patience * rng.uniform(0.5, 1))
        process.kill()
        if process.wait() != -9:
            assert process.returncode == 0, process.returncode
            return
        after_each_kill()
        patience *= 1.3


run("init", "office", "office", "chaska")
run("init", "school", "chaska", "office")
os.mkdir("bag")

homework = {f"week {n % 10}/pupil {n}.txt": rng.randbytes(rng.randrange(20_000)) for n in range(150)}
homework["festival.mp4"] = rng.randbytes(30_000_000)
for name, contents in homework.items():
    path = Path("school/office", name)
    path.parent.mkdir(exist_ok=True)
    path.write_bytes(contents)

visit_despite_kills("school")
shutil.copytree("bag", "old bag")

# The office takes each file away as soon as it appears, so a second arrival would show.
collected = {}


def collect():
    assert run("status", "office").startswith("chaska: 0 owed (0 bytes), ")
    for name, contents in files_in("office/chaska").items():
        assert name not in collected, f"{name} arrived twice"
        assert contents == homework[name], f"{name} arrived damaged"
        collected[name] = contents
        Path("office/chaska", name).unlink()


visit_despite_kills("office", collect)
collect()
assert collected == homework

assert run("visit", "school", "bag").endswith("Nothing is owed.\n")
assert "Skipped 151 parcels" in run("visit", "office", "old bag")
assert not files_in("office/chaska")
assert sorted(files_in("bag")) == ["to-chaska/from-office/receipt", "to-office/from-chaska/receipt"]
assert sorted(files_in("school/.courier")) == ["partners/office/ledger", "station"]
assert sorted(files_in("office/.courier")) == ["partners/chaska/ledger", "station"]
