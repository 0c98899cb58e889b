#!/usr/bin/env python3
"""Runs README.md's example with the built program, $PROGRAM, and checks its reports."""
import os
import re
import subprocess
from pathlib import Path

readme = (Path(__file__).resolve().parent.parent / "README.md").read_text()
os.mkdir("bin")
os.symlink(os.environ["PROGRAM"], "bin/courier")
os.environ["PATH"] = f"{Path('bin').resolve()}:{os.environ['PATH']}"

printed = ""
for kind, block in re.findall(r"^```(sh|text)\n(.*?)^```$", readme, re.M | re.S):
    if kind == "sh":
        printed = subprocess.check_output(["sh", "-ec", block], text=True)
    else:
        assert printed == block, printed

assert printed.endswith("Confirmed as saved by office (1):\n  #1 ana.txt\nNothing is owed.\n")
assert Path("district/chaska/ana.txt").read_text() == Path("school/office/ana.txt").read_text()
