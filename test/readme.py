#!/usr/bin/env python3
"""Runs README.md's commands, and checks that they print the lines that it shows."""
import os
import shlex
import subprocess
from pathlib import Path

project = Path(__file__).resolve().parent.parent
os.symlink(project / "examples", "examples")
shown = [row.strip() for row in (project / "README.md").read_text().split("```")[0].splitlines()
         if row.startswith("    ")]
assert shown[0] == "stet build" and len(shown) > 1

printed = []
for row in shown[1:]:
    if row.startswith("tmp/main "):
        output = subprocess.check_output([os.environ["PROGRAM"], *shlex.split(row)[1:]], text=True)
        printed = [line.strip() for line in output.splitlines()]
    else:
        assert row in printed, row
