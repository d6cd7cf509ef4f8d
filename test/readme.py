#!/usr/bin/env python3
"""Runs the example in README.md with the built program, $PROGRAM, and expects what's shown there."""
import os
import re
import shutil
import subprocess
from pathlib import Path

PROJECT = Path(__file__).parent.parent
README = (PROJECT / "README.md").read_text()
ARGUMENTS = re.search(r"^    tmp/main (.*)", README, re.M)[1].split()
REPORT, LINES, LIST = re.findall(r"```text\n(.*?)```", README, re.S)


def run(*options):
    result = subprocess.run([os.environ["PROGRAM"], *ARGUMENTS, *options], capture_output=True, text=True)
    return result.returncode, result.stdout


shutil.copytree(PROJECT / "example", "example")
assert run() == (0, REPORT), run()
assert run("--list") == (4, LIST), run("--list")

code, with_lines = run("--lines")
without_rows = re.sub(r"   Blocked by line .*\n", "", with_lines)
assert (code, without_rows) == (0, REPORT.replace("PAGES TO OPEN", f"{LINES}\nPAGES TO OPEN")), with_lines
