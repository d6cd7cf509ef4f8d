#!/usr/bin/env python3
"""Runs the built program, $PROGRAM, with a standard output that can't be written."""
import os
import signal
import subprocess
from pathlib import Path

Path("site").mkdir()
Path("site/index.html").write_text("<a href=archive.html>")
Path("site/archive.html").write_text("<a href=post.html>")
Path("site/post.html").write_text("")
Path("robots.txt").write_text("User-agent: *\nDisallow: /archive\n")
command = [os.environ["PROGRAM"], "site", "/", "--rules", "robots.txt", "--crawler", "Ant"]


def run(stdout, *options):
    return subprocess.run([*command, *options], stdout=stdout, stderr=subprocess.PIPE, text=True)


read_end, closed_pipe = os.pipe()
os.close(read_end)
full_disk = os.open("/dev/full", os.O_WRONLY)

assert run(subprocess.DEVNULL, "--list").returncode == 4
for stdout in (full_disk, closed_pipe):
    result = run(stdout, "--list")
    assert result.returncode == 3 and "the list is incomplete" in result.stderr, result

assert run(full_disk).returncode == 3
assert run(closed_pipe).returncode == -signal.SIGPIPE  # A shell shows this as 141.
