#!/usr/bin/env python3
"""Runs the built program, $PROGRAM, with --lines on 25,000 pages and 500 Disallow lines."""
import os
import subprocess
from pathlib import Path

from large_sites import save

SECTIONS, POSTS_EACH = 500, 49


def report(kept, *options):
    Path("robots.txt").write_text("User-agent: *\n" + "".join(f"Disallow: /s{at}/\n" for at in kept))
    command = [os.environ["PROGRAM"], "site", "/", "--rules", "robots.txt", "--crawler", "Ant", *options]
    return subprocess.run(command, check=True, stdout=subprocess.PIPE, text=True).stdout.splitlines()


# Each section has its own line. The even ones are linked from home, and each leads to the next.
# Only the first 400 have posts that no other section links to.
save("index.html", [f"/s{at}/" for at in range(0, SECTIONS, 2)])
for at in range(SECTIONS):
    posts = [f"/posts/{at % 400}-{post}.html" for post in range(POSTS_EACH)]
    save(f"s{at}/index.html", posts + [f"/s{at | 1}/"])
    for post in range(POSTS_EACH):
        save(f"posts/{at}-{post}.html", ["/"])

lines = report(range(SECTIONS), "--lines")
assert lines[0] == "25,001 pages for Ant: 1 reachable, 24,500 stranded, 500 blocked", lines[0]
assert sum(line.endswith("brings back 49 pages and unblocks 1 page") for line in lines) == 250
assert "250. Line 500 brings back 49 pages and unblocks 1 page" in lines
assert "Dropping these lines together brings back 19,600 pages and unblocks 400 pages." in lines
assert "   Blocked by line 401: Disallow: /s399/" in lines

in_set = [line for line in lines if line.startswith("     line ")]
assert in_set == [f"     line {at + 2}: Disallow: /s{at}/" for at in range(400)], in_set[:5]

after = report(range(400, SECTIONS))
assert after[0] == "25,001 pages for Ant: 20,001 reachable, 4,900 stranded, 100 blocked", after[0]
