#!/usr/bin/env python3
"""Runs the built program, $PROGRAM, on a large site whose links vary by address."""
import os
import subprocess
from pathlib import Path

from large_sites import save

LIST_PAGES, TAGS = 5_000, 2_000

tags = [f"tags/{tag}{ending}" for tag in range(TAGS) for ending in ("", ".html")]
save("index.html", ["list/", "list/index.html"] + tags)

# The list's two addresses only differ at its last page, so every page before that has to be split.
save("list/index.html", ["?p=1"])
for page in range(1, LIST_PAGES):
    save(f"list/index.html?p={page}", [f"?p={page + 1}"])
save(f"list/index.html?p={LIST_PAGES}", [])

# Each tag is blocked at both of its addresses, and only tag 0's shorter one may go on to page 2.
for tag in range(TAGS):
    save(f"tags/{tag}.html", ["?p=2", f"../posts/{tag}.html"])
    save(f"tags/{tag}.html?p=2", [])
    save(f"posts/{tag}.html", [])

rules = [f"Disallow: /list/?p={LIST_PAGES}", "Allow: /list/index.html?p=", "Disallow: /list/index.html",
         "Allow: /tags/0?p=", "Disallow: /tags/"]
Path("robots.txt").write_text("\n".join(["User-agent: *"] + rules))
command = [os.environ["PROGRAM"], "site", "/", "--rules", "robots.txt", "--crawler", "Ant"]
lines = subprocess.run(command, check=True, stdout=subprocess.PIPE, text=True).stdout.splitlines()

assert lines[0] == "11,002 pages for Ant: 5,001 reachable, 2,002 stranded, 3,999 blocked", lines[0]
advice = [line.split()[-1] for line in lines if line.startswith("   To open it")]
assert advice[:5] == ["/tags/0", "/list/index.html", "/list/?p=5000", "/tags/0.html", "/tags/1"], advice[:5]
assert len(advice) == TAGS + 3
assert lines.count("   Every route to 1 stranded page crosses it.") == TAGS - 1
