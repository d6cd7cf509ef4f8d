#!/usr/bin/env python3
"""Runs the built program, $PROGRAM, on a large blog whose answers are known."""
import os
import subprocess
from pathlib import Path

from large_sites import save

POSTS, TAGS, ARCHIVE_PAGES = 20_000, 2_000, 2_000

# The posts form a ring, so each tag brings back all of them. That's the worst case for ranking.
save("index.html", [f"tags/{tag}.html" for tag in range(TAGS)] + ["archive/0.html"])
for tag in range(TAGS):
    save(f"tags/{tag}.html", [f"../posts/{post}.html" for post in range(tag, POSTS, TAGS)])
for post in range(POSTS):
    save(f"posts/{post}.html", ["/"] + [f"{(post + step) % POSTS}.html" for step in range(1, 11)])

# Each page of the archive is one more barrier in a row.
for page in range(ARCHIVE_PAGES):
    save(f"archive/{page}.html", [f"../old/{page}.html", f"{(page + 1) % ARCHIVE_PAGES}.html"])
    save(f"old/{page}.html", [])

Path("robots.txt").write_text("User-agent: *\nDisallow: /tags/\nDisallow: /archive/\n")
command = [os.environ["PROGRAM"], "site", "/", "--rules", "robots.txt", "--crawler", "Googlebot"]
lines = subprocess.run(command, check=True, stdout=subprocess.PIPE, text=True).stdout.splitlines()

assert lines[0] == "26,001 pages for Googlebot: 1 reachable, 22,000 stranded, 4,000 blocked", lines[0]
assert sum(line.endswith("brings back 20,000 pages") for line in lines) == TAGS
assert lines.count("     20,000 pages listed above") == TAGS - 10
assert "2001. /archive/0.html brings back 1 page" in lines
assert "   Every route to 2,000 stranded pages crosses it." in lines
assert "/archive/1999.html is barrier 2000, after /archive/1998.html" in lines
assert len({line.split()[0] for line in lines if line.startswith("     /")}) == POSTS + ARCHIVE_PAGES
assert not any(line.startswith("WARNING") for line in lines)

# The list is far larger than a pipe's buffer.
stranded = [f"/posts/{post}.html" for post in range(POSTS)]
stranded += [f"/old/{page}.html" for page in range(ARCHIVE_PAGES)]
listed = subprocess.run([*command, "--list"], capture_output=True, text=True)
assert (listed.returncode, listed.stderr) == (4, ""), (listed.returncode, listed.stderr)
assert listed.stdout == "".join(f"{name}\n" for name in sorted(stranded))
