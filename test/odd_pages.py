#!/usr/bin/env python3
"""Runs the built program, $PROGRAM, on pages that could keep html.parser busy for hours."""
import os
import subprocess
from pathlib import Path

# Every kind of markup that can be left open, some with a > that doesn't close it.
ENDINGS = [
    "<a ", "<a", "<a b='>' ", '<a b=">"/', "<a b=", "</a ", "<!x", "<![x", "<?x", "<!doctype ",
    "<!-- >", "<script>", "<script><!--", "<title>", "&a", "&#1",
    "<iframe>", "<iframe></noframes>", "<noframes><noembed><iframe></noframes>", "<svg><title>",
    "<svg><style></svg>", "<svg><style><![CDATA[>", "<svg><![CDATA[>", "<svg><script><![CDATA[</script>",
    "<svg><title><![CDATA[</svg>]]>", "<plaintext>", "<svg><script></svg>", "<svg><script><svg ",
]

Path("site").mkdir()
Path("robots.txt").write_text("")
Path("site/next.html").write_text("")
command = [os.environ["PROGRAM"], "site", "/", "--rules", "robots.txt", "--crawler", "Ant"]
for ending in ENDINGS:
    print(f"a page that ends in 100,000 of {ending!r}", flush=True)
    Path("site/index.html").write_text("<a href=next.html>" + ending * 100_000)
    report = subprocess.run(command, check=True, stdout=subprocess.PIPE, text=True, timeout=20).stdout
    assert report == "2 pages for Ant: 2 reachable, 0 stranded, 0 blocked\n", report
