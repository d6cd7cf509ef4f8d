#!/usr/bin/env python3
"""Saves small sites with the wget command in README.md, and runs the built program, $PROGRAM, on them."""
import itertools
import os
import re
import shutil
import subprocess
import sys
import threading
from http.server import BaseHTTPRequestHandler, HTTPServer
from pathlib import Path

if not shutil.which("wget"):
    Path(os.environ["SKIP_FILE"]).write_text("wget isn't installed")
    sys.exit()

README = (Path(__file__).parent.parent / "README.md").read_text()
SAVE = re.search(r"wget -r( (-[le] )?[\w=-]+)*(?= https://)", README)[0].split()

# Each address has the links of its page, or else the address that it redirects to.
site = {}


class Handler(BaseHTTPRequestHandler):
    def do_GET(self):
        answer = site[self.path]
        is_redirect = isinstance(answer, str)
        self.send_response(301 if is_redirect else 200)
        self.send_header(*(("Location", answer) if is_redirect else ("Content-Type", "text/html")))
        self.end_headers()
        if not is_redirect:
            self.wfile.write(("<html>" + "".join(f'<a href="{link}">x</a>' for link in answer)).encode())

    def log_message(self, *_):
        pass


server = HTTPServer(("127.0.0.1", int(os.environ["PORT"])), Handler)
threading.Thread(target=server.serve_forever, daemon=True).start()


def wget(command, address):
    url = f"http://127.0.0.1:{server.server_port}{address}"
    subprocess.run([*command, "--no-config", "--no-proxy", "-q", "-nH", "-P", "site", url], check=True, timeout=20)


def mirror(answers):
    site.clear()
    site.update(answers)
    shutil.rmtree("site", ignore_errors=True)
    wget(SAVE, "/")


def listed(blocked, start="/"):
    """The exit code, the list and the messages, if the addresses that begin with `blocked` are blocked."""
    Path("robots.txt").write_text(f"User-agent: *\nDisallow: {blocked}\n")
    command = [os.environ["PROGRAM"], "site", start, "--rules", "robots.txt", "--crawler", "Ant", "--list"]
    result = subprocess.run(command, capture_output=True, text=True)
    return result.returncode, result.stdout.split(), result.stderr


def expect(got, expected):
    assert got == expected, f"expected {expected}, but got {got}, for {site}"


mirror({"/": ["/archive"], "/archive": "/archive/", "/archive/": ["/post.html"], "/post.html": []})
expect(listed("/archive/"), (4, ["/post.html"], ""))

mirror({"/": ["/blog"], "/blog": ["/blog/a"], "/blog/a": []})
expect(listed("/private/"), (0, [], ""))

# However a section is served and linked, its post is stranded just when the way to it is blocked.
for (link, served), post in itertools.product(
    [("/a", "/a"), ("/a", "/a/"), ("/a/", "/a/"), ("/a.php", "/a.php"), ("/a?p=2", "/a?p=2"), ("/a?p=2", "/a/?p=2")],
    ["/post", "/a/post"],
):
    mirror({"/": [link], link: served, served: [post], post: []})
    for blocked in ("/private/", "/a/", "/a/?p", "/a?p", "/a."):
        is_stranded = not post.startswith(blocked) and (link.startswith(blocked) or served.startswith(blocked))
        code, pages, messages = listed(blocked)
        has_post = post in [page.removesuffix(".html") for page in pages]
        expect((blocked, code, has_post, messages), (blocked, 4 if is_stranded else 0, is_stranded, ""))


def refresh(name, to):
    Path("site", name).write_text(f'<meta http-equiv=refresh content="0; url={to}">')


# These are the redirects that a copy can't show, with what README.md says to do about each.
mirror({"/": ["/old"], "/old": "/new", "/new": ["/post.html"], "/post.html": []})
code, pages, messages = listed("/old")
expect((code, pages, "/old, linked from /index.html" in messages), (0, ["/new.html", "/post.html"], True))
refresh("old.html", "/new")
expect(listed("/private/"), (0, [], ""))
expect(listed("/old"), (4, ["/new.html", "/post.html"], ""))
expect(listed("/new"), (4, ["/post.html"], ""))

mirror({"/": "/en/", "/en/": ["post.html"], "/en/post.html": []})
expect(listed("/private/"), (2, [], "stranded: the start / isn't a page of the saved copy\n"))
expect(listed("/private/", start="/en/"), (0, [], ""))
refresh("index.html", "/en/")
expect(listed("/private/"), (0, [], ""))

mirror({"/": ["/index.html", "/a.html"], "/index.html": ["/"], "/a.html": ["/post.html"], "/post.html": []})
expect(listed("/a"), (0, ["/post.html"], ""))
wget(["wget", "-O", "site/index.html"], "/")
expect(listed("/a"), (4, ["/post.html"], ""))

# Each file is found wherever wget's cut falls. A cut inside an escape such as %2F is left to
# catalog.tests, since wget then may leave stray bytes from its memory in the name.
queries = [f"/s{at}{size}?{'a' * size}{ending}bb" for size in range(226, 233)
           for at, ending in enumerate(["a", "%252F", "%C3%A9", "%E9"])]
mirror({"/": queries} | {query: [] for query in queries})
expect(len(os.listdir("site")), len(queries) + 1)
expect(listed("/private/"), (0, [], ""))
