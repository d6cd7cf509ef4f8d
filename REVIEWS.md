# Reviews

## 2027-01-06, at 10cff5f
All runs were of the built program, from `/`, for Googlebot, with the rules under `User-agent: *`.

**Tried, with no fault found**
- 2,000 random sites with indexes, queries and redirects, against a crawler written for this review: the
  list and its exit code, the reachable and stranded counts, the orphans, "Every route", "another way
  in", and 1,277 promises for a page or a line.
- `--list` with full and closed outputs, rules from a pipe, odd bytes in names, and symbolic links that
  are absolute, broken or circular.
- 40,000 barriers in a row (6 s), a 200 MB page (2 s), 11 kinds of odd markup repeated 200,000 times
  (under 5 s each), 5,000 rules on 25,000 pages (52 s) and two million addresses (101 s with `--lines`).

I also saved small sites with wget 1.21.3, and tried old encodings and markup inside other markup. No
browser was run: what a browser does is taken from the HTML and URL standards.

### Bugs, worst first

**1. A copy saved as README.md says can hide a barrier, with no warning.**
- Input: index.html has `<a href="/archive">`, archive/index.html has `<a href="/post.html">`, and
  post.html is empty. Serve them with Python's http.server, which redirects `/archive` to `/archive/`, and
  save them with `wget -r -l inf -e robots=off`. The rule is `Disallow: /archive/`.
- Right: `--list` prints /post.html and exits with 4, since both ends of a redirect have to be allowed
  (NOTES.md). The program does so on the served folder, and on a copy made with `--trust-server-names`.
- Got: an empty list, nothing on standard error and exit code 0, so a script would publish the rule. The
  report says "3 reachable, 0 stranded, 0 blocked". Adding `-E` makes no difference.
- The same command also gives false orphans. Let `/` link to `/blog`, which isn't redirected and links to
  `/blog/a` and `/blog/b`. With nothing blocked, all four are reachable, as a copy made with `-E` shows.
  Got: both posts are orphans that "need a link", though with a warning that `/blog` isn't in the copy.

**2. A link with a query can miss the file that wget saved for it, with no warning.**
- Input: in each row, nothing is blocked, and the first saved file has the only link to a post.

  | The home page's link | Saved files |
  |-|-|
  | `/blog?page=2` | `blog/index.html?page=2` and `blog.html` |
  | `s.php?q=é`, in a page that's in ISO-8859-1 and says so | `s.php?q=` ending in the byte E9, and `s.php` |
  | `/s?l=` and 260 letters | the name that wget cuts to 236 bytes, and `s` |

- Right: that file and the post are reachable. "A query picks the file that wget saved for it"
  (NOTES.md), and a browser sends the second row's query as `q=%E9`.
- Got: both are called orphans.

**3. Some links that browsers follow are lost, with no warning.**
- Input: p.html exists, and a page has one of these:
  - `<svg><a xlink:href="p.html"><text>x</text></a></svg>`, as in an inline diagram.
  - `<meta charset="iso-2022-jp"><p>写真 <a href="p.html">x</a>`, saved in that encoding.
  - `<iframe><base href="/o/"></iframe><a href=p.html>x</a>`, where o/p.html exists too. Browsers ignore
    that `<base>`. It's the same with `<template>`.
- Right: the page links to /p.html, since `<a>` is a link and "markup is read as in a browser" (NOTES.md).
- Got: /p.html is an orphan. With the Japanese page as a blocked barrier, `--list` exits with 0, and
  with 4 once that page is in UTF-8.

**4. A blog with many blocked tag pages takes minutes.**
- Input: 75,002 pages, 29 MB. The home page links to tags.html, which links to 15,000 pages `/tag/N/`.
  Each of those links to 10 of 60,000 posts, at random. A post links home, to the next and previous
  posts, to 10 random posts and to 3 tags. The rule is `Disallow: /tag/`.
- Right: not much over the 25 s that `--list` takes on this site with no rules. README.md says that most
  of the time goes in html.parser, and that 780 MB took under two minutes.
- Got: 185 s for the report, and 96 s for `--list`, which prints no suggestions. These are single runs.

**5. Links after `<script/>` count in an .html file.**
- Input: index.html is `<a href="b.html">x</a><script src="x.js"/><a href="p.html">x</a>`, b.html links
  to p.html, and the rule is `Disallow: /b`.
- Right: /p.html is stranded, and `--list` exits with 4. In a browser that script is never closed, and
  NOTES.md says that such a script hides the links after it. If this is wanted, NOTES.md should say so.
- Got: /p.html is reachable, the list is empty, and the exit code is 0.

### Gaps for the owner to decide
These follow SPEC.md, README.md or NOTES.md. In each, `--list` exits with 0, so a script would go on.
- **`Disallow: /` gives an empty list and no warning,** since every page is blocked and none is stranded.
- **A wildcard rule doesn't stop the script.** With `Disallow: /b*`, the page behind b.html isn't listed.
  There are warnings on standard error.
- **Nor does a forgotten `--host`.** If links name the host, the page behind a barrier counts as an
  orphan. That gets a warning too.
- **A link that a crawler may not follow hides a barrier, unwarned.** I saw that for a link in a
  `<template>`, on a page with `<meta name=robots content=nofollow>`, and in an RSS feed's text that was
  saved as feed/index.html.
- **A file that isn't taken for a page loses its links, unwarned,** and the pages behind it are orphans.
  I saw that for a gzipped page named `archive`, a page named `a` that begins with text and has no
  `<html>`, and an a.php that begins with `<?php`, or with a notice that has a link before the doctype.
- **Other unwarned orphans** come from a query whose file wasn't saved, a `<script>` left open in an
  `<svg>`, and a link after odd quoting such as `<td width=="5>`.
