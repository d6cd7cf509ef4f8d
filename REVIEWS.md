# Reviews
Each review is of the commit that it names. Since then, bugs 1, 2, 3 and 6 have been dealt with, as have a
repeated `--crawler` or `--rules` and a script left open in an svg. The owner accepts the rest, which
includes `<script/>` and `<iframe/>` being over at once.

## 2027-01-06, at 10cff5f
All runs were of the built program, from `/`, for Googlebot, with the rules under `User-agent: *`.

**Tried, with no fault found**
- 2,000 random sites with indexes, queries and redirects, against a crawler written for this review: the
  list and its exit code, the reachable and stranded counts, the orphans, "Every route", "another way
  in", and 1,277 promises for a page or a line.
- `--list` with full and closed outputs, rules from a pipe, odd bytes in names, and symbolic links that
  are absolute, broken or circular.
- 40,000 barriers in a row (6 s), a 200 MB page (2 s), 11 kinds of odd markup repeated 200,000 times
  (under 5 s each), 5,000 rules on 25,000 pages (52 s) and two million addresses (101 s with `--lines`).

I also saved small sites with wget 1.21.3, and tried old encodings and markup inside other markup. No
browser was run: what a browser does is taken from the HTML and URL standards.

### Bugs, worst first

**1. A copy saved as README.md says can hide a barrier, with no warning.**
- Input: index.html has `<a href="/archive">`, archive/index.html has `<a href="/post.html">`, and
  post.html is empty. Serve them with Python's http.server, which redirects `/archive` to `/archive/`, and
  save them with `wget -r -l inf -e robots=off`. The rule is `Disallow: /archive/`.
- Right: `--list` prints /post.html and exits with 4, since both ends of a redirect have to be allowed
  (NOTES.md). The program does so on the served folder, and on a copy made with `--trust-server-names`.
- Got: an empty list, nothing on standard error and exit code 0, so a script would publish the rule. The
  report says "3 reachable, 0 stranded, 0 blocked". Adding `-E` makes no difference.
- The same command also gives false orphans. Let `/` link to `/blog`, which isn't redirected and links to
  `/blog/a` and `/blog/b`. With nothing blocked, all four are reachable, as a copy made with `-E` shows.
  Got: both posts are orphans that "need a link", though with a warning that `/blog` isn't in the copy.

**2. A link with a query can miss the file that wget saved for it, with no warning.**
- Input: in each row, nothing is blocked, and the first saved file has the only link to a post.

  | The home page's link | Saved files |
  |-|-|
  | `/blog?page=2` | `blog/index.html?page=2` and `blog.html` |
  | `s.php?q=é`, in a page that's in ISO-8859-1 and says so | `s.php?q=` ending in the byte E9, and `s.php` |
  | `/s?l=` and 260 letters | the name that wget cuts to 236 bytes, and `s` |

- Right: that file and the post are reachable. "A query picks the file that wget saved for it"
  (NOTES.md), and a browser sends the second row's query as `q=%E9`.
- Got: both are called orphans.

**3. Some links that browsers follow are lost, with no warning.**
- Input: p.html exists, and a page has one of these:
  - `<svg><a xlink:href="p.html"><text>x</text></a></svg>`, as in an inline diagram.
  - `<meta charset="iso-2022-jp"><p>写真 <a href="p.html">x</a>`, saved in that encoding.
  - `<iframe><base href="/o/"></iframe><a href=p.html>x</a>`, where o/p.html exists too. Browsers ignore
    that `<base>`. It's the same with `<template>`.
- Right: the page links to /p.html, since `<a>` is a link and "markup is read as in a browser" (NOTES.md).
- Got: /p.html is an orphan. With the Japanese page as a blocked barrier, `--list` exits with 0, and
  with 4 once that page is in UTF-8.

**4. A blog with many blocked tag pages takes minutes.**
- Input: 75,002 pages, 29 MB. The home page links to tags.html, which links to 15,000 pages `/tag/N/`.
  Each of those links to 10 of 60,000 posts, at random. A post links home, to the next and previous
  posts, to 10 random posts and to 3 tags. The rule is `Disallow: /tag/`.
- Right: not much over the 25 s that `--list` takes on this site with no rules. README.md says that most
  of the time goes in html.parser, and that 780 MB took under two minutes.
- Got: 185 s for the report, and 96 s for `--list`, which prints no suggestions. These are single runs.

**5. Links after `<script/>` count in an .html file.**
- Input: index.html is `<a href="b.html">x</a><script src="x.js"/><a href="p.html">x</a>`, b.html links
  to p.html, and the rule is `Disallow: /b`.
- Right: /p.html is stranded, and `--list` exits with 4. In a browser that script is never closed, and
  NOTES.md says that such a script hides the links after it. If this is wanted, NOTES.md should say so.
- Got: /p.html is reachable, the list is empty, and the exit code is 0.

### Gaps for the owner to decide
These follow SPEC.md, README.md or NOTES.md. In each, `--list` exits with 0, so a script would go on.
- **`Disallow: /` gives an empty list and no warning,** since every page is blocked and none is stranded.
- **A wildcard rule doesn't stop the script.** With `Disallow: /b*`, the page behind b.html isn't listed.
  There are warnings on standard error.
- **Nor does a forgotten `--host`.** If links name the host, the page behind a barrier counts as an
  orphan. That gets a warning too.
- **A link that a crawler may not follow hides a barrier, unwarned.** I saw that for a link in a
  `<template>`, on a page with `<meta name=robots content=nofollow>`, and in an RSS feed's text that was
  saved as feed/index.html.
- **A file that isn't taken for a page loses its links, unwarned,** and the pages behind it are orphans.
  I saw that for a gzipped page named `archive`, a page named `a` that begins with text and has no
  `<html>`, and an a.php that begins with `<?php`, or with a notice that has a link before the doctype.
- **Other unwarned orphans** come from a query whose file wasn't saved, a `<script>` left open in an
  `<svg>`, and a link after odd quoting such as `<td width=="5>`.

## 2027-01-06, a second review, at 8825b29
The code hasn't changed since the first review, so its bugs stand, and these are numbered on from them.
Unless it says otherwise, each case below starts from `/`, for Googlebot, with `Disallow: /b.` under
`User-agent: *`. No browser was run.

**Tried, with no fault found**
- 2,000 random sites against a new crawler, with several starts, blocked starts, `<base>`, `--host`,
  accents and spaces, and rules with several groups, delays, comments and each kind of line end. It
  checked the list, 1,636 promises for a page or a line, 771 sets of lines and that none has a line to
  spare, 276 groups behind several barriers, the "Blocked by" and "Every route" rows, and `--full 0`.
- A real site, Rust's documentation, of 48,625 pages (101 s with `--lines`). A separate crawler also
  reached 30,513 pages, and none of the 17,311 that are called stranded.
- 29 odd file names, 14 odd addresses saved by wget, odd operands, an empty environment, a site inside
  another, a FIFO named f.html, a page removed during the run, and the report given back as the rules.
- `--lines` with 5,000 rules on 20,001 pages (43 s, against 21 s without), and 40,000 barriers whose
  links vary by address (57 s, against 15 s for `--list`). These are single runs.

### Bugs, worst first

**6. Text that only looks like markup is read as markup, which hides a barrier with no warning.**
- Input: index.xhtml is well-formed XHTML that links to b.html, and shows the code sample
  `<pre><![CDATA[<p><a href="p.html">x</a></p>]]></pre>`. b.html links to p.html.
- Right: `--list` prints /p.html and exits with 4. "Markup is read as in a browser" (NOTES.md), and in
  XHTML the sample is text. Python's XML parser finds just the link to b.html.
- Got: an empty list, nothing on standard error and exit code 0.
- Real links are lost too. Let `/` link to b.xhtml, which has
  `<p><![CDATA[A <head> needs a <title>.]]></p><a href="p.html">x</a>`. Then /p.html is taken for an
  orphan, and the exit code is 0 where 4 is right. It's the same for a b.html whose link comes after
  `<svg><text><![CDATA[A <head> needs a <script>.]]></text></svg>`.
- The first input's wrong answer also comes from an index.html whose link to p.html follows
  `<plaintext>`, or follows `<iframe src="https://example.org/v"/>` with no end tag. In the HTML standard, all
  that follows either is text.

**7. A link with non-ASCII letters is misread under common encoding names, which hides a barrier.**
- Input: `/` links to b.html, which is `<meta charset="iso-8859-1"><a href="cœur.html">x</a>`, with œ as
  the byte 9C. cœur.html exists, with its name in UTF-8.
- Right: /cœur.html is behind /b.html, and `--list` exits with 4, as it does if the page says
  `windows-1252`. To a browser, those are two names for one encoding.
- Got: /cœur.html is taken for an orphan, and the exit code is 0. A warning says that `/c%C2%9Cur.html`
  isn't in the copy, but the page has no such link.
- These fail in the same way. Node's TextDecoder, which follows the browsers' standard, reads each name.

  | The page's charset | Saved with Python's codec | The linked page |
  |-|-|-|
  | `us-ascii` | cp1252 | café.html |
  | `gb2312` | gbk | 朱镕基.html |
  | `shift_jis` | cp932 | ①髙橋.html |
  | `Windows-31J` | cp932 | 写真.html |
  | `windows-874` | cp874 | ไทย.html |
  | `iso-8859-8-i` | iso-8859-8 | שלום.html |

- So does a link to да.html from a b.xhtml that names windows-1251 only in its XML declaration, and one
  to café.html after `<!-- <meta charset="utf-8"> --><meta charset="windows-1252">`.

**8. XML, JSON and plain text are listed as stranded pages, and stop the script.**
- Input: `/` links to b.html, which links to these files.

  | File | Contents |
  |-|-|
  | `sitemap` | `<urlset xmlns="http://www.sitemaps.org/schemas/sitemap/0.9"></urlset>` |
  | `os` | `<OpenSearchDescription xmlns="x"/>` |
  | `api` | `{"text":"put it in <head>"}` |
  | `README` | `Put the script in the <head> of your page.` |

- Right: an empty list and exit code 0. Under such names a page is "any markup but XML" (NOTES.md), and
  the last two don't look like HTML documents.
- Got: all four are listed, with no warning, and the exit code is 4.

**9. Two warnings say the opposite of what the parser did.** The findings are still the parser's.
- Input: `/` links to b.html, and that to p.html. The rules end with a blank line,
  `User-agent: Googlebot` and `Crawl-delay: 5`.
- Right: no warning says that this group is dropped. The parser obeys it, and so all 3 pages are
  reachable. Without the delay it does drop the group, and /b.html is blocked.
- Got: "The parser drops a group that has no rules", for the Googlebot line. A reader would take "0
  stranded" to be for the rules under `*`.
- Likewise, a `Disallow: /b` that's indented by a no-break space, as when it's pasted from a web page, is
  under "The parser ignores these lines". The parser obeys it, and /p.html is listed.

### Gaps for the owner to decide
In the first six, a page is behind a barrier, but `--list` exits with 0.
- **A misspelled crawler isn't warned of.** With rules only for Googlebot, `--crawler Google` and
  `--crawler Googlbot` give an empty list. Nothing says which group was obeyed, or that none was.
- **A repeated `--crawler` or `--rules` keeps only the last, unwarned,** though `--host` can be repeated.
  So `--crawler Googlebot --crawler Bingbot` passes rules that strand pages for Googlebot.
- **A copy that's replaced during the run is read partly old and partly new, unwarned.** I switched a
  symbolic link between two copies that each give 4, and the page that both strand wasn't listed.
- **wget's Windows names aren't known, unwarned.** With `--restrict-file-names=windows`, `/?page=2` is
  saved as `index.html@page=2`. Under `Disallow: /?page=`, that blocked page and the post behind it are
  both called orphans. This is akin to bug 2.
- **README.md's wget command has more cases like bug 1.** If `/` redirects to `/en/`, its relative links
  are read from `/`, with a warning of missing addresses. If a linked `/index.html` is a stub that
  refreshes to `/`, it's saved over the home page, whose links are lost with no warning.
- **A page with no `<meta charset>` that isn't valid UTF-8 is read as windows-1252.** That spoils the
  non-ASCII links of one whose encoding was only in the server's header, and of a UTF-8 page that's cut
  short inside a later character. There's a warning of missing addresses.
- **A download whose query ends in .html is a page.** A PDF saved as `pdf?page=a.html` behind a barrier
  gives 4, a GIF saved as `count.gif?page=a.html` is an orphan, and a gzip download saved as
  `get.php?f=a.html` stops the run with 2.
- **One odd rule stops the run with 1, and its line isn't named.** I saw that for
  `Disallow: http://[domain]/x`, `Disallow: //[x` and `Crawl-delay: ²`.
