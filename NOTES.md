# Notes

## Open questions about the spec
- Should a.xhtml.html count as ending in .xhtml? That's how the README's wget command saves /a.xhtml.
  For now the file's own ending decides, so it's only XML if it begins with an XML declaration.
- Does `<plaintext>` also hide the links after it inside an svg, or in a page that's taken for XML? For
  now it doesn't, since a browser follows them.

## Rules that must always hold
1. A page is called reachable exactly when a crawler can get to it by allowed addresses, following only
   the links that it finds at each. So one with even one allowed route is never called stranded.
2. Every page that crawlers may read but can't reach is reported, and no blocked page is called
   stranded.
3. Allowing the addresses given for a suggestion brings back exactly the pages promised, on every site,
   and the best suggestion is first.
4. When the report says that every route to a page crosses a blocked page, there's no way round it.
5. The parser isn't asked about my rules until it has given the known answers for the control rules.
6. A rule that the parser may read differently from real crawlers gets a visible warning, even with
   `--list`.
7. The answers used are the parser's, for my rules, my crawler and the addresses that links use.
8. Every page is counted once, as reachable, stranded or blocked, and no address is suggested twice.
9. An orphan has no route at all. A page behind several barriers has one, no one suggestion could
   bring it back, and taking the advice for its barriers does.
10. If I drop a line that `--lines` lists, or its whole set, and run again, exactly the promised pages
    come back, exactly that many are unblocked, and no reachable page is lost.
11. That set brings back every stranded page but the orphans, with no line to spare.
12. `--list` prints exactly the pages that the report counts as stranded, each once, and nothing else.
13. A run with `--list` that doesn't fail exits with 4 just when some stranded page isn't an orphan.
14. No crawler or rules file that I name is silently ignored.
15. A CDATA section that README.md calls text, or what follows `<plaintext>`, neither adds a link nor
    hides one.

## Other rules
- A page is a file that ends in .html, .htm, .xhtml or .shtml, or whose first 16 KiB look like an HTML
  document. Under a name such as /about, /a.php or /a.html?p=2, any markup but XML will do. The report
  names a page by its path in the saved copy.
- Links are `<a>`, `<area>`, frames, meta refreshes, and a `<link>` that's next, prev, canonical or
  alternate. `<base>` is obeyed. Scripts, forms, sitemaps and robots meta tags play no part. Markup is
  read as in a browser, so a comment, script or quote that's never closed hides the links after it.
- Whatever is left open inside `<iframe>`, `<noframes>` or `<noembed>` ends at that element's end tag.
  An open `<title>` or `<style>` inside `<svg>` ends at `</svg>`. Complete links inside all four count,
  even in an svg's title or style.
- A `<base>` inside `<iframe>`, `<noframes>`, `<noembed>` or `<template>` isn't the page's, even if that
  element is never closed. Links inside a template count.
- An svg lasts from `<svg>` to `</svg>`, whatever is between. There `<a xlink:href>` is a link, unless it
  has `href` too. A script there holds no links, and if it's left open it ends with the svg.
- A tag that closes itself, such as `<script/>` or `<iframe/>`, is over at once, even in an .html file.
  So the links after it count. `<plaintext/>` is the exception.
- A CDATA section that's text and has no `]]>` hides the rest of the page. In a script, style, title,
  textarea, xmp, iframe, noframes or noembed, it ends with that element.
- A page says what it's in by a byte-order mark, or else in its first 4 KiB by a `<meta>` that isn't in a
  comment or a code sample, or else by its XML declaration. One that's valid UTF-8 is read as that,
  unless it says ISO-2022-JP and has that encoding's escapes. One that isn't, and doesn't say, is read
  as windows-1252.
- A `nofollow` link is a route like any other.
- http and https are one site. `www.` makes a different host, so name both if links use both. A
  host that isn't named gets a warning if one of its links matches a page that wasn't reached.
- An address finds its file as on a static server: `/a/` is that folder's index, `/a` may be a.html,
  and a missing or doubled slash is a redirect, whose two ends both have to be allowed. In a file's
  name, `%2F` and escaped control characters are read as wget writes them.
- A query picks the file that wget saved for it, even if that takes a redirect, so `/blog?page=2` gets
  `blog/index.html?page=2` before blog.html. If there's none, it gets the plain page, unwarned.
- A link's query is sent in its page's encoding, as by a browser, and the rules apply to that. So in
  ISO-8859-1, `s.php?q=é` asks for `s.php?q=%E9`. If no file has that name, it gets the one that has the
  name in UTF-8, and so does any other link to that address. A path is always sent in UTF-8.
- If no file has a long name whole, with a query or without, the address gets the one that wget cut to 236
  bytes, perhaps with .html added. If that would split an escape such as `%2F`, the name may also end
  just before it, but one that wget has filled out with stray bytes isn't found. Folders aren't counted
  or cut.
- The parser's answer counts. Where real crawlers may differ, the report warns, and doesn't correct it.
- The rules apply to the address that a link uses, with its query. A page is allowed if a start or
  another page's link to it is, or if all the addresses that its name implies are (`/a/` and
  `/a/index.html`).
- A page is reachable if any of its addresses is. It's still suggested if opening another of them brings
  pages back. Addresses that bring back the same pages share one suggestion.
- If a page is listed twice as the same numbered barrier, one that comes after it says at which address.
- To open a page is to allow its address and no other. A blocked page doesn't count among those that
  it brings back. An allowed page whose links are all blocked, as by their queries, brings itself back.
- A promise is for one address, though a rule such as `Allow: /archive/` may open more.
- If either of two barriers would bring a page back, both are ranked, and neither is the only way in.
- Suggestions that tie are in the order of their files' whole names, so /a.html is before /a/b.html,
  and then of their addresses.
- The lines that can be dropped are the Disallow lines with a path, in the one group that the parser
  obeys. A path that the parser reduces to nothing, as in `Disallow: ?`, counts, and blocks everything.
- A bare `Disallow:` is asked for just when the group would have no Allow or Disallow left. One that's
  already there counts as a rule, and a Crawl-delay doesn't.
- A page that's blocked now counts among those that a line unblocks, and never among those that it
  brings back.
- Lines that bring back as many pages are ranked by which unblocks fewest, and then by which is earlier.
- The set starts as every line that can be dropped. From the worst ranked to the best, each line is
  kept in the file if all the pages would still come back.
- An address is "Blocked by" each Disallow that matches it before the first Allow that does. To the
  parser, a bare `Disallow:` is an Allow that matches everything.
- With `--full N`, the lines to drop and the pages to open each count their own entries and their own
  "listed above".
- With `--list`, all the report's warnings go to standard error, and don't change the exit code.
- A list whose reader closes the pipe early couldn't be written, so it gives 3. A report gives 141.
- In the list, as in the report, a control character or an invalid byte in a name is shown as U+FFFD.
  So each page has one line, but two pages whose names differ only in those have lines that look alike.
- A start that's blocked is a barrier like any other, and one that isn't in the copy is an error.
- A crawler's name can't have a slash, since the parser would read a whole User-Agent header as Mozilla.
- If `--full` is repeated, the last one counts.
- Warnings about rules cover every group, and list every line. Other warnings list ten examples.
- A linked address that isn't in the copy gets a warning, and is never a barrier. So save the copy
  with the rules turned off, as by `wget -e robots=off`.
- Links are taken to be as the site serves them. One that looks rewritten by `wget -k`, such as
  `index.html%3Fp=2.html`, gets a warning. One that it has changed from `/a/` to `a/index.html` can't.
- Symbolic links are followed inside the copy, through at most two links to folders in one name, and
  others get a warning. Each name counts as a page of its own.
- A file that can't be read stops the run, since it may hold the only route to a page.
