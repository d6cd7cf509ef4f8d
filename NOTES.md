# Notes

## Rules that must always hold
1. A page is called reachable exactly when a crawler can get to it by allowed addresses, following only
   the links that it finds at each. So one with even one allowed route is never called stranded.
2. Every page that crawlers may read but can't reach is reported, and no blocked page is called
   stranded.
3. Allowing the addresses given for a suggestion brings back exactly the pages promised, on every site,
   and the best suggestion is first.
4. When the report says that every route to a page crosses a blocked page, there's no way round it.
5. The parser isn't asked about my rules until it has given the known answers for the control rules.
6. A rule that the parser may read differently from real crawlers gets a visible warning, even with
   `--list`.
7. The answers used are the parser's, for my rules, my crawler and the addresses that links use.
8. Every page is counted once, as reachable, stranded or blocked, and no address is suggested twice.
9. An orphan has no route at all. A page behind several barriers has one, no one suggestion could
   bring it back, and taking the advice for its barriers does.
10. If I drop a line that `--lines` lists, or its whole set, and run again, exactly the promised pages
    come back, exactly that many are unblocked, and no reachable page is lost.
11. That set brings back every stranded page but the orphans, with no line to spare.
12. `--list` prints exactly the pages that the report counts as stranded, each once, and nothing else.
13. A run with `--list` that doesn't fail exits with 4 just when some stranded page isn't an orphan.
14. No crawler or rules file that I name is silently ignored.
15. Text neither adds a link nor hides one. In an svg or an XML page, a CDATA section is text, and
    `<plaintext>` hides nothing. Anywhere else, all that follows `<plaintext>` is text. A page is XML if
    it begins with an XML declaration or its file ends in .xhtml, which a.xhtml.html doesn't.

## Other rules
**The saved copy**
- A page is a file that ends in .html, .htm, .xhtml or .shtml, or whose first 16 KiB look like an HTML
  document. Under a name such as /about, /a.php or /a.html?p=2, any markup but XML will do.
- Symbolic links are followed inside the copy, through at most two links to folders in one name, and
  others get a warning. Each name counts as a page of its own.
- A file that can't be read stops the run, since it may hold the only route to a page.
- A page says what it's in by a byte-order mark, or else in its first 4 KiB by a `<meta>` that isn't in a
  comment or a code sample, or else by its XML declaration. One that's valid UTF-8 is read as that,
  unless it says ISO-2022-JP and has that encoding's escapes. One that isn't, and doesn't say, is read
  as windows-1252.

**Markup**
- Links are `<a>`, `<area>`, frames, meta refreshes, and a `<link>` that's next, prev, canonical or
  alternate, even with `nofollow` or inside a template. Scripts, forms, sitemaps and robots meta tags
  play no part.
- An svg lasts from `<svg>` to `</svg>`, whatever is between. There `<a xlink:href>` is a link, unless it
  has `href` too. Complete links in its title or style count, but its scripts hold none.
- `<base>` is obeyed, but not inside `<iframe>`, `<noframes>`, `<noembed>` or `<template>`, even if that
  element is never closed. Complete links inside those four count.
- Markup is read as in a browser, so a comment, script, quote or CDATA text that's left open hides the
  rest of the page. There are these exceptions:
  - Whatever is left open in an iframe, noframes or noembed ends at that element's end tag. An open CDATA
    section also ends with a script, style, title, textarea or xmp.
  - A title, style or script that's left open in an svg ends at `</svg>`.
  - A tag that closes itself, such as `<script/>` or `<iframe/>`, is over at once, even in an .html file.
    Only `<plaintext/>` isn't.

**Addresses**
- http and https are one site. `www.` makes a different host, so name both if links use both.
- An address finds its file as on a static server: `/a/` is that folder's index, `/a` may be a.html,
  and a missing or doubled slash is a redirect. In a file's name, `%2F` and escaped control characters
  are read as wget writes them.
- A query is part of the address that the rules apply to. It's sent in its page's encoding, as by a
  browser, though a path is always sent in UTF-8. So in ISO-8859-1, `s.php?q=é` asks for `s.php?q=%E9`.
  Whichever page links to it, that address gets the file that wget saved for it, or else the one that has
  the name in UTF-8, or else the plain page, unwarned. That holds even if it takes a redirect, so
  `/blog?page=2` gets `blog/index.html?page=2` before blog.html.
- If no file has a long name whole, with a query or without, the address gets the one that wget cut to 236
  bytes, perhaps with .html added. If that would split an escape such as `%2F`, the name may also end
  just before it, but one that wget has filled out with stray bytes isn't found. Folders aren't counted
  or cut.

**The command**
- A start that's blocked is a barrier like any other, and one that isn't in the copy is an error.
- A crawler's name can't have a slash, since the parser would read a whole User-Agent header as Mozilla.

**The advice**
- A page is named by its path in the saved copy, with U+FFFD for a control character or an invalid byte.
  So each page has one line, but two pages whose names differ only in those have lines that look alike.
- Any page is suggested if opening it brings pages back, even one that's reachable at another address. A
  blocked page doesn't count among those that it brings back, but an allowed page whose links are all
  blocked, as by their queries, brings itself back. If either of two barriers would bring a page back,
  both are ranked, and neither is the only way in.
- Suggestions that tie go by their files' whole names, so /a.html is before /a/b.html.
- If a page is listed twice as the same numbered barrier, one that comes after it says at which address.

**The lines to drop**
- An address is "Blocked by" each Disallow that matches it before the first Allow that does. A path that
  the parser reduces to nothing, as in `Disallow: ?`, blocks everything, and can be dropped.
- To the parser, a bare `Disallow:` is an Allow that matches everything. So one that's already there
  counts as a rule that the group has left, and a Crawl-delay doesn't.
- The set starts as every line that can be dropped. From the worst ranked to the best, each line is
  kept in the file if all the pages would still come back.
- The lines to drop and the pages to open each count their own "listed above".

**Warnings**
- Warnings about rules cover every group, and list every line. Other warnings list ten examples.
- A host that isn't named gets a warning if one of its links matches a page that wasn't reached.
- A linked address that isn't in the copy gets a warning, and is never a barrier.
- Links are taken to be as the site serves them. One that looks rewritten by `wget -k`, such as
  `index.html%3Fp=2.html`, gets a warning. One that it has changed from `/a/` to `a/index.html` can't.
