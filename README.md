# Stranded Page Finder
Finds the pages of a saved website that a crawler may read but can't reach, and ranks the blocked
pages in the way by how many would come back if each were opened. Python's html.parser finds the
links, and urllib.robotparser applies the rules, both in a sandbox.

## Running it
Building needs Python 3.11 or later and a C compiler. Keep the folder main.foreign beside the program.

    stet build
    tmp/main example/site / --rules example/robots.txt --crawler Googlebot

The operands are the saved copy, whose top is the site's `/`, and one or more starting pages. If the
site's links name its host, add `--host example.com`, or start from `https://example.com/`. The
example prints this:

```text
8 pages for Googlebot: 1 reachable, 4 stranded, 3 blocked

WARNING: The parser reads * and $ as plain characters. Real crawlers read them as wildcards.
     line 4: Disallow: /*.pdf$

PAGES TO OPEN, BEST FIRST
Each count is for opening that page alone. A rule that opens others too may bring back more.

1. /archive/index.html brings back 2 pages
   To open it, allow /archive/
   Every route to 2 stranded pages crosses it.
     /posts/bread.html (has another way in)
     /posts/soup.html

2. /tags/baking.html brings back 1 page
   To open it, allow /tags/baking.html
   It isn't the only way in to any stranded page.
     /posts/bread.html (has another way in)

BEHIND SEVERAL BARRIERS
No one page brings these back. Open the barrier that a page is under, and those before that.

/archive/index.html is barrier 1
   To open it, allow /archive/
   Every route to 2 stranded pages crosses it.

/archive/2019.html is barrier 2, after /archive/index.html
   To open it, allow /archive/2019.html
   Every route to 1 stranded page crosses it.
     /posts/hello.html

ORPHANS
No route leads to these, even through blocked pages. They need a link, and not a new rule.

     /thanks.html
```

A promise is for allowing that one address. `Allow: /archive/` would open all that's below it too.
Real crawlers take `Allow: /archive/$` for the page alone, but the parser can't, so that gets a warning.

Only the first ten suggestions repeat pages that are already listed, and `--full N` changes that. The
exit code is 0 after any complete report, 1 if a Python parser failed or got a control wrong, 2 for
bad input, and 3 if the report couldn't be written. NOTES.md says how links and addresses are read.

Most of the time goes in html.parser: a site of 48,000 pages and 780 MB took a minute and a half.

## What's proved
For any link graph, and any answers about which links are allowed:
- The pages found to be stranded are exactly the allowed pages that have no allowed route from a start.
- Opening a suggested page brings back exactly the pages found for it, and loses none.
- Every page that would bring another back is suggested, with the right count, and the highest count
  is first.

It's also proved that the parser isn't asked about your rules until it has given the known answer to
every control. The controls are checked on every run.

## What's only tested
- Reading the saved copy, finding links, resolving them to files and applying the parser's answers.
  These make the graph that the proofs start from.
- Which blocked pages are on every route, and the barriers before a page that needs several opened.
  Both are compared with brute force on generated sites.
- The report's text, and the address that it says to allow. A test takes each piece of advice on
  generated sites, runs the command again, and compares what came back with the promise.
- The warnings. On generated rules, a test checks that some line is warned of whenever the parser
  departs from RFC 9309. Real crawlers have habits of their own that no warning knows.
