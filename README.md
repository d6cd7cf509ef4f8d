# Stranded Page Finder
This program tells you what your crawl rules would hide from a crawler, before you publish them.
Blocking one archive page in robots.txt can cut off hundreds of good articles, if it has the only links
to them. You give the program a saved copy of your site and the rules. It finds the pages that are cut
off, and says which pages to open so as to bring most of them back.

The report and this page use these words:

- A page is **blocked** if the rules forbid the crawler to read it, and otherwise it's **allowed**.
- A page is **reachable** if the crawler can get to it from a starting page, by links that it may follow.
- A page is **stranded** if it's allowed but isn't reachable.
- A **barrier** is a page that stands in the way of others, because the rules block the address that
  leads to it. To **open** it is to allow that address.
- An **orphan** is a stranded page that no route leads to, even through blocked pages. It needs a link,
  and no change to the rules would help it.

## Getting a report
**1. Build the program.** Besides Stet, that needs Python 3.11 or later and a C compiler. If you move
tmp/main, keep the folder main.foreign beside it.

    stet build

**2. Save a copy of your site.** This command saves it in the folder example.com. It ignores your present
rules, so that blocked pages are saved too. Don't add `-k`, which would change the links.

    wget -r -l inf -e robots=off -E --trust-server-names https://example.com/

If your site has redirects, see [Limits](#limits), since a copy can't show them all.

**3. Run the program.** Give it the copy's folder, one or more starting pages, the rules and a crawler's
name. This project comes with a small copy in example/site, so you can run this as it is:

    tmp/main example/site / --rules example/robots.txt --crawler Googlebot

It prints this report:

```text
8 pages for Googlebot: 1 reachable, 4 stranded, 3 blocked

WARNING: The parser reads * and $ as plain characters. Real crawlers read them as wildcards.
     line 4: Disallow: /*.pdf$

PAGES TO OPEN, BEST FIRST
Each count is for opening that page alone. A rule that opens others too may bring back more.

1. /archive/index.html brings back 2 pages
   To open it, allow /archive/
   Every route to 2 stranded pages crosses it.
     /posts/bread.html (has another way in)
     /posts/soup.html

2. /tags/baking.html brings back 1 page
   To open it, allow /tags/baking.html
   It isn't the only way in to any stranded page.
     /posts/bread.html (has another way in)

BEHIND SEVERAL BARRIERS
No one page brings these back. Open the barrier that a page is under, and those before that.

/archive/index.html is barrier 1
   To open it, allow /archive/
   Every route to 2 stranded pages crosses it.

/archive/2019.html is barrier 2, after /archive/index.html
   To open it, allow /archive/2019.html
   Every route to 1 stranded page crosses it.
     /posts/hello.html

ORPHANS
No route leads to these, even through blocked pages. They need a link, and not a new rule.

     /thanks.html
```

For your own site, give your own folder and rules instead. If the site's links name its host, add
`--host example.com`, or start from `https://example.com/`.

## Reading the report
The first line counts the pages. Any **warnings** come next. Python's html.parser finds the links, and its
urllib.robotparser applies the rules, both in a sandbox. "The parser" is the second of those, and you get
a warning where it may read a rule differently from real crawlers.

**Pages to open** has the suggestions. Each names a barrier, the address to allow, and the stranded pages
that then come back. That promise is for allowing the one address, and `Allow: /archive/` would open all
that's below it too. Real crawlers take `Allow: /archive/$` for the page alone, but the parser can't, so
that gets a warning. Only the first ten suggestions repeat pages that are already listed, and `--full N`
changes that number. If you repeat `--full`, the last one counts.

**Behind several barriers** has the pages that only come back if more than one barrier is opened.
**Orphans** comes last.

## Which lines to drop
With `--lines`, the report also speaks of the lines of your rules. For the example, it adds this after
the warnings, and a "Blocked by line" row under each "To open it" for every line that has to go:

```text
LINES TO DROP, BEST FIRST
Each count is for dropping that line alone.

1. Line 2 brings back 3 pages and unblocks 2 pages
   Disallow: /archive/
     /posts/bread.html
     /posts/hello.html
     /posts/soup.html

2. Line 3 brings back 1 page and unblocks 1 page
   Disallow: /tags/
     /posts/bread.html

TO BRING BACK EVERY STRANDED PAGE THAT HAS A ROUTE
Dropping these lines together brings back 3 pages and unblocks 2 pages.

     line 2: Disallow: /archive/
```

- The lines that can be dropped are the Disallow lines that have a path, in the group that the parser
  obeys for your crawler. To drop one is to delete it. If that would leave the group with no Allow or
  Disallow, the report tells you to leave a bare `Disallow:`, and its counts assume that you do.
- Dropping **brings back** the pages that are stranded now and reachable then. It **unblocks** the
  pages that are blocked now and allowed then, reachable or not, and that's what the edit costs you.
- The set brings back every stranded page but the orphans, and none of its lines can be spared. **It
  needn't be the smallest possible set:** a different one may have fewer lines, or unblock fewer pages.
- `--full N` applies to the lines to drop too, which are counted apart from the pages to open.

## A list for scripts
With `--list`, standard output has the stranded pages and nothing else. Each is there once, orphans
included, in the order of their whole names, with /Z.html before /a.html. It's empty if no page is
stranded. For the example, it prints this and exits with 4:

```text
/posts/bread.html
/posts/hello.html
/posts/soup.html
/thanks.html
```

- **The exit code is 4 if any listed page isn't an orphan,** and otherwise 0. Failures keep their codes,
  and come first, so a list that couldn't be written gives 3, even if its reader closed the pipe.
- The report's warnings go to standard error, and don't change the exit code. Let your script show them:
  a rule with a wildcard may strand pages for real crawlers that the list doesn't have.
- `--list` with `--lines` is bad input. `--full` makes no difference to the list.

## Exit codes
| Code | Meaning |
|-|-|
| 0 | The report is complete, whatever it found, or the list has no pages but orphans. |
| 1 | A Python parser failed, or gave a wrong answer when it was tried on known rules. |
| 2 | The input is bad. A run is for one crawler and one rules file, so that includes a second `--crawler` or `--rules`. |
| 3 | The report or the list couldn't be written. |
| 4 | The list has a page that isn't an orphan. Only `--list` gives this. |
| 141 | The reader of a report closed the pipe early. |

## Fine points
NOTES.md has the full rules for how pages, links and addresses are read. These two can surprise you.

**A page's links can vary by address.** A link such as `?p=2` leads to `/a/?p=2` from `/a/`, and to
`/a/index.html?p=2` from `/a/index.html`. A crawler has only the links of the addresses that it reaches,
so where a page's addresses bring back different pages, each gets its own suggestion. "Every route" and
"another way in" speak of the page, and not of the address given. A route crosses a page if it uses any
of that page's blocked addresses.

**Some text only looks like markup,** and neither adds a link nor hides one. The copy has no headers to say
which pages are XML, so a page is taken for XML if its file ends in .xhtml or begins with an XML
declaration. In such a page, and inside any `<svg>`, a CDATA section is text and `<plaintext>` hides
nothing. Elsewhere, as in HTML, `<![CDATA[` begins a comment that ends at the first `>`, and all that
follows `<plaintext>` is text.

## Limits
**The saved copy**
- The copy mustn't change during a run, and wget's Windows file names aren't understood.
- Gzipped pages aren't read. If a file ends in .html, .htm, .xhtml or .shtml and holds gzip data, the run
  stops with exit code 2 and asks you to unpack it. A file such as a.html.gz isn't a page.
- Whether a file without a page's ending is a page is a guess, from its name and how it begins.
- Links with non-ASCII letters can be misread in pages that aren't UTF-8.
- `wget -E` saves /a.xhtml as a.xhtml.html, which doesn't end in .xhtml. If that has CDATA and no XML
  declaration, rename it a.xhtml.

**Redirects.** A copy can't show every redirect, and the program doesn't guess. It knows only those that
add a missing slash or drop a doubled one. In these cases you have to help it:
- **`/old` redirects to `/new`.** Only new.html is saved, and you get a warning that `/old` isn't in the
  copy. If nothing else links to `/new`, it and the pages behind it are called orphans, so `--list` can
  exit with 0 though a rule blocks the way. Link to `/new` on your site and save it again. Or add an
  old.html to the copy that holds `<meta http-equiv=refresh content="0; url=/new">`. That counts as one
  more page, and both addresses then have to be allowed.
- **`/` redirects to `/en/`.** The copy has no home page, so a run from `/` stops with exit code 2, and
  says that the start isn't a page of the copy. Start from `/en/`, and links to `/` get the warning above.
  To try the rules on `/` too, add an index.html that refreshes to `/en/` in the same way, and start from `/`.
- **A stub at `/index.html` is saved over the home page,** since both get the same file. The home page's
  links are lost **with no warning**, so the pages behind it are called orphans, and `--list` exits with 0.
  If many good pages are orphans, look in the copy's index.html. Save the home page again, as by
  `wget -O example.com/index.html https://example.com/`.

**The rules**
- `--list` exits with 0 when everything is blocked, since no page is then stranded.
- A misspelled crawler gets no warning.
- A last group that has only a Crawl-delay gets a false warning, and so does a rule that comes after a
  no-break space.
- A rule that the parser can't read stops the run with exit code 1, and its line isn't named.

**Speed**
- Most of the time usually goes in html.parser: a site of 48,000 pages and 780 MB took under two minutes.
- Many blocked tag pages are slow: 15,000 of them among 75,000 pages took about three minutes.
- Each reported barrier whose links vary by address takes a search of its own: 15,000 of them added 7 s.
- With `--lines`, each line takes a few crawls of its own. With 500 lines and 25,000 pages, a run took from
  1 to 2.8 times as long as one without. The slowest site had 100 links on each page, and took 136 s.

## What's proved
The proofs are about the **map** that the program makes of your saved copy: its pages, their addresses,
and the links found at each address. They hold for any map and any answers from urllib.robotparser.

**That the map matches your site isn't proved.** If the copy loses a redirect, or a link is misread, a
page can be wrongly called reachable, stranded or an orphan. Making the map is only tested, and so is
turning the findings into text. Nothing proves that a run ends.

**The parser**
- It isn't asked about your rules until it has passed every **control**. A control has its own rules,
  crawler and address, and an answer that's known.
- The findings use its answers, unchanged, for the lines of your rules file, your crawler and the map's
  addresses.
- A link is allowed just when its address is, along with any address that it's redirected to.
- A page is allowed just when a start or another page's link to it is, or all the addresses that its
  name implies are, such as `/a/` and `/a/index.html`.

**Stranded pages**
- A page is reachable exactly when a crawler can get to it from a start by allowed addresses, following
  only the links that it finds at each. The stranded pages are exactly the other allowed ones.
- The summary's three counts are right, and add up to the number of pages.
- The orphans are exactly the stranded pages that no route leads to, even through blocked pages. Those
  behind several barriers are exactly the ones that have a route, but need more than one barrier opened.
  A suggestion brings back each of the rest.

**The advice**
- Allowing the addresses given for a suggestion, and no others, brings back exactly the stranded pages
  found for it, and loses none. An Allow line that opens other addresses too may bring back more.
- If allowing one link's addresses would bring a page back, a suggestion brings it back. Each count is
  right, and none is zero.
- No address is suggested twice, and a page is only suggested again if that brings back different pages.
- The highest count is first. Ties are in the order of their names, and then of their addresses.
- A page behind several barriers is under the last of them, and the earlier ones are listed. Allowing
  the addresses given for them all brings it back, and no fewer barriers would.

**The lines to drop.** These proofs assume that the program has found which lines block each address,
so that the parser would allow it just when all of those are dropped. Finding them is only tested.
- Those lines are looked for after the controls, with your rules, your crawler and the map's addresses.
- Dropping a line or the set brings back exactly the pages found for it, unblocks exactly as many as
  are counted, and loses none.
- Every line that can be dropped is ranked: by most pages back, then fewest unblocked, then position.
- The set brings back every stranded page but the orphans, and wouldn't without any one of its lines.

**The list**
- It has exactly the stranded pages, each once, and so as many as the report's summary counts.
- Once the list is written, the exit code is 4 if some stranded page isn't an orphan, and otherwise 0.
  If the write fails it's 3, and nothing but a list gives 4.

## What's checked on every run
If either of the first two checks fails, the run stops with exit code 1. If another did, that would be a
bug, and the run would stop with 101.
- The parser has to give the known answers to the controls.
- With `--lines`, an address has to have a line that blocks it just when the parser says that it's blocked.
  Finding those lines uses parts of urllib.robotparser that aren't documented, as they are in Python 3.11.
- There has to be no way round a blocked page that's said to be on every route. Those pages, the
  **dominators**, come from a library that isn't proved, so they're checked against the links. It's proved
  that the check catches any way round, so none of the pages counted in "Every route to N pages" has one.
  A page whose links vary by address gets a search instead, and that's proved to leave no way round.
- No address may lead to two pages or barriers, and an allowed link from a start or an allowed page has to
  lead to an allowed page. The proofs of the advice rest on the first, and the counts on the second.

## What's only tested
- **Making the map** is only tested. That's reading the saved copy, finding links, and resolving them to
  addresses and files. So are splitting the rules into lines, and all of the Python. On generated markup,
  the links are compared with those of the HTML standard's tokenizer. That leaves out odd quoting, and
  HTML inside an `<svg>`. Generated code samples in CDATA have to leave the links as they were.
- **The wget command,** the advice on redirects and the names that wget cuts are tried on small sites that
  a script serves and saves. It's skipped if wget isn't installed. Another script runs this page's examples.
- **A second `--crawler` or `--rules`** has to be refused, on generated command lines.
- **The dominators and those searches** are compared with brute force on generated sites. That tests that
  they miss nothing, so that "has another way in" is true and "Every route to N pages" isn't too low.
- **The report's counts and lists** are compared with a model crawler's, on generated sites with folders,
  index pages, queries, redirects and links that vary by address. That test takes each piece of advice,
  including that behind several barriers, and runs the command again.
- **With `--lines`,** it's only tested which lines can be dropped, which block each address, and when a bare
  `Disallow:` is needed. So are the "Blocked by" rows, and which set is chosen of those that would do. On
  generated rules and sites, a model edits the file, asks the parser again and has to give the same
  report. A test then makes each edit that's advised, and runs the command again.
- **The list's text,** its order and its exit code are compared with the model crawler's on generated
  sites, and its warnings with the report's.
- **The warnings** are tried on generated rules and odd spellings. Some line has to be warned of whenever
  the parser departs from RFC 9309. Real crawlers have habits of their own that no warning knows.
