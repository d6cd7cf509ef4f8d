// What --lines adds to a report.
import server/scenarios
import ../audit
import ../line_audit { LineModel }
import ../main { Setup, command_for, lines_command }

with scenarios

test "one line brings back what no one page to open does" {
  pages = [
    ("index.html", "<a href='/page/2.html'><a href='/tag/soup.html'><a href='/admin/'>"),
    ("page/2.html", "<a href='/a.html'><a href='/page/3.html'>"),
    ("page/3.html", "<a href='/b.html'><a href='/c.html'>"),
    ("tag/soup.html", "<a href='/a.html'>"),
    ("admin/index.html", ""),
    ("a.html", ""),
    ("b.html", ""),
    ("c.html", ""),
    ("thanks.html", ""),
  ]

  rules = "User-agent: *|Disallow: /admin/|Disallow: /tag/|Disallow: /page/"
  expect Setup(pages, rules).report(lines_command) == """
    9 pages for Ant: 1 reachable, 4 stranded, 4 blocked

    LINES TO DROP, BEST FIRST
    Each count is for dropping that line alone.

    1. Line 4 brings back 3 pages and unblocks 2 pages
       Disallow: /page/
         /a.html
         /b.html
         /c.html

    2. Line 3 brings back 1 page and unblocks 1 page
       Disallow: /tag/
         /a.html

    TO BRING BACK EVERY STRANDED PAGE THAT HAS A ROUTE
    Dropping these lines together brings back 3 pages and unblocks 2 pages.

         line 4: Disallow: /page/

    PAGES TO OPEN, BEST FIRST
    Each count is for opening that page alone. A rule that opens others too may bring back more.

    1. /page/2.html brings back 1 page
       To open it, allow /page/2.html
       Blocked by line 4: Disallow: /page/
       Every route to 2 stranded pages crosses it.
         /a.html (has another way in)

    2. /tag/soup.html brings back 1 page
       To open it, allow /tag/soup.html
       Blocked by line 3: Disallow: /tag/
       It isn't the only way in to any stranded page.
         /a.html (has another way in)

    BEHIND SEVERAL BARRIERS
    No one page brings these back. Open the barrier that a page is under, and those before that.

    /page/2.html is barrier 1
       To open it, allow /page/2.html
       Blocked by line 4: Disallow: /page/
       Every route to 2 stranded pages crosses it.

    /page/3.html is barrier 2, after /page/2.html
       To open it, allow /page/3.html
       Blocked by line 4: Disallow: /page/
       Every route to 2 stranded pages crosses it.
         /b.html
         /c.html

    ORPHANS
    No route leads to these, even through blocked pages. They need a link, and not a new rule.

         /thanks.html

    """
}

test "a line that brings back more is first, though no one page under it does" {
  pages = [
    ("index.html", "<a href=/page/2.html><a href=/tag.html>"),
    ("page/2.html", "<a href=/c.html><a href=/page/3.html>"),
    ("page/3.html", "<a href=/a.html><a href=/b.html>"),
    ("tag.html", "<a href=/a.html><a href=/b.html>"),
    ("a.html", ""),
    ("b.html", ""),
    ("c.html", ""),
  ]

  rules = "User-agent: *|Disallow: /tag|Disallow: /*.pdf|Disallow: /page/"
  expect Setup(pages, rules).report("{lines_command} --full 0").contains("""
         line 3: Disallow: /*.pdf

    LINES TO DROP, BEST FIRST
    Each count is for dropping that line alone.

    1. Line 4 brings back 3 pages and unblocks 2 pages
       Disallow: /page/
         /a.html
         /b.html
         /c.html

    2. Line 2 brings back 2 pages and unblocks 1 page
       Disallow: /tag
         2 pages listed above


    """)
}

test "lines tie by what they unblock, and each section counts --full by itself" {
  pages = [
    ("index.html", "<a href='/big/1.html'><a href='/m.html'><a href='/n.html'>"),
    ("big/1.html", "<a href='/a.html'><a href='/b.html'>"),
    ("big/2.html", ""),
    ("m.html", "<a href='/b.html'><a href='/c.html'>"),
    ("n.html", "<a href='/a.html'><a href='/c.html'>"),
    ("a.html", ""),
    ("b.html", ""),
    ("c.html", ""),
  ]

  rules = "User-agent: *|Disallow: /big/|Disallow: /n.html|Disallow: /m.html"
  expect Setup(pages, rules).report("{lines_command} --full 1") == """
    8 pages for Ant: 1 reachable, 3 stranded, 4 blocked

    LINES TO DROP, BEST FIRST
    Each count is for dropping that line alone.

    1. Line 3 brings back 2 pages and unblocks 1 page
       Disallow: /n.html
         /a.html
         /c.html

    2. Line 4 brings back 2 pages and unblocks 1 page
       Disallow: /m.html
         /b.html
         1 page listed above

    3. Line 2 brings back 2 pages and unblocks 2 pages
       Disallow: /big/
         2 pages listed above

    TO BRING BACK EVERY STRANDED PAGE THAT HAS A ROUTE
    Dropping these lines together brings back 3 pages and unblocks 2 pages.

         line 3: Disallow: /n.html
         line 4: Disallow: /m.html

    PAGES TO OPEN, BEST FIRST
    Each count is for opening that page alone. A rule that opens others too may bring back more.

    1. /big/1.html brings back 2 pages
       To open it, allow /big/1.html
       Blocked by line 2: Disallow: /big/
       It isn't the only way in to any stranded page.
         /a.html (has another way in)
         /b.html (has another way in)

    2. /m.html brings back 2 pages
       To open it, allow /m.html
       Blocked by line 4: Disallow: /m.html
       It isn't the only way in to any stranded page.
         /c.html (has another way in)
         1 page listed above

    3. /n.html brings back 2 pages
       To open it, allow /n.html
       Blocked by line 3: Disallow: /n.html
       It isn't the only way in to any stranded page.
         2 pages listed above

    """
}

test "the set has the lines of barriers in a row, and two that block one address" {
  pages = [
    ("index.html", "<a href='/old/2019.html'>"),
    ("old/2019.html", "<a href='/list/a.html'>"),
    ("old/2020.html", ""),
    ("list/a.html", "<a href='/post.html'>"),
    ("post.html", ""),
  ]

  rules = "User-agent: *|Disallow: /old/|Disallow: /cart|Disallow: /list/|Disallow: /old/2019"
  expect Setup(pages, rules).report(lines_command) == """
    5 pages for Ant: 1 reachable, 1 stranded, 3 blocked

    TO BRING BACK EVERY STRANDED PAGE THAT HAS A ROUTE
    Dropping these lines together brings back 1 page and unblocks 3 pages.

         line 2: Disallow: /old/
         line 4: Disallow: /list/
         line 5: Disallow: /old/2019

    BEHIND SEVERAL BARRIERS
    No one page brings these back. Open the barrier that a page is under, and those before that.

    /old/2019.html is barrier 1
       To open it, allow /old/2019.html
       Blocked by line 2: Disallow: /old/
       Blocked by line 5: Disallow: /old/2019
       Every route to 1 stranded page crosses it.

    /list/a.html is barrier 2, after /old/2019.html
       To open it, allow /list/a.html
       Blocked by line 4: Disallow: /list/
       Every route to 1 stranded page crosses it.
         /post.html

    """
}

test "there's nothing to drop if every stranded page is an orphan" {
  pages = [
    ("index.html", "<a href='/a.html'><a href='/admin/'>"),
    ("admin/index.html", "<a href='/a.html'>"),
    ("a.html", ""),
    ("thanks.html", ""),
  ]

  rules = "User-agent: *|Disallow: /admin/"
  expect Setup(pages, rules).report(lines_command) == """
    4 pages for Ant: 2 reachable, 1 stranded, 1 blocked

    ORPHANS
    No route leads to these, even through blocked pages. They need a link, and not a new rule.

         /thanks.html

    """
}

test "a group's only rule gives way to a bare Disallow:" {
  pages = [
    ("index.html", "<a href='/archive/'>"),
    ("archive/index.html", "<a href='/post.html'>"),
    ("post.html", ""),
  ]

  rules = "# Crawl rules|User-agent: *|Disallow: /||User-agent: Ant|  disallow:\t/archive/ # slow"
  expect Setup(pages, rules).report(lines_command) == """
    3 pages for Ant: 1 reachable, 1 stranded, 1 blocked

    LINES TO DROP, BEST FIRST
    Each count is for dropping that line alone.

    1. Line 6 brings back 1 page and unblocks 1 page
       disallow: /archive/ # slow
       Leave a bare Disallow: so that the group still has a rule.
         /post.html

    TO BRING BACK EVERY STRANDED PAGE THAT HAS A ROUTE
    Dropping these lines together brings back 1 page and unblocks 1 page.
    Leave a bare Disallow: so that the group still has a rule.

         line 6: disallow: /archive/ # slow

    PAGES TO OPEN, BEST FIRST
    Each count is for opening that page alone. A rule that opens others too may bring back more.

    1. /archive/index.html brings back 1 page
       To open it, allow /archive/
       Blocked by line 6: disallow: /archive/ # slow
       Every route to 1 stranded page crosses it.
         /post.html

    """
}

test "a bare Disallow: is only asked for if the group would have no rule" {
  pages = [("index.html", "<a href=/a.html>"), ("a.html", "<a href=/b.html>"), ("b.html", "")]
  (rest, is_needed) =
    each(("Crawl-delay: 5", true), ("|Allow: /x", true), ("Allow: /x", false), ("Disallow:", false))

  report = Setup(pages, "User-agent: Ant|Disallow: /a|{rest}").report(lines_command)
  expect report.contains("1. Line 2 brings back 1 page and unblocks 1 page\n")
  expect report.contains("\n   Leave a bare Disallow: so that") == is_needed
}

test "the lines that block either end of a redirect are each given once, in file order" {
  pages = [("index.html", "<a href=/a//>"), ("a/index.html", "<a href=/b.html>"), ("b.html", "")]
  rules = "User-agent: *|Disallow: /a|Disallow: /c|\tDisallow:\t/a// # doubled|Disallow: /a/"
  expect Setup(pages, rules).report(lines_command).contains("""
       To open it, allow /a// and /a/
       Blocked by line 2: Disallow: /a
       Blocked by line 4: Disallow: /a// # doubled
       Blocked by line 5: Disallow: /a/
       Every route
    """)
}

test "a line that an earlier Allow overrules doesn't block the address" {
  pages = [
    ("index.html", "<a href='/docs/toc.html'>"),
    ("docs/toc.html", "<a href='/docs/guide.html'>"),
    ("docs/guide.html", ""),
    ("shop.html", ""),
  ]

  rules = "User-agent: *|Disallow: /docs/toc|Allow: /docs/|Disallow: /"
  expect Setup(pages, rules).report(lines_command) == """
    4 pages for Ant: 0 reachable, 1 stranded, 3 blocked

    TO BRING BACK EVERY STRANDED PAGE THAT HAS A ROUTE
    Dropping these lines together brings back 1 page and unblocks 3 pages.

         line 2: Disallow: /docs/toc
         line 4: Disallow: /

    BEHIND SEVERAL BARRIERS
    No one page brings these back. Open the barrier that a page is under, and those before that.

    /index.html is barrier 1
       To open it, allow /
       Blocked by line 4: Disallow: /
       Every route to 1 stranded page crosses it.

    /docs/toc.html is barrier 2, after /index.html
       To open it, allow /docs/toc.html
       Blocked by line 2: Disallow: /docs/toc
       Every route to 1 stranded page crosses it.
         /docs/guide.html

    """
}

test "only the line that blocks the address in use is dropped" {
  pages = [
    ("index.html", "<a href='/a/'>"),
    ("a/index.html", "<a href='?p=2'>"),
    ("a/index.html?p=2", "<a href='/post.html'>"),
    ("post.html", ""),
    ("lost.html", "<a href='/a/index.html'>"),
  ]

  rules = "User-agent: *|Disallow: /a/index.html?p=|Disallow: /a/?p="
  expect Setup(pages, rules).report(lines_command) == """
    5 pages for Ant: 2 reachable, 2 stranded, 1 blocked

    LINES TO DROP, BEST FIRST
    Each count is for dropping that line alone.

    1. Line 3 brings back 1 page and unblocks 1 page
       Disallow: /a/?p=
         /post.html

    TO BRING BACK EVERY STRANDED PAGE THAT HAS A ROUTE
    Dropping these lines together brings back 1 page and unblocks 1 page.

         line 3: Disallow: /a/?p=

    PAGES TO OPEN, BEST FIRST
    Each count is for opening that page alone. A rule that opens others too may bring back more.

    1. /a/index.html?p=2 brings back 1 page
       To open it, allow /a/?p=2
       Blocked by line 3: Disallow: /a/?p=
       Every route to 1 stranded page crosses it.
         /post.html

    ORPHANS
    No route leads to these, even through blocked pages. They need a link, and not a new rule.

         /lost.html

    """
}

test "a wildcard line keeps its warning, and a line may unblock no page" {
  pages = [
    ("index.html", "<a href='/post.html?ref=home'><a href='/feed.html'>"),
    ("post.html", ""),
    ("feed.html", ""),
  ]

  rules = "User-agent: *|Disallow: /*.pdf$|Disallow: /post.html?ref="
  expect Setup(pages, rules).report(lines_command) == """
    3 pages for Ant: 2 reachable, 1 stranded, 0 blocked

    WARNING: The parser reads * and $ as plain characters. Real crawlers read them as wildcards.
         line 2: Disallow: /*.pdf$

    LINES TO DROP, BEST FIRST
    Each count is for dropping that line alone.

    1. Line 3 brings back 1 page and unblocks 0 pages
       Disallow: /post.html?ref=
         /post.html

    TO BRING BACK EVERY STRANDED PAGE THAT HAS A ROUTE
    Dropping these lines together brings back 1 page and unblocks 0 pages.

         line 3: Disallow: /post.html?ref=

    PAGES TO OPEN, BEST FIRST
    Each count is for opening that page alone. A rule that opens others too may bring back more.

    1. /post.html brings back 1 page
       To open it, allow /post.html?ref=home
       Blocked by line 3: Disallow: /post.html?ref=
       Every route to 1 stranded page crosses it.
         /post.html

    """
}

test "--lines adds just what the model does, and each edit that it advises holds" (seed: u64) {
  set_time_limit(120s)
  model = LineModel.generated(seed)
  setup = Setup.of_website(model.website, model.file.lines.join("|"))
  arguments = command_for(model.website)
  expect setup.report("{arguments} --lines") == model.report(setup.report(arguments))
  for dropped in model.advised() {
    edited = setup.with_rules(model.file.without(dropped).join("|"))
    expect edited.report(arguments).lines()[0] == audit.summary(model.after(dropped))
  }
}
