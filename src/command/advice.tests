// The pages that a report says to open, and the barriers that it names.
import server/scenarios { CommandResult }
import ../audit { audit }
import ../main { Setup, command_for }
import ../site { Site }
import ../sketches { RandomSite, model_stranded }
import ../websites { Website }

with scenarios

test "a blocked archive hides its articles" {
  blog = Setup.blog()
  expect blog.run() == CommandResult {
    stdout: """
      4 pages for Ant: 1 reachable, 2 stranded, 1 blocked

      PAGES TO OPEN, BEST FIRST
      Each count is for opening that page alone. A rule that opens others too may bring back more.

      1. /archive/index.html brings back 2 pages
         To open it, allow /archive/
         Every route to 2 stranded pages crosses it.
           /one.html
           /two.html

      """,
  }
}

test "suggestions that tie are in the order of their names, across folders" {
  blog = Setup.blog()
    .with_rules("User-agent: Ant|Disallow: /archive")
    .with_file("site/index.html", "<a href=archive/> <a href=archive.html>")
    .with_file("site/archive.html", "<a href=one.html> <a href=two.html>")
  expect blog.report().lines().filter(line => line.contains(" brings back "))
    == ["1. /archive.html brings back 2 pages", "2. /archive/index.html brings back 2 pages"]
}

test "a refresh to a blocked redirect needs both ends allowed" {
  pages = [
    ("index.html", "<html><a href='/old'>x</a>"),
    ("old.html", "<meta http-equiv=refresh content='0; url=/archive'>"),
    ("archive/index.html", "<html><a href='../post.html'>x</a>"),
    ("post.html", "<html>"),
  ]

  rules = "User-agent: *|Disallow: /archive"
  expect Setup(pages, rules).report() == """
    4 pages for Ant: 2 reachable, 1 stranded, 1 blocked

    PAGES TO OPEN, BEST FIRST
    Each count is for opening that page alone. A rule that opens others too may bring back more.

    1. /archive/index.html brings back 1 page
       To open it, allow /archive and /archive/
       Every route to 1 stranded page crosses it.
         /post.html

    """
}

test "an address that only an orphan uses lends no links to the others" {
  pages = [
    ("index.html", "<a href='/a/'>"),
    ("a/index.html", "<a href='?p=2'>"),
    ("a/index.html?p=2", "<html><a href='/post.html'>"),
    ("post.html", ""),
    ("old.html", "<a href='/a/index.html'>"),
  ]

  rules = "User-agent: *|Disallow: /a/?p="
  expect Setup(pages, rules).report() == """
    5 pages for Ant: 2 reachable, 3 stranded, 0 blocked

    PAGES TO OPEN, BEST FIRST
    Each count is for opening that page alone. A rule that opens others too may bring back more.

    1. /a/index.html?p=2 brings back 2 pages
       To open it, allow /a/?p=2
       Every route to 2 stranded pages crosses it.
         /a/index.html?p=2
         /post.html

    ORPHANS
    No route leads to these, even through blocked pages. They need a link, and not a new rule.

         /old.html

    """
}

test "a promise has only the links of the address that's given" {
  pages = [
    ("index.html", "<a href='/a/'>"),
    ("a/index.html", "<a href='?p=2'><a href='/new.html'>"),
    ("a/index.html?p=2", "<html><a href='/post.html'>"),
    ("post.html", ""),
    ("new.html", ""),
    ("old.html", "<a href='/a/index.html'>"),
  ]

  rules = "User-agent: *|Allow: /a/index.html?p=|Disallow: /a/"
  expect Setup(pages, rules).report() == """
    6 pages for Ant: 1 reachable, 4 stranded, 1 blocked

    PAGES TO OPEN, BEST FIRST
    Each count is for opening that page alone. A rule that opens others too may bring back more.

    1. /a/index.html brings back 1 page
       To open it, allow /a/
       Every route to 3 stranded pages crosses it.
         /new.html

    BEHIND SEVERAL BARRIERS
    No one page brings these back. Open the barrier that a page is under, and those before that.

    /a/index.html is barrier 1
       To open it, allow /a/
       Every route to 3 stranded pages crosses it.

    /a/index.html?p=2 is barrier 2, after /a/index.html
       To open it, allow /a/?p=2
       Every route to 2 stranded pages crosses it.
         /a/index.html?p=2
         /post.html

    ORPHANS
    No route leads to these, even through blocked pages. They need a link, and not a new rule.

         /old.html

    """
}

test "a reachable page is suggested if another of its addresses brings pages back" {
  pages = [
    ("index.html", "<a href='/a/'><a href='/a/index.html'>"),
    ("a/index.html", "<a href='?p=2'>"),
    ("a/index.html?p=2", "<html><a href='/post.html'>"),
    ("post.html", ""),
  ]

  rules = "User-agent: *|Disallow: /a/?p=|Allow: /a/index.html?p=|Disallow: /a/index.html"
  expect Setup(pages, rules).report() == """
    4 pages for Ant: 2 reachable, 2 stranded, 0 blocked

    PAGES TO OPEN, BEST FIRST
    Each count is for opening that page alone. A rule that opens others too may bring back more.

    1. /a/index.html brings back 2 pages
       To open it, allow /a/index.html
       It isn't the only way in to any stranded page.
         /a/index.html?p=2 (has another way in)
         /post.html (has another way in)

    2. /a/index.html?p=2 brings back 2 pages
       To open it, allow /a/?p=2
       It isn't the only way in to any stranded page.
         /a/index.html?p=2 (has another way in)
         /post.html (has another way in)

    """
}

test "a page's addresses that bring back different pages are each suggested" {
  pages = [
    ("index.html", "<a href='/a/'><a href='/a/index.html'><a href='/b.html'>"),
    ("a/index.html", "<a href='?p=2'><a href='?p=3'>"),
    ("a/index.html?p=2", "<html>"),
    ("a/index.html?p=3", "<html><a href='/post.html'>"),
    ("b.html", "<a href='/a/?p=2'><a href='/a/index.html?p=3'>"),
    ("post.html", ""),
  ]

  rules = "User-agent: *|Allow: /a/?p=2|Allow: /a/index.html?p=3|Disallow: /a/|Disallow: /b.html"
  expect Setup(pages, rules).report() == """
    6 pages for Ant: 1 reachable, 3 stranded, 2 blocked

    PAGES TO OPEN, BEST FIRST
    Each count is for opening that page alone. A rule that opens others too may bring back more.

    1. /b.html brings back 3 pages
       To open it, allow /b.html
       It isn't the only way in to any stranded page.
         /a/index.html?p=2 (has another way in)
         /a/index.html?p=3 (has another way in)
         /post.html (has another way in)

    2. /a/index.html brings back 2 pages
       To open it, allow /a/index.html
       It isn't the only way in to any stranded page.
         /a/index.html?p=3 (has another way in)
         /post.html (has another way in)

    3. /a/index.html brings back 1 page
       To open it, allow /a/
       It isn't the only way in to any stranded page.
         /a/index.html?p=2 (has another way in)

    """
}

test "a page that's a barrier at two addresses is listed at each" {
  pages = [
    ("index.html", "<html><a href='/a'>x</a><a href='/a.html'>x</a>"),
    ("a.html", "<html><a href='?p=2'>x</a><a href='?p=3'>x</a>"),
    ("a.html?p=2", "<html><a href='/x1.html'>x</a>"),
    ("a.html?p=3", "<html><a href='/x2.html'>x</a>"),
    ("x1.html", "<html><a href='/b.html'>x</a>"),
    ("x2.html", "<html><a href='/c.html'>x</a>"),
    ("b.html", "<html>"),
    ("c.html", "<html>"),
  ]

  rules = "User-agent: *|Allow: /a?p=2|Allow: /a.html?p=3|Disallow: /a|Disallow: /x"
  expect Setup(pages, rules).report() == """
    8 pages for Ant: 1 reachable, 4 stranded, 3 blocked

    PAGES TO OPEN, BEST FIRST
    Each count is for opening that page alone. A rule that opens others too may bring back more.

    1. /a.html brings back 1 page
       To open it, allow /a
       Every route to 4 stranded pages crosses it.
         /a.html?p=2

    2. /a.html brings back 1 page
       To open it, allow /a.html
       Every route to 4 stranded pages crosses it.
         /a.html?p=3

    BEHIND SEVERAL BARRIERS
    No one page brings these back. Open the barrier that a page is under, and those before that.

    /a.html is barrier 1
       To open it, allow /a
       Every route to 4 stranded pages crosses it.

    /a.html is barrier 1
       To open it, allow /a.html
       Every route to 4 stranded pages crosses it.

    /x1.html is barrier 2, after /a.html at /a
       To open it, allow /x1.html
       Every route to 1 stranded page crosses it.
         /b.html

    /x2.html is barrier 2, after /a.html at /a.html
       To open it, allow /x2.html
       Every route to 1 stranded page crosses it.
         /c.html

    """
}

// Pages are /p0.html and so on, and a link that's blocked though its page isn't has a query.
fn setup_of(site: Site, extra_rules: Str) -> Setup {
  var setup = Setup([("notes.txt", "")], ""), rules = "User-agent: *|{extra_rules}"
  for number, page in site.pages {
    rules.add("Disallow: /p{number}.html{if page.is_allowed { "?x" } else { "" }}|")
    links =
      page.links.map(link => "<a href=p{link.to}.html{if link.is_allowed { "" } else { "?x" }}>")
    setup = setup.with_file("site/p{number}.html", links.join(""))
  }

  setup.with_rules(rules)
}

// The numbers of the pages that some of a report lists.
fn listed(text: Str) -> List<Int> {
  numbers = text.lines().filter_map(line => line.strip_prefix("     /p")?.cut('.').0.to_int())
  Set.of(numbers).keys().sorted()
}

test "taking any advice in a report brings back just what it promised" (random: RandomSite) {
  set_time_limit(120s)
  site = random.build()
  starts = random.starts.map(page => "p{page}.html").join(" ")
  arguments = "site {starts} --rules robots.txt --crawler Ant"
  first = setup_of(site, "").report(arguments)
  stranded = listed(first)
  expect stranded == model_stranded(site)

  for paragraph in first.split_text("\n\n") {
    if not paragraph.contains(" brings back ") { continue }
    advice = paragraph.lines()[1].trim_prefix("   To open it, allow ")
    still_stranded = listed(setup_of(site, "Allow: {advice}|").report(arguments))
    expect stranded.filter(page => not still_stranded.has(page)) == listed(paragraph)
  }
}

test "the advice holds with folders and redirects, and behind several barriers" (seed: u64) {
  set_time_limit(120s)
  website = if each(false, true) { Website.varied(seed) } else { Website.generated(seed) }
  audit(website, changed => Setup.of_website(changed, changed.rules()).report(command_for(changed)))
}
