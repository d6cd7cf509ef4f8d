// A report's warnings, about the rules and then about the saved copy.
import server/scenarios
import ../main { Setup, command }

with scenarios

test "a wildcard is warned of, even though nothing seems stranded" {
  blog = Setup.blog().with_rules("User-agent: *|Disallow: /*ive/$")
  expect blog.report() == """
    4 pages for Ant: 4 reachable, 0 stranded, 0 blocked

    WARNING: The parser reads * and $ as plain characters. Real crawlers read them as wildcards.
         line 2: Disallow: /*ive/$

    WARNING: A crawler that follows RFC 9309 would give these addresses the opposite answer.
         /archive/ is taken as allowed

    """
}

test "an overruled rule and a misspelled one are each warned of, and so is the address in doubt" {
  pages = [
    ("index.html", "<html><a href='/docs/'>x</a>"),
    ("docs/index.html", "<html><a href='guide.html'>x</a><a href='/post.html'>x</a>"),
    ("docs/guide.html", "<html>"),
    ("post.html", "<html>"),
  ]

  rules = "User-agent: *|Disallow: /docs/|Allow: /docs/guide.html|Dissallow: /tmp/"
  expect Setup(pages, rules).report() == """
    4 pages for Ant: 1 reachable, 1 stranded, 2 blocked

    WARNING: The parser obeys an earlier rule in place of these. Real crawlers obey the longest.
         line 3: Allow: /docs/guide.html

    WARNING: The parser ignores these lines. Real crawlers may obey them, even if misspelled.
         line 4: Dissallow: /tmp/

    WARNING: A crawler that follows RFC 9309 would give these addresses the opposite answer.
         /docs/guide.html is taken as blocked

    PAGES TO OPEN, BEST FIRST
    Each count is for opening that page alone. A rule that opens others too may bring back more.

    1. /docs/index.html brings back 1 page
       To open it, allow /docs/
       Every route to 1 stranded page crosses it.
         /post.html

    """
}

test "the warnings are for the crawler that's named" {
  setup = Setup([("index.html", "<html>")], "User-agent: Googlebot|Disallow: /private/")
  expect setup.report("site / --rules robots.txt --crawler Googlebot-Image") == """
    1 page for Googlebot-Image: 1 reachable, 0 stranded, 0 blocked

    WARNING: The parser and real crawlers may disagree on whether these name this crawler.
         line 1: User-agent: Googlebot

    """
}

test "a crawler that the rules name exactly gets no warning" {
  crawler = each("Googlebot", "Ant")
  setup =
    Setup([("index.html", "<html>")], "User-agent: {crawler}|Disallow: /||User-agent: *|Allow: /")
  expect setup.report("site / --rules robots.txt --crawler {crawler}")
    == "1 page for {crawler}: 0 reachable, 0 stranded, 1 blocked\n"
}

test "each doubt about the copy has its own warning" {
  unsaved = List.filled_by(12, at => "<a href='/x{at + 1}'>x</a>").join("")
  home = "<html><a href='https://example.com/a.html'>x</a><a href='index.html%3Fp=2.html'>x</a>"
    + "<a href='/logo.png'>x</a>{unsaved}"
  pages = [
    ("index.html", home[..]),
    ("index.html?p=2.html", "<html>"),
    ("a.html", "<html>"),
    ("logo.png", "PNG"),
  ]

  rules = "User-agent: *|Disallow: /private/"
  expect Setup(pages, rules).report() == """
    3 pages for Ant: 2 reachable, 1 stranded, 0 blocked

    WARNING: Links to these hosts weren't followed. If one is this site, name it with --host.
         example.com, which has a link that would lead to /a.html

    WARNING: These addresses aren't in the saved copy, so any routes through them are unknown.
         /x1, linked from /index.html
         /x2, linked from /index.html
         /x3, linked from /index.html
         /x4, linked from /index.html
         /x5, linked from /index.html
         /x6, linked from /index.html
         /x7, linked from /index.html
         /x8, linked from /index.html
         /x9, linked from /index.html
         /x10, linked from /index.html
         and 2 more

    WARNING: These links look rewritten by wget -k, so rules may miss them. Save the site without it.
         /index.html%3Fp=2.html

    ORPHANS
    No route leads to these, even through blocked pages. They need a link, and not a new rule.

         /a.html

    """
}

test "a host that may be the site's own is pointed out, and followed once it's named" {
  blog = Setup.blog()
    .with_file("site/index.html", "<a href=https://a.example/one.html><a href=https://b.example/>")
  expect blog.report()
    .contains("--host.\n     a.example, which has a link that would lead to /one.html\n\n")

  named = blog.report("{command} --host A.example")
  expect named.contains("2 reachable") and not named.contains("WARNING")
}

test "a host is pointed out though its links are all like /?p=1" {
  blog = Setup.blog()
    .with_file("site/index.html", "<a href=https://a.example/?p=1>")
    .with_file("site/index.html?p=1", "<html>")
  expect blog.report()
    .contains("     a.example, which has a link that would lead to /index.html?p=1\n")
}

test "links to pages that weren't saved are pointed out, up to ten" {
  blog = Setup.blog()
    .with_file("site/a.png", "")
    .with_file("site/one.html", List.filled_by(12, at => "<a href=a.png><a href=x{at}>").join(""))
  expect blog.report().contains("     /x9, linked from /one.html\n     and 2 more\n")
}

test "a copy whose links wget has converted is warned of" {
  blog = Setup.blog()
    .with_rules("User-agent: *|Disallow: /?p=")
    .with_file("site/index.html", "<a href=index.html%3Fp=2.html>")
    .with_file("site/index.html?p=2.html", "<a href=one.html>")
  expect blog.report().contains("Save the site without it.\n     /index.html%3Fp=2.html\n")
}
