// Which of a page's links count.
import server/scenarios { CommandResult }
import ../main { Setup, list_command }

with scenarios

test "a page with no .html is read, though a long comment comes first" {
  blog = Setup.blog()
    .with_file("site/index.html", "<a href=list.php>")
    .with_file("site/list.php", "<!-- {"licence ".repeat(200)}--><!DOCTYPE html><a href=one.html>")
  expect not blog.report().contains("/one.html")
}

test "markup that's left open ends with the element that it's in" {
  pages = [
    ("index.html", "<iframe><!-- </iframe><a href=/b.html>x</a>"),
    ("b.html", "<svg><title>Logo</svg><a href=/c.html>x</a>"),
    ("c.html", "<noframes><a href=/d.html>x</a><script></noframes><a href=/e.html>x</a>"),
    ("d.html", "<html>"),
    ("e.html", "<noembed><!-- </noembed><svg><style>.a\{}</svg><a href=/f.html>x</a>"),
    ("f.html", "<!-- </iframe></svg><a href=/hidden.html>x</a>"),
    ("hidden.html", "<html>"),
  ]

  expect Setup(pages, "User-agent: *|Disallow: /private/").report() == """
    7 pages for Ant: 6 reachable, 1 stranded, 0 blocked

    ORPHANS
    No route leads to these, even through blocked pages. They need a link, and not a new rule.

         /hidden.html

    """
}

test "a code sample adds no link round a barrier" {
  pages = [
    (
      "index.xhtml",
      """
        <html xmlns="http://www.w3.org/1999/xhtml"><body><a href="/b.html">x</a>
        <a href="/feed/">x</a><a href="/plain.html">x</a><a href="/usual.html">x</a>
        <pre><![CDATA[<p><a href="/p.html">x</a></p>]]></pre></body></html>
        """,
    ),
    (
      "feed/index.html",
      """
        <?xml version="1.0"?><rss>
        <description><![CDATA[<p><a href="/q.html">x</a></p>]]></description></rss>
        """,
    ),
    ("plain.html", "<html><plaintext></plaintext><a href=/r.html>x</a>"),
    ("usual.html", "<html><![CDATA[<p><a href=/s.html>x</a></p>]]>"),
    ("b.html", "<html><a href=/p.html><a href=/q.html><a href=/r.html><a href=/s.html>"),
    ("p.html", "<html>"),
    ("q.html", "<html>"),
    ("r.html", "<html>"),
    ("s.html", "<html>"),
  ]

  expect Setup(pages, "User-agent: *|Disallow: /b.").run(list_command)
    == CommandResult { exit_code: 4, stdout: "/p.html\n/q.html\n/r.html\n" }
}

test "a code sample hides no link after it" {
  pages = [
    ("index.html", "<html><a href=/b.xhtml>x</a><a href=/c.html>x</a>"),
    ("b.xhtml", "<html><p><![CDATA[A <head> needs a <title>.]]></p><a href='/p.html'>x</a></html>"),
    ("c.html", "<svg><text><![CDATA[A <head> needs a <script>.]]></text></svg><a href=/q.html>"),
    ("p.html", "<html>"),
    ("q.html", "<html>"),
  ]

  expect Setup(pages, "User-agent: *|Disallow: /b.").run(list_command)
    == CommandResult { exit_code: 4, stdout: "/p.html\n" }
}

test "a.xhtml.html isn't XML, and <plaintext> hides nothing in an svg or an XML page" {
  pages = [
    (
      "index.html",
      """
        <html><a href="/a.xhtml">x</a><a href="/b.xhtml">x</a>
        <a href="/c.html">x</a><a href="/d.html">x</a>
        """,
    ),
    ("a.xhtml.html", "<html><![CDATA[<p><a href='/p.html'>x</a>]]>"),
    (
      "b.xhtml",
      """
        <html><plaintext><a href="/q.html">x</a></plaintext>
        <![CDATA[<p><a href="/t.html">x</a>]]></html>
        """,
    ),
    (
      "c.html",
      """
        <html><svg><plaintext><a href="/r.html">x</a></svg><script src="x.js"/>
        <a href="/s.html">x</a>
        """,
    ),
    ("d.html", "<html><noframes><base href='/o/'><a href='u.html'>x</a>"),
    ("p.html", "<html>"),
    ("q.html", "<html>"),
    ("r.html", "<html>"),
    ("s.html", "<html>"),
    ("t.html", "<html>"),
    ("u.html", "<html>"),
    ("o/u.html", "<html>"),
  ]

  rules = "User-agent: *|Disallow: /private/"
  expect Setup(pages, rules).run(list_command) == CommandResult { stdout: "/o/u.html\n/t.html\n" }
}

test "an svg's xlink:href is a link, and its open script hides none after it" {
  pages = [
    (
      "index.html",
      """
        <html><svg><a xlink:href="/a.html"><text>x</text></a>
        <a xlink:href="/d.html" href="/c.html"><text>x</text></a></svg>
        <a xlink:href="/e.html">x</a><a href="/b.html">x</a>
        """,
    ),
    ("b.html", "<html><svg><script></svg><a href=/p.html>x</a>"),
    ("a.html", "<html>"),
    ("c.html", "<html>"),
    ("d.html", "<html>"),
    ("e.html", "<html>"),
    ("p.html", "<html>"),
  ]

  expect Setup(pages, "User-agent: *|Disallow: /b.").run(list_command)
    == CommandResult { exit_code: 4, stdout: "/d.html\n/e.html\n/p.html\n" }
}

test "a base in an iframe or a template isn't the page's" {
  pages = [
    (
      "index.html",
      """
        <html><iframe><base href="/o/"></iframe>
        <template><base href="/o/"><a href="c.html">x</a></template><a href="a.html">x</a>
        """,
    ),
    ("a.html", "<html>"),
    ("c.html", "<html>"),
    ("o/a.html", "<html>"),
  ]

  expect Setup(pages, "User-agent: *|Disallow: /b.").run(list_command)
    == CommandResult { stdout: "/o/a.html\n" }
}

test "a page in ISO-2022-JP keeps its links after Japanese text" {
  pages = [
    ("index.html", "<html><a href=/b.html>x</a>"),
    ("b.html", "<html><meta charset='iso-2022-jp'><p>\u{1b}$B<L??\u{1b}(B <a href='/p.html'>x</a>"),
    ("p.html", "<html>"),
  ]

  expect Setup(pages, "User-agent: *|Disallow: /b.").run(list_command)
    == CommandResult { exit_code: 4, stdout: "/p.html\n" }
}
