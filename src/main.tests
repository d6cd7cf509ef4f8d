// These tests run the real main and the real Python on a simulated machine.
import server/scenarios { CommandResult, run_command, write_file }
import ./rule_files { split }
import ./websites { Website, files }

pub const command = "site / --rules robots.txt --crawler Ant"
pub const lines_command = "site / --rules robots.txt --crawler Ant --lines"
pub const list_command = "site / --rules robots.txt --crawler Ant --list"

// The files that a run finds on its machine, by their paths.
pub type Setup { files: Map<Text, List<u8>> }

// Each page is its name in the folder site, and its markup. The rules' lines are separated by |.
pub fn Setup.new(pages: [(Str, Str)], rules: Str) -> Setup {
  files = Map.of(pages, ((name, markup)) => ("site/{name}", copy markup.bytes))
  Setup { files }.with_rules(rules)
}

// A blocked archive has the only links to two posts.
pub fn Setup.blog() -> Setup {
  pages = [
    ("index.html", "<a href=archive/>Archive</a>"),
    ("archive/index.html", "<a href=../one.html>1</a> <a href=/two.html>2</a>"),
    ("one.html", ""),
    ("two.html", ""),
  ]

  Setup(pages, "User-agent: Ant|Disallow: /archive/|")
}

pub fn Setup.of_website(website: Website, rules: Str) -> Setup {
  var setup = Setup([("b/d/notes.txt", ""), ("a/a.png", "")], rules)
  for file in files() {
    links = website.references(file).map(reference => "<a href='{reference}'>")
    setup = setup.with_file("site{file}", "<html>{links.join("")}")
  }

  setup
}

pub fn command_for(website: Website, options: Str = "--full 99") -> Text {
  "site {website.starts.map(url => url.text).join(" ")} --rules robots.txt --crawler Ant {options}"
}

pub fn Setup.with_file(take self, path: Str, contents: [u8]) -> Setup {
  @files[path] = copy contents
  self
}

pub fn Setup.with_rules(take self, rules: Str) -> Setup {
  @with_file("robots.txt", split(rules).join("\n"))
}

// Each run has a new machine.
pub fn Setup.run(self, arguments: Str = command) -> CommandResult {
  var result = CommandResult {}
  scenarios.run(main, autostart: false, () => {
    for path, contents in @files { write_file(path, contents) }
    result = run_command(arguments)
  })

  result
}

// What's printed by a run that has to exit with 0.
pub fn Setup.report(self, arguments: Str = command) -> Text {
  result = @run(arguments)
  expect result.exit_code == 0
  result.stdout
}

pub fn Setup.expect_failure(self, arguments: Str, exit_code: Int, message: Str) {
  result = @run(arguments)
  expect result.exit_code == exit_code and result.stdout == "" and result.stderr.contains(message)
}

test "a wildcard is warned of, even though nothing seems stranded" with scenarios {
  blog = Setup.blog().with_rules("User-agent: *|Disallow: /*ive/$")
  expect blog.report() == """
    4 pages for Ant: 4 reachable, 0 stranded, 0 blocked

    WARNING: The parser reads * and $ as plain characters. Real crawlers read them as wildcards.
         line 2: Disallow: /*ive/$

    WARNING: A crawler that follows RFC 9309 would give these addresses the opposite answer.
         /archive/ is taken as allowed

    """
}

test "a host that may be the site's own is pointed out, and followed once it's named"
    with scenarios {
  blog = Setup.blog()
    .with_file("site/index.html", "<a href=https://a.example/one.html><a href=https://b.example/>")
  expect blog.report()
    .contains("--host.\n     a.example, which has a link that would lead to /one.html\n\n")

  named = blog.report("{command} --host A.example")
  expect named.contains("2 reachable") and not named.contains("WARNING")
}

test "links to pages that weren't saved are pointed out, up to ten" with scenarios {
  blog = Setup.blog()
    .with_file("site/a.png", "")
    .with_file("site/one.html", List.filled_by(12, at => "<a href=a.png><a href=x{at}>").join(""))
  expect blog.report().contains("     /x9, linked from /one.html\n     and 2 more\n")
}

test "a page with no .html is read, though a long comment comes first" with scenarios {
  blog = Setup.blog()
    .with_file("site/index.html", "<a href=list.php>")
    .with_file("site/list.php", "<!-- {"licence ".repeat(200)}--><!DOCTYPE html><a href=one.html>")
  expect not blog.report().contains("/one.html")
}

test "a host is pointed out though its links are all like /?p=1" with scenarios {
  blog = Setup.blog()
    .with_file("site/index.html", "<a href=https://a.example/?p=1>")
    .with_file("site/index.html?p=1", "<html>")
  expect blog.report()
    .contains("     a.example, which has a link that would lead to /index.html?p=1\n")
}

test "a copy whose links wget has converted is warned of" with scenarios {
  blog = Setup.blog()
    .with_rules("User-agent: *|Disallow: /?p=")
    .with_file("site/index.html", "<a href=index.html%3Fp=2.html>")
    .with_file("site/index.html?p=2.html", "<a href=one.html>")
  expect blog.report().contains("Save the site without it.\n     /index.html%3Fp=2.html\n")
}

test "markup that's left open ends with the element that it's in" with scenarios {
  pages = [
    ("index.html", "<iframe><!-- </iframe><a href=/b.html>x</a>"),
    ("b.html", "<svg><title>Logo</svg><a href=/c.html>x</a>"),
    ("c.html", "<noframes><a href=/d.html>x</a><script></noframes><a href=/e.html>x</a>"),
    ("d.html", "<html>"),
    ("e.html", "<noembed><!-- </noembed><svg><style>.a\{}</svg><a href=/f.html>x</a>"),
    ("f.html", "<!-- </iframe></svg><a href=/hidden.html>x</a>"),
    ("hidden.html", "<html>"),
  ]

  expect Setup(pages, "User-agent: *|Disallow: /private/").report() == """
    7 pages for Ant: 6 reachable, 1 stranded, 0 blocked

    ORPHANS
    No route leads to these, even through blocked pages. They need a link, and not a new rule.

         /hidden.html

    """
}

test "every start's host and every --host is the site's own" with scenarios {
  links = ["a", "b", "c", "d"].map(name => "<a href=https://{name}.example/{name}.html>").join("")
  pages = [
    ("index.html", links[..]),
    ("a.html", ""),
    ("b.html", ""),
    ("c.html", ""),
    ("d.html", ""),
  ]
  arguments = "site https://a.example/ https://b.example/ --rules robots.txt --crawler Ant"
  expect Setup(pages, "User-agent: *|Disallow: /private/")
      .report("{arguments} --host c.example --host d.example")
    == "5 pages for Ant: 5 reachable, 0 stranded, 0 blocked\n"
}

test "the warnings are for the crawler that's named" with scenarios {
  setup = Setup([("index.html", "<html>")], "User-agent: Googlebot|Disallow: /private/")
  expect setup.report("site / --rules robots.txt --crawler Googlebot-Image") == """
    1 page for Googlebot-Image: 1 reachable, 0 stranded, 0 blocked

    WARNING: The parser and real crawlers may disagree on whether these name this crawler.
         line 1: User-agent: Googlebot

    """
}

test "a crawler that the rules name exactly gets no warning" with scenarios {
  crawler = each("Googlebot", "Ant")
  setup =
    Setup([("index.html", "<html>")], "User-agent: {crawler}|Disallow: /||User-agent: *|Allow: /")
  expect setup.report("site / --rules robots.txt --crawler {crawler}")
    == "1 page for {crawler}: 0 reachable, 0 stranded, 1 blocked\n"
}

test "a folder's address finds each kind of index" with scenarios {
  index = "shop/index.{each("html", "htm", "xhtml", "shtml", "php")}"
  pages = [
    ("index.html", "<a href=/shop/>"),
    (index[..], "<html><a href=/hat.html>"),
    ("hat.html", ""),
  ]

  expect Setup(pages, "User-agent: *|Disallow: /private/").report()
    == "3 pages for Ant: 3 reachable, 0 stranded, 0 blocked\n"
}

test "a code sample adds no link round a barrier" with scenarios {
  pages = [
    (
      "index.xhtml",
      """
        <html xmlns="http://www.w3.org/1999/xhtml"><body><a href="/b.html">x</a>
        <a href="/feed/">x</a><a href="/plain.html">x</a><a href="/usual.html">x</a>
        <pre><![CDATA[<p><a href="/p.html">x</a></p>]]></pre></body></html>
        """,
    ),
    (
      "feed/index.html",
      """
        <?xml version="1.0"?><rss>
        <description><![CDATA[<p><a href="/q.html">x</a></p>]]></description></rss>
        """,
    ),
    ("plain.html", "<html><plaintext></plaintext><a href=/r.html>x</a>"),
    ("usual.html", "<html><![CDATA[<p><a href=/s.html>x</a></p>]]>"),
    ("b.html", "<html><a href=/p.html><a href=/q.html><a href=/r.html><a href=/s.html>"),
    ("p.html", "<html>"),
    ("q.html", "<html>"),
    ("r.html", "<html>"),
    ("s.html", "<html>"),
  ]

  expect Setup(pages, "User-agent: *|Disallow: /b.").run(list_command)
    == CommandResult { exit_code: 4, stdout: "/p.html\n/q.html\n/r.html\n" }
}

test "a code sample hides no link after it" with scenarios {
  pages = [
    ("index.html", "<html><a href=/b.xhtml>x</a><a href=/c.html>x</a>"),
    ("b.xhtml", "<html><p><![CDATA[A <head> needs a <title>.]]></p><a href='/p.html'>x</a></html>"),
    ("c.html", "<svg><text><![CDATA[A <head> needs a <script>.]]></text></svg><a href=/q.html>"),
    ("p.html", "<html>"),
    ("q.html", "<html>"),
  ]

  expect Setup(pages, "User-agent: *|Disallow: /b.").run(list_command)
    == CommandResult { exit_code: 4, stdout: "/p.html\n" }
}

test "an svg's xlink:href is a link, and its open script hides none after it" with scenarios {
  pages = [
    (
      "index.html",
      """
        <html><svg><a xlink:href="/a.html"><text>x</text></a>
        <a xlink:href="/d.html" href="/c.html"><text>x</text></a></svg>
        <a xlink:href="/e.html">x</a><a href="/b.html">x</a>
        """,
    ),
    ("b.html", "<html><svg><script></svg><a href=/p.html>x</a>"),
    ("a.html", "<html>"),
    ("c.html", "<html>"),
    ("d.html", "<html>"),
    ("e.html", "<html>"),
    ("p.html", "<html>"),
  ]

  expect Setup(pages, "User-agent: *|Disallow: /b.").run(list_command)
    == CommandResult { exit_code: 4, stdout: "/d.html\n/e.html\n/p.html\n" }
}

test "a base in an iframe or a template isn't the page's" with scenarios {
  pages = [
    (
      "index.html",
      """
        <html><iframe><base href="/o/"></iframe>
        <template><base href="/o/"><a href="c.html">x</a></template><a href="a.html">x</a>
        """,
    ),
    ("a.html", "<html>"),
    ("c.html", "<html>"),
    ("o/a.html", "<html>"),
  ]

  expect Setup(pages, "User-agent: *|Disallow: /b.").run(list_command)
    == CommandResult { stdout: "/o/a.html\n" }
}

test "a page in ISO-2022-JP keeps its links after Japanese text" with scenarios {
  pages = [
    ("index.html", "<html><a href=/b.html>x</a>"),
    ("b.html", "<html><meta charset='iso-2022-jp'><p>\u{1b}$B<L??\u{1b}(B <a href='/p.html'>x</a>"),
    ("p.html", "<html>"),
  ]

  expect Setup(pages, "User-agent: *|Disallow: /b.").run(list_command)
    == CommandResult { exit_code: 4, stdout: "/p.html\n" }
}

test "a query's own file comes before a plain page, though it takes a redirect" with scenarios {
  pages = [
    ("index.html", "<a href=/blog><a href='/blog?page=2'><a href=/news><a href='/news?page=2'>"),
    ("blog/index.html?page=2", "<html><a href=/p.html>x</a>"),
    ("news/index.html?page=2.html", "<html><a href=/q.html>x</a>"),
    ("blog.html", "<html>"),
    ("news.html", "<html>"),
    ("p.html", "<html>"),
    ("q.html", "<html>"),
  ]

  expect Setup(pages, "User-agent: *|Disallow: /news/").run(list_command)
    == CommandResult { exit_code: 4, stdout: "/q.html\n" }
}

test "a long query finds the file whose name wget has cut" with scenarios {
  long = "?l={"a".repeat(260)}"
  cut = long[..235]
  links = "<a href=/s><a href='/s{long}'><a href=/shop/t><a href='/shop/t{long}'>"
  (first, second) = ("s{cut}", "shop/t{cut}.html")
  pages = [
    ("index.html", links[..]),
    (first[..], "<html><a href=/p.html>x</a>"),
    (second[..], "<html><a href=/q.html>x</a>"),
    ("s.html", "<html>"),
    ("shop/t.html", "<html>"),
    ("p.html", "<html>"),
    ("q.html", "<html>"),
  ]

  expect Setup(pages, "User-agent: *|Disallow: /shop/").run(list_command)
    == CommandResult { exit_code: 4, stdout: "/q.html\n" }
}

test "a query is sent in its page's encoding, and finds its file under either name" with scenarios {
  home = concat(["<meta charset=iso-8859-1><a href=s.php><a href='s.php?q=", [0xe9], "'>"])
  saved_as: List<u8> = each([0xe9], [0xc3, 0xa9])
  setup = Setup([("s.php", "<html>"), ("post.html", "")], "User-agent: *|Disallow: /s.php?q=%C3%A9")
    .with_file("site/index.html", home)
    .with_file("site/s.php?q={system.decode_file_name(saved_as)}", "<html><a href=post.html>")
  expect setup.run(list_command) == CommandResult {}

  blocked = setup.with_rules("User-agent: *|Disallow: /s.php?q=%E9").run(list_command)
  expect blocked.exit_code == 4 and blocked.stdout.contains("/post.html\n")
}

test "an overruled rule and a misspelled one are each warned of, and so is the address in doubt"
    with scenarios {
  pages = [
    ("index.html", "<html><a href='/docs/'>x</a>"),
    ("docs/index.html", "<html><a href='guide.html'>x</a><a href='/post.html'>x</a>"),
    ("docs/guide.html", "<html>"),
    ("post.html", "<html>"),
  ]

  rules = "User-agent: *|Disallow: /docs/|Allow: /docs/guide.html|Dissallow: /tmp/"
  expect Setup(pages, rules).report() == """
    4 pages for Ant: 1 reachable, 1 stranded, 2 blocked

    WARNING: The parser obeys an earlier rule in place of these. Real crawlers obey the longest.
         line 3: Allow: /docs/guide.html

    WARNING: The parser ignores these lines. Real crawlers may obey them, even if misspelled.
         line 4: Dissallow: /tmp/

    WARNING: A crawler that follows RFC 9309 would give these addresses the opposite answer.
         /docs/guide.html is taken as blocked

    PAGES TO OPEN, BEST FIRST
    Each count is for opening that page alone. A rule that opens others too may bring back more.

    1. /docs/index.html brings back 1 page
       To open it, allow /docs/
       Every route to 1 stranded page crosses it.
         /post.html

    """
}

test "each doubt about the copy has its own warning" with scenarios {
  unsaved = List.filled_by(12, at => "<a href='/x{at + 1}'>x</a>").join("")
  home = "<html><a href='https://example.com/a.html'>x</a><a href='index.html%3Fp=2.html'>x</a>"
    + "<a href='/logo.png'>x</a>{unsaved}"
  pages = [
    ("index.html", home[..]),
    ("index.html?p=2.html", "<html>"),
    ("a.html", "<html>"),
    ("logo.png", "PNG"),
  ]

  rules = "User-agent: *|Disallow: /private/"
  expect Setup(pages, rules).report() == """
    3 pages for Ant: 2 reachable, 1 stranded, 0 blocked

    WARNING: Links to these hosts weren't followed. If one is this site, name it with --host.
         example.com, which has a link that would lead to /a.html

    WARNING: These addresses aren't in the saved copy, so any routes through them are unknown.
         /x1, linked from /index.html
         /x2, linked from /index.html
         /x3, linked from /index.html
         /x4, linked from /index.html
         /x5, linked from /index.html
         /x6, linked from /index.html
         /x7, linked from /index.html
         /x8, linked from /index.html
         /x9, linked from /index.html
         /x10, linked from /index.html
         and 2 more

    WARNING: These links look rewritten by wget -k, so rules may miss them. Save the site without it.
         /index.html%3Fp=2.html

    ORPHANS
    No route leads to these, even through blocked pages. They need a link, and not a new rule.

         /a.html

    """
}

test "a.xhtml.html isn't XML, and <plaintext> hides nothing in an svg or an XML page"
    with scenarios {
  pages = [
    (
      "index.html",
      """
        <html><a href="/a.xhtml">x</a><a href="/b.xhtml">x</a>
        <a href="/c.html">x</a><a href="/d.html">x</a>
        """,
    ),
    ("a.xhtml.html", "<html><![CDATA[<p><a href='/p.html'>x</a>]]>"),
    (
      "b.xhtml",
      """
        <html><plaintext><a href="/q.html">x</a></plaintext>
        <![CDATA[<p><a href="/t.html">x</a>]]></html>
        """,
    ),
    (
      "c.html",
      """
        <html><svg><plaintext><a href="/r.html">x</a></svg><script src="x.js"/>
        <a href="/s.html">x</a>
        """,
    ),
    ("d.html", "<html><noframes><base href='/o/'><a href='u.html'>x</a>"),
    ("p.html", "<html>"),
    ("q.html", "<html>"),
    ("r.html", "<html>"),
    ("s.html", "<html>"),
    ("t.html", "<html>"),
    ("u.html", "<html>"),
    ("o/u.html", "<html>"),
  ]

  rules = "User-agent: *|Disallow: /private/"
  expect Setup(pages, rules).run(list_command) == CommandResult { stdout: "/o/u.html\n/t.html\n" }
}

test "the rules apply to a query as it's sent, and a file beside a folder comes before its index"
    with scenarios {
  pages = [
    (
      "index.html",
      """
        <html><meta charset="iso-8859-1"><a href="/s.php">x</a>
        <a href="/s.php?q=&eacute;">x</a><a href="/a?p=2">x</a>
        """,
    ),
    ("s.php", "<html>"),
    ("s.php?q=é", "<html><a href='/post.html'>x</a>"),
    ("post.html", "<html>"),
    ("a.html?p=2", "<html>"),
    ("a/index.html?p=2", "<html>"),
  ]

  rules = "User-agent: *|Disallow: /s.php?q=%E9"
  result = Setup(pages, rules).run(list_command)
  expect result.exit_code == 4 and result.stdout == "/a/index.html?p=2\n/post.html\n/s.php?q=é\n"
  expect result.stderr.contains("WARNING")
}
