// The list that --list prints, and its exit code.
import server/scenarios { CommandResult }
import ../main { Setup, command_for, list_command }
import ../websites { Website, files }

with scenarios

test "the list has each kind of stranded page once, and exits with 4" {
  pages = [
    ("index.html", "<a href=/archive/><a href=/tags/baking.html>"),
    (
      "archive/index.html",
      "<a href=/posts/soup.html><a href=/posts/bread.html><a href=/archive/2019.html>",
    ),
    ("archive/2019.html", "<a href=/posts/hello.html>"),
    ("tags/baking.html", "<a href=/posts/bread.html>"),
    ("posts/soup.html", "<a href=/>"),
    ("posts/bread.html", "<a href=/>"),
    ("posts/hello.html", "<a href=/>"),
    ("thanks.html", "<a href=/>"),
  ]

  rules = "User-agent: *|Disallow: /archive/|Disallow: /tags/"
  expect Setup(pages, rules).run(list_command) == CommandResult {
    exit_code: 4,
    stdout: "/posts/bread.html\n/posts/hello.html\n/posts/soup.html\n/thanks.html\n",
  }
}

test "the list has orphans, even those that link to each other" {
  pages = [
    ("index.html", "<a href=/about.html><a href=/admin/>"),
    ("about.html", "<a href=/>"),
    ("admin/index.html", "<a href=/about.html>"),
    ("404.html", "<a href=/><a href=/help.html>"),
    ("help.html", "<a href=/404.html>"),
  ]

  expect Setup(pages, "User-agent: *|Disallow: /admin/").run(list_command)
    == CommandResult { stdout: "/404.html\n/help.html\n" }
}

test "the list is empty if no page is stranded" {
  pages = [
    ("index.html", "<a href=/archive/><a href=/post.html>"),
    ("archive/index.html", "<a href=/post.html>"),
    ("post.html", "<a href=/>"),
  ]

  expect Setup(pages, "User-agent: *|Disallow: /archive/").run(list_command) == CommandResult {}
}

test "the list is in the order of whole names, whatever --full says" {
  pages = [
    ("index.html", "<a href=/x.html><a href=/y.html>"),
    ("x.html", "<a href=/a/b.html><a href=/a.html><a href=/a/>"),
    ("y.html", "<a href=/a/index.html><a href=/a.html><a href=/Z.html>"),
    ("a/b.html", ""),
    ("a.html", ""),
    ("a/index.html", ""),
    ("Z.html", ""),
    ("a-b.html", ""),
  ]

  rules = "User-agent: *|Disallow: /x.html|Disallow: /y.html"
  expect Setup(pages, rules).run("{list_command} --full {each(0, 1, 99)}") == CommandResult {
    exit_code: 4,
    stdout: "/Z.html\n/a-b.html\n/a.html\n/a/b.html\n/a/index.html\n",
  }
}

test "a page's name can't add a line to the list" {
  pages = [("index.html", ""), ("a\nb.html", ""), ("a\tb.html", ""), ("café .html", "")]
  expect Setup(pages, "").run(list_command)
    == CommandResult { stdout: "/a\u{fffd}b.html\n/a\u{fffd}b.html\n/café .html\n" }
}

test "a page behind several barriers gives 4, though there's no suggestion" {
  pages = [
    ("index.html", "<a href=/page/2.html>"),
    ("page/2.html", "<a href=/page/3.html>"),
    ("page/3.html", "<a href=/old.html>"),
    ("old.html", "<a href=/>"),
  ]

  expect Setup(pages, "User-agent: *|Disallow: /page/").run(list_command)
    == CommandResult { exit_code: 4, stdout: "/old.html\n" }
}

test "a page whose only link is blocked gives 4, though no page is blocked" {
  pages = [("index.html", "<a href='/shoes.html?from=home'>"), ("shoes.html", "<a href=/>")]
  expect Setup(pages, "User-agent: *|Disallow: /shoes.html?from").run(list_command)
    == CommandResult { exit_code: 4, stdout: "/shoes.html\n" }
}

test "a list's warnings go to standard error" {
  pages = [("index.html", "<a href=/a.html><a href=/gone>"), ("a.html", ""), ("404.html", "")]
  expect Setup(pages, "User-agent: *|Disallow: /*a.html").run(list_command) == CommandResult {
    stdout: "/404.html\n",
    stderr: """
      WARNING: The parser reads * and $ as plain characters. Real crawlers read them as wildcards.
           line 2: Disallow: /*a.html

      WARNING: A crawler that follows RFC 9309 would give these addresses the opposite answer.
           /a.html is taken as allowed

      WARNING: These addresses aren't in the saved copy, so any routes through them are unknown.
           /gone, linked from /index.html

      """,
  }
}

test "the list and its exit code are the model's, and its count and warnings are the report's" (
  seed: u64,
) {
  set_time_limit(120s)
  website = if each(false, true) { Website.varied(seed) } else { Website.generated(seed) }
  setup = Setup.of_website(website, website.rules())
  full_report = setup.report(command_for(website))
  result = setup.run(command_for(website, "--list"))
  stranded = website.stranded()
  expect result.stdout == stranded.map(file => "{file}\n").join("")
  expect full_report.lines()[0].contains(", {result.stdout.lines().size} stranded,")

  with_route = website.opening(files()).reached()
  expect result.exit_code == if stranded.any(file => with_route.has(file)) { 4 } else { 0 }

  cautions = full_report.split_text("\n\n").filter(paragraph => paragraph.starts_with("WARNING"))
  expect result.stderr.trim() == cautions.join("\n\n").trim()
}
