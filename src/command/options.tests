// The command line, and the input that stops a run.
import server/scenarios
import ../main { Setup, command, lines_command, list_command }

with scenarios

test "the crawler and every start count" {
  blog = Setup.blog()
  expect blog.report("site / --rules robots.txt --crawler Bee")
    == "4 pages for Bee: 4 reachable, 0 stranded, 0 blocked\n"
  expect blog.report("site index.html one.html /two --rules robots.txt --crawler Ant")
    == "4 pages for Ant: 3 reachable, 0 stranded, 1 blocked\n"
}

test "the help explains --lines" {
  blog = Setup.blog()
  expect blog.report("--help")
    .lines()
    .any(line => line.contains("--lines") and line.contains("lines to drop"))
}

test "the help explains --list and its exit code" {
  blog = Setup.blog()
  expect blog.report("--help")
    .lines()
    .any(line => line.contains("--list") and line.contains("4 if any isn't an orphan"))
}

test "a second crawler or rules file is refused" {
  blog = Setup.blog().with_file("old.txt", "User-agent: *\nDisallow:\n")
  blog.expect_failure("{list_command} --crawler Bingbot", 2, "--crawler")
  blog.expect_failure("{command} --rules=old.txt", 2, "--rules")
}

table Given     | words: Str              | option: Str {
  rules         | "--rules robots.txt"    | "--rules"
  rules_joined  | "--rules=robots.txt"    | "--rules"
  other_rules   | "--rules site/one.html" | "--rules"
  crawler       | "--crawler Ant"         | "--crawler"
  other_crawler | "--crawler=Bee"         | "--crawler"
  host          | "--host a.example"      | "--host"
  full          | "--full 3"              | "--full"
  list          | "--list"                | "--list"
}

test "a run goes ahead just when it names one crawler and one rules file" (
  before: [Given?; 3],
  after: [Given?; 2],
) {
  given =
    before.filter_map(item => item) + [Given.rules, Given.crawler] + after.filter_map(item => item)
  repeated = ["--rules", "--crawler"].filter(name => given.count(item => item.option == name) > 1)
  blog = Setup.blog()
  result = blog.run("site / {given.map(item => item.words).join(" ")}")
  if repeated.is_empty() {
    expect result.stdout.contains("/one.html") and result.stderr == ""
  } else {
    expect result.exit_code == 2 and result.stdout == ""
    expect repeated.any(name => result.stderr.contains(name))
  }
}

test "any other option may be repeated, and the last --full counts" {
  blog = Setup.blog()
    .with_rules("User-agent: Ant|Disallow: /archive")
    .with_file("site/index.html", "<a href=archive/> <a href=archive.html>")
    .with_file("site/archive.html", "<a href=one.html>")
  expect blog.report("{command} --full 9 --full=0").contains("listed above")
  expect not blog.report("{command} --full 0 --full=9").contains("listed above")
  expect blog.run("{list_command} --list") == blog.run(list_command)
  expect blog.run("{lines_command} --lines") == blog.run(lines_command)
}

test "with the last --full at 0, no suggestion repeats a page" {
  pages = [
    ("index.html", "<html><a href='/x.html'>x</a><a href='/y.html'>x</a>"),
    ("x.html", "<html><a href='/a.html'>x</a><a href='/b.html'>x</a>"),
    ("y.html", "<html><a href='/b.html'>x</a>"),
    ("a.html", "<html>"),
    ("b.html", "<html>"),
  ]

  rules = "User-agent: *|Disallow: /x|Disallow: /y"
  expect Setup(pages, rules).report("{command} --full 9 --full 0") == """
    5 pages for Ant: 1 reachable, 2 stranded, 2 blocked

    PAGES TO OPEN, BEST FIRST
    Each count is for opening that page alone. A rule that opens others too may bring back more.

    1. /x.html brings back 2 pages
       To open it, allow /x.html
       Every route to 1 stranded page crosses it.
         /a.html
         /b.html (has another way in)

    2. /y.html brings back 1 page
       To open it, allow /y.html
       It isn't the only way in to any stranded page.
         1 page listed above

    """
}

test "bad input gives a message and no report" {
  blog = Setup.blog()
  blog.expect_failure("site / --rules nothing --crawler Ant", 2, "\"nothing\": no such file")
  blog.expect_failure("nothing / --rules robots.txt --crawler Ant", 2, "\"nothing\": no such file")
  blog.expect_failure("site /x --rules robots.txt --crawler Ant", 2, "the start /x isn't a page")
  blog.expect_failure("site --rules robots.txt --crawler Ant", 2, "START")
  blog.expect_failure("site / --rules robots.txt --crawler Mozilla/5.0", 2, "such as Googlebot")
  blog.expect_failure("{command} --host https://a.example", 2, "such as example.com")

  unreadable = blog.with_rules("User-agent: *|Disallow: //[")
  unreadable.expect_failure(command, 1, "urllib.robotparser failed")
}

test "a failure gives its own exit code and no list" {
  blog = Setup.blog()
  blog.expect_failure("{list_command} --lines", 2, "--list and --lines")
  blog.expect_failure("{list_command} /missing.html", 2, "the start /missing.html isn't a page")

  unreadable = blog.with_rules("User-agent: *|Disallow: //[")
  unreadable.expect_failure(list_command, 1, "urllib.robotparser failed")
}

test "a gzipped page stops the run" {
  blog = Setup.blog().with_file("site/archive/index.html", [0x1f, 0x8b, 8, 0])
  blog.expect_failure(command, 2, "/archive/index.html holds gzip data, so unpack it")
}

test "a rule that the parser can't read stops the run" {
  pages = [("index.html", "<html>")]

  rules = "User-agent: *|Disallow: //[x"
  result = Setup(pages, rules).run()
  expect result.exit_code == 1 and result.stdout == ""
  expect result.stderr.contains("urllib.robotparser")
}
