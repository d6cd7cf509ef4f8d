// Which file a link leads to.
import system
import server/scenarios { CommandResult }
import ../main { Setup, list_command }

with scenarios

test "every start's host and every --host is the site's own" {
  links = ["a", "b", "c", "d"].map(name => "<a href=https://{name}.example/{name}.html>").join("")
  pages = [
    ("index.html", links[..]),
    ("a.html", ""),
    ("b.html", ""),
    ("c.html", ""),
    ("d.html", ""),
  ]
  arguments = "site https://a.example/ https://b.example/ --rules robots.txt --crawler Ant"
  expect Setup(pages, "User-agent: *|Disallow: /private/")
      .report("{arguments} --host c.example --host d.example")
    == "5 pages for Ant: 5 reachable, 0 stranded, 0 blocked\n"
}

test "a folder's address finds each kind of index" {
  index = "shop/index.{each("html", "htm", "xhtml", "shtml", "php")}"
  pages = [
    ("index.html", "<a href=/shop/>"),
    (index[..], "<html><a href=/hat.html>"),
    ("hat.html", ""),
  ]

  expect Setup(pages, "User-agent: *|Disallow: /private/").report()
    == "3 pages for Ant: 3 reachable, 0 stranded, 0 blocked\n"
}

test "a query's own file comes before a plain page, though it takes a redirect" {
  pages = [
    ("index.html", "<a href=/blog><a href='/blog?page=2'><a href=/news><a href='/news?page=2'>"),
    ("blog/index.html?page=2", "<html><a href=/p.html>x</a>"),
    ("news/index.html?page=2.html", "<html><a href=/q.html>x</a>"),
    ("blog.html", "<html>"),
    ("news.html", "<html>"),
    ("p.html", "<html>"),
    ("q.html", "<html>"),
  ]

  expect Setup(pages, "User-agent: *|Disallow: /news/").run(list_command)
    == CommandResult { exit_code: 4, stdout: "/q.html\n" }
}

test "a long query finds the file whose name wget has cut" {
  long = "?l={"a".repeat(260)}"
  cut = long[..235]
  links = "<a href=/s><a href='/s{long}'><a href=/shop/t><a href='/shop/t{long}'>"
  (first, second) = ("s{cut}", "shop/t{cut}.html")
  pages = [
    ("index.html", links[..]),
    (first[..], "<html><a href=/p.html>x</a>"),
    (second[..], "<html><a href=/q.html>x</a>"),
    ("s.html", "<html>"),
    ("shop/t.html", "<html>"),
    ("p.html", "<html>"),
    ("q.html", "<html>"),
  ]

  expect Setup(pages, "User-agent: *|Disallow: /shop/").run(list_command)
    == CommandResult { exit_code: 4, stdout: "/q.html\n" }
}

test "a query is sent in its page's encoding, and finds its file under either name" {
  home = concat(["<meta charset=iso-8859-1><a href=s.php><a href='s.php?q=", [0xe9], "'>"])
  saved_as: List<u8> = each([0xe9], [0xc3, 0xa9])
  setup = Setup([("s.php", "<html>"), ("post.html", "")], "User-agent: *|Disallow: /s.php?q=%C3%A9")
    .with_file("site/index.html", home)
    .with_file("site/s.php?q={system.decode_file_name(saved_as)}", "<html><a href=post.html>")
  expect setup.run(list_command) == CommandResult {}

  blocked = setup.with_rules("User-agent: *|Disallow: /s.php?q=%E9").run(list_command)
  expect blocked.exit_code == 4 and blocked.stdout.contains("/post.html\n")
}

test "the rules apply to a query as it's sent, and a file beside a folder comes before its index" {
  pages = [
    (
      "index.html",
      """
        <html><meta charset="iso-8859-1"><a href="/s.php">x</a>
        <a href="/s.php?q=&eacute;">x</a><a href="/a?p=2">x</a>
        """,
    ),
    ("s.php", "<html>"),
    ("s.php?q=é", "<html><a href='/post.html'>x</a>"),
    ("post.html", "<html>"),
    ("a.html?p=2", "<html>"),
    ("a/index.html?p=2", "<html>"),
  ]

  rules = "User-agent: *|Disallow: /s.php?q=%E9"
  result = Setup(pages, rules).run(list_command)
  expect result.exit_code == 4 and result.stdout == "/a/index.html?p=2\n/post.html\n/s.php?q=é\n"
  expect result.stderr.contains("WARNING")
}
