import file_details
import glue
import random
import system { FakeDisk }

fn disk() -> FakeDisk {
  var fake = FakeDisk.new()
  for (name, text) in [
    ("site/index.html", "<a href=blog/>"),
    ("site/blog/OLD.HTM", ""),
    ("site/blog/post", "\u{feff}\n<!DOCTYPE html><a href=../>"),
    ("site/feed.xml", "<?xml version='1.0'?><rss>"),
    ("site/main.js", "show('<html>')"),
  ] {
    fake.files[name] = copy text.bytes
  }

  fake
}

with Fs, Disk, FileInfo, FileControl = disk()

test "a page is known by its extension or by how it begins" {
  saved = SavedCopy.load("site")
  expect saved.pages.map(page => "{page.name}:{page.found.references.join(",")}")
    == ["/blog/OLD.HTM:", "/blog/post:../", "/index.html:blog/"]
  expect saved.other_files == ["/feed.xml", "/main.js"]
}

test "a missing folder is an error, and not an empty site" {
  expect SavedCopy.load("nowhere") fails io.Error { reason: :missing, .. }
}

type BrokenParser {}

BrokenParser is HtmlLinks {
  fn find(self, _page: [u8], _is_xhtml: Bool) -> Found {
    fail glue.LibraryError { message: "broken" }
  }
}

test "a page that can't be parsed is named" with HtmlLinks = BrokenParser {} {
  expect SavedCopy.load("site") fails UnreadablePage { name: "/blog/OLD.HTM", message: "broken" }
}

fn is_taken_for_page(name: Str, contents: [u8]) -> Bool {
  Fs.files["one/{name}"] = copy contents
  saved = SavedCopy.load("one")
  expect saved.pages.size + saved.other_files.size == 1
  saved.pages.size == 1
}

fn utf16(text: Str) -> List<u8> {
  concat([[0xff, 0xfe], text.bytes.flat_map(byte => [byte, 0])])
}

test "a whole HTML document is a page, whatever its name and whatever comes first" {
  name = each("about", "list.php?p=2", "Node.js", "v1.2")
  before = each("", "\r\n".repeat(2000), "<!--{" x".repeat(2000)}-->", "<?xml version='1.0'?>")
  text = "{before}{each("<!DOCTYPE\nhtml>", "<HTML lang=en>", "<head>", "<body>")}<a href=a>"
  expect is_taken_for_page(name, if each(false, true) { utf16(text) } else { copy text.bytes })
}

test "so is sloppy HTML, under a name that a server makes pages for" {
  name = each("about", "list.PHP", "a.aspx?file=b.png", "index.html?p=2")
  start = each("<title>A</title>", "<div>", "<br />\n<b>Notice</b>", "Notice: x\n<!doctype html>")
  expect is_taken_for_page(name, "{start}<a href=a>")
}

test "feeds, pictures, scripts and data aren't pages, even with HTML inside" {
  contents = each(
    "<?xml version='1.0'?><rss><![CDATA[<p><body><a href=a>]]>",
    "<feed><link rel=alternate href=a>",
    "<svg><a href=a>",
    "\{\"text\": \"<p><a href=a>\"}",
    "if (a<b) show('<html>')",
    "<?php echo $a;",
    "GIF89a\0",
    "",
  )
  expect not is_taken_for_page(each("feed", "load.php?a", "a.xml"), contents)
}

test "nor is a text that begins with a tag" {
  expect not is_taken_for_page("README.md", "<p align=center><a href=a>")
}

test "links to folders don't multiply without end" {
  var folder: Path = "deep"
  for _ in 0..8 {
    io.make_folders("{folder}/d")
    file_details.make_symlink("d", "{folder}/a")
    file_details.make_symlink("d", "{folder}/b")
    folder = "{folder}/d"
  }

  io.save("{folder}/page.html", "")

  // There's the page itself, 8 * 2 ways by one link, and 28 * 4 by two. The rest are warned of.
  saved = SavedCopy.load("deep")
  expect saved.pages.size == 129 and saved.skipped.has("/a/b/a")
}

// Each of these has a page. The first is the top of the copy.
const folders: List<Text> = ["", "/d", "/d/e", "/d/e/f", "/g"]

// A link in the folder `from` that leads to the folder `to`.
table Shortcut | from: Str | to: Str {
  one          | ""        | "/d"
  two          | ""        | "/d/e"
  three        | "/d"      | "/d/e"
  four         | "/d/e"    | "/d/e/f"
  five         | "/g"      | "/g"
  six          | "/g"      | "/d"
  seven        | "/d/e"    | "/g"
  eight        | "/d/e"    | "/d"
}

fn Shortcut.make(self) {
  target: Path = match self {
    :one => "d"
    :two => "d/e"
    :three => "e"
    :four => "f"
    :five => "."
    :six => "../d"
    :seven => "../../g"
    :eight => ".."
  }

  file_details.make_symlink(target, in_tree("{@from}/{@name}"))
}

fn in_tree(name: Str) -> Path {
  here: Path = "."
  here.inside("tree{name}") else panic("the tests use plain names")
}

// `trail` has the real folders on the way to this name, and ends with its own.
fn names_below(name: Str, trail: [Text], links_left: Int, links: [Shortcut]) -> List<Text> {
  here = trail[trail.size - 1]
  if links_left < 0 or trail[..trail.size - 1].has(here) { return [] }

  var names: List<Text> = ["{name}/page.html"]
  for folder in folders {
    if folder.cut_last('/') is (parent, some(last)) and parent == here {
      names.extend(names_below("{name}/{last}", trail + [folder], links_left, links))
    }
  }

  for link in links.filter(link => link.from == here) {
    names.extend(names_below("{name}/{link.name}", trail + [Text(link.to)], links_left - 1, links))
  }

  names
}

test "a page has each name that passes through at most two links, and no circle" (
  picked: Set<Shortcut>,
) {
  for folder in folders {
    io.make_folders(in_tree(folder))
    io.save(in_tree("{folder}/page.html"), "")
  }

  for link in picked { link.make() }
  expect SavedCopy.load("tree").pages.map(page => page.name)
    == names_below("", [""], 2, picked.keys()).sorted()
}

table Named  | file: Str        | says_page: Bool {
  html       | "a.html"         | true
  htm        | "A.HTM"          | true
  xhtml      | "a.xhtml"        | true
  shtml      | "a.shtml"        | true
  query      | "a.php?p=2.html" | true
  packed     | "a.html.gz"      | false
  bare       | "about"          | false
  bare_query | "index.html?p=2" | false
}

test "a copy is refused just when a file that's named as a page begins as gzip does" {
  named = each(Named.all)
  start: List<u8> = each([], [0x1f], [0x8b, 0x1f], [0x1f, 0x8c], [32, 0x1f, 0x8b], [0x1f, 0x8b])
  Fs.files["site/blog/{named.file}"] = concat([start, each("", "<html><a href=a>")])
  var is_refused = false
  _ = SavedCopy.load("site") catch GzippedPage { .. } { is_refused = true }
  expect is_refused == (named.says_page and start == [0x1f, 0x8b])
}

fn found_in_file(name: Str, contents: Str) -> Found {
  Fs.files["one/{name}"] = copy contents.bytes
  pages = SavedCopy.load("one").pages
  io.remove("one/{name}")
  pages[0].found
}

// Where a CDATA section is text, and some settings that are nearly the same.
table Setting   | file: Str      | start: Str                       | is_text: Bool {
  svg           | "a.html"       | "<svg><g>"                       | true
  svg_in_svg    | "a.html"       | "<SVG><svg/><svg></svg>"         | true
  xhtml         | "a.xhtml"      | "<html>"                         | true
  upper_xhtml   | "A.XHTML"      | ""                               | true
  declared      | "a.html"       | "<?xml version='1.0'?>"          | true
  marked        | "a"            | "\u{feff}<?xml\nversion?><html>" | true
  html          | "a.html"       | "<html>"                         | false
  after_svg     | "a.html"       | "<svg></svg><svg/>"              | false
  not_ending    | "a.xhtml.html" | ""                               | false
  declared_late | "a.html"       | "<p><?xml version='1.0'?>"       | false
  instruction   | "a.html"       | "<?xml-stylesheet href='a'?>"    | false
}

const holders: List<Text> = [
  "g", "script", "style", "title", "textarea", "xmp", "iframe", "noframes", "noembed", "template",
]

fn code_sample(edit rng: random.Rng) -> Text {
  tags = (holders + ["svg", "plaintext"]).flat_map(tag => ["<{tag}>", "</{tag}>"])
  others: List<Text> = ["<!--", "-->", "<![CDATA[", "]] >", "<p a='", "<base href=b>"]
  pieces = tags + others
  parts = List.filled_by(8, at => {
    if rng.chance(0.3) { "<a href=in{at}>" } else { pieces[rng.below(pieces.size)] }
  })

  parts.join("")
}

test "whatever is in a CDATA section that's text, it neither adds a link nor hides one" (
  seed: u64,
) {
  var rng = random.new(seed)
  setting = rng.choice(Setting.all.filter(each => each.is_text)) else panic("there are some")
  for holder in holders {
    sections = List.filled_by(2, _ => "<![CDATA[{code_sample(edit rng)}]]>").join("")
    page = "{setting.start}<a href=a><{holder}>{sections}</{holder}><a href=b></svg><a href=c>"
    expect (page, found_in_file(setting.file, page))
      == (page, Found { base: none, references: ["a", "b", "c"], reencoded: [] })
  }
}

test "elsewhere a CDATA section ends at its first >, and all that follows <plaintext> is text" {
  setting = each(Setting.all)
  expect found_in_file(setting.file, "{setting.start}<![CDATA[<p><a href=a>]]>").references
      .is_empty()
    == setting.is_text

  plain = "{each("<plaintext>", "<PlainText/>")}</plaintext><a href=a>"
  expect found_in_file(setting.file, "{setting.start}{plain}").references.is_empty()
    == not setting.is_text
}
