import file_details
import glue
import system { FakeDisk }

fn disk() -> FakeDisk {
  var fake = FakeDisk.new()
  for (name, text) in [
    ("site/index.html", "<a href=blog/>"),
    ("site/blog/OLD.HTM", ""),
    ("site/blog/post", "\u{feff}\n<!DOCTYPE html><a href=../>"),
    ("site/feed.xml", "<?xml version='1.0'?><rss>"),
    ("site/main.js", "show('<html>')"),
  ] {
    fake.files[name] = copy text.bytes
  }

  fake
}

with Fs, Disk, FileInfo, FileControl = disk()

test "a page is known by its extension or by how it begins" {
  saved = SavedCopy.load("site")
  expect saved.pages.map(page => "{page.name}:{page.found.references.join(",")}")
    == ["/blog/OLD.HTM:", "/blog/post:../", "/index.html:blog/"]
  expect saved.other_files == ["/feed.xml", "/main.js"]
}

test "a missing folder is an error, and not an empty site" {
  expect SavedCopy.load("nowhere") fails io.Error { reason: :missing, .. }
}

type BrokenParser {}

BrokenParser is HtmlLinks {
  fn find(self, _page: [u8]) -> Found { fail glue.LibraryError { message: "broken" } }
}

test "a page that can't be parsed is named" with HtmlLinks = BrokenParser {} {
  expect SavedCopy.load("site") fails UnreadablePage { name: "/blog/OLD.HTM", message: "broken" }
}

fn is_taken_for_page(name: Str, contents: [u8]) -> Bool {
  Fs.files["one/{name}"] = copy contents
  saved = SavedCopy.load("one")
  expect saved.pages.size + saved.other_files.size == 1
  saved.pages.size == 1
}

fn utf16(text: Str) -> List<u8> {
  concat([[0xff, 0xfe], text.bytes.flat_map(byte => [byte, 0])])
}

test "a whole HTML document is a page, whatever its name and whatever comes first" {
  name = each("about", "list.php?p=2", "Node.js", "v1.2")
  before = each("", "\r\n".repeat(2000), "<!--{" x".repeat(2000)}-->", "<?xml version='1.0'?>")
  text = "{before}{each("<!DOCTYPE\nhtml>", "<HTML lang=en>", "<head>", "<body>")}<a href=a>"
  expect is_taken_for_page(name, if each(false, true) { utf16(text) } else { copy text.bytes })
}

test "so is sloppy HTML, under a name that a server makes pages for" {
  name = each("about", "list.PHP", "a.aspx?file=b.png", "index.html?p=2")
  start = each("<title>A</title>", "<div>", "<br />\n<b>Notice</b>", "Notice: x\n<!doctype html>")
  expect is_taken_for_page(name, "{start}<a href=a>")
}

test "feeds, pictures, scripts and data aren't pages, even with HTML inside" {
  contents = each(
    "<?xml version='1.0'?><rss><![CDATA[<p><body><a href=a>]]>",
    "<feed><link rel=alternate href=a>",
    "<svg><a href=a>",
    "\{\"text\": \"<p><a href=a>\"}",
    "if (a<b) show('<html>')",
    "<?php echo $a;",
    "GIF89a\0",
    "",
  )
  expect not is_taken_for_page(each("feed", "load.php?a", "a.xml"), contents)
}

test "nor is a text that begins with a tag" {
  expect not is_taken_for_page("README.md", "<p align=center><a href=a>")
}

test "links to folders don't multiply without end" {
  var folder: Path = "deep"
  for _ in 0..8 {
    io.make_folders("{folder}/d")
    file_details.make_symlink("d", "{folder}/a")
    file_details.make_symlink("d", "{folder}/b")
    folder = "{folder}/d"
  }

  io.save("{folder}/page.html", "")

  // There's the page itself, 8 * 2 ways by one link, and 28 * 4 by two. The rest are warned of.
  saved = SavedCopy.load("deep")
  expect saved.pages.size == 129 and saved.skipped.has("/a/b/a")
}
