import glue
import system { FakeDisk }

fn disk() -> FakeDisk {
  var fake = FakeDisk.new()
  for (name, text) in [
    ("site/index.html", "<a href=blog/>"),
    ("site/blog/OLD.HTM", ""),
    ("site/blog/post", "\u{feff}\n<!DOCTYPE html><a href=../>"),
    ("site/feed.xml", "<?xml version='1.0'?><rss>"),
    ("site/main.js", "show('<html>')"),
  ] {
    fake.files[name] = copy text.bytes
  }

  fake
}

with Fs, Disk, FileInfo, FileControl = disk()

test "a page is known by its extension or by how it begins" {
  saved = SavedCopy.load("site")
  expect saved.pages.map(page => "{page.name}:{page.found.references.join(",")}")
    == ["/blog/OLD.HTM:", "/blog/post:../", "/index.html:blog/"]
  expect saved.other_files == ["/feed.xml", "/main.js"]
}

test "a missing folder is an error, and not an empty site" {
  expect SavedCopy.load("nowhere") fails io.Error { reason: :missing, .. }
}

type BrokenParser {}

BrokenParser is HtmlLinks {
  fn find(self, _page: [u8]) -> Found { fail glue.LibraryError { message: "broken" } }
}

test "a page that can't be parsed is named" with HtmlLinks = BrokenParser {} {
  expect SavedCopy.load("site") fails UnreadablePage { name: "/blog/OLD.HTM", message: "broken" }
}
