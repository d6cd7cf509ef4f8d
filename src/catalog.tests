import system
import ./saved_pages { saved_page }

const names: List<Text> = [
  "/index.html",
  "/about.html",
  "/blog/index.html",
  "/blog/index.html?page=2.html",
  "/list.php?in=a%2Fb",
  "/my café/50%.html",
  "/?.html",
]

fn catalog_of(page_names: [Text], other_files: [Text] = []) -> Catalog {
  Catalog.of(SavedCopy { pages: page_names.map(name => saved_page(name)), other_files })
}

// The file that's sent for a link, and the address that it's sent from.
fn served(reference: Str) -> Text {
  address = Address {}.resolve(reference) else panic("the tests use web links")
  located = catalog_of(names).locate(address) else return "none"
  "{names[located.page]} at {located.served_at.text()}"
}

test "a folder's address is its index" {
  expect served("/") == "/index.html at /"
  expect served("/blog/") == "/blog/index.html at /blog/"
  expect served("/blog/index.html") == "/blog/index.html at /blog/index.html"
}

test "a missing or doubled slash is a redirect" {
  expect served(each("/blog", "/blog///")) == "/blog/index.html at /blog/"
}

test "an address may leave out .html" { expect served("/about") == "/about.html at /about" }

test "a query picks the file that was saved for it, and is otherwise ignored" {
  expect served("/blog/?page=2") == "/blog/index.html?page=2.html at /blog/?page=2"
  expect served("/blog/?page=3") == "/blog/index.html at /blog/?page=3"
  expect served("/list.php?in=a/b") == "/list.php?in=a%2Fb at /list.php?in=a/b"
  expect served("/blog/index.html%3Fpage=2.html").starts_with("/blog/index.html?page=2.html at")
}

test "an address that names no page isn't found" {
  expect served(each("/About.html", "/about/", "/blog%2Findex.html", "/list.php")) == "none"
}

test "a file that isn't a page is told from a missing one" {
  catalog = catalog_of([], ["/a.png"])
  expect catalog.has_other_file(Address { path: "/a.png", query: "v=2" })
  expect not catalog.has_other_file(Address { path: "/b.png" })
}

test "a page is found at each of its own addresses" {
  page = each(0..names.size)
  for address in own_addresses(names[page]) {
    expect catalog_of(names).locate(address) == Located { page, served_at: address }
  }
}

test "so is a page with any name" (bytes: List<u8>) {
  name = "/{system.decode_file_name(bytes.filter(byte => byte != '/'))}.html"
  expect catalog_of([name]).locate(own_addresses(name)[0])?.page == 0
}

test "a question mark in a folder's name doesn't begin a query" {
  expect own_addresses("/a?b/c.html").map(address => address.text()) == ["/a%3Fb/c.html"]
  expect own_addresses("/a?b/index.html?c").map(address => address.text())
    == ["/a%3Fb/?c", "/a%3Fb/index.html?c"]
}

const related_names: List<Text> = [
  "/a", "/a.html", "/a?x", "/a?x.html", "/a.html?x", "/a/index.html", "/a/index.html?x",
]

test "which file is sent doesn't depend on whether it's a page" (kinds: [Bool?; 7]) {
  var pages = List<Text>(), others = List<Text>()
  for at, name in related_names {
    if kinds[at] == true { pages.push(name) }
    if kinds[at] == false { others.push(name) }
  }

  files = pages + others
  query: Text? = each(none, "x", "y")
  for path in ["/a", "/a.html", "/a/", "//a", "/a//"] {
    address = Address { path, query }
    sent = catalog_of(files).locate(address)
    is_page = sent is some(file) and file.page < pages.size
    expect catalog_of(pages, others).locate(address) == if is_page { sent } else { none }
    expect catalog_of(pages, others).has_other_file(address) == (sent is not none and not is_page)
  }
}

// How wget 1.21 spells a piece of an address in a file's name.
table Piece | in_path: Str | in_query: Str | saved: Str {
  letter    | "a"          | "a"           | "a"
  slash     | "%2F"        | "/"           | "%2F"
  tab       | "%09"        | "%09"         | "%09"
  newline   | "%0A"        | "%0A"         | "%0A"
  delete    | "%7F"        | "%7F"         | "%7F"
  space     | "%20"        | "%20"         | " "
  percent   | "%25"        | "%25"         | "%"
  hash      | "%23"        | "%23"         | "#"
  accent    | "%C3%A9"     | "%C3%A9"      | "é"
}

test "an address finds the file that wget saves for it, whose name gives it back" (
  folder: [Piece; 2],
  file: [Piece; 2],
  query: [Piece; 2]?,
) {
  path = "/{[folder, file].map(part => part.map(piece => piece.in_path).join("")).join("/")}"
  address = Address { path, query: query.map(part => part.map(piece => piece.in_query).join("")) }
  var name = "/{[folder, file].map(part => part.map(piece => piece.saved).join("")).join("/")}"
  if query is some(part) { name.add("?{part.map(piece => piece.saved).join("")}") }

  expect catalog_of([name]).locate(address) == Located { page: 0, served_at: address }
  expect own_addresses(name) == [address]
}

test "whatever its length and wherever it's cut, a name that wget saves beats the plain page" (
  pieces: [Piece; 3],
  has_ending: Bool,
) {
  folder = "/{"d".repeat(each(1, 240))}/"
  (path, stem) = each(("s", "s"), ("", "index.html"))
  for padding in 215..240 {
    query = "a".repeat(padding) + pieces.map(piece => piece.in_query).join("")
    whole = "{stem}?{"a".repeat(padding)}{pieces.map(piece => piece.saved).join("")}"
    saved = system.decode_file_name(whole.bytes.first_items(236))
    name = "{folder}{saved}{if has_ending { ".html" } else { "" }}"
    address = Address { path: folder + path, query }
    expect catalog_of([name, folder + stem]).locate(address)
      == Located { page: 0, served_at: address }
  }
}

test "a long name with no query is found too, whole before cut" {
  address = Address { path: "/{"a".repeat(240)}.html" }
  cut = "/{"a".repeat(236)}{each("", ".html")}"
  expect catalog_of([cut]).locate(address)?.page == 0
  expect catalog_of([cut, address.path]).locate(address)?.page == 1
}

test "an address gets its query's whole name, or else its cut one, or else a plain page" (
  is_saved: [Bool; 6],
) {
  query = "q".repeat(240)
  best_first: List<Text> = [
    "/a?{query}",
    "/a/index.html?{query}",
    "/a?{query[..234]}",
    "/a/index.html?{query[..225]}.html",
    "/a.html",
    "/a/index.html",
  ]

  var saved = List<Text>()
  for at, name in best_first {
    if is_saved[at] { saved.push(name) }
  }

  expect catalog_of(saved).locate(Address { path: "/a", query }) == saved.first().map(name => {
    Located {
      page: 0,
      served_at: Address { path: if name.starts_with("/a/") { "/a/" } else { "/a" }, query },
    }
  })
}

test "a name may end just before an escape that the cut would split, and nowhere else" {
  piece = each(Piece.all)
  size = each(232..236)
  query = "a".repeat(size - "s?".size)
  address = Address { path: "/s", query: "{query}{piece.in_query}bbbb" }
  is_split = size > 233 and piece.saved.size == 3
  expect (catalog_of(["/s?{query}{each("", ".html")}"]).locate(address) is not none) == is_split
}
