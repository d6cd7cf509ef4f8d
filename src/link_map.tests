import random
import ./findings { Findings }
import ./html_links { Found }
import ./saved_copy { SavedPage }
import ./wandering { generated_pages, wander }

fn page(name: Str, references: Str = "", base: Str? = none) -> SavedPage {
  found = Found {
    base: base.map(text => Text(text)),
    references: references.words().map(word => Text(word)),
  }

  SavedPage { name, found }
}

// The stranded pages, if the addresses that begin with `blocked` are blocked.
fn stranded(
  pages: [SavedPage],
  blocked: Str = "none",
  start: Str = "/",
  hosts: [Text] = [],
) -> Text {
  map = LinkMap.of(SavedCopy { pages, other_files: [] }, [start], hosts)
  answers = map.addresses().map(address => not address.starts_with(blocked))
  Findings.of(map, answers).stranded.map(number => map.names[number]).join(" ")
}

test "the rules apply to the address that a link uses" {
  rest = [page("/a/index.html", "#top ./ ../b.html"), page("/b.html")]
  expect stranded([page("/index.html", "a/")] + rest, blocked: "/a/index") == ""
  expect stranded([page("/index.html", "a/index.html")] + rest, blocked: "/a/index") == "/b.html"
  expect stranded([page("/index.html", "a/index.html a/")] + rest, blocked: "/a/index") == ""
}

test "an allowed page is stranded if its only link has a blocked query" {
  expect stranded([page("/index.html", "a.html?x"), page("/a.html")], blocked: "/a.html?")
    == "/a.html"
}

test "both ends of a redirect have to be allowed, and links are read from its end" {
  pages = [page("/index.html", "a"), page("/a/index.html", "../b/c.html"), page("/b/c.html")]
  expect stranded(pages) == ""
  expect stranded(pages, blocked: "/a/") == "/b/c.html"
}

test "a link that's only a query keeps the path that its page was reached at" {
  rest = [page("/a/index.html", "?p=2"), page("/a/index.html?p=2", "/b.html"), page("/b.html")]
  expect stranded([page("/index.html", "a/index.html")] + rest, blocked: "/a/?") == ""
  expect stranded([page("/index.html", "a/")] + rest, blocked: "/a/?") == "/b.html"
}

test "a page's link to another of its addresses leads to the links that it has there" {
  rest = [
    page("/a/index.html", "?p=2 index.html"),
    page("/a/index.html?p=2", "/b.html"),
    page("/b.html"),
  ]
  expect stranded([page("/index.html", "a/")] + rest, blocked: "/a/?") == ""
}

test "a blocked page isn't allowed by a link of its own" {
  pages = [page("/a.html", "a"), page("/b.html"), page("/index.html", "a.html")]
  expect stranded(pages, blocked: "/a.html") == "/b.html"
}

test "a base changes where links lead" {
  expect stranded([page("/index.html", "b.html", base: "a/"), page("/a/b.html"), page("/b.html")])
    == "/b.html"
  expect stranded([page("/index.html", "#top", base: "b.html"), page("/b.html")]) == ""
}

test "a link with a host is only followed if that's the site's own" {
  pages = [page("/index.html", "https://example.com/a.html"), page("/a.html")]
  expect stranded(pages) == "/a.html"
  expect stranded(pages, hosts: ["example.com"]) == ""
  expect stranded(pages, start: "http://example.com") == ""
}

test "links that could make ever longer addresses come to an end" {
  expect stranded([page("/index.html", ".// ./%2e/ ?a ?b")]) == ""
}

test "a start has to be a saved page" {
  expect stranded([page("/a.html")], start: each("/", "mailto:a")) fails UnknownStart { .. }
}

test "a link to a saved picture isn't a link to the page whose script made it" {
  pages = [page("/gallery.php"), page("/index.html", "gallery.php?photo=1")]
  map = LinkMap.of(SavedCopy { pages, other_files: ["/gallery.php?photo=1"] }, ["/"], [])
  expect map.visits.all(visit => visit.hops.is_empty()) and map.missing.is_empty()
}

test "a page that wget saved with an escaped slash is found by its link" {
  expect stranded([page("/AC%2FDC.html"), page("/index.html", "AC%2FDC")]) == ""
}

test "a blocked page isn't called stranded for the escaped slash in its name" {
  pages = [page("/index.html", "login?next=/a"), page("/login?next=%2Fa")]
  expect stranded(pages, blocked: "/login?next=/") == ""
}

test "a link to a place in a page keeps that page's query, however it's spelled" {
  rest = [page("/a.html"), page("/index.html", "a.html?p=2")]
  spaced = SavedPage { name: "/a.html?p=2", found: Found { base: none, references: [" #top"] } }
  expect stranded([each(spaced, page("/a.html?p=2", "#top", base: ""))] + rest) == "/a.html"
}

test "what's reached and promised is what a crawler of whole addresses gets" (seed: u64) {
  var rng = random.new(seed)
  for _ in 0..20 {
    pages = generated_pages(edit rng)
    map = LinkMap.of(SavedCopy { pages }, ["/"], [])
    blocked = map.addresses().filter(_ => rng.chance(0.25))
    answers = map.addresses().map(address => not blocked.has(address))
    found = Findings.of(map, answers)
    expect found.crawl.is_reached[..pages.size] == wander(pages, blocked)
    expect map.reached_pages(answers) == wander(pages, blocked)
    for suggestion in found.suggestions {
      advice = found.ways_in[suggestion.page]
      after = wander(pages, blocked.filter(address => not advice.has(address)))
      expect found.stranded.filter(number => after[number])
        == found.crawl.brought_back(suggestion.page).sorted()
    }
  }
}
