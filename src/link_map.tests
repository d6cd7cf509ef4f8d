import random
import system
import ./findings { Findings }
import ./html_links { HtmlLinks }
import ./recrawl
import ./saved_copy { SavedCopy, SavedPage }
import ./saved_pages { map_of, outlined, saved_page }
import ./wandering { generated_pages, wander }

// The stranded pages, if the addresses that begin with `blocked` are blocked.
fn stranded(
  pages: [SavedPage],
  blocked: Str = "none",
  start: Str = "/",
  hosts: [Text] = [],
) -> Text {
  map = map_of(pages, [start], hosts)
  answers = map.addresses().map(address => not address.starts_with(blocked))
  Findings.of(map, answers).stranded.map(number => map.names[number]).join(" ")
}

test "the rules apply to the address that a link uses" {
  rest = outlined(["a/index.html #top ./ ../b.html", "b.html"])
  expect stranded(outlined(["index.html a/"]) + rest, blocked: "/a/index") == ""
  expect stranded(outlined(["index.html a/index.html"]) + rest, blocked: "/a/index") == "/b.html"
  expect stranded(outlined(["index.html a/index.html a/"]) + rest, blocked: "/a/index") == ""
}

test "an allowed page is stranded if its only link has a blocked query" {
  expect stranded(outlined(["index.html a.html?x", "a.html"]), blocked: "/a.html?") == "/a.html"
}

test "both ends of a redirect have to be allowed, and links are read from its end" {
  pages = outlined(["index.html a", "a/index.html ../b/c.html", "b/c.html"])
  expect stranded(pages) == ""
  expect stranded(pages, blocked: "/a/") == "/b/c.html"
}

test "a link that's only a query keeps the path that its page was reached at" {
  rest = outlined(["a/index.html ?p=2", "a/index.html?p=2 /b.html", "b.html"])
  expect stranded(outlined(["index.html a/index.html"]) + rest, blocked: "/a/?") == ""
  expect stranded(outlined(["index.html a/"]) + rest, blocked: "/a/?") == "/b.html"
}

test "a page's link to another of its addresses leads to the links that it has there" {
  rest = outlined(["a/index.html ?p=2 index.html", "a/index.html?p=2 /b.html", "b.html"])
  expect stranded(outlined(["index.html a/"]) + rest, blocked: "/a/?") == ""
}

test "a blocked page isn't allowed by a link of its own" {
  pages = outlined(["a.html a", "b.html", "index.html a.html"])
  expect stranded(pages, blocked: "/a.html") == "/b.html"
}

test "a base changes where links lead" {
  in_folder = saved_page("/index.html", ["b.html"], base: "a/")
  expect stranded([in_folder, saved_page("/a/b.html"), saved_page("/b.html")]) == "/b.html"

  at_page = saved_page("/index.html", ["#top"], base: "b.html")
  expect stranded([at_page, saved_page("/b.html")]) == ""
}

test "a link with a host is only followed if that's the site's own" {
  pages = outlined(["index.html https://example.com/a.html", "a.html"])
  expect stranded(pages) == "/a.html"
  expect stranded(pages, hosts: ["example.com"]) == ""
  expect stranded(pages, start: "http://example.com") == ""
}

test "links that could make ever longer addresses come to an end" {
  expect stranded(outlined(["index.html .// ./%2e/ ?a ?b"])) == ""
}

test "a start has to be a saved page" {
  expect stranded(outlined(["a.html"]), start: each("/", "mailto:a")) fails UnknownStart { .. }
}

test "a link to a saved picture isn't a link to the page whose script made it" {
  pages = outlined(["gallery.php", "index.html gallery.php?photo=1"])
  map = LinkMap.of(SavedCopy { pages, other_files: ["/gallery.php?photo=1"] }, ["/"], [])
  expect map.visits.all(visit => visit.hops.is_empty()) and map.missing.is_empty()
}

test "a page that wget saved with an escaped slash is found by its link" {
  expect stranded(outlined(["AC%2FDC.html", "index.html AC%2FDC"])) == ""
}

test "a blocked page isn't called stranded for the escaped slash in its name" {
  pages = outlined(["index.html login?next=/a", "login?next=%2Fa"])
  expect stranded(pages, blocked: "/login?next=/") == ""
}

test "a link to a fragment of a page keeps that page's query, however it's spelled" {
  rest = outlined(["a.html", "index.html a.html?p=2"])
  spaced = saved_page("/a.html?p=2", [" #top"])
  with_base = saved_page("/a.html?p=2", ["#top"], base: "")
  expect stranded([each(spaced, with_base)] + rest) == "/a.html"
}

test "what's reached and promised is what a crawler of whole addresses gets" (seed: u64) {
  var rng = random.new(seed)
  for _ in 0..20 {
    pages = generated_pages(edit rng)
    map = map_of(pages)
    blocked = map.addresses().filter(_ => rng.chance(0.25))
    answers = map.addresses().map(address => not blocked.has(address))
    found = Findings.of(map, answers)
    expect found.crawl.is_reached[..pages.size] == wander(pages, blocked)
    expect recrawl.reached_pages(map, answers) == wander(pages, blocked)
    for suggestion in found.suggestions {
      advice = found.ways_in[suggestion.page]
      after = wander(pages, blocked.filter(address => not advice.has(address)))
      expect found.stranded.filter(number => after[number])
        == found.crawl.brought_back(suggestion.page).sorted()
    }
  }
}

// A query as a page spells it, with its bytes escaped, as a browser sends it, and in UTF-8.
table Query   | start: Str                       | spelled: Str        | sent: Str        | in_utf8: Str {
  latin1      | "<meta charset=iso-8859-1>"      | "%E9"               | "%E9"            | "é"
  mixed       | "<meta charset=latin1>"          | "%E9+%25FF&amp;%FC" | "%E9+%FF&%FC"    | "é+%FF&ü"
  reference   | "<meta charset=iso-8859-1>"      | "&eacute;"          | "%E9"            | "é"
  euro        | "<meta charset=iso-8859-1>"      | "&euro;"            | "%80"            | "€"
  control     | "<meta charset=iso-8859-1>"      | "%81"               | "%81"            | "%C2%81"
  ascii       | "<meta charset=us-ascii>"        | "&eacute;"          | "%E9"            | "é"
  lacking     | "<meta charset=iso-8859-1>"      | "&#1076;"           | "%26%231076%3B"  | "д"
  xml         | "<?xml encoding='koi8-r'?>"      | "%C4%C1"            | "%C4%C1"         | "да"
  two_bytes   | "<meta charset=shift_jis>"       | "%83%5C%83@"        | "%83%5C%83@"     | "ソァ"
  escapes     | "<meta charset=iso-2022-jp>"     | "%1B$B#A%1B(B"      | "%1B$B%23A%1B(B" | "Ａ"
  undeclared  | ""                               | "%E9"               | "%E9"            | "é"
  utf8        | "<meta charset=utf-8>"           | "&eacute;"          | "%C3%A9"         | "é"
  misdeclared | "<meta charset=iso-8859-1>"      | "%C3%A9"            | "%C3%A9"         | "é"
  only_ascii  | "<!-- <meta charset=latin1> -->" | "&eacute;"          | "%C3%A9"         | "é"
}

fn file_for(query: Str) -> Text { "/é?{system.decode_file_name(addresses.decoded(query))}" }

test "a query asks for what a browser sends, and gets that file, its UTF-8 one or the plain page" {
  query = each(Query.all)
  (before, after) = each(
    ("<a href='", "#&eacute;'>"),
    ("<meta http-equiv=refresh content='0;url=", " '>"),
    ("<a href=''><base href='", "'>"),
  )

  home = concat([query.start, before, "&eacute;?", addresses.decoded(query.spelled), after])
  best_first: List<Text> = [file_for(query.sent), file_for(query.in_utf8), "/é"]
  saved = Set.of(best_first[each(0..3)..]).keys()

  // The other start has the same address spelled out, which has to lead to the same page.
  pages = saved.map(name => saved_page(name)) + [
    saved_page("/a.html", ["é?{query.sent}"]),
    SavedPage { name: "/index.html", found: HtmlLinks.find(home, is_xhtml: false) },
  ]

  map = map_of(pages, ["/a.html", "/"])
  for start in map.starts {
    expect map.visits[start.to].hops.map(
      hop => (map.addresses()[hop.request.asked], map.page_at(hop))
    ) == [("/%C3%A9?{query.sent}", 0)]
  }
}
