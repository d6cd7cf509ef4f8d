import ./site { Site }
import ./sketches { RandomSite, letters, model_reached, model_stranded, sketch }

// Each page's address is its letter, unless it's in `addresses`.
fn ways_into(site: Site, addresses: [(Size, Text)] = []) -> Map<Size, List<Text>> {
  var ways = Map<Size, List<Text>>()
  for page in 0..site.pages.size { ways[page] = [letters([page])] }
  for (page, address) in addresses { ways[page] = [address] }
  ways
}

// Lists each suggestion with what it brings back, as in "b:cd".
fn promises(site: Site, addresses: [(Size, Text)] = []) -> Text {
  crawl = Crawl.of(site)
  suggestions(crawl, ways_into(site, addresses))
    .map(each => "{letters([each.page])}:{letters(crawl.brought_back(each.page).sorted())}")
    .join(" ")
}

test "the page that brings back the most is first, and ties keep their order" {
  expect promises(sketch(8, "ab ac ad be cf fg dh", blocked: "bcd")) == "c:fg b:e d:h"
}

test "a page behind a second barrier isn't promised" {
  expect promises(sketch(5, "ab bc bd de", blocked: "bd")) == "b:c"
}

test "a page with two ways in is promised by both" {
  expect promises(sketch(5, "ab ac bd cd ce", blocked: "bc")) == "c:de b:d"
}

test "a blocked page that hides nothing isn't suggested" {
  expect promises(sketch(3, "ab ac bc ba", blocked: "b")) == ""
}

test "a blocked start is suggested" {
  expect promises(sketch(3, "ab bc ca", blocked: "a")) == "a:bc"
}

test "versions that bring back different pages are each suggested, by page and then by address" {
  site = sketch(8, "ac ag ah ce gd he", blocked: "bcgh", versions: "gb hb")
  expect promises(site) == "g:d h:e c:e"
  expect promises(site, [(6, "z")]) == "h:e g:d c:e"
}

test "versions that bring back the same pages are suggested once, by the shortest address" {
  site = sketch(5, "ad ae dc ec ea", blocked: "bde", versions: "db eb")
  expect promises(site, [(3, "long")]) == "e:c" and promises(site, [(4, "long")]) == "d:c"
}

test "each promise matches a new crawl with that page opened" (random: RandomSite) {
  site = random.build()
  crawl = Crawl.of(site)
  var expected = List<Suggestion>()
  for opened in 0..site.pages.size {
    reached = model_reached(site, [opened])
    back = model_stranded(site).filter(page => reached.has(page))
    expect crawl.brought_back(opened).sorted() == back
    if not back.is_empty() { expected.push(Suggestion { page: opened, count: back.size }) }
  }

  expect suggestions(crawl, ways_into(site)) == expected.sorted_by(each => (-each.count, each.page))
}
