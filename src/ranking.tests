import ./site { Site }
import ./sketches { RandomSite, letters, model_reached, model_stranded, sketch }

// Lists each suggestion with what it brings back, as in "b:cd".
fn promises(site: Site) -> Text {
  crawl = Crawl.of(site)
  suggestions(crawl)
    .map(each => "{letters([each.page])}:{letters(crawl.brought_back(each.page).sorted())}")
    .join(" ")
}

test "the page that brings back the most is first, and ties keep their order" {
  expect promises(sketch(8, "ab ac ad be cf fg dh", blocked: "bcd")) == "c:fg b:e d:h"
}

test "a page behind a second barrier isn't promised" {
  expect promises(sketch(5, "ab bc bd de", blocked: "bd")) == "b:c"
}

test "a page with two ways in is promised by both" {
  expect promises(sketch(5, "ab ac bd cd ce", blocked: "bc")) == "c:de b:d"
}

test "a blocked page that hides nothing isn't suggested" {
  expect promises(sketch(3, "ab ac bc ba", blocked: "b")) == ""
}

test "a blocked start is suggested" {
  expect promises(sketch(3, "ab bc ca", blocked: "a")) == "a:bc"
}

test "each promise matches a new crawl with that page opened" (random: RandomSite) {
  site = random.build()
  crawl = Crawl.of(site)
  var expected = List<Suggestion>()
  for opened in 0..site.pages.size {
    reached = model_reached(site, [opened])
    back = model_stranded(site).filter(page => reached.has(page))
    expect crawl.brought_back(opened).sorted() == back
    if not back.is_empty() { expected.push(Suggestion { page: opened, count: back.size }) }
  }

  expect suggestions(crawl) == expected.sorted_by(each => (-each.count, each.page))
}
