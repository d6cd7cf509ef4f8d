import ./site { Page }
import ./sketches { RandomSite, letters, model_reached, model_stranded, sketch }

fn barriers_in(site: Site) -> Barriers { Barriers.of(Crawl.of(site)) }

fn guarded_in(site: Site, barrier: Size) -> Text {
  crawl = Crawl.of(site)
  barriers = Barriers.of(crawl)
  guarded = barriers.guarded(crawl, barrier)
  expect barriers.guarded_count(crawl, barrier) == guarded.size
  letters(guarded.sorted())
}

test "both of two barriers in a row are on every route" {
  site = sketch(5, "ab bc bd de", blocked: "bd")
  barriers = barriers_in(site)
  expect barriers.dominated_counts == [0, 2, 0, 1, 0]
  expect guarded_in(site, 1) == "ce" and guarded_in(site, 3) == "e"
  expect barriers.crossings[4] == Crossing { barrier: 3, depth: 2, after: 1 }
}

test "neither of two barriers side by side is on every route" {
  site = sketch(4, "ab ac bd cd", blocked: "bc")
  expect barriers_in(site).dominated_counts == [0, 0, 0, 0]
  expect guarded_in(site, 1) == "" and guarded_in(site, 2) == ""
}

test "a page is on every route if its versions are between them" {
  site = sketch(7, "af ag fc gc gd", blocked: "bfg", versions: "fb gb")
  expect guarded_in(site, each(5, 6)) == "cd"
}

test "a version's allowed address is a way round, and so is another barrier" {
  expect guarded_in(sketch(6, "ae af? ec fc fd", versions: "eb fb"), 5) == "d"
  expect guarded_in(sketch(7, "af? ag? ae fc gd ec", blocked: "e", versions: "fb gb"), 5) == "bd"
}

test "the route with the fewest barriers wins over the shortest" {
  barriers = barriers_in(sketch(7, "ab bc cg ad de ef fg", blocked: "bcf"))
  expect barriers.crossings[6] == Crossing { barrier: 5, depth: 1, after: none }
}

test "nothing guards an orphan, even one that a blocked orphan links to" {
  barriers = barriers_in(sketch(4, "ab cd", blocked: "bc"))
  expect barriers.crossings[3] is none and barriers.dominated_counts == [0, 0, 0, 0]
}

const every_page: List<Int> = [0, 1, 2, 3, 4, 5, 6]

test "a page is guarded if opening all the others doesn't bring it back" (random: RandomSite) {
  site = random.build()
  barriers = barriers_in(site)
  for barrier in every_page {
    around = model_reached(site, every_page.filter(page => page != barrier))
    guarded = model_stranded(site)
      .filter(page => model_reached(site, every_page).has(page) and not around.has(page))
    expect guarded_in(site, barrier) == letters(guarded)
    expect barriers.dominated_counts[barrier] == guarded.size
  }
}

test "the crossings lead to a page, and no fewer would" (random: RandomSite) {
  site = random.build()
  barriers = barriers_in(site)
  var fewest = Map<Int, Int>()
  for choice in 0..128 {
    opened = every_page.filter(page => ((choice >> page) & 1) == 1)
    for page in model_reached(site, opened) {
      fewest[page] = min(opened.size, fewest.get(page) else opened.size)
    }
  }

  for page in every_page {
    var opened = List<Int>(), next = barriers.crossings[page]
    while next is some(crossing) {
      opened.push(crossing.barrier)
      next = if crossing.after is some(before) { barriers.crossings[before] } else { none }
    }

    expect opened.size == (fewest.get(page) else 0)
    expect opened.size == (barriers.crossings[page]?.depth else 0)
    expect model_reached(site, opened).has(page) == fewest.has(page)
  }
}
