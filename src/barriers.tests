import ./site { Page }
import ./sketches { RandomSite, model_reached, model_stranded, sketch }

fn barriers_in(site: Site) -> Barriers { Barriers.of(Crawl.of(site)) }

test "both of two barriers in a row are on every route" {
  barriers = barriers_in(sketch(5, "ab bc bd de", blocked: "bd"))
  expect barriers.guarded_counts == [0, 2, 0, 1, 0]
  expect barriers.guards.has(1, 4) and barriers.guards.has(3, 4) and not barriers.guards.has(3, 2)
  expect barriers.crossings[4] == Crossing { barrier: 3, depth: 2, after: 1 }
}

test "neither of two barriers side by side is on every route" {
  barriers = barriers_in(sketch(4, "ab ac bd cd", blocked: "bc"))
  expect barriers.guarded_counts == [0, 0, 0, 0]
  expect not barriers.guards.has(1, 3) and not barriers.guards.has(2, 3)
}

test "the route with the fewest barriers wins over the shortest" {
  barriers = barriers_in(sketch(7, "ab bc cg ad de ef fg", blocked: "bcf"))
  expect barriers.crossings[6] == Crossing { barrier: 5, depth: 1, after: none }
}

test "nothing guards an orphan, even one that a blocked orphan links to" {
  barriers = barriers_in(sketch(4, "ab cd", blocked: "bc"))
  expect barriers.crossings[3] is none and barriers.guarded_counts == [0, 0, 0, 0]
}

const every_page: List<Int> = [0, 1, 2, 3, 4, 5, 6]

test "a page is guarded if opening all the others doesn't bring it back" (random: RandomSite) {
  site = random.build()
  barriers = barriers_in(site)
  for barrier in every_page {
    around = model_reached(site, every_page.filter(page => page != barrier))
    guarded = model_stranded(site)
      .filter(page => model_reached(site, every_page).has(page) and not around.has(page))
    expect model_stranded(site).filter(page => barriers.guards.has(barrier, page)) == guarded
    expect barriers.guarded_counts[barrier] == guarded.size
  }
}

test "the crossings lead to a page, and no fewer would" (random: RandomSite) {
  site = random.build()
  barriers = barriers_in(site)
  var fewest = Map<Int, Int>()
  for choice in 0..128 {
    opened = every_page.filter(page => ((choice >> page) & 1) == 1)
    for page in model_reached(site, opened) {
      fewest[page] = min(opened.size, fewest.get(page) else opened.size)
    }
  }

  for page in every_page {
    var opened = List<Int>(), next = barriers.crossings[page]
    while next is some(crossing) {
      opened.push(crossing.barrier)
      next = if crossing.after is some(before) { barriers.crossings[before] } else { none }
    }

    expect opened.size == (fewest.get(page) else 0)
    expect opened.size == (barriers.crossings[page]?.depth else 0)
    expect model_reached(site, opened).has(page) == fewest.has(page)
  }
}
