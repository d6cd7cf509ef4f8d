// What happens when a webmaster takes the report's advice. In each of these, `changed` are the
// parser's answers afterward, and `after` is the site under those.
part of findings

// **Allowing a suggestion's addresses brings back exactly the pages promised,** and loses none.
pub proof fn suggestion_keeps_its_promise(
  found: Findings,
  map: LinkMap,
  answers: [Bool],
  suggestion: Suggestion,
  changed: [Bool],
  after: Site,
) {
  require found.is_about(map, answers), found.suggestions.has(suggestion)
  require advice.is_taken(found.ways_in, [suggestion.page], found.graph, answers, changed)
  require found.graph.has_site(after, changed)
  claim found.ways_in.has(suggestion.page)
  claim every page in found.stranded {
    after.can_reach(page, []) == found.crawl.site.comes_back(page, suggestion.page)
  }

  claim every page, is_reached in found.crawl.is_reached {
    if is_reached { after.can_reach(page, []) }
  }

  crossings = found.barriers.crossings
  opened: [Int] = [suggestion.page]
  useful_page_is_in_reach(found.crawl, crossings, suggestion.page)
  advice.barrier_has_advice(
    found.ways_in, found.graph, answers, found.crawl, crossings, suggestion.page,
  )
  advice.advice_opens_its_barriers(
    found.ways_in, found.graph, answers, found.crawl, crossings, opened, changed, after,
  )
  search.opening_loses_nothing(found.crawl.site, [], opened)
}

// **Allowing the addresses of a page's barrier, and of those before that, brings it back.**
pub proof fn deep_advice_keeps_its_promise(
  found: Findings,
  map: LinkMap,
  answers: [Bool],
  page: Int,
  changed: [Bool],
  after: Site,
) {
  spec way = way_to(found.barriers.crossings, page)

  require found.is_about(map, answers), found.crawl.site.is_behind_several(page)
  require advice.is_taken(found.ways_in, way, found.graph, answers, changed)
  require found.graph.has_site(after, changed)

  claim every barrier in way {
    0 <= barrier < found.names.size and found.ways_in.has(barrier)
  }

  claim after.can_reach(page, [])

  crossings = found.barriers.crossings
  crossings_sort_pages(found.crawl, crossings)
  way_leads_to_page(found.crawl, crossings, page)
  way_is_in_reach(found.crawl, crossings, page)
  prove every barrier in way {
    0 <= barrier < found.names.size and found.ways_in.has(barrier)
  } by {
    advice.barrier_has_advice(found.ways_in, found.graph, answers, found.crawl, crossings, barrier)
  }

  advice.advice_opens_its_barriers(
    found.ways_in, found.graph, answers, found.crawl, crossings, way, changed, after,
  )
}

// Opening a page only brings another back if the crawler has already come across it.
proof fn useful_page_is_in_reach(crawl: Crawl, crossings: [Crossing?], opened: Size) {
  require are_last_crossings(crawl, crossings), opened < crossings.size
  require any page in 0..crossings.size { crawl.site.comes_back(page, opened) }
  claim advice.are_in_reach([opened], crawl, crossings), earlier_of(crossings, opened) is none

  if crawl.is_reached[opened] or not can_come_to(crawl, crossings, opened, 1, none) {
    search.closed_set_has_every_route(crawl.site, crawl.site.starts, [opened], crawl.is_reached)
  }

  prove depth_of(crossings, opened) == 1
}

proof fn way_is_in_reach(crawl: Crawl, crossings: [Crossing?], page: Int) {
  require are_last_crossings(crawl, crossings)
  claim advice.are_in_reach(way_to(crossings, page), crawl, crossings)
  claim if barrier_of(crossings, page) is some(barrier) { way_to(crossings, page).has(barrier) }
  decreases depth_of(crossings, page)

  if earlier_of(crossings, page) is some(earlier) { way_is_in_reach(crawl, crossings, earlier) }
}
