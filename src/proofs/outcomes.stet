// What happens when a webmaster takes the report's advice. In each of these, `changed` are the
// parser's answers afterward, and `after` is the graph's site under those.
part of findings

// **A page is called reachable just when a crawler gets to it by allowed addresses,** following
// only the links that it finds at each. Any other page that's allowed is stranded.
pub proof fn reach_is_exact(found: Findings, map: LinkMap, answers: [Bool]) {
  require found.is_about(map, answers)

  // The pages that are counted are the map's.
  claim found.names.size <= found.crawl.site.pages.size
  claim every at, page in found.crawl.site.pages {
    (page.version_of is none) == (at < found.names.size)
  }

  claim every page in 0..found.names.size {
    found.crawl.is_reached[page] == map.can_reach(page, answers)
      and found.stranded.has(page)
        == (map.is_allowed(page, answers) and not map.can_reach(page, answers))
  }

  place_graph.graph_reaches_the_same(found.graph, map, answers, answers, found.crawl.site)
}

// **Allowing a suggestion's addresses brings back exactly the pages promised,** and loses none.
pub proof fn suggestion_keeps_its_promise(
  found: Findings,
  map: LinkMap,
  answers: [Bool],
  suggestion: Suggestion,
  changed: [Bool],
  after: Site,
) {
  require found.is_about(map, answers), found.suggestions.has(suggestion)
  require advice.is_taken(found.ways_in, [suggestion.page], found.graph, answers, changed)
  require found.graph.has_site(after, changed)
  claim found.ways_in.has(suggestion.page)
  claim every page in found.stranded {
    map.can_reach(page, changed) == found.crawl.site.comes_back(page, suggestion.page)
  }

  claim every page in 0..found.names.size {
    if found.crawl.is_reached[page] { map.can_reach(page, changed) }
  }

  crossings = found.barriers.crossings
  opened: [Int] = [suggestion.page]
  useful_page_is_in_reach(found.crawl, crossings, suggestion.page)
  advice.barrier_has_advice(
    found.ways_in, found.graph, answers, found.crawl, crossings, suggestion.page,
  )
  advice.advice_opens_its_barriers(
    found.ways_in, found.graph, answers, found.crawl, crossings, opened, changed, after,
  )
  search.opening_loses_nothing(found.crawl.site, [], opened)
  place_graph.graph_reaches_the_same(found.graph, map, answers, changed, after)
}

// **Allowing the addresses of a page's barrier, and of those before that, brings it back.**
pub proof fn deep_advice_keeps_its_promise(
  found: Findings,
  map: LinkMap,
  answers: [Bool],
  page: Int,
  changed: [Bool],
  after: Site,
) {
  spec way = way_to(found.barriers.crossings, page)

  require found.is_about(map, answers), found.crawl.site.is_behind_several(page)
  require advice.is_taken(found.ways_in, way, found.graph, answers, changed)
  require found.graph.has_site(after, changed)

  claim every barrier in way {
    0 <= barrier < found.crawl.site.pages.size and found.ways_in.has(barrier)
  }

  claim map.can_reach(page, changed)

  crossings = found.barriers.crossings
  crossings_sort_pages(found.crawl, crossings)
  way_leads_to_page(found.crawl, crossings, page)
  way_is_in_reach(found.crawl, crossings, page)
  prove every barrier in way {
    0 <= barrier < found.crawl.site.pages.size and found.ways_in.has(barrier)
  } by {
    advice.barrier_has_advice(found.ways_in, found.graph, answers, found.crawl, crossings, barrier)
  }

  advice.advice_opens_its_barriers(
    found.ways_in, found.graph, answers, found.crawl, crossings, way, changed, after,
  )
  place_graph.graph_reaches_the_same(found.graph, map, answers, changed, after)
}

// **No address is suggested twice.**
pub proof fn addresses_are_suggested_once(
  found: Findings,
  map: LinkMap,
  answers: [Bool],
  earlier: Size,
  later: Size,
) {
  require found.is_about(map, answers), earlier < later < found.suggestions.size
  claim if found.ways_in.get(found.suggestions[earlier].page) is some(one)
      and found.ways_in.get(found.suggestions[later].page) is some(other) {
    every address in found.graph.addresses { not (one.has(address) and other.has(address)) }
  }

  prove found.suggestions[earlier].page != found.suggestions[later].page
}

// **Allowing one link's addresses brings back no more than opening where it leads.** So the ranking
// misses nothing, and no one link brings back a page that's behind several barriers.
pub proof fn no_opening_is_missed(
  found: Findings,
  map: LinkMap,
  answers: [Bool],
  link: AddressedLink,
  changed: [Bool],
  after: Site,
) {
  require found.is_about(map, answers), found.graph.has_link(link)
  require changed.size == answers.size, found.graph.has_site(after, changed)
  require every number, is_allowed in changed {
    is_allowed == (answers[number] or link.request.has_address(number))
  }

  claim every page in found.stranded {
    if map.can_reach(page, changed) { found.crawl.site.comes_back(page, link.to) }
  }

  advice.site_follows_graph(found.graph, answers, found.crawl.site, changed, after, [link.to])
  advice.nothing_more_comes_back(found.crawl.site, after, [link.to])
  place_graph.graph_reaches_the_same(found.graph, map, answers, changed, after)
}

// **No crawler reaches an orphan,** whatever else is allowed.
pub proof fn orphan_stays_out_of_reach(
  found: Findings,
  map: LinkMap,
  answers: [Bool],
  page: Int,
  changed: [Bool],
  after: Site,
) {
  require found.is_about(map, answers), found.crawl.site.is_orphan(page)
  require place_graph.allows_more(changed, answers), found.graph.has_site(after, changed)
  claim not map.can_reach(page, changed)

  site = found.crawl.site
  all = range_list(0, site.pages.size)
  prove every each in 0..all.size { all[each] == each and all.has(each) }
  advice.nothing_more_comes_back(site, after, all)
  place_graph.graph_reaches_the_same(found.graph, map, answers, changed, after)
}

// **The set of lines brings back every stranded page but the orphans.** Here `after` is the site
// with every line dropped.
pub proof fn set_leaves_only_orphans(found: Findings, trial: Trial, dropped: [Size], after: Site) {
  spec answers = trial.blockers.allowed([])
  spec changed = trial.blockers.allowed(trial.blockers.droppable)

  require found.is_about(trial.map, answers), found.graph.has_site(after, changed)
  require drops.is_enough(trial, dropped),
    every line in dropped { trial.blockers.droppable.has(line) }

  claim every page in 0..found.names.size { found.stranded.has(page) == trial.is_stranded(page) }
  claim every page in found.stranded {
    trial.comes_back(page, dropped) == not found.crawl.site.is_orphan(page)
  }

  site = found.crawl.site
  reach_is_exact(found, trial.map, answers)
  open_site_has_every_route(found.graph, answers, site, changed, after)
  place_graph.graph_reaches_the_same(found.graph, trial.map, answers, changed, after)
  dropping_loses_nothing(trial, dropped, trial.blockers.droppable)
  prove every page in found.stranded {
    if site.is_orphan(page) { not trial.map.can_reach(page, changed) }
  } by {
    orphan_stays_out_of_reach(found, trial.map, answers, page, changed, after)
  }
}

// Once every address is allowed, a crawler can take any route.
proof fn open_site_has_every_route(
  graph: PlaceGraph,
  answers: [Bool],
  site: Site,
  changed: [Bool],
  after: Site,
) {
  require graph.has_known_addresses(), graph.has_site(site, answers), graph.has_site(after, changed)
  require changed.size == graph.addresses.size, every is_allowed in changed { is_allowed }
  claim every page in 0..site.pages.size {
    if site.has_any_route(page) { after.can_reach(page, []) }
  }

  all = range_list(0, site.pages.size)
  is_marked = search.reachable(after, [])
  search.reachable_is_closed(after, [])
  search.closed_set_has_every_route(site, site.starts, all, is_marked)
}

// Opening a page only brings another back if the crawler has already come across it.
proof fn useful_page_is_in_reach(crawl: Crawl, crossings: [Crossing?], opened: Size) {
  require are_last_crossings(crawl, crossings), opened < crossings.size
  require any page in 0..crossings.size { crawl.site.comes_back(page, opened) }
  claim advice.are_in_reach([opened], crawl, crossings), earlier_of(crossings, opened) is none

  if crawl.is_reached[opened] or not can_come_to(crawl, crossings, opened, 1, none) {
    search.closed_set_has_every_route(crawl.site, crawl.site.starts, [opened], crawl.is_reached)
  }
}

proof fn way_is_in_reach(crawl: Crawl, crossings: [Crossing?], page: Int) {
  require are_last_crossings(crawl, crossings)
  claim advice.are_in_reach(way_to(crossings, page), crawl, crossings)
  claim if barrier_of(crossings, page) is some(barrier) { way_to(crossings, page).has(barrier) }
  decreases depth_of(crossings, page)

  if earlier_of(crossings, page) is some(earlier) { way_is_in_reach(crawl, crossings, earlier) }
}
