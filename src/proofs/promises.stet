// Why allowing the addresses of one link does the same as opening every link to its page.
part of advice

spec fn comes_after(crossings: [Crossing?], page: Int, behind: Size?) -> Bool {
  barrier_of(crossings, page) is not none and earlier_of(crossings, page) == behind
}

spec fn are_offered(
  links: [AddressedLink],
  behind: Size?,
  crossings: [Crossing?],
  chosen: Map<Size, AddressedLink>,
) -> Bool {
  every link in links {
    if comes_after(crossings, link.to, behind) { chosen.has(link.to) }
  }
}

// All that's known of the advice for a site.
pub spec fn is_advice(
  ways: Map<Size, List<Text>>,
  graph: PlaceGraph,
  answers: [Bool],
  crawl: Crawl,
  crossings: [Crossing?],
) -> Bool {
  graph.has_site(crawl.site, answers)
    and graph.has_one_place_per_address()
    and are_last_crossings(crawl, crossings)
    and are_ways_in(ways, graph, answers, crawl, crossings)
}

// Whether the crawler comes to each of these barriers, once it has passed the others.
pub spec fn are_in_reach(barriers: [Int], crawl: Crawl, crossings: [Crossing?]) -> Bool {
  every barrier in barriers {
    barrier_of(crossings, barrier) is not none
      and can_come_to(
        crawl,
        crossings,
        barrier,
        depth_of(crossings, barrier),
        earlier_of(crossings, barrier),
      )
      and (if earlier_of(crossings, barrier) is some(earlier) {
        barriers.has(earlier)
      } else {
        true
      })
  }
}

pub proof fn barrier_has_advice(
  ways: Map<Size, List<Text>>,
  graph: PlaceGraph,
  answers: [Bool],
  crawl: Crawl,
  crossings: [Crossing?],
  barrier: Size,
) {
  require is_advice(ways, graph, answers, crawl, crossings),
    barrier_of(crossings, barrier) is not none
  require can_come_to(
    crawl,
    crossings,
    barrier,
    depth_of(crossings, barrier),
    earlier_of(crossings, barrier),
  )
  claim ways.has(barrier)

  prove every from, page in crawl.site.pages {
    every at, link in page.links {
      if link.to == barrier
          and is_found(crawl, crossings, from)
          and barrier_of(crossings, from) == earlier_of(crossings, barrier) {
        is_entrance(graph, crawl, crossings, graph.links[from][at])
      }
    }
  }
}

// Whether the links that have become allowed all lead to opened pages, and none has been blocked.
spec fn opens_only(before: [Link], after: [Link], opened: [Int]) -> Bool {
  before.size == after.size and every at, link in before {
    after[at].to == link.to
      and (after[at].is_allowed == link.is_allowed
        or (after[at].is_allowed and opened.has(link.to)))
  }
}

spec fn site_opens_only(before: Site, after: Site, opened: [Int]) -> Bool {
  before.pages.size == after.pages.size
    and opens_only(before.starts, after.starts, opened)
    and every at, page in before.pages { opens_only(page.links, after.pages[at].links, opened) }
}

// A site's links are the graph's, so it's enough to know which of those have become allowed.
pub proof fn site_follows_graph(
  graph: PlaceGraph,
  answers: [Bool],
  before: Site,
  changed: [Bool],
  after: Site,
  opened: [Int],
) {
  require graph.has_site(before, answers), graph.has_site(after, changed)
  require every link: AddressedLink {
    if graph.has_link(link) {
      link.request.is_open(changed) == link.request.is_open(answers)
        or (link.request.is_open(changed) and opened.has(link.to))
    }
  }

  claim site_opens_only(before, after, opened)

  prove every place, links in graph.links {
    opens_only(before.pages[place].links, after.pages[place].links, opened)
  } by {
    prove every at in 0..links.size { graph.has_link(links[at]) }
  }
}

proof fn advice_opens_only_its_barriers(
  ways: Map<Size, List<Text>>,
  graph: PlaceGraph,
  answers: [Bool],
  crawl: Crawl,
  crossings: [Crossing?],
  opened: [Int],
  changed: [Bool],
  after: Site,
) {
  require is_advice(ways, graph, answers, crawl, crossings),
    is_taken(ways, opened, graph, answers, changed)
  require graph.has_site(after, changed)
  claim site_opens_only(crawl.site, after, opened)

  prove every link: AddressedLink {
    if graph.has_link(link) {
      link.request.is_open(changed) == link.request.is_open(answers)
        or (link.request.is_open(changed) and opened.has(link.to))
    }
  }
}

// The pages that are reached afterward are closed under the old links, and the other way round.
proof fn old_links_still_lead(before: Site, after: Site, opened: [Int]) {
  require site_opens_only(before, after, opened)
  claim are_followed(before.starts, [], reachable(after, []))
    and is_closed(before, [], reachable(after, []))

  search.reachable_is_closed(after, [])
}

pub proof fn nothing_more_comes_back(before: Site, after: Site, opened: [Int]) {
  require site_opens_only(before, after, opened)
  claim every page in 0..before.pages.size {
    if after.can_reach(page, []) { before.can_reach(page, opened) }
  }

  search.reachable_is_closed(before, opened)
  search.closed_set_has_every_route(after, after.starts, [], reachable(before, opened))
}

proof fn barrier_is_passed(
  ways: Map<Size, List<Text>>,
  graph: PlaceGraph,
  answers: [Bool],
  crawl: Crawl,
  crossings: [Crossing?],
  opened: [Int],
  changed: [Bool],
  after: Site,
  barrier: Size,
) {
  require is_advice(ways, graph, answers, crawl, crossings),
    is_taken(ways, opened, graph, answers, changed)
  require graph.has_site(after, changed),
    are_in_reach(opened, crawl, crossings),
    opened.has(barrier)
  claim after.can_reach(barrier, [])
  decreases depth_of(crossings, barrier)

  advice_opens_only_its_barriers(ways, graph, answers, crawl, crossings, opened, changed, after)
  old_links_still_lead(crawl.site, after, opened)
  if earlier_of(crossings, barrier) is some(earlier) {
    barrier_is_passed(ways, graph, answers, crawl, crossings, opened, changed, after, earlier)
    search.closed_set_has_every_route(
      crawl.site,
      search.way_into(earlier),
      [],
      reachable(after, []),
    )
  } else {
    search.closed_set_has_every_route(crawl.site, crawl.site.starts, [], reachable(after, []))
  }

  // The crawler has the page that the advice's link is on, and may now follow that link.
  prove every from in 0..crossings.size {
    if is_found(crawl, crossings, from)
        and barrier_of(crossings, from) == earlier_of(crossings, barrier) {
      after.can_reach(from, [])
    }
  }

  barrier_has_advice(ways, graph, answers, crawl, crossings, barrier)
  prove any link: AddressedLink {
    link.to == barrier
      and is_entrance(graph, crawl, crossings, link)
      and link.request.is_open(changed)
  }

  search.reachable_is_closed(after, [])
}

// Taking the advice for some barriers does the same as opening every link to them.
pub proof fn advice_opens_its_barriers(
  ways: Map<Size, List<Text>>,
  graph: PlaceGraph,
  answers: [Bool],
  crawl: Crawl,
  crossings: [Crossing?],
  opened: [Int],
  changed: [Bool],
  after: Site,
) {
  require is_advice(ways, graph, answers, crawl, crossings),
    is_taken(ways, opened, graph, answers, changed)
  require graph.has_site(after, changed), are_in_reach(opened, crawl, crossings)
  claim every page in 0..crossings.size {
    after.can_reach(page, []) == crawl.site.can_reach(page, opened)
  }

  advice_opens_only_its_barriers(ways, graph, answers, crawl, crossings, opened, changed, after)
  nothing_more_comes_back(crawl.site, after, opened)
  old_links_still_lead(crawl.site, after, opened)
  prove every barrier in opened { after.can_reach(barrier, []) } by {
    barrier_is_passed(ways, graph, answers, crawl, crossings, opened, changed, after, barrier)
  }

  search.closed_set_has_every_route(crawl.site, crawl.site.starts, opened, reachable(after, []))
}
