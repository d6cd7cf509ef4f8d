// Why passing barriers a depth at a time finds the fewest that lead to each page.
part of crossings

pub spec fn depth_of(crossings: [Crossing?], page: Int) -> Int {
  if 0 <= page < crossings.size and crossings[page] is some(last) { last.depth } else { 0 }
}

pub spec fn barrier_of(crossings: [Crossing?], page: Int) -> Size? {
  if 0 <= page < crossings.size and crossings[page] is some(last) { last.barrier } else { none }
}

pub spec fn earlier_of(crossings: [Crossing?], page: Int) -> Size? {
  if 0 <= page < crossings.size and crossings[page] is some(last) { last.after } else { none }
}

// Whether the page is reached, or has a crossing.
pub spec fn is_found(crawl: Crawl, crossings: [Crossing?], page: Int) -> Bool {
  0 <= page < crawl.site.pages.size
    and (crawl.is_reached[page] or barrier_of(crossings, page) is not none)
}

// Whether a link leads to the barrier from behind the one that it comes `after`.
pub spec fn can_come_to(
  crawl: Crawl,
  crossings: [Crossing?],
  barrier: Int,
  depth: Int,
  after: Size?,
) -> Bool {
  0 <= barrier < crawl.site.pages.size
    and (match after {
      none => depth == 1
      some(earlier) =>
        barrier_of(crossings, earlier) == earlier and depth == depth_of(crossings, earlier) + 1
    })
    and ((after is none and has_link(crawl.site.starts, barrier))
      or any from in 0..crawl.site.pages.size {
        is_found(crawl, crossings, from)
          and barrier_of(crossings, from) == after
          and has_link(crawl.site.pages[from].links, barrier)
      })
}

// Whether each crossing is on a real route to its page.
pub spec fn are_real(crawl: Crawl, crossings: [Crossing?]) -> Bool {
  crossings.size == crawl.site.pages.size and every page in 0..crossings.size {
    if crossings[page] is some(last) {
      not crawl.is_reached[page]
        and can_come_to(crawl, crossings, last.barrier, last.depth, last.after)
        and crossings[last.barrier] == last
        and crawl.site.can_reach_from(way_into(last.barrier), page, [])
    }
  }
}

// Whether these links, or the allowed ones among them, lead to found pages no deeper than `limit`.
pub spec fn stay_within(
  crawl: Crawl,
  crossings: [Crossing?],
  links: [Link],
  only_allowed: Bool,
  limit: Int,
) -> Bool {
  every link in links {
    if link.is_allowed or not only_allowed {
      is_found(crawl, crossings, link.to) and depth_of(crossings, link.to) <= limit
    }
  }
}

// Whether no allowed link leads deeper.
pub spec fn are_level(crawl: Crawl, crossings: [Crossing?]) -> Bool {
  stay_within(crawl, crossings, crawl.site.starts, true, 0)
    and every page in 0..crawl.site.pages.size {
      if is_found(crawl, crossings, page) {
        stay_within(crawl, crossings, crawl.site.pages[page].links, true, depth_of(crossings, page))
      }
    }
}

// Whether no link leads more than one deeper, from the pages that are above this depth.
pub spec fn are_passed(crawl: Crawl, crossings: [Crossing?], depth: Int) -> Bool {
  (depth <= 0 or stay_within(crawl, crossings, crawl.site.starts, false, 1))
    and every page in 0..crawl.site.pages.size {
      if is_found(crawl, crossings, page) and depth_of(crossings, page) < depth {
        stay_within(
          crawl,
          crossings,
          crawl.site.pages[page].links,
          false,
          depth_of(crossings, page) + 1,
        )
      }
    }
}

pub spec fn are_last_crossings(crawl: Crawl, crossings: [Crossing?]) -> Bool {
  are_real(crawl, crossings)
    and are_level(crawl, crossings)
    and stay_within(crawl, crossings, crawl.site.starts, false, 1)
    and every page in 0..crawl.site.pages.size {
      if is_found(crawl, crossings, page) {
        stay_within(
          crawl,
          crossings,
          crawl.site.pages[page].links,
          false,
          depth_of(crossings, page) + 1,
        )
      }
    }
}

spec fn is_explored(crawl: Crawl, crossings: [Crossing?], is_marked: [Bool], depth: Int) -> Bool {
  are_real(crawl, crossings)
    and are_level(crawl, crossings)
    and is_marked.size == crossings.size
    and every page in 0..crossings.size {
      is_marked[page] == is_found(crawl, crossings, page) and depth_of(crossings, page) <= depth
    }
}

// Whether `pages` are the marked pages of this depth.
spec fn is_layer(pages: [Size], crossings: [Crossing?], is_marked: [Bool], depth: Int) -> Bool {
  (every page in pages { page < is_marked.size }) and every page in 0..is_marked.size {
    pages.has(page) == (is_marked[page] and depth_of(crossings, page) == depth)
  }
}

spec fn are_noted(links: [Link], is_marked: [Bool], barriers: Map<Size, Size?>) -> Bool {
  every link in links { is_marked.get(link.to) == true or barriers.has(link.to) }
}

// Whether the only changes are new crossings of this depth.
spec fn adds_to(before: [Crossing?], after: [Crossing?], depth: Int) -> Bool {
  before.size == after.size and every page in 0..after.size {
    after[page] == before[page] or (before[page] is none and depth_of(after, page) == depth)
  }
}

proof fn way_is_enough(crawl: Crawl, crossings: [Crossing?], page: Int, opened: [Int]) {
  require are_real(crawl, crossings), is_found(crawl, crossings, page)
  require every barrier in way_to(crossings, page) { opened.has(barrier) }
  claim crawl.site.can_reach(page, opened)
  claim way_to(crossings, page).size == depth_of(crossings, page)
  claim every barrier in way_to(crossings, page) { 0 <= barrier < crossings.size }
  decreases depth_of(crossings, page)

  search.opening_loses_nothing(crawl.site, [], opened)
  search.reachable_is_closed(crawl.site, opened)
  if crossings[page] is some(last) {
    if last.after is some(earlier) {
      way_is_enough(crawl, crossings, earlier, opened)
      search.routes_go_on(crawl.site, earlier, opened)
    }

    search.routes_go_on(crawl.site, last.barrier, opened)
  }
}

// If none were opened, a crawler could never leave the pages above this depth.
proof fn opens_a_page_at(
  crawl: Crawl,
  crossings: [Crossing?],
  page: Int,
  opened: [Int],
  depth: Int,
) {
  require are_last_crossings(crawl, crossings), 1 <= depth <= depth_of(crossings, page)
  require crawl.site.can_reach(page, opened)
  claim any each in opened { depth_of(crossings, each) == depth }

  if every each in opened { depth_of(crossings, each) != depth } {
    is_above = range_list(0, crossings.size)
      .map(each => is_found(crawl, crossings, each) and depth_of(crossings, each) < depth)
    search.closed_set_has_every_route(crawl.site, crawl.site.starts, opened, is_above)
  }
}

proof fn crossing_sorts_page(crawl: Crawl, crossings: [Crossing?], page: Int) {
  require are_last_crossings(crawl, crossings), 0 <= page < crossings.size
  claim crawl.site.has_any_route(page) == is_found(crawl, crossings, page)
  claim crawl.site.is_behind_several(page)
    == (crawl.site.is_stranded(page) and depth_of(crossings, page) >= 2)

  all = range_list(0, crawl.site.pages.size)
  prove every each in 0..all.size { all[each] == each and all.has(each) }
  if crawl.site.has_any_route(page) { no_shorter_way(crawl, crossings, page, all) }
  if is_found(crawl, crossings, page) {
    way_is_enough(crawl, crossings, page, way_to(crossings, page))
    search.opening_loses_nothing(crawl.site, way_to(crossings, page), all)
  }

  prove every opened in 0..crossings.size {
    if crawl.site.comes_back(page, opened) { depth_of(crossings, page) <= 1 }
  } by {
    no_shorter_way(crawl, crossings, page, [opened])
  }

  if crossings[page] is some(last) and last.depth < 2 {
    way_is_enough(crawl, crossings, page, [last.barrier])
  }
}
