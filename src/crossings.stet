// Finds the fewest blocked pages that have to be opened to reach each page.
import ./crawl { Crawl }
import ./search { explore, way_into }
import ./site { Link, Site, has_link }

part proofs/depths

// The last of the blocked pages on a route that has as few of them as possible. `depth` counts
// them, and `after` is the one before it.
pub data Crossing { barrier: Size, depth: Size, after: Size? }

// For each page, its last crossing. There's none if it's reached, or if no route leads to it. This
// passes all the barriers of one depth, and explores what's open behind them, before the next.
pub fn last_crossings(crawl: Crawl) -> List<Crossing?> {
  claim are_last_crossings(crawl, result)

  var crossings = List<Crossing?>.filled(crawl.site.pages.size, none)
  var is_marked = List.filled(crossings.size, false), depth = 0
  var newest = explore(crawl.site, crawl.site.starts, edit is_marked)
  proof search.closed_set_has_every_route(crawl.site, crawl.site.starts, [], is_marked)
  loop {
    invariant 0 <= depth and is_explored(crawl, crossings, is_marked, depth)
    invariant are_passed(crawl, crossings, depth)
    invariant is_layer(newest, crossings, is_marked, depth)

    barriers = next_barriers(crawl, crossings, is_marked, newest, depth)
    if barriers.is_empty() { return crossings }
    depth += 1
    newest = pass_all(crawl, barriers, depth, edit crossings, edit is_marked)
  }
}

// The barriers that the report names for a page, first to last.
pub spec fn way_to(crossings: [Crossing?], page: Int) -> [Int] {
  decreases depth_of(crossings, page)

  barrier = barrier_of(crossings, page) else return []
  earlier = crossings[page]?.after else return [barrier]
  if depth_of(crossings, earlier) >= depth_of(crossings, page) { return [] }
  way_to(crossings, earlier) + [barrier]
}

// **Opening the barriers on a page's way brings it back,** and its depth counts them.
pub proof fn way_leads_to_page(crawl: Crawl, crossings: [Crossing?], page: Int) {
  require are_last_crossings(crawl, crossings), is_found(crawl, crossings, page)
  claim crawl.site.can_reach(page, way_to(crossings, page))
  claim way_to(crossings, page).size == depth_of(crossings, page)

  way_is_enough(crawl, crossings, page, way_to(crossings, page))
}

// **No fewer would do,** and whatever is opened, no route leads to a page that wasn't found.
pub proof fn no_shorter_way(crawl: Crawl, crossings: [Crossing?], page: Int, opened: [Int]) {
  require are_last_crossings(crawl, crossings)
  require 0 <= page < crawl.site.pages.size, crawl.site.can_reach(page, opened)
  claim is_found(crawl, crossings, page)
  claim depth_of(crossings, page) <= opened.size

  // A route needs an opened page at each depth on its way.
  limit = depth_of(crossings, page)
  prove every depth in 1..limit + 1 {
    opened.map(each => depth_of(crossings, each)).has(depth)
  } by {
    opens_a_page_at(crawl, crossings, page, opened, depth)
  }

  pigeonhole(
    range_list(1, limit + 1),
    depth => depth,
    opened.map(each => depth_of(crossings, each)),
  )
  is_marked = range_list(0, crossings.size).map(each => is_found(crawl, crossings, each))
  search.closed_set_has_every_route(crawl.site, crawl.site.starts, opened, is_marked)
}

// What a crossing, or the lack of one, says about each page.
pub proof fn crossings_sort_pages(crawl: Crawl, crossings: [Crossing?]) {
  require are_last_crossings(crawl, crossings)
  claim every page in 0..crossings.size {
    crawl.site.has_any_route(page) == is_found(crawl, crossings, page)
      and crawl.site.is_behind_several(page)
        == (crawl.site.is_stranded(page) and depth_of(crossings, page) >= 2)
  } by {
    crossing_sorts_page(crawl, crossings, page)
  }
}

// The unmarked pages that the newest ones link to, each with the barrier that its link is behind.
fn next_barriers(
  crawl: Crawl,
  crossings: [Crossing?],
  is_marked: [Bool],
  newest: [Size],
  depth: Size,
) -> Map<Size, Size?> {
  proved require is_explored(crawl, crossings, is_marked, depth)
  proved require is_layer(newest, crossings, is_marked, depth)
  claim every barrier, after in result { can_come_to(crawl, crossings, barrier, depth + 1, after) }
  claim are_noted(crawl.site.starts, is_marked, result) or depth > 0
  claim every page in newest { are_noted(crawl.site.pages[page].links, is_marked, result) }

  var barriers = Map<Size, Size?>()
  if depth == 0 { note(crawl.site.starts, none, is_marked, edit barriers) }
  for page in newest {
    note(crawl.site.pages[page].links, crossings[page]?.barrier, is_marked, edit barriers)
  }

  barriers
}

fn note(links: [Link], behind: Size?, is_marked: [Bool], edit barriers: Map<Size, Size?>) {
  claim are_noted(links, is_marked, barriers)
  claim every barrier, _ in old barriers { barriers.has(barrier) }
  claim every barrier, after in barriers {
    ((old barriers).has(barrier) and (old barriers)[barrier] == after)
      or (after == behind and has_link(links, barrier))
  }

  for link in links {
    if not is_marked[link.to] and not barriers.has(link.to) { barriers[link.to] = behind }
  }
}

// Returns the pages that are found behind these barriers.
fn pass_all(
  crawl: Crawl,
  barriers: Map<Size, Size?>,
  depth: Size,
  edit crossings: List<Crossing?>,
  edit is_marked: List<Bool>,
) -> List<Size> {
  proved require depth > 0 and is_explored(crawl, crossings, is_marked, depth - 1)
  proved require every barrier, after in barriers {
    can_come_to(crawl, crossings, barrier, depth, after)
  }

  claim is_explored(crawl, crossings, is_marked, depth)
  claim is_layer(result, crossings, is_marked, depth)
  claim adds_to(old crossings, crossings, depth)
  claim every barrier, _ in barriers { is_marked[barrier] }

  var newest = List<Size>()
  for barrier, after in barriers {
    invariant is_layer(newest, crossings, is_marked, depth)

    newest.extend(pass(crawl, Crossing { barrier, depth, after }, edit crossings, edit is_marked))
  }

  newest
}

fn pass(
  crawl: Crawl,
  crossing: Crossing,
  edit crossings: List<Crossing?>,
  edit is_marked: List<Bool>,
) -> List<Size> {
  proved require is_explored(crawl, crossings, is_marked, crossing.depth)
  proved require can_come_to(crawl, crossings, crossing.barrier, crossing.depth, crossing.after)
  claim is_explored(crawl, crossings, is_marked, crossing.depth)
  claim adds_to(old crossings, crossings, crossing.depth)
  claim search.are_newly_marked(result, old is_marked, is_marked)
  claim is_marked[crossing.barrier]

  if is_marked[crossing.barrier] { return [] }
  found = explore(crawl.site, way_into(crossing.barrier), edit is_marked)
  for at, page in found {
    invariant crossings.size == old crossings.size
    invariant every other in 0..crossings.size {
      crossings[other] == if found[..at].has(other) { crossing } else { (old crossings)[other] }
    }

    crossings[page] = crossing
  }

  found
}
