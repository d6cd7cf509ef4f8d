// Finds the pages that a crawler reaches, and those that are stranded.
import ./search { are_followed, closed_set_has_every_route, explore, is_closed, way_into }
import ./site { Link, Site, has_link, has_no_repeats }

part proofs/openings, proofs/detours

pub type Crawl { pub readonly site: Site, pub readonly is_reached: List<Bool>, is_seen: List<Bool> }
  // A page is reached if, and only if, an allowed route leads to it.
  claim @is_reached.size == @site.pages.size
  claim every page in 0..@site.pages.size { @is_reached[page] == @site.can_reach(page, []) }

  // A page is seen if the crawler comes across a link to it, whether or not it may follow that.
  claim @is_seen.size == @site.pages.size
  claim every page in 0..@site.pages.size { @is_seen[page] == is_linked(@site, @is_reached, page) }

pub fn Crawl.of(take site: Site) -> Crawl {
  claim identical(result.site, old site)

  var is_reached = List.filled(site.pages.size, false)
  _ = explore(site, site.starts, edit is_reached)
  proof closed_set_has_every_route(site, site.starts, [], is_reached)
  is_seen = linked_pages(site, is_reached)
  Crawl { site, is_reached, is_seen }
}

fn linked_pages(site: Site, is_reached: [Bool]) -> List<Bool> {
  require is_reached.size == site.pages.size
  claim result.size == site.pages.size
  claim every page in 0..result.size { result[page] == is_linked(site, is_reached, page) }

  var is_target = List.filled(site.pages.size, false)
  mark_targets(site.starts, edit is_target)
  for at, page in site.pages {
    invariant every to in 0..is_target.size {
      is_target[to]
        == (has_link(site.starts, to)
          or any from in 0..at { is_reached[from] and has_link(site.pages[from].links, to) })
    }

    if is_reached[at] { mark_targets(page.links, edit is_target) }
  }

  is_target
}

fn mark_targets(links: [Link], edit is_target: List<Bool>) {
  claim is_target.size == old is_target.size
  claim every page in 0..is_target.size {
    is_target[page] == ((old is_target)[page] or has_link(links, page))
  }

  for link in links { is_target[link.to] = true }
}

pub fn Crawl.is_stranded(self, page: Size) -> Bool {
  claim result == @site.is_stranded(page)

  @site.pages[page].may_be_stranded() and not @is_reached[page]
}

// The pages that crawlers may read but can't reach, in order.
pub fn Crawl.stranded(self) -> List<Int> {
  // **No page with an allowed route is called stranded,** nor is a blocked page, and none is
  // missed.
  claim every page: Int { result.has(page) == @site.is_stranded(page) }
  claim result == range_list(0, @site.pages.size).filter(page => @site.is_stranded(page))

  var stranded = List<Int>()
  for at in 0..@site.pages.size {
    if @is_stranded(at) { stranded.push(at) }
  }

  stranded
}

pub data Counts { pages: Size, reached: Size, stranded: Size, blocked: Size }

pub fn Crawl.counts(self) -> Counts {
  spec numbers = range_list(0, @site.pages.size)
  claim result.pages == numbers.count(page => not @site.is_version(page))
  claim result.reached
    == numbers.count(page => not @site.is_version(page) and @site.can_reach(page, []))
  claim result.stranded == numbers.count(page => @site.is_stranded(page))
  claim result.blocked
    == numbers.count(page => not @site.is_version(page) and not @site.pages[page].is_allowed)

  // **Every page is counted once,** since a page that's reached is an allowed one.
  claim result.reached + result.stranded + result.blocked == result.pages

  var counts = Counts { pages: 0, reached: 0, stranded: 0, blocked: 0 }
  for at, page in @site.pages {
    if page.version_of is not none { continue }
    counts.pages += 1
    if @is_reached[at] {
      proof search.reached_page_is_allowed(@site, at)
      counts.reached += 1
    } else if page.is_allowed {
      counts.stranded += 1
    } else {
      counts.blocked += 1
    }
  }

  counts
}

// The stranded pages that come back if this page alone is opened, nearest first.
pub fn Crawl.brought_back(self, opened: Size) -> List<Size> {
  require opened < @site.pages.size

  // **Opening a page brings back exactly these pages,** and none is counted twice.
  claim every page: Size { result.has(page) == @site.comes_back(page, opened) }
  claim has_no_repeats(result)

  if not @is_seen[opened] {
    proof unseen_page_changes_nothing(self, opened)
    return []
  }

  // Going on from the first crawl, and not starting again, keeps thousands of openings cheap.
  var is_marked = @is_reached
  found = explore(@site, way_into(opened), edit is_marked)
  proof seen_page_can_be_opened(self, opened)
  proof search.routes_go_on(@site, opened, [opened])
  proof first_crawl_is_closed(self)
  proof closed_set_has_every_route(@site, @site.starts, [opened], is_marked)
  found.filter(page => @site.pages[page].may_be_stranded())
}

// Marks the pages that have a route with no blocked link to any version of the barrier's page.
pub fn Crawl.around(self, barrier: Size) -> List<Bool> {
  claim result.size == @site.pages.size
  claim every page in 0..result.size { result[page] or @site.must_cross(barrier, page) }

  shut = @site.whole(barrier)
  var is_marked = @is_reached, waiting = List<Size>()
  for page, is_seen in @is_seen {
    invariant is_marked.size == @site.pages.size
    invariant every other in 0..is_marked.size {
      is_marked[other] == (@is_reached[other] or waiting.has(other))
        and (other >= page or not @is_seen[other] or @site.whole(other) == shut or is_marked[other])
    }

    if is_seen and not is_marked[page] and @site.whole(page) != shut {
      is_marked[page] = true
      waiting.push(page)
    }
  }

  proof first_crawl_is_closed(self)
  while waiting.pop() is some(page) {
    invariant has_gone_around(@site, shut, is_marked, waiting)

    for at, link in @site.pages[page].links {
      invariant has_gone_around(@site, shut, is_marked, waiting + [page])
      invariant go_around(@site, @site.pages[page].links[..at], shut, is_marked)

      if not is_marked[link.to] and (link.is_allowed or @site.whole(link.to) != shut) {
        is_marked[link.to] = true
        waiting.push(link.to)
      }
    }
  }

  proof unmarked_pages_must_cross(@site, barrier, is_marked)
  is_marked
}
