// Why a page that a search round a barrier misses has that barrier on every route.
part of crawl

// Whether these links lead to marked pages, but for blocked ones to a version of the shut page.
spec fn go_around(site: Site, links: [Link], shut: Int, is_marked: [Bool]) -> Bool {
  every link in links {
    if link.is_allowed or site.whole(link.to) != shut { is_marked.get(link.to) == true }
  }
}

spec fn has_gone_around(site: Site, shut: Int, is_marked: [Bool], waiting: [Size]) -> Bool {
  is_marked.size == site.pages.size
    and go_around(site, site.starts, shut, is_marked)
    and every page in 0..is_marked.size {
      if is_marked[page] and not waiting.has(page) {
        go_around(site, site.pages[page].links, shut, is_marked)
      }
    }
}

proof fn unmarked_pages_must_cross(site: Site, barrier: Size, is_marked: [Bool]) {
  require has_gone_around(site, site.whole(barrier), is_marked, [])
  claim every page in 0..is_marked.size { is_marked[page] or site.must_cross(barrier, page) }

  prove every opened: List<Int> {
    if every each in opened { site.whole(each) != site.whole(barrier) } {
      every page in 0..is_marked.size { is_marked[page] or not site.can_reach(page, opened) }
    }
  } by {
    closed_set_has_every_route(site, site.starts, opened, is_marked)
  }
}
