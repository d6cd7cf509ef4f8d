// Why going on from the first crawl finds the same pages as a new crawl with one page opened.
part of crawl

spec fn is_linked(site: Site, is_reached: [Bool], page: Int) -> Bool {
  is_reached.size == site.pages.size
    and (has_link(site.starts, page) or any from in 0..site.pages.size {
      is_reached[from] and has_link(site.pages[from].links, page)
    })
}

proof fn first_crawl_is_closed(crawl: Crawl) {
  claim are_followed(crawl.site.starts, [], crawl.is_reached)
  claim is_closed(crawl.site, [], crawl.is_reached)

  search.reachable_is_closed(crawl.site, [])
}

proof fn unseen_page_changes_nothing(crawl: Crawl, opened: Int) {
  require 0 <= opened < crawl.site.pages.size, not crawl.is_seen[opened]
  claim every page: Int { not crawl.site.comes_back(page, opened) }

  first_crawl_is_closed(crawl)
  closed_set_has_every_route(crawl.site, crawl.site.starts, [opened], crawl.is_reached)
}

proof fn seen_page_can_be_opened(crawl: Crawl, opened: Int) {
  require 0 <= opened < crawl.site.pages.size, crawl.is_seen[opened]
  claim crawl.site.can_reach(opened, [opened])

  search.opening_loses_nothing(crawl.site, [], [opened])
  search.reachable_is_closed(crawl.site, [opened])
}

// Whether these links lead to marked pages, but for blocked ones to a version of the shut page.
spec fn go_around(site: Site, links: [Link], shut: Int, is_marked: [Bool]) -> Bool {
  every link in links {
    if link.is_allowed or site.whole(link.to) != shut { is_marked.get(link.to) == true }
  }
}

spec fn has_gone_around(site: Site, shut: Int, is_marked: [Bool], waiting: [Size]) -> Bool {
  is_marked.size == site.pages.size
    and go_around(site, site.starts, shut, is_marked)
    and every page in 0..is_marked.size {
      if is_marked[page] and not waiting.has(page) {
        go_around(site, site.pages[page].links, shut, is_marked)
      }
    }
}

proof fn unmarked_pages_must_cross(site: Site, barrier: Size, is_marked: [Bool]) {
  require has_gone_around(site, site.whole(barrier), is_marked, [])
  claim every page in 0..is_marked.size { is_marked[page] or site.must_cross(barrier, page) }

  prove every opened: List<Int> {
    if every each in opened { site.whole(each) != site.whole(barrier) } {
      every page in 0..is_marked.size { is_marked[page] or not site.can_reach(page, opened) }
    }
  } by {
    closed_set_has_every_route(site, site.starts, opened, is_marked)
  }
}
