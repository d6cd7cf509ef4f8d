// Why going on from the first crawl finds the same pages as a new crawl with one page opened.
part of crawl

spec fn is_linked(site: Site, is_reached: [Bool], page: Int) -> Bool {
  is_reached.size == site.pages.size
    and (has_link(site.starts, page) or any from in 0..site.pages.size {
      is_reached[from] and has_link(site.pages[from].links, page)
    })
}

proof fn first_crawl_is_closed(crawl: Crawl) {
  claim are_followed(crawl.site.starts, [], crawl.is_reached)
  claim is_closed(crawl.site, [], crawl.is_reached)

  search.reachable_is_closed(crawl.site, [])
}

proof fn unseen_page_changes_nothing(crawl: Crawl, opened: Int) {
  require 0 <= opened < crawl.site.pages.size, not crawl.is_seen[opened]
  claim every page: Int { not crawl.site.comes_back(page, opened) }

  first_crawl_is_closed(crawl)
  closed_set_has_every_route(crawl.site, crawl.site.starts, [opened], crawl.is_reached)
}

proof fn seen_page_can_be_opened(crawl: Crawl, opened: Int) {
  require 0 <= opened < crawl.site.pages.size, crawl.is_seen[opened]
  claim crawl.site.can_reach(opened, [opened])

  search.opening_loses_nothing(crawl.site, [], [opened])
  search.reachable_is_closed(crawl.site, [opened])
}
