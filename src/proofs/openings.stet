// Why going on from the first crawl finds the same pages as a new crawl with one page opened.
part of crawl

spec fn has_link(links: [Link], page: Int) -> Bool {
  any link in links { link.to == page }
}

spec fn is_linked(site: Site, is_reached: [Bool], page: Int) -> Bool {
  is_reached.size == site.pages.size
    and (has_link(site.starts, page) or any from in 0..site.pages.size {
      is_reached[from] and has_link(site.pages[from].links, page)
    })
}

proof fn opening_keeps_routes(site: Site, opened: Int, length: Int) {
  require length >= 0
  claim every page in 0..site.pages.size {
    if site.has_route(page, none, length) { site.has_route(page, opened, length) }
  }

  if length > 0 { opening_keeps_routes(site, opened, length - 1) }
}

// **Opening a page never loses another.**
pub proof fn opening_loses_nothing(site: Site, opened: Int, page: Int) {
  require 0 <= page < site.pages.size, site.can_reach(page, none)
  claim site.can_reach(page, opened)

  prove every length: Length {
    if length.links >= 0 and site.has_route(page, none, length.links) {
      site.can_reach(page, opened)
    }
  } by {
    opening_keeps_routes(site, opened, length.links)
  }
}

proof fn first_crawl_is_closed(crawl: Crawl) {
  claim is_closed(crawl.site, none, crawl.is_reached)

  prove every page in 0..crawl.site.pages.size {
    if crawl.is_reached[page] {
      are_followed(crawl.site.pages[page].links, none, crawl.is_reached)
    }
  } by {
    links_are_reached(crawl.site, none, page)
  }
}

proof fn unseen_page_changes_nothing(crawl: Crawl, opened: Int) {
  require 0 <= opened < crawl.site.pages.size, not crawl.is_seen[opened]
  claim every page: Int { not crawl.site.comes_back(page, opened) }

  first_crawl_is_closed(crawl)
  closed_set_has_every_route(crawl.site, opened, crawl.is_reached)
}

proof fn seen_page_can_be_opened(crawl: Crawl, opened: Int) {
  require 0 <= opened < crawl.site.pages.size, crawl.is_seen[opened]
  claim crawl.site.can_reach(opened, opened)

  prove every from in 0..crawl.site.pages.size {
    if crawl.is_reached[from] and has_link(crawl.site.pages[from].links, opened) {
      crawl.site.can_reach(opened, opened)
    }
  } by {
    opening_loses_nothing(crawl.site, opened, from)
    one_more_link(crawl.site, opened, from, opened)
  }
}
