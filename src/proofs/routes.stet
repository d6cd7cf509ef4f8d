// Why a search marks exactly the pages that have a route.
part of crawl

spec fn are_reachable(site: Site, links: [Link], opened: Int?) -> Bool {
  every link in links {
    if link.is_allowed or opened == link.to { site.can_reach(link.to, opened) }
  }
}

spec fn are_followed(links: [Link], opened: Int?, is_marked: [Bool]) -> Bool {
  every link in links {
    if link.is_allowed or opened == link.to { link.to < is_marked.size and is_marked[link.to] }
  }
}

// Whether `pages` lists the marks that were added, each once, and no mark was removed.
spec fn are_newly_marked(pages: [Size], before: [Bool], after: [Bool]) -> Bool {
  before.size == after.size
    and (every page in pages { page < after.size and not before[page] })
    and (every page in 0..after.size { after[page] == (before[page] or pages.has(page)) })
    and has_no_repeats(pages)
}

// Whether a crawler could never leave the marked pages.
spec fn is_closed(site: Site, opened: Int?, is_marked: [Bool]) -> Bool {
  is_marked.size == site.pages.size
    and are_followed(site.starts, opened, is_marked)
    and every page in 0..site.pages.size {
      if is_marked[page] { are_followed(site.pages[page].links, opened, is_marked) }
    }
}

proof fn route_reaches(site: Site, opened: Int?, page: Int, length: Length) {
  require length.links >= 0, site.has_route(page, opened, length.links)
  claim site.can_reach(page, opened)
}

proof fn one_more_link(site: Site, opened: Int?, from: Int, to: Int) {
  require 0 <= from < site.pages.size, site.can_reach(from, opened)
  require leads_to(site.pages[from].links, to, opened)
  claim site.can_reach(to, opened)

  prove every length: Length {
    if length.links >= 0 and site.has_route(from, opened, length.links) {
      site.can_reach(to, opened)
    }
  } by {
    route_reaches(site, opened, to, Length { links: length.links + 1 })
  }
}

proof fn links_are_reached(site: Site, opened: Int?, page: Int) {
  require 0 <= page < site.pages.size, site.can_reach(page, opened)
  claim are_reachable(site, site.pages[page].links, opened)

  prove every link in site.pages[page].links {
    if link.is_allowed or opened == link.to { site.can_reach(link.to, opened) }
  } by {
    one_more_link(site, opened, page, link.to)
  }
}

proof fn route_stays_inside(site: Site, opened: Int?, is_marked: [Bool], length: Int) {
  require is_closed(site, opened, is_marked), length >= 0
  claim every page in 0..site.pages.size {
    if site.has_route(page, opened, length) { is_marked[page] }
  }

  if length > 0 { route_stays_inside(site, opened, is_marked, length - 1) }
}

proof fn closed_set_has_every_route(site: Site, opened: Int?, is_marked: [Bool]) {
  require is_closed(site, opened, is_marked)
  claim every page in 0..site.pages.size {
    if site.can_reach(page, opened) { is_marked[page] }
  }

  prove every length: Length {
    if length.links >= 0 {
      every page in 0..site.pages.size {
        if site.has_route(page, opened, length.links) { is_marked[page] }
      }
    }
  } by {
    route_stays_inside(site, opened, is_marked, length.links)
  }
}

// **A crawler never reaches a blocked page.**
pub proof fn reached_page_is_allowed(site: Site, page: Int) {
  require 0 <= page < site.pages.size, site.can_reach(page, none)
  claim site.pages[page].is_allowed

  closed_set_has_every_route(site, none, site.pages.map(each => each.is_allowed))
}
