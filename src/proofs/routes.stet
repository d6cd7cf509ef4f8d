// Why a search marks exactly the pages that have a route.
part of search

spec fn are_reachable(site: Site, entrances: [Link], links: [Link], opened: [Int]) -> Bool {
  every link in links {
    if link.is_allowed or opened.has(link.to) { site.can_reach_from(entrances, link.to, opened) }
  }
}

// Whether a crawler could never leave the marked pages.
pub spec fn is_closed(site: Site, opened: [Int], is_marked: [Bool]) -> Bool {
  is_marked.size == site.pages.size and every page in 0..site.pages.size {
    if is_marked[page] { are_followed(site.pages[page].links, opened, is_marked) }
  }
}

// A mark for each page that a crawler reaches.
pub spec fn reachable(site: Site, opened: [Int]) -> [Bool] {
  claim result.size == site.pages.size
  claim every page in 0..result.size { result[page] == site.can_reach(page, opened) }

  range_list(0, site.pages.size).map(page => site.can_reach(page, opened))
}

proof fn route_reaches(site: Site, entrances: [Link], opened: [Int], page: Int, length: Length) {
  require length.links >= 0, site.has_route(entrances, page, opened, length.links)
  claim site.can_reach_from(entrances, page, opened)
}

proof fn one_more_link(site: Site, entrances: [Link], opened: [Int], from: Int, to: Int) {
  require 0 <= from < site.pages.size, site.can_reach_from(entrances, from, opened)
  require leads_to(site.pages[from].links, to, opened)
  claim site.can_reach_from(entrances, to, opened)

  prove every length: Length {
    if length.links >= 0 and site.has_route(entrances, from, opened, length.links) {
      site.can_reach_from(entrances, to, opened)
    }
  } by {
    route_reaches(site, entrances, opened, to, Length { links: length.links + 1 })
  }
}

proof fn links_are_reached(site: Site, entrances: [Link], opened: [Int], page: Int) {
  require 0 <= page < site.pages.size, site.can_reach_from(entrances, page, opened)
  claim are_reachable(site, entrances, site.pages[page].links, opened)

  prove every link in site.pages[page].links {
    if link.is_allowed or opened.has(link.to) { site.can_reach_from(entrances, link.to, opened) }
  } by {
    one_more_link(site, entrances, opened, page, link.to)
  }
}

pub proof fn reachable_is_closed(site: Site, opened: [Int]) {
  claim are_followed(site.starts, opened, reachable(site, opened))
  claim is_closed(site, opened, reachable(site, opened))

  prove every page in 0..site.pages.size {
    if site.can_reach(page, opened) {
      are_followed(site.pages[page].links, opened, reachable(site, opened))
    }
  } by {
    links_are_reached(site, site.starts, opened, page)
  }
}

proof fn route_stays_inside(
  site: Site,
  entrances: [Link],
  opened: [Int],
  is_marked: [Bool],
  length: Int,
) {
  require are_followed(entrances, opened, is_marked),
    is_closed(site, opened, is_marked),
    length >= 0
  claim every page in 0..site.pages.size {
    if site.has_route(entrances, page, opened, length) { is_marked[page] }
  }

  if length > 0 {
    route_stays_inside(site, entrances, opened, is_marked, length - 1)
  }
}

pub proof fn closed_set_has_every_route(
  site: Site,
  entrances: [Link],
  opened: [Int],
  is_marked: [Bool],
) {
  require are_followed(entrances, opened, is_marked), is_closed(site, opened, is_marked)
  claim every page in 0..site.pages.size {
    if site.can_reach_from(entrances, page, opened) { is_marked[page] }
  }

  prove every length: Length {
    if length.links >= 0 {
      every page in 0..site.pages.size {
        if site.has_route(entrances, page, opened, length.links) { is_marked[page] }
      }
    }
  } by {
    route_stays_inside(site, entrances, opened, is_marked, length.links)
  }
}

// A crawler that reaches a page gets all that a search from there finds.
pub proof fn routes_go_on(site: Site, from: Size, opened: [Int]) {
  require from < site.pages.size, site.can_reach(from, opened)
  claim every page in 0..site.pages.size {
    if site.can_reach_from(way_into(from), page, []) { site.can_reach(page, opened) }
  }

  reachable_is_closed(site, opened)
  closed_set_has_every_route(site, way_into(from), [], reachable(site, opened))
}

// **Opening more pages never loses one.**
pub proof fn opening_loses_nothing(site: Site, fewer: [Int], opened: [Int]) {
  require every page in fewer { opened.has(page) }
  claim every page in 0..site.pages.size {
    if site.can_reach(page, fewer) { site.can_reach(page, opened) }
  }

  reachable_is_closed(site, opened)
  closed_set_has_every_route(site, site.starts, fewer, reachable(site, opened))
}

// **A crawler never reaches a blocked page.**
pub proof fn reached_page_is_allowed(site: Site, page: Int) {
  require 0 <= page < site.pages.size, site.can_reach(page, [])
  claim site.pages[page].is_allowed

  closed_set_has_every_route(site, site.starts, [], site.pages.map(each => each.is_allowed))
}
