// A website as a graph, and what it means for a crawler to reach one of its pages.

// The rules apply to addresses, and a page may have several. So one link to a page can be allowed
// while another is blocked. `to` is the number of a place.
pub data Link { to: Size, is_allowed: Bool }

// There's one for each place, as link_map.stet explains, since a search takes a version for one
// more page. But only the page itself is counted, and that's reached if any of its versions is.
// `is_allowed` says whether crawlers may read the page at some address.
pub data Page { is_allowed: Bool, links: List<Link>, version_of: Size? = none }

pub fn Page.may_be_stranded(self) -> Bool { @is_allowed and @version_of is none }

// A page is known by its position in `pages`, and is before its versions. A crawl begins by
// following `starts`. No allowed link leads from there, or from an allowed page, to a blocked page.
pub data Site { pages: List<Page>, starts: List<Link> }
  where every link in starts { link.to < pages.size },
    every page in pages {
      every link in page.links { link.to < pages.size }
    },
    every at, page in pages { not (page.version_of is some(whole) and whole >= at) },
    every link in starts { not link.is_allowed or pages[link.to].is_allowed },
    every page in pages {
      every link in page.links {
        not page.is_allowed or not link.is_allowed or pages[link.to].is_allowed
      }
    }

// The page that this is a version of, or else the page itself.
pub fn Site.whole(self, page: Int) -> Int { @pages.get(page)?.version_of else page }

pub spec fn Site.is_version(self, page: Int) -> Bool {
  0 <= page < @pages.size and @pages[page].version_of is not none
}

pub spec fn has_link(links: [Link], page: Int) -> Bool {
  any link in links { link.to == page }
}

// Whether a crawler may follow one of these links to a page. To open a page is to allow every link
// to it, and no other.
pub spec fn leads_to(links: [Link], page: Int, opened: [Int]) -> Bool {
  any link in links { link.to == page and (link.is_allowed or opened.has(page)) }
}

// The number of links that a route follows after its entrance.
pub spec data Length { links: Int }

// Whether an allowed route of this length leads from one of the entrances to the page.
pub spec fn Site.has_route(self, entrances: [Link], page: Int, opened: [Int], length: Int) -> Bool {
  if length <= 0 { return leads_to(entrances, page, opened) }
  any from in 0..@pages.size {
    leads_to(@pages[from].links, page, opened) and @has_route(entrances, from, opened, length - 1)
  }
}

pub spec fn Site.can_reach_from(self, entrances: [Link], page: Int, opened: [Int]) -> Bool {
  any length: Length {
    length.links >= 0 and @has_route(entrances, page, opened, length.links)
  }
}

pub spec fn Site.can_reach(self, page: Int, opened: [Int]) -> Bool {
  @can_reach_from(@starts, page, opened)
}

pub spec fn Site.is_stranded(self, page: Int) -> Bool {
  0 <= page < @pages.size and @pages[page].may_be_stranded() and not @can_reach(page, [])
}

pub spec fn Site.comes_back(self, page: Int, opened: Int) -> Bool {
  @is_stranded(page) and @can_reach(page, [opened])
}

// Whether some route leads to the page, even if that's through blocked pages.
pub spec fn Site.has_any_route(self, page: Int) -> Bool {
  @can_reach(page, range_list(0, @pages.size))
}

pub spec fn Site.is_orphan(self, page: Int) -> Bool {
  @is_stranded(page) and not @has_any_route(page)
}

pub spec fn Site.is_behind_several(self, page: Int) -> Bool {
  @is_stranded(page)
    and @has_any_route(page)
    and every opened in 0..@pages.size { not @comes_back(page, opened) }
}

// Whether the page stays out of reach for as long as the barrier's page is shut in every version,
// whatever else is opened.
pub spec fn Site.must_cross(self, barrier: Int, page: Int) -> Bool {
  every opened: List<Int> {
    (any each in opened { @whole(each) == @whole(barrier) }) or not @can_reach(page, opened)
  }
}

pub spec fn has_no_repeats(pages: [Size]) -> Bool {
  every at in 0..pages.size {
    every earlier in 0..at { pages[earlier] != pages[at] }
  }
}
