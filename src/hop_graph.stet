// Turns the map's visits into the pages of a graph, and applies the parser's answers to its links.
import ./link_map { Hop, LinkMap }
import ./search
import ./site { Link, Page, Site }
import ./versions

part proofs/places

// It's a Site whose links still have their addresses. Here a hop leads `to` a position in `hops`,
// which has the map's pages, and then a version for each visit. Only a split page's are used.
pub type HopGraph {
  pub readonly addresses: List<Text>,
  pub readonly starts: List<Hop>,
  pub readonly hops: List<List<Hop>>,
  pub readonly version_of: List<Size?>,

  // For each visit, the page or the version that has its links.
  places: List<Size>,
}
  claim @version_of.size == @hops.size
  claim every at in 0..@addresses.size {
    every earlier in 0..at { @addresses[earlier] != @addresses[at] }
  }

// The graph is only right for these answers, and for any that allow more.
pub fn HopGraph.of(map: LinkMap, answers: [Bool]) -> HopGraph {
  claim result.is_for(map, answers)

  is_split = versions.split_pages(map, answers)
  page_count = map.names.size
  places = List<Size>.filled_by(map.visits.size, at => {
    if is_split[map.visits[at].page] { page_count + at } else { map.visits[at].page }
  })

  version_of = List<Size?>.filled_by(page_count + map.visits.size, place => {
    if place < page_count { none } else { map.visits[place - page_count].page }
  })

  var hops = List.filled(version_of.size, List<Hop>())
  for at, visit in map.visits {
    invariant hops.size == version_of.size and are_gathered(hops, map, places, at)

    hops[places[at]].extend(redirected(visit.hops, places))
  }

  starts = redirected(map.starts, places)
  HopGraph { addresses: map.addresses(), starts, hops, version_of, places }
}

fn redirected(hops: [Hop], places: [Size]) -> List<Hop> {
  hops.map(hop => Hop { ..hop, to: places[hop.to] })
}

// `is_allowed` is for each of the map's pages, and `answers` for each address.
pub fn HopGraph.site(self, is_allowed: [Bool], answers: [Bool]) -> Site {
  // **A link is allowed just when both of its addresses are.**
  claim @has_site(result, answers)
  claim every at, page in result.pages {
    page.version_of is not none or is_allowed.get(at) == page.is_allowed
  }

  pages = List.filled_by(@hops.size, page => {
    version_of = @version_of[page]
    var links = links_for(@hops[page], answers)
    if version_of is some(whole) { links.push(Link { to: whole, is_allowed: true }) }
    Page { is_allowed: is_allowed[version_of else page], links, version_of }
  })

  Site { pages, starts: links_for(@starts, answers) }
}

fn links_for(hops: [Hop], answers: [Bool]) -> List<Link> {
  hops.map(hop => Link { to: hop.to, is_allowed: hop.is_allowed(answers) })
}

// The only link that has no hop is a version's last, which leads to its page.
pub spec fn are_links_for(links: [Link], hops: [Hop], version_of: Size?, answers: [Bool]) -> Bool {
  (match version_of {
    none => links.size == hops.size
    some(whole) =>
      links.size == hops.size + 1 and links[hops.size].to == whole and links[hops.size].is_allowed
  })
    and every at, hop in hops {
      links[at].to == hop.to and links[at].is_allowed == hop.is_open(answers)
    }
}

// Whether the site has a link for each hop, and allows just those whose two addresses are both
// allowed.
pub spec fn HopGraph.has_site(self, site: Site, answers: [Bool]) -> Bool {
  site.pages.size == @hops.size
    and are_links_for(site.starts, @starts, none, answers)
    and every page, hops in @hops {
      site.pages[page].version_of == @version_of[page]
        and are_links_for(site.pages[page].links, hops, @version_of[page], answers)
    }
}

pub spec fn HopGraph.has_hop(self, hop: Hop) -> Bool {
  @starts.has(hop) or any hops in @hops { hops.has(hop) }
}

pub spec fn HopGraph.has_one_page_per_address(self) -> Bool {
  every one: Hop {
    every other: Hop {
      if @has_hop(one)
          and @has_hop(other)
          and (other.has_address(one.asked) or other.has_address(one.served)) {
        one.to == other.to
      }
    }
  }
}

spec fn are_known(hops: [Hop], address_count: Int) -> Bool {
  every hop in hops { hop.asked < address_count and hop.served < address_count }
}

pub spec fn HopGraph.has_known_addresses(self) -> Bool {
  are_known(@starts, @addresses.size) and every hops in @hops { are_known(hops, @addresses.size) }
}

// If an address led to two pages, allowing it would open both, and bring back more than was
// promised.
pub fn HopGraph.check_addresses(self) {
  claim @has_one_page_per_address() and @has_known_addresses()

  var page_at = List<Size?>.filled(@addresses.size, none)
  record_pages(@starts, edit page_at)
  for at, hops in @hops {
    invariant are_recorded(@starts, page_at)
    invariant every from in 0..at { are_recorded(@hops[from], page_at) }

    record_pages(hops, edit page_at)
  }
}

spec fn are_recorded(hops: [Hop], page_at: [Size?]) -> Bool {
  every hop in hops {
    hop.asked < page_at.size
      and page_at[hop.asked] == hop.to
      and hop.served < page_at.size
      and page_at[hop.served] == hop.to
  }
}

fn record_pages(hops: [Hop], edit page_at: List<Size?>) {
  claim page_at.size == old page_at.size and are_recorded(hops, page_at)
  claim every number, page in old page_at { page is none or page_at[number] == page }

  for hop in hops {
    record_page(hop.asked, hop.to, edit page_at)
    record_page(hop.served, hop.to, edit page_at)
  }
}

fn record_page(number: Size, page: Size, edit page_at: List<Size?>) {
  if page_at[number] is some(other) and other != page { panic("an address leads to two pages") }
  page_at[number] = page
}
