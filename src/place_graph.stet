// Turns the map's visits into the places of a graph, and applies the parser's answers to its links.
// link_map.stet explains these words.
import ./link_map { Hop, LinkMap, Request }
import ./search
import ./site { Link, Page, Site }
import ./versions

part proofs/places

// `to` is the number of a place.
pub data AddressedLink { to: Size, request: Request }

// It's a Site whose links still have their addresses. `links` has those of each place. The places
// are the map's pages, and then a version for each visit. Only a split page's versions are used.
pub type PlaceGraph {
  pub readonly addresses: List<Text>,
  pub readonly starts: List<AddressedLink>,
  pub readonly links: List<List<AddressedLink>>,
  pub readonly version_of: List<Size?>,

  // For each visit, the place that has its links.
  places: List<Size>,
}
  claim @version_of.size == @links.size
  claim every at in 0..@addresses.size {
    every earlier in 0..at { @addresses[earlier] != @addresses[at] }
  }

// The graph is only right for these answers, and for any that allow more.
pub fn PlaceGraph.of(map: LinkMap, answers: [Bool]) -> PlaceGraph {
  claim result.is_for(map, answers)

  is_split = versions.split_pages(map, answers)
  page_count = map.names.size
  places = List<Size>.filled_by(map.visits.size, at => {
    if is_split[map.visits[at].page] { page_count + at } else { map.visits[at].page }
  })

  version_of = List<Size?>.filled_by(page_count + map.visits.size, place => {
    if place < page_count { none } else { map.visits[place - page_count].page }
  })

  var links = List.filled(version_of.size, List<AddressedLink>())
  for at, visit in map.visits {
    invariant links.size == version_of.size and are_gathered(links, map, places, at)

    links[places[at]].extend(links_of(visit.hops, places))
  }

  starts = links_of(map.starts, places)
  PlaceGraph { addresses: map.addresses(), starts, links, version_of, places }
}

fn links_of(hops: [Hop], places: [Size]) -> List<AddressedLink> {
  hops.map(hop => AddressedLink { to: places[hop.to], request: hop.request })
}

// `is_allowed` is for each of the map's pages, and `answers` for each address.
pub fn PlaceGraph.site(self, is_allowed: [Bool], answers: [Bool]) -> Site {
  // **A link is allowed just when both of its addresses are.**
  claim @has_site(result, answers)
  claim every at, page in result.pages {
    page.version_of is not none or is_allowed.get(at) == page.is_allowed
  }

  pages = List.filled_by(@links.size, place => {
    version_of = @version_of[place]
    var links = links_for(@links[place], answers)
    if version_of is some(whole) { links.push(Link { to: whole, is_allowed: true }) }
    Page { is_allowed: is_allowed[version_of else place], links, version_of }
  })

  Site { pages, starts: links_for(@starts, answers) }
}

fn links_for(addressed: [AddressedLink], answers: [Bool]) -> List<Link> {
  addressed.map(link => Link { to: link.to, is_allowed: link.request.is_allowed(answers) })
}

// The only link that has no address is a version's last, which leads to its page.
pub spec fn are_links_for(
  links: [Link],
  addressed: [AddressedLink],
  version_of: Size?,
  answers: [Bool],
) -> Bool {
  (match version_of {
    none => links.size == addressed.size
    some(whole) => links.size == addressed.size + 1
      and links[addressed.size].to == whole
      and links[addressed.size].is_allowed
  })
    and every at, link in addressed {
      links[at].to == link.to and links[at].is_allowed == link.request.is_open(answers)
    }
}

// Whether the site has each of the graph's links, and allows just those whose two addresses are
// both allowed.
pub spec fn PlaceGraph.has_site(self, site: Site, answers: [Bool]) -> Bool {
  site.pages.size == @links.size
    and are_links_for(site.starts, @starts, none, answers)
    and every place, addressed in @links {
      site.pages[place].version_of == @version_of[place]
        and are_links_for(site.pages[place].links, addressed, @version_of[place], answers)
    }
}

pub spec fn PlaceGraph.has_link(self, link: AddressedLink) -> Bool {
  @starts.has(link) or any links in @links { links.has(link) }
}

pub spec fn PlaceGraph.has_one_place_per_address(self) -> Bool {
  every one: AddressedLink {
    every other: AddressedLink {
      if @has_link(one)
          and @has_link(other)
          and (other.request.has_address(one.request.asked)
            or other.request.has_address(one.request.served)) {
        one.to == other.to
      }
    }
  }
}

spec fn are_known(links: [AddressedLink], address_count: Int) -> Bool {
  every link in links {
    link.request.asked < address_count and link.request.served < address_count
  }
}

pub spec fn PlaceGraph.has_known_addresses(self) -> Bool {
  are_known(@starts, @addresses.size)
    and every links in @links { are_known(links, @addresses.size) }
}

// If an address led to two places, allowing it would open both, and bring back more than was
// promised.
pub fn PlaceGraph.check_addresses(self) {
  claim @has_one_place_per_address() and @has_known_addresses()

  var place_at = List<Size?>.filled(@addresses.size, none)
  record_places(@starts, edit place_at)
  for at, links in @links {
    invariant are_recorded(@starts, place_at)
    invariant every from in 0..at { are_recorded(@links[from], place_at) }

    record_places(links, edit place_at)
  }
}

spec fn are_recorded(links: [AddressedLink], place_at: [Size?]) -> Bool {
  every link in links {
    link.request.asked < place_at.size
      and place_at[link.request.asked] == link.to
      and link.request.served < place_at.size
      and place_at[link.request.served] == link.to
  }
}

fn record_places(links: [AddressedLink], edit place_at: List<Size?>) {
  claim place_at.size == old place_at.size and are_recorded(links, place_at)
  claim every number, place in old place_at { place is none or place_at[number] == place }

  for link in links {
    record_place(link.request.asked, link.to, edit place_at)
    record_place(link.request.served, link.to, edit place_at)
  }
}

fn record_place(number: Size, place: Size, edit place_at: List<Size?>) {
  if place_at[number] is some(other) and other != place { panic("an address leads to two pages") }
  place_at[number] = place
}
