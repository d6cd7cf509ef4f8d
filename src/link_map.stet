// Joins a saved site's pages by their links, and then applies the parser's answers to those.
import ./addresses { Address }
import ./catalog { Catalog, own_addresses }
import ./saved_copy { SavedCopy }
import ./site { Link, Page, Site }

// A link before the rules are applied. `asked` and `served` are numbers of addresses, which differ
// if the server redirects. The crawler has to be allowed both.
pub data Hop { to: Size, asked: Size, served: Size }

pub data UnknownStart { start: Text }

pub type LinkMap {
  pub readonly names: List<Text>,
  pub readonly starts: List<Hop> = [],
  pub readonly hops: List<List<Hop>>,
  address_numbers: Map<Text, Size> = Map(),
  own_address_numbers: List<List<Size>> = [],

  // Each linked address that isn't in the saved copy, and a page that links to it.
  pub readonly missing: Map<Text, Size> = Map(),

  // For each other host, the pages that its links would lead to if it were this site's.
  pub readonly lookalikes: Map<Text, Set<Size>> = Map(),
}

// A page and one of the paths that it's served at. Its relative links depend on both.
data Visit { page: Size, path: Text }

type Mapper {
  map: LinkMap,
  catalog: Catalog,
  hosts: Set<Text>,
  visits: Set<Visit> = Set(),
  waiting: Deque<Visit> = Deque(),
}

// `hosts` are the site's own, and so is any host that a start names.
pub fn LinkMap.of(saved: SavedCopy, starts: [Text], hosts: [Text]) -> LinkMap {
  names = saved.pages.map(page => page.name)
  var mapper = Mapper {
    map: LinkMap { names, hops: List.filled(names.size, List<Hop>()) },
    catalog: Catalog.new(names, saved.other_files),
    hosts: Set.of(hosts),
  }

  for start in starts { mapper.add_start(start) }
  mapper.visit_waiting(saved)

  // A page that no link has led to is read at its own address.
  var visited = Set.of(mapper.visits.map(visit => visit.page))
  for page, name in names {
    own = own_addresses(name)
    numbers = own.map(address => mapper.map.number_of(address))
    mapper.map.own_address_numbers.push(numbers)
    if not visited.has(page) { mapper.plan_visit(page, own[0]) }
  }

  mapper.visit_waiting(saved)
  mapper.map
}

fn Mapper.add_start(edit self, start: Str) {
  address = Address {}.resolve(start) else fail UnknownStart { start }
  hop = @hop_to(address) else fail UnknownStart { start }
  if address.host is some(host) { @hosts.add(host) }
  @map.starts.push(hop)
}

fn Mapper.visit_waiting(edit self, saved: SavedCopy) {
  while @waiting.pop_front() is some(visit) {
    found = saved.pages[visit.page].found
    here = Address { path: visit.path }
    base = here.resolve(found.base else "") else here
    for reference in found.references {
      // A link to a place in this page leads nowhere new.
      if found.base is none and (reference.is_empty() or reference.starts_with("#")) { continue }
      if base.resolve(reference) is some(address) { @add_link(visit.page, address) }
    }
  }
}

fn Mapper.add_link(edit self, from: Size, address: Address) {
  if address.host is some(host) and not @hosts.has(host) {
    // Every site has a home page, so a link to one suggests nothing.
    if address.path != "/" and @catalog.locate(address) is some(located) and located.page != from {
      @map.lookalikes.get_or_insert(host, Set()).add(located.page)
    }
  } else if @hop_to(address) is some(hop) {
    if hop.to != from { @map.hops[from].push(hop) }
  } else if not @catalog.has_other_file(address) {
    _ = @map.missing.get_or_insert(address.text(), from)
  }
}

fn Mapper.hop_to(edit self, address: Address) -> Hop? {
  located = try @catalog.locate(address)
  @plan_visit(located.page, located.served_at)
  Hop {
    to: located.page,
    asked: @map.number_of(address),
    served: @map.number_of(located.served_at),
  }
}

fn Mapper.plan_visit(edit self, page: Size, address: Address) {
  visit = Visit { page, path: address.path }
  if @visits.has(visit) { return }
  @visits.add(visit)
  @waiting.push_back(visit)
}

fn LinkMap.number_of(edit self, address: Address) -> Size {
  next = @address_numbers.size
  @address_numbers.get_or_insert(address.text(), next)
}

// The addresses to ask the parser about, in the order of their numbers.
pub fn LinkMap.addresses(self) -> List<Text> { @address_numbers.keys() }

// `answers` says whether each address is allowed. A page is allowed if any link to it is, or if all
// the addresses that its name implies are.
pub fn LinkMap.site(self, answers: [Bool]) -> Site {
  var pages = List.filled_by(@names.size, page => Page {
    is_allowed: @own_address_numbers[page].all(number => answers[number]),
    links: @hops[page].map(hop => hop.link(answers)),
  })

  for hop in @starts {
    if hop.link(answers).is_allowed { pages[hop.to].is_allowed = true }
  }

  for hops in @hops {
    for hop in hops {
      if hop.link(answers).is_allowed { pages[hop.to].is_allowed = true }
    }
  }

  Site { pages, starts: @starts.map(hop => hop.link(answers)) }
}

fn Hop.link(self, answers: [Bool]) -> Link {
  Link { to: @to, is_allowed: answers[@asked] and answers[@served] }
}
