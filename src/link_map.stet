// Joins a saved site's pages by their links, and then applies the parser's answers to those.
import ./addresses { Address, stays_in_place }
import ./catalog { Catalog, own_addresses }
import ./saved_copy { SavedCopy }
import ./site { Link, Page, Site }

// A link before the rules are applied. `asked` and `served` are numbers of addresses, which differ
// if the server redirects. The crawler has to be allowed both.
pub data Hop { to: Size, asked: Size, served: Size }

pub data UnknownStart { start: Text }

pub type LinkMap {
  pub readonly names: List<Text>,
  pub readonly starts: List<Hop> = [],
  pub readonly hops: List<List<Hop>>,
  address_numbers: Map<Text, Size> = Map(),
  own_address_numbers: List<List<Size>> = [],

  // For each page, where the hops from each of its visits end.
  visit_ends: List<List<Size>>,

  // Each linked address that isn't in the saved copy, and a page that links to it.
  pub readonly missing: Map<Text, Size> = Map(),

  // For each other host, the pages that its links would lead to if it were this site's.
  pub readonly lookalikes: Map<Text, Set<Size>> = Map(),
}
  claim @hops.size == @names.size

  // An address's number is its position among those that the parser is asked about.
  claim every at, entry in @address_numbers.entry_list() { entry.value == at }

// A page and one of the paths that it's served at. Its relative links depend on both.
data Visit { page: Size, path: Text }

type Mapper {
  map: LinkMap,
  catalog: Catalog,
  hosts: Set<Text>,
  visits: Set<Visit> = Set(),
  waiting: Deque<Visit> = Deque(),
}

// `hosts` are the site's own, and so is any host that a start names.
pub fn LinkMap.of(saved: SavedCopy, starts: [Text], hosts: [Text]) -> LinkMap {
  claim if succeeds { result.names == saved.pages.map(page => page.name) }

  names = saved.pages.map(page => page.name)
  var mapper = Mapper {
    map: LinkMap {
      names,
      hops: List.filled(names.size, List<Hop>()),
      visit_ends: List.filled(names.size, List<Size>()),
    },
    catalog: Catalog.new(names, saved.other_files),
    hosts: Set.of(hosts),
  }

  for start in starts { mapper.add_start(start) }
  mapper.visit_waiting(saved)

  // A page that no link has led to is read at its own address.
  var visited = Set.of(mapper.visits.map(visit => visit.page))
  for page, name in names {
    own = own_addresses(name)
    numbers = own.map(address => mapper.map.number_of(address))
    mapper.map.own_address_numbers.push(numbers)
    if not visited.has(page) { mapper.plan_visit(page, own[0]) }
  }

  mapper.visit_waiting(saved)
  mapper.map
}

fn Mapper.add_start(edit self, start: Str) {
  address = Address {}.resolve(start) else fail UnknownStart { start }
  hop = @hop_to(address) else fail UnknownStart { start }
  if address.host is some(host) { @hosts.add(host) }
  @map.starts.push(hop)
}

fn Mapper.visit_waiting(edit self, saved: SavedCopy) {
  while @waiting.pop_front() is some(visit) {
    found = saved.pages[visit.page].found
    here = Address { path: visit.path }
    declared = found.base else ""
    base = if stays_in_place(declared) { none } else { here.resolve(declared) }
    for reference in found.references {
      // A link to a place in this page leads nowhere new, and `here` lacks the query to resolve it.
      if base is none and stays_in_place(reference) { continue }
      if (base else here).resolve(reference) is some(address) { @add_link(visit.page, address) }
    }

    @map.visit_ends[visit.page].push(@map.hops[visit.page].size)
  }
}

fn Mapper.add_link(edit self, from: Size, address: Address) {
  if address.host is some(host) and not @hosts.has(host) {
    if @catalog.locate(address) is some(located) and located.page != from {
      @map.lookalikes.get_or_insert(host, Set()).add(located.page)
    }
  } else if @hop_to(address) is some(hop) {
    if hop.to != from { @map.hops[from].push(hop) }
  } else if not @catalog.has_other_file(address) {
    _ = @map.missing.get_or_insert(address.text(), from)
  }
}

fn Mapper.hop_to(edit self, address: Address) -> Hop? {
  // The hop has the numbers of the address that the link uses, and of the one that it's served at.
  claim match @catalog.locate(address) {
    none => result is none
    some(located) => result is some(hop)
      and hop.to == located.page
      and @map.addresses().get(hop.asked) == address.text()
      and @map.addresses().get(hop.served) == located.served_at.text()
  }

  located = try @catalog.locate(address)
  @plan_visit(located.page, located.served_at)
  Hop {
    to: located.page,
    asked: @map.number_of(address),
    served: @map.number_of(located.served_at),
  }
}

fn Mapper.plan_visit(edit self, page: Size, address: Address) {
  visit = Visit { page, path: address.path }
  if @visits.has(visit) { return }
  @visits.add(visit)
  @waiting.push_back(visit)
}

fn LinkMap.number_of(edit self, address: Address) -> Size {
  claim @addresses().get(result) == address.text()
  claim (old self).addresses().is_prefix_of(@addresses())

  next = @address_numbers.size
  @address_numbers.get_or_insert(address.text(), next)
}

// The addresses to ask the parser about, in the order of their numbers.
pub fn LinkMap.addresses(self) -> List<Text> { @address_numbers.keys() }

// The graph gives a page the links that it has at any of its addresses. This says whether a crawler
// that has just one of those could miss a page, or need another address allowed to get there.
pub fn LinkMap.has_uneven_links(self, page: Size, answers: [Bool]) -> Bool {
  if @visit_ends[page].size < 2 { return false }

  var first = 0
  for end in @visit_ends[page] {
    visit = @hops[page][first..end]
    own = Set.of(visit)
    reached = Set.of(visit.filter(hop => hop.link(answers).is_allowed).map(hop => hop.to))
    if @hops[page].any(hop => not own.has(hop) and not reached.has(hop.to)) { return true }
    first = end
  }

  false
}

pub spec fn Hop.has_address(self, number: Int) -> Bool { @asked == number or @served == number }

pub spec fn Hop.is_open(self, answers: [Bool]) -> Bool {
  answers.get(@asked) == true and answers.get(@served) == true
}

pub spec fn are_links_for(links: [Link], hops: [Hop], answers: [Bool]) -> Bool {
  links.size == hops.size and every at, hop in hops {
    links[at].to == hop.to and links[at].is_allowed == hop.is_open(answers)
  }
}

// Whether the site has a link for each hop and no others, and allows just those whose two addresses
// are both allowed.
pub spec fn LinkMap.has_graph(self, site: Site, answers: [Bool]) -> Bool {
  site.pages.size == @names.size
    and @hops.size == @names.size
    and are_links_for(site.starts, @starts, answers)
    and every page, hops in @hops { are_links_for(site.pages[page].links, hops, answers) }
}

spec fn LinkMap.has_open_name(self, page: Int, answers: [Bool]) -> Bool {
  @own_address_numbers.get(page) is some(numbers)
    and every number in numbers { answers.get(number) == true }
}

spec fn has_open_hop(hops: [Hop], page: Int, answers: [Bool]) -> Bool {
  any hop in hops { hop.to == page and hop.is_open(answers) }
}

pub spec fn LinkMap.has_hop(self, hop: Hop) -> Bool {
  @starts.has(hop) or any hops in @hops { hops.has(hop) }
}

pub spec fn LinkMap.has_one_page_per_address(self) -> Bool {
  every one: Hop {
    every other: Hop {
      if @has_hop(one)
          and @has_hop(other)
          and (other.has_address(one.asked) or other.has_address(one.served)) {
        one.to == other.to
      }
    }
  }
}

// If an address led to two pages, allowing it would open both, and bring back more than was
// promised.
pub fn LinkMap.check_addresses(self) {
  claim @has_one_page_per_address()

  var page_at = List<Size?>.filled(@address_numbers.size, none)
  record_pages(@starts, edit page_at)
  for at, hops in @hops {
    invariant are_recorded(@starts, page_at)
    invariant every from in 0..at { are_recorded(@hops[from], page_at) }

    record_pages(hops, edit page_at)
  }
}

spec fn are_recorded(hops: [Hop], page_at: [Size?]) -> Bool {
  every hop in hops {
    hop.asked < page_at.size
      and page_at[hop.asked] == hop.to
      and hop.served < page_at.size
      and page_at[hop.served] == hop.to
  }
}

fn record_pages(hops: [Hop], edit page_at: List<Size?>) {
  claim page_at.size == old page_at.size and are_recorded(hops, page_at)
  claim every number, page in old page_at { page is none or page_at[number] == page }

  for hop in hops {
    record_page(hop.asked, hop.to, edit page_at)
    record_page(hop.served, hop.to, edit page_at)
  }
}

fn record_page(number: Size, page: Size, edit page_at: List<Size?>) {
  if page_at[number] is some(other) and other != page { panic("an address leads to two pages") }
  page_at[number] = page
}

// `answers` says whether each address is allowed.
pub fn LinkMap.site(self, answers: [Bool]) -> Site {
  // **A link is allowed just when both of its addresses are.**
  claim @has_graph(result, answers)

  // A page is allowed if any link to it is, or if all the addresses that its name implies are.
  claim every page in 0..result.pages.size {
    result.pages[page].is_allowed
      == (@has_open_name(page, answers)
        or has_open_hop(@starts, page, answers)
        or any hops in @hops { has_open_hop(hops, page, answers) })
  }

  var is_allowed = @own_address_numbers.map(numbers => numbers.all(number => answers[number]))
  mark_open(@starts, answers, edit is_allowed)
  for at, hops in @hops {
    invariant every page in 0..is_allowed.size {
      is_allowed[page]
        == (@has_open_name(page, answers)
          or has_open_hop(@starts, page, answers)
          or any from in 0..at { has_open_hop(@hops[from], page, answers) })
    }

    mark_open(hops, answers, edit is_allowed)
  }

  pages = List.filled_by(@names.size, page => Page {
    is_allowed: is_allowed[page],
    links: @hops[page].map(hop => hop.link(answers)),
  })

  Site { pages, starts: @starts.map(hop => hop.link(answers)) }
}

fn mark_open(hops: [Hop], answers: [Bool], edit is_allowed: List<Bool>) {
  claim is_allowed.size == old is_allowed.size
  claim every page in 0..is_allowed.size {
    is_allowed[page] == ((old is_allowed)[page] or has_open_hop(hops, page, answers))
  }

  for hop in hops {
    if hop.link(answers).is_allowed { is_allowed[hop.to] = true }
  }
}

fn Hop.link(self, answers: [Bool]) -> Link {
  Link { to: @to, is_allowed: answers[@asked] and answers[@served] }
}
