// Finds the links that each page of a saved site has at each of its addresses.
import ./addresses { Address, stays_in_place }
import ./catalog { Catalog, own_addresses }
import ./saved_copy { SavedCopy }
import ./site { Length }

part proofs/visits

// A link before the rules are applied. `asked` and `served` are numbers of addresses, which differ
// if the server redirects. The crawler has to be allowed both. In the map, it leads `to` a visit.
pub data Hop { to: Size, asked: Size, served: Size }

// A page at one of the paths that it's served at. Its relative links depend on both.
pub data Visit { page: Size, path: Text, hops: List<Hop> = [] }

pub data UnknownStart { start: Text }

pub type LinkMap {
  pub readonly names: List<Text>,
  pub readonly starts: List<Hop> = [],
  pub readonly visits: List<Visit> = [],
  address_numbers: Map<Text, Size> = Map(),
  own_address_numbers: List<List<Size>> = [],

  // Each linked address that isn't in the saved copy, and a page that links to it.
  pub readonly missing: Map<Text, Size> = Map(),

  // For each other host, the pages that its links would lead to if it were this site's.
  pub readonly lookalikes: Map<Text, Set<Size>> = Map(),
}
  claim every hop in @starts { hop.to < @visits.size }
  claim every visit in @visits {
    visit.page < @names.size and every hop in visit.hops { hop.to < @visits.size }
  }

  // An address's number is its position among those that the parser is asked about.
  claim every at, entry in @address_numbers.entry_list() { entry.value == at }

type Mapper {
  map: LinkMap,
  catalog: Catalog,
  hosts: Set<Text>,
  visit_numbers: Map<(Size, Text), Size> = Map(),
  read_count: Size = 0,
}
  claim every (page, path), number in @visit_numbers { @map.is_visit(number, page, path) }

spec fn LinkMap.is_visit(self, number: Size, page: Size, path: Str) -> Bool {
  number < @visits.size and @visits[number].page == page and @visits[number].path == path
}

// `hosts` are the site's own, and so is any host that a start names.
pub fn LinkMap.of(saved: SavedCopy, starts: [Text], hosts: [Text]) -> LinkMap {
  claim if succeeds { result.names == saved.pages.map(page => page.name) }

  names = saved.pages.map(page => page.name)
  var mapper = Mapper { map: LinkMap { names }, catalog: Catalog.of(saved), hosts: Set.of(hosts) }

  for start in starts { mapper.add_start(start) }
  mapper.visit_waiting(saved)

  // A page that no link has led to is read at its own address.
  var visited = Set.of(mapper.map.visits.map(visit => visit.page))
  for page, name in names {
    own = own_addresses(name)
    numbers = own.map(address => mapper.map.number_of(address))
    mapper.map.own_address_numbers.push(numbers)
    if not visited.has(page) { _ = mapper.plan_visit(page, own[0]) }
  }

  mapper.visit_waiting(saved)
  mapper.map
}

fn Mapper.add_start(edit self, start: Str) {
  address = Address {}.resolve(start) else fail UnknownStart { start }
  hop = @hop_to(address) else fail UnknownStart { start }
  if address.host is some(host) { @hosts.add(host) }
  @map.starts.push(hop)
}

fn Mapper.visit_waiting(edit self, saved: SavedCopy) {
  while @read_count < @map.visits.size {
    visit = @read_count
    @read_count += 1
    found = saved.pages[@map.visits[visit].page].found
    here = Address { path: @map.visits[visit].path }
    declared = found.base else ""
    base = if stays_in_place(declared) { none } else { here.resolve(declared) }
    for reference in found.references {
      // A link to a place in this page leads nowhere new, and `here` lacks the query to resolve it.
      if base is none and stays_in_place(reference) { continue }
      if (base else here).resolve(reference) is some(address) { @add_link(visit, address) }
    }
  }
}

fn Mapper.add_link(edit self, visit: Size, address: Address) {
  from = @map.visits[visit].page
  if address.host is some(host) and not @hosts.has(host) {
    if @catalog.locate(address) is some(located) and located.page != from {
      @map.lookalikes.get_or_insert(host, Set()).add(located.page)
    }
  } else if @hop_to(address) is some(hop) {
    if hop.to != visit { @map.visits[visit].hops.push(hop) }
  } else if not @catalog.has_other_file(address) {
    _ = @map.missing.get_or_insert(address.text(), from)
  }
}

fn Mapper.hop_to(edit self, address: Address) -> Hop? {
  // The hop has the numbers of the address that the link uses, and of the one that it's served at.
  claim match @catalog.locate(address) {
    none => result is none
    some(located) => result is some(hop)
      and @map.is_visit(hop.to, located.page, located.served_at.path)
      and @map.addresses().get(hop.asked) == address.text()
      and @map.addresses().get(hop.served) == located.served_at.text()
  }

  located = try @catalog.locate(address)
  Hop {
    to: @plan_visit(located.page, located.served_at),
    asked: @map.number_of(address),
    served: @map.number_of(located.served_at),
  }
}

fn Mapper.plan_visit(edit self, page: Size, address: Address) -> Size {
  require page < @map.names.size

  next = @map.visits.size
  number = @visit_numbers.get_or_insert((page, address.path), next)
  if number == next { @map.visits.push(Visit { page, path: address.path }) }
  number
}

fn LinkMap.number_of(edit self, address: Address) -> Size {
  claim @addresses().get(result) == address.text()
  claim (old self).addresses().is_prefix_of(@addresses())

  next = @address_numbers.size
  @address_numbers.get_or_insert(address.text(), next)
}

// The addresses to ask the parser about, in the order of their numbers.
pub fn LinkMap.addresses(self) -> List<Text> { @address_numbers.keys() }

pub fn LinkMap.address_number(self, address: Str) -> Size {
  claim @addresses().get(result) == address

  @address_numbers.get(address) else panic("the address came from this map")
}

pub fn LinkMap.page_at(self, hop: Hop) -> Size { @visits[hop.to].page }

pub spec fn Hop.has_address(self, number: Int) -> Bool { @asked == number or @served == number }

pub spec fn Hop.is_open(self, answers: [Bool]) -> Bool {
  answers.get(@asked) == true and answers.get(@served) == true
}

pub fn Hop.is_allowed(self, answers: [Bool]) -> Bool { answers[@asked] and answers[@served] }

pub spec fn lead_to(hops: [Hop], visit: Int, answers: [Bool]) -> Bool {
  any hop in hops { hop.to == visit and hop.is_open(answers) }
}

// Whether a route of this length leads to the visit by allowed addresses, following only the links
// that are found at each.
spec fn LinkMap.has_route(self, visit: Int, answers: [Bool], length: Int) -> Bool {
  if length <= 0 { return lead_to(@starts, visit, answers) }
  any from in 0..@visits.size {
    lead_to(@visits[from].hops, visit, answers) and @has_route(from, answers, length - 1)
  }
}

pub spec fn LinkMap.can_visit(self, visit: Int, answers: [Bool]) -> Bool {
  any length: Length {
    length.links >= 0 and @has_route(visit, answers, length.links)
  }
}

// A page is reachable if any of its addresses is.
pub spec fn LinkMap.can_reach(self, page: Int, answers: [Bool]) -> Bool {
  any at in 0..@visits.size { @visits[at].page == page and @can_visit(at, answers) }
}

spec fn LinkMap.has_open_name(self, page: Int, answers: [Bool]) -> Bool {
  @own_address_numbers.get(page) is some(numbers)
    and every number in numbers { answers.get(number) == true }
}

pub spec fn LinkMap.has_open_hop(self, hops: [Hop], page: Int, answers: [Bool]) -> Bool {
  any hop in hops {
    hop.to < @visits.size and @visits[hop.to].page == page and hop.is_open(answers)
  }
}

// A page is allowed if all the addresses that its name implies are, or if any link to it is, other
// than its own.
pub spec fn LinkMap.is_allowed(self, page: Int, answers: [Bool]) -> Bool {
  @has_open_name(page, answers) or @has_open_hop(@starts, page, answers) or any visit in @visits {
    visit.page != page and @has_open_hop(visit.hops, page, answers)
  }
}

// `answers` says whether each address is allowed.
pub fn LinkMap.allowed_pages(self, answers: [Bool]) -> List<Bool> {
  claim every page, is_allowed in result { is_allowed == @is_allowed(page, answers) }

  var is_allowed = @own_address_numbers.map(numbers => numbers.all(number => answers[number]))
  @mark_open(@starts, none, answers, edit is_allowed)
  for at, visit in @visits {
    invariant every page in 0..is_allowed.size {
      is_allowed[page]
        == (@has_open_name(page, answers)
          or @has_open_hop(@starts, page, answers)
          or any from in 0..at {
            @visits[from].page != page and @has_open_hop(@visits[from].hops, page, answers)
          })
    }

    @mark_open(visit.hops, visit.page, answers, edit is_allowed)
  }

  is_allowed
}

fn LinkMap.mark_open(self, hops: [Hop], from: Size?, answers: [Bool], edit is_allowed: List<Bool>) {
  claim is_allowed.size == old is_allowed.size
  claim every page in 0..is_allowed.size {
    is_allowed[page]
      == ((old is_allowed)[page] or (from != page and @has_open_hop(hops, page, answers)))
  }

  for hop in hops {
    if hop.is_allowed(answers) and from != @page_at(hop) { is_allowed[@page_at(hop)] = true }
  }
}

// Whether a crawler gets to each page. It builds no graph, so it's cheap to try many sets of
// answers.
pub fn LinkMap.reached_pages(self, answers: [Bool]) -> List<Bool> {
  claim result.size == @names.size
  claim every page in 0..result.size { result[page] == @can_reach(page, answers) }

  is_visited = @crawl(answers)
  var is_reached = List.filled(@names.size, false)
  for at, visit in @visits {
    if is_visited[at] { is_reached[visit.page] = true }
  }

  is_reached
}

// A mark for each visit that a crawler makes.
fn LinkMap.crawl(self, answers: [Bool]) -> List<Bool> {
  claim result.size == @visits.size
  claim every at in 0..result.size { result[at] == @can_visit(at, answers) }

  var is_visited = List.filled(@visits.size, false), found = List<Size>(), next = 0
  proof starts_are_visited(self, answers)
  follow(@starts, answers, edit is_visited, edit found)
  while next < found.size {
    // All that's found has a route, and the visits before `next` have had their hops followed.
    invariant is_visited.size == @visits.size and are_marks_of(is_visited, found)
    invariant every visit in found { @can_visit(visit, answers) }
    invariant stay_in(@starts, answers, is_visited)
    invariant every at in 0..next { stay_in(@visits[found[at]].hops, answers, is_visited) }

    visit = found[next]
    proof hops_are_visited(self, answers, visit)
    follow(@visits[visit].hops, answers, edit is_visited, edit found)
    next += 1
  }

  proof closed_set_has_every_visit(self, answers, is_visited)
  is_visited
}

spec fn are_marks_of(is_visited: [Bool], found: [Size]) -> Bool {
  (every visit in found { visit < is_visited.size })
    and every at in 0..is_visited.size { is_visited[at] == found.has(at) }
}

fn follow(hops: [Hop], answers: [Bool], edit is_visited: List<Bool>, edit found: List<Size>) {
  proved require are_marks_of(is_visited, found)
  claim is_visited.size == old is_visited.size and are_marks_of(is_visited, found)
  claim found.size >= old found.size and found[..old found.size] == old found
  claim every at in 0..is_visited.size {
    is_visited[at] == ((old is_visited)[at] or lead_to(hops, at, answers))
  }

  claim stay_in(hops, answers, is_visited)

  for hop in hops {
    if not is_visited[hop.to] and hop.is_allowed(answers) {
      is_visited[hop.to] = true
      found.push(hop.to)
    }
  }
}
