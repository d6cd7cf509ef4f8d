// Builds the map, by finding the links that each page has at each of its addresses.
part of link_map

pub data UnknownStart { start: Text }

type Mapper {
  map: LinkMap,
  catalog: Catalog,
  hosts: Set<Text>,
  visit_numbers: Map<(Size, Text), Size> = Map(),
  read_count: Size = 0,
}
  claim every (page, path), number in @visit_numbers { @map.is_visit(number, page, path) }

spec fn LinkMap.is_visit(self, number: Size, page: Size, path: Str) -> Bool {
  number < @visits.size and @visits[number].page == page and @visits[number].path == path
}

// `hosts` are the site's own, and so is any host that a start names.
pub fn LinkMap.of(saved: SavedCopy, starts: [Text], hosts: [Text]) -> LinkMap {
  claim if succeeds { result.names == saved.pages.map(page => page.name) }

  names = saved.pages.map(page => page.name)
  var mapper = Mapper { map: LinkMap { names }, catalog: Catalog.of(saved), hosts: Set.of(hosts) }

  for start in starts { mapper.add_start(start) }
  mapper.visit_waiting(saved)

  // A page that no link has led to is read at its own address.
  var visited = Set.of(mapper.map.visits.map(visit => visit.page))
  for page, name in names {
    own = own_addresses(name)
    numbers = own.map(address => mapper.map.number_of(address))
    mapper.map.own_address_numbers.push(numbers)
    if not visited.has(page) { _ = mapper.plan_visit(page, own[0]) }
  }

  mapper.visit_waiting(saved)
  mapper.map
}

fn Mapper.add_start(edit self, start: Str) {
  address = Address {}.resolve(start) else fail UnknownStart { start }
  hop = @hop_to(address) else fail UnknownStart { start }
  if address.host is some(host) { @hosts.add(host) }
  @map.starts.push(hop)
}

fn Mapper.visit_waiting(edit self, saved: SavedCopy) {
  while @read_count < @map.visits.size {
    visit = @read_count
    @read_count += 1
    found = saved.pages[@map.visits[visit].page].found
    here = Address { path: @map.visits[visit].path }
    declared = found.base else ""
    base = if keeps_address(declared) { none } else { here.resolve(declared) }
    for reference in found.references {
      // A link such as #top leads nowhere new, and `here` lacks the query to resolve it.
      if base is none and keeps_address(reference) { continue }
      if (base else here).resolve(reference) is some(address) { @add_link(visit, address) }
    }
  }
}

fn Mapper.add_link(edit self, visit: Size, address: Address) {
  from = @map.visits[visit].page
  if address.host is some(host) and not @hosts.has(host) {
    if @catalog.locate(address) is some(located) and located.page != from {
      @map.lookalikes.get_or_insert(host, Set()).add(located.page)
    }
  } else if @hop_to(address) is some(hop) {
    if hop.to != visit { @map.visits[visit].hops.push(hop) }
  } else if not @catalog.has_other_file(address) {
    _ = @map.missing.get_or_insert(address.text(), from)
  }
}

fn Mapper.hop_to(edit self, address: Address) -> Hop? {
  // The hop has the numbers of the address that the link uses, and of the one that it's served at.
  claim match @catalog.locate(address) {
    none => result is none
    some(located) => result is some(hop)
      and @map.is_visit(hop.to, located.page, located.served_at.path)
      and @map.addresses().get(hop.request.asked) == address.text()
      and @map.addresses().get(hop.request.served) == located.served_at.text()
  }

  located = try @catalog.locate(address)
  Hop {
    to: @plan_visit(located.page, located.served_at),
    request: Request { asked: @map.number_of(address), served: @map.number_of(located.served_at) },
  }
}

fn Mapper.plan_visit(edit self, page: Size, address: Address) -> Size {
  require page < @map.names.size

  next = @map.visits.size
  number = @visit_numbers.get_or_insert((page, address.path), next)
  if number == next { @map.visits.push(Visit { page, path: address.path }) }
  number
}

fn LinkMap.number_of(edit self, address: Address) -> Size {
  claim @addresses().get(result) == address.text()
  claim (old self).addresses().is_prefix_of(@addresses())

  next = @address_numbers.size
  @address_numbers.get_or_insert(address.text(), next)
}
