// Picks the addresses to allow for each barrier.
import ./crawl { Crawl }
import ./crossings {
  Crossing, are_last_crossings, barrier_of, can_come_to, depth_of, earlier_of, is_found,
}
import ./link_map { Request }
import ./place_graph { AddressedLink, PlaceGraph }
import ./search { are_followed, is_closed, reachable }
import ./site { Link, Site }

part proofs/promises

// Whether the crawler has this link by the time that it has passed the barriers before its page.
pub spec fn is_entrance(
  graph: PlaceGraph,
  crawl: Crawl,
  crossings: [Crossing?],
  link: AddressedLink,
) -> Bool {
  barrier_of(crossings, link.to) is not none
    and ((earlier_of(crossings, link.to) is none and graph.starts.has(link))
      or any from, links in graph.links {
        is_found(crawl, crossings, from)
          and barrier_of(crossings, from) == earlier_of(crossings, link.to)
          and links.has(link)
      })
}

// Whether `advice` has the blocked addresses of this link, and no other of the graph's.
pub spec fn are_blocked_ends(
  advice: [Text],
  link: AddressedLink,
  graph: PlaceGraph,
  answers: [Bool],
) -> Bool {
  link.request.asked < answers.size
    and link.request.served < answers.size
    and every number, address in graph.addresses {
      advice.has(address) == (link.request.has_address(number) and answers.get(number) == false)
    }
}

pub spec fn are_ways_in(
  ways: Map<Size, List<Text>>,
  graph: PlaceGraph,
  answers: [Bool],
  crawl: Crawl,
  crossings: [Crossing?],
) -> Bool {
  (every page, advice in ways {
    any link: AddressedLink {
      link.to == page
        and is_entrance(graph, crawl, crossings, link)
        and are_blocked_ends(advice, link, graph, answers)
    }
  })
    and every link: AddressedLink {
      if is_entrance(graph, crawl, crossings, link) { ways.has(link.to) }
    }
}

// Whether `changed` are the answers once the advice for these barriers is taken, and no other.
pub spec fn is_taken(
  ways: Map<Size, List<Text>>,
  barriers: [Int],
  graph: PlaceGraph,
  answers: [Bool],
  changed: [Bool],
) -> Bool {
  changed.size == graph.addresses.size
    and answers.size == changed.size
    and every number, address in graph.addresses {
      changed[number]
        == (answers[number]
          or any barrier, advice in ways { barriers.has(barrier) and advice.has(address) })
    }
}

// For each barrier, the addresses that have to be allowed to get past it.
pub fn ways_in(
  graph: PlaceGraph,
  answers: [Bool],
  crawl: Crawl,
  crossings: [Crossing?],
) -> Map<Size, List<Text>> {
  require crossings.size == crawl.site.pages.size, answers.size == graph.addresses.size
  claim are_ways_in(result, graph, answers, crawl, crossings)

  var ways = Map<Size, List<Text>>()
  chosen = entrances(graph, crawl, crossings)
  for page, link in chosen {
    invariant every done, _ in chosen { _rest.has(done) or ways.has(done) }
    invariant every done, advice in ways {
      chosen.has(done) and are_blocked_ends(advice, chosen[done], graph, answers)
    }

    ways[page] = blocked_ends(link.request, graph.addresses, answers)
  }

  ways
}

fn blocked_ends(request: Request, addresses: [Text], answers: [Bool]) -> List<Text> {
  Request { asked, served } = request
  var blocked = List<Text>()
  if not answers[asked] { blocked.push(addresses[asked]) }
  if not answers[served] and served != asked { blocked.push(addresses[served]) }
  blocked
}

// Picks a link to each barrier, from a page that the crawler has by the time it gets there.
// Allowing an address that only an orphan uses would bring nothing back.
fn entrances(graph: PlaceGraph, crawl: Crawl, crossings: [Crossing?]) -> Map<Size, AddressedLink> {
  require crossings.size == crawl.site.pages.size
  claim every page, link in result {
    link.to == page and is_entrance(graph, crawl, crossings, link)
  }

  claim every link: AddressedLink {
    if is_entrance(graph, crawl, crossings, link) { result.has(link.to) }
  }

  var chosen = Map<Size, AddressedLink>()
  offer(edit chosen, graph.starts, none, graph.addresses, crossings)
  for from, links in graph.links {
    invariant every page, link in chosen {
      link.to == page and is_entrance(graph, crawl, crossings, link)
    }

    behind = crossings[from]?.barrier
    if behind is none and not crawl.is_reached[from] { continue }
    offer(edit chosen, links, behind, graph.addresses, crossings)
  }

  chosen
}

// A page that the crawler sees now can be opened now, even if it also lies behind another barrier.
// Such a page comes after none, just as the links that lead to it are behind none.
fn offer(
  edit chosen: Map<Size, AddressedLink>,
  links: [AddressedLink],
  behind: Size?,
  addresses: [Text],
  crossings: [Crossing?],
) {
  claim are_offered(links, behind, crossings, chosen)
  claim every page, _ in old chosen { chosen.has(page) }
  claim every page, link in chosen {
    (old chosen).get(page) == link
      or (link.to == page and links.has(link) and comes_after(crossings, page, behind))
  }

  for link in links {
    crossing = crossings[link.to] else continue
    if crossing.after != behind { continue }
    edit best = chosen.get_or_insert(link.to, link)
    if awkwardness(link, addresses) < awkwardness(best, addresses) { best = link }
  }
}

// A short address that isn't redirected is the likeliest to be the page's usual one.
fn awkwardness(link: AddressedLink, addresses: [Text]) -> (Bool, Int) {
  (link.request.asked != link.request.served, addresses[link.request.asked].size)
}
