// Picks the addresses to allow for each barrier.
import ./crawl { Crawl }
import ./crossings {
  Crossing, are_last_crossings, barrier_of, can_come_to, depth_of, earlier_of, is_found,
}
import ./hop_graph { HopGraph }
import ./link_map { Hop }
import ./search { are_followed, is_closed, reachable }
import ./site { Link, Site }

part proofs/promises

// Whether the crawler has this link by the time that it has passed the barriers before its page.
pub spec fn is_entrance(graph: HopGraph, crawl: Crawl, crossings: [Crossing?], hop: Hop) -> Bool {
  barrier_of(crossings, hop.to) is not none
    and ((earlier_of(crossings, hop.to) is none and graph.starts.has(hop))
      or any from, hops in graph.hops {
        is_found(crawl, crossings, from)
          and barrier_of(crossings, from) == earlier_of(crossings, hop.to)
          and hops.has(hop)
      })
}

// Whether `advice` has the blocked addresses of this link, and no other of the graph's.
pub spec fn are_blocked_ends(advice: [Text], hop: Hop, graph: HopGraph, answers: [Bool]) -> Bool {
  hop.asked < answers.size
    and hop.served < answers.size
    and every number, address in graph.addresses {
      advice.has(address) == (hop.has_address(number) and answers.get(number) == false)
    }
}

pub spec fn are_ways_in(
  ways: Map<Size, List<Text>>,
  graph: HopGraph,
  answers: [Bool],
  crawl: Crawl,
  crossings: [Crossing?],
) -> Bool {
  (every page, advice in ways {
    any hop: Hop {
      hop.to == page
        and is_entrance(graph, crawl, crossings, hop)
        and are_blocked_ends(advice, hop, graph, answers)
    }
  })
    and every hop: Hop {
      if is_entrance(graph, crawl, crossings, hop) { ways.has(hop.to) }
    }
}

// Whether `changed` are the answers once the advice for these barriers is taken, and no other.
pub spec fn is_taken(
  ways: Map<Size, List<Text>>,
  barriers: [Int],
  graph: HopGraph,
  answers: [Bool],
  changed: [Bool],
) -> Bool {
  changed.size == graph.addresses.size
    and answers.size == changed.size
    and every number, address in graph.addresses {
      changed[number]
        == (answers[number]
          or any barrier, advice in ways { barriers.has(barrier) and advice.has(address) })
    }
}

// For each barrier, the addresses that have to be allowed to get past it.
pub fn ways_in(
  graph: HopGraph,
  answers: [Bool],
  crawl: Crawl,
  crossings: [Crossing?],
) -> Map<Size, List<Text>> {
  require crossings.size == crawl.site.pages.size, answers.size == graph.addresses.size
  claim are_ways_in(result, graph, answers, crawl, crossings)

  var ways = Map<Size, List<Text>>()
  chosen = entrances(graph, crawl, crossings)
  for page, hop in chosen {
    invariant every done, _ in chosen { _rest.has(done) or ways.has(done) }
    invariant every done, advice in ways {
      chosen.has(done) and are_blocked_ends(advice, chosen[done], graph, answers)
    }

    ways[page] = blocked_ends(hop, graph.addresses, answers)
  }

  ways
}

fn blocked_ends(hop: Hop, addresses: [Text], answers: [Bool]) -> List<Text> {
  var blocked = List<Text>()
  if not answers[hop.asked] { blocked.push(addresses[hop.asked]) }
  if not answers[hop.served] and hop.served != hop.asked { blocked.push(addresses[hop.served]) }
  blocked
}

// Picks a link to each barrier, from a page that the crawler has by the time it gets there.
// Allowing an address that only an orphan uses would bring nothing back.
fn entrances(graph: HopGraph, crawl: Crawl, crossings: [Crossing?]) -> Map<Size, Hop> {
  require crossings.size == crawl.site.pages.size
  claim every page, hop in result { hop.to == page and is_entrance(graph, crawl, crossings, hop) }
  claim every hop: Hop {
    if is_entrance(graph, crawl, crossings, hop) { result.has(hop.to) }
  }

  var chosen = Map<Size, Hop>()
  offer(edit chosen, graph.starts, none, graph.addresses, crossings)
  for from, hops in graph.hops {
    invariant every page, hop in chosen {
      hop.to == page and is_entrance(graph, crawl, crossings, hop)
    }

    behind = crossings[from]?.barrier
    if behind is none and not crawl.is_reached[from] { continue }
    offer(edit chosen, hops, behind, graph.addresses, crossings)
  }

  chosen
}

// A page that the crawler sees now can be opened now, even if it also lies behind another barrier.
// Such a page comes after none, just as the links that lead to it are behind none.
fn offer(
  edit chosen: Map<Size, Hop>,
  hops: [Hop],
  behind: Size?,
  addresses: [Text],
  crossings: [Crossing?],
) {
  claim are_offered(hops, behind, crossings, chosen)
  claim every page, _ in old chosen { chosen.has(page) }
  claim every page, hop in chosen {
    (old chosen).get(page) == hop
      or (hop.to == page and hops.has(hop) and comes_after(crossings, page, behind))
  }

  for hop in hops {
    crossing = crossings[hop.to] else continue
    if crossing.after != behind { continue }
    edit best = chosen.get_or_insert(hop.to, hop)
    if awkwardness(hop, addresses) < awkwardness(best, addresses) { best = hop }
  }
}

// A short address that isn't redirected is the likeliest to be the page's usual one.
fn awkwardness(hop: Hop, addresses: [Text]) -> (Bool, Int) {
  (hop.asked != hop.served, addresses[hop.asked].size)
}
