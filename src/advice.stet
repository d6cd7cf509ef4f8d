// Picks the addresses to allow for each barrier.
import ./crawl { Crawl }
import ./crossings {
  Crossing, are_last_crossings, barrier_of, can_come_to, depth_of, earlier_of, is_found,
}
import ./link_map { Hop, LinkMap }
import ./search { are_followed, is_closed, reachable }
import ./site { Link, Site }

part proofs/promises

// Whether the crawler has this link by the time that it has passed the barriers before its page.
pub spec fn is_entrance(map: LinkMap, crawl: Crawl, crossings: [Crossing?], hop: Hop) -> Bool {
  barrier_of(crossings, hop.to) is not none
    and ((earlier_of(crossings, hop.to) is none and map.starts.has(hop))
      or any from, hops in map.hops {
        is_found(crawl, crossings, from)
          and barrier_of(crossings, from) == earlier_of(crossings, hop.to)
          and hops.has(hop)
      })
}

// Whether `advice` has the blocked addresses of this link, and no other of the map's.
pub spec fn are_blocked_ends(advice: [Text], hop: Hop, map: LinkMap, answers: [Bool]) -> Bool {
  hop.asked < answers.size
    and hop.served < answers.size
    and every number, address in map.addresses() {
      advice.has(address) == (hop.has_address(number) and answers.get(number) == false)
    }
}

pub spec fn are_ways_in(
  ways: Map<Size, List<Text>>,
  map: LinkMap,
  answers: [Bool],
  crawl: Crawl,
  crossings: [Crossing?],
) -> Bool {
  (every page, advice in ways {
    any hop: Hop {
      hop.to == page
        and is_entrance(map, crawl, crossings, hop)
        and are_blocked_ends(advice, hop, map, answers)
    }
  })
    and every hop: Hop {
      if is_entrance(map, crawl, crossings, hop) { ways.has(hop.to) }
    }
}

// Whether `changed` are the answers once the advice for these barriers is taken, and no other.
pub spec fn is_taken(
  ways: Map<Size, List<Text>>,
  barriers: [Int],
  map: LinkMap,
  answers: [Bool],
  changed: [Bool],
) -> Bool {
  changed.size == map.addresses().size
    and answers.size == changed.size
    and every number, address in map.addresses() {
      changed[number]
        == (answers[number]
          or any barrier, advice in ways { barriers.has(barrier) and advice.has(address) })
    }
}

// For each barrier, the addresses that have to be allowed to get past it.
pub fn ways_in(
  map: LinkMap,
  answers: [Bool],
  crawl: Crawl,
  crossings: [Crossing?],
) -> Map<Size, List<Text>> {
  require crossings.size == crawl.site.pages.size, answers.size == map.addresses().size
  claim are_ways_in(result, map, answers, crawl, crossings)

  addresses = map.addresses()
  var ways = Map<Size, List<Text>>()
  chosen = entrances(map, addresses, crawl, crossings)
  for page, hop in chosen {
    invariant every done, _ in chosen { _rest.has(done) or ways.has(done) }
    invariant every done, advice in ways {
      chosen.has(done) and are_blocked_ends(advice, chosen[done], map, answers)
    }

    ways[page] = blocked_ends(hop, addresses, answers)
  }

  ways
}

fn blocked_ends(hop: Hop, addresses: [Text], answers: [Bool]) -> List<Text> {
  var blocked = List<Text>()
  if not answers[hop.asked] { blocked.push(addresses[hop.asked]) }
  if not answers[hop.served] and hop.served != hop.asked { blocked.push(addresses[hop.served]) }
  blocked
}

// Picks a link to each barrier, from a page that the crawler has by the time it gets there.
// Allowing an address that only an orphan uses would bring nothing back.
fn entrances(
  map: LinkMap,
  addresses: [Text],
  crawl: Crawl,
  crossings: [Crossing?],
) -> Map<Size, Hop> {
  require crossings.size == crawl.site.pages.size
  claim every page, hop in result { hop.to == page and is_entrance(map, crawl, crossings, hop) }
  claim every hop: Hop {
    if is_entrance(map, crawl, crossings, hop) { result.has(hop.to) }
  }

  var chosen = Map<Size, Hop>()
  offer(edit chosen, map.starts, none, addresses, crossings)
  for from, hops in map.hops {
    invariant every page, hop in chosen {
      hop.to == page and is_entrance(map, crawl, crossings, hop)
    }

    behind = crossings[from]?.barrier
    if behind is none and not crawl.is_reached[from] { continue }
    offer(edit chosen, hops, behind, addresses, crossings)
  }

  chosen
}

// A page that the crawler sees now can be opened now, even if it also lies behind another barrier.
// Such a page comes after none, just as the links that lead to it are behind none.
fn offer(
  edit chosen: Map<Size, Hop>,
  hops: [Hop],
  behind: Size?,
  addresses: [Text],
  crossings: [Crossing?],
) {
  claim are_offered(hops, behind, crossings, chosen)
  claim every page, _ in old chosen { chosen.has(page) }
  claim every page, hop in chosen {
    (old chosen).get(page) == hop
      or (hop.to == page and hops.has(hop) and comes_after(crossings, page, behind))
  }

  for hop in hops {
    crossing = crossings[hop.to] else continue
    if crossing.after != behind { continue }
    edit best = chosen.get_or_insert(hop.to, hop)
    if awkwardness(hop, addresses) < awkwardness(best, addresses) { best = hop }
  }
}

// A short address that isn't redirected is the likeliest to be the page's usual one.
fn awkwardness(hop: Hop, addresses: [Text]) -> (Bool, Int) {
  (hop.asked != hop.served, addresses[hop.asked].size)
}
