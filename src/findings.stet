// Everything that's known about a site under its rules, ready to be reported.
import ./barriers { Barriers }
import ./crawl { Crawl }
import ./link_map { Hop, LinkMap }
import ./ranking { Suggestion }

pub data Findings {
  names: List<Text>,
  crawl: Crawl,
  barriers: Barriers,
  stranded: List<Int>,
  suggestions: List<Suggestion>,

  // For each barrier, the addresses that have to be allowed to get past it.
  ways_in: Map<Size, List<Text>>,
}

// `answers` says whether each of the map's addresses is allowed.
pub fn Findings.of(map: LinkMap, answers: [Bool]) -> Findings {
  crawl = Crawl.of(map.site(answers))
  barriers = Barriers.of(crawl)
  addresses = map.addresses()
  var ways_in = Map<Size, List<Text>>()
  for page, hop in entrances(map, addresses, crawl, barriers) {
    blocked = Set.of([hop.asked, hop.served]).keys().filter(number => not answers[number])
    ways_in[page] = blocked.map(number => addresses[number])
  }

  stranded = crawl.stranded()
  suggestions = ranking.suggestions(crawl)
  Findings { names: map.names, crawl, barriers, stranded, suggestions, ways_in }
}

// Picks a link to each barrier, from a page that the crawler has by the time it gets there.
// Allowing an address that only an orphan uses would bring nothing back.
fn entrances(map: LinkMap, addresses: [Text], crawl: Crawl, barriers: Barriers) -> Map<Size, Hop> {
  var chosen = Map<Size, Hop>()
  for hop in map.starts { offer(edit chosen, hop, none, addresses, barriers) }
  for from, hops in map.hops {
    behind = barriers.crossings[from]?.barrier
    if behind is none and not crawl.is_reached[from] { continue }
    for hop in hops { offer(edit chosen, hop, behind, addresses, barriers) }
  }

  chosen
}

fn offer(
  edit chosen: Map<Size, Hop>,
  hop: Hop,
  behind: Size?,
  addresses: [Text],
  barriers: Barriers,
) {
  crossing = barriers.crossings[hop.to] else return

  // A page that the crawler sees now can be opened now, even if it also lies behind another
  // barrier.
  is_entrance = behind is none or (crossing.barrier == hop.to and crossing.after == behind)
  if not is_entrance { return }
  edit best = chosen.get_or_insert(hop.to, hop)
  if awkwardness(hop, addresses) < awkwardness(best, addresses) { best = hop }
}

// A short address that isn't redirected is the likeliest to be the page's usual one.
fn awkwardness(hop: Hop, addresses: [Text]) -> (Bool, Int) {
  (hop.asked != hop.served, addresses[hop.asked].size)
}

// The stranded pages that no route leads to, even through blocked pages.
pub fn Findings.orphans(self) -> List<Int> {
  @stranded.filter(page => @barriers.crossings[page] is none)
}

// The barriers on the way to the pages that no one opening brings back, nearest first. Each has the
// pages that it's the last barrier for.
pub fn Findings.deep_groups(self) -> List<(Size, List<Int>)> {
  var groups = Map<Size, List<Int>>()
  for page in @stranded {
    last = @barriers.crossings[page] else continue
    if last.depth < 2 { continue }
    groups.get_or_insert(last.barrier, []).push(page)

    var earlier = last.after
    while earlier is some(barrier) and not groups.has(barrier) {
      groups[barrier] = []
      earlier = @barriers.crossings[barrier]?.after
    }
  }

  groups
    .map((barrier, pages) => (barrier, pages))
    .sorted_by(((barrier, _)) => (@depth(barrier), -@barriers.guarded_counts[barrier], barrier))
}

pub fn Findings.depth(self, page: Size) -> Int { @barriers.crossings[page]?.depth else 0 }
