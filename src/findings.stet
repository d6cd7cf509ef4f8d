// Everything that's known about a site under its rules, ready to be reported.
import ./advice
import ./barriers { Barriers }
import ./crawl { Crawl }
import ./crossings {
  Crossing, are_last_crossings, barrier_of, can_come_to, crossings_sort_pages, depth_of, earlier_of,
  way_leads_to_page, way_to,
}
import ./drops
import ./place_graph { AddressedLink, PlaceGraph }
import ./link_map { LinkMap }
import ./ranking { Suggestion }
import ./search
import ./site { Site }
import ./trial { Trial, dropping_loses_nothing }

part proofs/outcomes

pub type Findings {
  pub readonly names: List<Text>,
  pub readonly graph: PlaceGraph,
  pub readonly crawl: Crawl,
  pub readonly barriers: Barriers,
  pub readonly stranded: List<Int>,
  pub readonly suggestions: List<Suggestion>,

  // For each barrier, the addresses that have to be allowed to get past it.
  pub readonly ways_in: Map<Size, List<Text>>,
}
  claim are_last_crossings(@crawl, @barriers.crossings)
  claim @barriers.hold_on(@crawl.site)
  claim every page: Int { @stranded.has(page) == @crawl.site.is_stranded(page) }
  claim @stranded
    == range_list(0, @crawl.site.pages.size).filter(page => @crawl.site.is_stranded(page))
  claim ranking.are_useful(@crawl, @suggestions) and ranking.are_unalike(@crawl.site, @suggestions)

  // **No stranded page is left out:** it's an orphan, it's behind several barriers, or a
  // suggestion brings it back.
  claim every page in @stranded {
    @crawl.site.is_orphan(page)
      or @crawl.site.is_behind_several(page)
      or any each in @suggestions { @crawl.site.comes_back(page, each.page) }
  }

// `answers` says whether each of the map's addresses is allowed.
pub fn Findings.of(map: LinkMap, answers: [Bool]) -> Findings {
  claim result.is_about(map, answers)
  claim result.suggestions == ranking.suggestions(result.crawl, result.ways_in)

  graph = PlaceGraph.of(map, answers)
  graph.check_addresses()
  crawl = Crawl.of(graph.site(map.allowed_pages(answers), answers))
  barriers = Barriers.of(crawl)
  ways_in = advice.ways_in(graph, answers, crawl, barriers.crossings)
  stranded = crawl.stranded()
  suggestions = ranking.suggestions(crawl, ways_in)
  Findings { names: map.names, graph, crawl, barriers, stranded, suggestions, ways_in }
}

pub spec fn Findings.is_about(self, map: LinkMap, answers: [Bool]) -> Bool {
  @names == map.names
    and @graph.is_for(map, answers)
    and @graph.has_known_addresses()
    and answers.size == @graph.addresses.size
    and advice.is_advice(@ways_in, @graph, answers, @crawl, @barriers.crossings)
    and every page in 0..@names.size {
      @crawl.site.pages[page].is_allowed == map.is_allowed(page, answers)
    }
}

pub fn Findings.stranded_names(self) -> List<Text> {
  // **It names every stranded page and no other,** and is as long as the summary says.
  claim result == @stranded.map(page => @names[page])
  claim result.size == @crawl.counts().stranded

  // No page is there twice, and they're in the map's order.
  claim every at in 1..@stranded.size { @stranded[at - 1] < @stranded[at] }

  @stranded.map(page => @names[page])
}

// The stranded pages that no route leads to, even through blocked pages.
pub fn Findings.orphans(self) -> List<Int> {
  claim every page: Int { result.has(page) == @crawl.site.is_orphan(page) }

  proof crossings_sort_pages(@crawl, @barriers.crossings)
  @stranded.filter(page => @barriers.crossings[page] is none)
}

// Whether every stranded page is an orphan, so that none is the fault of the rules.
pub fn Findings.has_only_orphans(self) -> Bool {
  claim result == every page in @stranded { @crawl.site.is_orphan(page) }

  @orphans() == @stranded
}

// The barriers on the way to the pages that no one opening brings back. Each has the pages that
// it's the last barrier for.
pub fn Findings.deep_groups(self) -> List<(Size, List<Int>)> {
  claim every page: Int {
    @crawl.site.is_behind_several(page) == any group in result { group.1.has(page) }
  }

  claim every group in result {
    every page in group.1 { barrier_of(@barriers.crossings, page) == group.0 }
  }

  // The barriers before each one are listed too.
  claim every group in result {
    if earlier_of(@barriers.crossings, group.0) is some(earlier) {
      any other in result { other.0 == earlier }
    }
  }

  proof crossings_sort_pages(@crawl, @barriers.crossings)
  pages_by_barrier(@stranded, @barriers.crossings).map((barrier, pages) => (barrier, pages))
}

fn pages_by_barrier(stranded: [Int], crossings: [Crossing?]) -> Map<Size, List<Int>> {
  claim are_grouped(stranded, crossings, result)
  claim has_earlier_barriers(result, crossings, none)

  var groups = Map<Size, List<Int>>()
  for at, page in stranded {
    invariant are_grouped(stranded[..at], crossings, groups)
    invariant has_earlier_barriers(groups, crossings, none)

    last = crossings[page] else continue
    if last.depth < 2 { continue }
    groups.get_or_insert(last.barrier, []).push(page)

    var earlier = crossings[last.barrier]?.after
    while earlier is some(barrier) and not groups.has(barrier) {
      invariant are_grouped(stranded[..at + 1], crossings, groups)
      invariant has_earlier_barriers(groups, crossings, earlier)

      groups[barrier] = []
      earlier = crossings[barrier]?.after
    }
  }

  groups
}

// Whether the groups hold just the pages that are two or more deep, each under its last barrier.
spec fn are_grouped(pages: [Int], crossings: [Crossing?], groups: Map<Size, List<Int>>) -> Bool {
  (every barrier, group in groups {
    every page in group {
      pages.has(page) and depth_of(crossings, page) >= 2 and barrier_of(crossings, page) == barrier
    }
  })
    and every page in pages {
      if depth_of(crossings, page) >= 2 and barrier_of(crossings, page) is some(barrier) {
        groups.has(barrier) and groups[barrier].has(page)
      }
    }
}

spec fn has_earlier_barriers(
  groups: Map<Size, List<Int>>,
  crossings: [Crossing?],
  pending: Size?,
) -> Bool {
  every barrier, _ in groups {
    if earlier_of(crossings, barrier) is some(earlier) { groups.has(earlier) or pending == earlier }
  }
}

pub fn Findings.depth(self, page: Size) -> Int { @barriers.crossings[page]?.depth else 0 }

// A version has its page's name.
pub fn Findings.name(self, page: Size) -> Str { @names[@crawl.site.whole(page)] }

pub fn Findings.addresses(self, barrier: Size) -> [Text] {
  @ways_in.get(barrier) else panic("a link leads to every barrier")
}
