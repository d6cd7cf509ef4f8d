// What comparing a page's visits has shown so far.
part of versions

spec fn Splits.depends_on(self, dependent: Size, page: Size) -> Bool {
  page < @dependents.size and @dependents[page].has(dependent)
}

// Whether the visit does without these hops, unless its page is split or one that it depends on is.
spec fn Splits.have_noted(self, map: LinkMap, visit: Visit, hops: [Hop], answers: [Bool]) -> Bool {
  every hop in hops {
    map.visits.get(hop.to)?.page is some(page)
      and (visit.hops.has(hop)
        or page == visit.page
        or @is_split.get(visit.page) == true
        or (@depends_on(visit.page, page) and map.has_open_hop(visit.hops, page, answers)))
  }
}

spec fn Splits.have_compared(self, map: LinkMap, count: Int, answers: [Bool]) -> Bool {
  count <= map.visits.size and every at in 0..count {
    every other in map.visits {
      if other.page == map.visits[at].page { @have_noted(map, map.visits[at], other.hops, answers) }
    }
  }
}

spec fn Splits.add_to(self, before: Splits) -> Bool {
  @is_split.size == before.is_split.size
    and @dependents.size == before.dependents.size
    and (every page, was_split in before.is_split { not was_split or @is_split[page] })
    and every page, dependents in before.dependents {
      every dependent in dependents { @depends_on(dependent, page) }
    }
}

// Whether each split page's dependents are split, but for those of the pages that are waiting.
spec fn Splits.have_spread(self, waiting: [Size]) -> Bool {
  every page in 0..@is_split.size {
    if @is_split[page] and not waiting.has(page) and page < @dependents.size {
      every dependent in @dependents[page] { @is_split.get(dependent) == true }
    }
  }
}
