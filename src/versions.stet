// Decides which pages have to be split into versions, which link_map.stet explains.
//
// Most pages that have several addresses can stay whole, because it makes no difference which of
// those a crawler has. Such a page is one barrier, and costs no more than any other.
import ./link_map { Hop, LinkMap, Visit }

part proofs/splits

// Whether a crawler that's at this visit loses nothing by it, if only another visit has the hop. It
// may have its own allowed hop to the same page, but that only helps if that page is whole too.
pub spec fn does_without(
  map: LinkMap,
  visit: Visit,
  hop: Hop,
  is_split: [Bool],
  answers: [Bool],
) -> Bool {
  page = map.visits.get(hop.to)?.page else return false
  visit.hops.has(hop)
    or page == visit.page
    or (is_split.get(page) == false and map.has_open_hop(visit.hops, page, answers))
}

pub spec fn are_even(map: LinkMap, is_split: [Bool], answers: [Bool]) -> Bool {
  is_split.size == map.names.size and every visit in map.visits {
    every other in map.visits {
      if other.page == visit.page and not is_split[visit.page] {
        every hop in other.hops { does_without(map, visit, hop, is_split, answers) }
      }
    }
  }
}

// A page's `dependents` have to be split if it is.
data Splits { is_split: List<Bool>, dependents: List<List<Size>> }

pub fn split_pages(map: LinkMap, answers: [Bool]) -> List<Bool> {
  // **A page only stays whole if all of its visits are as good as each other.**
  claim are_even(map, result, answers)

  visits_to = visits_by_page(map)
  var splits = Splits {
    is_split: List.filled(map.names.size, false),
    dependents: List.filled(map.names.size, List<Size>()),
  }

  for at, visit in map.visits {
    invariant splits.is_split.size == map.names.size and splits.have_compared(map, at, answers)

    siblings = visits_to[visit.page]
    for done, other in siblings {
      invariant splits.is_split.size == map.names.size and splits.have_compared(map, at, answers)
      invariant every each in siblings[..done] {
        each < map.visits.size and splits.have_noted(map, visit, map.visits[each].hops, answers)
      }

      if other != at { splits.compare(map, visit, map.visits[other].hops, answers) }
    }
  }

  splits.spread()
  splits.is_split
}

fn visits_by_page(map: LinkMap) -> List<List<Size>> {
  claim result.size == map.names.size
  claim every at, visit in map.visits { result[visit.page].has(at) }

  var visits_to = List.filled(map.names.size, List<Size>())
  for at, visit in map.visits { visits_to[visit.page].push(at) }
  visits_to
}

fn Splits.compare(edit self, map: LinkMap, visit: Visit, others: [Hop], answers: [Bool]) {
  claim @add_to(old self) and @have_noted(map, visit, others, answers)

  own = Set.of(visit.hops)
  reached =
    Set.of(visit.hops.filter(hop => hop.request.is_allowed(answers)).map(hop => map.page_at(hop)))
  for at, hop in others {
    invariant @add_to(old self) and @have_noted(map, visit, others[..at], answers)

    page = map.page_at(hop)
    if own.has(hop) or page == visit.page { continue }
    if reached.has(page) {
      @dependents[page].push(visit.page)
    } else {
      @is_split[visit.page] = true
    }
  }
}

fn Splits.spread(edit self) {
  claim @add_to(old self) and @have_spread([])

  var waiting = List<Size>()
  for page, is_split in @is_split {
    if is_split { waiting.push(page) }
  }

  while waiting.pop() is some(page) {
    invariant @add_to(old self) and @have_spread(waiting)

    for at, dependent in @dependents[page] {
      invariant @add_to(old self) and @have_spread(waiting + [page])
      invariant every each in @dependents[page][..at] { @is_split.get(each) == true }

      if not @is_split[dependent] {
        @is_split[dependent] = true
        waiting.push(dependent)
      }
    }
  }
}
