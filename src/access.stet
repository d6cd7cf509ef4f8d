// Defines which of the map's pages are reachable and which are allowed, and finds the allowed ones.
// Throughout, `answers` says whether each address is allowed.
part of link_map

pub spec fn lead_to(hops: [Hop], visit: Int, answers: [Bool]) -> Bool {
  any hop in hops { hop.to == visit and hop.request.is_open(answers) }
}

// Whether a route of this length leads to the visit by allowed addresses, following only the links
// that are found at each.
spec fn LinkMap.has_route(self, visit: Int, answers: [Bool], length: Int) -> Bool {
  if length <= 0 { return lead_to(@starts, visit, answers) }
  any from in 0..@visits.size {
    lead_to(@visits[from].hops, visit, answers) and @has_route(from, answers, length - 1)
  }
}

pub spec fn LinkMap.can_visit(self, visit: Int, answers: [Bool]) -> Bool {
  any length: Length {
    length.links >= 0 and @has_route(visit, answers, length.links)
  }
}

// A page is reachable if any of its addresses is.
pub spec fn LinkMap.can_reach(self, page: Int, answers: [Bool]) -> Bool {
  any at in 0..@visits.size { @visits[at].page == page and @can_visit(at, answers) }
}

spec fn LinkMap.has_open_name(self, page: Int, answers: [Bool]) -> Bool {
  @own_address_numbers.get(page) is some(numbers)
    and every number in numbers { answers.get(number) == true }
}

pub spec fn LinkMap.has_open_hop(self, hops: [Hop], page: Int, answers: [Bool]) -> Bool {
  any hop in hops {
    hop.to < @visits.size and @visits[hop.to].page == page and hop.request.is_open(answers)
  }
}

// A page is allowed if all the addresses that its name implies are, or if any link to it is, other
// than its own.
pub spec fn LinkMap.is_allowed(self, page: Int, answers: [Bool]) -> Bool {
  @has_open_name(page, answers) or @has_open_hop(@starts, page, answers) or any visit in @visits {
    visit.page != page and @has_open_hop(visit.hops, page, answers)
  }
}

pub fn LinkMap.allowed_pages(self, answers: [Bool]) -> List<Bool> {
  claim every page, is_allowed in result { is_allowed == @is_allowed(page, answers) }

  var is_allowed = @own_address_numbers.map(numbers => numbers.all(number => answers[number]))
  @mark_open(@starts, none, answers, edit is_allowed)
  for at, visit in @visits {
    invariant every page in 0..is_allowed.size {
      is_allowed[page]
        == (@has_open_name(page, answers)
          or @has_open_hop(@starts, page, answers)
          or any from in 0..at {
            @visits[from].page != page and @has_open_hop(@visits[from].hops, page, answers)
          })
    }

    @mark_open(visit.hops, visit.page, answers, edit is_allowed)
  }

  is_allowed
}

fn LinkMap.mark_open(self, hops: [Hop], from: Size?, answers: [Bool], edit is_allowed: List<Bool>) {
  claim is_allowed.size == old is_allowed.size
  claim every page in 0..is_allowed.size {
    is_allowed[page]
      == ((old is_allowed)[page] or (from != page and @has_open_hop(hops, page, answers)))
  }

  for hop in hops {
    if hop.request.is_allowed(answers) and from != @page_at(hop) {
      is_allowed[@page_at(hop)] = true
    }
  }
}
