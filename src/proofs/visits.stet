// Why the visits that have a route are the fewest that a crawler could never leave.
part of link_map

pub spec fn stay_in(hops: [Hop], answers: [Bool], is_marked: [Bool]) -> Bool {
  every hop in hops {
    if hop.request.is_open(answers) { hop.to < is_marked.size and is_marked[hop.to] }
  }
}

pub spec fn LinkMap.is_closed(self, answers: [Bool], is_marked: [Bool]) -> Bool {
  is_marked.size == @visits.size
    and stay_in(@starts, answers, is_marked)
    and every at in 0..@visits.size {
      if is_marked[at] { stay_in(@visits[at].hops, answers, is_marked) }
    }
}

// A mark for each visit that a crawler makes.
pub spec fn LinkMap.visited(self, answers: [Bool]) -> [Bool] {
  claim result.size == @visits.size
  claim every at in 0..result.size { result[at] == @can_visit(at, answers) }

  range_list(0, @visits.size).map(at => @can_visit(at, answers))
}

proof fn route_visits(map: LinkMap, answers: [Bool], visit: Int, length: Length) {
  require length.links >= 0, map.has_route(visit, answers, length.links)
  claim map.can_visit(visit, answers)
}

proof fn one_more_hop(map: LinkMap, answers: [Bool], from: Int, to: Int) {
  require 0 <= from < map.visits.size, map.can_visit(from, answers)
  require lead_to(map.visits[from].hops, to, answers)
  claim map.can_visit(to, answers)

  prove every length: Length {
    if length.links >= 0 and map.has_route(from, answers, length.links) {
      map.can_visit(to, answers)
    }
  } by {
    route_visits(map, answers, to, Length { links: length.links + 1 })
  }
}

pub proof fn visited_is_closed(map: LinkMap, answers: [Bool]) {
  claim map.is_closed(answers, map.visited(answers))

  prove every from in 0..map.visits.size {
    every hop in map.visits[from].hops {
      if map.can_visit(from, answers) and hop.request.is_open(answers) {
        map.can_visit(hop.to, answers)
      }
    }
  } by {
    one_more_hop(map, answers, from, hop.to)
  }
}

proof fn route_stays_in(map: LinkMap, answers: [Bool], is_marked: [Bool], length: Int) {
  require map.is_closed(answers, is_marked), length >= 0
  claim every at in 0..map.visits.size {
    if map.has_route(at, answers, length) { is_marked[at] }
  }

  if length > 0 { route_stays_in(map, answers, is_marked, length - 1) }
}

pub proof fn closed_set_has_every_visit(map: LinkMap, answers: [Bool], is_marked: [Bool]) {
  require map.is_closed(answers, is_marked)
  claim every at in 0..map.visits.size {
    if map.can_visit(at, answers) { is_marked[at] }
  }

  prove every length: Length {
    if length.links >= 0 {
      every at in 0..map.visits.size {
        if map.has_route(at, answers, length.links) { is_marked[at] }
      }
    }
  } by {
    route_stays_in(map, answers, is_marked, length.links)
  }
}

// **Allowing more addresses never loses a page.**
pub proof fn more_answers_lose_nothing(map: LinkMap, answers: [Bool], changed: [Bool]) {
  require changed.size == answers.size
  require every number, is_allowed in answers { not is_allowed or changed[number] }
  claim every page in 0..map.names.size {
    if map.can_reach(page, answers) { map.can_reach(page, changed) }
  }

  visited_is_closed(map, changed)
  closed_set_has_every_visit(map, answers, map.visited(changed))
}
