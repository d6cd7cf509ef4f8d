// Crawls the map again, for each set of lines that --lines tries dropping.
//
// The rest of the report crawls by search.stet, which needs a Site that's built for one set of
// answers. This goes straight over the map's visits, so it's cheap to try many sets. Both are
// proved to reach the pages that `LinkMap.can_reach` defines.
import ./link_map { Hop, LinkMap, closed_set_has_every_visit, lead_to, stay_in, visited_is_closed }

// Whether a crawler gets to each page.
pub fn reached_pages(map: LinkMap, answers: [Bool]) -> List<Bool> {
  claim result.size == map.names.size
  claim every page in 0..result.size { result[page] == map.can_reach(page, answers) }

  is_visited = visits_made(map, answers)
  var is_reached = List.filled(map.names.size, false)
  for at, visit in map.visits {
    if is_visited[at] { is_reached[visit.page] = true }
  }

  is_reached
}

// A mark for each visit that a crawler makes.
fn visits_made(map: LinkMap, answers: [Bool]) -> List<Bool> {
  claim result.size == map.visits.size
  claim every at in 0..result.size { result[at] == map.can_visit(at, answers) }

  var is_visited = List.filled(map.visits.size, false), found = List<Size>(), next = 0
  proof starts_are_visited(map, answers)
  take_hops(map.starts, answers, edit is_visited, edit found)
  while next < found.size {
    // All that's found has a route, and the visits before `next` have had their hops taken.
    invariant is_visited.size == map.visits.size and are_marks_of(is_visited, found)
    invariant every visit in found { map.can_visit(visit, answers) }
    invariant stay_in(map.starts, answers, is_visited)
    invariant every at in 0..next { stay_in(map.visits[found[at]].hops, answers, is_visited) }

    visit = found[next]
    proof hops_are_visited(map, answers, visit)
    take_hops(map.visits[visit].hops, answers, edit is_visited, edit found)
    next += 1
  }

  proof closed_set_has_every_visit(map, answers, is_visited)
  is_visited
}

spec fn are_marks_of(is_visited: [Bool], found: [Size]) -> Bool {
  (every visit in found { visit < is_visited.size })
    and every at in 0..is_visited.size { is_visited[at] == found.has(at) }
}

fn take_hops(hops: [Hop], answers: [Bool], edit is_visited: List<Bool>, edit found: List<Size>) {
  proved require are_marks_of(is_visited, found)
  claim is_visited.size == old is_visited.size and are_marks_of(is_visited, found)
  claim found.size >= old found.size and found[..old found.size] == old found
  claim every at in 0..is_visited.size {
    is_visited[at] == ((old is_visited)[at] or lead_to(hops, at, answers))
  }

  claim stay_in(hops, answers, is_visited)

  for hop in hops {
    if not is_visited[hop.to] and hop.request.is_allowed(answers) {
      is_visited[hop.to] = true
      found.push(hop.to)
    }
  }
}

proof fn starts_are_visited(map: LinkMap, answers: [Bool]) {
  claim every to in 0..map.visits.size {
    if lead_to(map.starts, to, answers) { map.can_visit(to, answers) }
  }
}

proof fn hops_are_visited(map: LinkMap, answers: [Bool], from: Int) {
  require 0 <= from < map.visits.size, map.can_visit(from, answers)
  claim every to in 0..map.visits.size {
    if lead_to(map.visits[from].hops, to, answers) { map.can_visit(to, answers) }
  }

  visited_is_closed(map, answers)
}
