// Why a crawl of the graph reaches the same pages as a crawler that keeps every address apart.
part of place_graph

// Whether the link is made from the hop, and leads to the place of that hop's visit.
spec fn is_copy(link: AddressedLink, hop: Hop, places: [Size]) -> Bool {
  places.get(hop.to) == link.to and link.request == hop.request
}

spec fn are_copied(hops: [Hop], links: [AddressedLink], places: [Size]) -> Bool {
  every hop in hops {
    any link in links { is_copy(link, hop, places) }
  }
}

// Whether each place has a link for each hop of its visits among the first `count`, and no others.
spec fn are_gathered(
  links: [List<AddressedLink>],
  map: LinkMap,
  places: [Size],
  count: Int,
) -> Bool {
  0 <= count <= map.visits.size
    and places.size == map.visits.size
    and (every at in 0..count {
      places[at] < links.size and are_copied(map.visits[at].hops, links[places[at]], places)
    })
    and every place in 0..links.size {
      every link in links[place] {
        any at in 0..count {
          places[at] == place and any hop in map.visits[at].hops { is_copy(link, hop, places) }
        }
      }
    }
}

// Whether these hops get a crawler as far as the links do: by the same addresses, or by allowed
// ones, unless it's at that place already.
spec fn go_as_far(
  hops: [Hop],
  links: [AddressedLink],
  place: Int,
  places: [Size],
  answers: [Bool],
) -> Bool {
  every link in links {
    link.to == place or any hop in hops {
      is_copy(link, hop, places) or (places.get(hop.to) == link.to and hop.request.is_open(answers))
    }
  }
}

pub spec fn PlaceGraph.is_for(self, map: LinkMap, answers: [Bool]) -> Bool {
  @addresses == map.addresses()
    and @places.size == map.visits.size
    and map.names.size <= @links.size
    and (every place, whole in @version_of { (whole is none) == (place < map.names.size) })
    and are_copied(map.starts, @starts, @places)
    and go_as_far(map.starts, @starts, -1, @places, answers)
    and every at, visit in map.visits {
      place = @places[at]
      place < @links.size
        and (place == visit.page
          or (@version_of[place] == visit.page and @links[visit.page].size == 0))
        and are_copied(visit.hops, @links[place], @places)
        and go_as_far(visit.hops, @links[place], place, @places, answers)
    }
}

pub spec fn allows_more(changed: [Bool], answers: [Bool]) -> Bool {
  changed.size == answers.size
    and every number, is_allowed in answers { not is_allowed or changed[number] }
}

// **The graph reaches just the pages that a crawler does,** however many more addresses are
// allowed.
pub proof fn graph_reaches_the_same(
  graph: PlaceGraph,
  map: LinkMap,
  answers: [Bool],
  changed: [Bool],
  site: Site,
) {
  require graph.is_for(map, answers), allows_more(changed, answers), graph.has_site(site, changed)
  claim every page in 0..map.names.size { site.can_reach(page, []) == map.can_reach(page, changed) }

  graph_loses_nothing(graph, map, answers, changed, site)
  graph_lends_nothing(graph, map, answers, changed, site)
}

proof fn graph_loses_nothing(
  graph: PlaceGraph,
  map: LinkMap,
  answers: [Bool],
  changed: [Bool],
  site: Site,
) {
  require graph.is_for(map, answers), graph.has_site(site, changed)
  claim every page in 0..map.names.size {
    if map.can_reach(page, changed) { site.can_reach(page, []) }
  }

  search.reachable_is_closed(site, [])
  is_marked = graph.places.map(place => site.can_reach(place, []))
  link_map.closed_set_has_every_visit(map, changed, is_marked)
}

proof fn graph_lends_nothing(
  graph: PlaceGraph,
  map: LinkMap,
  answers: [Bool],
  changed: [Bool],
  site: Site,
) {
  require graph.is_for(map, answers), allows_more(changed, answers), graph.has_site(site, changed)
  claim every page in 0..map.names.size {
    if site.can_reach(page, []) { map.can_reach(page, changed) }
  }

  link_map.visited_is_closed(map, changed)
  is_marked = range_list(0, site.pages.size).map(place => is_visited(graph, map, changed, place))
  search.closed_set_has_every_route(site, site.starts, [], is_marked)
}

spec fn is_visited(graph: PlaceGraph, map: LinkMap, answers: [Bool], place: Int) -> Bool {
  any at in 0..map.visits.size {
    map.can_visit(at, answers) and (graph.places.get(at) == place or map.visits[at].page == place)
  }
}
