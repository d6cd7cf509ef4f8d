// Tries the rules with some of their lines dropped.
import ./blockers { Blockers }
import ./link_map { LinkMap }

// `blockers` are for the lines in `rules`, and the map's addresses. `stranded` and `blocked` are
// the pages that are so with no line dropped.
pub type Trial {
  pub readonly rules: List<Text>,
  pub readonly map: LinkMap,
  pub readonly blockers: Blockers,
  stranded: List<Size>,
  blocked: List<Size>,
}

pub fn Trial.new(take rules: List<Text>, take map: LinkMap, take blockers: Blockers) -> Trial {
  answers = blockers.answers_without([])
  is_reached = map.reached_pages(answers)
  is_allowed = map.allowed_pages(answers)
  pages = List<Size>.filled_by(map.names.size, page => page)
  stranded = pages.filter(page => is_allowed[page] and not is_reached[page])
  blocked = pages.filter(page => not is_allowed[page])
  Trial { rules, map, blockers, stranded, blocked }
}

// The pages that are stranded now and reachable once these lines are dropped, in order.
pub fn Trial.brought_back(self, dropped: [Size]) -> List<Size> {
  is_reached = @map.reached_pages(@blockers.answers_without(dropped))
  @stranded.filter(page => is_reached[page])
}

// The pages that are blocked now and allowed once these lines are dropped, reachable or not.
pub fn Trial.unblocked(self, dropped: [Size]) -> List<Size> {
  is_allowed = @map.allowed_pages(@blockers.answers_without(dropped))
  @blocked.filter(page => is_allowed[page])
}

// The lines that have to be dropped for the parser to allow these addresses, in file order.
pub fn Trial.lines_blocking(self, addresses: [Text]) -> List<Size> {
  @blockers.blocking(addresses.map(address => @map.address_number(address)))
}
