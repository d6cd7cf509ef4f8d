// Tries the rules with some of their lines dropped.
import ./blockers { Blockers }
import ./link_map { LinkMap }
import ./recrawl { reached_pages }
import ./site { has_no_repeats }

// `blockers` are for the lines in `rules`, and the map's addresses. `stranded` and `blocked` are
// the pages that are so with no line dropped.
pub type Trial {
  pub readonly rules: List<Text>,
  pub readonly map: LinkMap,
  pub readonly blockers: Blockers,
  stranded: List<Size>,
  blocked: List<Size>,
}
  claim has_no_repeats(@stranded) and has_no_repeats(@blocked)
  claim every page: Size { @stranded.has(page) == @is_stranded(page) }
  claim every page: Size {
    @blocked.has(page) == (page < @map.names.size and not @allows(page, []))
  }

pub spec fn Trial.reaches(self, page: Int, dropped: [Size]) -> Bool {
  @map.can_reach(page, @blockers.allowed(dropped))
}

pub spec fn Trial.allows(self, page: Int, dropped: [Size]) -> Bool {
  @map.is_allowed(page, @blockers.allowed(dropped))
}

pub spec fn Trial.is_stranded(self, page: Int) -> Bool {
  0 <= page < @map.names.size and @allows(page, []) and not @reaches(page, [])
}

pub spec fn Trial.comes_back(self, page: Int, dropped: [Size]) -> Bool {
  @is_stranded(page) and @reaches(page, dropped)
}

pub fn Trial.new(take rules: List<Text>, take map: LinkMap, take blockers: Blockers) -> Trial {
  claim result.rules == old rules
  claim identical(result.map, old map) and identical(result.blockers, old blockers)

  answers = blockers.answers_without([])
  is_reached = reached_pages(map, answers)
  is_allowed = map.allowed_pages(answers)
  pages = List<Size>.filled_by(map.names.size, page => page)
  stranded = pages.filter(page => is_allowed[page] and not is_reached[page])
  blocked = pages.filter(page => not is_allowed[page])
  Trial { rules, map, blockers, stranded, blocked }
}

// The pages that are stranded now and reachable once these lines are dropped, in order.
pub fn Trial.brought_back(self, dropped: [Size]) -> List<Size> {
  // **Dropping the lines brings back exactly these pages,** and none is counted twice.
  claim every page: Size { result.has(page) == @comes_back(page, dropped) }
  claim has_no_repeats(result)

  is_reached = reached_pages(@map, @blockers.answers_without(dropped))
  @stranded.filter(page => is_reached[page])
}

pub fn Trial.reaches_all(self, pages: [Size], dropped: [Size]) -> Bool {
  claim result == every page in pages { @reaches(page, dropped) }

  is_reached = reached_pages(@map, @blockers.answers_without(dropped))
  pages.all(page => is_reached[page])
}

// The pages that are blocked now and allowed once these lines are dropped, reachable or not.
pub fn Trial.unblocked(self, dropped: [Size]) -> List<Size> {
  // **Dropping the lines unblocks exactly these pages,** and none is counted twice.
  claim every page: Size {
    result.has(page)
      == (page < @map.names.size and not @allows(page, []) and @allows(page, dropped))
  }

  claim has_no_repeats(result)

  is_allowed = @map.allowed_pages(@blockers.answers_without(dropped))
  @blocked.filter(page => is_allowed[page])
}

// The lines that have to be dropped for the parser to allow these addresses, in file order.
pub fn Trial.lines_blocking(self, addresses: [Text]) -> List<Size> {
  @blockers.blocking(addresses.map(address => @map.address_number(address)))
}

// **Dropping more lines never loses a page.** With no `fewer`, that's any page that's reachable
// now.
pub proof fn dropping_loses_nothing(trial: Trial, fewer: [Size], dropped: [Size]) {
  require every line in fewer { dropped.has(line) }
  claim every page in 0..trial.map.names.size {
    if trial.reaches(page, fewer) { trial.reaches(page, dropped) }
  }

  link_map.more_answers_lose_nothing(
    trial.map,
    trial.blockers.allowed(fewer),
    trial.blockers.allowed(dropped),
  )
}
