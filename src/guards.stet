// Says which pages a barrier guards, after checking that no route goes round it.
import ./crawl { Crawl }
import ./search
import ./site { Link, Site, has_no_repeats }

// The pages are in an order in which those that a barrier guards are together, and begin with the
// barrier itself. So the page at position `at` guards `order[at..ends[at]]`.
pub type Guards { order: List<Size>, ends: List<Size>, positions: List<Size?> }
  claim @ends.size == @order.size and every at, end in @ends { at <= end <= @order.size }
  claim are_positions(@positions, @order)

spec fn are_positions(positions: [Size?], order: [Size]) -> Bool {
  (every at, page in order { page < positions.size and positions[page] == at })
    and every page, position in positions {
      if position is some(at) { at < order.size and order[at] == page }
    }
}

// The pages that a barrier guards.
pub spec fn Guards.behind(self, barrier: Int) -> [Size] {
  claim has_no_repeats(result)

  if 0 <= barrier < @positions.size and @positions[barrier] is some(at) {
    @order[at..@ends[at]]
  } else {
    []
  }
}

pub spec fn Guards.hold_on(self, site: Site) -> Bool {
  @positions.size == site.pages.size and every barrier in 0..site.pages.size {
    every page in @behind(barrier) { site.must_cross(barrier, page) }
  }
}

pub spec fn Guards.are_counted(self, site: Site, counts: [Size]) -> Bool {
  counts.size == site.pages.size and every barrier, count in counts {
    count == @behind(barrier).count(page => site.is_stranded(page))
  }
}

// It's none if the order isn't well formed, or leaves out a page that has a route, or if a link
// gets in among a barrier's pages from outside, other than a blocked link to the barrier.
pub fn Guards.checked(site: Site, take order: List<Size>, take ends: List<Size>) -> Guards? {
  // **There's no way round a barrier to a page that it guards.**
  claim if result is some(guards) { guards.hold_on(site) }

  if ends.size != order.size { return none }
  for at, end in ends {
    if not at <= end <= order.size { return none }
  }

  positions = try positions_in(order, site.pages.size)
  guards = Guards { order, ends, positions }
  spans = enclosing_spans(guards.ends)
  if not guards.admit(site.starts, outside, spans) { return none }
  for at, page in guards.order {
    if not guards.admit(site.pages[page].links, at, spans) { return none }
  }

  prove every barrier in 0..site.pages.size {
    every page in guards.behind(barrier) { site.must_cross(barrier, page) }
  } by {
    no_way_round(guards, site, barrier)
  }

  guards
}

pub fn Guards.pages_behind(self, barrier: Size) -> [Size] {
  claim result == @behind(barrier)

  if @positions[barrier] is some(at) { @order[at..@ends[at]] } else { [] }
}

// For each barrier, how many stranded pages it guards.
pub fn Guards.stranded_counts(self, crawl: Crawl) -> List<Size> {
  require @positions.size == crawl.site.pages.size
  claim @are_counted(crawl.site, result)

  var before: List<Size> = [0]
  for at, page in @order {
    invariant before.size == at + 1 and every position in 0..at + 1 {
      before[position] == @order[..position].count(each => crawl.site.is_stranded(each))
    }

    before.push(before[at] + if crawl.is_stranded(page) { 1 } else { 0 })
  }

  @positions.map(position => if position is some(at) { before[@ends[at]] - before[at] } else { 0 })
}

fn positions_in(order: [Size], page_count: Size) -> List<Size?>? {
  claim if result is some(positions) {
    positions.size == page_count and are_positions(positions, order)
  }

  var positions = List<Size?>.filled(page_count, none)
  for at, page in order {
    if page >= page_count or positions[page] is not none { return none }
    positions[page] = at
  }

  positions
}

// The position that the starts lead from, which no barrier guards.
const outside = -1

data Span { first: Int, end: Int }

// Whether each span is inside those of all the earlier barriers that guard its position.
spec fn are_enclosed(spans: [Span], ends: [Size]) -> Bool {
  spans.size <= ends.size and every at, span in spans {
    outside <= span.first < at and every barrier in 0..at {
      if at < ends[barrier] { barrier <= span.first and span.end <= ends[barrier] }
    }
  }
}

// With these, a link takes one test however many barriers guard its page.
fn enclosing_spans(ends: [Size]) -> List<Span> {
  claim result.size == ends.size and are_enclosed(result, ends)

  var spans = List<Span>()
  for at in 0..ends.size {
    var first = at - 1
    while first != outside and ends[first] <= at {
      // No barrier that's jumped over guards this position.
      invariant outside <= first < at and every passed in first + 1..at { ends[passed] <= at }

      first = spans[first].first
    }

    end = if first == outside { ends.size } else { min(ends[first], spans[first].end) }
    spans.push(Span { first, end })
  }

  spans
}

// Whether these links, from this position, only get in among a barrier's pages by its blocked
// links.
spec fn Guards.keep_out(self, links: [Link], from: Int) -> Bool {
  every link in links {
    link.to < @positions.size and @positions[link.to] is some(to) and every barrier, end in @ends {
      if barrier <= to < end and (link.is_allowed or barrier != to) { barrier <= from < end }
    }
  }
}

fn Guards.admit(self, links: [Link], from: Int, spans: [Span]) -> Bool {
  proved require spans.size == @ends.size and are_enclosed(spans, @ends)
  claim if result { @keep_out(links, from) }

  links.all(link => {
    to = @positions[link.to] else return false
    is_own_guard = to < @ends[to]
    spans[to].first <= from < spans[to].end
      and (not link.is_allowed or not is_own_guard or to <= from < @ends[to])
  })
}

// While the barrier is shut, a crawler can never leave the pages that it doesn't guard.
proof fn no_way_round(guards: Guards, site: Site, barrier: Int) {
  require guards.positions.size == site.pages.size, 0 <= barrier < site.pages.size
  require guards.keep_out(site.starts, outside)
  require every at, page in guards.order { guards.keep_out(site.pages[page].links, at) }
  claim every page in guards.behind(barrier) { site.must_cross(barrier, page) }

  if guards.positions[barrier] is some(first) {
    is_around = guards.positions.map(
      position => position is some(at) and not first <= at < guards.ends[first]
    )
    prove every opened: List<Int> {
      if not opened.has(barrier) {
        every page in guards.behind(barrier) { not site.can_reach(page, opened) }
      }
    } by {
      search.closed_set_has_every_route(site, site.starts, opened, is_around)
    }
  }
}
