// Explains what stands between the start and each page, looking at blocked routes too.
//
// The graph here has three kinds of node: the pages, a gate for each page, and one root that leads
// to the starts. An allowed link leads to its page, and a blocked link leads to that page's gate.
// So a blocked page is on every route to another if its gate dominates the other. The library's
// dominators aren't proved, so they're checked against the site's links on every run.
//
// A page with versions has a gate for each. Every route may cross one of those though none
// dominates, so such a barrier takes a search of its own.
import graph { Graph }
import ./crawl { Crawl }
import ./crossings { Crossing, are_last_crossings, last_crossings }
import ./guards { Guards }
import ./site { Link, Site, has_no_repeats }

pub type Barriers {
  pub readonly guards: Guards,

  // For each page, how many stranded pages its gate dominates.
  pub readonly guarded_counts: List<Size>,

  // For each page, its last crossing. There's none if it's reached, or if no route leads to it.
  pub readonly crossings: List<Crossing?>,
}

pub fn Barriers.of(crawl: Crawl) -> Barriers {
  claim are_last_crossings(crawl, result.crossings)
  claim result.guards.hold_on(crawl.site)
    and result.guards.are_counted(crawl.site, result.guarded_counts)

  (order, ends) = dominator_order(crawl.site)
  checked = Guards.checked(crawl.site, order, ends) else panic("a route goes round a dominator")
  Barriers {
    guards: checked,
    guarded_counts: checked.stranded_counts(crawl),
    crossings: last_crossings(crawl),
  }
}

// The stranded pages that have the barrier's page on every route.
pub fn Barriers.guarded(self, crawl: Crawl, barrier: Size) -> List<Size> {
  proved require @guards.hold_on(crawl.site)
  claim every page in result {
    crawl.site.is_stranded(page) and crawl.site.must_cross(barrier, page)
  }

  claim has_no_repeats(result)
  claim crawl.site.is_version(barrier)
    or result.size == @guards.behind(barrier).count(page => crawl.site.is_stranded(page))

  if crawl.site.pages[barrier].version_of is none {
    return @guards.pages_behind(barrier).filter(page => crawl.is_stranded(page))
  }

  var guarded = List<Size>()
  for page, is_around in crawl.around(barrier) {
    invariant has_no_repeats(guarded) and every each in guarded { each < page }

    if not is_around and @crossings[page] is not none and crawl.is_stranded(page) {
      guarded.push(page)
    }
  }

  guarded
}

// Listing the pages for each of a long row of barriers would take quadratic time.
pub fn Barriers.guarded_count(self, crawl: Crawl, barrier: Size) -> Size {
  proved require @guards.hold_on(crawl.site) and @guards.are_counted(crawl.site, @guarded_counts)
  claim result
    == if crawl.site.is_version(barrier) {
      @guarded(crawl, barrier).size
    } else {
      @guards.behind(barrier).count(page => crawl.site.is_stranded(page))
    }

  if crawl.site.pages[barrier].version_of is none { return @guarded_counts[barrier] }
  @guarded(crawl, barrier).size
}

// The pages that have a route, each before those that it dominates. For each, it also gives the
// position where the pages below its gate end.
fn dominator_order(site: Site) -> (List<Size>, List<Size>) {
  page_count = site.pages.size
  tree = graph_with_gates(site).dominators(root(page_count)).tree
  var order = List<Size>(), pages_below = List<Size>.filled(tree.node_count, 0)

  // allow(slow-guard): the list that's checked has one item.
  for node in tree.postorder([root(page_count)]) {
    for child in tree.successors(node) { pages_below[node] += pages_below[child] }
    if node < page_count {
      pages_below[node] += 1
      order.push(node)
    }
  }

  order.reverse()
  ends = List<Size>.filled_by(order.size, at => at + pages_below[gate(order[at], page_count)])
  (order, ends)
}

fn gate(page: Size, page_count: Size) -> Size { page_count + page }
fn root(page_count: Size) -> Size { 2 * page_count }

fn graph_with_gates(site: Site) -> Graph {
  page_count = site.pages.size
  var routes = Graph.new()
  for page in site.pages { add_node(edit routes, page.links, page_count) }
  for page in 0..page_count {
    routes.add(page)
    routes.end_node()
  }

  add_node(edit routes, site.starts, page_count)
  routes
}

fn add_node(edit routes: Graph, links: [Link], page_count: Size) {
  for link in links {
    routes.add(if link.is_allowed { link.to } else { gate(link.to, page_count) })
  }

  routes.end_node()
}
