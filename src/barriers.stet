// Explains what stands between the start and each page, looking at blocked routes too.
//
// The graph here has three kinds of node: the pages, a gate for each page, and one root that leads
// to the starts. An allowed link leads to its page, and a blocked link leads to that page's gate.
// So a blocked page is on every route to another if its gate dominates the other. The library's
// dominators aren't proved, so they're checked against the site's links on every run.
import graph { Graph }
import ./crawl { Crawl }
import ./crossings { Crossing, are_last_crossings, last_crossings }
import ./guards { Guards }
import ./site { Link, Site, has_no_repeats }

pub type Barriers {
  guards: Guards,

  // For each gate, how many stranded pages it dominates. `guarded_count` is the answer for a
  // barrier.
  dominated_counts: List<Size>,

  // For each page, its last crossing. There's none if it's reached, or if no route leads to it.
  pub readonly crossings: List<Crossing?>,
}

// Whether the dominators hold on this site, and their counts are right.
pub spec fn Barriers.hold_on(self, site: Site) -> Bool {
  @guards.hold_on(site) and @guards.are_counted(site, @dominated_counts)
}

pub fn Barriers.of(crawl: Crawl) -> Barriers {
  claim are_last_crossings(crawl, result.crossings)
  claim result.hold_on(crawl.site)

  (order, ends) = dominator_order(crawl.site)
  checked = Guards.checked(crawl.site, order, ends) else panic("a route goes round a dominator")
  Barriers {
    guards: checked,
    dominated_counts: checked.stranded_counts(crawl),
    crossings: last_crossings(crawl),
  }
}

// The stranded pages that have the barrier's page on every route.
pub fn Barriers.guarded(self, crawl: Crawl, barrier: Size) -> List<Size> {
  proved require @hold_on(crawl.site)
  claim are_guarded(result, crawl.site, barrier)
  claim result.size
    == (@found_by_search(crawl, barrier)?.size else @dominated_count(crawl.site, barrier))

  @found_by_search(crawl, barrier)
    else @guards.pages_behind(barrier).filter(page => crawl.is_stranded(page))
}

// How many pages `guarded` has. Listing them for each of a long row of barriers would take
// quadratic time.
pub fn Barriers.guarded_count(self, crawl: Crawl, barrier: Size) -> Size {
  proved require @hold_on(crawl.site)
  claim result
    == (@found_by_search(crawl, barrier)?.size else @dominated_count(crawl.site, barrier))

  @found_by_search(crawl, barrier)?.size else @dominated_counts[barrier]
}

spec fn Barriers.dominated_count(self, site: Site, barrier: Size) -> Int {
  @guards.behind(barrier).count(page => site.is_stranded(page))
}

spec fn are_guarded(pages: [Size], site: Site, barrier: Size) -> Bool {
  has_no_repeats(pages)
    and every page in pages { site.is_stranded(page) and site.must_cross(barrier, page) }
}

// The guarded pages, or none if the dominators have them. They don't for a version, since each has
// its own gate, and every route may cross one of a page's gates though none of them dominates.
fn Barriers.found_by_search(self, crawl: Crawl, barrier: Size) -> List<Size>? {
  claim (result is not none) == crawl.site.is_version(barrier)
  claim if result is some(pages) { are_guarded(pages, crawl.site, barrier) }

  if crawl.site.pages[barrier].version_of is none { return none }

  var guarded = List<Size>()
  for page, is_around in crawl.around(barrier) {
    invariant has_no_repeats(guarded) and every each in guarded { each < page }

    if not is_around and @crossings[page] is not none and crawl.is_stranded(page) {
      guarded.push(page)
    }
  }

  guarded
}

// The pages that have a route, each before those that it dominates. For each, it also gives the
// position where the pages below its gate end.
fn dominator_order(site: Site) -> (List<Size>, List<Size>) {
  page_count = site.pages.size
  tree = graph_with_gates(site).dominators(root(page_count)).tree
  var order = List<Size>(), pages_below = List<Size>.filled(tree.node_count, 0)

  // allow(slow-guard): the list that's checked has one item.
  for node in tree.postorder([root(page_count)]) {
    for child in tree.successors(node) { pages_below[node] += pages_below[child] }
    if node < page_count {
      pages_below[node] += 1
      order.push(node)
    }
  }

  order.reverse()
  ends = List<Size>.filled_by(order.size, at => at + pages_below[gate(order[at], page_count)])
  (order, ends)
}

fn gate(page: Size, page_count: Size) -> Size { page_count + page }
fn root(page_count: Size) -> Size { 2 * page_count }

fn graph_with_gates(site: Site) -> Graph {
  page_count = site.pages.size
  var routes = Graph.new()
  for page in site.pages { add_node(edit routes, page.links, page_count) }
  for page in 0..page_count {
    routes.add(page)
    routes.end_node()
  }

  add_node(edit routes, site.starts, page_count)
  routes
}

fn add_node(edit routes: Graph, links: [Link], page_count: Size) {
  for link in links {
    routes.add(if link.is_allowed { link.to } else { gate(link.to, page_count) })
  }

  routes.end_node()
}
