// Explains what stands between the start and each page, looking at blocked routes too.
//
// The graph here has three kinds of node: the pages, a gate for each page, and one root that leads
// to the starts. An allowed link leads to its page, and a blocked link leads to that page's gate.
// So a blocked page is on every route to another if its gate dominates the other.
import graph { Dominators, Graph }
import ./crawl { Crawl }
import ./site { Link, Site }

// The last of the blocked pages on a route that has as few of them as possible. `depth` counts
// them, and `after` is the one before it.
pub data Crossing { barrier: Size, depth: Size, after: Size? }

pub type Barriers {
  dominators: Dominators,

  // For each page, how many stranded pages have it on every route.
  pub readonly guarded_counts: List<Size>,

  // For each page, its last crossing. There's none if it's reached, or if no route leads to it.
  pub readonly crossings: List<Crossing?>,
}

pub fn Barriers.of(crawl: Crawl) -> Barriers {
  page_count = crawl.site.pages.size
  routes = graph_with_gates(crawl.site)
  dominators = routes.dominators(root(page_count))
  guarded_counts = count_guarded(dominators.tree, crawl.stranded(), page_count)
  Barriers { dominators, guarded_counts, crossings: last_crossings(routes, page_count) }
}

// Whether some route leads to the page, and all of them follow a blocked link to the barrier.
pub fn Barriers.guards(self, barrier: Size, page: Size) -> Bool {
  require barrier < @crossings.size, page < @crossings.size

  @crossings[page] is not none and @dominators.dominates(gate(barrier, @crossings.size), page)
}

fn gate(page: Size, page_count: Size) -> Size { page_count + page }
fn root(page_count: Size) -> Size { 2 * page_count }

fn graph_with_gates(site: Site) -> Graph {
  page_count = site.pages.size
  var routes = Graph.new()
  for page in site.pages { add_node(edit routes, page.links, page_count) }
  for page in 0..page_count {
    routes.add(page)
    routes.end_node()
  }

  add_node(edit routes, site.starts, page_count)
  routes
}

fn add_node(edit routes: Graph, links: [Link], page_count: Size) {
  for link in links {
    routes.add(if link.is_allowed { link.to } else { gate(link.to, page_count) })
  }

  routes.end_node()
}

// Counts the stranded pages below each gate in the dominator tree.
fn count_guarded(tree: Graph, stranded: [Int], page_count: Size) -> List<Size> {
  var below = List<Size>.filled(tree.node_count, 0)
  for page in stranded { below[page] = 1 }

  // allow(slow-guard): the list that's checked has one item.
  for node in tree.postorder([root(page_count)]) {
    for child in tree.successors(node) { below[node] += below[child] }
  }

  copy below[page_count..root(page_count)]
}

// Passes the gates in breadth-first order, and explores all that's open behind each.
fn last_crossings(routes: Graph, page_count: Size) -> List<Crossing?> {
  var crossings = List<Crossing?>.filled(page_count, none)
  var is_marked = List.filled(routes.node_count, false), waiting = Deque<Crossing?>()
  waiting.push_back(none)
  while waiting.pop_front() is some(crossing) {
    entrance = crossing?.barrier else root(page_count)
    if is_marked[entrance] { continue }

    for node in routes.mark_reached(edit is_marked, [entrance], (_, to) => to < page_count) {
      if node < page_count { crossings[node] = crossing }
      for to in routes.successors(node) {
        if is_marked[to] { continue }

        // Only a gate can be left unmarked.
        is_marked[to] = true
        depth = (crossing?.depth else 0) + 1
        waiting.push_back(Crossing { barrier: to - page_count, depth, after: crossing?.barrier })
      }
    }
  }

  crossings
}
