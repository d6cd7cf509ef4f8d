// Explains what stands between the start and each page, looking at blocked routes too.
//
// The graph here has three kinds of node: the pages, a gate for each page, and one root that leads
// to the starts. An allowed link leads to its page, and a blocked link leads to that page's gate.
// So a blocked page is on every route to another if its gate dominates the other.
import graph { Dominators, Graph }
import ./crawl { Crawl }
import ./crossings { Crossing, are_last_crossings, last_crossings }
import ./site { Link, Site }

pub type Barriers {
  dominators: Dominators,

  // For each page, how many stranded pages have it on every route.
  pub readonly guarded_counts: List<Size>,

  // For each page, its last crossing. There's none if it's reached, or if no route leads to it.
  pub readonly crossings: List<Crossing?>,
}

pub fn Barriers.of(crawl: Crawl) -> Barriers {
  claim are_last_crossings(crawl, result.crossings)

  page_count = crawl.site.pages.size
  routes = graph_with_gates(crawl.site)
  dominators = routes.dominators(root(page_count))
  guarded_counts = count_guarded(dominators.tree, crawl.stranded(), page_count)
  Barriers { dominators, guarded_counts, crossings: last_crossings(crawl) }
}

// Whether some route leads to the page, and all of them follow a blocked link to the barrier.
pub fn Barriers.guards(self, barrier: Size, page: Size) -> Bool {
  require barrier < @crossings.size, page < @crossings.size

  @crossings[page] is not none and @dominators.dominates(gate(barrier, @crossings.size), page)
}

fn gate(page: Size, page_count: Size) -> Size { page_count + page }
fn root(page_count: Size) -> Size { 2 * page_count }

fn graph_with_gates(site: Site) -> Graph {
  page_count = site.pages.size
  var routes = Graph.new()
  for page in site.pages { add_node(edit routes, page.links, page_count) }
  for page in 0..page_count {
    routes.add(page)
    routes.end_node()
  }

  add_node(edit routes, site.starts, page_count)
  routes
}

fn add_node(edit routes: Graph, links: [Link], page_count: Size) {
  for link in links {
    routes.add(if link.is_allowed { link.to } else { gate(link.to, page_count) })
  }

  routes.end_node()
}

// Counts the stranded pages below each gate in the dominator tree.
fn count_guarded(tree: Graph, stranded: [Int], page_count: Size) -> List<Size> {
  var below = List<Size>.filled(tree.node_count, 0)
  for page in stranded { below[page] = 1 }

  // allow(slow-guard): the list that's checked has one item.
  for node in tree.postorder([root(page_count)]) {
    for child in tree.successors(node) { below[node] += below[child] }
  }

  copy below[page_count..root(page_count)]
}
