// Finds the pages that a crawler reaches, and those that are stranded.
import ./site { Length, Link, Site, leads_to }

part proofs/routes

pub type Crawl { pub readonly site: Site, pub readonly is_reached: List<Bool> }
  // A page is reached if, and only if, an allowed route leads to it.
  claim @is_reached.size == @site.pages.size
  claim every page in 0..@site.pages.size { @is_reached[page] == @site.can_reach(page, none) }

pub fn Crawl.of(take site: Site) -> Crawl {
  claim identical(result.site, old site)

  var is_reached = List.filled(site.pages.size, false)
  proof starts_are_reached(site, none)
  _ = explore(site, site.starts, none, edit is_reached)
  proof closed_set_has_every_route(site, none, is_reached)
  Crawl { site, is_reached }
}

// The pages that crawlers may read but can't reach, in order.
pub fn Crawl.stranded(self) -> List<Int> {
  // **No page with an allowed route is called stranded,** nor is a blocked page, and none is
  // missed.
  claim every page: Int { result.has(page) == @site.is_stranded(page) }

  var stranded = List<Int>()
  for at, page in @site.pages {
    invariant every other: Int {
      stranded.has(other) == (other < at and @site.is_stranded(other))
    }

    if page.is_allowed and not @is_reached[at] { stranded.push(at) }
  }

  stranded
}

// Follows `entrances`, and goes on from each page that isn't marked yet. It marks those pages, and
// returns them.
fn explore(site: Site, entrances: [Link], opened: Int?, edit is_marked: List<Bool>) -> List<Size> {
  require is_marked.size == site.pages.size, every link in entrances { link.to < site.pages.size }
  proved require are_reachable(site, entrances, opened)
  claim is_marked.size == site.pages.size
  claim are_newly_marked(result, old is_marked, is_marked)
  claim every page in result { site.can_reach(page, opened) }
  claim are_followed(entrances, opened, is_marked)
  claim every page in result { are_followed(site.pages[page].links, opened, is_marked) }

  var found = List<Size>(), next = 0
  follow(entrances, opened, edit is_marked, edit found)
  while next < found.size {
    invariant 0 <= next <= found.size and is_marked.size == site.pages.size
    invariant are_newly_marked(found, old is_marked, is_marked)
    invariant every page in found { site.can_reach(page, opened) }
    invariant are_followed(entrances, opened, is_marked)
    invariant every at in 0..next { are_followed(site.pages[found[at]].links, opened, is_marked) }

    page = found[next]
    proof links_are_reached(site, opened, page)
    follow(site.pages[page].links, opened, edit is_marked, edit found)
    next += 1
  }

  found
}

fn follow(links: [Link], opened: Int?, edit is_marked: List<Bool>, edit found: List<Size>) {
  claim is_marked.size == old is_marked.size
  claim every page in 0..is_marked.size {
    if (old is_marked)[page] { is_marked[page] }
  }

  claim found.size >= old found.size and found[..old found.size] == old found
  claim are_followed(links, opened, is_marked)

  for link in links {
    if (link.is_allowed or opened == link.to) and not is_marked[link.to] {
      is_marked[link.to] = true
      found.push(link.to)
    }
  }
}
