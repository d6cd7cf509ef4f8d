// Follows a site's allowed links. This search finds what's stranded, what each opening brings back
// and what's behind each barrier. What dropping a line brings back is found by recrawl.stet.
import ./site { Length, Link, Site, has_no_repeats, leads_to }

part proofs/routes

// The entrance for a search that begins at this page.
pub fn way_into(page: Size) -> [Link; 1] { [Link { to: page, is_allowed: true }] }

pub spec fn are_followed(links: [Link], opened: [Int], is_marked: [Bool]) -> Bool {
  every link in links {
    if link.is_allowed or opened.has(link.to) { link.to < is_marked.size and is_marked[link.to] }
  }
}

// Whether `pages` lists the marks that were added, each once, and no mark was removed.
pub spec fn are_newly_marked(pages: [Size], before: [Bool], after: [Bool]) -> Bool {
  before.size == after.size
    and (every page in pages { page < after.size and not before[page] })
    and (every page in 0..after.size { after[page] == (before[page] or pages.has(page)) })
    and has_no_repeats(pages)
}

// Follows `entrances`, and goes on from each page that isn't marked yet. It marks those pages, and
// returns them.
pub fn explore(site: Site, entrances: [Link], edit is_marked: List<Bool>) -> List<Size> {
  require is_marked.size == site.pages.size, every link in entrances { link.to < site.pages.size }
  claim is_marked.size == site.pages.size
  claim are_newly_marked(result, old is_marked, is_marked)
  claim every page in result { site.can_reach_from(entrances, page, []) }
  claim are_followed(entrances, [], is_marked)
  claim every page in result { are_followed(site.pages[page].links, [], is_marked) }

  var found = List<Size>(), next = 0
  follow(entrances, edit is_marked, edit found)
  while next < found.size {
    // All that's found has a route, and the pages before `next` have had their links followed.
    invariant every page in found { site.can_reach_from(entrances, page, []) }
    invariant every at in 0..next { are_followed(site.pages[found[at]].links, [], is_marked) }

    page = found[next]
    proof links_are_reached(site, entrances, [], page)
    follow(site.pages[page].links, edit is_marked, edit found)
    next += 1
  }

  found
}

fn follow(links: [Link], edit is_marked: List<Bool>, edit found: List<Size>) {
  claim is_marked.size == old is_marked.size
  claim every page in 0..is_marked.size {
    if (old is_marked)[page] { is_marked[page] }
  }

  claim found.size >= old found.size and found[..old found.size] == old found
  claim are_followed(links, [], is_marked)

  for link in links {
    if link.is_allowed and not is_marked[link.to] {
      is_marked[link.to] = true
      found.push(link.to)
    }
  }
}
