// Ranks the pages to open, by how many stranded pages come back with each. Most are blocked, but an
// allowed or even a reachable one is suggested too, if opening another of its addresses helps.
import ./crawl { Crawl }
import ./site { Site }

// It has a count and not the pages, since a thousand tag pages may each bring back the whole site.
pub data Suggestion { page: Size, count: Size }

// Whether these are one page, or versions of one, and bring back the same pages.
pub spec fn are_alike(site: Site, one: Int, other: Int) -> Bool {
  site.whole(one) == site.whole(other) and every page in 0..site.pages.size {
    site.comes_back(page, one) == site.comes_back(page, other)
  }
}

pub spec fn are_suggested(crawl: Crawl, page_count: Int, ranked: [Suggestion]) -> Bool {
  every opened in 0..page_count {
    every page in 0..crawl.site.pages.size {
      if crawl.site.comes_back(page, opened) {
        any each in ranked { are_alike(crawl.site, each.page, opened) }
      }
    }
  }
}

pub spec fn are_useful(crawl: Crawl, ranked: [Suggestion]) -> Bool {
  every each in ranked {
    each.page < crawl.site.pages.size
      and any page in 0..crawl.site.pages.size { crawl.site.comes_back(page, each.page) }
  }
}

// `ways_in` has the addresses to allow for each barrier.
pub fn suggestions(crawl: Crawl, ways_in: Map<Size, List<Text>>) -> List<Suggestion> {
  // Each count is right, and nothing is suggested in vain.
  claim are_useful(crawl, result)
  claim every each in result {
    each.page < crawl.site.pages.size
      and each.count > 0
      and each.count == crawl.brought_back(each.page).size
  }

  // Every page that would bring another back is suggested, or else a version that's like it is.
  claim are_suggested(crawl, crawl.site.pages.size, result)

  // **The best suggestion is first.** Ties go by the order of the pages, and then by address.
  claim every at in 0..result.size {
    every earlier in 0..at {
      result[earlier].count > result[at].count
        or (result[earlier].count == result[at].count
          and tie_order(crawl.site, ways_in, result[earlier].page)
            <= tie_order(crawl.site, ways_in, result[at].page))
    }
  }

  // A page is only suggested again for a version that brings back different pages.
  claim are_unalike(crawl.site, result)

  var ranked = List<Suggestion>()
  for page in 0..crawl.site.pages.size {
    invariant are_useful(crawl, ranked) and are_suggested(crawl, page, ranked)
    invariant every each in ranked { each.page < page }
    invariant are_unalike(crawl.site, ranked)

    back = crawl.brought_back(page)
    if back.is_empty() { continue }
    suggestion = Suggestion { page, count: back.size }
    if find_alike(crawl, ranked, page) is some(at) {
      if bulk(ways_in[page]) < bulk(ways_in[ranked[at].page]) { ranked[at] = suggestion }
    } else {
      ranked.push(suggestion)
    }
  }

  ranked.sort_by(each => (-each.count, tie_order(crawl.site, ways_in, each.page)))
  ranked
}

pub spec fn are_unalike(site: Site, ranked: [Suggestion]) -> Bool {
  every at in 0..ranked.size {
    every earlier in 0..at { not are_alike(site, ranked[earlier].page, ranked[at].page) }
  }
}

fn find_alike(crawl: Crawl, ranked: [Suggestion], page: Size) -> Int? {
  proved require page < crawl.site.pages.size and every each in ranked { each.page < page }
  claim match result {
    none => every each in ranked { not are_alike(crawl.site, each.page, page) }
    some(at) => 0 <= at < ranked.size and are_alike(crawl.site, ranked[at].page, page)
  }

  whole = try crawl.site.pages[page].version_of
  back = Set.of(crawl.brought_back(page))
  ranked.find_where(each => {
    crawl.site.whole(each.page) == whole and Set.of(crawl.brought_back(each.page)) == back
  })
}

fn bulk(addresses: [Text]) -> (Int, Int) { (addresses.size, addresses.sum(each => each.size)) }

pub fn tie_order(site: Site, ways_in: Map<Size, List<Text>>, page: Size) -> (Int, Str) {
  (site.whole(page), ways_in.get(page)?.first() else panic("a blocked link leads to every barrier"))
}
