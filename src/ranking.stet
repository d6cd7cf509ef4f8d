// Ranks blocked pages by how many stranded pages come back if each is opened.
import ./crawl { Crawl }
import ./site { has_no_repeats }

// It has a count and not the pages, since a thousand tag pages may each bring back the whole site.
pub data Suggestion { page: Size, count: Size }

pub spec fn are_suggested(crawl: Crawl, page_count: Int, ranked: [Suggestion]) -> Bool {
  every opened in 0..page_count {
    every page in 0..crawl.site.pages.size {
      if crawl.site.comes_back(page, opened) {
        any each in ranked { each.page == opened }
      }
    }
  }
}

pub spec fn are_useful(crawl: Crawl, ranked: [Suggestion]) -> Bool {
  every each in ranked {
    each.page < crawl.site.pages.size
      and any page in 0..crawl.site.pages.size { crawl.site.comes_back(page, each.page) }
  }
}

pub fn suggestions(crawl: Crawl) -> List<Suggestion> {
  // Each count is right, and nothing is suggested in vain.
  claim are_useful(crawl, result)
  claim every each in result {
    each.page < crawl.site.pages.size
      and each.count > 0
      and each.count == crawl.brought_back(each.page).size
  }

  // Every page that would bring another back is suggested.
  claim are_suggested(crawl, crawl.site.pages.size, result)

  // **The best suggestion is first,** and ties are in the order of the site's pages.
  claim every at in 0..result.size {
    every earlier in 0..at {
      result[earlier].count > result[at].count
        or (result[earlier].count == result[at].count and result[earlier].page < result[at].page)
    }
  }

  // No page is suggested twice.
  claim has_no_repeats(result.map(each => each.page))

  var ranked = List<Suggestion>()
  for page in 0..crawl.site.pages.size {
    invariant are_useful(crawl, ranked) and are_suggested(crawl, page, ranked)
    invariant every each in ranked { each.page < page }
    invariant every at in 0..ranked.size {
      every earlier in 0..at { ranked[earlier].page < ranked[at].page }
    }

    count = crawl.brought_back(page).size
    if count > 0 { ranked.push(Suggestion { page, count }) }
  }

  ranked.sort_by(each => -each.count)
  ranked
}
