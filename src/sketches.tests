// Small sites for tests, and a slow, plain model of a crawler.
import ./site { Link, Page, Site }

// Builds a site from links such as "ab bc". Each letter is a page, a is the start, and the pages
// named in `blocked` are blocked at every address. A link such as "ab?" uses a blocked address of
// an allowed page. With `versions` of "db eb", d and e are versions of b.
pub fn sketch(page_count: Size, links: Str, blocked: Str = "", versions: Str = "") -> Site {
  var pages = List.filled_by(page_count, page => Page {
    is_allowed: not blocked.has(u8('a' + page)),
    links: [],
  })

  for link in links.words() {
    to = Int(link[1] - 'a')
    is_allowed = pages[to].is_allowed and not link.ends_with("?")
    pages[link[0] - 'a'].links.push(Link { to, is_allowed })
  }

  for pair in versions.words() {
    edit version = pages[pair[0] - 'a']
    whole = Int(pair[1] - 'a')
    version.version_of = whole
    version.links.push(Link { to: whole, is_allowed: true })
  }

  Site { pages, starts: [Link { to: 0, is_allowed: pages[0].is_allowed }] }
}

pub fn letters(pages: [Int]) -> Text { pages.map(page => "{Char(u8('a' + page))}").join("") }

pub type PageNumber = Int where 0 <= it < 7

// A few of these links use a blocked address of an allowed page.
pub data RandomLink { from: PageNumber, to: PageNumber, address: PageNumber }
pub data RandomSite { is_allowed: [Bool; 7], links: List<RandomLink>, starts: [PageNumber; 2] }

pub fn RandomSite.build(self) -> Site {
  var pages = @is_allowed.map(is_allowed => Page { is_allowed, links: [] })
  for link in @links {
    is_allowed = @is_allowed[link.to] and link.address != 3
    pages[link.from].links.push(Link { to: link.to, is_allowed })
  }

  Site { pages, starts: @starts.map(to => Link { to, is_allowed: @is_allowed[to] }) }
}

// The pages that a crawler reaches if every link to the `opened` pages is allowed.
pub fn model_reached(site: Site, opened: [Int]) -> Set<Int> {
  var reached = Set<Int>()
  for _ in site.pages {
    var links = copy site.starts
    for page in reached { links.extend(site.pages[page].links) }
    for link in links {
      if link.is_allowed or opened.has(link.to) { reached.add(link.to) }
    }
  }

  reached
}

pub fn model_stranded(site: Site) -> List<Int> {
  reached = model_reached(site, [])
  List
    .filled_by(site.pages.size, page => page)
    .filter(page => site.pages[page].is_allowed and not reached.has(page))
}
