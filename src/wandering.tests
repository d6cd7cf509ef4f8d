// Generated sites whose links depend on the address of the page that they're on, and a crawler
// that keeps every whole address apart, where the map's visits have only a path and no query.
import random
import ./addresses { Address }
import ./catalog { Catalog }
import ./saved_copy { SavedCopy, SavedPage }
import ./saved_pages { saved_page }

const names: List<Text> = [
  "/a/index.html", "/a/index.html?p=2", "/b.html", "/b.html?p=2", "/c.html", "/index.html",
]

const references: List<Text> = [
  "", "#top", " #top", "\n", "http:", "?p=2", "?p=2", "?p=2", "./", "index.html", "/a", "/a/",
  "/a/index.html", "/a/?p=2", "/b", "/b.html", "/b?p=2", "/c.html",
]

const bases: List<Text> = ["", " #", "?p=2", "/a/", "mailto:a"]

pub fn generated_pages(edit rng: random.Rng) -> List<SavedPage> {
  names.map(name => {
    base = if rng.chance(0.2) { rng.choice(bases) } else { none }
    saved_page(name, rng.sample(references, 4), base)
  })
}

// Whether a crawler that starts at / gets to each page.
pub fn wander(pages: [SavedPage], blocked: [Text]) -> List<Bool> {
  catalog = Catalog.of(SavedCopy { pages })
  var is_reached = List.filled(pages.size, false), asked = Set<Text>()
  var waiting: List<Address> = [Address {}]
  while waiting.pop() is some(address) {
    if asked.has(address.text()) or blocked.has(address.text()) { continue }
    asked.add(address.text())
    located = catalog.locate(address) else continue
    here = located.served_at
    if blocked.has(here.text()) { continue }

    is_reached[located.page] = true
    found = pages[located.page].found
    base = here.resolve(found.base else "") else here
    waiting.extend(found.references.filter_map(reference => base.resolve(reference)))
  }

  is_reached
}
