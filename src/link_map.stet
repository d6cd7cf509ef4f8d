// The map of a saved site, which has the links of each page at each of its addresses. mapper.stet
// builds it, and access.stet says which of its pages are allowed and reachable.
//
// These words have the same meanings throughout the program:
// - A *link* sends a crawler to an address. A start is one too.
// - A *visit* is a page at one of the paths that it's served at, such as /a/ or /a/index.html. A
//   link such as ?p=2 sends a crawler to a different address from each. The map is made of visits.
// - A *hop* is the step to a visit that a crawler makes by following a link. Only the map has hops.
// - A *version* stands for one visit of a page, where it matters which a crawler has. It has that
//   visit's links, and one to the page itself. versions.stet decides which pages to split in this
//   way.
// - A *place* is a page or a version. The graph and the Site that's made from it have places and
//   not visits, so their links lead to places.
import ./addresses { Address, keeps_address }
import ./catalog { Catalog, own_addresses }
import ./saved_copy { SavedCopy }
import ./site { Length }

part mapper, access, proofs/visits

// The numbers of the address that a link uses, and of the one that it's served at. They differ if
// the server redirects, and the crawler has to be allowed both.
pub data Request { asked: Size, served: Size }

pub spec fn Request.has_address(self, number: Int) -> Bool { @asked == number or @served == number }

pub spec fn Request.is_open(self, answers: [Bool]) -> Bool {
  answers.get(@asked) == true and answers.get(@served) == true
}

pub fn Request.is_allowed(self, answers: [Bool]) -> Bool { answers[@asked] and answers[@served] }

// `to` is the number of a visit.
pub data Hop { to: Size, request: Request }

pub data Visit { page: Size, path: Text, hops: List<Hop> = [] }

pub type LinkMap {
  pub readonly names: List<Text>,
  pub readonly starts: List<Hop> = [],
  pub readonly visits: List<Visit> = [],
  address_numbers: Map<Text, Size> = Map(),
  own_address_numbers: List<List<Size>> = [],

  // Each linked address that isn't in the saved copy, and a page that links to it.
  pub readonly missing: Map<Text, Size> = Map(),

  // For each other host, the pages that its links would lead to if it were this site's.
  pub readonly lookalikes: Map<Text, Set<Size>> = Map(),
}
  claim every hop in @starts { hop.to < @visits.size }
  claim every visit in @visits {
    visit.page < @names.size and every hop in visit.hops { hop.to < @visits.size }
  }

  // An address's number is its position among those that the parser is asked about.
  claim every at, entry in @address_numbers.entry_list() { entry.value == at }

// The addresses to ask the parser about, in the order of their numbers.
pub fn LinkMap.addresses(self) -> List<Text> { @address_numbers.keys() }

pub fn LinkMap.address_number(self, address: Str) -> Size {
  claim @addresses().get(result) == address

  @address_numbers.get(address) else panic("the address came from this map")
}

pub fn LinkMap.page_at(self, hop: Hop) -> Size { @visits[hop.to].page }
