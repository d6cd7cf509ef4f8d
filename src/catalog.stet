// Works out which saved file a web server would send for an address. A file's name is its path in
// the saved copy, such as /blog/index.html.
import system
import ./addresses { Address, decoded }

const index_names: List<Text> = [
  "index.html", "index.htm", "index.xhtml", "index.shtml", "index.php",
]

pub type Catalog { pages: Map<Text, Size>, other_files: Set<Text> }

// A page is `served_at` a different address if the server would redirect there.
pub data Located { page: Size, served_at: Address }

pub fn Catalog.new(page_names: [Text], other_files: [Text]) -> Catalog {
  var pages = Map<Text, Size>()
  for page, name in page_names { pages[name] = page }
  Catalog { pages, other_files: Set.of(other_files) }
}

pub fn Catalog.locate(self, address: Address) -> Located? {
  var served_at = address
  while served_at.path.contains("//") { served_at.path = served_at.path.replace("//", "/") }
  if @page_at(served_at) is some(page) { return Located { page, served_at } }
  if served_at.path.ends_with("/") { return none }

  served_at.path.push('/')
  Located { page: try @page_at(served_at), served_at }
}

// Whether the address names a saved file that isn't a page, such as a picture.
pub fn Catalog.has_other_file(self, address: Address) -> Bool {
  candidates(address).any(name => @other_files.has(name))
}

fn Catalog.page_at(self, address: Address) -> Size? {
  for name in candidates(address) {
    if @pages.get(name) is some(page) { return page }
  }

  none
}

// The files that may hold an address, best first. wget saves /list?page=2 under that very name, and
// may add .html. If there's no such file, the query is ignored, as a static server ignores it.
fn candidates(address: Address) -> List<Text> {
  if address.path.contains("%2F") { return [] }

  path = system.decode_file_name(decoded(address.path))
  plain: List<Text> = if path.ends_with("/") {
    index_names.map(index => path + index) + [path]
  } else {
    [path, "{path}.html", "{path}.htm"]
  }

  query = address.query else return plain
  suffix = system.decode_file_name(decoded(query)).replace("/", "%2F")
  plain.flat_map(name => ["{name}?{suffix}", "{name}?{suffix}.html"]) + plain
}

// The addresses that a file's name implies, with the usual one first.
pub fn own_addresses(name: Str) -> List<Address> {
  require name.starts_with("/")

  (folder, some(file)) = name.cut_last('/') else panic("a file's name begins with /")
  (stem, raw_query) = file.cut('?')
  query = raw_query.map(text => escaped(text))
  folder_path = escaped("{folder}/").replace("?", "%3F")
  exact = Address { path: folder_path + escaped(stem), query }
  if not index_names.has(stem) { return [exact] }
  [Address { path: folder_path, query }, exact]
}

// In a file's name, % is an ordinary character.
fn escaped(name: Str) -> Text {
  addresses.canonical(system.raw_name_bytes(name).replace("%", "%25"))
}
