// Works out which saved file a web server would send for an address. A file's name is its path in
// the saved copy, such as /blog/index.html.
import ./addresses { Address }
import ./wget_names { cut_names, escaped, may_be_cut, saved_as, saved_path, with_controls_escaped }

const index_names: List<Text> = [
  "index.html", "index.htm", "index.xhtml", "index.shtml", "index.php",
]

// A file that isn't a page, such as a picture, has no number.
data File { page: Size? }

// The files are under the names that wget would give them. Most copies have no name that's long
// enough to have been cut, and those aren't searched for one.
pub type Catalog {
  files: Map<Text, File>,
  has_long_names: Bool,

  // How links spell each query that's sent in another encoding. This is for the whole copy, and not
  // for one page's links, since an address has to get the same file whichever page links to it.
  utf8_queries: Map<Text, List<Text>>,
}

// A page is `served_at` a different address if the server would redirect there.
pub data Located { page: Size, served_at: Address }

// `reencoded` pairs links as they're sent with their spellings in UTF-8.
pub fn Catalog.new(
  page_names: [Text],
  other_files: [Text],
  reencoded: [(Text, Text)] = [],
) -> Catalog {
  var files = Map<Text, File>()
  for name in other_files { files[with_controls_escaped(name)] = File { page: none } }
  for page, name in page_names { files[with_controls_escaped(name)] = File { page } }
  has_long_names = files.any((name, _) => may_be_cut(name))

  var utf8_queries = Map<Text, List<Text>>()
  for (sent, spelled) in reencoded {
    if query_of(sent) is some(query) and query_of(spelled) is some(in_utf8) {
      utf8_queries.get_or_insert(query, []).push_unique(in_utf8)
    }
  }

  Catalog { files, has_long_names, utf8_queries }
}

fn query_of(reference: Str) -> Text? { Address {}.resolve(reference)?.query }

pub fn Catalog.locate(self, address: Address) -> Located? {
  (file, served_at) = try @serve(address)
  Located { page: try file.page, served_at }
}

// Whether the address gets a saved file that isn't a page.
pub fn Catalog.has_other_file(self, address: Address) -> Bool {
  @serve(address) is some((file, _)) and file.page is none
}

// wget saves /list?page=2 under that very name. If there's no such file, the query is ignored, as a
// static server ignores it.
fn Catalog.serve(self, address: Address) -> (File, Address)? {
  var tidied = address
  while tidied.path.contains("//") { tidied.path = tidied.path.replace("//", "/") }
  query = address.query else return @search(tidied, [""])
  spellings = [query] + (@utf8_queries.get(query) else [])
  @search(tidied, spellings.map(text => "?{saved_as(text)}")) else @search(tidied, [""])
}

// A whole name comes before one that's cut, and then the address before a redirect that adds a
// slash.
fn Catalog.search(self, address: Address, suffixes: [Text]) -> (File, Address)? {
  path = saved_path(address.path)
  for is_cut in [false, true] {
    if is_cut and not @has_long_names { break }
    for suffix in suffixes {
      if @file_at(path, suffix, is_cut) is some(file) { return (file, address) }
      if not path.ends_with("/") and @file_at("{path}/", suffix, is_cut) is some(file) {
        return (file, Address { ..address, path: "{address.path}/" })
      }
    }
  }

  none
}

// wget may add .html to a name that has a query or is cut.
fn Catalog.file_at(self, path: Str, suffix: Str, is_cut: Bool) -> File? {
  var names = plain_names(path)
  for edit name in names { name.add(suffix) }
  if is_cut { names = names.flat_map(name => cut_names(name)) }
  for edit name in names {
    if @files.get(name) is some(file) { return file }
    if suffix.is_empty() and not is_cut { continue }
    name.add(".html")
    if @files.get(name) is some(file) { return file }
  }

  none
}

// The files that may hold a path, best first.
fn plain_names(path: Str) -> List<Text> {
  if path.ends_with("/") {
    index_names.map(index => path + index) + [Text(path)]
  } else {
    [path, "{path}.html", "{path}.htm"]
  }
}

// The addresses that a file's name implies, with the usual one first.
pub fn own_addresses(name: Str) -> List<Address> {
  require name.starts_with("/")

  (folder, some(file)) = name.cut_last('/') else panic("a file's name begins with /")
  (stem, raw_query) = file.cut('?')
  query = raw_query.map(text => escaped(text).replace("%2F", "/"))
  folder_path = escaped("{folder}/").replace("?", "%3F")
  exact = Address { path: folder_path + escaped(stem), query }
  if not index_names.has(stem) { return [exact] }
  [Address { path: folder_path, query }, exact]
}
