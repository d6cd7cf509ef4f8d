// Works out which saved file a web server would send for an address. A file's name is its path in
// the saved copy, such as /blog/index.html.
import ./addresses { Address }
import ./saved_copy { SavedCopy }
import ./wget_names { escaped, may_be_cut, saved_as, saved_path, with_controls_escaped }

const index_names: List<Text> = [
  "index.html", "index.htm", "index.xhtml", "index.shtml", "index.php",
]

// A file that isn't a page, such as a picture, has no number.
data File { page: Size? }

// The files are under the names that wget would give them. Most copies have no name that's long
// enough to have been cut, and those aren't searched for one.
pub type Catalog {
  files: Map<Text, File>,
  has_long_names: Bool,

  // How links spell each query that's sent in another encoding. This is for the whole copy, and not
  // for one page's links, since an address has to get the same file whichever page links to it.
  utf8_queries: Map<Text, List<Text>>,
}

// A page is `served_at` a different address if the server would redirect there.
pub data Located { page: Size, served_at: Address }

pub fn Catalog.of(saved: SavedCopy) -> Catalog {
  var files = Map<Text, File>()
  for name in saved.other_files { files[with_controls_escaped(name)] = File { page: none } }
  for number, page in saved.pages {
    files[with_controls_escaped(page.name)] = File { page: number }
  }

  has_long_names = files.any((name, _) => may_be_cut(name))
  Catalog { files, has_long_names, utf8_queries: utf8_queries_in(saved) }
}

fn utf8_queries_in(saved: SavedCopy) -> Map<Text, List<Text>> {
  var queries = Map<Text, List<Text>>()
  for page in saved.pages {
    for reference in page.found.reencoded {
      sent = query_of(reference.sent) else continue
      in_utf8 = query_of(reference.in_utf8) else continue
      queries.get_or_insert(sent, []).push_unique(in_utf8)
    }
  }

  queries
}

fn query_of(reference: Str) -> Text? { Address {}.resolve(reference)?.query }

pub fn Catalog.locate(self, address: Address) -> Located? {
  (file, served_at) = try @serve(address)
  Located { page: try file.page, served_at }
}

// Whether the address gets a saved file that isn't a page.
pub fn Catalog.has_other_file(self, address: Address) -> Bool {
  @serve(address) is some((file, _)) and file.page is none
}

// The kinds of name that an address's file may have, best first. wget saves /list?page=2 under that
// very name. If there's no such file, the query is ignored, as a static server ignores it.
table Naming     | has_query: Bool | is_cut: Bool {
  with_query     | true            | false
  cut_with_query | true            | true
  plain          | false           | false
  cut_plain      | false           | true
}

// What a file's name may add to a path, best first. An ending that adds a slash takes a redirect.
const folder_endings: List<Text> = index_names + [""]
const file_endings: List<Text> = ["", ".html", ".htm"] + folder_endings.map(ending => "/{ending}")

// **These loops are the whole order of preference:** an address gets the first of these files that
// was saved. It also gives the address that the file is served at.
fn Catalog.serve(self, address: Address) -> (File, Address)? {
  var served_at = address
  while served_at.path.contains("//") { served_at.path = served_at.path.replace("//", "/") }
  path = saved_path(served_at.path)
  endings = if path.ends_with("/") { folder_endings[..] } else { file_endings[..] }

  for naming in Naming.all {
    if naming.is_cut and not @has_long_names { continue }
    for query in @saved_queries(address, naming) {
      for ending in endings {
        for name in wget_names.names_for(path + ending, query, naming.is_cut) {
          file = @files.get(name) else continue
          if ending.starts_with("/") { served_at.path.add("/") }
          return (file, served_at)
        }
      }
    }
  }

  none
}

// The query as it's sent comes before its spellings in UTF-8. A plain name has just one choice,
// which is no query.
fn Catalog.saved_queries(self, address: Address, naming: Naming) -> List<Text?> {
  if not naming.has_query { return [none] }
  sent = address.query else return []
  ([sent] + (@utf8_queries.get(sent) else [])).map(query => some(saved_as(query)))
}

// The addresses that a file's name implies, with the usual one first.
pub fn own_addresses(name: Str) -> List<Address> {
  require name.starts_with("/")

  (folder, some(file)) = name.cut_last('/') else panic("a file's name begins with /")
  (stem, raw_query) = file.cut('?')
  query = raw_query.map(text => escaped(text).replace("%2F", "/"))
  folder_path = escaped("{folder}/").replace("?", "%3F")
  exact = Address { path: folder_path + escaped(stem), query }
  if not index_names.has(stem) { return [exact] }
  [Address { path: folder_path, query }, exact]
}
