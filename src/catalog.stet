// Works out which saved file a web server would send for an address. A file's name is its path in
// the saved copy, such as /blog/index.html.
import system
import ./addresses { Address, decoded }

const index_names: List<Text> = [
  "index.html", "index.htm", "index.xhtml", "index.shtml", "index.php",
]

// A file that isn't a page, such as a picture, has no number.
data File { page: Size? }

// The files are under the names that wget would give them.
pub type Catalog { files: Map<Text, File> }

// A page is `served_at` a different address if the server would redirect there.
pub data Located { page: Size, served_at: Address }

pub fn Catalog.new(page_names: [Text], other_files: [Text]) -> Catalog {
  var files = Map<Text, File>()
  for name in other_files { files[with_controls_escaped(name)] = File { page: none } }
  for page, name in page_names { files[with_controls_escaped(name)] = File { page } }
  Catalog { files }
}

pub fn Catalog.locate(self, address: Address) -> Located? {
  (file, served_at) = try @serve(address)
  Located { page: try file.page, served_at }
}

// Whether the address gets a saved file that isn't a page.
pub fn Catalog.has_other_file(self, address: Address) -> Bool {
  @serve(address) is some((file, _)) and file.page is none
}

fn Catalog.serve(self, address: Address) -> (File, Address)? {
  var served_at = address
  while served_at.path.contains("//") { served_at.path = served_at.path.replace("//", "/") }
  if @file_at(served_at) is some(file) { return (file, served_at) }
  if served_at.path.ends_with("/") { return none }

  served_at.path.push('/')
  (try @file_at(served_at), served_at)
}

fn Catalog.file_at(self, address: Address) -> File? {
  for name in candidates(address) {
    if @files.get(name) is some(file) { return file }
  }

  none
}

// The files that may hold an address, best first. wget saves /list?page=2 under that very name, and
// may add .html. If there's no such file, the query is ignored, as a static server ignores it.
fn candidates(address: Address) -> List<Text> {
  path = address.path.split('/').map(part => saved_as(part)).join("/")
  plain: List<Text> = if path.ends_with("/") {
    index_names.map(index => path + index) + [path]
  } else {
    [path, "{path}.html", "{path}.htm"]
  }

  query = address.query else return plain
  suffix = saved_as(query)
  plain.flat_map(name => ["{name}?{suffix}", "{name}?{suffix}.html"]) + plain
}

// wget decodes a query or a part of a path, apart from slashes and control characters.
fn saved_as(part: [u8]) -> Text {
  with_controls_escaped(system.decode_file_name(decoded(part))).replace("/", "%2F")
}

fn with_controls_escaped(name: Str) -> Text {
  var spelled = ""
  for char in name.chars {
    if char < ' ' or char == '\u{7f}' {
      spelled.add("{char}".percent_encode())
    } else {
      spelled.push_char(char)
    }
  }

  spelled
}

// The addresses that a file's name implies, with the usual one first.
pub fn own_addresses(name: Str) -> List<Address> {
  require name.starts_with("/")

  (folder, some(file)) = name.cut_last('/') else panic("a file's name begins with /")
  (stem, raw_query) = file.cut('?')
  query = raw_query.map(text => escaped(text).replace("%2F", "/"))
  folder_path = escaped("{folder}/").replace("?", "%3F")
  exact = Address { path: folder_path + escaped(stem), query }
  if not index_names.has(stem) { return [exact] }
  [Address { path: folder_path, query }, exact]
}

// In a file's name, % is an ordinary character, unless it begins an escape that `saved_as` leaves.
fn escaped(name: Str) -> Text {
  var bytes = List<u8>()
  raw = system.raw_name_bytes(name)
  for at, byte in raw {
    bytes.push(byte)
    if byte == '%' and not is_saved_escape(raw[at..].first_items(3)) { bytes.extend("25") }
  }

  addresses.canonical(bytes)
}

fn is_saved_escape(code: [u8]) -> Bool {
  code.size == 3 and decoded(code).size == 1 and saved_as(code).bytes == code
}
