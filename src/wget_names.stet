// How wget spells an address in a file's name, and cuts a name that's too long.
import system
import ./addresses { decoded }

// The size of a file's name, without its folders, once wget has cut it.
const max_name_bytes = 236
const min_cut_bytes = max_name_bytes - 2

pub fn saved_path(path: Str) -> Text { path.split('/').map(part => saved_as(part)).join("/") }

// wget decodes a query or a part of a path, apart from slashes and control characters.
pub fn saved_as(part: [u8]) -> Text {
  with_controls_escaped(system.decode_file_name(decoded(part))).replace("/", "%2F")
}

pub fn with_controls_escaped(name: Str) -> Text {
  var spelled = ""
  for char in name.chars {
    if char < ' ' or char == '\u{7f}' {
      spelled.add("{char}".percent_encode())
    } else {
      spelled.push_char(char)
    }
  }

  spelled
}

// The reverse of `saved_as`. In a file's name, % is an ordinary character, unless it begins an
// escape that `saved_as` leaves.
pub fn escaped(name: Str) -> Text {
  var bytes = List<u8>()
  raw = system.raw_name_bytes(name)
  for at, byte in raw {
    bytes.push(byte)
    if byte == '%' and not is_saved_escape(raw[at..].first_items(3)) { bytes.extend("25") }
  }

  addresses.canonical(bytes)
}

fn is_saved_escape(code: [u8]) -> Bool {
  code.size == 3 and decoded(code).size == 1 and saved_as(code).bytes == code
}

// The names that wget may have given a file, best first. Its path and query are already spelled as
// they're saved. wget may add .html to a name that has a query or is cut.
pub fn names_for(take path: Text, query: Text?, is_cut: Bool) -> List<Text> {
  var whole = path
  if query is some(text) { whole.add("?{text}") }
  if is_cut { return cut_names(whole).flat_map(name => or_with_html(name)) }
  if query is none { [whole] } else { or_with_html(whole) }
}

fn or_with_html(take name: Text) -> List<Text> {
  with_html = "{name}.html"
  [name, with_html]
}

pub fn may_be_cut(name: Str) -> Bool { name.size > min_cut_bytes }

// There are none if the name is short enough. A cut may fall inside a character, but wget 1.21
// stops short of an escape that it would split.
fn cut_names(name: Str) -> List<Text> {
  if not may_be_cut(name) { return [] }
  (folder, some(file)) = name.cut_last('/') else panic("a file's name begins with /")
  bytes = system.raw_name_bytes(file)
  if bytes.size <= max_name_bytes { return [] }

  var sizes: List<Size> = [max_name_bytes]
  for at in min_cut_bytes..max_name_bytes {
    if bytes[at] == '%' and is_saved_escape(bytes[at..].first_items(3)) { sizes.push(at) }
  }

  sizes.map(size => "{folder}/{system.decode_file_name(bytes[..size])}")
}
