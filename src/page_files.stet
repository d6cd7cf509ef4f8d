// Tells a saved page from a picture, a script or a feed. The copy doesn't have the server's
// headers, so this goes by a file's name and by how it begins.
import html

pub const sniffed_bytes = 16 * 1024

const page_extensions: List<Text> = ["html", "htm", "xhtml", "shtml"]
const script_extensions: List<Text> = ["php", "asp", "aspx", "jsp", "cfm", "cgi", "pl", "do"]
const document_tags: List<Text> = ["html", "head", "body"]
const xml_tags: List<Text> = ["svg", "rss", "feed"]

pub fn has_page_extension(name: Str) -> Bool {
  extension(name) is some(ending) and page_extensions.has(ending)
}

pub fn has_xhtml_extension(name: Str) -> Bool { extension(name) == "xhtml" }

// A mirror of a dynamic site has pages with names such as /about and /index.php?page=2. Under
// those, any markup will do, and so will a document after a server's notice. Under a name such as
// /wiki/Node.js, it has to be a document from the start.
pub fn looks_like_page(name: Str, start: [u8]) -> Bool {
  text = as_text(start)
  is_markup = text.starts_with("<")
  is_generated = may_be_generated(name)
  if not is_markup and not is_generated { return false }

  tags = html.tokens(text).filter_map(token => tag_of(token))
  if tags.first() is some(first) {
    if document_tags.has(first) { return true }
    if xml_tags.has(first) { return false }
  }

  is_markup
    and not text.starts_with("<?")
    and (is_generated or tags.any(tag => document_tags.has(tag)))
}

fn may_be_generated(name: Str) -> Bool {
  ending = extension(name.cut('?').0) else return true
  page_extensions.has(ending) or script_extensions.has(ending)
}

fn extension(name: Str) -> Text? { name.cut_last('.').1?.lower_ascii() }

// Only the tags matter, and in UTF-16 those are ASCII with zeros between.
fn as_text(start: [u8]) -> Text {
  is_utf16 = start.starts_with([0xff, 0xfe]) or start.starts_with([0xfe, 0xff])
  text = if is_utf16 { start[2..].replace("\0", "").utf8_lossy() } else { start.utf8_lossy() }
  text.trim_prefix("\u{feff}").trim_start()
}

// A doctype stands for the tag that it names.
fn tag_of(token: html.Token) -> Text? {
  match token {
    :start(tag) => tag.name
    :comment(text) => {
      lower = text.lower_ascii()
      Text(try (try lower.strip_prefix("doctype")).words().first())
    }
    else => none
  }
}
