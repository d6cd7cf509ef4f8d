// Asks Python's html.parser for a page's links. html_links.py answers the port.
import glue

// `references` are as the page spells them, each once, and `base` is the <base href> that counts.
pub data Found { base: Text?, references: List<Text> }

pub port HtmlLinks {
  // `is_xhtml` is what the file's name says.
  find(page: [u8], is_xhtml: Bool) readonly -> Found fails glue.LibraryError
}
