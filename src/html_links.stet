// Asks Python's html.parser for a page's links. html_links.py answers the port.
import glue

// `references` are as the page spells them, each once, and `base` is its first <base href>.
pub data Found { base: Text?, references: List<Text> }

pub port HtmlLinks {
  find(page: [u8]) readonly -> Found fails glue.LibraryError
}
