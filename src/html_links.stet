// Asks Python's html.parser for a page's links. html_links.py answers the port.
import glue

// `references` are the page's links, each once, and `base` is the <base href> that counts. They're
// as the page spells them, but with their queries escaped in its encoding, if that isn't UTF-8.
// `reencoded` has each that's changed by that.
pub data Found { base: Text?, references: List<Text>, reencoded: List<Reencoded> }

// A reference as a browser sends it, and as it's spelled in UTF-8. Its file may have either name.
pub data Reencoded { sent: Text, in_utf8: Text }

pub port HtmlLinks {
  // `is_xhtml` is what the file's name says.
  find(page: [u8], is_xhtml: Bool) readonly -> Found fails glue.LibraryError
}
