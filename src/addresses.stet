// Turns a link into the address that a crawler would ask for. Links are read as forgivingly as a
// browser reads them, since one that's dropped could make a page look stranded.
import url

// The path and query are in `canonical` form. There's no host unless a link has named one.
pub data Address { host: Text? = none, path: Text = "/", query: Text? = none }

// The path and query, which is all that crawl rules look at.
pub fn Address.text(self) -> Text {
  if @query is some(query) { "{@path}?{query}" } else { @path }
}

const spaces_and_controls = ascii_set_where(byte => byte <= ' ')
const scheme_bytes = ascii_set_where(byte => byte.is_letter() or byte.is_digit() or "+-.".has(byte))
const unreserved = ascii_set_where(byte => byte.is_letter() or byte.is_digit() or "-._~".has(byte))
const delimiters = ascii_set(":/?@!$&'()*+,;=")

// Resolves a link that's on the page at this address. It's none unless it's a web link.
pub fn Address.resolve(self, reference: Str) -> Address? {
  target = without_fragment(reference)
  (before_query, raw_query) = target.cut('?')
  query = raw_query.map(text => canonical(text))
  with_slashes = before_query.replace("\\", "/")
  rest = try without_web_scheme(with_slashes)
  if rest.starts_with("//") {
    (authority, path) = rest[rest.skip(0, "/")..].cut('/')
    return Address { host: host_name(authority), path: clean_path("/{path else ""}"), query }
  }

  if rest.is_empty() {
    return Address { host: @host, path: @path, query: query else @query }
  }

  path = if rest.starts_with("/") { Text(rest) } else { "{@path.cut_last('/').0}/{rest}" }
  Address { host: @host, path: clean_path(path), query }
}

// Whether the link, such as #top, resolves to whatever address it's on, with that one's query.
pub fn keeps_address(reference: Str) -> Bool {
  without_web_scheme(without_fragment(reference)) == ""
}

fn without_fragment(reference: Str) -> Text {
  cleaned =
    reference.trim_chars(spaces_and_controls).replace("\t", "").replace("\n", "").replace("\r", "")
  cleaned.cut('#').0
}

fn without_web_scheme(reference: Str) -> Str? {
  (scheme, some(rest)) = reference.cut(':') else return reference
  is_scheme = scheme.get(0) is some(first)
    and first.is_letter()
    and scheme.skip(0, scheme_bytes) == scheme.size
  if not is_scheme { return reference }
  if scheme.equals_no_case_ascii("http") or scheme.equals_no_case_ascii("https") {
    rest
  } else {
    none
  }
}

fn clean_path(path: Str) -> Text { url.remove_dot_segments(canonical(path)) }

// One spelling for a host, which is the same under http and https.
pub fn host_name(authority: Str) -> Text {
  host = authority.cut_last('@').1 else authority
  host.trim_suffix(":80").trim_suffix(":443").trim_suffix(".").lower_ascii()
}

// One spelling for a path or a query, as in RFC 9309, section 2.2.2. A delimiter such as / stays
// different from its escape, and any other character is escaped only if it has to be.
pub fn canonical(text: [u8]) -> Text {
  var spelled = "", at = 0
  while at < text.size {
    escaped = escape_at(text, at)
    byte = escaped else text[at]
    if unreserved.has(byte) or (escaped is none and delimiters.has(byte)) {
      spelled.push(byte)
    } else {
      spelled.add([byte].percent_encode())
    }

    at += if escaped is none { 1 } else { 3 }
  }

  spelled
}

fn escape_at(text: [u8], at: Size) -> u8? {
  if text[at] != '%' { return none }
  digits = try text.slice(at + 1, at + 3)
  u8(try digits.parse_digits(16))
}

// The bytes that a path or a query stands for. A % that begins no escape stands for itself.
pub fn decoded(text: [u8]) -> List<u8> {
  canonical(text).bytes.percent_decode() else panic("every % in canonical text begins an escape")
}
