// Reads a robots.txt as RFC 9309 says that crawlers do. This only serves to warn: what's allowed is
// always the Python parser's answer.

// Splits the file as real crawlers do. Python would also end a line at a form feed and the like,
// and would let a byte-order mark spoil the first.
pub fn lines(contents: [u8]) -> List<Text> {
  text = contents.utf8_lossy().trim_prefix("\u{feff}").replace("\r\n", "\n").replace("\r", "\n")
  text.split('\n').map(line => Text(line))
}

// A line's text, as the report shows it.
pub fn quoted(file: [Text], index: Size) -> Text { file[index].replace("\t", " ").trim() }

// A line's number and its text, such as "line 2: Disallow: /a".
pub fn cited(file: [Text], index: Size) -> Text { "line {index + 1}: {quoted(file, index)}" }

pub type Kind = agent | allow | disallow | pacing | remark | unknown

table kind_of(key: Str) -> Kind {
  "user-agent"                    => :agent
  "allow"                         => :allow
  "disallow"                      => :disallow
  "crawl-delay" or "request-rate" => :pacing
  "sitemap" or "host" or "clean-param" or "content-signal" => :remark
  else                            => :unknown
}

// `index` is its position among the file's lines.
pub data Directive { index: Size, kind: Kind, value: Text }

// Rules that come before the first User-agent line are in a group that has no agents.
pub data Group { agents: List<Directive> = [], rules: List<Directive> = [] }

pub fn directives(file: [Text]) -> List<Directive> {
  var found = List<Directive>()
  for index, line in file {
    (key, value) = line.cut('#').0.cut(':')
    if value is some(text) {
      found.push(Directive { index, kind: kind_of(key.trim().lower_ascii()), value: text.trim() })
    } else if not key.is_blank() {
      found.push(Directive { index, kind: :unknown, value: "" })
    }
  }

  found
}

pub fn groups(file: [Text]) -> List<Group> {
  var found = List<Group>(), current = Group {}
  for directive in directives(file) {
    if directive.kind is :allow | :disallow { current.rules.push(directive) }
    if directive.kind is :agent {
      if not current.rules.is_empty() { found.push(replace(edit current, Group {})) }
      current.agents.push(directive)
    }
  }

  found + [current]
}

// Whether a User-agent line's value, such as Googlebot/2.1, names this crawler or *.
pub fn names(agent: Str, crawler: Str) -> Bool {
  lower = agent.lower_ascii()
  rest = lower.strip_prefix(crawler.lower_ascii()) else return false
  next = rest.get(0) else return true
  not (next.is_letter() or next.is_digit() or next is '-' | '_')
}
