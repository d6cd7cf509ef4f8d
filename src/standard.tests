import ./permissions
import ./quirks
import ./rule_files { rule_lines }

fn allows(file: Str, address: Str) -> Bool { Reading.of(rule_lines(file), "Ant").allows(address) }

test "the longest rule wins, and Allow wins a tie" {
  expect allows("User-agent: *|Disallow: /a|Allow: /a/b", "/a/b")
  expect not allows("User-agent: *|Allow: /|Disallow:|Disallow: /a", "/a/b")
  expect allows("User-agent: *|Disallow: /a|Allow: /a", "/a")
}

test "a crawler's own groups are combined, and replace the default" {
  file = "User-agent: ant|Disallow: /a|User-agent: *|Disallow: /|User-agent: Ant||Disallow: /b"
  expect not allows(file, "/a") and not allows(file, "/b") and allows(file, "/c")
}

type Letter = a | b | star

fn slow_match(pattern: [Letter], address: [Letter], is_anchored: Bool) -> Bool {
  first = pattern.first() else return address.is_empty() or not is_anchored
  if first is :star and slow_match(pattern[1..], address, is_anchored) { return true }
  next = address.first() else return false
  if first is :star { return slow_match(pattern, address[1..], is_anchored) }
  first == next and slow_match(pattern[1..], address[1..], is_anchored)
}

fn spelled(letters: [Letter]) -> Text {
  letters.map(each => each.name).join("").replace("star", "*")
}

test "wildcards match as a plain model does" (
  pattern: List<Letter>,
  address: [Letter; 6],
  is_anchored: Bool,
) {
  expect matches("{spelled(pattern)}{if is_anchored { "$" } else { "" }}", spelled(address))
    == slow_match(pattern, address, is_anchored)
}

table Line      | text: Str {
  any_agent     | "User-agent: *"
  own_agent     | "User-agent: ant"
  part_agent    | "User-agent: An"
  other_agent   | "User-agent: Bee"
  blank         | ""
  comment       | "# note"
  delay         | "Crawl-delay: 1"
  sitemap       | "Sitemap: /map.xml"
  block_nothing | "Disallow:"
  block_all     | "Disallow: /"
  block_a       | "Disallow: /a"
  block_a_b     | "Disallow: /a/b"
  block_query   | "Disallow: /a?"
  block_escaped | "Disallow: /a%2Fb"
  block_wild    | "Disallow: /*b"
  allow_nothing | "Allow:"
  allow_all     | "Allow: /"
  allow_a       | "Allow: /%61"
  allow_a_b     | "Allow: /a/b"
}

test "if the real parser departs from the standard, some line is warned of" (
  first: Bool,
  picked: List<Line>,
) {
  // Most long files have some quirk, so a line that adds one is taken out again.
  var file: List<Text> = [if first { "User-agent: *" } else { "User-agent: Ant" }, "Disallow: /c"]
  probes: List<Text> = ["/", "/a", "/a/b", "/a?x", "/b", "/c"]
  for line in picked.first_items(12) {
    file.push(line.text)
    seen = quirks.find(file, "Ant")
    if seen.is_empty() {
      reading = Reading.of(file, "Ant")
      expect permissions.ask(file, "Ant", probes) == probes.map(probe => reading.allows(probe))
    }

    // A group is empty until its first rule is added.
    if seen.any(each => each.quirk is not :empty_group) { _ = file.pop() }
  }
}

// They're separated by |, and the first is empty.
const odd_pieces = "|a|/|?|;|=|:|[|~|+|.|\\|*|$|#|%|é|%2F|%3f|%61|%25|%20|%C3%A9|%E9|%09"
const odd_spaces = " |\t|\u{b}|\u{c}|\u{1c}|\u{85}|\u{a0}"

fn pieces() -> List<Text> {
  "{odd_pieces}|{odd_spaces}".split('|').map(piece => Text(piece))
}

fn expect_warning_or_agreement(file: [Text], probes: [Text]) {
  if not quirks.find(file, "Ant").is_empty() { return }
  reading = Reading.of(file, "Ant")
  expect permissions.ask(file, "Ant", probes) == probes.map(probe => reading.allows(probe))
}

test "an oddly spelled path is warned of, or is read as the standard says" {
  set_time_limit(120s)
  for first in pieces() {
    for second in pieces() {
      path = "/a{first}{second}"
      probes: List<Text> = ["/", "/a", "/aa", "/a/", "/a/a", "/a?a", canonical("{path}a")]
      expect_warning_or_agreement(["User-agent: *", "Disallow: {path}"], probes)
    }
  }
}

test "so is an oddly spelled agent or field" {
  piece = each(pieces())
  agent = each("Ant", "An", "*", "")
  for line in [
    "User-agent: {agent}{piece}",
    "User-agent: {piece}{agent}",
    "{piece}User-agent: {agent}",
  ] {
    expect_warning_or_agreement([line, "Disallow: /a"], ["/", "/a"])
  }
}
