// Finds the lines of a robots.txt that urllib.robotparser may read differently from real crawlers.
import unicode
import ./addresses { canonical, decoded }
import ./robots_file { Directive, Group }

// RFC 9309 lets a crawler stop reading here, and Google's does.
const crawler_limit_bytes = 500 * 1024

pub table Quirk  | message: Str {
  wildcard       | "The parser reads * and $ as plain characters. Real crawlers read them as wildcards."
  overruled      | "The parser obeys an earlier rule in place of these. Real crawlers obey the longest."
  blank_line     | "The parser ends a group at the blank line before these. Real crawlers go on."
  split_group    | "The parser starts a new group at these agents, after a delay. Real crawlers may not."
  repeated_agent | "The parser obeys only one group for these agents. Real crawlers combine them."
  empty_group    | "The parser drops a group that has no rules. Real crawlers read it as allowing all."
  agent_name     | "The parser and real crawlers may disagree on whether these name this crawler."
  no_group       | "The parser ignores rules that come before any User-agent. Some crawlers obey them."
  odd_path       | "The parser rewrites these paths, or can't match them. Real crawlers may differ."
  unknown_line   | "The parser ignores these lines. Real crawlers may obey them, even if misspelled."
  too_long       | "The parser reads the whole file. Real crawlers may stop at 500 KiB, in this line."
}

// `index` is the line's position in the file.
pub data Sighting { quirk: Quirk, index: Size }

// Every group is looked at, and not only this crawler's, since the whole file will be published.
pub fn find(lines: [Text], crawler: Str) -> List<Sighting> {
  var found = List<Sighting>(), earlier_agents = Set<Text>()
  directives = robots_file.directives(lines)
  delays = Set.of(directives.filter(line => line.kind is :pacing).map(line => line.index))
  for group in robots_file.groups(lines) {
    for agent in group.agents {
      note(edit found, :repeated_agent, agent, earlier_agents.has(agent.value.lower_ascii()))
      note(edit found, :empty_group, agent, group.rules.is_empty())
      note(edit found, :agent_name, agent, is_read_differently(agent.value, crawler))
    }

    earlier_agents.extend(group.agents.map(agent => agent.value.lower_ascii()))
    check_gaps(edit found, group, lines, delays)
    check_rules(edit found, group)
  }

  for line in directives { note(edit found, :unknown_line, line, line.kind is :unknown) }
  if line_at_limit(lines) is some(index) { found.push(Sighting { quirk: :too_long, index }) }
  found
}

fn note(edit found: List<Sighting>, quirk: Quirk, line: Directive, applies: Bool) {
  if applies { found.push(Sighting { quirk, index: line.index }) }
}

// The parser takes a group as the crawler's if its agent is any part of the crawler's name. It
// first decodes the agent, and trims some control characters from it.
fn is_read_differently(agent: Str, crawler: Str) -> Bool {
  if agent == "*" { return false }
  is_part = crawler.lower_ascii().contains(agent.lower_ascii())
  is_part != robots_file.names(agent, crawler)
    or robots_file.names(agent, "*")
    or agent.has('%')
    or not agent.is_ascii()
    or agent.bytes.any(byte => byte < ' ')
}

fn check_gaps(edit found: List<Sighting>, group: Group, lines: [Text], delays: Set<Size>) {
  members = group.agents + group.rules
  for at in 1..members.size {
    line = members[at]
    for between in members[at - 1].index + 1..line.index {
      note(edit found, :blank_line, line, lines[between].is_empty())
      note(edit found, :split_group, line, line.kind is :agent and delays.has(between))
    }
  }
}

fn check_rules(edit found: List<Sighting>, group: Group) {
  var allowed = List<List<u8>>(), disallowed = List<List<u8>>()
  for rule in group.rules {
    note(edit found, :no_group, rule, group.agents.is_empty())
    note(edit found, :wildcard, rule, rule.value.has('*') or rule.value.has('$'))
    note(edit found, :odd_path, rule, is_odd(rule.value))

    // Real crawlers skip an empty rule, but to the parser it allows everything. In a tie, they
    // allow.
    path = decoded(rule.value)
    if path.is_empty() {
      allowed.push(path)
    } else if rule.kind is :allow {
      note(edit found, :overruled, rule, disallowed.any(earlier => path.starts_with(earlier)))
      allowed.push(path)
    } else {
      is_overruled = allowed.any(earlier => path.starts_with(earlier) and path != earlier)
      note(edit found, :overruled, rule, is_overruled)
      disallowed.push(path)
    }
  }
}

// The parser decodes a path and then reads it as a URL. So it takes %2F for a slash, and drops a
// final question mark, which makes "Disallow: /?" block the whole site.
fn is_odd(path: Str) -> Bool {
  if path.is_empty() { return false }
  plain = decoded(path).utf8() else return true
  not (path.starts_with("/") or path.starts_with("*"))
    or path.starts_with("//")
    or path.ends_with("?")
    or canonical(plain) != canonical(path)
    or plain.chars.any(char => char is ';' | '#' | '%' | '\u{fffd}' or char.is_unsafe_to_print())
    or unicode.trim(path) != path
    or path.has(' ')
}

// Each line's end is counted as CR LF, so as to warn too soon and not too late.
fn line_at_limit(lines: [Text]) -> Size? {
  var size = 0
  for index, line in lines {
    size += line.size + 2
    if size > crawler_limit_bytes { return index }
  }

  none
}
