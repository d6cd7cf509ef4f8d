// What RFC 9309 lets a crawler fetch. It's a second opinion, to show where the parser's quirks
// change an answer for this site.
import ./addresses { canonical }
import ./robots_file { Group }

data Rule { pattern: Text, is_allowed: Bool }

// The rules for one crawler, with the one that wins first.
pub type Reading { rules: List<Rule> }

pub fn Reading.of(lines: [Text], crawler: Str) -> Reading {
  groups = robots_file.groups(lines)
  agent = if groups.any(group => is_for(group, crawler)) { crawler } else { "*" }
  rules = groups
    .filter(group => is_for(group, agent))
    .flat_map(group => group.rules)
    .filter(line => not line.value.is_empty())
    .map(line => Rule { pattern: canonical(line.value), is_allowed: line.kind is :allow })

  Reading { rules: rules.sorted_by(rule => (-rule.pattern.size, not rule.is_allowed)) }
}

fn is_for(group: Group, crawler: Str) -> Bool {
  group.agents.any(agent => robots_file.names(agent.value, crawler))
}

// The address has to be in canonical form.
pub fn Reading.allows(self, address: Str) -> Bool {
  @rules.first_where(rule => matches(rule.pattern, address))?.is_allowed else true
}

fn matches(pattern: [u8], address: [u8]) -> Bool {
  is_anchored = pattern.ends_with("$")
  (first, after_star) = (pattern.strip_suffix("$") else pattern).cut('*')
  var rest = address.strip_prefix(first) else return false
  pieces = after_star else return rest.is_empty() or not is_anchored

  // Taking each piece at its first match leaves the most room for the others.
  for piece in pieces.split('*') {
    at = rest.find_bytes(piece) else return false
    rest = rest[at + piece.size..]
  }

  not is_anchored or address.ends_with(pieces.cut_last('*').1 else pieces)
}
