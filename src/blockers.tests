// These tests ask the real parser.
import random
import ./permissions
import ./rule_files { RuleFile, rule_lines }
import ./websites { Url }

fn blockers_for(lines: [Text], addresses: [Text]) -> Blockers {
  permissions.explain(lines, "Ant", addresses, permissions.ask(lines, "Ant", addresses))
}

// The lines that block the address, counted from 1.
fn blocking(rules: Str, address: Str) -> List<Int> {
  found = blockers_for(rule_lines(rules), [address])
  found.lists[found.list_numbers[0]].map(line => line + 1)
}

test "an address is blocked by each Disallow before the first Allow that matches it" {
  rules = "User-agent: *|Disallow: /a/b|Disallow: /c|Disallow: /a/b|Allow: /a/|Disallow: /"
  expect blocking(rules, "/a/b") == [2, 4]
  expect blocking(rules, "/a/c") == []
  expect blocking(rules, "/c") == [3, 6]
  expect blocking("User-agent: *|Disallow: /a|Disallow:|Disallow: /", "/a") == [2]
}

test "a line blocks what the parser says it does" {
  rules = "User-agent: *|Disallow: /*.pdf$|Disallow: /?|Disallow: ?|Disallow: /a%2Fb"
  expect blocking(rules, "/a.pdf") == [3, 4]
  expect blocking(rules, "/a/b") == [3, 4, 5]
  expect blocking(rules, "/*.pdf$") == [2, 3, 4]
}

test "a crawler that has no group has no lines to drop" {
  rules = each("", "User-agent: Bee|Disallow: /", "Disallow: //[x", "User-agent: Ant||Disallow: /")
  found = blockers_for(rule_lines(rules), ["/"])
  expect found.droppable == [] and found.answers_without([]) == [true]
}

test "the answers without some lines are the parser's for the edited file" (seed: u64) {
  file = RuleFile.generated(seed)
  addresses = Url.all.map(url => Text(url.text))
  found = blockers_for(file.lines, addresses)
  expect found.droppable == file.droppable

  var rng = random.new(seed +% 1)
  several = file.droppable.filter(_ => rng.chance(0.6))
  for dropped in file.droppable.map(line => copy [line][..]) + [several, file.droppable] {
    expect found.answers_without(dropped)
      == permissions.ask(file.without(dropped), "Ant", addresses)
    expect found.empties_group(dropped) == file.needs_bare_rule(dropped)
  }
}
