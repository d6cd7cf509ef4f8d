import ./rule_files { rule_lines }

// Lists the quirks of a file, with their line numbers.
fn quirks_in(file: Str, crawler: Str = "Ant") -> Text {
  find(rule_lines(file), crawler).map(seen => "{seen.quirk.name}:{seen.index + 1}").join(" ")
}

test "plain rules get no warning" {
  expect quirks_in("") == ""
  expect quirks_in("# * $|User-agent: *|Allow: /a/b|Disallow: /a # *||Sitemap: https://a/b") == ""
  expect quirks_in(
    "User-agent: ant|Crawl-delay: 1|Disallow: /caf%C3%A9/é%20x?y=1||User-agent: Bee|Disallow:"
  ) == ""
}

test "wildcards" {
  expect quirks_in("User-agent: *|Disallow: /*.pdf|Allow: /$|Disallow: *")
    == "wildcard:2 wildcard:3 wildcard:4"
}

test "a rule that an earlier one hides" {
  expect quirks_in("User-agent: *|Disallow: /a|Allow: /a/b") == "overruled:3"
  expect quirks_in("User-agent: *|Disallow: /a|Allow: /%61") == "overruled:3"
  expect quirks_in("User-agent: *|Allow: /|Disallow: /a") == "overruled:3"
  expect quirks_in("User-agent: *|Disallow:|Disallow: /a") == "overruled:3"
  expect quirks_in("User-agent: *|Allow: /a|Disallow: /a") == ""
}

test "groups that the parser divides differently" {
  expect quirks_in("User-agent: *||Disallow: /a") == "blank_line:3"
  expect quirks_in("User-agent: A1|Crawl-delay: 1|User-agent: *|Allow: /") == "split_group:3"
  expect quirks_in("User-agent: ant|Allow: /a|User-agent: ANT|Allow: /b") == "repeated_agent:3"
  expect quirks_in("User-agent: *|Disallow: /|User-agent: Ant") == "empty_group:3"
  expect quirks_in("Disallow: /") == "no_group:1"
}

test "agents that only one of the two takes for this crawler" {
  expect quirks_in("User-agent: {each("An", "", "Ant/2", "* Bee", "%41nt")}|Allow: /")
    == "agent_name:1"
  expect quirks_in("User-agent: Ant|Allow: /", crawler: "Ant-News") == "agent_name:1"
}

test "an agent with a control character that the parser trims" {
  expect quirks_in("User-agent: {each("\u{b}Ant", "An\u{1c}", "\u{1f}*")}|Allow: /")
    == "agent_name:1"
}

test "odd paths" {
  path = each("a", "http://a/b", "//a", "/?", "/a;", "/a%2Fb", "/a%23", "/%E9", "/a /b", "/a\u{a0}")
  expect quirks_in("User-agent: *|Disallow: {path}") == "odd_path:2"
}

test "misspelled lines" {
  expect quirks_in("Useragent: *|Dissallow: /a|Disallow /b")
    == "unknown_line:1 unknown_line:2 unknown_line:3"
}

test "a file that crawlers may not read to its end" {
  expect quirks_in("User-agent: *|#{"x".repeat(512_000)}|Disallow: /") == "too_long:2"
}
