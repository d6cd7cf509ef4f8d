import ./robots_file

fn warned(file: Str) -> List<Text> {
  about_rules(robots_file.lines(file.replace("|", "\n")), "Ant")
}

// A file whose last line has the quirk. A new quirk can't be added without one.
fn example_of(quirk: Quirk) -> Text {
  match quirk {
    :wildcard => "User-agent: Bee|Allow: /a$"
    :overruled => "User-agent: *|Disallow: /a|Allow: /a/b"
    :blank_line => "User-agent: *||Disallow: /a"
    :split_group => "User-agent: Bee|Crawl-delay: 1|User-agent: *"
    :repeated_agent => "User-agent: Ant|Allow: /a|User-agent: ant"
    :empty_group => "User-agent: Ant"
    :agent_name => "User-agent: An"
    :no_group => "Disallow: /"
    :odd_path => "User-agent: *|Disallow: /?"
    :unknown_line => "Dissallow: /a"
    :too_long => "#{"x".repeat(511_990)}|Sitemap: /map.xml"
  }
}

test "every quirk is shown, with its line" {
  quirk = each(Quirk.all)
  lines = example_of(quirk).split('|').map(line => Text(line))
  expect warned(example_of(quirk))
    .join("\n")
    .contains("WARNING: {quirk.message}\n     line {lines.size}: {lines[lines.size - 1]}")
}

test "warnings about rules list every line, and not just ten" {
  shown = warned("User-agent: *{"|Disallow: /*".repeat(25)}")
  expect shown[2..] == List.filled_by(25, at => "     line {at + 2}: Disallow: /*")
}

test "each address on which the parser and the standard differ is shown" {
  expect about_answers(
    ["User-agent: *", "Disallow: /a"],
    "Ant",
    ["/a1", "/a2", "/b1", "/b2"],
    [true, false, true, false],
  )[2..] == ["     /a1 is taken as allowed", "     /b2 is taken as blocked"]
}
