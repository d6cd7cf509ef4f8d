import ./findings { Findings }
import ./rule_files { rule_lines }
import ./saved_pages { map_of, saved_page }

fn warned(file: Str) -> List<Text> { about_rules(rule_lines(file), "Ant") }

// A file whose last line has the quirk. A new quirk can't be added without one.
fn example_of(quirk: Quirk) -> Text {
  match quirk {
    :wildcard => "User-agent: Bee|Allow: /a$"
    :overruled => "User-agent: *|Disallow: /a|Allow: /a/b"
    :blank_line => "User-agent: *||Disallow: /a"
    :split_group => "User-agent: Bee|Crawl-delay: 1|User-agent: *"
    :repeated_agent => "User-agent: Ant|Allow: /a|User-agent: ant"
    :empty_group => "User-agent: Ant"
    :agent_name => "User-agent: An"
    :no_group => "Disallow: /"
    :odd_path => "User-agent: *|Disallow: /?"
    :unknown_line => "Dissallow: /a"
    :too_long => "#{"x".repeat(511_990)}|Sitemap: /map.xml"
  }
}

test "every quirk is shown, with its line" {
  quirk = each(Quirk.all)
  lines = rule_lines(example_of(quirk))
  expect warned(example_of(quirk))
    .join("\n")
    .contains("WARNING: {quirk.message}\n     line {lines.size}: {lines[lines.size - 1]}")
}

test "warnings about rules list every line, and not just ten" {
  shown = warned("User-agent: *{"|Disallow: /*".repeat(25)}")
  expect shown[2..] == List.filled_by(25, at => "     line {at + 2}: Disallow: /*")
}

test "each address on which the parser and the standard differ is shown" {
  expect about_answers(
    ["User-agent: *", "Disallow: /a"],
    "Ant",
    ["/a1", "/a2", "/b1", "/b2"],
    [true, false, true, false],
  )[2..] == ["     /a1 is taken as allowed", "     /b2 is taken as blocked"]
}

const names: List<Text> = ["/a.html", "/en/index.html", "/index.html", "/index.html?p=1"]

table Target | path: Str {
  home       | "/"
  home_file  | "/index.html"
  post       | "/?p=1"
  unsaved    | "/?p=2"
  folder     | "/en"
  file       | "/a.html"
}

data Anchor { to: Target, has_host: Bool }

fn reached(map: LinkMap) -> List<Bool> {
  Findings.of(map, map.addresses().map(_ => true)).crawl.is_reached[..map.names.size]
}

test "if naming a host would reach more pages, that host is pointed out" (
  anchors: [[Anchor; 2]; 4],
  start: Target,
) {
  pages = List.filled_by(names.size, page => {
    references =
      anchors[page].map(link => "{if link.has_host { "//a.example" } else { "" }}{link.to.path}")
    saved_page(names[page], references)
  })

  map = map_of(pages, [start.path])
  named = map_of(pages, [start.path], ["a.example"])
  expect reached(map) == reached(named)
    or about_copy(map, reached(map), []).any(line => line.starts_with("     a.example, "))
}

test "links to other sites' home pages don't crowd out the likeliest host" {
  others = List.filled_by(12, at => "//other{at}.example/")
  own: List<Text> = ["//a.example/", "//a.example/a.html"]
  pages = names.map(name => saved_page(name, others + own))
  map = map_of(pages, ["/en/"])
  expect about_copy(map, reached(map), [])[2].starts_with("     a.example, ")
}

test "a link to a query's file by its name is warned of, and one by its address isn't" {
  (name, address) = each(
    ("/index.html?p=2", "/?p=2"),
    ("/a/index.html?p=2.html", "/a/?p=2"),
    ("/list.php?in=a%2Fb.html", "/list.php?in=a/b"),
    ("/a?b=c?d=e", "/a?b=c%3Fd=e"),
  )

  is_converted = each(false, true)
  reference = if is_converted { name.replace("%", "%25").replace("?", "%3F") } else { address }
  map = map_of([saved_page("/index.html", [reference]), saved_page(name)])
  expect reached(map) == [true, true]
  expect about_copy(map, reached(map), []).is_empty() == not is_converted
}
