// Reads a report as a webmaster would, and checks each thing that it says against the model.
import ./websites { Website, files }

// One barrier's paragraph. `name` is its file, and `listed` has the lines under it.
data Advice { heading: Text, name: Text, addresses: List<Text>, verdict: Text, listed: List<Text> }

fn advice_in(report: Str, marker: Str) -> List<Advice> {
  report.split_text("\n\n").filter_map(paragraph => {
    lines = paragraph.lines()
    addresses = try lines.get(1)?.strip_prefix("   To open it, allow ")
    if not lines[0].contains(marker) { return none }
    Advice {
      heading: lines[0],
      name: try lines[0].words().first_where(word => word.starts_with("/")),
      addresses: addresses.split_text(" and ").map(address => Text(address)),
      verdict: lines[2].trim(),
      listed: lines[3..].map(line => Text(line.trim())),
    }
  })
}

// `report_on` runs the program. It's run again after each piece of advice has been taken.
pub fn audit(website: Website, report_on: fn(Website) -> Text) {
  report = report_on(website)
  expect report.lines()[0] == summary(website)

  // A site has fewer than ten pages, so every suggestion lists all that it brings back.
  suggested = advice_in(report, " brings back ")
  expect suggested.map(advice => advice.heading) == headings(website)
  for advice in suggested {
    check_verdict(website, advice)
    changed = website.allowing(advice.addresses)
    guarded = guarded_by(website, advice.name)
    expect advice.listed == brought_back(website, changed)
      .map(file => if guarded.has(file) { file } else { "{file} (has another way in)" })
    expect report_on(changed).lines()[0] == summary(changed)
  }

  deep = advice_in(report, " is barrier ")
  for advice in deep {
    check_verdict(website, advice)
    changed = take_deep_advice(website, deep, advice)
    expect report_on(changed).lines()[0] == summary(changed)
  }

  // Each stranded page is in just one section.
  with_route = brought_back(website, website.opening(files()))
  near = Set.of(files().flat_map(file => brought_back(website, website.opening([file]))))
  orphans = (report.cut_text("not a new rule.\n\n").1 else "").words().map(word => Text(word))
  expect orphans == website.stranded().filter(file => not with_route.has(file))
  expect deep.flat_map(advice => advice.listed).sorted()
    == with_route.filter(file => not near.has(file))
}

fn summary(website: Website) -> Text {
  counts = "{website.reached().size} reachable, {website.stranded().size} stranded"
  blocked = files().count(file => not website.is_allowed(file))
  "{files().size} pages for Ant: {counts}, {blocked} blocked"
}

fn brought_back(website: Website, changed: Website) -> List<Text> {
  reached = changed.reached()
  website.stranded().filter(file => reached.has(file))
}

fn headings(website: Website) -> List<Text> {
  ranked = files()
    .map(file => (-brought_back(website, website.opening([file])).size, file))
    .filter(entry => entry.0 < 0)
    .sorted()
  List.filled_by(ranked.size, at => {
    "{at + 1}. {ranked[at].1} brings back {(-ranked[at].0).with_noun("page", "pages")}"
  })
}

// The stranded pages that have a route, but none if the barrier alone stays shut.
fn guarded_by(website: Website, barrier: Str) -> List<Text> {
  around = website.opening(files().filter(file => file != barrier)).reached()
  brought_back(website, website.opening(files())).filter(file => not around.has(file))
}

fn check_verdict(website: Website, advice: Advice) {
  expect advice.addresses.all(address => website.blocked.has(address))
  expect advice.verdict == match guarded_by(website, advice.name).size {
    0 => "It isn't the only way in to any stranded page."
    1 => "Every route to 1 stranded page crosses it."
    count => "Every route to {count} stranded pages crosses it."
  }
}

// Opens the barriers before this one, and then this one, which is what brings its pages back.
fn take_deep_advice(website: Website, deep: [Advice], advice: Advice) -> Website {
  (place, earlier_name) = advice.heading.cut_text(", after ")
  earlier = deep.first_where(each => each.name == earlier_name)
  expect (earlier is none) == (earlier_name is none)
  expect depth(place) == 1 + (earlier.map(each => depth(each.heading)) else 0)

  before = if earlier is some(each) { take_deep_advice(website, deep, each) } else { website }
  changed = before.allowing(advice.addresses)
  for file in advice.listed + [advice.name] {
    expect changed.reached().has(file) and not before.reached().has(file)
  }

  changed
}

fn depth(heading: Str) -> Int {
  heading.words().get(3)?.trim_suffix(",").to_int() else panic("a heading numbers its barrier")
}
