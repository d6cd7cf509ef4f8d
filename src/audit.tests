// Reads a report as a webmaster would, and checks each thing that it says against the model.
import ./websites { Url, Website, files }

// One barrier's paragraph. `name` is its file, and `listed` has the lines under it.
data Advice { heading: Text, name: Text, addresses: List<Text>, verdict: Text, listed: List<Text> }

fn advice_in(report: Str, marker: Str) -> List<Advice> {
  report.split_text("\n\n").filter_map(paragraph => {
    lines = paragraph.lines()
    addresses = try lines.get(1)?.strip_prefix("   To open it, allow ")
    if not lines[0].contains(marker) { return none }
    Advice {
      heading: lines[0],
      name: try lines[0].words().first_where(word => word.starts_with("/")),
      addresses: addresses.split_text(" and ").map(address => Text(address)),
      verdict: lines[2].trim(),
      listed: lines[3..].map(line => Text(line.trim())),
    }
  })
}

// `make_report` runs the program, with every list in full. It's run again after each piece of
// advice has been taken.
pub fn audit(website: Website, make_report: fn(Website) -> Text) {
  report = make_report(website)
  expect report.lines()[0] == summary(website)

  suggested = advice_in(report, " brings back ")
  offers = useful_openings(website)
  expect suggested.map(advice => advice.heading) == headings(offers)
  check_addresses(website, suggested, offers)
  for advice in suggested {
    check_verdict(website, advice)
    changed = website.allowing(advice.addresses)
    guarded = guarded_by(website, advice.name)
    expect advice.listed == brought_back(website, changed)
      .map(file => if guarded.has(file) { file } else { "{file} (has another way in)" })
    expect make_report(changed).lines()[0] == summary(changed)
  }

  deep = advice_in(report, " is barrier ")
  for advice in deep {
    check_verdict(website, advice)
    changed = take_deep_advice(website, deep, advice)
    expect make_report(changed).lines()[0] == summary(changed)
  }

  // Each stranded page is in just one section.
  with_route = brought_back(website, website.opening(files()))
  near = Set.of(offers.flat_map(offer => offer.back))
  orphans = (report.cut_text("not a new rule.\n\n").1 else "").words().map(word => Text(word))
  expect orphans == website.stranded().filter(file => not with_route.has(file))
  expect deep.flat_map(advice => advice.listed).sorted()
    == with_route.filter(file => not near.has(file))
}

pub fn summary(website: Website) -> Text {
  counts = "{website.reached().size} reachable, {website.stranded().size} stranded"
  blocked = files().size - website.allowed().size
  "{files().size} pages for Ant: {counts}, {blocked} blocked"
}

fn brought_back(website: Website, changed: Website) -> List<Text> {
  reached = changed.reached()
  website.stranded().filter(file => reached.has(file))
}

data Offer { file: Text, back: List<Text> }

// Each different thing that a file brings back, if one of its addresses is allowed.
fn useful_openings(website: Website) -> List<Offer> {
  stranded = website.stranded()
  offers = Url.all.map(url => {
    reached = website.allowing([url.text, url.served]).reached()
    Offer { file: url.file, back: stranded.filter(file => reached.has(file)) }
  })

  Set.of(offers).keys().filter(offer => not offer.back.is_empty())
}

fn headings(offers: [Offer]) -> List<Text> {
  ranked = offers.sorted_by(offer => (-offer.back.size, offer.file))
  List.filled_by(ranked.size, at => {
    "{at + 1}. {ranked[at].file} brings back {ranked[at].back.size.with_noun("page", "pages")}"
  })
}

// The addresses bring back all that's on offer, none is repeated, and they settle a page's ties.
fn check_addresses(website: Website, suggested: [Advice], offers: [Offer]) {
  given = suggested.map(advice => Offer {
    file: advice.name,
    back: brought_back(website, website.allowing(advice.addresses)),
  })

  expect Set.of(given) == Set.of(offers)
  addresses = suggested.flat_map(advice => advice.addresses)
  expect Set.of(addresses).size == addresses.size
  expect suggested.map(advice => (-advice.listed.size, advice.name, advice.addresses)).is_sorted()
}

// The stranded pages that have a route, but none if the barrier alone stays shut.
fn guarded_by(website: Website, barrier: Str) -> List<Text> {
  around = website.opening(files().filter(file => file != barrier)).reached()
  brought_back(website, website.opening(files())).filter(file => not around.has(file))
}

fn check_verdict(website: Website, advice: Advice) {
  expect advice.addresses.all(address => website.blocked.has(address))
  expect advice.verdict == match guarded_by(website, advice.name).size {
    0 => "It isn't the only way in to any stranded page."
    1 => "Every route to 1 stranded page crosses it."
    count => "Every route to {count} stranded pages crosses it."
  }
}

// Opens the barriers before this one, and then this one, which is what brings its pages back.
fn take_deep_advice(website: Website, deep: [Advice], advice: Advice) -> Website {
  (numbered, earlier_name) = advice.heading.cut_text(", after ")

  // The heading has to name just one of the barriers that are a step nearer.
  matches = deep.filter(each => {
    depth(each.heading) == depth(numbered) - 1
      and (earlier_name == each.name or earlier_name == "{each.name} at {each.addresses[0]}")
  })

  expect matches.size == if earlier_name is none { 0 } else { 1 }
  expect (depth(numbered) == 1) == (earlier_name is none)

  earlier = matches.first()
  before = if earlier is some(each) { take_deep_advice(website, deep, each) } else { website }
  changed = before.allowing(advice.addresses)
  for file in advice.listed {
    expect changed.reached().has(file) and not before.reached().has(file)
  }

  // The crawler may already have had the barrier's page, but only if its links vary by address.
  expect changed.fetched().difference(before.fetched()).any(url => url.file == advice.name)
  expect not before.reached().has(advice.name)
    or website.queries.any(query => query.0 == advice.name)

  changed
}

fn depth(heading: Str) -> Int {
  heading.words().get(3)?.trim_suffix(",").to_int() else panic("a heading numbers its barrier")
}
