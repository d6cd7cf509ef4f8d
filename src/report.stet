// Words the findings for a webmaster.
import printf
import ./drops { Drop }
import ./findings { Findings }
import ./ranking { tie_order }
import ./robots_file { cited, quoted }
import ./trial { Trial }

const bare_rule_advice = "Leave a bare Disallow: so that the group still has a rule."

// The first `full_count` entries of a section list all that they bring back. Later ones leave out
// the pages that are listed above, since the lists could otherwise be far larger than the site.
// With a `trial`, the report also speaks of the rules' lines.
pub fn lines(found: Findings, full_count: Size, trial: Trial? = none) -> List<Text> {
  var out = List<Text>()
  if trial is some(tried) {
    ranked = drops.ranked(tried)
    out = drop_lines(tried, ranked, full_count) + set_lines(tried, drops.full_set(tried, ranked))
  }

  out + suggestion_lines(found, full_count, trial) + deep_lines(found, trial) + orphan_lines(found)
}

pub fn summary(found: Findings, crawler: Str) -> Text {
  counts = found.crawl.counts()
  allowed = "{counts.reached.with_commas()} reachable, {counts.stranded.with_commas()} stranded"
  "{pages(counts.pages)} for {crawler}: {allowed}, {counts.blocked.with_commas()} blocked"
}

// File names and rules come from outside, and mustn't be able to forge a line or drive a terminal.
pub fn text(lines: [Text]) -> Text {
  lines.map(line => "{printf.replace_control_chars(line)}\n").join("")
}

fn drop_lines(trial: Trial, ranked: [Drop], full_count: Size) -> List<Text> {
  useful = ranked.filter(drop => drop.brings_back > 0)
  if useful.is_empty() { return [] }

  var out: List<Text> = [
    "",
    "LINES TO DROP, BEST FIRST",
    "Each count is for dropping that line alone.",
  ]
  var is_listed = List.filled(trial.map.names.size, false)
  for rank, drop in useful {
    out.push("")
    out.push("{rank + 1}. Line {drop.line + 1} {effect(drop.brings_back, drop.unblocks)}")
    out.push("   {quoted(trial.rules, drop.line)}")
    if trial.blockers.empties_group([drop.line]) { out.push("   {bare_rule_advice}") }

    back = trial.brought_back([drop.line])
    out.extend(page_lines(back, rank < full_count, edit is_listed, page => trial.map.names[page]))
  }

  out
}

fn set_lines(trial: Trial, dropped: [Size]) -> List<Text> {
  back = trial.brought_back(dropped)
  if back.is_empty() { return [] }

  var out: List<Text> = [
    "",
    "TO BRING BACK EVERY STRANDED PAGE THAT HAS A ROUTE",
    "Dropping these lines together {effect(back.size, trial.unblocked(dropped).size)}.",
  ]

  if trial.blockers.empties_group(dropped) { out.push(bare_rule_advice) }
  out.push("")
  out + dropped.map(line => "     {cited(trial.rules, line)}")
}

fn effect(brings_back: Size, unblocks: Size) -> Text {
  "brings back {pages(brings_back)} and unblocks {pages(unblocks)}"
}

// Lists what an entry brings back. Unless it `is_full`, pages that are already listed are only
// counted.
fn page_lines(
  back: [Size],
  is_full: Bool,
  edit is_listed: List<Bool>,
  label: fn(Size) -> Text,
) -> List<Text> {
  shown = back.filter(page => is_full or not is_listed[page]).sorted()
  for page in shown { is_listed[page] = true }

  var out = shown.map(page => "     {label(page)}")
  if shown.size < back.size {
    out.push("     {pages(back.size - shown.size)} listed above")
  }

  out
}

fn suggestion_lines(found: Findings, full_count: Size, trial: Trial?) -> List<Text> {
  if found.suggestions.is_empty() { return [] }

  var out: List<Text> = [
    "",
    "PAGES TO OPEN, BEST FIRST",
    "Each count is for opening that page alone. A rule that opens others too may bring back more.",
  ]

  var is_listed = List.filled(found.names.size, false)
  for rank, suggestion in found.suggestions {
    barrier = suggestion.page
    guarded = Set.of(found.barriers.guarded(found.crawl, barrier))
    out.push("")
    out.push("{rank + 1}. {found.name(barrier)} brings back {pages(suggestion.count)}")
    out.extend(barrier_lines(found.addresses(barrier), guarded.size, trial))

    back = found.crawl.brought_back(barrier)
    out.extend(page_lines(back, rank < full_count, edit is_listed, page => {
      "{found.names[page]}{if guarded.has(page) { "" } else { " (has another way in)" }}"
    }))
  }

  out
}

fn barrier_lines(addresses: [Text], guarded: Size, trial: Trial?) -> List<Text> {
  var out: List<Text> = ["   To open it, allow {addresses.join(" and ")}"]
  if trial is some(tried) {
    for line in tried.lines_blocking(addresses) {
      out.push("   Blocked by {cited(tried.rules, line)}")
    }
  }

  out.push(
    if guarded == 0 {
      "   It isn't the only way in to any stranded page."
    } else {
      "   Every route to {guarded.with_noun("stranded page", "stranded pages")} crosses it."
    }
  )

  out
}

fn deep_lines(found: Findings, trial: Trial?) -> List<Text> {
  groups = Map.of_pairs(found.deep_groups())
  if groups.is_empty() { return [] }

  guarded = Map.of(groups.keys(), each => (each, found.barriers.guarded_count(found.crawl, each)))
  nearest_first = groups.keys().sorted_by(each => {
    (found.depth(each), -guarded[each], tie_order(found.crawl.site, found.ways_in, each))
  })

  var out: List<Text> = [
    "",
    "BEHIND SEVERAL BARRIERS",
    "No one page brings these back. Open the barrier that a page is under, and those before that.",
  ]

  var namesakes = Map<(Int, Int), Int>()
  for barrier in nearest_first { namesakes.increment(heading_of(found, barrier)) }

  for barrier in nearest_first {
    var suffix = ""
    if found.barriers.crossings[barrier]?.after is some(earlier) {
      suffix.add(", after {found.name(earlier)}")
      if namesakes[heading_of(found, earlier)] > 1 {
        suffix.add(" at {found.addresses(earlier)[0]}")
      }
    }

    out.push("")
    out.push("{found.name(barrier)} is barrier {found.depth(barrier)}{suffix}")
    out.extend(barrier_lines(found.addresses(barrier), guarded[barrier], trial))
    for page in groups[barrier] { out.push("     {found.names[page]}") }
  }

  out
}

// Two versions of a page may have the same name and depth, and then only an address tells them
// apart.
fn heading_of(found: Findings, barrier: Size) -> (Int, Int) {
  (found.crawl.site.whole(barrier), found.depth(barrier))
}

fn orphan_lines(found: Findings) -> List<Text> {
  orphans = found.orphans()
  if orphans.is_empty() { return [] }

  heading: List<Text> = [
    "",
    "ORPHANS",
    "No route leads to these, even through blocked pages. They need a link, and not a new rule.",
    "",
  ]

  heading + orphans.map(page => "     {found.names[page]}")
}

fn pages(count: Int) -> Text { count.with_noun("page", "pages") }
