// Words the reasons that real crawlers may not do as the report says.
import ./link_map { LinkMap }
import ./quirks { Quirk }
import ./robots_file
import ./standard { Reading }

const example_count = 10

pub fn about_rules(rules: [Text], crawler: Str) -> List<Text> {
  sightings = quirks.find(rules, crawler)
  Quirk.all.flat_map(quirk => {
    indexes = Set.of(sightings.filter(seen => seen.quirk == quirk).map(seen => seen.index))
    warning(quirk.message, indexes.map(index => robots_file.cited(rules, index)))
  })
}

// `answers` are the parser's, for each address.
pub fn about_answers(
  rules: [Text],
  crawler: Str,
  addresses: [Text],
  answers: [Bool],
) -> List<Text> {
  reading = Reading.of(rules, crawler)
  var disputed = List<Text>()
  for number, address in addresses {
    if reading.allows(address) == answers[number] { continue }
    disputed.push("{address} is taken as {if answers[number] { "allowed" } else { "blocked" }}")
  }

  warning(
    "A crawler that follows RFC 9309 would give these addresses the opposite answer.",
    examples(disputed),
  )
}

// Routes that the real site may have, though they couldn't be followed in the copy.
pub fn about_copy(map: LinkMap, is_reached: [Bool], skipped: [Text]) -> List<Text> {
  // Any site may have a home page, so the host that matches the most pages is the likeliest.
  hosts = map.lookalikes
    .map((host, pages) => (host, pages.keys().filter(page => not is_reached[page])))
    .filter(((_, pages)) => not pages.is_empty())
    .sorted_by(((_, pages)) => -pages.size)
    .map(((host, pages)) => "{host}, which has a link that would lead to {map.names[pages[0]]}")

  missing = map.missing.map((address, from) => "{address}, linked from {map.names[from]}")
  warning(
    "Links to these hosts weren't followed. If one is this site, name it with --host.",
    examples(hosts),
  )
    + warning(
      "These addresses aren't in the saved copy, so any routes through them are unknown.",
      examples(missing),
    )
    + warning(
      "These links look rewritten by wget -k, so rules may miss them. Save the site without it.",
      examples(map.addresses().filter(address => looks_converted(address))),
    )
    + warning(
      "These symbolic links are broken, circular, nested too deep or lead outside, and were skipped.",
      examples(skipped),
    )
}

// wget --convert-links turns /?p=2 into its file's name, /index.html%3Fp=2.html.
fn looks_converted(address: Str) -> Bool {
  address.cut('?').0.cut_last('/').1?.cut_text("%3F").1 is some(query) and query.has('=')
}

fn examples(items: [Text]) -> List<Text> {
  if items.size <= example_count { return items }
  items[..example_count] + ["and {(items.size - example_count).with_commas()} more"]
}

// There's no warning if there's nothing to list under it.
fn warning(message: Str, items: [Text]) -> List<Text> {
  if items.is_empty() { return [] }
  heading: List<Text> = ["", "WARNING: {message}"]
  heading + items.map(item => "     {item}")
}
