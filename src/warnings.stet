// Words the reasons that real crawlers may not do as the report says.
import ./quirks { Quirk }
import ./standard { Reading }

const example_count = 10

pub fn about_rules(rules: [Text], crawler: Str) -> List<Text> {
  sightings = quirks.find(rules, crawler)
  Quirk.all.flat_map(quirk => {
    indexes = Set.of(sightings.filter(seen => seen.quirk == quirk).map(seen => seen.index))
    warning(
      quirk.message,
      indexes.map(index => "line {index + 1}: {rules[index].replace("\t", " ").trim()}"),
    )
  })
}

// `answers` are the parser's, for each address.
pub fn about_answers(
  rules: [Text],
  crawler: Str,
  addresses: [Text],
  answers: [Bool],
) -> List<Text> {
  reading = Reading.of(rules, crawler)
  var disputed = List<Text>()
  for number, address in addresses {
    if reading.allows(address) == answers[number] { continue }
    disputed.push("{address} is taken as {if answers[number] { "allowed" } else { "blocked" }}")
  }

  warning(
    "A crawler that follows RFC 9309 would give these addresses the opposite answer.",
    examples(disputed),
  )
}

fn examples(items: [Text]) -> List<Text> {
  if items.size <= example_count { return items }
  items[..example_count] + ["and {(items.size - example_count).with_commas()} more"]
}

// There's no warning if there's nothing to list under it.
fn warning(message: Str, items: [Text]) -> List<Text> {
  if items.is_empty() { return [] }
  heading: List<Text> = ["", "WARNING: {message}"]
  heading + items.map(item => "     {item}")
}
