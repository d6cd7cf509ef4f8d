// Words the reasons that real crawlers may not do as the report says.
import ./quirks { Quirk }

pub fn about_rules(rules: [Text], crawler: Str) -> List<Text> {
  sightings = quirks.find(rules, crawler)
  Quirk.all.flat_map(quirk => {
    indexes = Set.of(sightings.filter(seen => seen.quirk == quirk).map(seen => seen.index))
    warning(
      quirk.message,
      indexes.map(index => "line {index + 1}: {rules[index].replace("\t", " ").trim()}"),
    )
  })
}

// There's no warning if there's nothing to list under it.
fn warning(message: Str, items: [Text]) -> List<Text> {
  if items.is_empty() { return [] }
  heading: List<Text> = ["", "WARNING: {message}"]
  heading + items.map(item => "     {item}")
}
