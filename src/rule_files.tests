// Rules for tests, some generated with several groups and odd lines, and a model of a webmaster who
// drops some.
import random

// Tests write rules on one line, with | for each line break.
pub fn rule_lines(rules: Str) -> List<Text> { rules.split('|').map(line => Text(line)) }

const paths: List<Text> = [
  "/", "/a", "/a.html", "/a.html?", "/a.html?p=", "/a?p=2", "/a/", "/a//", "/b", "/b/", "/b/?",
  "/b?", "/b/?p=", "/b/?p=3", "/b/index.html", "/b/index.html?p=", "/b/c", "/b/d", "/b/d/",
  "/b%2Fd/", "/café", "/caf%C3%A9.html", "/e", "/index", "/*.html$", "*", "?", "/none",
]

// The parser obeys the group in `lines` for Ant. `rules` has the positions of its Allow and
// Disallow lines, and `droppable` has those of its Disallow lines that have a path.
pub data RuleFile { lines: List<Text>, rules: List<Size> = [], droppable: List<Size> = [] }

// The other groups block everything, so it shows if Ant falls under one of them.
pub fn RuleFile.generated(seed: u64) -> RuleFile {
  var rng = random.new(seed)
  before = pick(edit rng, [
    "# Rules",
    "Disallow: /",
    "User-agent: Bee|Disallow: /",
    "User-agent: Ant|",
    "User-agent: Bee|Disallow: /||Disallow: /a",
  ])

  is_named = rng.chance(0.5)
  agents = if is_named {
    pick(edit rng, ["User-agent: Ant", "User-agent: *|Disallow: /|User-agent: Moth|user-agent: an"])
  } else {
    pick(edit rng, ["User-agent: *", "User-agent: Moth|User-agent: *"])
  }

  var file = RuleFile { lines: rule_lines("{before}|{agents}") }
  for _ in 0..rng.between(1, 7) { file.add_rule(edit rng) }
  if rng.chance(0.5) { file.lines.push("") }
  file.lines.extend(
    rule_lines(
      "User-agent: {pick(edit rng, ["*", "Bee", if is_named { "Ant" } else { "*" }])}|Disallow: /"
    )
  )
  file
}

fn RuleFile.add_rule(edit self, edit rng: random.Rng) {
  if rng.chance(0.2) {
    @lines.push(pick(edit rng, ["Crawl-delay: 1", "# Disallow: /", " ", "Disallow", "Disalow: /b"]))
  }

  path = rng.choice(paths) else panic("there are paths")
  @rules.push(@lines.size)
  if rng.chance(0.05) {
    @lines.push(pick(edit rng, ["Disallow:", "Disallow: # nothing", "Allow:"]))
  } else if rng.chance(0.2) {
    @lines.push("Allow: {path}")
  } else {
    @droppable.push(@lines.size)
    @lines.push(pick(edit rng, ["Disallow: {path}", " DISALLOW :\t{path} # why: not"]))
  }
}

fn pick(edit rng: random.Rng, choices: [Text]) -> Text {
  rng.choice(choices) else panic("there are choices")
}

pub fn RuleFile.needs_bare_rule(self, dropped: [Size]) -> Bool {
  @rules.all(rule => dropped.has(rule))
}

// The file once these lines are deleted, with a bare Disallow: if its group has no rule left.
pub fn RuleFile.without(self, dropped: [Size]) -> List<Text> {
  var edited = List<Text>()
  for at, line in @lines {
    if not dropped.has(at) { edited.push(line) }
    if at == @rules[0] and @needs_bare_rule(dropped) { edited.push("Disallow:") }
  }

  edited
}
