// Generated websites with folders, index pages, queries and redirects, and a plain model of a
// crawler. The model works on addresses, and shares no code with the program.
import random

// The address `text` gets the file, from `served`. Its file's name implies it if it `is_own`.
pub table Url  | text: Str           | served: Str         | file: Str           | is_own: Bool {
  home         | "/"                 | "/"                 | "/index.html"       | true
  home_file    | "/index.html"       | "/index.html"       | "/index.html"       | true
  a            | "/a.html"           | "/a.html"           | "/a.html"           | true
  a_bare       | "/a"                | "/a"                | "/a.html"           | false
  a_query      | "/a.html?x"         | "/a.html?x"         | "/a.html"           | false
  a_folder     | "/a/"               | "/a/"               | "/a/index.html"     | true
  a_index      | "/a/index.html"     | "/a/index.html"     | "/a/index.html"     | true
  a_doubled    | "/a//"              | "/a/"               | "/a/index.html"     | false
  b_folder     | "/b/"               | "/b/"               | "/b/index.html"     | true
  b_index      | "/b/index.html"     | "/b/index.html"     | "/b/index.html"     | true
  b_bare       | "/b"                | "/b/"               | "/b/index.html"     | false
  b_query      | "/b/?x"             | "/b/?x"             | "/b/index.html"     | false
  b_bare_query | "/b?x"              | "/b/?x"             | "/b/index.html"     | false
  b_next       | "/b/?p=2"           | "/b/?p=2"           | "/b/index.html?p=2" | true
  b_next_index | "/b/index.html?p=2" | "/b/index.html?p=2" | "/b/index.html?p=2" | true
  b_next_bare  | "/b?p=2"            | "/b/?p=2"           | "/b/index.html?p=2" | false
  c            | "/b/c.html"         | "/b/c.html"         | "/b/c.html"         | true
  c_doubled    | "/b//c.html"        | "/b/c.html"         | "/b/c.html"         | false
  d_folder     | "/b/d/"             | "/b/d/"             | "/b/d/index.htm"    | true
  d_index      | "/b/d/index.htm"    | "/b/d/index.htm"    | "/b/d/index.htm"    | true
  d_bare       | "/b/d"              | "/b/d/"             | "/b/d/index.htm"    | false
  accent       | "/caf%C3%A9.html"   | "/caf%C3%A9.html"   | "/café.html"        | true
  e            | "/e.html"           | "/e.html"           | "/e.html"           | true
}

pub fn files() -> List<Text> { Set.of(Url.all.map(url => Text(url.file))).keys().sorted() }

// `from` is a file, and `reference` is how that spells the link.
pub data Anchor { from: Text, to: Url, reference: Text }
pub data Website { starts: List<Url>, anchors: List<Anchor>, blocked: Set<Text> }

// Most pages are linked from one of the two before them, so that barriers often come in a row.
pub fn Website.generated(seed: u64) -> Website {
  var rng = random.new(seed), order = files()
  rng.shuffle(edit order)
  var website = Website { starts: [any_url(edit rng, order[0])], anchors: [], blocked: Set() }
  if rng.chance(0.2) {
    website.starts.push(any_url(edit rng, order[rng.below(order.size)]))
  }

  for at in 1..order.size {
    from = order[rng.between(max(at - 2, 0), at - 1)]
    if rng.chance(0.9) { website.add_anchor(edit rng, from, order[at]) }
  }

  for _ in 0..rng.below(12) {
    ends = rng.sample(order, 2)
    website.add_anchor(edit rng, ends[0], ends[1])
  }

  blocked_files = rng.sample(order, rng.below(6))
  for url in Url.all {
    if blocked_files.has(url.file) != rng.chance(0.15) { website.blocked.add(url.text) }
  }

  website
}

fn any_url(edit rng: random.Rng, file: Str) -> Url {
  rng.choice(Url.all.filter(url => url.file == file)) else panic("every file has an address")
}

fn Website.add_anchor(edit self, edit rng: random.Rng, from: Str, file: Str) {
  to = any_url(edit rng, file)
  relative = "./{"../".repeat(from.count("/") - 1)}{to.text.trim_prefix("/")}"
  @anchors.push(Anchor { from, to, reference: if rng.chance(0.5) { relative } else { to.text } })
}

pub fn Website.references(self, file: Str) -> List<Text> {
  @anchors.filter(anchor => anchor.from == file).map(anchor => anchor.reference)
}

// The parser obeys the first rule that an address begins with. With the longest first, each of
// these decides one address and no other.
pub fn Website.rules(self) -> Text {
  lines = Url.all
    .sorted_by(url => -url.text.size)
    .map(url => "{if @blocked.has(url.text) { "Disallow" } else { "Allow" }}: {url.text}\n")
  "User-agent: *\n{lines.join("")}"
}

pub fn Website.allowing(self, addresses: [Text]) -> Website {
  Website { ..self, blocked: @blocked.difference(Set.of(addresses)) }
}

// The same site, with every address of these files allowed.
pub fn Website.opening(self, opened: [Text]) -> Website {
  @allowing(Url.all.filter(url => opened.has(url.file)).map(url => Text(url.text)))
}

fn Website.may_fetch(self, url: Url) -> Bool {
  not @blocked.has(url.text) and not @blocked.has(url.served)
}

pub fn Website.reached(self) -> Set<Text> {
  var reached = Set<Text>(), waiting = copy @starts
  while waiting.pop() is some(url) {
    if reached.has(url.file) or not @may_fetch(url) { continue }
    reached.add(url.file)
    waiting.extend(@anchors.filter(anchor => anchor.from == url.file).map(anchor => anchor.to))
  }

  reached
}

pub fn Website.is_allowed(self, file: Str) -> Bool {
  linked = @starts + @anchors.map(anchor => anchor.to)
  linked.any(url => url.file == file and @may_fetch(url))
    or Url.all.all(url => url.file != file or not url.is_own or @may_fetch(url))
}

pub fn Website.stranded(self) -> List<Text> {
  reached = @reached()
  files().filter(file => @is_allowed(file) and not reached.has(file))
}
