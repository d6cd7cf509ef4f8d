// Generated websites with folders, index pages, queries and redirects, and a plain model of a
// crawler. The model works on addresses, and shares no code with the program.
import random

// The address `text` gets the file, from `served`. Its file's name implies it if it `is_own`.
pub table Url  | text: Str           | served: Str         | file: Str           | is_own: Bool {
  home         | "/"                 | "/"                 | "/index.html"       | true
  home_file    | "/index.html"       | "/index.html"       | "/index.html"       | true
  a            | "/a.html"           | "/a.html"           | "/a.html"           | true
  a_bare       | "/a"                | "/a"                | "/a.html"           | false
  a_query      | "/a.html?x"         | "/a.html?x"         | "/a.html"           | false
  a_next       | "/a.html?p=2"       | "/a.html?p=2"       | "/a.html?p=2"       | true
  a_next_bare  | "/a?p=2"            | "/a?p=2"            | "/a.html?p=2"       | false
  a_folder     | "/a/"               | "/a/"               | "/a/index.html"     | true
  a_index      | "/a/index.html"     | "/a/index.html"     | "/a/index.html"     | true
  a_doubled    | "/a//"              | "/a/"               | "/a/index.html"     | false
  a_last       | "/a/?p=3"           | "/a/?p=3"           | "/a/index.html?p=3" | true
  a_last_index | "/a/index.html?p=3" | "/a/index.html?p=3" | "/a/index.html?p=3" | true
  a_last_bare  | "/a?p=3"            | "/a/?p=3"           | "/a/index.html?p=3" | false
  b_folder     | "/b/"               | "/b/"               | "/b/index.html"     | true
  b_index      | "/b/index.html"     | "/b/index.html"     | "/b/index.html"     | true
  b_bare       | "/b"                | "/b/"               | "/b/index.html"     | false
  b_query      | "/b/?x"             | "/b/?x"             | "/b/index.html"     | false
  b_bare_query | "/b?x"              | "/b/?x"             | "/b/index.html"     | false
  b_next       | "/b/?p=2"           | "/b/?p=2"           | "/b/index.html?p=2" | true
  b_next_index | "/b/index.html?p=2" | "/b/index.html?p=2" | "/b/index.html?p=2" | true
  b_next_bare  | "/b?p=2"            | "/b/?p=2"           | "/b/index.html?p=2" | false
  b_last       | "/b/?p=3"           | "/b/?p=3"           | "/b/index.html?p=3" | true
  b_last_index | "/b/index.html?p=3" | "/b/index.html?p=3" | "/b/index.html?p=3" | true
  c            | "/b/c.html"         | "/b/c.html"         | "/b/c.html"         | true
  c_doubled    | "/b//c.html"        | "/b/c.html"         | "/b/c.html"         | false
  d_folder     | "/b/d/"             | "/b/d/"             | "/b/d/index.htm"    | true
  d_index      | "/b/d/index.htm"    | "/b/d/index.htm"    | "/b/d/index.htm"    | true
  d_bare       | "/b/d"              | "/b/d/"             | "/b/d/index.htm"    | false
  accent       | "/caf%C3%A9.html"   | "/caf%C3%A9.html"   | "/café.html"        | true
  e            | "/e.html"           | "/e.html"           | "/e.html"           | true
}

pub fn files() -> List<Text> { Set.of(Url.all.map(url => Text(url.file))).keys().sorted() }

// `from` is a file, and `reference` is how that spells the link.
pub data Anchor { from: Text, to: Url, reference: Text }

// `queries` has a file and its link, such as ?p=2, which keeps the path that the file is served at.
pub data Website {
  starts: List<Url>,
  anchors: List<Anchor>,
  queries: List<(Text, Text)> = [],
  blocked: Set<Text>,
}

// Most pages are linked from one of the two before them, so that barriers often come in a row.
pub fn Website.generated(seed: u64) -> Website {
  var rng = random.new(seed), order = files()
  rng.shuffle(edit order)
  var website = Website { starts: [any_url(edit rng, order[0])], anchors: [], blocked: Set() }
  if rng.chance(0.2) {
    website.starts.push(any_url(edit rng, order[rng.below(order.size)]))
  }

  for at in 1..order.size {
    from = order[rng.between(max(at - 2, 0), at - 1)]
    if rng.chance(0.9) { website.add_anchor(edit rng, from, order[at]) }
  }

  for _ in 0..rng.below(12) {
    ends = rng.sample(order, 2)
    website.add_anchor(edit rng, ends[0], ends[1])
  }

  blocked_files = rng.sample(order, rng.below(6))
  for url in Url.all {
    if blocked_files.has(url.file) != rng.chance(0.15) { website.blocked.add(url.text) }
  }

  website
}

// Here some pages' links vary by address, and those pages have more links to them, even their own.
pub fn Website.varied(seed: u64) -> Website {
  var rng = random.new(seed)
  var website = Website.generated(seed +% 1)
  website.anchors.retain(anchor => not anchor.to.file.has('?') or rng.chance(0.2))
  for file in files() {
    is_list = file.starts_with("/b/index.html")
    if not is_list and not file.starts_with("/a.html") { continue }
    if rng.chance(0.8) { website.queries.push((file, "?p=2")) }
    if is_list and rng.chance(0.6) { website.queries.push((file, "?p=3")) }
    if file.has('?') { continue }

    for from in rng.sample(files(), 2) + [file, website.starts[0].file, website.starts[0].file] {
      if rng.chance(0.7) { website.add_anchor(edit rng, from, file) }
    }

    for url in Url.all.filter(url => url.file.starts_with(file)) {
      if rng.chance(0.3) { website.blocked.add(url.text) }
    }
  }

  website
}

fn any_url(edit rng: random.Rng, file: Str) -> Url {
  rng.choice(Url.all.filter(url => url.file == file)) else panic("every file has an address")
}

fn Website.add_anchor(edit self, edit rng: random.Rng, from: Str, file: Str) {
  to = any_url(edit rng, file)
  relative = "./{"../".repeat(from.count("/") - 1)}{to.text.trim_prefix("/")}"
  @anchors.push(Anchor { from, to, reference: if rng.chance(0.5) { relative } else { to.text } })
}

pub fn Website.references(self, file: Str) -> List<Text> {
  @anchors.filter(anchor => anchor.from == file).map(anchor => anchor.reference)
    + @queries.filter(query => query.0 == file).map(query => query.1)
}

fn Website.links_at(self, here: Url) -> List<Url> {
  anchored = @anchors.filter(anchor => anchor.from == here.file).map(anchor => anchor.to)
  anchored + @queries.filter(query => query.0 == here.file).map(query => {
    text = "{here.served.cut('?').0}{query.1}"
    Url.all.first_where(url => url.text == text) else panic("each query's address is in the table")
  })
}

// The parser obeys the first rule that an address begins with. With the longest first, each of
// these decides one address and no other.
pub fn Website.rules(self) -> Text {
  lines = Url.all
    .sorted_by(url => -url.text.size)
    .map(url => "{if @blocked.has(url.text) { "Disallow" } else { "Allow" }}: {url.text}\n")
  "User-agent: *\n{lines.join("")}"
}

pub fn Website.allowing(self, addresses: [Text]) -> Website {
  Website { ..self, blocked: @blocked.difference(Set.of(addresses)) }
}

// The same site, with every address of these files allowed.
pub fn Website.opening(self, opened: [Text]) -> Website {
  @allowing(Url.all.filter(url => opened.has(url.file)).map(url => Text(url.text)))
}

fn Website.may_fetch(self, url: Url) -> Bool {
  not @blocked.has(url.text) and not @blocked.has(url.served)
}

// The addresses that a crawler fetches.
pub fn Website.fetched(self) -> Set<Url> {
  var fetched = Set<Url>(), waiting = copy @starts
  while waiting.pop() is some(url) {
    if fetched.has(url) or not @may_fetch(url) { continue }
    fetched.add(url)
    waiting.extend(@links_at(url))
  }

  fetched
}

pub fn Website.reached(self) -> Set<Text> { Set.of(@fetched().map(url => Text(url.file))) }

// The starts, and the links from one page to another. A page with no route is read at its own
// address.
fn Website.linked(self) -> List<Url> {
  open = Website { ..self, blocked: Set() }
  routed = open.reached()
  unrouted = files()
    .filter(file => not routed.has(file))
    .filter_map(file => Url.all.first_where(url => url.file == file and url.is_own))
  known = Website { ..open, starts: @starts + unrouted }.fetched().keys()
  @starts + known.flat_map(here => @links_at(here).filter(url => url.file != here.file))
}

pub fn Website.allowed(self) -> List<Text> {
  linked = @linked()
  files().filter(file => {
    linked.any(url => url.file == file and @may_fetch(url))
      or Url.all.all(url => url.file != file or not url.is_own or @may_fetch(url))
  })
}

pub fn Website.stranded(self) -> List<Text> {
  reached = @reached()
  @allowed().filter(file => not reached.has(file))
}
