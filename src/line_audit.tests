// A slow model of what --lines adds to a report. For each edit that it thinks of, it makes the
// edited file, asks the real parser about that, and crawls the site again.
import ./robot_parser { RobotParser }
import ./rule_files { RuleFile }
import ./websites { Url, Website, files }

const bare_rule = "Leave a bare Disallow: so that the group still has a rule.\n"

// `website` is under the rules in `file`.
pub data LineModel { website: Website, file: RuleFile }

pub fn LineModel.generated(seed: u64) -> LineModel {
  website = if seed % 2 == 0 { Website.generated(seed) } else { Website.varied(seed) }
  model = LineModel { website, file: RuleFile.generated(seed +% 2) }
  LineModel { ..model, website: model.after([]) }
}

pub fn LineModel.after(self, dropped: [Size]) -> Website {
  addresses = Url.all.map(url => Text(url.text))
  answers = RobotParser.can_fetch(@file.without(dropped), "Ant", addresses)
  blocked = Url.all.filter(url => not answers[Int(url)]).map(url => Text(url.text))
  Website { ..@website, blocked: Set.of(blocked) }
}

data Edit { dropped: List<Size>, back: List<Text>, unblocked: Size }

fn LineModel.try_edit(self, dropped: [Size]) -> Edit {
  now = @website
  then = @after(dropped)
  reached = then.reached()
  expect reached.has_all(now.reached())
  Edit {
    dropped,
    back: now.stranded().filter(file => reached.has(file)),
    unblocked: Set.of(then.allowed()).difference(Set.of(now.allowed())).size,
  }
}

fn Edit.effect(self) -> Text {
  back = @back.size.with_noun("page", "pages")
  "brings back {back} and unblocks {@unblocked.with_noun("page", "pages")}"
}

fn LineModel.ranked(self) -> List<Edit> {
  @file.droppable
    .map(line => @try_edit([line]))
    .sorted_by(each => (-each.back.size, each.unblocked, each.dropped[0]))
}

fn LineModel.full_set(self) -> Edit {
  with_route = @website.opening(files()).reached()
  wanted = @website.stranded().filter(file => with_route.has(file))
  var dropped = Set.of(@file.droppable)
  for each in reverse @ranked() {
    fewer = dropped.difference(Set.of(each.dropped))
    if @try_edit(fewer.keys()).back == wanted { dropped = fewer }
  }

  chosen = @try_edit(dropped.keys().sorted())
  expect chosen.back == wanted
  for line in dropped {
    expect @try_edit(chosen.dropped.filter(other => other != line)).back.size < wanted.size
  }

  chosen
}

// Each edit that the report advises.
pub fn LineModel.advised(self) -> List<List<Size>> {
  (@ranked() + [@full_set()]).filter(each => not each.back.is_empty()).map(each => each.dropped)
}

fn LineModel.text_of(self, line: Size) -> Text { @file.lines[line].trim().replace("\t", " ") }

fn LineModel.single_lines(self) -> Text {
  var section = ""
  for at, each in @ranked().filter(each => not each.back.is_empty()) {
    if at == 0 {
      section = "\nLINES TO DROP, BEST FIRST\nEach count is for dropping that line alone.\n"
    }

    line = each.dropped[0]
    section.add("\n{at + 1}. Line {line + 1} {each.effect()}\n   {@text_of(line)}\n")
    if @file.needs_bare_rule([line]) { section.add("   {bare_rule}") }
    for file in each.back { section.add("     {file}\n") }
  }

  section
}

fn LineModel.set_of_lines(self) -> Text {
  chosen = @full_set()
  if chosen.back.is_empty() { return "" }
  var section = "\nTO BRING BACK EVERY STRANDED PAGE THAT HAS A ROUTE\n"
  section.add("Dropping these lines together {chosen.effect()}.\n")
  if @file.needs_bare_rule(chosen.dropped) { section.add(bare_rule) }
  section.add("\n")
  for line in chosen.dropped { section.add("     line {line + 1}: {@text_of(line)}\n") }
  section
}

// A line has to be dropped if dropping all the others isn't enough.
fn LineModel.blocked_by(self, addresses: [Text]) -> Text {
  @file.droppable
    .filter(line => {
      @after(@file.droppable.filter(other => other != line)).blocked.has_any(Set.of(addresses))
    })
    .map(line => "   Blocked by line {line + 1}: {@text_of(line)}\n")
    .join("")
}

// The report with --lines, given the `plain` one. Both have every list in full.
pub fn LineModel.report(self, plain: Str) -> Text {
  headings = ["\nPAGES TO OPEN", "\nBEHIND SEVERAL", "\nORPHANS"]
  start = headings.filter_map(heading => plain.find_bytes(heading)).min() else plain.size
  var report = "{plain[..start]}{@single_lines()}{@set_of_lines()}"
  for row in plain[start..].lines() {
    report.add("{row}\n")
    if row.strip_prefix("   To open it, allow ") is some(addresses) {
      report.add(@blocked_by(addresses.split_text(" and ").map(address => Text(address))))
    }
  }

  report
}
