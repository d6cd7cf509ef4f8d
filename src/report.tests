import ./audit { audit }
import ./line_audit { LineModel }
import ./link_map { LinkMap }
import ./permissions
import ./saved_pages { map_of, outlined, saved_page }
import ./websites { Website, files }

// The start is /home. Addresses are blocked by how they begin, or `exactly`.
fn report_on_outline(
  outline: [Text],
  blocked: [Text],
  full_count: Size = 10,
  exactly: [Text] = [],
) -> Text {
  map = map_of(outlined(outline), ["/home"])
  answers = map.addresses().map(address => {
    not exactly.has(address) and not blocked.any(prefix => address.starts_with(prefix))
  })

  found = Findings.of(map, answers)
  text([summary(found, "Ant")] + lines(found, full_count))
}

test "a site with nothing stranded has only a summary" {
  expect report_on_outline(["home a", "a"], ["/a"])
    == "2 pages for Ant: 1 reachable, 0 stranded, 1 blocked\n"
}

test "every stranded page is under a suggestion, behind several barriers or an orphan" {
  outline: List<Text> = ["home x1 x2", "x1 a b x3", "x2 b", "x3 c", "a", "b", "c", "d"]
  expect report_on_outline(outline, ["/x"]) == """
    8 pages for Ant: 1 reachable, 4 stranded, 3 blocked

    PAGES TO OPEN, BEST FIRST
    Each count is for opening that page alone. A rule that opens others too may bring back more.

    1. /x1 brings back 2 pages
       To open it, allow /x1
       Every route to 2 stranded pages crosses it.
         /a
         /b (has another way in)

    2. /x2 brings back 1 page
       To open it, allow /x2
       It isn't the only way in to any stranded page.
         /b (has another way in)

    BEHIND SEVERAL BARRIERS
    No one page brings these back. Open the barrier that a page is under, and those before that.

    /x1 is barrier 1
       To open it, allow /x1
       Every route to 2 stranded pages crosses it.

    /x3 is barrier 2, after /x1
       To open it, allow /x3
       Every route to 1 stranded page crosses it.
         /c

    ORPHANS
    No route leads to these, even through blocked pages. They need a link, and not a new rule.

         /d

    """
}

test "later suggestions don't repeat pages, but still name new ones" {
  outline: List<Text> = ["home x1 x2", "x1 a b c", "x2 a b d", "a", "b", "c", "d"]
  expect report_on_outline(outline, ["/x"], full_count: 1)
    .ends_with("crosses it.\n     /d\n     2 pages listed above\n")
}

test "the address to allow is one that the crawler comes across" {
  outline: List<Text> = ["home x?long x?b", "orphan x", "x a", "a x"]
  expect report_on_outline(outline, ["/x"]).contains("To open it, allow /x?b\n")
}

test "a page with a blocked link, and an allowed link from a blocked page, has both suggested" {
  report = report_on_outline(["home x a?x", "x a", "a"], ["/x", "/a?"])
  expect report.contains("1. /x brings back 1 page\n   To open it, allow /x\n")
  expect report.contains("2. /a brings back 1 page\n   To open it, allow /a?x\n")
}

test "both ends of a blocked redirect have to be allowed" {
  expect report_on_outline(["home x", "x/index.html /a", "a"], ["/x"])
    .contains("allow /x and /x/\n")
}

test "a file's name can't forge a line" {
  expect report_on_outline(["home", "a\nb\u{1b}"], []).ends_with("     /a\u{fffd}b\u{fffd}\n")
}

fn map_of_website(website: Website) -> LinkMap {
  pages = files().map(name => saved_page(name, website.references(name)))
  map_of(pages, website.starts.map(url => Text(url.text))) catch _ { panic("each start is saved") }
}

fn report_on_website(website: Website) -> Text {
  map = map_of_website(website)
  found = Findings.of(map, map.addresses().map(address => not website.blocked.has(address)))
  text([summary(found, "Ant")] + lines(found, 99))
}

test "all that a report says is true of a site with folders and redirects" (seed: u64) {
  audit(Website.generated(seed), report_on_website)
}

test "the generated sites often have the hard cases, and those reports are true" {
  set_time_limit(120s)
  websites = List.filled_by(300, seed => Website.generated(u64(seed)))
  for website in websites { audit(website, report_on_website) }

  reports = websites.map(report_on_website)
  for words in ["2. /", "another way in", " and /", "is barrier 2", "is barrier 3", "ORPHANS"] {
    expect reports.count(report => report.contains(words)) >= 20
  }
}

test "all that a report says is true of a site whose links vary by address" (seed: u64) {
  audit(Website.varied(seed), report_on_website)
}

// Whether two of the headings that have these words are for one page.
fn repeats_a_page(report: Str, words: Str) -> Bool {
  names = report.lines().filter_map(line => {
    (before, some(_)) = line.cut_text(words) else return none
    before.words().last()
  })

  Set.of(names).size < names.size
}

test "those sites often have a page that's listed twice, and their reports are true" {
  set_time_limit(120s)
  websites = List.filled_by(1000, seed => Website.varied(u64(seed)))
  for website in websites { audit(website, report_on_website) }

  reports = websites.map(report_on_website)
  expect reports.count(report => repeats_a_page(report, " brings back ")) >= 10
  expect reports.any(report => repeats_a_page(report, " is barrier "))
}

test "a barrier that comes after one of a page's two versions says which" {
  outline: List<Text> = [
    "home a a.html", "a.html ?p=2 ?p=3", "a.html?p=2 x1", "a.html?p=3 x2", "x1 b", "x2 c", "b", "c",
  ]

  blocked: List<Text> = ["/x", "/a?p=3", "/a.html?p=2"]
  report = report_on_outline(outline, blocked, exactly: ["/a", "/a.html"])
  expect report.contains("/x1 is barrier 2, after /a.html at /a\n")
  expect report.contains("/x2 is barrier 2, after /a.html at /a.html\n")
}

test "generated rules often have the hard cases for --lines, and those reports are the model's" {
  set_time_limit(120s)
  reports = List.filled_by(500, seed => {
    model = LineModel.generated(u64(seed))
    rules = model.file.lines
    map = map_of_website(model.website)
    answers = permissions.ask(rules, "Ant", map.addresses())
    found = Findings.of(map, answers)
    trial = Trial.new(rules, map, permissions.explain(rules, "Ant", map.addresses(), answers))
    report = text(lines(found, 99, trial))
    expect report == model.report(text(lines(found, 99)))
    report
  })

  for words in ["2. Line", "unblocks 0 pages", "Leave a bare", "is barrier 2"] {
    expect reports.count(report => report.contains(words)) >= 10
  }

  sets = reports.filter_map(report => report.cut_text("HAS A ROUTE").1)
  expect sets.count(set => set.count("\n     line ") >= 2) >= 10
}
