// stranded SITE START... --rules FILE --crawler NAME
//
// Finds the pages of a saved website that a crawler may read but can't reach.
import cli
import io
import system
import ./addresses
import ./findings { Findings }
import ./link_map { LinkMap, UnknownStart }
import ./permissions { ParserFault }
import ./report
import ./robot_parser { RobotParser }
import ./robots_file
import ./saved_copy { GzippedPage, SavedCopy, UnreadablePage }
import ./trial { Trial }
import ./warnings

// Nothing gets an answer from the parser without the controls.
claim never uses RobotParser except [permissions.ask, permissions.explain]
claim before permissions.explain(_, _, _, _) { permissions.ask returned _ }

// The parser would cut a whole User-Agent header at its first slash, and look for "Mozilla".
type Crawler = Text
  where not it.is_blank() and it == it.trim() and not it.has('/'),
    "has to be a name as the rules would spell it, such as Googlebot"

type Host = Text where not it.is_blank() and not it.has('/'), "has to be a name such as example.com"
type Starts = List<Text> where it.size > 0

// Each N that --full is given, of which the last counts. Options are read so that a
// second --crawler or --rules is refused, and then only one that's a list can take a value more
// than once.
type FullCounts = List<Size>

const default_full_count = 10

// Finds pages that a crawler may read but can't reach, and the blocked pages in the way.
data Options {
  site: cli.File,     // the folder that holds the saved copy
  starts: Starts,     // where the crawl begins, such as / or https://example.com/
  rules: cli.File,    // the robots.txt to try
  crawler: Crawler,   // the crawler's name, such as Googlebot
  hosts: List<Host>,  // follow links that name this host, as well as a start's
  full: FullCounts,   // how many suggestions list pages that are already listed (10 by default)
  lines: Bool,        // also say which Disallow lines to drop, and which block each page to open
  list: Bool,         // print only the stranded pages, and exit with 4 if any isn't an orphan
}

Options is cli.Cli {
  site as "SITE",
  starts as "START",
  rules as "--rules FILE",
  crawler as "--crawler NAME",
  hosts as "--host NAME",
  full as "--full N",
  lines as "--lines",
  list as "--list"
}

fn Options.full_count(self) -> Size { @full.last() else default_full_count }

// A list has nothing but pages, so its warnings are kept apart.
type Output = report(Text) | list(found: Findings, cautions: List<Text>)

fn run(options: Options) -> Output {
  // **The findings rest on the parser's answers,** for the lines of the rules file, the crawler
  // that was named and the addresses of this map.
  claim before Findings.of(map, answers) {
    last RobotParser.can_fetch(lines, crawler, paths) returned given
      and given == answers
      and crawler == options.crawler
      and paths == map.addresses()
      and any io.read(path, _) returned contents {
        path == options.rules.path() and lines == robots_file.lines(contents)
      }
  }

  // The advice about lines rests on the same rules, crawler, map and answers.
  claim before Trial.new(lines, map, blockers) {
    last permissions.explain(explained, crawler, paths, answers) returned given
      and given == blockers
      and explained == lines
      and crawler == options.crawler
      and paths == map.addresses()
      and last permissions.ask(lines, crawler, paths) returned answers
  }

  // A list is made just when it's asked for, from the findings that a report would have.
  claim if succeeds {
    match result {
      :report(_) => not options.list
      :list(found, _) =>
        options.list and last Findings.of returned given and identical(given, found)
    }
  }

  rules = robots_file.lines(io.read(options.rules.path()))
  saved = SavedCopy.load(options.site.path())
  map = LinkMap.of(saved, options.starts, options.hosts.map(host => addresses.host_name(host)))
  asked = map.addresses()
  answers = permissions.ask(rules, options.crawler, asked)
  found = Findings.of(map, answers)
  summary = report.summary(found, options.crawler)
  cautions = warnings.about_rules(rules, options.crawler)
    + warnings.about_answers(rules, options.crawler, asked, answers)
    + warnings.about_copy(map, found.crawl.is_reached, saved.skipped)
  if options.list { return :list(found, cautions) }

  var trial: Trial? = none
  if options.lines {
    blockers = permissions.explain(rules, options.crawler, asked, answers)
    trial = Trial.new(rules, map, blockers)
  }

  :report(report.text([summary] + cautions + report.lines(found, options.full_count(), trial)))
}

fn print_report(text: Str) -> u8 {
  io.with_stdout(add => add(text)) catch e { return stop(3, "the report is incomplete: {e}") }
  0
}

fn print_list(found: Findings, cautions: [Text]) -> u8 {
  // **Unless the list is lost, it's all that's printed, and 4 means that a page has a route.**
  claim (result == 3) == io.write_stdout failed _
  claim if result != 3 {
    io.printed() == report.text(found.stranded_names()).bytes
      and result
        == if any page in found.stranded { not found.crawl.site.is_orphan(page) } { 4 } else { 0 }
  }

  if not cautions.is_empty() { io.print_error(report.text(cautions).trim_chars("\n")) }

  // Unlike with_stdout, this fails if the reader closes the pipe, and doesn't exit with 141.
  io.write_stdout(report.text(found.stranded_names())) catch e {
    return stop(3, "the list is incomplete: {e}")
  }

  if found.has_only_orphans() { 0 } else { 4 }
}

fn stop(exit_code: u8, message: Str) -> u8 {
  io.report(exit_code, "stranded: {system.unquoted_line(message)}")
}

fn main() -> u8 {
  // A list that's made is printed, its exit code is the program's, and nothing else gives 4.
  claim after run(_) returned :list(_, _) { print_list called }
  claim before print_list(listed, _) {
    last run returned :list(found, _) and identical(listed, found)
  }

  claim every print_list(_, _) returned code { result == code }
  claim result != 4 or print_list called

  // A second --crawler or --rules would replace the first.
  options = cli.read<Options>("stranded", reject_repeats: true) catch e { return cli.report(e) }
  if options.list and options.lines { return stop(2, "--list and --lines can't be used together") }

  output = run(options) catch e {
    return match e {
      io.Error(failure) => stop(2, "{failure}")
      UnknownStart(unknown) => stop(2, "the start {unknown.start} isn't a page of the saved copy")
      GzippedPage(page) => stop(2, "{page.name} holds gzip data, so unpack it and run again")
      UnreadablePage(page) => stop(1, "html.parser failed on {page.name}: {page.message}")
      ParserFault(fault) => stop(1, "urllib.robotparser failed: {fault}")
    }
  }

  match output {
    :report(text) => print_report(text)
    :list(found, cautions) => print_list(found, cautions)
  }
}
