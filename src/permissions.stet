// Says which addresses a crawler may fetch, once the parser has passed its controls.
import ./blockers { Blockers }
import ./robot_parser { RobotParser }

pub type ParserFault = failed_control(Text) | wrong_count | wrong_blockers | error(Text)

ParserFault is Shown {
  fn text(self) -> Text {
    match self {
      :failed_control(name) => "it gave the wrong answer for the control {name}"
      :wrong_count => "it didn't give one answer for each address"
      :wrong_blockers => "the lines that it found in the way don't fit its answers"
      :error(message) => message
    }
  }
}

const folder_rules = "User-agent: *\nDisallow: /old/ # since May"
const exception_rules = "User-agent: *\nAllow: /old/best\nDisallow: /old/"
const named_rules = "User-agent: *\nDisallow: /a\n\nUser-agent: Ant\nUser-agent: Bee\nDisallow: /b"

// RFC 9309 settles each of these, so every correct parser agrees on them.
table Control      | rules: Str                        | crawler: Str | address: Str     | is_allowed: Bool {
  no_rules         | ""                                | "Ant"        | "/a"             | true
  empty_rule       | "User-agent: *\nDisallow:"        | "Ant"        | "/a"             | true
  whole_site       | "User-agent: *\nDisallow: /"      | "Ant"        | "/"              | false
  inside_folder    | folder_rules                      | "Ant"        | "/old/a.html"    | false
  beside_folder    | folder_rules                      | "Ant"        | "/older.html"    | true
  deeper_folder    | folder_rules                      | "Ant"        | "/a/old/"        | true
  case_of_path     | folder_rules                      | "Ant"        | "/OLD/"          | true
  exception        | exception_rules                   | "Ant"        | "/old/best.html" | true
  beside_exception | exception_rules                   | "Ant"        | "/old/rest.html" | false
  own_group        | named_rules                       | "bee"        | "/b"             | false
  only_own_group   | named_rules                       | "Ant"        | "/a"             | true
  default_group    | named_rules                       | "Moth"       | "/a"             | false
  other_group      | named_rules                       | "Moth"       | "/b"             | true
  query            | "User-agent: *\nDisallow: /a?b=1" | "Ant"        | "/a?b=1&c=2"     | false
  without_query    | "User-agent: *\nDisallow: /a?b=1" | "Ant"        | "/a"             | true
  accent           | "User-agent: *\nDisallow: /café"  | "Ant"        | "/caf%C3%A9"     | false
}

// Returns whether the crawler may fetch each address.
pub fn ask(lines: [Text], crawler: Str, addresses: [Text]) -> List<Bool> {
  // **The real rules are only tried after every control has been passed.**
  claim before ask_about_site(_, _, _) {
    every control in Control.all { passes(control) returned true }
  }

  claim never uses RobotParser except [passes, ask_about_site]
  claim if succeeds { result.size == addresses.size }

  // The answers are the parser's, unchanged, for these rules, this crawler and these addresses.
  claim if succeeds {
    last RobotParser.can_fetch(given_lines, given_crawler, given_addresses) returned answers
      and given_lines == lines
      and given_crawler == crawler
      and given_addresses == addresses
      and answers == result
  }

  for control in Control.all {
    if not passes(control) { fail ParserFault.failed_control(control.name) }
  }

  ask_about_site(lines, crawler, addresses)
}

fn passes(control: Control) -> Bool {
  // The parser is only asked this control's own question, with its own rules.
  claim before RobotParser.can_fetch(lines, crawler, addresses) {
    lines.size == control.rules.lines().size
      and (every at, line in control.rules.lines() { lines[at] == line })
      and crawler == control.crawler
      and addresses.size == 1
      and addresses[0] == control.address
  }

  claim if succeeds {
    last RobotParser.can_fetch returned answers and result == (answers == [control.is_allowed])
  }

  rules = control.rules.lines().map(line => Text(line))
  answers = RobotParser.can_fetch(rules, control.crawler, [control.address]) catch e {
    fail ParserFault.error(e.message)
  }

  answers == [control.is_allowed]
}

fn ask_about_site(lines: [Text], crawler: Str, addresses: [Text]) -> List<Bool> {
  answers = RobotParser.can_fetch(lines, crawler, addresses) catch e {
    fail ParserFault.error(e.message)
  }

  if answers.size != addresses.size { fail ParserFault.wrong_count }
  answers
}

// Finds the lines behind the `answers` that `ask` gave. That takes the parser's inner parts, which
// another Python may change, so the two have to agree.
pub fn explain(lines: [Text], crawler: Str, addresses: [Text], answers: [Bool]) -> Blockers {
  claim if succeeds { result.allowed([]) == answers }

  // The blockers are the parser's, unchanged, for these rules, this crawler and these addresses.
  claim if succeeds {
    last RobotParser.find_blockers(given_lines, given_crawler, given_addresses) returned found
      and given_lines == lines
      and given_crawler == crawler
      and given_addresses == addresses
      and found == result
  }

  blockers = RobotParser.find_blockers(lines, crawler, addresses) catch e {
    fail ParserFault.error(e.message)
  }

  if blockers.answers_without([]) != answers { fail ParserFault.wrong_blockers }
  blockers
}
