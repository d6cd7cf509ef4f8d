// Runs the real main and the real Python on a simulated machine. The tests that do so are in
// command/, with a file for each subject.
import server/scenarios { CommandResult, run_command, write_file }
import ./rule_files { rule_lines }
import ./websites { Website, files }

pub const command = "site / --rules robots.txt --crawler Ant"
pub const lines_command = "site / --rules robots.txt --crawler Ant --lines"
pub const list_command = "site / --rules robots.txt --crawler Ant --list"

// The files that a run finds on its machine, by their paths.
pub type Setup { files: Map<Text, List<u8>> }

// Each page is its name in the folder site, and its markup. The rules' lines are separated by |.
pub fn Setup.new(pages: [(Str, Str)], rules: Str) -> Setup {
  files = Map.of(pages, ((name, markup)) => ("site/{name}", copy markup.bytes))
  Setup { files }.with_rules(rules)
}

// A blocked archive has the only links to two posts.
pub fn Setup.blog() -> Setup {
  pages = [
    ("index.html", "<a href=archive/>Archive</a>"),
    ("archive/index.html", "<a href=../one.html>1</a> <a href=/two.html>2</a>"),
    ("one.html", ""),
    ("two.html", ""),
  ]

  Setup(pages, "User-agent: Ant|Disallow: /archive/|")
}

pub fn Setup.of_website(website: Website, rules: Str) -> Setup {
  var setup = Setup([("b/d/notes.txt", ""), ("a/a.png", "")], rules)
  for file in files() {
    links = website.references(file).map(reference => "<a href='{reference}'>")
    setup = setup.with_file("site{file}", "<html>{links.join("")}")
  }

  setup
}

pub fn command_for(website: Website, options: Str = "--full 99") -> Text {
  "site {website.starts.map(url => url.text).join(" ")} --rules robots.txt --crawler Ant {options}"
}

pub fn Setup.with_file(take self, path: Str, contents: [u8]) -> Setup {
  @files[path] = copy contents
  self
}

pub fn Setup.with_rules(take self, rules: Str) -> Setup {
  @with_file("robots.txt", rule_lines(rules).join("\n"))
}

// Each run has a new machine.
pub fn Setup.run(self, arguments: Str = command) -> CommandResult {
  var result = CommandResult {}
  scenarios.run(main, autostart: false, () => {
    for path, contents in @files { write_file(path, contents) }
    result = run_command(arguments)
  })

  result
}

// What's printed by a run that has to exit with 0.
pub fn Setup.report(self, arguments: Str = command) -> Text {
  result = @run(arguments)
  expect result.exit_code == 0
  result.stdout
}

pub fn Setup.expect_failure(self, arguments: Str, exit_code: Int, message: Str) {
  result = @run(arguments)
  expect result.exit_code == exit_code and result.stdout == "" and result.stderr.contains(message)
}
