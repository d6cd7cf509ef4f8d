import ./robots_file
import ./standard { Reading }

const rules: List<Text> = ["User-agent: *", "Disallow: /private"]

test "the real parser passes its controls, and answers for each address" {
  expect ask(rules, "Ant", ["/", "/private/a", "/a?private", "//x/private"])
    == [true, false, true, true]
}

test "a rule that the parser can't read is a fault" {
  expect ask(["User-agent: *", "Disallow: //[x"], "Ant", ["/"]) fails :error(_)
}

test "each control's answer is the standard's" {
  control = each(Control.all)
  reading = Reading.of(robots_file.lines(control.rules), control.crawler)
  expect reading.allows(control.address) == control.is_allowed
}

// Knows the answers to the controls, but gets one of them wrong.
type FakeParser { wrong_call: Int, call_count: Size = 0 }

FakeParser is RobotParser {
  fn can_fetch(edit self, _lines: [Text], _crawler: Str, _addresses: [Text]) -> List<Bool> {
    call = @call_count
    @call_count += 1
    control = Control.all.get(call) else return []
    [control.is_allowed != (call == @wrong_call)]
  }

  fn find_blockers(edit self, _lines: [Text], _crawler: Str, _addresses: [Text]) -> Blockers {
    panic("only `ask` is tried on this parser")
  }
}

test "one wrong answer to a control stops the parser from seeing the real rules" {
  control = each(Control.all)
  with RobotParser = FakeParser { wrong_call: Int(control) } {
    expect ask(rules, "Ant", ["/"]) fails :failed_control(name) and name == control.name
    expect RobotParser.can_fetch.calls.all(call => call.args.lines != rules)
  }
}

test "a missing answer is a fault" with RobotParser = FakeParser { wrong_call: -1 } {
  expect ask(rules, "Ant", ["/"]) fails :wrong_count
}

test "blockers that don't fit the answers are a fault" {
  expect explain(
    rules,
    "Ant",
    ["/", "/private"],
    each([true, true], [false, false]),
  ) fails :wrong_blockers
}
