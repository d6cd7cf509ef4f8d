test "lines end at CR, LF or both, and a byte-order mark is dropped" {
  expect lines("\u{feff}a\r\nb\rc\n\nd\u{c}e") == ["a", "b", "c", "", "d\u{c}e"]
}

test "a group runs from its first agent to its last rule, whatever is between" {
  file = lines(
    "Allow: /a\nuser-agent: A\nCrawl-delay: 1\n\nUSER-AGENT : B # b\n\nDisallow: /b\nUser-agent: C"
  )
  expect groups(file).map(group => (group.agents + group.rules).map(line => line.value).join(" "))
    == ["/a", "A B /b", "C"]
}

test "an agent names a crawler by its whole name" {
  expect names(each("ant", "ANT", "Ant/2.1", "Ant*"), "Ant")
  expect not names(each("An", "Ant-News", "Ant2", "*", ""), "Ant")
}
