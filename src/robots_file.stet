// Reads the text of a robots.txt.

// Splits the file as real crawlers do. Python would also end a line at a form feed and the like,
// and would let a byte-order mark spoil the first.
pub fn lines(contents: [u8]) -> List<Text> {
  text = contents.utf8_lossy().trim_prefix("\u{feff}").replace("\r\n", "\n").replace("\r", "\n")
  text.split('\n').map(line => Text(line))
}

expect lines("\u{feff}a\r\nb\rc\n\nd\u{c}e") == ["a", "b", "c", "", "d\u{c}e"]
