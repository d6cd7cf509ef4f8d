import html
import random

fn found_in(page: [u8]) -> Found { HtmlLinks.find(page, is_xhtml: false) }
fn links_in(page: [u8]) -> Text { found_in(page).references.join(" ") }

test "each kind of link is found, once" {
  expect links_in(`<A HREF=a>x</A><area href='b'><iframe src="c"></iframe><frame src=d><a href=a>`)
    == "a b c d"
  expect links_in(`<link rel="Next" href=a><link rel=stylesheet href=b><link rel=canonical href=c>`)
    == "a c"
  expect links_in(`<a rel=nofollow href=a><a name=top><img src=b><form action=c>`) == "a"
}

test "a refresh is a link" {
  content = each("0; url=a.html", "5,URL = 'a.html' ", "0.5 a.html")
  expect links_in("<meta http-equiv=Refresh content=\"{content}\">") == "a.html"
  expect links_in("<meta http-equiv=refresh content=30>") == ""
}

test "text that only looks like a link isn't one" {
  tag = each("script", "style", "textarea", "title")
  expect links_in("<{tag}><a href=a></{tag}><!-- <a href=b> --><a href=c>") == "c"
}

test "odd markup doesn't hide the links after it" {
  markup = each("<!-->", "<!--->", "<!-- x --!>", "<![odd]>", "<![ if x]>", "<p <b>", "a < b")
  expect links_in("{markup}<a href=a><!-- -->") == "a"
}

test "the first base and the first of a repeated attribute count" {
  expect found_in("<base target=x><base href=/a/><base href=/b/><a href=c href=d>")
    == Found { base: "/a/", references: ["c"], reencoded: [] }
}

test "character references are read as browsers read them" {
  expect links_in(`<a href="?a=1&amp;b=2&region=3&copy=4&#x41;">`) == "?a=1&b=2&region=3&copy=4A"
}

test "a page is read in its own encoding" {
  expect links_in("<a href=café>") == "café"
  expect links_in(concat(["<a href=caf", [0xe9], ">"])) == "café"
  expect links_in(concat(["<meta charset=koi8-r><a href=", [0xc4, 0xc1], ">"])) == "да"
  expect links_in(concat([[0xff, 0xfe], "<a href=a>".bytes.flat_map(byte => [byte, 0])])) == "a"

  wrong = each("nonsense", "utf-16", "hex", "idna")
  expect links_in(concat(["<meta charset={wrong}><a href=caf", [0xe9], ">"])) == "café"
}

// The ways that a page can say what it's in. Each has @ for the encoding's name.
const declarations: List<Text> = [
  "<meta charset=@>",
  "<META http-equiv=Content-Type content='text/html; charset=@'>",
  "<?xml version='1.0' encoding='@'?>",
  "<!-- <meta charset=utf-8> --><meta charset='@'>",
  "<svg><![CDATA[<meta charset=utf-8>]]></svg><meta charset=@>",
]

// Its bytes may be any that print, and their number is odd if the text was cut short.
fn japanese_text(edit rng: random.Rng) -> Text {
  escape = rng.choice(["$B", "$@", "(I"]) else panic("there are three")
  bytes = List.filled_by(rng.below(9), _ => rng.choice(`<<<>!-"'/&#aL?0`.char_list()) else '<')
  "\u{1b}{escape}{bytes.map(byte => "{byte}").join("")}\u{1b}({if rng.chance(0.5) { "B" } else { "J" }}"
}

test "no text in ISO-2022-JP adds a link or hides one" (seed: u64) {
  var rng = random.new(seed)
  for declaration in declarations {
    start = declaration.replace("@", if rng.chance(0.5) { "ISO-2022-JP" } else { "csiso2022jp" })
    links = List.filled_by(3, at => {
      "{japanese_text(edit rng)}<a title='{japanese_text(edit rng)}' href={at}>"
    })

    page = "{start}{links.join("")}<a href='\u{1b}$B<L??\u{1b}(I1\u{1b}(B'>"
    expect (page, links_in(page)) == (page, "0 1 2 写真ｱ")
  }
}

test "a page that's valid UTF-8 is read as that, unless it says and shows that it's ISO-2022-JP" {
  expect links_in("<meta charset={each("iso-2022-jp", "latin1", "utf-7")}><a href=é+b>") == "é+b"
  expect links_in("<meta charset=utf-7><a href=a+b>") == "a+b"
  expect links_in("<p>\u{1b}$B <a href=a>") == "a"
}

test "an encoding that's named in a code sample isn't the page's" {
  sample = each("<svg><![CDATA[><meta charset=koi8-r>]]>", "<plaintext><meta charset=koi8-r>")
  expect links_in(concat(["<a href=caf", [0xe9], ">{sample}"])) == "café"
}

test "any bytes can be parsed" (before: List<u8>, after: List<u8>) {
  _ = found_in(concat([before, "<a href=\"", after]))
}

test "a script ends where it does in a browser" {
  expect links_in("<script>go()</script type=text/javascript><a href=a>") == "a"
  expect links_in("<script><!-- w('<script></script><textarea>') --></script><a href=a>") == "a"
}

test "a character's name is read as in a browser, with or without its semicolon" {
  expect links_in("<a href=caf&eacute.html><a href=?a&section;b>") == "café.html ?a&section;b"
}

// What the HTML standard's tokenizer finds.
fn browser_links(page: Str) -> List<Text> {
  html.tokens(page).filter_map(token => {
    :start(tag) = token else return none
    if tag.name != "a" { return none }
    Text(try (tag.get("href") else if tag.foreign { tag.get("xlink:href") } else { none }))
  })
}

// They're separated by |.
const markup_pieces = """
  <script>|</script>|</SCRIPT x>|</script/>|</ script>|</scripts>|<style>|</style\n>|</style a=b>|
  <title>|</title/>|<textarea>|</textarea x>|<xmp>|</xmp>|<!--|-->|--!>|<!|<![x|<?|</|<p>|</p>|<|>|-|
  <plaintext>|</plaintext>|<![CDATA[|]]>
  """

// The links are numbered after `prefix`. No piece has any of the `unwanted` words.
fn generated_markup(edit rng: random.Rng, prefix: Str = "", unwanted: [Text] = []) -> Text {
  pieces = markup_pieces.split('|')
    .map(piece => Text(piece.trim_start()))
    .filter(piece => not unwanted.any(word => piece.contains(word)))
  parts = List.filled_by(12, at => {
    if rng.chance(0.3) { "<a href={prefix}{at}>" } else { pieces[rng.below(pieces.size)] }
  })

  parts.join("")
}

test "whatever markup is around them, the links are those that a browser finds" (seed: u64) {
  var rng = random.new(seed)
  for _ in 0..20 {
    page = generated_markup(edit rng)
    expect (page, found_in(page).references) == (page, browser_links(page))
  }
}

table Enclosure | start: Str                      | end: Str {
  iframe        | "<iframe>"                      | "</iframe>"
  noframes      | "<NOFRAMES>"                    | "</noframes x>"
  noembed       | "<noembed a=b>"                 | "</NoEmbed\n>"
  nested        | "<noframes><iframe>"            | "</noframes>"
  svg_title     | "<svg><title>"                  | "</svg>"
  svg_style     | "<SVG a=b><g><style>"           | "</svg >"
  svg_both      | "<svg><style><title>"           | "</svg>"
  svg_closed    | "<svg><title>"                  | "</title></svg>"
  svg_in_svg    | "<svg><svg/><svg></svg><title>" | "</svg>"
}

test "an element keeps its complete links, and what it leaves open hides none after it" (
  seed: u64,
) {
  var rng = random.new(seed)
  for element in Enclosure.all {
    unwanted: List<Text> = if element.name.starts_with("svg") {
      ["title", "style", "plaintext", "CDATA"]
    } else {
      []
    }

    inside = generated_markup(edit rng, "in", unwanted)
      + if rng.chance(0.2) { "<p a='" } else { "" }
    after = generated_markup(edit rng)
    page = "{element.start}{inside}{element.end}{after}"
    expect (page, found_in(page).references) == (page, browser_links(inside) + browser_links(after))
  }
}

const svg_pieces: List<Text> = [
  "<g>", "</g>", "<svg/>", "<SVG></svg>", "<script/>", "<!-- </svg> -->", "<![CDATA[></svg>]]>",
]

fn generated_svg(edit rng: random.Rng, prefix: Str) -> Text {
  parts = List.filled_by(rng.below(4), _ => svg_pieces[rng.below(svg_pieces.size)])
  attributes: List<Text> = [
    "href={prefix}h",
    "xlink:href={prefix}x",
    "XLink:Href={prefix}y",
    "href",
  ]
  "{parts.join("")}<{if rng.chance(0.2) { "use" } else { "a" }} {rng.sample(attributes, rng.below(3)).join(" ")}>"
}

test "the links in and after an svg are those that a browser finds" (seed: u64) {
  var rng = random.new(seed)
  for script_end in ["", "</script>"] {
    script = "<script>go(a < b){rng.sample(svg_pieces, 3).join("")}{script_end}"
    inside = generated_svg(edit rng, "a") + script
    last = if script_end.is_empty() { "" } else { generated_svg(edit rng, "b") }
    page = "<svg>{inside}{last}</svg><a xlink:href=c>{generated_markup(edit rng)}"
    expect (page, found_in(page).references) == (page, Set.of(browser_links(page)).keys())
  }
}

test "a script in an svg holds no links" {
  text = each("", "<svg></svg>", "<!-- </svg> -->", "<![CDATA[</svg>]]>")
  expect links_in("<svg><script>w('{text}<a href=a>'){each("</script>", "</svg>")}<a href=b>")
    == "b"
}

test "an end tag closes nothing outside its own element" {
  before =
    each("", "<svg/>", "<svg></svg>", "</svg>", "<iframe></iframe>", "<iframe><svg></iframe>")
  open = each("<!--", "<script>", "<title>", "<style>")
  expect links_in("{before}{open}</svg></iframe></noframes></noembed><a href=a>") == ""
}

test "an element that never ends keeps its links" {
  expect links_in("{each("<iframe>", "<noframes>", "<noembed>", "<svg><title>")}<a href=a>") == "a"
}

const inert_tags: List<Text> = ["iframe", "noframes", "noembed", "template"]

// Each part is a base and a link, inside its elements. The last part's may be left open.
test "the base is the first that's outside every iframe, noframes, noembed and template" (
  seed: u64,
) {
  var rng = random.new(seed), page = "", first: Text? = none
  for at in 0..3 {
    around = rng.sample(inert_tags + ["div"], rng.below(3))
    if first is none and not around.any(tag => inert_tags.has(tag)) { first = "b{at}" }
    closed = rng.sample(["<template></template>", "<template/>", "<iframe/>", "<p>"], 1).join("")
    page.add("{around.map(tag => "<{tag}>").join("")}{closed}<base href=b{at}><a href={at}>")
    if at < 2 or rng.chance(0.5) { page.add(around.reversed().map(tag => "</{tag}>").join("")) }
    if rng.chance(0.2) { page.add("</template>") }
  }

  expect (page, found_in(page))
    == (page, Found { base: first, references: ["0", "1", "2"], reencoded: [] })
}

test "a base in an svg's title counts, unless the svg is in a template" {
  svg = "<svg><title><base href=a></title></svg>"
  expect found_in(svg).base == "a" and found_in("<template>{svg}</template>").base is none
}

test "a style's CDATA in an svg holds no links" {
  expect links_in("<svg><style><![CDATA[ a>b <a href=a> ]]></style><a href=b></svg>") == "b"
}

test "a CDATA section can't begin in a comment, in a tag or in lower case" {
  start = each(
    "<!-- <![CDATA[ -->",
    "<style><!-- <![CDATA[ --></style>",
    "<g a='<![CDATA['>",
    "<![cdata[>",
  )
  expect links_in("<svg>{start}<a href=a>]]>") == "a"
}

test "a CDATA section that's left open ends with a script or a style, or else with the page" {
  tag = each("script", "style")
  start = each("<svg>", "<?xml version='1.0'?>")
  expect links_in("{start}<{tag}><![CDATA[><a href=a></{tag}><a href=b><![CDATA[><a href=c>") == "b"
}

test "whatever follows an ampersand, the address is the one that a browser reads" {
  name = each("amp", "eacute", "sect", "section", "notin", "euro", "x", "#38", "#x2F", "#", "")
  page = "<a href='a&{name}{each("", ";", "=", ".", "1", "1;", "&")}'>"
  expect found_in(page).references == browser_links(page)
}

test "a character's number may be a control's, or of any length" {
  expect links_in("<a href='a&#1;b&#{"0".repeat(5000)}99;&#{"9".repeat(5000)};'>")
    == "a\u{1}bc\u{fffd}"
}

test "a byte-order mark settles the encoding, even if a byte is bad" {
  expect links_in(concat(["\u{feff}<meta charset=koi8-r><a href=café>", [0xff]])) == "café"
}
