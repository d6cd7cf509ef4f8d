import ./html_links { Found }
import ./saved_copy { SavedCopy, SavedPage }

// Each page is its name and then its links. The last is the start.
fn split_in(sketch: [Text], blocked: [Text]) -> List<Bool> {
  pages = sketch.map(line => {
    words = line.split(' ').map(word => Text(word))
    SavedPage { name: "/{words[0]}", found: Found { base: none, references: words[1..] } }
  })

  map = LinkMap.of(SavedCopy { pages }, [pages[pages.size - 1].name], [])
  split_pages(map, map.addresses().map(address => not blocked.has(address)))
}

// Whether /a/index.html is split, when it's linked at these addresses.
fn is_split(linked_at: Str, references: Str, blocked: [Text]) -> Bool {
  split_in(["a/index.html {references}", "a/index.html?p=2", "index.html {linked_at}"], blocked)[0]
}

test "a link that's only a query splits its page if it's blocked at any of that page's addresses" {
  var blocked = List<Text>()
  if each(false, true) { blocked.push("/a/?p=2") }
  if each(false, true) { blocked.push("/a/index.html?p=2") }
  expect is_split("a/ a/index.html", "?p=2", blocked) == not blocked.is_empty()
  expect not is_split("a/ a a/?x", "?p=2", blocked)
  expect not is_split("a/ a/index.html", "./?p=2 /a/index.html?p=2 ../", blocked)
}

test "a page is also split if its addresses lead to different versions of another" {
  sketch: List<Text> = [
    "a.html ?p=2", "a.html?p=2 ?p=3", "a.html?p=3 ?p=4", "a.html?p=4", "home a a.html",
  ]
  expect split_in(sketch, ["/a?p=4"]) == [true, true, true, false, false]
}
