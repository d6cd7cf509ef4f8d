import ./saved_pages { map_of, outlined }

fn split_in(outline: [Text], blocked: [Text]) -> List<Bool> {
  map = map_of(outlined(outline))
  split_pages(map, map.addresses().map(address => not blocked.has(address)))
}

// Whether /a/index.html is split, when it's linked at these addresses.
fn is_split(linked_at: Str, references: Str, blocked: [Text]) -> Bool {
  split_in(["a/index.html {references}", "a/index.html?p=2", "index.html {linked_at}"], blocked)[0]
}

test "a link that's only a query splits its page if it's blocked at any of that page's addresses" {
  var blocked = List<Text>()
  if each(false, true) { blocked.push("/a/?p=2") }
  if each(false, true) { blocked.push("/a/index.html?p=2") }
  expect is_split("a/ a/index.html", "?p=2", blocked) == not blocked.is_empty()
  expect not is_split("a/ a a/?x", "?p=2", blocked)
  expect not is_split("a/ a/index.html", "./?p=2 /a/index.html?p=2 ../", blocked)
}

test "a page is also split if its addresses lead to different versions of another" {
  outline: List<Text> = [
    "a.html ?p=2",
    "a.html?p=2 ?p=3",
    "a.html?p=3 ?p=4",
    "a.html?p=4",
    "index.html a a.html",
  ]
  expect split_in(outline, ["/a?p=4"]) == [true, true, true, false, false]
}
