fn resolved(reference: Str) -> Text {
  page = Address { path: "/blog/2024/post.html", query: "x=1" }
  address = page.resolve(reference) else return "none"
  "{address.host else ""}{address.text()}"
}

test "relative links are resolved against the page" {
  expect resolved("next.html") == "/blog/2024/next.html"
  expect resolved("../") == "/blog/"
  expect resolved("..") == "/blog/"
  expect resolved("../../../../top") == "/top"
  expect resolved("%2e%2E/a") == "/blog/a"
  expect resolved("/a/./b/../c?d=../e") == "/a/c?d=../e"
  expect resolved("?page=2") == "/blog/2024/post.html?page=2"
  expect resolved("2024:review.html") == "/blog/2024/2024:review.html"
}

test "a fragment is dropped" {
  expect resolved(each("", "#top", "#a?b")) == "/blog/2024/post.html?x=1"
  expect resolved("/a?b#c") == "/a?b"
}

test "a host has one spelling" {
  reference = each("https://Example.COM/a", "HTTP://me@example.com.:80/a", "//example.com:443/a")
  expect resolved(reference) == "example.com/a"
  expect resolved("https://example.com?a") == "example.com/?a"
  expect resolved("http://localhost:8080") == "localhost:8080/"
}

test "other schemes aren't web links" {
  expect resolved(each("mailto:a@b.c", "JavaScript:go()", "tel:1", "ftp://a/b")) == "none"
}

test "sloppy links are read as browsers read them" {
  expect resolved(" \n/my\tpage \r\n") == "/mypage"
  expect resolved(`\a\b?c\d`) == "/a/b?c%5Cd"
  expect resolved("/my café/50%") == "/my%20caf%C3%A9/50%25"
  expect resolved("/%7e%41%2f%c3%a9") == "/~A%2F%C3%A9"
}

test "any link resolves to a canonical path, or to nothing" (reference: Text) {
  address = Address {}.resolve(reference) else return
  expect address.path.starts_with("/") and canonical(address.text()) == address.text()
}

test "decoding undoes escaping" (bytes: List<u8>) {
  expect decoded(bytes.percent_encode()) == bytes
}
