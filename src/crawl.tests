import ./sketches { RandomSite, letters, model_stranded, sketch }

fn stranded_in(site: Site) -> Text { letters(Crawl.of(site).stranded()) }

test "pages behind a blocked page are stranded, and so are orphans" {
  expect stranded_in(sketch(5, "ab bc cd dc", blocked: "b")) == "cde"
}

test "one allowed route is enough, however long" {
  expect stranded_in(sketch(6, "ab bc ad de ef fc", blocked: "b")) == ""
}

test "a blocked start strands everything" {
  expect stranded_in(sketch(3, "ab bc", blocked: "a")) == "bc"
}

test "an empty site has nothing stranded" {
  expect stranded_in(Site { pages: [], starts: [] }) == ""
}

test "the stranded pages match a plain model" (random: RandomSite) {
  site = random.build()
  expect Crawl.of(site).stranded() == model_stranded(site)
}
