import ./sketches { RandomSite, letters, model_stranded, sketch }

fn stranded_in(site: Site) -> Text { letters(Crawl.of(site).stranded()) }

test "pages behind a blocked page are stranded, and so are orphans" {
  expect stranded_in(sketch(5, "ab bc cd dc", blocked: "b")) == "cde"
}

test "one allowed route is enough, however long" {
  expect stranded_in(sketch(6, "ab bc ad de ef fc", blocked: "b")) == ""
}

test "a blocked start strands everything" {
  expect stranded_in(sketch(3, "ab bc", blocked: "a")) == "bc"
}

test "a page is counted once, and a crawler has only the links of the versions that it reaches" {
  crawl = Crawl.of(sketch(6, "ae af? ec fd", versions: "eb fb"))
  expect crawl.counts() == Counts { pages: 4, reached: 3, stranded: 1, blocked: 0 }
  expect letters(crawl.stranded()) == "d" and letters(crawl.brought_back(5)) == "d"
}

test "a page comes back with any of its versions" {
  crawl = Crawl.of(sketch(5, "ad? ae? dc", versions: "db eb"))
  expect letters(crawl.stranded()) == "bc"
  expect letters(crawl.brought_back(3).sorted()) == "bc" and letters(crawl.brought_back(4)) == "b"
}

test "an empty site has nothing stranded" {
  expect stranded_in(Site { pages: [], starts: [] }) == ""
}

test "the stranded pages match a plain model" (random: RandomSite) {
  site = random.build()
  expect Crawl.of(site).stranded() == model_stranded(site)
}
