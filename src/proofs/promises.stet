// Why allowing the addresses of one link does the same as opening every link to its page.
part of advice

spec fn comes_after(crossings: [Crossing?], page: Int, behind: Size?) -> Bool {
  barrier_of(crossings, page) is not none and earlier_of(crossings, page) == behind
}

spec fn are_offered(
  hops: [Hop],
  behind: Size?,
  crossings: [Crossing?],
  chosen: Map<Size, Hop>,
) -> Bool {
  every hop in hops {
    if comes_after(crossings, hop.to, behind) { chosen.has(hop.to) }
  }
}
