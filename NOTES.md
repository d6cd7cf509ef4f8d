# Notes

## Open questions about the spec
- **Does a `nofollow` link count as a route?** Here it does. The spec only speaks of the crawl rules,
  and crawlers treat `nofollow` as a hint, so following it never calls a reachable page stranded.
- **What if either of two blocked pages would bring a page back?** Then no blocked page is on every
  route to it. Both are ranked anyway, and the report says that neither is the only way in.
- **Whose answer counts when urllib.robotparser differs from real crawlers?** The parser's, as the
  spec says. The report warns, and doesn't correct it.

## Rules that must always hold
1. A page with even one allowed route from the start is never called stranded.
2. Every page that crawlers may read but can't reach is reported, and no blocked page is called
   stranded.
3. Opening a suggested page brings back exactly the pages promised, and the best suggestion is first.
4. When the report says that every route to a page crosses a blocked page, there's no way round it.
5. The parser isn't asked about my rules until it has given the known answers for the control rules.
6. A rule that the parser may read differently from real crawlers gets a visible warning.
