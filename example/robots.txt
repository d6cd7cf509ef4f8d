User-agent: *
Disallow: /archive/
Disallow: /tags/
Disallow: /*.pdf$
