"""Picks the links out of a page's tags, for html_links.stet."""
import re

from browser_markup import read_tags
from page_encoding import as_sent, decode
from stet import Found, Reencoded

LINK_ATTRIBUTES = {"a": "href", "area": "href", "frame": "src", "iframe": "src"}
WANTED_TAGS = {"base", "link", "meta", *LINK_ATTRIBUTES}
PAGE_RELATIONS = {"alternate", "canonical", "next", "prev"}
REFRESH = re.compile(r"""\s*[\d.]+[\s;,]+(?:url\s*=\s*)?(?:"([^"]*)|'([^']*)|(.*))""", re.I | re.S)


class Links:
    def __init__(self):
        self.base = None
        self.references = []

    def add_tag(self, tag, attrs, parser):
        if tag not in WANTED_TAGS:
            return

        # If an attribute is repeated, the first counts. So does the first base.
        values = {name: value or "" for name, value in reversed(attrs)}
        if tag == "base" and self.base is None and not parser.is_inert():
            self.base = values.get("href")
        if tag == "a" and "xlink:href" in values and parser.is_in_svg():
            values.setdefault("href", values["xlink:href"])
        reference = reference_in(tag, values)
        if reference is not None:
            self.references.append(reference)


def reference_in(tag, values):
    if tag in LINK_ATTRIBUTES:
        return values.get(LINK_ATTRIBUTES[tag])
    if tag == "link" and PAGE_RELATIONS.intersection(values.get("rel", "").lower().split()):
        return values.get("href")
    if tag == "meta" and values.get("http-equiv", "").lower() == "refresh":
        refresh = REFRESH.match(values.get("content", ""))
        return refresh and refresh[refresh.lastindex]
    return None


def find(page, is_xhtml):
    text, encoding = decode(page)
    links = Links()
    read_tags(text, is_xhtml, links.add_tag)
    sent = {link: as_sent(link, encoding) for link in [links.base or "", *links.references]}
    references = dict.fromkeys(sent[reference] for reference in links.references)
    reencoded = [Reencoded(sent[link], link) for link in sent if sent[link] != link]
    return Found(links.base and sent[links.base], list(references), reencoded)
