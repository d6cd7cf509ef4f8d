"""Finds the links in a page with html.parser, for html_links.stet."""
import codecs
import re
from html.parser import HTMLParser

from stet import Found

LINK_ATTRIBUTES = {"a": "href", "area": "href", "frame": "src", "iframe": "src"}
PAGE_RELATIONS = {"alternate", "canonical", "next", "prev"}

CHARSET = re.compile(rb"<meta[^>]+charset\s*=\s*[\"']?([\w-]+)", re.I)
REFRESH = re.compile(r"""\s*[\d.]+[\s;,]+(?:url\s*=\s*)?(?:"([^"]*)|'([^']*)|(.*))""", re.I | re.S)
BARE_AMPERSAND = re.compile(r"&(?!#|[A-Za-z0-9]+;)")
COMMENT_END = re.compile(r"--!?>")


class LinkParser(HTMLParser):
    CDATA_CONTENT_ELEMENTS = ("script", "style", "textarea", "title")

    def __init__(self):
        super().__init__()
        self.base = None
        self.references = []

    def handle_starttag(self, tag, attrs):
        # If an attribute is repeated, the first counts.
        values = {name: value or "" for name, value in reversed(attrs)}
        if tag == "base" and self.base is None:
            self.base = values.get("href")
        reference = reference_in(tag, values)
        if reference is not None:
            self.references.append(reference)

    def parse_marked_section(self, start, report=1):
        """Treats <![...> as a comment, as browsers do. html.parser raises an error for most."""
        return self.parse_bogus_comment(start)

    def parse_comment(self, start, report=1):
        """Also ends a comment at <!--> and --!>, where html.parser would hide the links that follow."""
        end = COMMENT_END.search(self.rawdata, start + 2)
        return end.end() if end else len(self.rawdata)


def reference_in(tag, values):
    if tag in LINK_ATTRIBUTES:
        return values.get(LINK_ATTRIBUTES[tag])
    if tag == "link" and PAGE_RELATIONS.intersection(values.get("rel", "").lower().split()):
        return values.get("href")
    if tag == "meta" and values.get("http-equiv", "").lower() == "refresh":
        refresh = REFRESH.match(values.get("content", ""))
        return refresh and refresh[refresh.lastindex]
    return None


def decode(page):
    if page.startswith((codecs.BOM_UTF16_LE, codecs.BOM_UTF16_BE)):
        return page.decode("utf-16", "replace")
    try:
        return page.decode("utf-8")
    except UnicodeDecodeError:
        return page.decode(declared_encoding(page), "replace")


def declared_encoding(page):
    """The encoding that a <meta> names, if the tag could be written in it, or else a browser's default."""
    declared = CHARSET.search(page, 0, 4096)
    try:
        if declared and b"<meta>".decode(declared[1].decode(), "replace") == "<meta>":
            return declared[1].decode()
    except (LookupError, UnicodeError):
        pass
    return "windows-1252"


def find(page):
    parser = LinkParser()

    # html.parser would read the "&reg" of ?a=1&region=2 as a character. Browsers don't.
    parser.feed(BARE_AMPERSAND.sub("&amp;", decode(page)))
    parser.close()
    return Found(parser.base, list(dict.fromkeys(parser.references)))
