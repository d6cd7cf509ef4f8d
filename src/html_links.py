"""Finds the links in a page with html.parser, for html_links.stet."""
import codecs
import re
from html import unescape
from html.entities import html5
from html.parser import HTMLParser

from stet import Found

LINK_ATTRIBUTES = {"a": "href", "area": "href", "frame": "src", "iframe": "src"}
PAGE_RELATIONS = {"alternate", "canonical", "next", "prev"}

CHARSET = re.compile(rb"<meta[^>]+charset\s*=\s*[\"']?([\w-]+)", re.I)
REFRESH = re.compile(r"""\s*[\d.]+[\s;,]+(?:url\s*=\s*)?(?:"([^"]*)|'([^']*)|(.*))""", re.I | re.S)
CHARACTER = re.compile(r"&(?:([A-Za-z0-9]+[;=]?)|#0*([0-9]+);?|#[xX]0*([0-9A-Fa-f]+);?)")
COMMENT = re.compile(r"<!--(?:-?>|.*?--!?>)", re.S)

# A tag as browsers read it. One that's never closed runs to the end of the page.
TAG = re.compile(r"""<[^\s/>]+(?:[\s/]+|[^>][^\s/>=]*(?:\s*=\s*(?:"[^"]*"?|'[^']*'?|[^\s>]*))?)*>?""", re.A)

# These elements hold only text, up to their end tags.
NAME_END = r"(?=[\t\n\f\r />])"
END_TAGS = {tag: re.compile(f"</{tag}{NAME_END}", re.I) for tag in ("style", "textarea", "title", "xmp")}
SCRIPT_MARK = re.compile(f"<!(?=--)|-->|</?script{NAME_END}", re.I)

# These elements may hold links, but whatever is left open in one ends with it.
ENCLOSURES = {tag: re.compile(f"</{tag}{NAME_END}", re.I) for tag in ("iframe", "noembed", "noframes")}
SVG_ENCLOSURES = ENCLOSURES | {tag: re.compile(f"</(?:{tag}|svg){NAME_END}", re.I) for tag in ("style", "title")}
CDATA = re.compile(r"<!\[CDATA\[.*?(?:]]>|\Z)", re.S)


class LinkParser(HTMLParser):
    # parse_starttag skips such elements' text, since html.parser misses end tags like </script x>.
    CDATA_CONTENT_ELEMENTS = RCDATA_CONTENT_ELEMENTS = ()

    def __init__(self, svg_depth=0):
        super().__init__()
        self.base = None
        self.references = []
        self.opened = None
        self.svg_depth = svg_depth
        self.never_closed = set()

    def read(self, text):
        # No link comes after the last >, and html.parser would look for another at every <.
        self.feed(text[:text.rfind(">") + 1])
        self.close()

    def parse_starttag(self, start):
        self.opened = None
        end = super().parse_starttag(start)
        if end < 0:
            # html.parser would try again at each later tag, reading to the end of the page every time.
            return TAG.match(self.rawdata, start).end()
        if self.opened == "script":
            return script_end(self.rawdata, end)
        enclosures = SVG_ENCLOSURES if self.svg_depth else ENCLOSURES
        if self.opened in enclosures:
            return self.parse_enclosed(end, enclosures[self.opened])
        if self.opened in END_TAGS:
            end_tag = END_TAGS[self.opened].search(self.rawdata, end)
            return end_tag.start() if end_tag else len(self.rawdata)
        return end

    def parse_enclosed(self, start, end_pattern):
        """Reads what's in the element that has just been opened by itself, if that has an end."""
        end_tag = self.opened not in self.never_closed and end_pattern.search(self.rawdata, start)
        if not end_tag:
            # Searching again at each later one would read to the end of the page every time.
            self.never_closed.add(self.opened)
            return start

        inside = self.rawdata[start:end_tag.start()]
        inner = LinkParser(self.svg_depth)
        inner.read(CDATA.sub("", inside) if self.svg_depth else inside)
        self.references += inner.references
        if self.base is None:
            self.base = inner.base
        return end_tag.start()

    def handle_endtag(self, tag):
        """A tag such as <script/> is over at once, as in XHTML and SVG."""
        self.opened = None
        if tag == "svg" and self.svg_depth:
            self.svg_depth -= 1

    def handle_starttag(self, tag, attrs):
        self.opened = tag
        if tag == "svg":
            self.svg_depth += 1

        # If an attribute is repeated, the first counts.
        values = {name: value or "" for name, value in reversed(attrs)}
        if tag == "base" and self.base is None:
            self.base = values.get("href")
        reference = reference_in(tag, values)
        if reference is not None:
            self.references.append(reference)

    def parse_marked_section(self, start, report=1):
        """Treats <![...> as a comment, as browsers do. html.parser raises an error for most."""
        return self.parse_bogus_comment(start)

    def parse_comment(self, start, report=1):
        """Also ends a comment at <!--> and --!>, where html.parser would hide the links that follow."""
        comment = COMMENT.match(self.rawdata, start)
        return comment.end() if comment else len(self.rawdata)


def script_end(text, start):
    """Inside <!-- and -->, a script may write out another, whose end tag isn't its own."""
    in_comment = in_inner_script = False
    for mark in SCRIPT_MARK.finditer(text, start):
        if mark[0] == "<!":
            in_comment = True
        elif mark[0] == "-->":
            in_comment = in_inner_script = False
        elif not mark[0].startswith("</"):
            in_inner_script = in_comment
        elif in_inner_script:
            in_inner_script = False
        else:
            return mark.start()
    return len(text)


def reference_in(tag, values):
    if tag in LINK_ATTRIBUTES:
        return values.get(LINK_ATTRIBUTES[tag])
    if tag == "link" and PAGE_RELATIONS.intersection(values.get("rel", "").lower().split()):
        return values.get("href")
    if tag == "meta" and values.get("http-equiv", "").lower() == "refresh":
        refresh = REFRESH.match(values.get("content", ""))
        return refresh and refresh[refresh.lastindex]
    return None


def decode(page):
    if page.startswith((codecs.BOM_UTF16_LE, codecs.BOM_UTF16_BE)):
        return page.decode("utf-16", "replace")
    if page.startswith(codecs.BOM_UTF8):
        return page.decode("utf-8-sig", "replace")
    try:
        return page.decode("utf-8")
    except UnicodeDecodeError:
        return page.decode(declared_encoding(page), "replace")


def declared_encoding(page):
    """The encoding that a <meta> names, if the tag could be written in it, or else a browser's default."""
    declared = CHARSET.search(page, 0, 4096)
    try:
        if declared and b"<meta>".decode(declared[1].decode(), "replace") == "<meta>":
            return declared[1].decode()
    except (LookupError, UnicodeError):
        pass
    return "windows-1252"


def respelled(character):
    """Spells a character reference so that html.parser reads it as a browser does in an attribute."""
    name, decimal, hexadecimal = character.groups()
    if name:
        # html.parser would read the "&reg" of ?a=1&region=2 as a character.
        return character[0] if name in html5 else "&amp;" + name

    # It drops control characters, and fails on a long number. Eight digits are already out of range.
    code = int(decimal[:8]) if decimal else int(hexadecimal[:8], 16)
    return f"&#{code};" if unescape(f"&#{code};") else chr(code)


def find(page):
    parser = LinkParser()
    parser.read(CHARACTER.sub(respelled, decode(page)))
    return Found(parser.base, list(dict.fromkeys(parser.references)))
