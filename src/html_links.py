"""Finds the links in a page with html.parser, for html_links.stet."""
import re
from html import unescape
from html.entities import html5
from html.parser import HTMLParser

from page_encoding import as_sent, decode
from stet import Found

LINK_ATTRIBUTES = {"a": "href", "area": "href", "frame": "src", "iframe": "src"}
PAGE_RELATIONS = {"alternate", "canonical", "next", "prev"}

REFRESH = re.compile(r"""\s*[\d.]+[\s;,]+(?:url\s*=\s*)?(?:"([^"]*)|'([^']*)|(.*))""", re.I | re.S)
CHARACTER = re.compile(r"&(?:([A-Za-z0-9]+[;=]?)|#0*([0-9]+);?|#[xX]0*([0-9A-Fa-f]+);?)")
COMMENT = re.compile(r"<!--(?:-?>|.*?--!?>)", re.S)
SELF_CLOSING = re.compile(r"<[^<>]*/>")

# A tag as browsers read it. One that's never closed runs to the end of the page.
TAG = re.compile(r"""<[^\s/>]+(?:[\s/]+|[^>][^\s/>=]*(?:\s*=\s*(?:"[^"]*"?|'[^']*'?|[^\s>]*))?)*>?""", re.A)

XML_DECLARATION = re.compile(r"<\?xml\s", re.A)
CDATA_START, CDATA_END = "<![CDATA[", "]]>"

# These elements hold only text, up to their end tags.
TEXT_ELEMENTS = {"script", "style", "textarea", "title", "xmp"}

# These elements may hold links, but whatever is left open in one ends with it.
ENCLOSURES = {"iframe", "noembed", "noframes"}
SVG_ENCLOSURES = {"style", "title"}

# All that may bear on where such an element ends. Where only end tags do, they're ten times quicker to find.
NAME_END = r"(?=[\t\n\f\r />])"
MARKS = {
    tag: re.compile(rf"<!(?=--)|-->|<!\[CDATA\[|</?(?i:{tag}|svg){NAME_END}")
    for tag in TEXT_ELEMENTS | ENCLOSURES
}
END_TAGS = {tag: re.compile(f"</(?i:{tag}|svg){NAME_END}") for tag in MARKS}


class LinkParser(HTMLParser):
    # parse_starttag skips such elements' text, since html.parser misses end tags like </script x>.
    CDATA_CONTENT_ELEMENTS = RCDATA_CONTENT_ELEMENTS = ()

    def __init__(self, is_xml, svg_depth=0):
        super().__init__()
        self.is_xml = is_xml
        self.base = None
        self.references = []
        self.opened = None
        self.svg_depth = svg_depth
        self.template_depth = 0
        self.never_closed = set()

    def is_in_xml(self):
        """Whether a CDATA section is text here, and <plaintext> is an element like any other."""
        return self.is_xml or self.svg_depth > 0

    def takes_base(self):
        """Only the first <base> counts, and none that's in a template or an enclosure."""
        return self.base is None and not self.template_depth and ENCLOSURES.isdisjoint(self.never_closed)

    def read(self, text):
        self.last_cdata_end = text.rfind(CDATA_END)

        # No link comes after the last >, and html.parser would look for another at every <.
        self.feed(text[:text.rfind(">") + 1])
        self.close()

    def parse_starttag(self, start):
        self.opened = None
        end = super().parse_starttag(start)
        if end < 0:
            # html.parser would try again at each later tag, reading to the end of the page every time.
            return TAG.match(self.rawdata, start).end()
        if self.lasttag == "plaintext" and not self.is_in_xml():
            return len(self.rawdata)
        if self.opened == "script":
            return self.script_end(end)
        if self.opened in ENCLOSURES:
            return self.parse_enclosed(end, [f"</{self.opened}"])
        if self.opened in SVG_ENCLOSURES and self.svg_depth:
            return self.parse_enclosed(end, [f"</{self.opened}", "</svg"])
        if self.opened in TEXT_ELEMENTS:
            return self.find_mark(end, [f"</{self.opened}"]) or len(self.rawdata)
        return end

    def marks(self, start):
        """Each mark after the tag that has just been opened, with its position, unless it's in CDATA."""
        patterns = MARKS if self.opened == "script" or self.is_in_xml() else END_TAGS
        in_comment = False
        while mark := patterns[self.opened].search(self.rawdata, start):
            start = mark.end()
            if mark[0] in ("<!", "-->"):
                in_comment = mark[0] == "<!"
            if mark[0] != CDATA_START:
                yield mark[0].lower(), mark.start()
            elif self.is_in_xml() and not in_comment and start <= self.last_cdata_end:
                start = self.cdata_end(start)

    def find_mark(self, start, wanted):
        return next((at for mark, at in self.marks(start) if mark in wanted), None)

    def cdata_end(self, start):
        end = self.rawdata.find(CDATA_END, start)
        return end + len(CDATA_END) if end >= 0 else len(self.rawdata)

    def script_end(self, start):
        """Inside <!-- and -->, a script may write out another, whose end tag isn't its own.

        A script in an svg also ends with that svg, though not with one that it writes out.
        """
        in_comment = in_inner_script = False
        inner_svgs = 0
        for mark, at in self.marks(start):
            if mark == "<!":
                in_comment = True
            elif mark == "-->":
                in_comment = in_inner_script = False
            elif mark == "<script":
                in_inner_script = in_comment
            elif mark == "</script":
                if not in_inner_script:
                    return at
                in_inner_script = False
            elif self.svg_depth and not in_comment:
                if mark == "</svg":
                    if not inner_svgs:
                        return at
                    inner_svgs -= 1
                elif not SELF_CLOSING.match(self.rawdata, at):
                    inner_svgs += 1
        return len(self.rawdata)

    def parse_enclosed(self, start, end_tags):
        """Reads what's in the element that has just been opened by itself, if that has an end."""
        end = self.opened not in self.never_closed and self.find_mark(start, end_tags)
        if not end:
            # Searching again at each later one would read to the end of the page every time.
            self.never_closed.add(self.opened)
            return start

        inner = LinkParser(self.is_xml, self.svg_depth)
        inner.read(self.rawdata[start:end])
        self.references += inner.references
        if self.opened in SVG_ENCLOSURES and self.takes_base():
            self.base = inner.base
        return end

    def handle_endtag(self, tag):
        """A tag such as <script/> is over at once, as in XHTML and SVG."""
        self.opened = None
        if tag == "svg" and self.svg_depth:
            self.svg_depth -= 1
        if tag == "template" and self.template_depth:
            self.template_depth -= 1

    def handle_starttag(self, tag, attrs):
        self.opened = tag
        if tag == "svg":
            self.svg_depth += 1
        if tag == "template":
            self.template_depth += 1

        # If an attribute is repeated, the first counts.
        values = {name: value or "" for name, value in reversed(attrs)}
        if tag == "a" and self.svg_depth and "xlink:href" in values:
            values.setdefault("href", values["xlink:href"])
        if tag == "base" and self.takes_base():
            self.base = values.get("href")
        reference = reference_in(tag, values)
        if reference is not None:
            self.references.append(reference)

    def parse_marked_section(self, start, report=1):
        """Unless it's text, <![...> is a comment, as in browsers. html.parser raises an error for most."""
        if self.is_in_xml() and self.rawdata.startswith(CDATA_START, start):
            return self.cdata_end(start)
        return self.parse_bogus_comment(start)

    def parse_comment(self, start, report=1):
        """Also ends a comment at <!--> and --!>, where html.parser would hide the links that follow."""
        comment = COMMENT.match(self.rawdata, start)
        return comment.end() if comment else len(self.rawdata)


def reference_in(tag, values):
    if tag in LINK_ATTRIBUTES:
        return values.get(LINK_ATTRIBUTES[tag])
    if tag == "link" and PAGE_RELATIONS.intersection(values.get("rel", "").lower().split()):
        return values.get("href")
    if tag == "meta" and values.get("http-equiv", "").lower() == "refresh":
        refresh = REFRESH.match(values.get("content", ""))
        return refresh and refresh[refresh.lastindex]
    return None


def respelled(character):
    """Spells a character reference so that html.parser reads it as a browser does in an attribute."""
    name, decimal, hexadecimal = character.groups()
    if name:
        # html.parser would read the "&reg" of ?a=1&region=2 as a character.
        return character[0] if name in html5 else "&amp;" + name

    # It drops control characters, and fails on a long number. Eight digits are already out of range.
    code = int(decimal[:8]) if decimal else int(hexadecimal[:8], 16)
    return f"&#{code};" if unescape(f"&#{code};") else chr(code)


def find(page, is_xhtml):
    text, encoding = decode(page)
    parser = LinkParser(is_xhtml or bool(XML_DECLARATION.match(text)))
    parser.read(CHARACTER.sub(respelled, text))
    sent = {link: as_sent(link, encoding) for link in [parser.base or "", *parser.references]}
    references = dict.fromkeys(sent[reference] for reference in parser.references)
    reencoded = [(sent[link], link) for link in sent if sent[link] != link]
    return Found(parser.base and sent[parser.base], list(references), reencoded)
