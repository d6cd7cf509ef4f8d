"""Mends html.parser, so that it finds the start tags that a browser does."""
import re
from html import unescape
from html.entities import html5
from html.parser import HTMLParser

from element_ends import CDATA_START, ElementEnds

CHARACTER = re.compile(r"&(?:([A-Za-z0-9]+[;=]?)|#0*([0-9]+);?|#[xX]0*([0-9A-Fa-f]+);?)")
COMMENT = re.compile(r"<!--(?:-?>|.*?--!?>)", re.S)
XML_DECLARATION = re.compile(r"<\?xml\s", re.A)

# A tag as browsers read it. One that's never closed runs to the end of the page.
TAG = re.compile(r"""<[^\s/>]+(?:[\s/]+|[^>][^\s/>=]*(?:\s*=\s*(?:"[^"]*"?|'[^']*'?|[^\s>]*))?)*>?""", re.A)

# These elements hold only text.
TEXT_ELEMENTS = {"script", "style", "textarea", "title", "xmp"}

# These elements may hold tags, but whatever is left open in one ends with it.
ENCLOSURES = {"iframe", "noembed", "noframes"}
SVG_ENCLOSURES = {"style", "title"}


def read_tags(text, is_xhtml, on_tag):
    """Calls on_tag(tag, attrs, parser) for each start tag, in order. It can ask the parser where the tag is."""
    is_xml = is_xhtml or bool(XML_DECLARATION.match(text))
    TagParser(CHARACTER.sub(respelled, text), on_tag, is_xml, svg_depth=0, is_inert=False).read()


class TagParser(HTMLParser):
    """Reads a whole page, or the contents of one enclosure."""

    # parse_starttag skips such elements' text, since html.parser misses end tags like </script x>.
    CDATA_CONTENT_ELEMENTS = RCDATA_CONTENT_ELEMENTS = ()

    def __init__(self, text, on_tag, is_xml, svg_depth, is_inert):
        super().__init__()

        # No tag comes after the last >, and html.parser would look for another at every <.
        self.text = text[:text.rfind(">") + 1]
        self.ends = ElementEnds(self.text)
        self.on_tag = on_tag
        self.is_xml = is_xml
        self.svg_depth = svg_depth
        self.template_depth = 0
        self.is_rest_inert = is_inert

        # html.parser's parse_starttag doesn't say whether it opened an element, so handle_starttag tells ours.
        self.has_opened_element = False

    def read(self):
        self.feed(self.text)
        self.close()

    def is_in_svg(self):
        return self.svg_depth > 0

    def is_in_xml(self):
        """Whether a CDATA section is text here, and <plaintext> is an element like any other."""
        return self.is_xml or self.svg_depth > 0

    def is_inert(self):
        """Whether this is inside a template or one of the ENCLOSURES, where a <base> isn't the page's."""
        return self.is_rest_inert or self.template_depth > 0

    def parse_starttag(self, start):
        """Like each parse_ method, it returns the position that html.parser is to go on from."""
        self.has_opened_element = False
        end = super().parse_starttag(start)
        if end < 0:
            # html.parser would try again at each later tag, reading to the end of the page every time.
            return TAG.match(self.text, start).end()

        tag = self.lasttag
        if tag == "plaintext" and not self.is_in_xml():
            # All the rest is text, even after <plaintext/>.
            return len(self.text)
        if not self.has_opened_element:
            return end
        if tag in ENCLOSURES or (tag in SVG_ENCLOSURES and self.is_in_svg()):
            return self.parse_enclosure(tag, end)
        if tag in TEXT_ELEMENTS:
            return self.end_of(tag, end) or len(self.text)
        return end

    def parse_enclosure(self, tag, start):
        """The contents get a parser of their own. If they never end, this one goes on into them."""
        end = self.end_of(tag, start)
        if end is None:
            self.is_rest_inert |= tag in ENCLOSURES
            return start

        is_inert = self.is_inert() or tag in ENCLOSURES
        TagParser(self.text[start:end], self.on_tag, self.is_xml, self.svg_depth, is_inert).read()
        return end

    def end_of(self, tag, start):
        return self.ends.of_element(tag, start, self.is_in_svg(), self.is_in_xml())

    def parse_marked_section(self, start, report=1):
        """Unless it's text, <![...> is a comment, as in browsers. html.parser raises an error for most."""
        if self.is_in_xml() and self.text.startswith(CDATA_START, start):
            return self.ends.of_cdata(start) or len(self.text)
        return self.parse_bogus_comment(start)

    def parse_comment(self, start, report=1):
        """Also ends a comment at <!--> and --!>, where html.parser would hide the links that follow."""
        comment = COMMENT.match(self.text, start)
        return comment.end() if comment else len(self.text)

    def handle_starttag(self, tag, attrs):
        self.on_tag(tag, attrs, self)
        self.has_opened_element = True
        if tag == "svg":
            self.svg_depth += 1
        if tag == "template":
            self.template_depth += 1

    def handle_startendtag(self, tag, attrs):
        """A tag such as <script/> is over at once, as in XHTML and SVG."""
        self.on_tag(tag, attrs, self)

    def handle_endtag(self, tag):
        if tag == "svg" and self.svg_depth:
            self.svg_depth -= 1
        if tag == "template" and self.template_depth:
            self.template_depth -= 1


def respelled(character):
    """Spells a character reference so that html.parser reads it as a browser does in an attribute."""
    name, decimal, hexadecimal = character.groups()
    if name:
        # html.parser would read the "&reg" of ?a=1&region=2 as a character.
        return character[0] if name in html5 else "&amp;" + name

    # It drops control characters, and fails on a long number. Eight digits are already out of range.
    code = int(decimal[:8]) if decimal else int(hexadecimal[:8], 16)
    return f"&#{code};" if unescape(f"&#{code};") else chr(code)
