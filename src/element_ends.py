"""Finds where an element ends, if that isn't left to the tags inside it."""
import functools
import re

CDATA_START, CDATA_END = "<![CDATA[", "]]>"
SELF_CLOSING = re.compile(r"<[^<>]*/>")


@functools.cache
def mark_pattern(tag, only_end_tags):
    """Matches the marks, which are all that may bear on where this element ends."""
    name = rf"(?i:{tag}|svg)(?=[\t\n\f\r />])"
    return re.compile(f"</{name}" if only_end_tags else rf"<!(?=--)|-->|<!\[CDATA\[|</?{name}")


class ElementEnds:
    """Searches one text. It remembers what it can't find, or a page of open tags would take quadratic time."""

    def __init__(self, text):
        self.text = text
        self.missing_end_tags = set()

        # A CDATA section that begins after this is never closed, and there's no need to search.
        self.last_cdata_end = text.rfind(CDATA_END)

    def of_element(self, tag, start, is_in_svg, is_in_xml):
        """Where the element whose contents begin at `start` ends, or None if it never does.

        That's at its first end tag, unless that tag is in a CDATA section that's text. But a script may write
        out another, and a script, style or title that's in an svg also ends with the svg.
        """
        if tag == "script":
            return script_end(self.marks(tag, start, is_in_xml), is_in_svg)

        end_tags = (f"</{tag}", "</svg") if is_in_svg and tag in ("style", "title") else (f"</{tag}",)
        if end_tags not in self.missing_end_tags:
            for mark, match, _ in self.marks(tag, start, is_in_xml):
                if mark in end_tags:
                    return match.start()
            self.missing_end_tags.add(end_tags)
        return None

    def of_cdata(self, start):
        """The position after the CDATA section that's open at `start`, or None if it's never closed."""
        if start > self.last_cdata_end:
            return None
        return self.text.index(CDATA_END, start) + len(CDATA_END)

    def marks(self, tag, start, is_in_xml):
        """Yields each mark that's outside CDATA: its text in lower case, its match, and whether it's in a comment."""
        # Comments only matter to a script or to CDATA, and end tags alone are ten times quicker to find.
        pattern = mark_pattern(tag, tag != "script" and not is_in_xml)
        is_in_comment = False
        while match := pattern.search(self.text, start):
            mark, start = match[0], match.end()
            if mark in ("<!", "-->"):
                is_in_comment = mark == "<!"
            if mark != CDATA_START:
                yield mark.lower(), match, is_in_comment
            elif is_in_xml and not is_in_comment:
                # A section that's never closed hides no mark, so it ends with the element.
                start = self.of_cdata(start) or start


def script_end(marks, is_in_svg):
    """Inside <!-- and -->, a script may write out another, whose end tag isn't its own.

    A script in an svg also ends with that svg, though not with one that it writes out.
    """
    is_in_inner_script = False
    inner_svgs = 0
    for mark, match, is_in_comment in marks:
        if mark == "-->":
            is_in_inner_script = False
        elif mark == "<script":
            is_in_inner_script = is_in_comment
        elif mark == "</script":
            if not is_in_inner_script:
                return match.start()
            is_in_inner_script = False
        elif is_in_svg and not is_in_comment:
            if mark == "</svg":
                if not inner_svgs:
                    return match.start()
                inner_svgs -= 1
            elif not SELF_CLOSING.match(match.string, match.start()):
                inner_svgs += 1
    return None
