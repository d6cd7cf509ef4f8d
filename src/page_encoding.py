"""Reads a page in its own encoding, and spells its links' queries as a browser would send them."""
import codecs
import re
import string
from urllib.parse import quote

CHARSET = re.compile(rb"<meta[^>]+charset\s*=\s*[\"']?([\w-]+)", re.I)
XML_ENCODING = re.compile(rb"<\?xml\s[^>]*encoding\s*=\s*[\"']([\w-]+)")
NOT_MARKUP = re.compile(rb"<!(?=--).*?(?:-->|\Z)|<!\[CDATA\[.*?(?:]]>|\Z)|<(?i:plaintext).*", re.S)

QUERY = re.compile(r"[^?#]*\?([^#]*)")
NOT_ASCII = re.compile(r"[^\0-\x7f]+")

# Browsers take ASCII and ISO-8859-1 for windows-1252, which has more letters, such as the euro sign.
WINDOWS_BYTES = {ord(char): byte for byte in range(128, 160) for char in bytes([byte]).decode("cp1252", "ignore")}


def decode(page):
    """The page's text, and the encoding that a browser would send its queries in."""
    if page.startswith((codecs.BOM_UTF16_LE, codecs.BOM_UTF16_BE)):
        return page.decode("utf-16", "replace"), "utf-8"
    if page.startswith(codecs.BOM_UTF8):
        return page.decode("utf-8-sig", "replace"), "utf-8"
    declared = declared_encoding(page)
    if declared == "iso2022_jp" and b"\x1b" in page:
        # Python would take an escape for the rest of a letter that's cut short, and lose all after it.
        runs = re.split(b"(?=\x1b)", page)
        return "".join(run.decode("iso2022_jp_ext", "replace") for run in runs), declared
    try:
        return page.decode("utf-8"), declared if declared and page.isascii() else "utf-8"
    except UnicodeDecodeError:
        encoding = declared or "cp1252"
        return page.decode(encoding, "replace"), encoding


def declared_encoding(page):
    """The encoding that a <meta> or else an XML declaration names, if a tag could be written in it."""
    head = NOT_MARKUP.sub(b"", page[:4096])
    declared = CHARSET.search(head) or XML_ENCODING.match(head)
    try:
        if declared and b"<meta>".decode(declared[1].decode(), "replace") == "<meta>":
            return codecs.lookup(declared[1].decode()).name
    except (LookupError, UnicodeError):
        pass
    return None


def as_sent(reference, encoding):
    """A browser sends a link's query in the page's encoding, though it sends the path in UTF-8."""
    query = encoding != "utf-8" and QUERY.match(reference)
    if not query:
        return reference
    sent = NOT_ASCII.sub(lambda letters: escaped(letters[0], encoding), query[1])
    return reference[:query.start(1)] + sent + reference[query.end():]


def escaped(letters, encoding):
    """A letter that the encoding lacks is sent as a character reference, itself escaped."""
    if encoding in ("ascii", "iso8859-1"):
        letters, encoding = letters.translate(WINDOWS_BYTES), "iso8859-1"
    encoded = re.sub(rb"&#(\d+);", rb"%26%23\1%3B", letters.encode(encoding, "xmlcharrefreplace"))
    return quote(encoded, safe=string.punctuation.replace("#", ""))
