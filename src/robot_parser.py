"""Applies crawl rules with urllib.robotparser, for robot_parser.stet."""
from urllib.robotparser import RobotFileParser

# The parser ignores the host. Without one, it would take the start of //a/b for a host.
ORIGIN = "http://site.invalid"


def can_fetch(lines, crawler, addresses):
    parser = RobotFileParser()
    parser.parse(lines)
    return [parser.can_fetch(crawler, ORIGIN + address) for address in addresses]
