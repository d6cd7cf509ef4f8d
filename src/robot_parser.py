"""Applies crawl rules with urllib.robotparser, for robot_parser.stet."""
import re
from urllib.robotparser import Entry, RobotFileParser

from stet import Blockers

# The parser ignores the host. Without one, it would take the start of //a/b for a host.
ORIGIN = "http://site.invalid"


def can_fetch(lines, crawler, addresses):
    parser = RobotFileParser()
    parser.parse(lines)
    return [parser.can_fetch(crawler, ORIGIN + address) for address in addresses]


class Tracer(RobotFileParser):
    """In place of an answer, its can_fetch gives the rules that it would try, and the path to try them on."""

    def __init__(self, lines):
        super().__init__()
        self.parse(lines)
        self.default_entry = self.default_entry or Entry()
        for group in self.entries + [self.default_entry]:
            group.allowance = lambda path, rules=group.rulelines: (rules, path)

    def rules_for(self, crawler):
        return self.can_fetch(crawler, ORIGIN)[0]

    def path_of(self, crawler, address):
        return self.can_fetch(crawler, ORIGIN + address)[1]


def rule_positions(lines, crawler):
    """The parser keeps no line numbers, so it's given a copy in which each rule's path is its position."""
    numbered = []
    for position, line in enumerate(lines):
        key, colon, _ = line.partition(":")
        is_rule = colon and key.strip().lower() in ("allow", "disallow")
        numbered.append(f"{key}: {position}" if is_rule else line)
    return [int(rule.path) for rule in Tracer(numbered).rules_for(crawler)]


def blockers_of(path, rules):
    """The parser obeys the first rule that applies, so each one before the first Allow has to go."""
    found = []
    for position, rule in rules.items():
        if rule.applies_to(path):
            if rule.allowance:
                break
            found.append(position)
    return found


def find_blockers(lines, crawler, addresses):
    tracer = Tracer(lines)
    rules = dict(zip(rule_positions(lines, crawler), tracer.rules_for(crawler), strict=True))

    # A rule applies to the paths that begin with its own. So paths whose longest such rule is the same
    # have the same blockers, and trying every rule on just one of them saves most of the time.
    beginnings = sorted({rule.path for rule in rules.values()} | {""}, key=len, reverse=True)
    longest = re.compile("|".join(map(re.escape, beginnings)))
    lists, list_numbers, numbers = [], [], {}
    for address in addresses:
        path = tracer.path_of(crawler, address)
        number = numbers.setdefault(longest.match(path)[0], len(lists))
        if number == len(lists):
            lists.append(blockers_of(path, rules))
        list_numbers.append(number)

    droppable = [position for position, rule in rules.items() if not rule.allowance]
    return Blockers(len(rules), droppable, lists, list_numbers)
