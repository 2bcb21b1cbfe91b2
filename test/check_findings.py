"""Holds the written findings to the table. Staff act on them, so every word has to be true of it."""
import collections
import re

from table import OPPOSITE, STEPS, reverse


def exit_words(table, exit):
    return "{} {} to {} (line {})".format(*exit, table.line_of[exit])


def counted(count, noun):
    return f"{count:,} {noun}" + "s" * (count != 1)


def read_report(report):
    """Returns the summary, and each section's entries by its title."""
    summary, *blocks = report.removesuffix("\n").split("\n\n")
    return summary, {title: entries for title, *entries in (block.split("\n  ") for block in blocks)}


def check_findings(picture, table, report):
    summary, sections = read_report(report)
    assert summary == ", ".join([
        counted(len(table.zones), "zone"), counted(len(table.exits), "exit"),
        counted(len(set(picture.floors.values())), "floor"), counted(len(picture.portals()), "portal"),
    ])

    expected = {
        "One-way passages": [exit_words(table, exit) for exit in table.one_way_exits()],
        f"No way back to {table.start}": [zone for zone in table.zones if zone not in table.way_back],
        f"No way in from {table.start}": [zone for zone in table.zones if zone not in table.way_in],
    }
    listed = {title: entries for title, entries in sections.items() if title not in ("Portals", "Stairs")}
    assert listed == {title: entries for title, entries in expected.items() if entries}

    check_same_below_map(picture, sections)
    check_pairs(picture, table, sections)


def check_same_below_map(picture, sections):
    """The picture has the report's words, though it wraps them and sets them in columns."""
    [findings] = picture.having("findings")
    written = "".join("".join(text.text.split()) for text in findings)
    for title in sections:
        written = written.replace("".join(title.split()) + ",continued", "")
    assert written == "".join("".join(title + "".join(sections[title]) for title in sections).split())


def check_pairs(picture, table, sections):
    """Each pair of marks has one entry, which tells of the exits that those marks stand for."""
    marked = picture.marked_lines()
    portal_lines = {line for label in picture.portals() for line in marked[label]}
    drawn = collections.defaultdict(set)  # where a corridor or stair goes, seen from either end
    for line, exit in table.exits.items():
        if line not in portal_lines:
            for here, way, there in (exit, reverse(exit)):
                drawn[here, way].add(there)

    for title in ("Portals", "Stairs"):
        for number, entry in enumerate(sections.get(title, []), start=1):
            label = f"{title[0]}{number}"
            line, *back = marked.pop(label)
            exit = table.exits[line]
            assert bool(back) == (reverse(exit) in table.line_of), entry
            opening = f"{label}: {exit_words(table, exit)}"
            detail = after(opening + (f" and back (line {back[0]}). " if back else ". "), entry)
            if title == "Stairs":
                here, there = (floor_name(picture.floors[zone]) for zone in exit[::2])
                assert detail == f"{here} to {there.lower()}.", entry
            elif detail.startswith("Collision"):
                check_collision(table, drawn, exit, detail)
            else:
                check_contradiction(table, drawn, exit, detail)
    assert not marked, f"nothing is written about {list(marked)}"


def after(opening, words):
    assert words.startswith(opening), f"expected {opening!r} in {words!r}"
    return words.removeprefix(opening)


def floor_name(floor):
    return f"Floor {floor:+}" if floor else "Ground floor"


def check_collision(table, drawn, portal, words):
    """The side is one that the portal needs, and the exit on the line that's named is drawn there."""
    pattern = r"Collision: the (\w+) side of (.+) is taken by (.+ \(line (\d+)\))\."
    side, zone, holder_words, line = re.fullmatch(pattern, words).groups()
    holder = table.exits[int(line)]
    assert holder_words == exit_words(table, holder), words
    assert portal[0] != portal[2], f"an exit to its own zone is a contradiction: {words}"
    assert side in STEPS and holder not in (portal, reverse(portal)), words
    assert holder[2] in drawn[holder[:2]], words
    for exit in (portal, holder):
        assert (zone, side) in (exit[:2], reverse(exit)[:2]), words


def check_contradiction(table, drawn, portal, words):
    """The loop takes the portal and then what's drawn, comes home, and goes the way that it says."""
    home = portal[0]
    pattern = r"(.+) is a loop that goes (north|south|east|west|up|down) but never (\w+)\."
    walk, heading, never = re.fullmatch(pattern, after(f"Contradiction: from {home}", words)).groups()

    here, ways = home, []
    while walk:
        leg = re.match(r", (\w+)(?: (\d+) times)? to (.+?)( \(against[^)]+\))?(?=, \w+( \d+ times)? to |$)", walk)
        way, times, there, against = leg.group(1, 2, 3, 4)
        places = {here}  # A zone can have several stairs, so a leg may have several ends.
        for _ in range(int(times or 1)):
            steps = [(a, way, b) for a in places for b in drawn[a, way]] if ways else [portal]
            places = {step[2] for step in steps if step[1] == way and (step in table.line_of) != bool(against)}
            ways.append(way)
        assert there in places, f"the table has no {leg[0]!r} from {here!r}: {words}"
        here, walk = there, walk[leg.end():]

    assert here == home and never == OPPOSITE[heading], words
    assert any(heading in way for way in ways) and not any(never in way for way in ways), words
    assert heading not in STEPS or all(way in STEPS for way in ways), f"stairs needn't line up: {words}"
