"""Holds the written findings to the table. Staff act on them, so every word has to be true of it."""
import re


def exit_words(table, exit):
    return "{} {} to {} (line {})".format(*exit, table.line_of[exit])


def counted(count, noun):
    return f"{count:,} {noun}" + "s" * (count != 1)


def read_report(report):
    """Returns the summary, and each section's entries by its title."""
    summary, *blocks = report.removesuffix("\n").split("\n\n")
    return summary, {title: entries for title, *entries in (block.split("\n  ") for block in blocks)}


def check_findings(picture, table, report):
    summary, sections = read_report(report)
    assert summary == ", ".join([
        counted(len(table.zones), "zone"), counted(len(table.exits), "exit"),
        counted(len(set(picture.floors.values())), "floor"), counted(len(picture.portals()), "portal"),
    ])

    expected = {
        "One-way passages": [exit_words(table, exit) for exit in table.one_way_exits()],
        f"No way back to {table.start}": [zone for zone in table.zones if zone not in table.way_back],
        f"No way in from {table.start}": [zone for zone in table.zones if zone not in table.way_in],
    }
    listed = {title: entries for title, entries in sections.items() if title not in ("Portals", "Stairs")}
    assert listed == {title: entries for title, entries in expected.items() if entries}

    check_same_below_map(picture, sections)
    explained = re.findall(r"\b(P\d+): .*?\)\. (?:Contradiction|Collision): ", report)
    assert set(explained) == picture.portals()


def check_same_below_map(picture, sections):
    """The picture has the report's words, though it wraps them and sets them in columns."""
    [findings] = picture.having("findings")
    written = "".join("".join(text.text.split()) for text in findings)
    for title in sections:
        written = written.replace("".join(title.split()) + ",continued", "")
    assert written == "".join("".join(title + "".join(sections[title]) for title in sections).split())
