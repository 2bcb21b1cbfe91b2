"""Holds a route to the table. The answer is worked out here, without the program's help."""
import collections
import re

from check_findings import check_same_below_map, counted, exit_words, read_report
from check_picture import SVG, Picture, box_of, check_layers, classes, contains, edges_of, grown
from program import run
from table import links, reached, reverse

ROLES = ["on-route", "to-blame"]


class Request(collections.namedtuple("Request", "here there avoided", defaults=[()])):
    def options(self):
        return ["--from", self.here, "--to", self.there, *(f"--avoid={name}" for name in self.avoided)]


def best_route(table, request):
    """Grows every route by a step at a time, and keeps the best to each zone."""
    leaving = links((exit[0], line) for line, exit in table.exits.items())
    routes, seen = {request.here: []}, {request.here, *request.avoided}
    while routes and request.there not in routes:
        longer = links((table.exits[line][2], [*routes[zone], line]) for zone in routes for line in leaving[zone])
        routes = {zone: min(rivals) for zone, rivals in longer.items() if zone not in seen}
        seen.update(routes)
    return [table.exits[line] for line in routes[request.there]] if routes else None


def answer(table, request):
    """Returns "Route" and its steps, or the cause and the exits to blame."""
    here, there, avoided = request
    steps, exits = best_route(table, request), [table.exits[line] for line in sorted(table.exits)]
    if steps is not None:
        return "Route", steps
    if best_route(table, Request(here, there)) is not None:
        in_reach = reached(here, links(move for move in table.moves if move[1] not in avoided))
        return "Blocked", [exit for exit in exits if exit[0] in in_reach and exit[2] in avoided]
    to_here, to_there = (reached(end, links(move[::-1] for move in table.moves)) for end in (here, there))
    beyond = to_here - to_there
    return "Cut off by", [exit for exit in exits if exit[0] in to_there and exit[2] in beyond]


def step_entries(picture, table, steps):
    labels = {line: label for label, lines in picture.marked_lines().items() for line in lines}
    sides = collections.Counter(exit[:2] for exit in table.line_of)
    for number, step in enumerate(steps, start=1):
        label = labels.get(table.line_of[step])
        notes = [
            label and f"by {label}",
            reverse(step) not in table.line_of and "one way",
            sides[step[:2]] > 1 and f"not the only exit {step[1]}",
            step[0] in table.way_back and step[2] not in table.way_back and "point of no return",
        ]
        yield ", ".join([f"{number}. {exit_words(table, step)}", *filter(None, notes)])


def without_highlights(element):
    attributes = {**element.attrib, "class": [name for name in classes(element) if name not in ROLES]}
    parts = [without_highlights(part) for part in element if not {"ring", "tag"} & set(classes(part))]
    return element.tag, attributes, element.text, parts


def check_same_map(plain, picture):
    assert without_highlights(picture.map)[3] == without_highlights(plain.map)[3]
    assert not any(role in str(element.attrib) + str(element.text) for element in plain.elements for role in ROLES)


def highlighted(picture, table, exits):
    """The corridors and marks of these exits' passages."""
    wanted, marked = {table.line_of[exit] for exit in exits}, picture.marked_lines()
    for part in picture.map.iter():
        if "corridor" in classes(part) and wanted.intersection(map(int, part.get("data-lines").split())):
            yield part
        if "mark" in classes(part) and wanted.intersection(marked[part.find(SVG + "text").text.split()[0]]):
            yield part


def check_highlights(picture, table, kind, exits):
    """Just those exits stand out, and the legend has a key for each thing that's new on the map."""
    for role in ROLES:
        shown = exits if (role == "on-route") == (kind == "Route") else []
        on_map = [part for part in picture.map.iter() if role in classes(part)]
        assert on_map == list(highlighted(picture, table, shown)), role
        assert len(picture.having(role)) - len(on_map) == (2 if shown else 0), role


def tags_of(group):
    return [part for part in group if "tag" in classes(part)]


def check_tags(picture, request, steps):
    """Each zone has just its own tags, on its top edge, and clear of its name, marks and doors."""
    expected = links([
        *((step[0], str(number)) for number, step in enumerate(steps, start=1)),
        (request.here, "from"), (request.there, "to"), *((zone, "avoid") for zone in set(request.avoided)),
    ])
    for name, group in picture.zones.items():
        assert [tag.find(SVG + "text").text for tag in tags_of(group)] == expected.get(name, []), name
        left, top, right, _ = picture.boxes[name]
        middle = (left + right) // 2
        for tag, (low, high) in zip(tags_of(group), [(left, middle), (middle, right)]):
            assert contains((low + 8, top - 9, high - 8, top + 5), box_of(tag)), name

    ringed = {request.here, request.there, *request.avoided}
    rings = [edges_of(ring) for ring in picture.having("ring")]
    assert sorted(rings) == sorted(grown(picture.boxes[name], 4) for name in ringed)

    on_map = {tag for group in picture.zones.values() for tag in tags_of(group)}
    keys = [classes(tag)[1] for tag in picture.having("tag") if tag not in on_map]
    assert sorted(keys) == sorted({classes(tag)[1] for tag in on_map})


def check_in_picture(picture):
    """No heading is set off the edge, even if it has no entries to give it a column."""
    [findings] = picture.having("findings")
    assert findings[0].get("x") == "0"
    assert all(int(text.get("x")) < int(picture.elements[0].get("width")) for text in findings)


def brief_line(table, request, kind, steps):
    if kind != "Route":
        return f"There is no route from {request.here} to {request.there}."
    if request.here == request.there:
        return f"You are already at {request.here}."
    parts, count = [], 0
    sides = collections.Counter(exit[:2] for exit in table.line_of)
    for number, (start, way, end) in enumerate(steps, start=1):
        count += 1
        if number == len(steps) or steps[number][1] != way or sides[start, way] > 1:
            parts.append(f"{way} to {end}" if count == 1 else f"{way} {count} times to {end}")
            count = 0
    warnings = [
        f"There is no way back to {table.start} from {end}."
        for start, _, end in steps if start in table.way_back and end not in table.way_back
    ]
    return " ".join([f"From {request.here}, go {', '.join(parts)}.", *warnings])


def obey(table, here, line):
    """Returns the steps of a player who has nothing but the line to go by, and must never have to guess."""
    onward, steps = links((exit[:2], exit) for exit in table.line_of), []
    words = line.removeprefix(f"From {here}, go").split(".")[0]
    for way, times, end in re.findall(r" (\w+)(?: (\d+) times)? to (.+?)(?:,(?= \w+(?: \d+ times)? to )|$)", words):
        for left in reversed(range(int(times or 1))):
            choices = [exit for exit in onward[here, way] if left or exit[2] == end]
            assert len(choices) == 1, f"at {here} there are {len(choices)} ways to obey: {line}"
            steps += choices
            here = steps[-1][2]
    return steps


def check_report(plain, table, request):
    """Asks about the world that `draw_and_check` last drew. Checks --brief too, and returns the report."""
    kind, exits = answer(table, request)
    ends = f"from {request.here} to {request.there}"
    if kind == "Route":
        title, entries = f"Route {ends}, {counted(len(exits), 'step')}", list(step_entries(plain, table, exits))
    else:
        title, entries = f"No route {ends}", [f"{kind}: {exit_words(table, exit)}" for exit in exits]
    assert run("--start", table.start, *request.options(), "--report") == "\n  ".join([title, *entries]) + "\n", request
    line = run("--start", table.start, *request.options(), "--brief")
    assert kind != "Route" or obey(table, request.here, line) == exits, request
    assert line == brief_line(table, request, kind, exits) + "\n", request
    return kind, exits, title, entries


def ask_and_check(plain, table, request):
    """Checks the picture too. Returns that, and the kind of answer."""
    kind, exits, title, entries = check_report(plain, table, request)
    run("--start", table.start, *request.options(), "-o", "route.svg")
    picture = Picture("route.svg")

    _, others = read_report(run("--start", table.start, "--report"))
    check_same_below_map(picture, {title: entries, **others})
    check_in_picture(picture)
    check_same_map(plain, picture)
    check_highlights(picture, table, kind, exits)
    check_tags(picture, request, exits if kind == "Route" else [])
    check_layers(picture)
    return picture, kind if exits else f"{kind}, with no exits"
