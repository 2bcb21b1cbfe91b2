"""Holds an atlas to the rules in NOTES.md, using nothing but the SVG and the table."""
import collections
import math
import xml.etree.ElementTree as ET

from check_findings import check_findings
from program import run, write_table
from table import OPPOSITE, STEPS, Table, reverse

SVG = "{http://www.w3.org/2000/svg}"
CAPTIONS = {
    "north": "N", "northeast": "NE", "east": "E", "southeast": "SE", "south": "S",
    "southwest": "SW", "west": "W", "northwest": "NW", "up": "▲", "down": "▼",
}
BUCKET = 256
CASING = 10  # A corridor covers a strip this wide.


def sign(n):
    return (n > 0) - (n < 0)


def classes(element):
    return element.get("class", "").split()


def edges_of(rect):
    x, y, w, h = (int(rect.get(key)) for key in ("x", "y", "width", "height"))
    return x, y, x + w, y + h


def box_of(group):
    return edges_of(group.find(SVG + "rect"))


def grown(box, by):
    return box[0] - by, box[1] - by, box[2] + by, box[3] + by


def points_of(element):
    return [tuple(map(int, point.split(","))) for point in element.get("points").split()]


def polyline_of(corridor):
    return points_of(corridor.find(SVG + "polyline[@class='way']"))


def contains(outer, inner):
    return all(outer[i] <= inner[i] and inner[i + 2] <= outer[i + 2] for i in (0, 1))


def overlap(a, b):
    return all(a[i] < b[i + 2] and b[i] < a[i + 2] for i in (0, 1))


def buckets(box):
    for x in range(box[0] // BUCKET, box[2] // BUCKET + 1):
        for y in range(box[1] // BUCKET, box[3] // BUCKET + 1):
            yield x, y


def door(box, step):
    return tuple((box[i], (box[i] + box[i + 2]) // 2, box[i + 2])[step[i] + 1] for i in (0, 1))


def touches(a, b, bounds, box):
    """Whether the line from a to b, which fills these bounds, meets the box."""
    sides = {
        sign((b[0] - a[0]) * (y - a[1]) - (b[1] - a[1]) * (x - a[0]))
        for x in box[0::2] for y in box[1::2]
    }
    meets_bounds = all(bounds[i] <= box[i + 2] and box[i] <= bounds[i + 2] for i in (0, 1))
    return meets_bounds and sides not in ({1}, {-1})


def distance(point, polyline):
    def to_leg(a, b):
        along = sum((point[i] - a[i]) * (b[i] - a[i]) for i in (0, 1)) / math.dist(a, b) ** 2
        return math.dist(point, [a[i] + min(max(along, 0), 1) * (b[i] - a[i]) for i in (0, 1)])
    return min(map(to_leg, polyline, polyline[1:]))


def bounds_of(points):
    return (*map(min, zip(*points)), *map(max, zip(*points)))


def spread_along(polyline, count):
    """This many points, at even distances along the polyline."""
    legs = list(zip(polyline, polyline[1:]))
    step = sum(math.dist(a, b) for a, b in legs) / count
    gone = step / 2
    for a, b in legs:
        while gone < math.dist(a, b):
            yield [a[i] + (b[i] - a[i]) * gone / math.dist(a, b) for i in (0, 1)]
            gone += step
        gone -= math.dist(a, b)


class Corridor(collections.namedtuple("Corridor", "lines points bounds")):
    """`lines` are those of the table."""

    def covers(self, point):
        return distance(point, self.points) <= CASING / 2


class Picture:
    def __init__(self, path):
        self.elements = list(ET.parse(path).iter())
        [self.map] = [group for group in self.elements if any(part.get("data-floor") for part in group)]
        panels = [(int(g.get("data-floor")), box_of(g)) for g in self.elements if g.get("data-floor")]
        self.zones, self.boxes, self.floors = {}, {}, {}
        self.nearby = collections.defaultdict(list)
        for group in self.having("zone"):
            name, box = group.find(SVG + "title").text, box_of(group)
            assert name not in self.zones, f"{name} is drawn twice"
            written = "".join(text.text for text in group.findall(SVG + "text"))
            assert written.replace(" ", "") == name.replace(" ", ""), f"{name} reads {written}"
            assert not any(overlap(box, other) for other in self.near(box)), f"{name} overlaps"
            self.zones[name], self.boxes[name] = group, box
            [self.floors[name]] = [floor for floor, frame in panels if contains(frame, box)]
            for bucket in buckets(box):
                self.nearby[bucket].append(box)

    def having(self, class_name):
        return [element for element in self.elements if class_name in classes(element)]

    def corridors(self, table):
        """Each corridor's first exit, and its line."""
        for group in self.having("corridor"):
            yield table.exits[int(group.get("data-lines").split()[0])], polyline_of(group)

    def portals(self):
        marks = [mark for mark in self.having("portal") if mark.tag == SVG + "a"]
        return {mark.find(SVG + "text").text.split()[0] for mark in marks}

    def marked_lines(self):
        """The lines of the table that each pair of marks stands for, by its label."""
        lines = collections.defaultdict(list)
        for group in self.zones.values():
            for mark in group.findall(SVG + "a"):
                lines[mark.find(SVG + "text").text.split()[0]] += map(int, mark.get("data-lines").split())
        return {label: sorted(found) for label, found in lines.items()}

    def near(self, box):
        return {other for bucket in buckets(box) for other in self.nearby.get(bucket, ())}


def check_corridors(picture, exits):
    """Returns the lines of the table that the corridors stand for."""
    shown, listed = [], set(exits.values())
    for group in picture.having("corridor"):
        lines = [int(line) for line in group.get("data-lines").split()]
        start, way, end = exit = exits[lines[0]]
        back = [] if "one-way" in classes(group) else [reverse(exit)]
        assert [exits[line] for line in lines[1:]] == back, lines
        assert bool(back) == (reverse(exit) in listed), lines
        assert picture.floors[start] == picture.floors[end], lines

        points = polyline_of(group)
        assert points[0] == door(picture.boxes[start], STEPS[way]), lines
        assert points[-1] == door(picture.boxes[end], STEPS[OPPOSITE[way]]), lines
        for a, b in zip(points, points[1:]):
            assert all(sign(b[i] - a[i]) in (0, STEPS[way][i]) for i in (0, 1)), lines
            bounds = bounds_of([a, b])
            others = picture.near(bounds) - {picture.boxes[start], picture.boxes[end]}
            assert not any(touches(a, b, bounds, box) for box in others), lines
        assert tuple(sign(points[-1][i] - points[0][i]) for i in (0, 1)) == STEPS[way], lines
        shown += lines
    return shown


def check_tracks(picture):
    """Where two corridors run the same way along a row or a column, neither is under the other."""
    for along, across in [(0, 1), (1, 0)]:
        tracks = collections.defaultdict(list)
        for group in picture.having("corridor"):
            polyline = polyline_of(group)
            for a, b in zip(polyline, polyline[1:]):
                if a[across] == b[across]:
                    tracks[a[across]].append((*sorted([a[along], b[along]]), group.get("data-lines")))
        for place in list(tracks):
            legs = sorted(leg for near in range(place, place + CASING) for leg in tracks.get(near, []))
            for (_, end, one), (start, _, other) in zip(legs, legs[1:]):
                assert end < start or one == other, f"the corridors of lines {one} and {other} share a track"


def with_those_over(picture):
    """Each corridor, and those near it that are drawn over it. This is slow on a large world."""
    over = []
    for group in reversed(picture.having("corridor")):
        points = polyline_of(group)
        corridor = Corridor(group.get("data-lines"), points, bounds_of(points))
        around = grown(corridor.bounds, CASING)
        yield corridor, [other for other in over if overlap(around, other.bounds)]
        over.append(corridor)


def check_in_view(picture):
    """At least half of each corridor is clear of all those drawn over it."""
    for corridor, over in with_those_over(picture):
        hidden = sum(any(other.covers(point) for other in over) for point in spread_along(corridor.points, 20))
        assert hidden <= 10, f"most of the corridor of lines {corridor.lines} is hidden"


def check_crossings(picture):
    """Corridors meet only to cross, and none hides over a third of another."""
    for corridor, over in with_those_over(picture):
        samples = list(spread_along(corridor.points, 60)) if over else []
        for other in over:
            # A stretch that two corridors share has to begin at a bend or an end of one of them.
            is_joined = any(map(other.covers, corridor.points)) or any(map(corridor.covers, other.points))
            assert not is_joined, f"the corridors of lines {corridor.lines} and {other.lines} seem to join"
            hidden = sum(map(other.covers, samples))
            assert hidden <= 20, f"the corridor of lines {other.lines} hides much of that of lines {corridor.lines}"


def check_marks(picture, exits):
    """Returns the lines of the table that the stairs and portals stand for."""
    pairs = collections.defaultdict(list)
    for name, group in picture.zones.items():
        marks = group.findall(SVG + "a")
        for index, mark in enumerate(marks):
            assert contains(picture.boxes[name], box_of(mark)), name
            assert not any(overlap(box_of(mark), box_of(other)) for other in marks[:index]), name
            label, caption = mark.find(SVG + "text").text.split()
            pairs[label].append((name, mark, caption))

    shown = []
    for label, ends in pairs.items():
        assert len(ends) == 2 and any(caption != "in" for _, _, caption in ends), label
        for (here, mark, caption), (there, partner, _) in (ends, ends[::-1]):
            assert classes(mark)[1] == {"P": "portal", "S": "stair"}[label[0]], label
            assert mark.get("href") == "#" + partner.get("id"), label
            if caption == "in":
                assert mark.get("data-lines") == "", label
                continue
            shown.append(int(mark.get("data-lines")))
            start, way, end = exits[shown[-1]]
            assert (start, CAPTIONS[way], end) == (here, caption, there), label
            if "stair" in classes(mark):
                climb = sign(picture.floors[end] - picture.floors[start])
                assert climb == {"up": 1, "down": -1}[way], label
    return shown


def check_zones(picture, table):
    assert set(picture.zones) == set(table.zones)
    for name, group in picture.zones.items():
        assert ("start" in classes(group)) == (name == table.start), name
        assert ("no-way-in" in classes(group)) == (name not in table.way_in), name
        assert ("no-way-back" in classes(group)) == (name not in table.way_back), name
    for name in table.first_zones():
        assert picture.floors[name] == 0, name


def check_arrowheads(picture, table):
    """Each one-way corridor has an arrowhead where it arrives, and there are no others."""
    one_way = set(table.one_way_exits())
    heads = [points_of(part) for part in picture.map if "arrowhead" in classes(part)]
    assert sorted(heads) == sorted(polyline[-2:] for exit, polyline in picture.corridors(table) if exit in one_way)


def check_shade(picture, table):
    """There's shade under each zone with no way back and each corridor between two, and nowhere else."""
    shades = picture.having("shade")
    stranded = set(table.zones) - table.way_back
    patches = [edges_of(shade) for shade in shades if shade.tag == SVG + "rect"]
    assert sorted(patches) == sorted(grown(picture.boxes[name], 12) for name in stranded)
    strips = [points_of(shade) for shade in shades if shade.tag != SVG + "rect"]
    assert sorted(strips) == sorted(
        polyline for (start, _, end), polyline in picture.corridors(table) if {start, end} <= stranded
    )


def check_layers(picture):
    """What's drawn later covers what's drawn earlier."""
    layers = ["panel", "shade", "ring", "corridor", "arrowhead", "zone"]
    order = [layers.index((classes(part) or ["panel"])[0]) for part in picture.map]
    assert order == sorted(order)


def draw_and_check(rows, start=None):
    """Runs the built program on these (from, direction, to) rows, and returns its Picture."""
    write_table(rows)
    options = ["--start", start] if start else []
    run(*options, "-o", "world.svg")

    table, picture = Table(rows, start), Picture("world.svg")
    check_zones(picture, table)
    shown = check_corridors(picture, table.exits) + check_marks(picture, table.exits)
    assert sorted(shown) == sorted(table.exits), "an exit is missing, or is shown twice"
    check_tracks(picture)
    check_arrowheads(picture, table)
    check_shade(picture, table)
    check_layers(picture)
    check_findings(picture, table, run(*options, "--report"))
    return picture
