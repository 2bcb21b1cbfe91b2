"""Holds an atlas to the rules in NOTES.md, using nothing but the SVG and the table."""
import collections
import csv
import os
import re
import subprocess
import xml.etree.ElementTree as ET

SVG = "{http://www.w3.org/2000/svg}"
STEPS = {
    "north": (0, -1), "northeast": (1, -1), "east": (1, 0), "southeast": (1, 1),
    "south": (0, 1), "southwest": (-1, 1), "west": (-1, 0), "northwest": (-1, -1),
}
OPPOSITE = {a: b for a in STEPS for b in STEPS if STEPS[a] == (-STEPS[b][0], -STEPS[b][1])}
OPPOSITE.update(up="down", down="up")
CAPTIONS = {
    "north": "N", "northeast": "NE", "east": "E", "southeast": "SE", "south": "S",
    "southwest": "SW", "west": "W", "northwest": "NW", "up": "▲", "down": "▼",
}
BUCKET = 256


def sign(n):
    return (n > 0) - (n < 0)


def classes(element):
    return element.get("class", "").split()


def box_of(group):
    x, y, w, h = (int(group.find(SVG + "rect").get(key)) for key in ("x", "y", "width", "height"))
    return x, y, x + w, y + h


def contains(outer, inner):
    return all(outer[i] <= inner[i] and inner[i + 2] <= outer[i + 2] for i in (0, 1))


def overlap(a, b):
    return all(a[i] < b[i + 2] and b[i] < a[i + 2] for i in (0, 1))


def buckets(box):
    for x in range(box[0] // BUCKET, box[2] // BUCKET + 1):
        for y in range(box[1] // BUCKET, box[3] // BUCKET + 1):
            yield x, y


def door(box, step):
    return tuple((box[i], (box[i] + box[i + 2]) // 2, box[i + 2])[step[i] + 1] for i in (0, 1))


def touches(a, b, bounds, box):
    """Whether the line from a to b, which fills these bounds, meets the box."""
    sides = {
        sign((b[0] - a[0]) * (y - a[1]) - (b[1] - a[1]) * (x - a[0]))
        for x in box[0::2] for y in box[1::2]
    }
    meets_bounds = all(bounds[i] <= box[i + 2] and box[i] <= bounds[i + 2] for i in (0, 1))
    return meets_bounds and sides not in ({1}, {-1})


class Picture:
    def __init__(self, path):
        self.elements = list(ET.parse(path).iter())
        panels = [(int(g.get("data-floor")), box_of(g)) for g in self.elements if g.get("data-floor")]
        self.zones, self.boxes, self.floors = {}, {}, {}
        self.nearby = collections.defaultdict(list)
        for group in self.having("zone"):
            name, box = group.find(SVG + "title").text, box_of(group)
            assert name not in self.zones, f"{name} is drawn twice"
            written = "".join(text.text for text in group.findall(SVG + "text"))
            assert written.replace(" ", "") == name.replace(" ", ""), f"{name} reads {written}"
            assert not any(overlap(box, other) for other in self.near(box)), f"{name} overlaps"
            self.zones[name], self.boxes[name] = group, box
            [self.floors[name]] = [floor for floor, frame in panels if contains(frame, box)]
            for bucket in buckets(box):
                self.nearby[bucket].append(box)

    def having(self, class_name):
        return [element for element in self.elements if class_name in classes(element)]

    def portals(self):
        marks = [mark for mark in self.having("portal") if mark.tag == SVG + "a"]
        return {mark.find(SVG + "text").text.split()[0] for mark in marks}

    def near(self, box):
        return {other for bucket in buckets(box) for other in self.nearby.get(bucket, ())}


def check_corridors(picture, exits):
    """Returns the lines of the table that the corridors stand for."""
    shown = []
    for group in picture.having("corridor"):
        lines = [int(line) for line in group.get("data-lines").split()]
        start, way, end = exits[lines[0]]
        back = [] if "one-way" in classes(group) else [(end, OPPOSITE[way], start)]
        assert [exits[line] for line in lines[1:]] == back, lines
        assert picture.floors[start] == picture.floors[end], lines

        route = group.find(SVG + "polyline[@class='way']").get("points")
        points = [tuple(map(int, point.split(","))) for point in route.split()]
        assert points[0] == door(picture.boxes[start], STEPS[way]), lines
        assert points[-1] == door(picture.boxes[end], STEPS[OPPOSITE[way]]), lines
        for a, b in zip(points, points[1:]):
            assert all(sign(b[i] - a[i]) in (0, STEPS[way][i]) for i in (0, 1)), lines
            bounds = (min(a[0], b[0]), min(a[1], b[1]), max(a[0], b[0]), max(a[1], b[1]))
            others = picture.near(bounds) - {picture.boxes[start], picture.boxes[end]}
            assert not any(touches(a, b, bounds, box) for box in others), lines
        assert tuple(sign(points[-1][i] - points[0][i]) for i in (0, 1)) == STEPS[way], lines
        shown += lines
    return shown


def check_marks(picture, exits):
    """Returns the lines of the table that the stairs and portals stand for."""
    pairs = collections.defaultdict(list)
    for name, group in picture.zones.items():
        marks = group.findall(SVG + "a")
        for index, mark in enumerate(marks):
            assert contains(picture.boxes[name], box_of(mark)), name
            assert not any(overlap(box_of(mark), box_of(other)) for other in marks[:index]), name
            label, caption = mark.find(SVG + "text").text.split()
            pairs[label].append((name, mark, caption))

    shown = []
    for label, ends in pairs.items():
        assert len(ends) == 2 and any(caption != "in" for _, _, caption in ends), label
        for (here, mark, caption), (there, partner, _) in (ends, ends[::-1]):
            assert mark.get("href") == "#" + partner.get("id"), label
            if caption == "in":
                assert mark.get("data-lines") == "", label
                continue
            shown.append(int(mark.get("data-lines")))
            start, way, end = exits[shown[-1]]
            assert (start, CAPTIONS[way], end) == (here, caption, there), label
            if "stair" in classes(mark):
                climb = sign(picture.floors[end] - picture.floors[start])
                assert climb == {"up": 1, "down": -1}[way], label
    return shown


def reached(start, moves):
    onward = collections.defaultdict(list)
    for here, there in moves:
        onward[here].append(there)
    seen, due = {start}, [start]
    while due:
        new = set(onward[due.pop()]) - seen
        seen |= new
        due += new
    return seen


def check_findings(picture, rows):
    way_in = reached(rows[0][0], [(start, end) for start, _, end in rows])
    way_back = reached(rows[0][0], [(end, start) for start, _, end in rows])
    for name, group in picture.zones.items():
        assert ("no-way-in" in classes(group)) == (name not in way_in), name
        assert ("no-way-back" in classes(group)) == (name not in way_back), name

    [findings] = picture.having("findings")
    words = " ".join(text.text for text in findings)
    explained = re.findall(r"\b(P\d+): .*?\)\. (?:Contradiction|Collision): ", words)
    assert set(explained) == picture.portals()


def draw_and_check(rows):
    """Runs the built program on these (from, direction, to) rows, and returns its Picture."""
    rows = list(dict.fromkeys(rows))
    with open("world.csv", "w", newline="", encoding="utf-8") as file:
        csv.writer(file).writerows([("from", "direction", "to"), *rows])
    subprocess.run([os.environ["PROGRAM"], "world.csv", "-o", "world.svg"], check=True, timeout=120)

    exits = dict(enumerate(rows, start=2))
    picture = Picture("world.svg")
    assert set(picture.zones) == {name for start, _, end in rows for name in (start, end)}
    shown = check_corridors(picture, exits) + check_marks(picture, exits)
    assert sorted(shown) == sorted(exits), "an exit is missing, or is shown twice"
    check_findings(picture, rows)
    return picture
