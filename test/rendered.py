#!/usr/bin/env python3
"""Has a browser paint some atlases, and looks at their pixels.

The other scripts read the SVG's elements, so they can't tell if a style is lost or something is
painted over.
"""
import base64
import collections
import json
import math
import os
import pathlib
import random
import re
import shutil
import subprocess
import sys

sys.dont_write_bytecode = True
from check_picture import box_of, classes, contains, distance, draw_and_check, grown, polyline_of
from check_route import Request, ask_and_check, tags_of
from table import OPPOSITE, Table
from worlds import random_world, saltmarsh

ORANGE, SHADE, PANEL = "c26a00", "f4cdc5", "fbf8ef"
START_BOX, STRANDED_BOX, NO_WAY_IN_BOX, PLAIN_BOX = "fff0b8", "fde9e5", "eeece6", "ffffff"
ROUTE, BLAME, AVOID = "0b5cff", "d1007e", "1a1a1a"

# Paints each point's surroundings at four times the size, so that edges don't blur it.
PAGE = """<body><script>
const colors = [], pen = new OffscreenCanvas(1, 1).getContext("2d", {willReadFrequently: true});
for (const [at, [source, points]] of %s.entries()) {
  const image = document.body.appendChild(new Image());
  image.onload = () => colors[at] = points.map(([x, y]) => {
    pen.setTransform(4, 0, 0, 4, 0.5 - 4 * x, 0.5 - 4 * y);
    pen.drawImage(image, 0, 0);
    return [...pen.getImageData(0, 0, 1, 1).data.slice(0, 3)].map(n => n.toString(16).padStart(2, "0")).join("");
  });
  image.src = source;
}
onload = () => document.body.textContent = JSON.stringify(colors);
</script>"""

Look = collections.namedtuple("Look", "kind about point color is_wanted", defaults=[True])


def beside(end, previous, back, aside):
    """The two points that are this far back along a leg from its end, and this far to either side."""
    length = math.dist(end, previous)
    x, y = ((previous[i] - end[i]) / length for i in (0, 1))
    return [(end[0] + back * x + side * y, end[1] + back * y - side * x) for side in (aside, -aside)]


def is_apart(point, polylines, own=None):
    """Whether the point is clear of other corridors, and of their shade and arrowheads."""
    return all(distance(point, polyline) > 14 for polyline in polylines if polyline is not own)


def arrow_looks(picture, table):
    corridors, one_way = list(picture.corridors(table)), set(table.one_way_exits())
    polylines = [polyline for _, polyline in corridors]
    for exit, polyline in corridors:
        ends = [(polyline[0], polyline[1], False), (polyline[-1], polyline[-2], exit in one_way)]
        for end, previous, has_arrow in ends:
            barbs = beside(end, previous, 6, 2.5) + beside(end, previous, 10, 4.5)
            if has_arrow:
                yield from (Look("arrowhead", exit, point, ORANGE) for point in barbs)
            # An arrowhead narrows toward the zone that it points at.
            for point in beside(end, previous, 3, 4.5) if has_arrow else barbs:
                if is_apart(point, polylines, polyline):
                    yield Look("tip" if has_arrow else "plain end", exit, point, ORANGE, False)


def shade_looks(picture, table):
    corridors = list(picture.corridors(table))
    polylines = [polyline for _, polyline in corridors]
    for name, box in picture.boxes.items():
        is_stranded = name not in table.way_back
        fill = (
            START_BOX if name == table.start else STRANDED_BOX if is_stranded
            else PLAIN_BOX if name in table.way_in else NO_WAY_IN_BOX
        )
        yield Look(f"box {fill}", name, (box[0] + 4, box[1] + 4), fill)
        left, top, right, bottom = grown(box, 8)
        tags = [grown(box_of(tag), 1) for tag in tags_of(picture.zones[name])]
        for point in [(x, y) for x in (left + 35, right - 35) for y in (top, bottom)]:
            if is_apart(point, polylines) and not any(contains(tag, point * 2) for tag in tags):
                ground = SHADE if is_stranded else PANEL
                yield Look(f"around a zone {ground}", name, point, ground)

    for exit, polyline in corridors:
        ground = PANEL if exit[0] in table.way_back else SHADE
        for point in beside(polyline[0], polyline[1], 20, 3.5) + beside(polyline[0], polyline[1], 20, 9):
            if len(polyline) == 2 and len(exit[1]) <= 5 and is_apart(point, polylines, polyline):
                yield Look(f"along a corridor {ground}", exit, point, ground)


def highlight_looks(picture):
    """This goes by the classes, which check_route.py holds to the table."""
    polylines = {group: polyline_of(group) for group in picture.having("corridor")}
    for part in picture.map.iter():
        about, names = part.attrib, classes(part)
        color = ROUTE if {"on-route", "step", "from", "to"} & set(names) else AVOID if "avoid" in names else BLAME
        if "tag" in names:
            left, top, _, _ = box_of(part)
            yield Look(f"tag {color}", about, (left + 2, top + 7), color)
        elif "ring" in names:
            point = int(part.get("x")) + 33, int(part.get("y")) + int(part.get("height"))
            if is_apart(point, polylines.values()):
                yield Look(f"ring {color}", about, point, color)
        elif {"on-route", "to-blame"} & set(names) and "mark" in names:
            left, top, _, _ = box_of(part)
            yield Look(f"mark {color}", about, (left + 12, top), color)
        elif {"on-route", "to-blame"} & set(names):
            for point in beside(*polylines[part][:2], 13.5, 2):
                if math.dist(*polylines[part][:2]) > 30 and is_apart(point, polylines.values(), polylines[part]):
                    yield Look(f"corridor {color}", about, point, color)


def worlds():
    yield saltmarsh(), None
    yield saltmarsh(), "Deep Lake"
    yield [("Hub", way, way) for way in OPPOSITE] + [("Cave", "", "")], None

    # Three diagonals fill a gutter's tracks, and pass over the ends of the corridors that cross it.
    ladder = [(f"{rail}{n}", "east", f"{rail}{n + 1}") for rail in "AB" for n in range(8)]
    ladder += [(f"A{n}", "south", f"B{n}") if n % 2 else (f"B{n}", "north", f"A{n}") for n in range(9)]
    yield ladder + [(f"A{n}", "southeast", f"B{n + 6}") for n in range(3)], "A4"

    for seed in range(8):
        rng = random.Random(seed)
        rows = random_world(
            rng, size=25, passage_counts=[1, 2], reach=4,
            pick_rows=lambda both: both[:rng.choice([1, 2])], self_exits=False,
        )
        yield rows, f"Z{rng.randrange(25)}"


browser = shutil.which("chromium")
if not browser:
    pathlib.Path(os.environ["SKIP_FILE"]).write_text("Chromium isn't installed")
    sys.exit()


def pictures():
    """Each world with no route, and then with some."""
    rng = random.Random(1)
    for rows, start in worlds():
        plain, table = draw_and_check(rows, start), Table(rows, start)
        yield plain, table, "world.svg"
        for _ in range(2):
            here, there, *avoided = rng.sample(table.zones, 3)
            yield ask_and_check(plain, table, Request(here, there, avoided))[0], table, "route.svg"


all_looks, jobs = [], []
for picture, table, path in pictures():
    looks = [*arrow_looks(picture, table), *shade_looks(picture, table), *highlight_looks(picture)]
    left, top = map(int, re.findall(r"\d+", picture.map.get("transform")))
    source = "data:image/svg+xml;base64," + base64.b64encode(pathlib.Path(path).read_bytes()).decode()
    all_looks.append(looks)
    jobs.append((source, [(left + look.point[0], top + look.point[1]) for look in looks]))

page = pathlib.Path("page.html").resolve()
page.write_text(PAGE % json.dumps(jobs))
# The page holds nothing but our own pictures, and Chromium's sandbox doesn't start in a container.
flags = ["--headless", "--no-sandbox", "--disable-gpu", "--disable-background-networking", "--dump-dom"]
shown = subprocess.run(
    [browser, *flags, f"--user-data-dir={page.parent / 'profile'}", page.as_uri()],
    capture_output=True, text=True, timeout=300,
)
assert shown.returncode == 0, shown.stderr

kinds, wrong = set(), []
for world, (looks, colors) in enumerate(zip(all_looks, json.loads(re.search(r"\[\[.*\]\]", shown.stdout)[0]), strict=True)):
    for look, color in zip(looks, colors, strict=True):
        kinds.add(look.kind)
        if (color == look.color) != look.is_wanted:
            wrong.append(f"world {world} has {color} for {look}")
assert not wrong, "\n".join(wrong)
assert len(kinds) == 19, f"some kind of thing was never looked at: {kinds}"
