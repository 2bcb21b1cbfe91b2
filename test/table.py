"""What a table says, worked out here without the program's help."""
import collections

STEPS = {
    "north": (0, -1), "northeast": (1, -1), "east": (1, 0), "southeast": (1, 1),
    "south": (0, 1), "southwest": (-1, 1), "west": (-1, 0), "northwest": (-1, -1),
}
OPPOSITE = {a: b for a in STEPS for b in STEPS if STEPS[a] == (-STEPS[b][0], -STEPS[b][1])}
OPPOSITE.update(up="down", down="up")


def reverse(exit):
    start, way, end = exit
    return end, OPPOSITE[way], start


def links(moves):
    onward = collections.defaultdict(list)
    for here, there in moves:
        onward[here].append(there)
    return onward


def reached(start, onward):
    seen, due = {start}, [start]
    while due:
        new = set(onward[due.pop()]) - seen
        seen |= new
        due += new
    return seen


class Table:
    """Rows are (from, direction, to). One may be blank, name only a zone, or repeat another."""

    def __init__(self, rows, start=None):
        self.zones = list(dict.fromkeys(name for row in rows for name in row[::2] if name))
        self.start = start or self.zones[0]
        self.line_of = {}
        for line, row in enumerate(rows, start=2):
            if row[1]:
                self.line_of.setdefault(row, line)
        self.exits = {line: exit for exit, line in self.line_of.items()}
        self.moves = [(here, there) for here, _, there in self.line_of]
        self.way_in = reached(self.start, links(self.moves))
        self.way_back = reached(self.start, links(move[::-1] for move in self.moves))

    def one_way_exits(self):
        return [exit for exit in self.line_of if reverse(exit) not in self.line_of]

    def first_zones(self):
        """The first zone of each part of the world that exits join."""
        around, seen = links(self.moves + [move[::-1] for move in self.moves]), set()
        for zone in self.zones:
            if zone not in seen:
                seen |= reached(zone, around)
                yield zone
