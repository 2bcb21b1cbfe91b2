// Draws an atlas. Whatever stands for exits lists their lines of the table in `data-lines`.
import markup
import ./atlas { Atlas }
import ./corridors { Corridor }
import ./directions
import ./highlights { Highlights }
import ./journey { Journey }
import ./lettering
import ./margins
import ./marks { Mark }
import ./passages { Passage }
import ./report
import ./sheet { Panel, Point, Rect, Sheet }
import ./world { Exit, Zone }

const style: Html = embed "style.html"
const margin = 24
const header_height = 60

pub fn draw(atlas: Atlas, title: Str, trip: Journey? = none) -> Text {
  plan = corridors.plan(atlas)
  page = plan.page
  summary = report.summary(atlas)
  heading_width = max(lettering.width(title, 30), lettering.width(summary, 12))
  inner_width = max(page.extent.width, max(heading_width, margins.least_width))
  shown = trip.map(asked => highlights.of(asked)) else Highlights {}
  legend = margins.legend(inner_width, shown)
  var sections = report.sections(atlas)
  if trip is some(asked) { sections.insert(0, directions.section(atlas, asked)) }
  findings = margins.findings(sections, inner_width)

  legend_top = margin + header_height
  map_top = legend_top + legend.height + 16
  findings_top = map_top + page.extent.height
  (width, height) = (inner_width + 2 * margin, findings_top + findings.height + margin)

  panels = page.panels.map(panel => draw_panel(panel))
  zones = List.filled_by(page.boxes.size, zone => draw_zone(atlas, page, zone, shown))
  picture: Html = """
    <svg xmlns="http://www.w3.org/2000/svg" width="{width}" height="{height}" viewBox="0 0 {width} {height}">
    <title>{title}</title>
    {style}{shown.style}
    <marker id="arrow" viewBox="0 0 10 10" refX="8" refY="5" markerWidth="5" markerHeight="5" orient="auto"><path d="M0 0L10 5L0 10L2 5z"/></marker>
    <rect class="paper" width="{width}" height="{height}"/>
    <text class="title" x="{margin}" y="{margin + 24}">{title}</text>
    <text class="note" x="{margin}" y="{margin + 46}">{summary}</text>
    <g transform="translate({margin} {legend_top})">{legend.markup}</g>
    <g transform="translate({margin} {map_top})">
    {panels}{shade_zones(atlas, page)}{draw_corridors(atlas, page, plan.corridors, shown)}{zones}</g>
    <g transform="translate({margin} {findings_top})">{findings.markup}</g>
    </svg>

    """
  picture.xml()
}

fn rect(class: Str, box: Rect, radius: Int) -> Html {
  """
    <rect class="{class}" x="{box.left}" y="{box.top}" width="{box.width}" height="{box.height}" rx="{radius}"/>
    """
}

fn draw_panel(panel: Panel) -> Html {
  """
    <g data-floor="{panel.floor}">{rect("panel", panel.frame, 8)}<text class="heading" x="{panel.frame.left + 16}" y="{panel.frame.top + 26}">{report.floor_name(panel.floor)}</text></g>

    """
}

// The shade under zones with no way back joins up with that under their corridors, into areas.
fn shade_zones(atlas: Atlas, page: Sheet) -> List<Html> {
  var shades = List<Html>()
  for zone, box in page.boxes {
    if not atlas.reach.has_way_back[zone] { shades.push(rect("shade", box.grown(12), 14)) }
  }

  shades
}

fn draw_zone(atlas: Atlas, page: Sheet, zone: Zone, shown: Highlights) -> Html {
  (box, face) = (page.boxes[zone], page.faces[zone])
  top = box.center().y - face.height / 2
  var lines = List<Html>()
  for index, line in face.lines {
    baseline = top + index * sheet.line_height + sheet.name_size - 1
    lines.push(
      "<text x='{box.center().x}' y='{baseline}' font-size='{sheet.name_size}'>{line}</text>"
    )
  }

  chips = face.marks.map(placed => {
    moved = Rect { ..placed.box, left: box.center().x + placed.box.left, top: top + placed.box.top }
    draw_mark(atlas, placed.mark, moved, shown)
  })

  var class = "zone"
  if zone == atlas.start { class.add(" start") }
  if not atlas.reach.has_way_back[zone] { class.add(" no-way-back") }
  if not atlas.reach.has_way_in[zone] { class.add(" no-way-in") }
  """
    <g class="{class}"><title>{atlas.world.names[zone]}</title>{rect("box", box, 3)}{lines}{chips}{shown.draw_tags(zone, box)}</g>

    """
}

// Clicking a mark jumps to its partner.
fn draw_mark(atlas: Atlas, mark: Mark, box: Rect, shown: Highlights) -> Html {
  Mark { pair, is_far_end, leaving } = mark
  (end, other_end) = if is_far_end { ("b", "a") } else { ("a", "b") }
  exits: List<Exit> = if leaving is some(exit) { [exit] } else { [] }
  var class = if leaving is none { "{pair.kind.name} arrival" } else { "{pair.kind.name}" }
  class.add(shown.class_of(atlas.passages[pair.passage]))
  radius = if pair.kind == :portal { box.height / 2 } else { 1 }
  """
    <a class="mark {class}" id="mark-{pair.label}-{end}" href="#mark-{pair.label}-{other_end}" data-lines="{markup.attribute_text(line_list(atlas, exits))}"><title>{report.pair_words(atlas, pair)}</title>{rect("chip", box, radius)}<text x="{box.center().x}" y="{box.bottom() - 4}" font-size="{sheet.mark_size}">{mark.caption()}</text></a>
    """
}

fn line_list(atlas: Atlas, exits: [Exit]) -> Text {
  exits.map(exit => "{atlas.world.line_of(exit)}").join(" ")
}

// The arrowheads come last, since a corridor that passes a zone would cover those that point at it.
fn draw_corridors(atlas: Atlas, page: Sheet, planned: [Corridor], shown: Highlights) -> Html {
  var shades = List<Html>(), lines = List<Html>(), arrowheads = List<Html>()
  for corridor in planned.sorted_by(corridor => corridor.layer()) {
    passage = atlas.passages[corridor.passage]
    points = point_list(corridor.points)
    is_stranded = not atlas.reach.has_way_back[passage.exit.from]
    if is_stranded { shades.push("<polyline class='shade' points='{points}'/>") }
    lines.push(draw_corridor(atlas, passage, points, is_stranded, shown))
    if not passage.is_two_way {
      last_leg = point_list(corridor.points.last_items(2))
      arrowheads.push("<polyline class='arrowhead' points='{last_leg}'/>")
    }
  }

  // The rings lie on the shade, and mustn't hide where a corridor meets its zone.
  "{shades}{shown.draw_rings(page.boxes)}{lines}{arrowheads}"
}

fn point_list(points: [Point]) -> Text { points.map(point => "{point.x},{point.y}").join(" ") }

// The casing is the ground's color, so where two corridors cross, one seems to bridge the other.
fn draw_corridor(
  atlas: Atlas,
  passage: Passage,
  points: Str,
  is_stranded: Bool,
  shown: Highlights,
) -> Html {
  exits = passage.exits()
  lines = line_list(atlas, exits)
  tip = exits.map(exit => report.exit_words(atlas, exit)).join("\n")
  var class = "corridor"
  if not passage.is_two_way { class.add(" one-way") }
  if is_stranded { class.add(" stranded") }
  class.add(shown.class_of(passage))
  """
    <g class="{class}" data-lines="{markup.attribute_text(lines)}"><title>{tip}</title><polyline class="casing" points="{points}"/><polyline class="way" points="{points}"/></g>

    """
}
