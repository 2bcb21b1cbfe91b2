// A journey, as numbered steps that staff can pass on to a player.
import ./atlas { Atlas }
import ./journey { Journey }
import ./marks
import ./report { Section }
import ./world { Exit }

pub fn section(atlas: Atlas, trip: Journey) -> Section {
  names = atlas.world.names
  ends = "from {names[trip.request.from]} to {names[trip.request.to]}"
  match trip.answer {
    :route(steps) => Section {
      title: "Route {ends}, {steps.size.with_noun("step", "steps")}",
      entries: step_entries(atlas, steps),
    }
    :blocked(exits) => Section { title: "No route {ends}", entries: blame(atlas, "Blocked", exits) }
    :cut_off(exits) => Section {
      title: "No route {ends}",
      entries: blame(atlas, "Cut off by", exits),
    }
  }
}

fn blame(atlas: Atlas, cause: Str, exits: [Exit]) -> List<Text> {
  exits.map(exit => "{cause}: {report.exit_words(atlas, exit)}")
}

fn step_entries(atlas: Atlas, steps: [Exit]) -> List<Text> {
  labels = marks.labels(atlas)
  forks = atlas.world.forks()
  var entries = List<Text>()
  for index, step in steps {
    var entry = "{index + 1}. {report.exit_words(atlas, step)}"
    if labels.get(step) is some(label) { entry.add(", by {label}") }
    if not atlas.world.exits.has(step.reversed()) { entry.add(", one way") }
    if forks.has(step.way_out()) { entry.add(", not the only exit {step.direction.name}") }

    if atlas.reach.is_point_of_no_return(step) { entry.add(", point of no return") }
    entries.push(entry)
  }

  entries
}
