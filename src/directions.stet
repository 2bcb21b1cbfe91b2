// A journey, in words that staff can pass on to a player.
import ./atlas { Atlas }
import ./journey { Journey }
import ./report { Section }
import ./world { Exit }

pub fn section(atlas: Atlas, trip: Journey) -> Section {
  names = atlas.world.names
  ends = "from {names[trip.request.from]} to {names[trip.request.to]}"
  match trip.answer {
    :route(steps) => Section {
      title: "Route {ends}, {steps.size.with_noun("step", "steps")}",
      entries: step_entries(atlas, steps),
    }
    :no_route => Section { title: "No route {ends}", entries: [] }
  }
}

fn step_entries(atlas: Atlas, steps: [Exit]) -> List<Text> {
  List.filled_by(steps.size, at => "{at + 1}. {report.exit_words(atlas, steps[at])}")
}
