// What the command's tests share. They run the real main on a simulated machine.
import server/scenarios { CommandResult, run_command }
import ../main

pub const town = "from,direction,to\nGate,north,Harbor\nHarbor,south,Gate\nGate,down,Mines\n"

pub fn with_tool(scene: fn()) {
  scenarios.run(main.main, autostart: false, files: [("town.csv", town)], scene)
}

pub fn refused(exit_code: u8, message: Str) -> CommandResult {
  CommandResult { exit_code, stderr: "atlas: {message}\n" }
}

fn run_on(rows: Str, options: Str) -> CommandResult {
  run_command("- {options}", input: "from,direction,to\n{rows}")
}

pub fn report_on(rows: Str, options: Str = "") -> CommandResult {
  run_on(rows, "--report {options}")
}

pub fn brief_on(rows: Str, options: Str) -> CommandResult { run_on(rows, "--brief {options}") }

// The two rows of a two-way passage.
pub fn both(from: Str, go: Str, back: Str, to: Str) -> Text {
  "{from},{go},{to}\n{to},{back},{from}\n"
}

// A bridge joins Gate to Keep. So does a way round, which has these zones between Marsh and Ford.
pub fn river(between: List<Text> = []) -> Text {
  bank: List<Text> = ["Marsh"] + between + ["Ford"]
  var rows = both("Gate", "east", "west", "Old Bridge") + both("Old Bridge", "east", "west", "Keep")
  rows.add(both("Gate", "south", "north", "Marsh"))
  for at in 1..bank.size { rows.add(both(bank[at - 1], "east", "west", bank[at])) }
  rows + both("Ford", "north", "south", "Keep")
}
