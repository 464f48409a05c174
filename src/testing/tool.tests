// Runs the real main on a simulated machine, and words the answers that several tests expect.
import server/scenarios { CommandResult }
import ../main

pub const spec_cable = "--size 100 '12,101-150;DEAD,25;7,1-25'"

pub fn with_tool(scene: fn()) { scenarios.run(main.main, autostart: false, scene) }

pub fn printed(lines: Str) -> CommandResult { CommandResult { stdout: "{lines}\n" } }

pub fn failed(exit_code: u8, message: Str) -> CommandResult {
  CommandResult { exit_code, stderr: "paircount: {message}\n" }
}

pub fn spare_refusal(change_number: Int, change: Str, pair: Int) -> CommandResult {
  blamed = "change {change_number}, \"{change}\""
  advice = "name all of the damage in one repair"
  failed(1, "{blamed}: an earlier repair took pair {pair} as a spare, so {advice}")
}

pub fn too_few_colors(bundles: Int, listed: Int) -> CommandResult {
  counts = "the cable has {bundles} bundles, but the table has colors for only {listed}"
  failed(2, "{counts}, so it needs more [bundles] or some [super-bundles]")
}
