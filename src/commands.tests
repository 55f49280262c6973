// Command lines and helpers for the tests that run the real main on a simulated machine. Those are
// in main.tests and the main_*.tests files.
import server/scenarios { CommandResult, read_file }
import ./main

// These are the jobs of the same names in samples.tests. A later option replaces an earlier one, so
// a test adds only what it changes.
pub const house =
  "--height 2700 --length 4500 --width 3000 --opening-length 3800 --opening-width 2200 "
    + "--floor-depth 250 --stair-width 900 --min-riser 150 --max-riser 200 --min-going 240 "
    + "--max-going 320 --headroom 2000 --lower-finish 15 --upper-finish 20 --tread 30 "
    + "--riser-board 15 --nosing 25"

pub const readme_job = "{house} --length 3000 --width 2600 --opening-length 3000"

// Its sheet has steps of 180, 181 and 180, on seats of 165 and 346.
pub const three_steps = "{house} --height 536"

pub const drawings: List<Text> = ["plan.svg", "side.svg", "boards.svg"]

pub fn with_tool(scene: fn()) { scenarios.run(main.main, autostart: false, scene) }

pub fn refused(lines: Str) -> CommandResult {
  CommandResult {
    exit_code: 1,
    stderr: "stairs: no stair keeps every limit. These came nearest:\n{lines}\n",
  }
}

pub fn read_saved(path: Str) -> Text { read_file(path) else panic("it's saved") }
