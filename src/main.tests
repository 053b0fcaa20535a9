// The tests in commands/ run the real main on a simulated machine, and this is what they share.
import server/scenarios { CommandResult, run_command }

pub const bay: [u8] = embed "../test/bay.jsonl"
pub const build_bay = "build bay -o map --max-zoom 1 --tile-size 16"
pub const park: [u8] = embed "../test/park.jsonl"
pub const build_park = "build park -o map --max-zoom 0 --tile-size 16"

pub fn with_tool(scene: fn()) {
  scenarios.run(main, autostart: false, files: [("bay", bay), ("park", park)], scene)
}

// Runs the scene after building the bay's map with this size limit.
pub fn with_map(limit: Int, scene: fn()) {
  with_tool(() => {
    expect run_command("{build_bay} --limit {limit}").exit_code == 0
    scene()
  })
}

pub fn printed(text: Str) -> CommandResult { CommandResult { stdout: "{text}\n" } }

pub fn refused(exit_code: u8, message: Str) -> CommandResult {
  CommandResult { exit_code, stderr: "tourtiles: {message}\n" }
}

pub const not_a_map = "--out exists and isn't a map (see --help)"
pub const is_the_input = "--out is the input (see --help)"
