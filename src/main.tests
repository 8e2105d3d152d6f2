// These tests run the real main on a simulated machine, with the example files just as they are.
// Those on other flights are in src/command/, with a file for each subject.
import server/scenarios { CommandResult, run_command, start_command }
import ./samples { feeder, feeder_flight }

const feeder_sheet: Str = embed "../examples/feeder-sheet.txt"

// The machine has the two texts as a.json and f.json.
pub fn with_files(aircraft: Str, flight: Str, scene: fn()) {
  scenarios.run(main, autostart: false, files: [("a.json", aircraft), ("f.json", flight)], scene)
}

test "the example's load sheet" with scenarios {
  with_files(feeder, feeder_flight, () => {
    expect run_command("a.json f.json") == CommandResult { exit_code: 1, stdout: feeder_sheet }
  })
}

test "a reader that goes away ends the tool with 141" with scenarios {
  with_files(feeder, feeder_flight, () => {
    process = start_command("a.json f.json")
    process.close_output()
    expect process.wait_for_exit(1m) == 141
  })
}
