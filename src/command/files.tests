// Writes the command's two files, and runs it on them. The tests in this folder share these.
import json { Json }
import server/scenarios { CommandResult, run_command }
import ../envelope { Corner }
import ../fuel { Entry }
import ../main { with_files }
import ../samples
import ../trip { EmptyAircraft, Position, Stretch }

pub data Aircraft is Json {
  name: Text,
  empty: EmptyAircraft,
  positions: List<Position>,
  stretches: List<Stretch>,
  fuel_table: List<Entry>,
  envelope: List<Corner>,
}

// A field that's none is left out of the file, here and in `Cargo`.
pub data Flight is Json {
  name: Text = "F",
  takeoff_fuel_kg: Int = 4200,
  landing_fuel_kg: Int = 800,
  closed_positions: List<Text>? = none,
  containers: List<Cargo>,
}

// A container as a planner writes it. It isn't the program's type, so it has none of its defaults.
pub data Cargo {
  id: Text,
  size: Text,
  weight_kg: Int,
  position: Text? = none,
  must_fly: Bool? = none,
  priority: Int? = none,
}

// The two files in examples/.
pub const feeder: Aircraft = json.try_decode<Aircraft>(samples.feeder) else panic("it's valid")

pub const feeder_flight: Flight =
  json.try_decode<Flight>(samples.feeder_flight) else panic("it's valid")

pub fn run_on(aircraft: Aircraft, flight: Flight, command: Str = "a.json f.json") -> CommandResult {
  var run = CommandResult { exit_code: 0 }
  with_files(json.encode(aircraft), json.encode(flight), () => run = run_command(command))
  run
}
