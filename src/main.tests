// These tests run the real main on a simulated machine.
import json { Json }
import random
import server/scenarios { CommandResult, run_command, start_command }
import ./audit { Audit }
import ./audit_pounds { in_pounds }
import ./audit_reasons { check_no_plan, check_reasons }
import ./envelope { Corner }
import ./fuel { Entry }
import ./full_size { drawn_flight }
import ./geometry
import ./model { Chart }
import ./samples { feeder, feeder_flight }
import ./trip { Container, EmptyAircraft, Position, Stretch }

fn with_files(aircraft: Str, flight: Str, scene: fn()) {
  scenarios.run(main, autostart: false, files: [("a.json", aircraft), ("f.json", flight)], scene)
}

test "the example's load sheet" with scenarios {
  with_files(feeder, feeder_flight, () => {
    expect run_command("a.json f.json") == CommandResult { exit_code: 1, stdout: feeder_sheet }
  })
}

const feeder_sheet: Str = embed "../examples/feeder-sheet.txt"

data WrittenAircraft {
  name: Text = "A",
  empty: EmptyAircraft,
  positions: List<Position>,
  stretches: List<Stretch>,
  fuel_table: List<Entry>,
  envelope: List<Corner>,
}

data WrittenFlight {
  name: Text = "F",
  takeoff_fuel_kg: Int,
  landing_fuel_kg: Int,
  containers: List<Container>,
}

WrittenAircraft is Json
WrittenFlight is Json

fn files_of(made: Chart, trip: Trip) -> (Text, Text) {
  aircraft = WrittenAircraft {
    empty: trip.empty,
    positions: trip.positions,
    stretches: trip.stretches,
    fuel_table: made.table,
    envelope: made.outline,
  }

  flight = WrittenFlight {
    takeoff_fuel_kg: made.takeoff_kg,
    landing_fuel_kg: made.landing_kg,
    containers: trip.containers,
  }

  (json.encode(aircraft), json.encode(flight))
}

fn covers_a_position(trip: Trip, stretch: Stretch) -> Bool {
  trip.positions.any(position => stretch.from_mm <= position.arm_mm <= stretch.to_mm)
}

test "from drawn files, just those with a stretch that covers no position are refused"
    with scenarios {
  var rng = random.new(18), refused = 0
  for _ in 0..200 {
    (made, trip) = drawn_flight(edit rng)
    (aircraft, flight) = files_of(made, trip)
    run = run_with("a.json f.json", aircraft, flight)
    if trip.stretches.first_where(stretch => not covers_a_position(trip, stretch)) is some(first) {
      message = "loadplan: a.json: stretch {first.name} covers no position\n"
      expect run == CommandResult { exit_code: 2, stderr: message }
      refused += 1
    } else {
      expect run.exit_code != 2
    }
  }

  expect 20 < refused < 180
}

// A drawn flight, without the stretches that it would be refused for.
fn accepted_flight(edit rng: random.Rng) -> (Chart, Trip) {
  (made, trip) = drawn_flight(edit rng)
  stretches = trip.stretches.filter(stretch => covers_a_position(trip, stretch))
  (made, Trip { ..trip, stretches })
}

test "from drawn files, the sheet is true and its plan is the heaviest" with scenarios {
  var rng = random.new(each(0..150))
  (made, trip) = accepted_flight(edit rng)
  (aircraft, flight) = files_of(made, trip)
  with_files(aircraft, flight, () => {
    run = run_command("a.json f.json")
    printed = Audit.new(made, trip, run.stdout)
    if geometry.most_cargo_kg(made, trip) is some(most_kg) {
      expect printed.kg == trip.empty.weight_kg + most_kg
      printed.check_weights()
      printed.check_balance()
      is_all_loaded = check_reasons(printed).is_empty()
      expect run.exit_code == if is_all_loaded { 0 } else { 1 }
      expect run.stdout.contains("Nothing is left behind.") == is_all_loaded
      expect run.stdout.contains("No safe plan carries more weight.") != is_all_loaded
    } else {
      _ = check_no_plan(printed)
      expect run.exit_code == 3 and run.stdout.contains("No loading keeps the aircraft inside")
    }
  })
}

test "a reader that goes away ends the tool with 141" with scenarios {
  with_files(feeder, feeder_flight, () => {
    process = start_command("a.json f.json")
    process.close_output()
    expect process.wait_for_exit(1m) == 141
  })
}

pub fn run_with(command: Str, aircraft: Str, flight: Str) -> CommandResult {
  var run = CommandResult { exit_code: 0 }
  with_files(aircraft, flight, () => run = run_command(command))
  run
}

test "from drawn files, --pounds changes nothing but the unit" with scenarios {
  var rng = random.new(each(0..60))
  (made, trip) = accepted_flight(edit rng)
  (aircraft, flight) = files_of(made, trip)
  with_files(aircraft, flight, () => {
    plain = run_command("a.json f.json")
    expect run_command("a.json f.json --pounds")
      == CommandResult { exit_code: plain.exit_code, stdout: in_pounds(plain.stdout) }
  })
}
