// These tests run the real main on a simulated machine.
import json { Json }
import random
import server/scenarios { CommandResult, run_command, start_command }
import ./audit { Audit }
import ./audit_pounds { in_pounds }
import ./audit_reasons { check_no_plan, check_reasons }
import ./envelope { Corner }
import ./fuel { Entry }
import ./full_size { drawn_flight }
import ./geometry
import ./model { Chart }
import ./samples { feeder, feeder_flight }
import ./trip { Container, EmptyAircraft, Position, Stretch }

fn with_files(aircraft: Str, flight: Str, scene: fn()) {
  scenarios.run(main, autostart: false, files: [("a.json", aircraft), ("f.json", flight)], scene)
}

test "the example's load sheet" with scenarios {
  with_files(feeder, feeder_flight, () => {
    expect run_command("a.json f.json") == CommandResult { exit_code: 1, stdout: feeder_sheet }
  })
}

const feeder_sheet: Str = embed "../examples/feeder-sheet.txt"

test "a flight with everything loaded exits with 0" with scenarios {
  flight = `{"name": "F", "takeoff_fuel_kg": 900, "landing_fuel_kg": 0, "containers": [BOX]}`
  with_files(feeder, flight.replace("BOX", `{"id": "X", "size": "AKE", "weight_kg": 1500}`), () => {
    run = run_command("a.json f.json")
    expect run.exit_code == 0 and not run.stdout.contains("Left behind")
    expect run.stdout.contains("Loaded 1 of 1 container, 1,500 kg. Nothing is left behind.")
  })
}

test "a flight with no containers still has its balance checked" with scenarios {
  // The aft margin falls to 144.7 mm between two entries of the fuel table, and is rounded down.
  ferry = `{"name": "Ferry", "takeoff_fuel_kg": 5000, "landing_fuel_kg": 0, "containers": []}`
  with_files(feeder, ferry, () => {
    run = run_command("a.json f.json")
    expect run.exit_code == 0 and run.stdout.contains("The least aft margin is 144 mm")
  })
}

data WrittenAircraft {
  name: Text = "A",
  empty: EmptyAircraft,
  positions: List<Position>,
  stretches: List<Stretch>,
  fuel_table: List<Entry>,
  envelope: List<Corner>,
}

data WrittenFlight {
  name: Text = "F",
  takeoff_fuel_kg: Int,
  landing_fuel_kg: Int,
  containers: List<Container>,
}

WrittenAircraft is Json
WrittenFlight is Json

fn files_of(made: Chart, trip: Trip) -> (Text, Text) {
  aircraft = WrittenAircraft {
    empty: trip.empty,
    positions: trip.positions,
    stretches: trip.stretches,
    fuel_table: made.table,
    envelope: made.outline,
  }

  flight = WrittenFlight {
    takeoff_fuel_kg: made.takeoff_kg,
    landing_fuel_kg: made.landing_kg,
    containers: trip.containers,
  }

  (json.encode(aircraft), json.encode(flight))
}

fn covers_a_position(trip: Trip, stretch: Stretch) -> Bool {
  trip.positions.any(position => stretch.from_mm <= position.arm_mm <= stretch.to_mm)
}

test "from drawn files, just those with a stretch that covers no position are refused"
    with scenarios {
  var rng = random.new(18), refused = 0
  for _ in 0..200 {
    (made, trip) = drawn_flight(edit rng)
    (aircraft, flight) = files_of(made, trip)
    run = run_with("a.json f.json", aircraft, flight)
    if trip.stretches.first_where(stretch => not covers_a_position(trip, stretch)) is some(first) {
      message = "loadplan: a.json: stretch {first.name} covers no position\n"
      expect run == CommandResult { exit_code: 2, stderr: message }
      refused += 1
    } else {
      expect run.exit_code != 2
    }
  }

  expect 20 < refused < 180
}

// A drawn flight, without the stretches that it would be refused for.
fn accepted_flight(edit rng: random.Rng) -> (Chart, Trip) {
  (made, trip) = drawn_flight(edit rng)
  stretches = trip.stretches.filter(stretch => covers_a_position(trip, stretch))
  (made, Trip { ..trip, stretches })
}

test "from drawn files, the sheet is true and its plan is the heaviest" with scenarios {
  var rng = random.new(each(0..150))
  (made, trip) = accepted_flight(edit rng)
  (aircraft, flight) = files_of(made, trip)
  with_files(aircraft, flight, () => {
    run = run_command("a.json f.json")
    printed = Audit.new(made, trip, run.stdout)
    if geometry.most_cargo_kg(made, trip) is some(most_kg) {
      expect printed.kg == trip.empty.weight_kg + most_kg
      printed.check_weights()
      printed.check_balance()
      is_all_loaded = check_reasons(printed).is_empty()
      expect run.exit_code == if is_all_loaded { 0 } else { 1 }
      expect run.stdout.contains("Nothing is left behind.") == is_all_loaded
      expect run.stdout.contains("No safe plan carries more weight.") != is_all_loaded
    } else {
      _ = check_no_plan(printed)
      expect run.exit_code == 3 and run.stdout.contains("No loading keeps the aircraft inside")
    }
  })
}

test "bad input names its file, and prints no sheet" with scenarios {
  with_files(feeder, feeder_flight.replace("AKE2002", "AKE2001"), () => {
    expect run_command("a.json f.json") == CommandResult {
      exit_code: 2,
      stderr: "loadplan: f.json: container AKE2001 is listed twice\n",
    }

    expect run_command("f.json a.json").stderr.starts_with("loadplan: f.json: ")
    expect run_command("a.json x")
      == CommandResult { exit_code: 2, stderr: "loadplan: x: no such file or folder\n" }
    expect run_command(each("a.json", "a.json f.json --effort 0")).exit_code == 2
  })
}

test "a reader that goes away ends the tool with 141" with scenarios {
  with_files(feeder, feeder_flight, () => {
    process = start_command("a.json f.json")
    process.close_output()
    expect process.wait_for_exit(1m) == 141
  })
}

// Plans a flight of the example feeder, given the JSON of each container.
fn on_feeder(name: Str, containers: [Str], closed: Str = "[]") -> CommandResult {
  run_with("a.json f.json", feeder, flight_file(name, containers, closed))
}

fn flight_file(name: Str, containers: [Str], closed: Str = "[]") -> Text {
  fields = `"takeoff_fuel_kg": 4200, "landing_fuel_kg": 800, "closed_positions": ` + closed
  "\{\"name\": \"{name}\", {fields}, \"containers\": [{containers.join(", ")}]}"
}

pub fn run_with(command: Str, aircraft: Str, flight: Str) -> CommandResult {
  var run = CommandResult { exit_code: 0 }
  with_files(aircraft, flight, () => run = run_command(command))
  run
}

test "a container that's fixed in an unknown position is refused" with scenarios {
  expect on_feeder("FX 208", [`{"id": "AKE1", "size": "AKE", "weight_kg": 600, "position": "Z9"}`])
    == CommandResult {
      exit_code: 2,
      stderr: "loadplan: f.json: container AKE1 is fixed in Z9, but the aircraft has no such position\n",
    }
}

test "from drawn files, --pounds changes nothing but the unit" with scenarios {
  var rng = random.new(each(0..60))
  (made, trip) = accepted_flight(edit rng)
  (aircraft, flight) = files_of(made, trip)
  with_files(aircraft, flight, () => {
    plain = run_command("a.json f.json")
    expect run_command("a.json f.json --pounds")
      == CommandResult { exit_code: plain.exit_code, stdout: in_pounds(plain.stdout) }
  })
}

test "a stretch whose ends are typed in centimeters is refused" with scenarios {
  aircraft = feeder.replace(`"from_mm": 5000, "to_mm": 11000`, `"from_mm": 500, "to_mm": 1100`)
  flight = flight_file("FX 401", [
    `{"id": "PAG1", "size": "PAG", "weight_kg": 3000}`,
    `{"id": "AKE1", "size": "AKE", "weight_kg": 1200}`,
    `{"id": "AKE2", "size": "AKE", "weight_kg": 1500}`,
    `{"id": "AKE3", "size": "AKE", "weight_kg": 1000}`,
  ])

  expect run_with("a.json f.json", aircraft, flight) == CommandResult {
    exit_code: 2,
    stderr: "loadplan: a.json: stretch Forward covers no position\n",
  }
}

test "a stretch may cover just one closed position, at its very end" with scenarios {
  tail = `{"name": "Tail", "from_mm": 17000, "to_mm": 19000, "max_kg": 800}`
  aircraft = feeder.replace(`"max_kg": 3500}`, `"max_kg": 3500}, ` + tail)
  flight = flight_file("FX 402", [`{"id": "AKE1", "size": "AKE", "weight_kg": 900}`], `["E"]`)
  run = run_with("a.json f.json", aircraft, flight)
  expect run.exit_code == 0 and run.stdout == """
    Load plan for FX 402 on Example feeder
    Loaded 1 of 1 container, 900 kg. Nothing is left behind.
    Closed positions: E.

    Position  Container  Size  Instruction  Arm mm  Weight kg  Limit kg  Margin kg
    B         AKE1       AKE   priority 5    9,500        900     1,500        600

    Stretch  From mm   To mm  Cargo kg  Limit kg  Margin kg
    Forward    5,000  11,000       900     3,600      2,700
    Aft       13,000  19,000         0     3,500      3,500
    Tail      17,000  19,000         0       800        800

    Balance  Fuel kg  Total kg   CG mm  Forward margin mm  Aft margin mm
    Takeoff    4,200    17,100  11,998                298            401
    Landing      800    13,700  11,978                277            422

    The center of gravity stays inside the envelope from takeoff to landing.
    The least forward margin is 277 mm, with about 800 kg of fuel aboard.
    The least aft margin is 309 mm, with about 2,278 kg of fuel aboard.
    At its center of gravity, takeoff is 5,900 kg under the envelope's limit.
    The aircraft stays inside the envelope down to 0 kg of fuel, where the fuel table ends.

    """
}

test "a small flight gets its best balanced arrangement, at any effort" with scenarios {
  flight = flight_file("FX 403", [
    `{"id": "PAG1", "size": "PAG", "weight_kg": 1000}`,
    `{"id": "AKE1", "size": "AKE", "weight_kg": 300}`,
    `{"id": "AKE2", "size": "AKE", "weight_kg": 1150}`,
    `{"id": "AKE3", "size": "AKE", "weight_kg": 1400}`,
  ])

  run = run_with(each("a.json f.json", "a.json f.json --effort 1000"), feeder, flight)
  expect run.exit_code == 0 and run.stdout == """
    Load plan for FX 403 on Example feeder
    Loaded 4 of 4 containers, 3,850 kg. Nothing is left behind.

    Position  Container  Size  Arm mm  Weight kg  Limit kg  Margin kg
    A         AKE2       AKE    7,000      1,150     1,200         50
    BC        PAG1       PAG   10,750      1,000     3,000      2,000
    D         AKE3       AKE   14,500      1,400     1,500        100
    E         AKE1       AKE   17,000        300     1,000        700

    Stretch  From mm   To mm  Cargo kg  Limit kg  Margin kg
    Forward    5,000  11,000     2,150     3,600      1,450
    Aft       13,000  19,000     1,700     3,500      1,800

    Balance  Fuel kg  Total kg   CG mm  Forward margin mm  Aft margin mm
    Takeoff    4,200    20,050  12,011                228            389
    Landing      800    16,650  11,997                296            403

    The center of gravity stays inside the envelope from takeoff to landing.
    The least forward margin is 228 mm, with about 4,200 kg of fuel aboard.
    The least aft margin is 310 mm, with about 2,280 kg of fuel aboard.
    At its center of gravity, takeoff is 2,950 kg under the envelope's limit.
    The aircraft stays inside the envelope down to 0 kg of fuel, where the fuel table ends.

    """
}

test "a small flight with instructions gets the best balanced of its best plans" with scenarios {
  run = on_feeder("FX 404", [
    `{"id": "PAG1", "size": "PAG", "weight_kg": 1400, "must_fly": true}`,
    `{"id": "PAG2", "size": "PAG", "weight_kg": 550, "priority": 1}`,
    `{"id": "AKE1", "size": "AKE", "weight_kg": 450}`,
    `{"id": "AKE2", "size": "AKE", "weight_kg": 500}`,
    `{"id": "AKE3", "size": "AKE", "weight_kg": 1340}`,
  ])

  expect run.exit_code == 1 and run.stdout == """
    Load plan for FX 404 on Example feeder
    Loaded 4 of 5 containers, 3,690 kg. No safe plan follows the instructions better.

    Position  Container  Size  Instruction  Arm mm  Weight kg  Limit kg  Margin kg
    A         AKE1       AKE   priority 5    7,000        450     1,200        750
    B         AKE3       AKE   priority 5    9,500      1,340     1,500        160
    CD        PAG1       PAG   must fly     13,250      1,400     3,000      1,600
    E         AKE2       AKE   priority 5   17,000        500     1,000        500

    Left behind  Size  Instruction  Weight kg  Why
    PAG2         PAG   priority 1         550  every position that could take it is filled or overlapped

    Stretch  From mm   To mm  Cargo kg  Limit kg  Margin kg
    Forward    5,000  11,000     1,790     3,600      1,810
    Aft       13,000  19,000     1,900     3,500      1,600

    Balance  Fuel kg  Total kg   CG mm  Forward margin mm  Aft margin mm
    Takeoff    4,200    19,890  12,044                268            356
    Landing      800    16,490  12,036                336            363

    The center of gravity stays inside the envelope from takeoff to landing.
    The least forward margin is 268 mm, with about 4,200 kg of fuel aboard.
    The least aft margin is 273 mm, with about 2,236 kg of fuel aboard.
    At its center of gravity, takeoff is 3,110 kg under the envelope's limit.
    The aircraft stays inside the envelope down to 0 kg of fuel, where the fuel table ends.

    """
}
