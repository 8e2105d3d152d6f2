// Runs the command on randomly drawn files, and checks what it prints against the models.
import random
import server/scenarios { CommandResult }
import ../audit { Audit }
import ../audit_pounds { in_pounds }
import ../audit_reasons { check_no_plan, check_reasons }
import ../brute_force
import ../full_size { drawn_flight }
import ../model { Chart }
import ../trip { Stretch, Trip }
import ./files { Aircraft, Cargo, Flight, run_on }

// A drawn flight has no instructions, so this also shows that spelling out the defaults gives none.
fn run_drawn(made: Chart, trip: Trip, command: Str = "a.json f.json") -> CommandResult {
  aircraft = Aircraft {
    name: "A",
    empty: trip.empty,
    positions: trip.positions,
    stretches: trip.stretches,
    fuel_table: made.table,
    envelope: made.outline,
  }

  flight = Flight {
    takeoff_fuel_kg: made.takeoff_kg,
    landing_fuel_kg: made.landing_kg,
    containers: trip.containers.map(container => Cargo {
      id: container.id,
      size: container.size,
      weight_kg: container.weight_kg,
      must_fly: container.must_fly,
      priority: container.priority,
    }),
  }

  run_on(aircraft, flight, command)
}

fn covers_a_position(trip: Trip, stretch: Stretch) -> Bool {
  trip.positions.any(position => stretch.from_mm <= position.arm_mm <= stretch.to_mm)
}

// A drawn flight, without the stretches that it would be refused for.
fn accepted_flight(edit rng: random.Rng) -> (Chart, Trip) {
  (made, trip) = drawn_flight(edit rng)
  stretches = trip.stretches.filter(stretch => covers_a_position(trip, stretch))
  (made, Trip { ..trip, stretches })
}

test "from drawn files, just those with a stretch that covers no position are refused"
    with scenarios {
  var rng = random.new(18), refused = 0
  for _ in 0..200 {
    (made, trip) = drawn_flight(edit rng)
    run = run_drawn(made, trip)
    if trip.stretches.first_where(stretch => not covers_a_position(trip, stretch)) is some(first) {
      message = "loadplan: a.json: stretch {first.name} covers no position\n"
      expect run == CommandResult { exit_code: 2, stderr: message }
      refused += 1
    } else {
      expect run.exit_code != 2
    }
  }

  expect 20 < refused < 180
}

test "from drawn files, the sheet is true and its plan is the heaviest" with scenarios {
  var rng = random.new(each(0..150))
  (made, trip) = accepted_flight(edit rng)
  run = run_drawn(made, trip)
  printed = Audit.new(made, trip, run.stdout)
  if brute_force.most_cargo_kg(made, trip) is some(most_kg) {
    expect printed.kg == trip.empty.weight_kg + most_kg
    printed.check_weights()
    printed.check_balance()
    is_all_loaded = check_reasons(printed).is_empty()
    expect run.exit_code == if is_all_loaded { 0 } else { 1 }
    expect run.stdout.contains("Nothing is left behind.") == is_all_loaded
    expect run.stdout.contains("No safe plan carries more weight.") != is_all_loaded
  } else {
    _ = check_no_plan(printed)
    expect run.exit_code == 3 and run.stdout.contains("No loading keeps the aircraft inside")
  }
}

test "from drawn files, --pounds changes nothing but the unit" with scenarios {
  var rng = random.new(each(0..60))
  (made, trip) = accepted_flight(edit rng)
  plain = run_drawn(made, trip)
  expect run_drawn(made, trip, "a.json f.json --pounds")
    == CommandResult { exit_code: plain.exit_code, stdout: in_pounds(plain.stdout) }
}
