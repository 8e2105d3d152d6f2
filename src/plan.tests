import ./input
import ./samples { feeder, feeder_flight }

// Checks a loading of the example flight, given as each container's position or "-".
fn check(names: Str, aircraft: Str = feeder, flight: Str = feeder_flight) -> Plan? {
  trip = input.read_trip(aircraft, flight)
  Plan.checked(trip, names.words().map(name => trip.positions.find_where(p => p.name == name)))
}

// With this envelope, only the structural limits can refuse a loading.
fn unbalanced() -> Text {
  feeder.replace("11700", "0").replace("11900}", "1}").replace("12400}", "30000}")
}

test "a safe loading becomes a plan that names what's left" {
  plan = check("BC D - E A -") else panic("it's safe")
  expect plan.placements.map(placed => "{placed.container.id} {placed.position.name}")
    == ["PAG1001 BC", "AKE2001 D", "AKE2003 E", "AKE2004 A"]
  expect plan.left_behind.map(container => container.id) == ["AKE2002", "PMC3001"]
  expect load_of(plan.trip, plan.placements) == Load { kg: 17_250, moment: 209_425_000 }
}

test "a position refuses the wrong size or too much weight" {
  expect check("- - - - BC -", unbalanced()) is none
  expect check("- A - - - -", unbalanced()) is none
  expect check("- A - - - -", unbalanced().replace("1200,", "1350,")) is not none
}

test "floor space is never shared, whichever position lists the overlap" {
  expect check(each("- - C C - -", "BC - - - C -", "CD - - - C -"), unbalanced()) is none
  expect check("BC - - - D -", unbalanced()) is not none
}

test "a stretch may be exactly full, and includes its ends" {
  expect check("BC - A - - -", unbalanced().replace("3600", "3580")) is not none
  expect check("BC - A - - -", unbalanced().replace("3600", "3579")) is none
  ends = unbalanced().replace("3600", "3579").replace("11000, \"max", "10750, \"max")
  expect check("BC - A - - -", ends.replace(`"from_mm": 5000`, `"from_mm": 7000`)) is none
  expect check("BC - A - - -", ends.replace(`"from_mm": 5000`, `"from_mm": 7001`)) is not none
}

test "a loading outside the envelope is refused" {
  expect check("- B A - - -") is none
  expect check("- B A - - -", unbalanced()) is not none
}

test "a closed position stays empty, but one that overlaps it is open" {
  flight = feeder_flight.replace("800", `800, "closed_positions": ["C"]`)
  expect check("- C - - - -", unbalanced(), flight) is none
  expect check("BC - - - - -", unbalanced(), flight) is not none
}

test "a fixed container flies in its position, and one that must fly in any" {
  fixed = feeder_flight.replace("980", `980, "position": "B"`)
  expect check("- - B - - -", unbalanced(), fixed) is not none
  expect check(each("- - C - - -", "- - - - - -"), unbalanced(), fixed) is none

  flying = feeder_flight.replace("980", `980, "must_fly": true`)
  expect check("- - C - - -", unbalanced(), flying) is not none
  expect check("- C - - - -", unbalanced(), flying) is none
}
