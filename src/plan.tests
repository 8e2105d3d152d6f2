import ./samples { feeder, feeder_flight, feeder_plan }

// With this envelope, only the structural limits can refuse a loading.
fn unbalanced() -> Text {
  feeder.replace("11700", "0").replace("11900}", "1}").replace("12400}", "30000}")
}

test "a safe loading becomes a plan that names what's left" {
  plan = feeder_plan("BC D - E A -") else panic("it's safe")
  expect plan.placements.map(placed => "{placed.container.id} {placed.position.name}")
    == ["PAG1001 BC", "AKE2001 D", "AKE2003 E", "AKE2004 A"]
  expect plan.left_behind.map(container => container.id) == ["AKE2002", "PMC3001"]
  expect load_of(plan.trip, plan.placements) == Load { kg: 17_250, moment: 209_425_000 }
}

test "a position refuses the wrong size or too much weight" {
  expect feeder_plan("- - - - BC -", unbalanced()) is none
  expect feeder_plan("- A - - - -", unbalanced()) is none
  expect feeder_plan("- A - - - -", unbalanced().replace("1200,", "1350,")) is not none
}

test "floor space is never shared, whichever position lists the overlap" {
  expect feeder_plan(each("- - C C - -", "BC - - - C -", "CD - - - C -"), unbalanced()) is none
  expect feeder_plan("BC - - - D -", unbalanced()) is not none
}

test "a stretch may be exactly full, and includes its ends" {
  expect feeder_plan("BC - A - - -", unbalanced().replace("3600", "3580")) is not none
  expect feeder_plan("BC - A - - -", unbalanced().replace("3600", "3579")) is none
  ends = unbalanced().replace("3600", "3579").replace("11000, \"max", "10750, \"max")
  expect feeder_plan("BC - A - - -", ends.replace(`"from_mm": 5000`, `"from_mm": 7000`)) is none
  expect feeder_plan("BC - A - - -", ends.replace(`"from_mm": 5000`, `"from_mm": 7001`)) is not none
}

test "a loading outside the envelope is refused" {
  expect feeder_plan("- B A - - -") is none
  expect feeder_plan("- B A - - -", unbalanced()) is not none
}

test "a closed position stays empty, but one that overlaps it is open" {
  flight = feeder_flight.replace("800", `800, "closed_positions": ["C"]`)
  expect feeder_plan("- C - - - -", unbalanced(), flight) is none
  expect feeder_plan("BC - - - - -", unbalanced(), flight) is not none
}

test "a fixed container flies in its position, and one that must fly in any" {
  fixed = feeder_flight.replace("980", `980, "position": "B"`)
  expect feeder_plan("- - B - - -", unbalanced(), fixed) is not none
  expect feeder_plan(each("- - C - - -", "- - - - - -"), unbalanced(), fixed) is none

  flying = feeder_flight.replace("980", `980, "must_fly": true`)
  expect feeder_plan("- - C - - -", unbalanced(), flying) is not none
  expect feeder_plan("- C - - - -", unbalanced(), flying) is none
}
