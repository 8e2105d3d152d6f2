import ./input
import ./samples { feeder, feeder_flight, feeder_plan }

// Why the container `id` is left out of this loading, given as each container's position or "-".
fn why(id: Str, names: Str, aircraft: Str = feeder) -> Text {
  plan = feeder_plan(names, aircraft) else panic("the loading is safe")
  why_left(
    plan,
    plan.left_behind.first_where(container => container.id == id) else panic("it's left"),
    :kilograms,
  )
}

test "a container that no position accepts" {
  expect why("PMC3001", "- - - - - -") == "no position accepts this size"
  expect why("PAG1001", "- - - - - -", feeder.replace(": 3000", ": 2599"))
    == "positions for this size take at most 2,599 kg"
}

test "a container with no free position" {
  expect why("AKE2004", "BC D A E - -")
    == "every position that could take it is filled or overlapped"
  expect why("PAG1001", "- C - - - -")
    == "every position that could take it is filled or overlapped"
}

test "each free position is given its own obstacle" {
  expect why(
    "AKE2002",
    "BC D - - - -",
    feeder.replace("3600", "3000").replace(`"cg_mm": 12400`, `"cg_mm": 12300`),
  )
    == "in A it would overload stretch Forward; in E it would take the center of gravity too far aft"
}

test "a container that would make the aircraft too heavy" {
  expect why("AKE2004", "- - - - - -", feeder.replace("23000", "16700").replace("18000", "15000"))
    == "in A or 4 other free positions it would put takeoff 40 kg over the envelope's highest weight"
}

fn why_empty(weight_kg: Int, cg_mm: Int) -> Text {
  aircraft = feeder.replace(`12000, "cg_mm": 12100`, "{weight_kg}, \"cg_mm\": {cg_mm}")
  found = causes.of_no_plan(input.read_trip(aircraft, feeder_flight))
  found.map(cause => why_no_plan(cause, :kilograms)).join("\n")
}

test "why an aircraft can't fly empty" {
  expect why_empty(12_000, 12_100) == ""
  expect why_empty(19_000, 12_100)
    == "With no cargo, takeoff is already 200 kg over the envelope's highest weight."
  expect why_empty(10_000, 12_100)
    == "With no cargo, landing is 200 kg under the envelope's lowest weight."
  expect why_empty(12_000, 11_000)
    == "With no cargo, the center of gravity is too far forward with about 800 kg of fuel aboard."
}
