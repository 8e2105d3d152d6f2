import ./samples { feeder, feeder_flight }

fn mistake(aircraft_json: Str, flight_json: Str) -> Text {
  _ = read_trip(aircraft_json, flight_json) catch e { return "{e.source}: {e.message}" }
  "accepted"
}

fn aircraft_with(before: Str, after: Str) -> Text {
  mistake(feeder.replace(before, after), feeder_flight)
}

fn flight_with(before: Str, after: Str) -> Text {
  mistake(feeder, feeder_flight.replace(before, after))
}

test "each figure is read into its place" {
  trip = read_trip(feeder, feeder_flight)
  expect trip.aircraft == "Example feeder" and trip.flight == "FX 101"
  expect trip.empty == EmptyAircraft { weight_kg: 12_000, cg_mm: 12_100 }
  expect trip.positions[5]
    == Position { name: "BC", arm_mm: 10_750, max_kg: 3000, sizes: ["PAG"], overlaps: ["B", "C"] }
  expect trip.stretches[1] == Stretch { name: "Aft", from_mm: 13_000, to_mm: 19_000, max_kg: 3500 }
  expect trip.burn.takeoff_kg == 4200 and trip.burn.landing_kg == 800
  expect trip.containers[1] == Container { id: "AKE2001", size: "AKE", weight_kg: 1350 }
}

test "a mistake in the aircraft file is explained" {
  expect aircraft_with(`"overlaps"`, `"overlap"`)
    == `aircraft: "positions[5]": line 10: overlap isn't allowed here. Did you mean overlaps?`
  expect aircraft_with(`"name": "B"`, `"name": "A"`) == "aircraft: position A is listed twice"
  expect aircraft_with("Forward", "Aft") == "aircraft: stretch Aft is listed twice"
  expect aircraft_with(`["B", "C"]`, `["b", "C"]`)
    == "aircraft: position BC overlaps b, but no other position has that name"
  expect aircraft_with(`["B", "C"]`, `["BC"]`)
    == "aircraft: position BC overlaps BC, but no other position has that name"
  expect aircraft_with(`"fuel_kg": 5000`, `"fuel_kg": 500`)
    == "aircraft: the fuel table's entry for 500 kg must have more fuel than the one before it"
  expect aircraft_with(`18000, "cg_mm": 11700`, `18000, "cg_mm": 12700`).starts_with(
    "aircraft: the envelope's side from (11000 kg, 11700 mm) to (18000 kg, 12700 mm) runs into"
  )
}

test "a mistake in the flight file is explained" {
  expect flight_with("AKE2002", "AKE2001") == "flight: container AKE2001 is listed twice"
  expect flight_with("800", "4201") == "flight: the landing fuel is more than the takeoff fuel"
  expect flight_with("4200", "5001")
    == "flight: the fuel burns from 5001 to 800 kg, but the aircraft's fuel table only covers 0 to 5000 kg"
  expect aircraft_with(`"fuel_kg": 0`, `"fuel_kg": 801`)
    == "flight: the fuel burns from 4200 to 800 kg, but the aircraft's fuel table only covers 801 to 5000 kg"
}

test "a weight must be a whole number of kilograms in range" {
  expect flight_with("980", each("0", "-5", "1000001", "980.5", "null"))
    .starts_with(`flight: line 8: "containers[2].weight_kg": `)
}

test "a name can't be blank, padded or able to forge a line of the sheet" {
  expect flight_with("AKE2002", each("", "AKE2001 ", `A\nB`, `\u001b[2J`))
    == `flight: line 8: "containers[2].id": must be visible text on one line, with no space at either end`
}

test "a name can't be invisible, or hide a difference from another" {
  hidden = each(`\u200b`, `AKE2001\u200b`, `AKE\u00ad2001`, `AKE\u00a02001`)
  expect flight_with("AKE2002", hidden).starts_with(`flight: line 8: "containers[2].id": `)
  expect flight_with(`"PAG"`, `"PAG\ufeff"`).starts_with(`flight: line 6: "containers[0].size": `)
}

test "a stretch can't run backward" {
  expect aircraft_with("19000", "1900")
    == `aircraft: line 15: "stretches[1]": has a from_mm that's aft of its to_mm`
}

test "a priority is a whole number from 1 to 9, and is 5 if absent" {
  trip = read_trip(
    feeder,
    feeder_flight.replace("980", `980, "priority": 1`).replace("760", `760, "priority": 9`),
  )
  expect trip.containers.map(container => container.priority) == [5, 5, 1, 9, 5, 5]
  expect flight_with("980", `980, "priority": ` + each("0", "10", "-1", "2.5", "null", `"1"`))
    .starts_with(`flight: line 8: "containers[2].priority": `)
}

fn closing(names: Str) -> Text { flight_with("800", `800, "closed_positions": ` + names) }

test "a closed position has to be the aircraft's, and be listed once" {
  expect closing(each("[]", `["E", "BC"]`)) == "accepted"
  expect closing(`["E", "c"]`) == "flight: c is closed, but the aircraft has no such position"
  expect closing(`["E", "C", "E"]`) == "flight: closed position E is listed twice"
}
