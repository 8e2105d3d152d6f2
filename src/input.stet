// Reads the aircraft file and the flight file, and refuses what's mistaken or inconsistent.
import json { Json }
import scan
import ./balance { Burn }
import ./envelope { Corner, Envelope, Side }
import ./fuel
import ./trip { Container, EmptyAircraft, Name, Position, Stretch, Trip }
import ./units { Kg }

data AircraftFile {
  name: Name,
  empty: EmptyAircraft,
  positions: List<Position>,
  stretches: List<Stretch>,
  fuel_table: List<fuel.Entry>,
  envelope: List<Corner>,
}

data FlightFile {
  name: Name,
  takeoff_fuel_kg: Kg,
  landing_fuel_kg: Kg,
  containers: List<Container>,
  closed_positions: List<Name> = [],
}

AircraftFile is Json
FlightFile is Json

pub type Source = aircraft | flight
pub data Mistake { source: Source, message: Text }

pub fn read_trip(aircraft_json: Str, flight_json: Str) -> Trip {
  // The trip has the figures that were decoded, with nothing dropped or exchanged.
  claim if succeeds {
    any decode<AircraftFile>(_, text) returned file {
      text == aircraft_json and is_aircraft_of(file, result)
    }
  }

  claim if succeeds {
    any decode<FlightFile>(_, text) returned file {
      text == flight_json and is_flight_of(file, result)
    }
  }

  // Every stretch limits the cargo in some position.
  claim if succeeds {
    every stretch in result.stretches {
      any position in result.positions { stretch.from_mm <= position.arm_mm <= stretch.to_mm }
    }
  }

  aircraft = decode<AircraftFile>(:aircraft, aircraft_json)
  check_distinct(:aircraft, "position", aircraft.positions.map(position => position.name))
  check_distinct(:aircraft, "stretch", aircraft.stretches.map(stretch => stretch.name))
  check_overlaps(aircraft.positions)
  envelope = read_envelope(aircraft.envelope)
  fuel_table = read_fuel_table(aircraft.fuel_table)
  check_stretches(aircraft.stretches, aircraft.positions)

  flight = decode<FlightFile>(:flight, flight_json)
  check_distinct(:flight, "container", flight.containers.map(container => container.id))
  check_fuel(flight, fuel_table)
  check_instructions(flight, aircraft.positions)

  Trip {
    aircraft: aircraft.name,
    flight: flight.name,
    empty: aircraft.empty,
    positions: aircraft.positions,
    stretches: aircraft.stretches,
    burn: Burn {
      envelope,
      fuel: fuel_table,
      takeoff_kg: flight.takeoff_fuel_kg,
      landing_kg: flight.landing_fuel_kg,
    },
    containers: flight.containers,
    closed_positions: flight.closed_positions,
  }
}

spec fn is_aircraft_of(file: AircraftFile, trip: Trip) -> Bool {
  trip.empty == file.empty
    and trip.positions == file.positions
    and trip.stretches == file.stretches
    and trip.burn.envelope.outline == file.envelope
    and trip.burn.fuel.joins(file.fuel_table)
}

spec fn is_flight_of(file: FlightFile, trip: Trip) -> Bool {
  trip.containers == file.containers
    and trip.closed_positions == file.closed_positions
    and trip.burn.takeoff_kg == file.takeoff_fuel_kg
    and trip.burn.landing_kg == file.landing_fuel_kg
}

// Unknown fields are refused, since a misspelled "overlaps" would otherwise remove a rule.
fn decode<T: Json + Owned>(source: Source, text: Str) -> T {
  json.decode_strict<T>(text) catch e {
    // The library gives the line itself for a few kinds of error.
    if e.offset is some(at) and not "{e.reason}".contains("line {scan.position(text, at).line}") {
      fail Mistake { source, message: "line {scan.position(text, at).line}: {e}" }
    }

    fail Mistake { source, message: "{e}" }
  }
}

fn check_distinct(source: Source, kind: Str, names: [Name]) {
  var seen = Set<Text>()
  for name in names {
    if seen.has(name) {
      fail Mistake { source, message: "{kind} {name} is listed twice" }
    }

    seen.add(name)
  }
}

fn check_overlaps(positions: [Position]) {
  for position in positions {
    for name in position.overlaps {
      if name == position.name or not positions.any(other => other.name == name) {
        fail Mistake {
          source: :aircraft,
          message: "position {position.name} overlaps {name}, but no other position has that name",
        }
      }
    }
  }
}

// A stretch that covers nothing limits nothing, so its ends were most likely mistyped.
fn check_stretches(stretches: [Stretch], positions: [Position]) {
  for stretch in stretches {
    if not positions.any(position => stretch.includes(position)) {
      fail Mistake { source: :aircraft, message: "stretch {stretch.name} covers no position" }
    }
  }
}

fn read_envelope(outline: [Corner]) -> Envelope {
  Envelope.new(outline) catch e {
    message = match e {
      :too_few_corners => "the envelope needs at least three different corners"
      :touches_itself(a, b) => "the envelope's side {side_text(a)} runs into its side {side_text(b)}, so check that the corners go around it in order"
    }

    fail Mistake { source: :aircraft, message }
  }
}

fn side_text(side: Side) -> Text {
  "from ({side.from.weight_kg} kg, {side.from.cg_mm} mm) to ({side.to.weight_kg} kg, {side.to.cg_mm} mm)"
}

fn read_fuel_table(entries: [fuel.Entry]) -> fuel.Table {
  fuel.Table.new(entries) catch e {
    message = match e {
      :too_few_entries => "the fuel table needs at least two entries"
      :out_of_order(entry) =>
        "the fuel table's entry for {entry.fuel_kg} kg must have more fuel than the one before it"
    }

    fail Mistake { source: :aircraft, message }
  }
}

// The fuel's balance point is never guessed beyond the ends of the table.
fn check_fuel(flight: FlightFile, fuel_table: fuel.Table) {
  (takeoff_kg, landing_kg) = (flight.takeoff_fuel_kg, flight.landing_fuel_kg)
  if landing_kg > takeoff_kg {
    fail Mistake { source: :flight, message: "the landing fuel is more than the takeoff fuel" }
  }

  (least_kg, most_kg) = (fuel_table.least_kg(), fuel_table.most_kg())
  if landing_kg < least_kg or takeoff_kg > most_kg {
    fail Mistake {
      source: :flight,
      message: "the fuel burns from {takeoff_kg} to {landing_kg} kg, but the aircraft's fuel table only covers {least_kg} to {most_kg} kg",
    }
  }
}

// Instructions that can't be followed aren't mistakes, since the sheet explains them.
fn check_instructions(flight: FlightFile, positions: [Position]) {
  check_distinct(:flight, "closed position", flight.closed_positions)
  known = Set.of(positions.map(position => position.name))
  for name in flight.closed_positions {
    if not known.has(name) {
      fail Mistake {
        source: :flight,
        message: "{name} is closed, but the aircraft has no such position",
      }
    }
  }

  for container in flight.containers {
    if container.position is some(name) and not known.has(name) {
      fail Mistake {
        source: :flight,
        message: "container {container.id} is fixed in {name}, but the aircraft has no such position",
      }
    }
  }
}
