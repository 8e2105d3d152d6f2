// Inputs that several modules' tests share.
import random
import ./balance { Burn, Load }
import ./envelope { Corner, Envelope }
import ./fuel
import ./input
import ./model { Chart }
import ./plan { Plan }
import ./trip { Container, EmptyAircraft, Position, Stretch, Trip }

pub const box: List<(Int, Int)> = [(100, -100), (300, -100), (300, 100), (100, 100)]

pub fn chart(
  outline: [(Int, Int)],
  entries: [(Int, Int)],
  takeoff_kg: Int,
  landing_kg: Int,
) -> Chart {
  Chart {
    outline: outline.map(((weight_kg, cg_mm)) => Corner { weight_kg, cg_mm }),
    table: entries.map(((fuel_kg, arm_mm)) => fuel.Entry { fuel_kg, arm_mm }),
    takeoff_kg,
    landing_kg,
  }
}

pub fn burn_of(chart: Chart) -> Burn {
  Burn {
    envelope: Envelope.new(chart.outline),
    fuel: fuel.Table.new(chart.table),
    takeoff_kg: chart.takeoff_kg,
    landing_kg: chart.landing_kg,
  }
}

pub fn load_at(kg: Int, cg_mm: Int) -> Load { Load { kg, moment: kg * cg_mm } }

// A small chart whose outline has any shape, or none if the outline crosses itself.
pub fn random_chart(edit rng: random.Rng) -> Chart? {
  outline = List.filled_by(3 + rng.below(5), _ => (4 + 4 * rng.below(5), 10 * rng.below(7) - 30))
  entries = [0, 1 + rng.below(7), 8].map(fuel_kg => (fuel_kg, rng.below(161) - 80))
  (a, b) = (rng.below(9), rng.below(9))
  made = chart(outline, entries, max(a, b), min(a, b))
  _ = burn_of(made) catch _ { return none }
  made
}

pub const feeder: Str = embed "../examples/feeder.json"
pub const feeder_flight: Str = embed "../examples/feeder-flight.json"

// Checks a loading of the example flight, given as each container's position or "-".
pub fn feeder_plan(names: Str, aircraft: Str = feeder, flight: Str = feeder_flight) -> Plan? {
  trip = input.read_trip(aircraft, flight)
  Plan.checked(
    trip,
    names.words().map(name => trip.positions.find_where(position => position.name == name)),
  )
}

// A trip with no stretches or overlaps, in which every container fits every position.
pub fn open_trip(made: Chart, empty: EmptyAircraft, arms_mm: [Int], weights_kg: [Int]) -> Trip {
  max_kg = weights_kg.max() else panic("there's a container")
  Trip {
    aircraft: "A",
    flight: "F",
    empty,
    positions: List.filled_by(arms_mm.size, i => {
      Position { name: "P{i}", arm_mm: arms_mm[i], max_kg, sizes: ["S"] }
    }),
    stretches: [],
    burn: burn_of(made),
    containers: List.filled_by(weights_kg.size, i => {
      Container { id: "C{i}", size: "S", weight_kg: weights_kg[i] }
    }),
  }
}

// A trip that's small enough to try every loading of, in which each rule often matters.
pub fn random_trip(edit rng: random.Rng, made: Chart) -> Trip {
  sizes = ["S", "S", "L"]
  var positions = List<Position>()
  for i in 0..rng.below(6) {
    positions.push(Position {
      name: "P{i}",
      arm_mm: 20 * rng.below(9) - 80,
      max_kg: 2 + rng.below(5),
      sizes: List.filled_by(1 + rng.below(2), _ => sizes[rng.below(3)]),
      overlaps: if i > 0 and rng.chance(0.3) { ["P{rng.below(i)}"] } else { [] },
    })
  }

  stretches = List.filled_by(rng.below(3), i => {
    from_mm = 20 * rng.below(6) - 80
    Stretch { name: "Z{i}", from_mm, to_mm: from_mm + 20 * rng.below(6), max_kg: rng.below(8) }
  })

  containers = List.filled_by(rng.below(6), i => {
    Container { id: "C{i}", size: sizes[rng.below(3)], weight_kg: 1 + rng.below(5) }
  })

  empty = EmptyAircraft { weight_kg: 2 + rng.below(8), cg_mm: rng.below(41) - 20 }
  Trip { aircraft: "A", flight: "F", empty, positions, stretches, burn: burn_of(made), containers }
}

// The same trip, with instructions of any kind. A few priorities are common, so that some are
// shared.
pub fn instructed(edit rng: random.Rng, take trip: Trip) -> Trip {
  priorities = List.filled_by(1 + rng.below(5), _ => rng.between(1, 9))
  (fixed_share, flying_share) = ([0.0, 0.0, 0.15, 0.5][rng.below(4)], [0.0, 0.2][rng.below(2)])
  for edit container in trip.containers {
    container.priority = priorities[rng.below(priorities.size)]
    container.must_fly = rng.chance(flying_share)
    if rng.chance(fixed_share) {
      // Most are fixed where they fit.
      is_careful = rng.chance(0.8)
      names = trip.positions
        .filter(position => not is_careful or position.accepts(container))
        .map(position => position.name)
      if not names.is_empty() { container.position = names[rng.below(names.size)] }
    }
  }

  for position in trip.positions {
    if rng.chance(0.15) { trip.closed_positions.push(position.name) }
  }

  rng.shuffle(edit trip.closed_positions)
  trip
}
