import ./model
import ./samples { burn_of, chart, random_chart, random_trip }
import ./trip { Container, EmptyAircraft, Name, Position, Stretch, Trip }

fn best_cargo_kg(trip: Trip, rounds: Size, steps: Int) -> Int? {
  var draft = Draft.new(trip), best: Proposal? = none
  _ = draft.offer(edit best)
  for round in 0..rounds { search(edit draft, edit best, round, steps) }

  expect draft.cargo_kg == 0
    and draft.overload_kg == 0
    and draft.free_count() == trip.positions.size
  best?.cargo_kg
}

test "annealing alone finds the heaviest plan of a small flight" {
  var rng = random.new(4)
  for _ in 0..1500 {
    made = random_chart(edit rng) else continue
    trip = random_trip(edit rng, made)
    expect best_cargo_kg(trip, 12, 500) == model.most_cargo_kg(made, trip)
  }
}

// Builds a 40-position aircraft around a full load, so that the load only just fits: each stretch
// has 1% to spare, and the envelope is 20 mm wide. The overlapping center positions are a trap.
fn tight_trip(seed: Int) -> Trip {
  var rng = random.new(seed)
  var positions = List<Position>(), containers = List<Container>(), stretches = List<Stretch>()
  var kg = 100_000, moment = 0
  for zone in 0..5 {
    from_mm = 10_000 * zone - 25_000
    var zone_kg = 0
    for slot in 0..8 {
      (name, arm_mm) = ("{zone}-{slot}", from_mm + 1000 + 2500 * (slot / 2))
      size = if rng.chance(0.5) { "PAG" } else { "PMC" }
      weight_kg = 500 + rng.below(4000)
      positions.push(Position { name, arm_mm, max_kg: weight_kg + rng.below(1500), sizes: [size] })
      containers.push(Container { id: "C{name}", size, weight_kg })
      zone_kg += weight_kg
      moment += weight_kg * arm_mm
    }

    overlaps: List<Name> = ["{zone}-0", "{zone}-1"]
    positions.push(Position {
      name: "{zone}-C",
      arm_mm: from_mm + 1000,
      max_kg: 9000,
      sizes: ["PAG", "PMC"],
      overlaps,
    })

    stretches.push(Stretch {
      name: "Z{zone}",
      from_mm,
      to_mm: from_mm + 9999,
      max_kg: zone_kg * 101 / 100,
    })

    kg += zone_kg
  }

  rng.shuffle(edit containers)
  cg_mm = moment / kg
  outline = [
    (90_000, cg_mm - 10),
    (400_000, cg_mm - 10),
    (400_000, cg_mm + 10),
    (90_000, cg_mm + 10),
  ]
  burn = burn_of(chart(outline, [(0, cg_mm), (50_000, cg_mm)], 50_000, 5000))
  empty = EmptyAircraft { weight_kg: 100_000, cg_mm: 0 }
  Trip { aircraft: "A", flight: "F", empty, positions, stretches, burn, containers }
}

test "a large load that only just fits is found" {
  trip = tight_trip(each(0..8))
  expect best_cargo_kg(trip, 12, 200_000) == trip.containers.sum(container => container.weight_kg)
}
