import ./brute_force
import ./geometry
import ./model
import ./samples { burn_of, chart, instructed, random_chart, random_trip }
import ./trip { Container, EmptyAircraft, Name, Position, Stretch, Trip }

fn best_cargo_kg(trip: Trip, rounds: Size, steps: Int) -> Int? {
  annealed(trip, rounds, steps)?.score.kg_by_rank.sum()
}

fn best_merit(trip: Trip, rounds: Size, steps: Int) -> List<Int>? {
  places: List<Int?> =
    (try annealed(trip, rounds, steps)).places.map(place => place.map(at => Int(at)))
  expect model.follows_instructions(trip, places)
  model.merit(trip, places)
}

fn annealed(trip: Trip, rounds: Size, steps: Int) -> Proposal? {
  var draft = Draft.new(trip), best: Proposal? = none
  _ = draft.offer(edit best)
  for round in 0..rounds { search(edit draft, edit best, round, steps) }

  expect draft.cargo_kg == 0
    and draft.overload_kg == 0
    and draft.free_count() == trip.positions.size
  best
}

test "annealing alone finds the heaviest plan of a small flight" {
  var rng = random.new(4)
  for _ in 0..1500 {
    made = random_chart(edit rng) else continue
    trip = random_trip(edit rng, made)
    expect best_cargo_kg(trip, 12, 500) == model.most_cargo_kg(made, trip)
  }
}

// Builds a 40-position aircraft around a full load, so that the load only just fits: each stretch
// has 1% to spare, and the envelope is 20 mm wide. The overlapping center positions are a trap.
fn tight_trip(seed: Int) -> Trip {
  var rng = random.new(seed)
  var positions = List<Position>(), containers = List<Container>(), stretches = List<Stretch>()
  var kg = 100_000, moment = 0
  for zone in 0..5 {
    from_mm = 10_000 * zone - 25_000
    var zone_kg = 0
    for slot in 0..8 {
      (name, arm_mm) = ("{zone}-{slot}", from_mm + 1000 + 2500 * (slot / 2))
      size = if rng.chance(0.5) { "PAG" } else { "PMC" }
      weight_kg = 500 + rng.below(4000)
      positions.push(Position { name, arm_mm, max_kg: weight_kg + rng.below(1500), sizes: [size] })
      containers.push(Container { id: "C{name}", size, weight_kg })
      zone_kg += weight_kg
      moment += weight_kg * arm_mm
    }

    overlaps: List<Name> = ["{zone}-0", "{zone}-1"]
    positions.push(Position {
      name: "{zone}-C",
      arm_mm: from_mm + 1000,
      max_kg: 9000,
      sizes: ["PAG", "PMC"],
      overlaps,
    })

    stretches.push(Stretch {
      name: "Z{zone}",
      from_mm,
      to_mm: from_mm + 9999,
      max_kg: zone_kg * 101 / 100,
    })

    kg += zone_kg
  }

  rng.shuffle(edit containers)
  cg_mm = moment / kg
  outline = [
    (90_000, cg_mm - 10),
    (400_000, cg_mm - 10),
    (400_000, cg_mm + 10),
    (90_000, cg_mm + 10),
  ]
  burn = burn_of(chart(outline, [(0, cg_mm), (50_000, cg_mm)], 50_000, 5000))
  empty = EmptyAircraft { weight_kg: 100_000, cg_mm: 0 }
  Trip { aircraft: "A", flight: "F", empty, positions, stretches, burn, containers }
}

test "a large load that only just fits is found" {
  trip = tight_trip(each(0..8))
  expect best_cargo_kg(trip, 12, 200_000) == trip.containers.sum(container => container.weight_kg)
}

// Builds an aircraft around a safe part load, and gives it far more cargo than that. The envelope
// hugs that load's burn. Above it, it goes on for 200 tonnes, but tapers, steps in or forks, so
// that heavier loadings come near to being safe. Also returns the part load's weight. Its
// containers are listed first.
fn crowded_trip(edit rng: random.Rng) -> (Trip, Int) {
  positions = List.filled_by(20, i => {
    Position { name: "P{i}", arm_mm: 2000 * i - 19_000, max_kg: 5000, sizes: ["PMC"] }
  })

  containers = List.filled_by(30, i => {
    Container { id: "C{i}", size: "PMC", weight_kg: rng.between(1000, 4500) }
  })

  var arms = positions.map(position => position.arm_mm)
  rng.shuffle(edit arms)
  aboard = rng.between(4, 9)
  cargo_kg = containers[..aboard].sum(container => container.weight_kg)
  cargo_moment = List.filled_by(aboard, i => containers[i].weight_kg * arms[i]).sum()

  // The load balances at about 0 mm, and the fuel takes that up to `travel_mm` either way.
  empty = EmptyAircraft { weight_kg: 60_000, cg_mm: -cargo_moment / 60_000 }
  (kg, moment) = (60_000 + cargo_kg, 60_000 * empty.cg_mm + cargo_moment)
  travel_mm = rng.between(100, 500)
  entries = [
    (0, 0),
    (15_000, travel_mm * (kg + 15_000) / 15_000),
    (30_000, -travel_mm * (kg + 30_000) / 30_000),
  ]

  (edge_mm, takeoff_kg, top_kg) = (travel_mm + rng.between(5, 30), kg + 30_000, kg + 230_000)
  inner_mm = rng.between(-travel_mm / 2, 0)
  above: List<(Int, Int)> = match rng.below(3) {
    0 => [(top_kg, edge_mm - 1)]
    1 => [(takeoff_kg, inner_mm), (top_kg, inner_mm)]
    else => [
      (top_kg, -edge_mm),
      (top_kg, inner_mm - 20),
      (takeoff_kg, inner_mm - 20),
      (takeoff_kg, inner_mm),
      (top_kg, inner_mm),
    ]
  }

  outline = [(top_kg, edge_mm), (59_000, edge_mm), (59_000, -edge_mm), (takeoff_kg, -edge_mm)]
  made = chart(outline + above, entries, 30_000, 0)
  expect geometry.stays_inside(made, kg, moment)

  burn = burn_of(made)
  (Trip { aircraft: "A", flight: "F", empty, positions, stretches: [], burn, containers }, cargo_kg)
}

test "where balance limits the load, nearly as much is carried as is known to be safe" {
  var rng = random.new(each(0..40))
  (trip, safe_kg) = crowded_trip(edit rng)
  expect (best_cargo_kg(trip, 12, 100_000) else 0) >= safe_kg * 95 / 100
}

test "annealing alone finds the best plan of a small flight with instructions" {
  var rng = random.new(15)
  for _ in 0..3000 {
    made = random_chart(edit rng) else continue
    trip = instructed(edit rng, random_trip(edit rng, made))
    expect best_merit(trip, 12, 500) == brute_force.best_merit(made, trip)
  }
}

test "a large load that only just fits is found among heavier, less urgent cargo" {
  var rng = random.new(each(0..4)), trip = tight_trip(rng.below(100))
  for edit container in trip.containers {
    container.must_fly = rng.chance(0.5)
    container.priority = rng.between(1, 3)
  }

  everything = model.merit(trip, trip.containers.map(_ => 0))
  for i in 0..30 {
    trip.containers.push(Container { id: "X{i}", size: "PMC", weight_kg: rng.between(2000, 5000) })
  }

  expect best_merit(trip, 12, 200_000) == everything
}

test "where balance limits the load, a part load that must fly is found" {
  set_time_limit(120s)
  var rng = random.new(each(0..10))
  (crowded, safe_kg) = crowded_trip(edit rng)
  var trip = crowded, flying_kg = 0
  for edit container in trip.containers {
    if flying_kg == safe_kg { break }
    container.must_fly = true
    flying_kg += container.weight_kg
  }

  expect best_merit(trip, 12, 30_000) is not none
}

// The urgent engines only fit in the tail, and each needs several times its weight further forward.
test "urgent cargo flies though it needs far more ballast than it weighs" {
  var rng = random.new(each(0..4))
  holds = List.filled_by(30, i => Position {
    name: "P{i}",
    arm_mm: 500 * i - 9000,
    max_kg: 5000,
    sizes: ["PMC"],
  })

  tail =
    List.filled_by(3, i => Position { name: "T{i}", arm_mm: 30_000, max_kg: 5000, sizes: ["ENG"] })
  pallets = List.filled_by(60, i => Container {
    id: "C{i}",
    size: "PMC",
    weight_kg: rng.between(1000, 4500),
  })

  engines =
    List.filled_by(3, i => Container { id: "E{i}", size: "ENG", weight_kg: 2500, priority: 1 })
  outline = [(90_000, -50), (400_000, -50), (400_000, 50), (90_000, 50)]
  trip = Trip {
    aircraft: "A",
    flight: "F",
    empty: EmptyAircraft { weight_kg: 100_000, cg_mm: 0 },
    positions: holds + tail,
    stretches: [],
    burn: burn_of(chart(outline, [(0, 0), (50_000, 0)], 50_000, 5000)),
    containers: pallets + engines,
  }

  expect best_merit(trip, 12, 30_000)?.first() == 7500
}
