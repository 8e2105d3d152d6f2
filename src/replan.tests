// Plans a large flight, and then plans it again with part of that plan made an instruction.
import random
import ./plan { Plan, load_of }
import ./samples { burn_of, chart }
import ./search { Budget, find_plan }
import ./trip { Container, EmptyAircraft, Name, Position, Stretch, Trip }

// Each row takes two pallets, and a long pallet covers two rows. The empty aircraft is so far out
// of balance that most of its cargo has to be at one end, where the stretches are tight.
fn lopsided_trip(edit rng: random.Rng) -> Trip {
  var positions = List<Position>()
  for row in 0..12 {
    arm_mm = 3000 * row - 16_500
    for side in ["L", "R"] {
      positions.push(Position { name: "{row}{side}", arm_mm, max_kg: 4600, sizes: ["PMC"] })
    }

    if row == 0 { continue }
    var overlaps: List<Name> = ["{row - 1}L", "{row - 1}R", "{row}L", "{row}R"]
    if row > 1 { overlaps.push("G{row - 1}") }
    positions.push(Position {
      name: "G{row}",
      arm_mm: arm_mm - 1500,
      max_kg: 12_000,
      sizes: ["PGA"],
      overlaps,
    })
  }

  containers = List.filled_by(rng.between(14, 20), i => if i < 3 {
    Container { id: "C{i}", size: "PGA", weight_kg: rng.between(5000, 12_000) }
  } else {
    Container { id: "C{i}", size: "PMC", weight_kg: rng.between(1200, 4600) }
  })

  sign = if rng.chance(0.5) { 1 } else { -1 }
  stretches = [(9000, 21_000), (3000, 40_000)].map(((near_mm, max_kg)) => {
    (a, b) = (-sign * near_mm, -sign * 20_000)
    Stretch { name: "Z{near_mm}", from_mm: min(a, b), to_mm: max(a, b), max_kg }
  })

  outline = [(90_000, -500), (400_000, -500), (400_000, 500), (90_000, 500)]
  Trip {
    aircraft: "A",
    flight: "F",
    empty: EmptyAircraft { weight_kg: 100_000, cg_mm: sign * rng.between(3500, 4500) },
    positions,
    stretches,
    burn: burn_of(chart(outline, [(0, 0), (50_000, 0)], 50_000, 5000)),
    containers,
  }
}

// A flight of just the plan's cargo, on an aircraft that it only just balances. Some containers are
// fixed where the plan has them, or must fly. The plan follows those instructions, so all can go.
fn held_to(edit rng: random.Rng, plan: Plan) -> Trip {
  var placements = copy plan.placements
  rng.shuffle(edit placements)
  for edit placed in placements[..[1, 3, placements.size / 2][rng.below(3)]] {
    if rng.chance(0.75) {
      placed.container.position = placed.position.name
    } else {
      placed.container.must_fly = true
    }
  }

  // The balance is worst at landing, with 5,000 kg of fuel at 0 mm.
  (load, empty) = (load_of(plan.trip, plan.placements), plan.trip.empty)
  sign = empty.cg_mm.sign()
  spare_mm = (500 * (load.kg + 5000) - sign * load.moment) / empty.weight_kg
  Trip {
    ..plan.trip,
    empty: EmptyAircraft { ..empty, cg_mm: empty.cg_mm + sign * max(spare_mm - 10, 0) },
    containers: placements.map(placed => placed.container),
  }
}

fn short(steps_per_round: Int) -> Budget {
  Budget { rounds: 12, steps_per_round, exhaustive_steps: 1000 }
}

fn loads_all(trip: Trip, budget: Budget) -> Bool {
  find_plan(trip, budget).plan?.left_behind.size == 0
}

// A very short search on these flights stands in for the full one on harder flights.
test "keeping part of a plan in place loses no cargo, and seldom does in a very short search" {
  set_time_limit(240s)
  var planned = 0, missed = 0
  for seed in 0..150 {
    var rng = random.new(seed)
    first = find_plan(lopsided_trip(edit rng), short(20_000)).plan else continue
    trip = held_to(edit rng, first)
    expect loads_all(trip, Budget.for_effort(1))
    planned += 1
    if not loads_all(trip, short(3000)) { missed += 1 }
  }

  expect planned > 130
  expect missed <= 4
}
