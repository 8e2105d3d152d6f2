import random
import ./input
import ./model
import ./plan { cargo_kg }
import ./samples { feeder, feeder_flight, random_chart, random_trip }

fn places_of(plan: Plan) -> List<Int?> {
  plan.trip.containers.map(container => {
    placed = try plan.placements.first_where(placed => placed.container == container)
    Int(try plan.trip.positions.find(placed.position))
  })
}

test "a small flight gets the heaviest safe plan, or there's none" {
  var rng = random.new(3), loaded = 0, needs_cargo = 0, impossible = 0
  for _ in 0..8000 {
    made = random_chart(edit rng) else continue
    trip = random_trip(edit rng, made)
    outcome = find_plan(trip, Budget.for_effort(1))
    expect outcome.is_final
    expect outcome.plan.map(plan => cargo_kg(plan.placements)) == model.most_cargo_kg(made, trip)

    plan = outcome.plan else {
      impossible += 1
      continue
    }

    expect model.is_safe(made, trip, places_of(plan))
    if plan.placements.size > 1 { loaded += 1 }
    if not model.is_safe(made, trip, trip.containers.map(_ => none)) { needs_cargo += 1 }
  }

  expect loaded > 100 and needs_cargo > 100 and impossible > 100
}

test "a search that's cut short doesn't call its answer final" {
  outcome = find_plan(input.read_trip(feeder, feeder_flight), Budget {
    rounds: 0,
    steps_per_round: 0,
    exhaustive_steps: 2,
  })

  expect outcome.plan is not none and not outcome.is_final
}
