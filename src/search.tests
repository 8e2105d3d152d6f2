import random
import ./input
import ./model
import ./plan { cargo_kg }
import ./samples { feeder, feeder_flight, random_chart, random_trip }

fn places_of(plan: Plan) -> List<Int?> {
  plan.trip.containers.map(container => {
    placed = try plan.placements.first_where(placed => placed.container == container)
    Int(try plan.trip.positions.find(placed.position))
  })
}

test "a small flight gets the heaviest safe plan, or there's none" {
  var rng = random.new(3), loaded = 0, needs_cargo = 0, impossible = 0
  for _ in 0..8000 {
    made = random_chart(edit rng) else continue
    trip = random_trip(edit rng, made)
    outcome = find_plan(trip, Budget.for_effort(1))
    expect outcome.is_final
    expect outcome.plan.map(plan => cargo_kg(plan.placements)) == model.most_cargo_kg(made, trip)

    plan = outcome.plan else {
      impossible += 1
      continue
    }

    expect model.is_safe(made, trip, places_of(plan))
    if plan.placements.size > 1 { loaded += 1 }
    if not model.is_safe(made, trip, trip.containers.map(_ => none)) { needs_cargo += 1 }
  }

  expect loaded > 100 and needs_cargo > 100 and impossible > 100
}

test "a search that's cut short doesn't call its answer final" {
  outcome = find_plan(input.read_trip(feeder, feeder_flight), Budget {
    rounds: 0,
    steps_per_round: 0,
    exhaustive_steps: 2,
  })

  expect outcome.plan is not none and not outcome.is_final
}

test "ten times the effort is ten times the work, in each kind of search" {
  (once, tenfold) = (Budget.for_effort(1), Budget.for_effort(10))
  expect tenfold.rounds * tenfold.steps_per_round == 10 * once.rounds * once.steps_per_round
  expect tenfold.exhaustive_steps == 10 * once.exhaustive_steps
}

test "wherever the search is cut short, an answer that it calls final is right" {
  var rng = random.new(6), wrong_plans = 0, missed_plans = 0
  for _ in 0..8000 {
    made = random_chart(edit rng) else continue
    trip = random_trip(edit rng, made)
    most_kg = model.most_cargo_kg(made, trip)
    for exhaustive_steps in [0, 1, 2, 3, 5, 8, 13, 30, 100, 300] {
      budget = Budget { rounds: rng.below(2), steps_per_round: rng.below(4), exhaustive_steps }
      outcome = find_plan(trip, budget)
      if outcome.plan.map(plan => cargo_kg(plan.placements)) == most_kg { continue }

      expect not outcome.is_final
      if outcome.plan is none { missed_plans += 1 } else { wrong_plans += 1 }
    }
  }

  expect wrong_plans > 30 and missed_plans > 100
}
