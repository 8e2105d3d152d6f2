import random
import ./balance { Load }
import ./brute_force
import ./full_size { Scale, drawn_flight }
import ./geometry
import ./input
import ./margins { margin_mm }
import ./model { Chart }
import ./plan { cargo_kg, load_of }
import ./samples { chart, feeder, feeder_flight, instructed, open_trip, random_chart, random_trip }
import ./trip { Container, EmptyAircraft }

fn Outcome.cargo_kg(self) -> Int? { @plan.map(plan => cargo_kg(plan.placements)) }

fn places_of(plan: Plan) -> List<Int?> {
  plan.trip.containers.map(container => {
    placed = try plan.placements.first_where(placed => placed.container == container)
    Int(try plan.trip.positions.find(placed.position))
  })
}

test "a small flight gets the heaviest safe plan, or there's none" {
  var rng = random.new(3), loaded = 0, needs_cargo = 0, impossible = 0
  for _ in 0..8000 {
    made = random_chart(edit rng) else continue
    trip = random_trip(edit rng, made)
    outcome = find_plan(trip, Budget.for_effort(1))
    expect outcome.is_final
    expect outcome.cargo_kg() == model.most_cargo_kg(made, trip)

    plan = outcome.plan else {
      impossible += 1
      continue
    }

    expect model.is_safe(made, trip, places_of(plan))
    if plan.placements.size > 1 { loaded += 1 }
    if not model.is_safe(made, trip, trip.containers.map(_ => none)) { needs_cargo += 1 }
  }

  expect loaded > 100 and needs_cargo > 100 and impossible > 100
}

test "a search that's cut short doesn't call its answer final" {
  outcome = find_plan(input.read_trip(feeder, feeder_flight), Budget {
    rounds: 0,
    steps_per_round: 0,
    exhaustive_steps: 2,
  })

  expect outcome.plan is not none and not outcome.is_final
}

test "ten times the effort is ten times the work, in each kind of search" {
  (once, tenfold) = (Budget.for_effort(1), Budget.for_effort(10))
  expect tenfold.rounds * tenfold.steps_per_round == 10 * once.rounds * once.steps_per_round
  expect tenfold.exhaustive_steps == 10 * once.exhaustive_steps
}

test "wherever the search is cut short, an answer that it calls final is right" {
  var rng = random.new(6), wrong_plans = 0, missed_plans = 0
  for _ in 0..8000 {
    made = random_chart(edit rng) else continue
    trip = random_trip(edit rng, made)
    most_kg = model.most_cargo_kg(made, trip)
    for exhaustive_steps in [0, 1, 2, 3, 5, 8, 13, 30, 100, 300] {
      budget = Budget { rounds: rng.below(2), steps_per_round: rng.below(4), exhaustive_steps }
      outcome = find_plan(trip, budget)
      if outcome.cargo_kg() == most_kg { continue }

      expect not outcome.is_final
      if outcome.plan is none { missed_plans += 1 } else { wrong_plans += 1 }
    }
  }

  expect wrong_plans > 30 and missed_plans > 100
}

test "with six to ten containers at full size, an answer is final only if it's the heaviest" {
  set_time_limit(120s)
  scale = each(Scale.all)
  var rng = random.new(9), settled_late = 0, too_light = 0, most_loaded = 0
  for _ in 0..200 {
    made = scale.chart(edit rng, rng.below(5))
    trip = scale.trip(edit rng, made, rng.between(5, 7), rng.between(6, 10))
    most_kg = brute_force.most_cargo_kg(made, trip)

    ample = find_plan(trip, Budget.for_effort(1))
    expect ample.is_final and ample.cargo_kg() == most_kg
    most_loaded = max(most_loaded, ample.plan?.placements.size else 0)

    // With fewer than 100 steps, it's all left to the second exhaustive search, unless the flight
    // is small. Cargo that fits nowhere makes it large.
    misfits = List.filled_by(5, i => Container { id: "X{i}", size: "X", weight_kg: 1 })
    large = Trip { ..trip, containers: trip.containers + misfits }
    for exhaustive_steps in [20, 99, 3000] {
      scant = find_plan(large, Budget { rounds: 1, steps_per_round: 5, exhaustive_steps })
      if scant.cargo_kg() != most_kg {
        expect not scant.is_final
        too_light += 1
      } else if scant.is_final and exhaustive_steps < 100 and most_kg is not none {
        settled_late += 1
      }
    }
  }

  expect settled_late > 10 and too_light > 10 and most_loaded >= 6
}

fn Outcome.merit(self) -> List<Int>? { @plan.map(plan => model.merit(@trip, places_of(plan))) }

test "with instructions, a small flight gets the best plan, or there's none" {
  var rng = random.new(11), lighter = 0, impossible = 0
  for _ in 0..4000 {
    (made, plain) = drawn_flight(edit rng)
    trip = instructed(edit rng, plain)
    outcome = find_plan(trip, Budget.for_effort(1))
    expect outcome.is_final and outcome.merit() == brute_force.best_merit(made, trip)

    if outcome.plan is some(plan) {
      expect brute_force.allows(made, trip, places_of(plan))
      if outcome.cargo_kg() != brute_force.most_cargo_kg(made, plain) { lighter += 1 }
    } else {
      impossible += 1
    }
  }

  expect lighter > 100 and impossible > 100
}

test "with instructions, a search that's cut short is final only if it's right" {
  var rng = random.new(12), wrong_plans = 0
  for _ in 0..4000 {
    (made, plain) = drawn_flight(edit rng)
    trip = instructed(edit rng, plain)
    best_merit = brute_force.best_merit(made, trip)
    for exhaustive_steps in [0, 1, 2, 3, 5, 8, 13, 30, 100, 300] {
      budget = Budget { rounds: rng.below(2), steps_per_round: rng.below(4), exhaustive_steps }
      outcome = find_plan(trip, budget)
      if outcome.merit() == best_merit { continue }

      expect not outcome.is_final
      if outcome.plan is not none { wrong_plans += 1 }
    }
  }

  expect wrong_plans > 100
}

test "however short the search, nothing is left that could take a less urgent container's place" {
  var rng = random.new(13), pairs = 0
  for _ in 0..6000 {
    scale = Scale.all[rng.below(Scale.all.size)]
    made = scale.chart(edit rng, rng.below(3))
    trip = instructed(edit rng, scale.trip(edit rng, made, rng.below(12), rng.below(20)))
    budget = Budget {
      rounds: rng.below(2),
      steps_per_round: rng.below(9),
      exhaustive_steps: rng.below(9),
    }

    places = places_of(find_plan(trip, budget).plan else continue)
    for i, left in trip.containers {
      for j, aboard in trip.containers {
        if places[i] is not none or places[j] is none { continue }
        if not model.is_optional(aboard) or left.priority >= aboard.priority { continue }

        var exchanged = copy places
        exchanged.swap(i, j)
        expect not brute_force.allows(made, trip, exchanged)
        pairs += 1
      }
    }
  }

  expect pairs > 1000
}

// The smaller of the two least margins that a sheet prints. sheet.tests checks those figures.
fn smaller_margin_mm(trip: Trip, load: Load) -> Int {
  min(margin_mm(trip.burn, load, :forward), margin_mm(trip.burn, load, :aft))
}

// Compares the plan with every loading that's as good. Returns whether any is worse balanced.
fn check_best_balanced(made: Chart, plan: Plan) -> Bool {
  (trip, merit) = (plan.trip, model.merit(plan.trip, places_of(plan)))
  loads = model.every_loading(trip)
    .filter(places => model.follows_instructions(trip, places))
    .filter(places => model.merit(trip, places) == merit)
    .filter_map(places => model.weigh(trip, places))
  rivals_mm = Set.of(loads)
    .filter(((kg, moment)) => geometry.stays_inside(made, kg, moment))
    .map(((kg, moment)) => smaller_margin_mm(trip, Load { kg, moment }))

  expect rivals_mm.max() == smaller_margin_mm(trip, load_of(trip, plan.placements))
  rivals_mm.min() != rivals_mm.max()
}

test "no plan of a small flight is as good and better balanced" {
  var rng = random.new(19), choices = 0
  for _ in 0..6000 {
    (made, plain) = drawn_flight(edit rng)
    trip = if rng.chance(0.5) { instructed(edit rng, plain) } else { plain }
    plan = find_plan(trip, Budget.for_effort(1)).plan else continue
    if check_best_balanced(made, plan) { choices += 1 }
  }

  expect choices > 400
}

// Nothing cuts this search short: each container fits everywhere, and no loading is in balance.
test "the hardest small flight is settled at the least effort" {
  set_time_limit(120s)
  outline = [(9000, 4000), (20_000, 4000), (20_000, 4400), (9000, 4400)]
  trip = open_trip(
    chart(outline, [(0, 5000), (1000, 5000)], 1000, 0),
    EmptyAircraft { weight_kg: 10_000, cg_mm: 9000 },
    arms_mm: List.filled_by(7, i => 1000 * i),
    weights_kg: List.filled_by(10, i => 100 + i),
  )

  outcome = find_plan(trip, Budget.for_effort(1))
  expect outcome.is_final and outcome.plan is none
}

test "ten containers on seven positions are best balanced too, by the same plan at any effort" {
  set_time_limit(120s)
  scale = each(Scale.all)
  var rng = random.new(20), choices = 0
  for _ in 0..100 {
    made = scale.chart(edit rng, rng.below(8))
    plain = scale.trip(edit rng, made, 7, rng.between(8, 10))
    trip = if rng.chance(0.5) { instructed(edit rng, plain) } else { plain }
    plan = find_plan(trip, Budget.for_effort(1)).plan else continue
    if check_best_balanced(made, plan) { choices += 1 }
    expect find_plan(trip, Budget.for_effort(1000)).plan?.placements == plan.placements
  }

  expect choices > 5
}
