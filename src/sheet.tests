import random
import ./audit { Audit, rows }
import ./audit_pounds { in_pounds }
import ./audit_reasons { CauseKind, ReasonKind, check_no_plan, check_reasons }
import ./full_size { Scale, drawn_flight }
import ./model
import ./samples { instructed, random_chart, random_trip }
import ./search { Budget }

// A search that's often cut short, since that has to give a true sheet too.
fn short_search(edit rng: random.Rng, trip: Trip, max_steps: Int = 400) -> Outcome {
  budget = Budget {
    rounds: 1,
    steps_per_round: rng.below(9),
    exhaustive_steps: rng.below(max_steps),
  }

  search.find_plan(trip, budget)
}

// Returns those of the wanted kinds that weren't seen more than `times`, so that a failure names
// them.
fn scarce<T: Equal + Copy>(wanted: [T], seen: [T], times: Int) -> List<T> {
  wanted.filter(kind => seen.count(other => other == kind) <= times)
}

// What a sheet can say of a flight with no instructions.
const plain_reasons: List<ReasonKind> = [
  :unknown_size,
  :too_heavy_for_size,
  :all_filled,
  :overloads("Z0"),
  :overloads("Z1"),
  :over_highest_weight,
  :too_far_forward,
  :too_far_aft,
]

const plain_causes: List<CauseKind> = [:too_heavy, :too_light, :too_far_forward, :too_far_aft]

test "every sheet names each container once, in its position or as left behind" (seed: u32) {
  var rng = random.new(seed)
  for _ in 0..20 {
    made = random_chart(edit rng) else continue
    trip = random_trip(edit rng, made)
    outcome = short_search(edit rng, trip)
    sheet = for_outcome(outcome, :kilograms)
    left = rows(sheet, "Left behind").map(row => row[0])
    plan = outcome.plan else {
      expect left == trip.containers.map(container => "{container.id}")
      expect sheet.contains("No loading keeps") == outcome.is_final
      continue
    }

    expect rows(sheet, "Position").map(row => row[..2].join(" ")).sorted()
      == plan.placements.map(placed => "{placed.position.name} {placed.container.id}").sorted()
    expect left == plan.left_behind.map(container => "{container.id}")
    expect sheet.contains("No safe plan carries more")
      == (outcome.is_final and not plan.left_behind.is_empty())
  }
}

test "every figure on the sheet is right" (seed: u32) {
  var rng = random.new(seed)
  for _ in 0..40 {
    (made, trip) = drawn_flight(edit rng)
    outcome = short_search(edit rng, trip)
    if outcome.plan is none { continue }
    printed = Audit.new(made, trip, for_outcome(outcome, :kilograms))
    printed.check_weights()
    printed.check_balance()
  }
}

test "every reason on the sheet is true" {
  var rng = random.new(10), reasons = List<ReasonKind>(), causes = List<CauseKind>()
  for _ in 0..6000 {
    (made, trip) = drawn_flight(edit rng)
    outcome = short_search(edit rng, trip)
    printed = Audit.new(made, trip, for_outcome(outcome, :kilograms))
    if outcome.plan is not none {
      reasons.append(check_reasons(printed))
    } else {
      causes.append(check_no_plan(printed))
    }
  }

  expect scarce(plain_reasons, reasons, 50) == []
  expect scarce(plain_causes, causes, 50) == []
}

// What a sheet with instructions may conclude.
table Verdict  | sentence: Str {
  all_loaded   | "Nothing is left behind."
  best         | "No safe plan follows the instructions better."
  perhaps_best | "More --effort might find a better plan."
  no_plan      | "No safe plan follows the instructions."
  gave_up      | "The search found no safe plan that follows the instructions. More --effort might."
}

test "with instructions, every line of the sheet is true" {
  var rng = random.new(14)
  var reasons = List<ReasonKind>(), causes = List<CauseKind>(), verdicts = List<Verdict>()
  for _ in 0..6000 {
    (made, plain) = drawn_flight(edit rng)
    trip = instructed(edit rng, plain)
    if not model.has_instructions(trip) { continue }

    outcome = short_search(edit rng, trip, max_steps: 20)
    printed = Audit.new(made, trip, for_outcome(outcome, :kilograms))
    if outcome.plan is not none {
      printed.check_weights()
      printed.check_balance()
      reasons.append(check_reasons(printed))
    } else {
      causes.append(check_no_plan(printed))
    }

    said: Verdict = match outcome.plan {
      some(plan) if plan.left_behind.is_empty() => :all_loaded
      some(_) if outcome.is_final => :best
      some(_) => :perhaps_best
      none if outcome.is_final => :no_plan
      none => :gave_up
    }

    expect printed.sheet.contains("{said.sentence}\n")
    verdicts.push(said)
  }

  expect scarce(plain_reasons + [:all_closed_or_filled, :overloads("Z2")], reasons, 10) == []
  expect scarce(CauseKind.all, causes, 10) == []
  expect scarce(Verdict.all, verdicts, 10) == []
}

test "each container that's over closed floor is announced, in order" {
  var rng = random.new(22), several = 0
  for _ in 0..2000 {
    scale = Scale.all[rng.below(Scale.all.size)]
    made = scale.chart(edit rng, 0)
    var trip = scale.trip(edit rng, made, 12, 8)
    trip.closed_positions =
      trip.positions.filter(_ => rng.chance(0.5)).map(position => position.name)
    rng.shuffle(edit trip.closed_positions)

    outcome =
      search.find_plan(trip, Budget { rounds: 1, steps_per_round: 50, exhaustive_steps: 50 })
    if outcome.plan is none { continue }
    printed = Audit.new(made, trip, for_outcome(outcome, :kilograms))
    printed.check_weights()
    if printed.sheet.count("overlaps closed position") > 1 { several += 1 }
  }

  expect several > 30
}

test "a small flight is told that there isn't room just when there isn't" {
  set_time_limit(120s)
  scale = each(Scale.all)
  var rng = random.new(21), crowded = 0, roomy = 0
  for _ in 0..300 {
    made = scale.chart(edit rng, rng.below(5))
    var trip = instructed(edit rng, scale.trip(edit rng, made, 7, rng.between(3, 10)))
    for edit container in trip.containers { container.must_fly = rng.chance(0.7) }

    outcome = search.find_plan(trip, Budget.for_effort(1))
    if outcome.plan is not none { continue }
    kinds = check_no_plan(Audit.new(made, trip, for_outcome(outcome, :kilograms)))
    if kinds.has(:no_room) { crowded += 1 }
    if model.has_room(trip) { roomy += 1 }
  }

  expect crowded > 10 and roomy > 10
}

test "a sheet in pounds is the sheet in kilograms, with each figure converted" {
  // There's one of these for each sentence or reason that has a weight.
  phrases: List<Text> = [
    "Loaded ",
    "lb of fuel aboard",
    "lb under the envelope's limit",
    "lb of fuel, where",
    "WARNING: the aircraft",
    "this size take at most",
    "would put takeoff",
    "which takes at most",
    "containers overload stretch",
    "takeoff is already",
    "landing is",
    "gravity is too far",
  ]

  var rng = random.new(17), seen = List<Text>()
  for _ in 0..4000 {
    (_, plain) = drawn_flight(edit rng)
    trip = if rng.chance(0.5) { instructed(edit rng, plain) } else { plain }
    outcome = short_search(edit rng, trip)
    sheet = for_outcome(outcome, :pounds)
    expect sheet == in_pounds(for_outcome(outcome, :kilograms)) and not sheet.contains("kg")
    for phrase in phrases {
      if sheet.contains(phrase) { seen.push(phrase) }
    }
  }

  expect scarce(phrases, seen, 10) == []
}
