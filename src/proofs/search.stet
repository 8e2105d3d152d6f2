// Why what the search finds out about worth is what an Outcome claims about priorities and weight.
part of search

// Whether this is a loading that wrongs nobody, and if it's called final, none is worth more.
spec fn is_sound(trip: Trip, places: [Size?], is_final: Bool) -> Bool {
  loading.is_loading(trip, places)
    and wrongs_nobody(trip, places)
    and if is_final {
      loading.nothing_beats(trip, :worth, total(trip, places, :worth))
    }
}

proof fn worthiest_is_best(plan: Plan, places: [Size?]) {
  require is_allowed(plan.trip, places), plan.placements == placements_of(plan.trip, places)
  require loading.nothing_beats(plan.trip, :worth, total(plan.trip, places, :worth))
  claim is_best(plan.trip, plan)
  claim plan.trip.has_instructions() or is_heaviest(plan)

  spec trip = plan.trip
  prove every rival: List<Size?> {
    if is_allowed(trip, rival) and is_better(placements_of(trip, rival), plan.placements) {
      total(trip, rival, :worth) > total(trip, places, :worth)
    }
  } by {
    ranking.better_is_worthier(trip, rival, places)
  }

  if not trip.has_instructions() { worthiest_is_heaviest(plan, places) }
}

proof fn worthiest_is_heaviest(plan: Plan, places: [Size?]) {
  require not plan.trip.has_instructions(), plan.placements == placements_of(plan.trip, places)
  require loading.nothing_beats(plan.trip, :worth, total(plan.trip, places, :worth))
  claim is_heaviest(plan)

  spec trip = plan.trip
  prove every rival: List<Size?> {
    if loading.is_safe_loading(trip, rival) { total(trip, rival, :kg) <= total(trip, places, :kg) }
  } by {
    ranking.plain_is_allowed(trip, rival)
    ranking.plain_worth(trip, rival)
    ranking.plain_worth(trip, places)
  }

  prove total(trip, places, :kg) == plan.placements.sum(placed => placed.container.weight_kg)
}
