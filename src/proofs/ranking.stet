// Why the search's one number, a loading's worth, puts loadings in the order that the priorities
// do. Nothing here is built into the program.
import ./loading { is_allowed, own_share, share_at, total }
import ../plan { Placement, follows_instructions, may_stay_behind, placement_of, placements_of }
import ../score { must_fly_rank, over_ranks, rank_of_priority, worth_by }
import ../trip { Container, Trip, usual_priority }

pub spec fn rank_kg(trip: Trip, places: [Size?], rank: Int) -> Int {
  total(trip, places, :kg_of_rank(rank))
}

// Whether `one` has more weight of some priority, and as much of each that's more urgent.
pub spec fn is_better(one: [Placement], other: [Placement]) -> Bool {
  any priority in 1..=9 {
    priority_kg(one, priority) > priority_kg(other, priority)
      and every urgent in 1..priority { priority_kg(one, urgent) == priority_kg(other, urgent) }
  }
}

spec fn priority_kg(placements: [Placement], priority: Int) -> Int {
  placements.sum(
    placed => if may_stay_behind(placed.container) and placed.container.priority == priority {
      placed.container.weight_kg
    } else {
      0
    }
  )
}

pub proof fn splits_by_rank(trip: Trip, places: [Size?]) {
  claim total(trip, places, :worth) == worth_by(rank => rank_kg(trip, places, rank))
  claim total(trip, places, :kg) == over_ranks(rank => rank_kg(trip, places, rank))
  claim every rank: Int { rank_kg(trip, places, rank) >= 0 }

  if places.last() is some(last) {
    spec (index, earlier) = (places.size - 1, places[..places.size - 1])
    splits_by_rank(trip, earlier)
    prove every measure: loading.Measure {
      total(trip, places, measure)
        == total(trip, earlier, measure) + share_at(trip, index, last, measure)
    }

    if placement_of(trip, index, last) is [placed] {
      prove every measure: loading.Measure {
        share_at(trip, index, last, measure) == loading.share(placed, measure)
      }

      one_splits_by_rank(placed.container)
    } else {
      prove every measure: loading.Measure { share_at(trip, index, last, measure) == 0 }
    }
  }
}

proof fn one_splits_by_rank(container: Container) {
  claim own_share(container, :worth) == worth_by(rank => own_share(container, :kg_of_rank(rank)))
  claim own_share(container, :kg) == over_ranks(rank => own_share(container, :kg_of_rank(rank)))
}

// The weight of the first `count` containers that are of this rank and can't be left.
pub spec fn required_kg(trip: Trip, count: Int, rank: Int) -> Int {
  trip.containers.first_items(max(count, 0)).sum(container => if may_stay_behind(container) {
    0
  } else {
    own_share(container, :kg_of_rank(rank))
  })
}

pub proof fn carries_required(trip: Trip, places: [Size?], rank: Int) {
  require follows_instructions(trip, places), places.size <= trip.containers.size
  claim if rank <= must_fly_rank {
    rank_kg(trip, places, rank) == required_kg(trip, places.size, rank)
  } else {
    required_kg(trip, places.size, rank) == 0
  }

  if places.size > 0 { carries_required(trip, places[..places.size - 1], rank) }
}

pub proof fn better_is_worthier(trip: Trip, one: [Size?], other: [Size?]) {
  require is_allowed(trip, one), is_allowed(trip, other)
  require is_better(placements_of(trip, one), placements_of(trip, other))
  claim total(trip, one, :worth) > total(trip, other, :worth)

  splits_by_rank(trip, one)
  splits_by_rank(trip, other)

  // No safe loading is heavy enough for a digit to carry.
  loading.safe_weight(trip, other)

  // Both have all that can't be left, so the priorities decide.
  prove every rank in 0..=must_fly_rank {
    rank_kg(trip, one, rank) == rank_kg(trip, other, rank)
  } by {
    carries_required(trip, one, rank)

    // The prover can do without this, but a reader would miss the other half of the argument.
    carries_required(trip, other, rank)
  }

  prove every priority in 1..=9 {
    priority_kg(placements_of(trip, one), priority)
        == rank_kg(trip, one, rank_of_priority(priority))
      and priority_kg(placements_of(trip, other), priority)
        == rank_kg(trip, other, rank_of_priority(priority))
  }

  score.first_digit_decides(rank => rank_kg(trip, one, rank), rank => rank_kg(trip, other, rank))
}

// With no instructions, every container has the same rank.
pub proof fn plain_worth(trip: Trip, places: [Size?]) {
  require not trip.has_instructions()
  claim total(trip, places, :worth)
    == score.kg_worth(rank_of_priority(usual_priority), total(trip, places, :kg))

  if places.size > 0 { plain_worth(trip, places[..places.size - 1]) }
}

// The loading in which `left` has taken the position of `aboard`, which is left behind.
pub spec fn exchanged(places: [Size?], left: Size, aboard: Size) -> List<Size?> {
  position = places.get(aboard) else return places
  if left >= places.size { return places }
  places.with_item_at(aboard, none).with_item_at(left, position)
}

// Whether `left` is left behind, though it could safely take this position from a less urgent
// container that may be left.
pub spec fn is_wronged(trip: Trip, places: [Size?], left: Size, position: Size) -> Bool {
  loading.is_loading(trip, places)
    and left < places.size
    and places[left] is none
    and any aboard, container in trip.containers {
      places[aboard] == position
        and may_stay_behind(container)
        and container.priority > trip.containers[left].priority
        and is_allowed(trip, exchanged(places, left, aboard))
    }
}

pub spec fn wrongs_nobody(trip: Trip, places: [Size?]) -> Bool {
  every left: Size {
    every position: Size { not is_wronged(trip, places, left, position) }
  }
}

pub proof fn plain_is_allowed(trip: Trip, places: [Size?]) {
  require not trip.has_instructions(), loading.is_safe_loading(trip, places)
  claim is_allowed(trip, places)
}

// Any such exchange would be worth more.
pub proof fn worthiest_wrongs_nobody(trip: Trip, places: [Size?]) {
  require loading.nothing_beats(trip, :worth, total(trip, places, :worth))
  claim wrongs_nobody(trip, places)

  prove every left in 0..places.size, aboard in 0..places.size {
    if loading.is_loading(trip, places)
        and places[left] is none
        and places[aboard] is not none
        and may_stay_behind(trip.containers[aboard])
        and trip.containers[aboard].priority > trip.containers[left].priority {
      not is_allowed(trip, exchanged(places, left, aboard))
    }
  } by {
    loading.total_after_move(trip, places, aboard, none, :worth)
    loading.total_after_move(trip, places.with_item_at(aboard, none), left, places[aboard], :worth)
    score.rank_then_weight(trip.containers[left], trip.containers[aboard])
  }
}
