// Why polishing ends with no container left that could take a less urgent one's position.
part of polish

// Whether the draft holds the best loading.
spec fn holds_best(draft: Draft, best: Proposal?) -> Bool {
  best is some(found)
    and found.places == draft.places
    and found.score.worth() == draft.score.worth()
}

proof fn wronged_has_choice(draft: Draft, left: Size, position: Size) {
  require is_wronged(draft.trip, draft.places, left, position)
  claim draft.choices[left].has(position)

  prove every aboard in 0..draft.places.size {
    if draft.places[aboard] == position
        and is_allowed(draft.trip, exchanged(draft.places, left, aboard)) {
      draft.choices[left].has(position)
    }
  } by {
    loading.fitting_place_accepts(draft.trip, exchanged(draft.places, left, aboard), left)
  }
}

// The exchange is safe, so nothing else is in the way. And it gains more than it loses.
proof fn blocker_is_less_urgent(
  trip: Trip,
  places: [Size?],
  left: Size,
  position: Size,
  blocker: Size,
) {
  require is_wronged(trip, places, left, position), blocker < places.size
  require places[blocker] is some(at)
    and loading.share_floor(trip.positions[position], trip.positions[at])
  claim places[blocker] == position and is_allowed(trip, exchanged(places, left, blocker))
  claim total(trip, exchanged(places, left, blocker), :worth) > total(trip, places, :worth)

  prove every aboard in 0..places.size {
    if places[aboard] == position and is_allowed(trip, exchanged(places, left, aboard)) {
      aboard == blocker
    }
  } by {
    spec lifted = places.with_item_at(aboard, none)
    loading.fitting_place_is_free(trip, exchanged(places, left, aboard), lifted, left, position)
    if aboard != blocker { loading.blocks_neighbor(trip, lifted, blocker, position) }
  }

  loading.total_after_move(trip, places, blocker, none, :worth)
  loading.total_after_move(trip, places.with_item_at(blocker, none), left, position, :worth)
  score.rank_then_weight(trip.containers[left], trip.containers[blocker])
}
