// One step of the proof that the walk misses nothing.
part of exhaustive

spec fn is_ready(trip: Trip, order: [Size], score_before: [Score]) -> Bool {
  loading.are_worthiest_first(trip, order)
    and score_before.size == order.size + 1
    and every n in 0..=order.size {
      score_before[n].worth() == total_of(trip, order[..n], :worth)
    }
}

// Whether the rival does without this container, or else has it in one of these positions.
spec fn goes_on(
  rival: [Size?],
  places: [Size?],
  container: Size,
  positions: [Size],
  later: [Size],
) -> Bool {
  adds_to(rival, places, later)
    or (container < places.size and places[container] is none and any at in positions {
      rival.get(container) == some(some(at))
        and adds_to(rival, places.with_item_at(container, at), later)
    })
}

proof fn next_container(
  draft: Draft,
  rival: [Size?],
  order: [Size],
  score_before: [Score],
  i: Int,
  room: Int,
) {
  require 0 <= i < order.size,
    is_ready(draft.trip, order, score_before),
    room == loading.free_count(draft.trip, draft.places)
  require is_allowed(draft.trip, rival), adds_to(rival, draft.places, order[i..])
  claim total(draft.trip, rival, :worth) <= draft.top_score.worth()
  claim total(draft.trip, rival, :worth)
    <= draft.score.worth()
      + score_before[min(i + room, order.size)].worth()
      - score_before[i].worth()
  claim goes_on(rival, draft.places, order[i], draft.choices[order[i]], order[i + 1..])

  draft.admits(rival, order[i..])
  loading.adds_at_most_worthiest(draft.trip, rival, draft.places, order[i..], room)
  if draft.places[order[i]] is none and rival[order[i]] is some(at) {
    prove adds_to(rival, draft.places.with_item_at(order[i], at), order[i + 1..])
  }
}
