// Lists the ways to place all of a given set of containers, within the structural limits and the
// instructions, but with the envelope ignored. Centering wants every way, and room.stet just one.
import ./draft { Draft }
import ./proofs/loading { is_loading, is_placeable, keeps_places, total, total_of }
import ./trip { Trip }

pub data Arrangements {
  by_moment: ByMoment = Map(),
  max_count: Int = Int.max_value(),
  steps_left: Int = Int.max_value(),
}

// The first loading that was found with each moment.
pub type ByMoment = Map<Int, List<Size?>>

pub spec fn is_worth(trip: Trip, places: [Size?], worth: Int) -> Bool {
  is_loading(trip, places) and total(trip, places, :worth) == worth
}

pub spec fn are_worth(trip: Trip, by_moment: ByMoment, worth: Int) -> Bool {
  every _, places in by_moment { is_worth(trip, places, worth) }
}

// Whether `rival` moves nothing in `places`, has all these containers aboard, and keeps every rule
// but the envelope's.
pub spec fn completes(rival: [Size?], trip: Trip, places: [Size?], containers: [Size]) -> Bool {
  is_placeable(trip, rival)
    and keeps_places(rival, places)
    and every i in containers { rival.get(i) is some(some(_)) }
}

// Notes each way to add all these containers to the draft, and leaves it as it was. Returns false
// if it stopped at `max_count`, or ran out of steps.
pub fn Arrangements.collect(edit self, edit draft: Draft, containers: [Size]) -> Bool {
  require every i in containers.first_items(1) { draft.places[i] is none }
  claim draft.trip == old draft.trip and draft.places == old draft.places
  claim draft.choices == old draft.choices

  // Whatever is noted has just the draft's cargo and these containers.
  spec worth = (old draft).score.worth() + total_of((old draft).trip, containers, :worth)
  claim if are_worth(draft.trip, old @by_moment, worth) { are_worth(draft.trip, @by_moment, worth) }

  // If it finishes with nothing, there's no way.
  claim @by_moment.size >= old @by_moment.size
  claim if result and @by_moment.is_empty() {
    every rival: List<Size?> { not completes(rival, draft.trip, draft.places, containers) }
  }

  spec (trip, places) = (draft.trip, draft.places)
  prove every rival: List<Size?> {
    if completes(rival, trip, places, containers) { draft.overload_kg == 0 }
  } by {
    draft.has_room_for(rival)
  }

  if draft.overload_kg > 0 { return true }
  container = containers.first() else {
    moment = draft.load().moment
    if not @by_moment.has(moment) { @by_moment[moment] = draft.places }
    return @by_moment.size < @max_count
  }

  // The choices are read by index, since copying them at each step would slow the walk.
  choice_count = draft.choices[container].size
  spec choices = draft.choices[container]
  prove every rival: List<Size?> {
    if completes(rival, trip, places, containers) {
      rival[container] is some(at) and choices.has(at) and draft.is_free(at)
    }
  }

  for n in 0..choice_count {
    invariant draft.trip == trip and draft.places == places and draft.choices == old draft.choices
    invariant if are_worth(trip, old @by_moment, worth) { are_worth(trip, @by_moment, worth) }
    invariant @by_moment.size >= old @by_moment.size
    invariant every rival: List<Size?> {
      if @by_moment.is_empty() and completes(rival, trip, places, containers) {
        rival[container] is some(at) and choices[n..].has(at)
      }
    }

    if @steps_left <= 0 { return false }
    @steps_left -= 1
    position = draft.choices[container][n]
    if not draft.is_free(position) { continue }
    proof loading.total_after_move(trip, places, container, position, :worth)
    draft.put(container, position)
    has_finished = @collect(edit draft, containers[1..])
    draft.lift(container)
    if not has_finished { return false }
  }

  true
}
