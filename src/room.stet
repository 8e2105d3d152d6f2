// Looks for a way to place all the containers that can't be left, with the envelope ignored.
import ./draft { Draft }
import ./proofs/loading { is_placeable, keeps_places }
import ./plan { may_stay_behind }
import ./trip { Trip }

// A small flight needs at most 100,000.
const max_steps = 1_000_000

// Whether there's known to be no way. A large flight may have too many to try.
pub fn is_lacking(trip: Trip) -> Bool {
  claim if result {
    every places: List<Size?> { not is_placeable(trip, places) }
  }

  if trip.containers.all(container => container.may_be_left()) { return false }
  var draft = Draft.new(trip), steps_left = max_steps
  required = List
    .filled_by(trip.containers.size, i => Size(i))
    .filter(i => not trip.containers[i].may_be_left())
    .sorted_by(i => (draft.rank(i), -draft.weight_kg(i)))
  not might_fit(edit draft, required, edit steps_left)
}

// Returns false if there's no way to add all these containers, and true if it runs out of steps.
fn might_fit(edit draft: Draft, required: [Size], edit steps_left: Int) -> Bool {
  proved require every i in required {
    i < draft.trip.containers.size and not may_stay_behind(draft.trip.containers[i])
  }

  require every i in required.first_items(1) { draft.places[i] is none }
  claim draft.trip == old draft.trip and draft.places == old draft.places
  claim if not result {
    every rival: List<Size?> { not completes(rival, draft.trip, draft.places) }
  }

  spec (trip, places) = (draft.trip, draft.places)
  prove every rival: List<Size?> {
    if completes(rival, trip, places) { draft.overload_kg == 0 }
  } by {
    draft.has_room_for(rival)
  }

  if draft.overload_kg > 0 { return false }
  container = required.first() else return true
  choices = copy draft.choices[container]
  prove every rival: List<Size?> {
    if completes(rival, trip, places) {
      rival[container] is some(at) and choices.has(at) and draft.is_free(at)
    }
  }

  for n, position in choices {
    invariant draft.trip == trip and draft.places == places
    invariant every rival: List<Size?> {
      if completes(rival, trip, places) { rival[container] is some(at) and choices[n..].has(at) }
    }

    if steps_left <= 0 { return true }
    steps_left -= 1
    if not draft.is_free(position) { continue }
    draft.put(container, position)
    has_room = might_fit(edit draft, required[1..], edit steps_left)
    draft.lift(container)
    if has_room { return true }
  }

  false
}

spec fn completes(rival: [Size?], trip: Trip, places: [Size?]) -> Bool {
  is_placeable(trip, rival) and keeps_places(rival, places)
}
