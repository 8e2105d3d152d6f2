// Looks for a way to place all the containers that can't be left, with the envelope ignored.
import ./arrangements { Arrangements }
import ./draft { Draft }
import ./proofs/loading { is_placeable }
import ./trip { Trip }

// A small flight needs at most 100,000.
const max_steps = 1_000_000

// Whether there's known to be no way. A large flight may have too many to try.
pub fn is_lacking(trip: Trip) -> Bool {
  claim if result {
    every places: List<Size?> { not is_placeable(trip, places) }
  }

  if trip.containers.all(container => container.may_be_left()) { return false }
  var draft = Draft.new(trip), found = Arrangements { max_count: 1, steps_left: max_steps }
  required = List
    .filled_by(trip.containers.size, i => Size(i))
    .filter(i => not trip.containers[i].may_be_left())
    .sorted_by(i => (draft.rank(i), -draft.weight_kg(i)))
  found.collect(edit draft, required) and found.by_moment.is_empty()
}
