// Tries every loading that could be heavier than the best so far, by branch and bound. If that
// finishes, nothing heavier is safe. It seldom finishes with more than about a dozen containers.
part proofs/exhaustive

import ./draft { Draft, Proposal, best_kg, is_progress, loads_only_loadable }
import ./loading { adds_to, is_safe_loading, total, weight_of }
import ./trip { Trip }

type Walk {
  order: List<Size>,     // the containers that some position accepts, heaviest first
  kg_before: List<Int>,  // the total weight of the first n of those, for each n
  steps_left: Int,
}

// Returns whether it finished within `max_steps`. The draft has to be empty, and is left empty.
pub fn search(edit draft: Draft, edit best: Proposal?, max_steps: Int) -> Bool {
  require draft.cargo_kg == 0
  claim draft.trip == old draft.trip and is_progress(draft.trip, old best, best)
  claim if result { loading.nothing_beats(draft.trip, best_kg(best)) }

  order = draft.loadable().sorted_by(container => -draft.weight_kg(container))
  var kg_before: List<Int> = [0]
  for i, container in order { kg_before.push(kg_before[i] + draft.weight_kg(container)) }

  proof loading.weightless_is_empty(draft.trip, draft.places)
  prove every rival: List<Size?> {
    if is_safe_loading(draft.trip, rival) { adds_to(rival, draft.places, order) }
  } by {
    loads_only_loadable(draft.trip, draft.choices, order, rival, draft.places)
  }

  var walk = Walk { order, kg_before, steps_left: max_steps }
  walk.extend(edit draft, edit best, 0)
}

// Whether this is a safe loading with more cargo than the best, that's made by adding to `places`.
spec fn is_missed(
  rival: [Size?],
  trip: Trip,
  best: Proposal?,
  places: [Size?],
  addable: [Size],
) -> Bool {
  is_safe_loading(trip, rival)
    and total(trip, rival, :kg) > best_kg(best)
    and adds_to(rival, places, addable)
}

// Tries the draft with each choice of the containers from `first` on. Returns whether it finished.
fn Walk.extend(edit self, edit draft: Draft, edit best: Proposal?, first: Size) -> Bool {
  proved require first <= @order.size and is_ready(draft.trip, @order, @kg_before)
  claim @order == old @order and @kg_before == old @kg_before
  claim draft.trip == old draft.trip and draft.places == old draft.places
  claim is_progress(draft.trip, old best, best)
  claim if result {
    every rival: List<Size?> {
      not is_missed(rival, draft.trip, best, draft.places, @order[first..])
    }
  }

  spec (trip, places) = (draft.trip, draft.places)
  prove every rival: List<Size?> {
    if is_missed(rival, trip, best, places, @order[first..]) {
      draft.overload_kg == 0 and draft.cargo_kg <= draft.max_cargo_kg
    }
  } by {
    draft.admits(rival, @order[first..])
  }

  // Balance can't end a branch, since another container may restore it, but an overload only grows.
  if draft.overload_kg > 0 or draft.cargo_kg > draft.max_cargo_kg { return true }
  _ = draft.offer(edit best)

  free_count = draft.free_count()
  for i in first..@order.size {
    invariant draft.trip == trip and draft.places == places and is_progress(trip, old best, best)
    invariant if is_safe_loading(trip, places) { total(trip, places, :kg) <= best_kg(best) }
    invariant every rival: List<Size?> {
      if is_missed(rival, trip, best, places, @order[first..]) {
        adds_to(rival, places, @order[i..])
      }
    }

    most_added_kg = @kg_before[min(i + free_count, @order.size)] - @kg_before[i]
    most_kg = min(draft.cargo_kg + most_added_kg, draft.max_cargo_kg)
    container = @order[i]
    choices = copy draft.choices[container]
    prove every rival: List<Size?> {
      if is_missed(rival, trip, best, places, @order[first..]) {
        total(trip, rival, :kg) <= most_kg
          and goes_on(rival, places, container, choices, @order[i + 1..])
      }
    } by {
      next_container(draft, rival, @order, @kg_before, i, free_count)
    }

    spec at_start = best
    for n, position in choices {
      invariant draft.trip == trip and draft.places == places and is_progress(trip, old best, best)
      invariant best_kg(best) >= best_kg(at_start)
      invariant every rival: List<Size?> {
        if is_missed(rival, trip, best, places, @order[first..]) {
          goes_on(rival, places, container, choices[n..], @order[i + 1..])
        }
      }

      if best is some(found) and most_kg <= found.cargo_kg { return true }
      if @steps_left <= 0 { return false }
      @steps_left -= 1
      if not draft.is_free(position) {
        prove every rival: List<Size?> {
          if is_missed(rival, trip, best, places, @order[first..]) and places[container] is none {
            rival[container] != position
          }
        } by {
          draft.admits(rival, @order[first..])
        }

        continue
      }

      draft.put(container, position)
      has_finished = @extend(edit draft, edit best, i + 1)
      draft.lift(container)
      if not has_finished { return false }
    }
  }

  prove every rival: List<Size?> {
    if adds_to(rival, places, @order[@order.size..]) { rival == places }
  }

  true
}
