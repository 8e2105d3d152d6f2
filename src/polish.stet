// Improves a safe loading by one move or exchange at a time, until none helps. That takes the
// balance toward the middle of its window, and leaves nothing behind that could simply be added, or
// take the place of a less urgent container.
//
// Every flight is polished, and a large one's balance gets nothing more. A small one is then
// centered, which keeps the polished loading unless another has wider margins.
part proofs/polish

import ./draft { Draft, Proposal, best_worth, is_progress, undoes }
import ./proofs/loading { is_allowed, total }
import ./proofs/ranking { exchanged, is_wronged, wrongs_nobody }
import ./score
import ./trip { Trip }

// The draft has to be empty, and ends up as the best loading.
pub fn improve(edit draft: Draft, edit best: Proposal?) {
  require draft.cargo_kg == 0
  claim draft.trip == old draft.trip and is_progress(draft.trip, old best, best)
  claim if is_progress(draft.trip, none, old best) and best is some(found) {
    wrongs_nobody(draft.trip, found.places)
  }

  spec trip = draft.trip
  spec is_scored_right = is_progress(trip, none, best)
  draft.put_all((best else return).places)
  loop {
    invariant draft.trip == trip and is_progress(trip, old best, best)
    invariant if is_scored_right { holds_best(draft, best) }

    if not try_every_move(edit draft, edit best) { return }
  }
}

// Returns whether any move helped.
fn try_every_move(edit draft: Draft, edit best: Proposal?) -> Bool {
  claim draft.trip == old draft.trip and is_progress(draft.trip, old best, best)
  claim if holds_best(old draft, old best) {
    holds_best(draft, best) and (result or wrongs_nobody(draft.trip, draft.places))
  }

  spec (trip, places, held_best) = (draft.trip, draft.places, holds_best(draft, best))
  prove every left: Size {
    every position: Size {
      if is_wronged(trip, places, left, position) { draft.choices[left].has(position) }
    }
  } by {
    wronged_has_choice(draft, left, position)
  }

  var has_improved = false
  loadable = draft.loadable()
  spec all_choices = draft.choices
  for n, container in loadable {
    invariant if held_best { holds_best(draft, best) }
    invariant if held_best and not has_improved {
      draft.places == places and every left in loadable[..n] {
        every position in all_choices[left] { not is_wronged(trip, places, left, position) }
      }
    }

    spec had_improved = has_improved
    choices = copy draft.choices[container]
    for k, position in choices {
      invariant if held_best and not has_improved {
        not had_improved
          and draft.places == places
          and every tried in choices[..k] { not is_wronged(trip, places, container, tried) }
      }

      if try_move(edit draft, edit best, container, position) { has_improved = true }
    }
  }

  has_improved
}

// Keeps the move only if it gives a better loading, and returns whether it did. A container that's
// in the way takes this one's old place if it can, and is otherwise left behind.
fn try_move(edit draft: Draft, edit best: Proposal?, container: Size, position: Size) -> Bool {
  claim draft.trip == old draft.trip and is_progress(draft.trip, old best, best)
  claim draft.choices == old draft.choices
  claim if holds_best(old draft, old best) {
    holds_best(draft, best)
      and (result
        or (draft.places == old draft.places
          and not is_wronged(draft.trip, draft.places, container, position)))
  }

  spec (trip, places) = (draft.trip, draft.places)
  spec held_best = holds_best(draft, best)
  prove if held_best { best_worth(best) == total(trip, places, :worth) }
  spec is_owed = is_wronged(trip, places, container, position)
  old_place = draft.places[container]
  var moved: List<(Size, Size?)> = [(container, old_place)]
  draft.lift(container)
  blocker = draft.blocker_of(position)
  prove if is_owed {
    blocker is some(other)
      and places[other] == position
      and is_allowed(trip, exchanged(places, container, other))
      and total(trip, exchanged(places, container, other), :worth) > total(trip, places, :worth)
  } by {
    prove draft.places == places
    blocker_is_less_urgent(trip, places, container, position, blocker else 0)
  }

  if blocker is some(other) {
    moved.push((other, draft.places[other]))
    draft.lift(other)
  }

  prove if is_owed { draft.is_free(position) } by {
    draft.admits(exchanged(places, container, blocker else 0), [container])
  }

  if draft.is_free(position) {
    draft.put(container, position)
    if blocker is some(other)
        and old_place is some(vacated)
        and draft.choices[other].has(vacated)
        and draft.is_free(vacated) {
      draft.put(other, vacated)
    }

    prove if is_owed { draft.places == exchanged(places, container, blocker else 0) }
    if draft.offer(edit best) { return true }
    prove if is_owed {
      total(trip, exchanged(places, container, blocker else 0), :worth) <= best_worth(best)
    }
  }

  prove undoes(moved, draft.places, places)
  draft.restore(moved)
  prove draft.score.worth() == total(trip, places, :worth)
  false
}
