// Improves a safe loading by one move or exchange at a time, until none helps. That takes the
// balance toward the middle of its window, and leaves nothing behind that could simply be added.
import ./draft { Draft, Proposal, is_progress }

// The draft has to be empty, and ends up as the best loading.
pub fn improve(edit draft: Draft, edit best: Proposal?) {
  require draft.cargo_kg == 0
  claim draft.trip == old draft.trip and is_progress(draft.trip, old best, best)

  for container, place in (best else return).places {
    if place is some(position) { draft.put(container, position) }
  }

  loop {
    var has_improved = false
    for container in draft.loadable() {
      for position in copy draft.choices[container] {
        if try_move(edit draft, edit best, container, position) { has_improved = true }
      }
    }

    if not has_improved { return }
  }
}

// Keeps the move only if it gives a better loading, and returns whether it did. A container that's
// in the way takes this one's old place if it can, and is otherwise left behind.
fn try_move(edit draft: Draft, edit best: Proposal?, container: Size, position: Size) -> Bool {
  claim draft.trip == old draft.trip and is_progress(draft.trip, old best, best)

  old_place = draft.places[container]
  var moved: List<(Size, Size?)> = [(container, old_place)]
  draft.lift(container)
  blocker = draft.blocker_of(position)
  if blocker is some(other) {
    moved.push((other, draft.places[other]))
    draft.lift(other)
  }

  if draft.is_free(position) {
    draft.put(container, position)
    if blocker is some(other)
        and old_place is some(vacated)
        and draft.choices[other].has(vacated)
        and draft.is_free(vacated) {
      draft.put(other, vacated)
    }

    if draft.offer(edit best) { return true }
  }

  draft.restore(moved)
  false
}
