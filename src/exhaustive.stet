// Tries every loading that could be heavier than the best so far, by branch and bound. If that
// finishes, nothing heavier is safe. It seldom finishes with more than about a dozen containers.
import ./draft { Draft, Proposal }

type Walk {
  order: List<Size>,     // the containers that some position accepts, heaviest first
  kg_before: List<Int>,  // the total weight of the first n of those, for each n
  steps_left: Int,
}

// Returns whether it finished within `max_steps`. The draft has to be empty, and is left empty.
pub fn search(edit draft: Draft, edit best: Proposal?, max_steps: Int) -> Bool {
  require draft.cargo_kg == 0

  order = draft.loadable().sorted_by(container => -draft.weight_kg(container))
  var kg_before: List<Int> = [0]
  for i, container in order { kg_before.push(kg_before[i] + draft.weight_kg(container)) }

  var walk = Walk { order, kg_before, steps_left: max_steps }
  walk.extend(edit draft, edit best, 0)
}

// Tries the draft with each choice of the containers from `first` on. Returns whether it finished.
fn Walk.extend(edit self, edit draft: Draft, edit best: Proposal?, first: Size) -> Bool {
  // Balance can't end a branch, since another container may restore it, but an overload only grows.
  if draft.overload_kg > 0 or draft.cargo_kg > draft.max_cargo_kg { return true }
  _ = draft.offer(edit best)

  free_count = draft.free_count()
  for i in first..@order.size {
    most_added_kg = @kg_before[min(i + free_count, @order.size)] - @kg_before[i]
    most_kg = min(draft.cargo_kg + most_added_kg, draft.max_cargo_kg)
    container = @order[i]
    for position in copy draft.choices[container] {
      if best is some(rival) and most_kg <= rival.cargo_kg { return true }
      if @steps_left <= 0 { return false }
      @steps_left -= 1
      if not draft.is_free(position) { continue }

      draft.put(container, position)
      has_finished = @extend(edit draft, edit best, i + 1)
      draft.lift(container)
      if not has_finished { return false }
    }
  }

  true
}
