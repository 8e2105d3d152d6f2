// Tries every loading that could be better than the best so far, by branch and bound. If that
// finishes, nothing better is safe. It seldom finishes with more than about a dozen containers.
part proofs/exhaustive

import ./draft { Draft, Proposal, best_worth, is_progress, loads_only_loadable }
import ./proofs/loading { adds_to, is_allowed, total, total_of }
import ./score { Score }
import ./trip { Trip }

type Walk {
  order: List<Size>,          // the loadable containers, by rank and then heaviest first
  score_before: List<Score>,  // the score of the first n of those, for each n
  steps_left: Int,
}

// Returns whether it finished within `max_steps`. The draft has to be empty, and is left empty.
pub fn search(edit draft: Draft, edit best: Proposal?, max_steps: Int) -> Bool {
  require draft.cargo_kg == 0
  claim draft.trip == old draft.trip and is_progress(draft.trip, old best, best)
  claim if result { loading.nothing_beats(draft.trip, :worth, best_worth(best)) }

  order = draft.loadable().sorted_by(i => (draft.rank(i), -draft.weight_kg(i)))
  var score_before: List<Score> = [Score {}], running = Score {}
  for i, container in order {
    invariant running.worth() == total_of(draft.trip, order[..i], :worth)
    invariant score_before.size == i + 1 and every n in 0..=i {
      score_before[n].worth() == total_of(draft.trip, order[..n], :worth)
    }

    running.count(draft.trip.containers[container])
    score_before.push(running)
  }

  prove every k in 1..order.size {
    loading.own_share_at(draft.trip, order[k - 1], :worth)
      >= loading.own_share_at(draft.trip, order[k], :worth)
  } by {
    score.rank_then_weight(draft.trip.containers[order[k - 1]], draft.trip.containers[order[k]])
  }

  proof loading.weightless_is_empty(draft.trip, draft.places)
  prove every rival: List<Size?> {
    if is_allowed(draft.trip, rival) { adds_to(rival, draft.places, order) }
  } by {
    loads_only_loadable(draft.trip, draft.choices, order, rival, draft.places)
  }

  var walk = Walk { order, score_before, steps_left: max_steps }
  walk.extend(edit draft, edit best, 0)
}

// Whether this is a safe loading that beats the best, and that's made by adding to `places`.
spec fn is_missed(
  rival: [Size?],
  trip: Trip,
  best: Proposal?,
  places: [Size?],
  addable: [Size],
) -> Bool {
  is_allowed(trip, rival)
    and total(trip, rival, :worth) > best_worth(best)
    and adds_to(rival, places, addable)
}

// Tries the draft with each choice of the containers from `first` on. Returns whether it finished.
fn Walk.extend(edit self, edit draft: Draft, edit best: Proposal?, first: Size) -> Bool {
  proved require first <= @order.size and is_ready(draft.trip, @order, @score_before)
  claim @order == old @order and @score_before == old @score_before
  claim draft.trip == old draft.trip and draft.places == old draft.places
  claim is_progress(draft.trip, old best, best)
  claim if result {
    every rival: List<Size?> {
      not is_missed(rival, draft.trip, best, draft.places, @order[first..])
    }
  }

  spec (trip, places) = (draft.trip, draft.places)
  prove every rival: List<Size?> {
    if is_missed(rival, trip, best, places, @order[first..]) {
      draft.overload_kg == 0 and draft.cargo_kg <= draft.max_cargo_kg
    }
  } by {
    draft.admits(rival, @order[first..])
  }

  // Balance can't end a branch, since another container may restore it, but an overload only grows.
  if draft.overload_kg > 0 or draft.cargo_kg > draft.max_cargo_kg { return true }
  _ = draft.offer(edit best)

  free_count = draft.free_count()
  for i in first..@order.size {
    invariant draft.trip == trip and draft.places == places and is_progress(trip, old best, best)
    invariant if is_allowed(trip, places) { total(trip, places, :worth) <= best_worth(best) }
    invariant every rival: List<Size?> {
      if is_missed(rival, trip, best, places, @order[first..]) {
        adds_to(rival, places, @order[i..])
      }
    }

    filled =
      draft.score.plus_gain(@score_before[i], @score_before[min(i + free_count, @order.size)])
    most = if filled.beats(draft.top_score) { draft.top_score } else { filled }
    container = @order[i]
    choices = copy draft.choices[container]
    prove every rival: List<Size?> {
      if is_missed(rival, trip, best, places, @order[first..]) {
        total(trip, rival, :worth) <= most.worth()
          and goes_on(rival, places, container, choices, @order[i + 1..])
      }
    } by {
      next_container(draft, rival, @order, @score_before, i, free_count)
    }

    if not is_promising(most, draft, best) { return true }

    spec at_start = best
    for n, position in choices {
      invariant draft.trip == trip and draft.places == places and is_progress(trip, old best, best)
      invariant best_worth(best) >= best_worth(at_start)
      invariant every rival: List<Size?> {
        if is_missed(rival, trip, best, places, @order[first..]) {
          goes_on(rival, places, container, choices[n..], @order[i + 1..])
        }
      }

      if @steps_left <= 0 { return false }
      @steps_left -= 1
      if not draft.is_free(position) {
        prove every rival: List<Size?> {
          if is_missed(rival, trip, best, places, @order[first..]) and places[container] is none {
            rival[container] != position
          }
        } by {
          draft.admits(rival, @order[first..])
        }

        continue
      }

      draft.put(container, position)
      has_finished = @extend(edit draft, edit best, i + 1)
      draft.lift(container)
      if not has_finished { return false }
      if not is_promising(most, draft, best) { return true }
    }
  }

  prove every rival: List<Size?> {
    if adds_to(rival, places, @order[@order.size..]) { rival == places }
  }

  true
}

// Whether a loading with this score would have all that must fly, and beat the best so far.
fn is_promising(score: Score, draft: Draft, best: Proposal?) -> Bool {
  if best is some(found) { score.beats(found.score) } else { not draft.least_score.beats(score) }
}
