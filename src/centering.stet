// Finds the best balanced of a small flight's equally good loadings, by listing them all. They have
// the same weight, so their balance depends only on their moments.
import ./balance { Burn }
import ./draft { Draft, Proposal }
import ./proofs/loading { is_loading, total, total_of }
import ./margins { Direction, impossible_margin_mm }
import ./score { Score }
import ./trip { Trip }
import ./windows { best_slack, windows_at }

// Equally good loadings, with one for each moment. They needn't be inside the envelope.
type Ties = Map<Int, List<Size?>>

// Of the loadings that score what `best` does, returns one where the smaller of the two least
// margins is widest. That's `best` itself, unless another is wider.
pub fn best_balanced(trip: Trip, best: Proposal) -> List<Size?> {
  require trip.is_small()
  proved require is_worth(trip, best.places, best.score.worth())
  claim is_worth(trip, result, best.score.worth())

  spec worth = best.score.worth()
  var draft = Draft.new(trip)
  draft.put_all(best.places)
  load = draft.load()
  var ties: Ties = Map.of_pairs([(load.moment, best.places)])
  draft = Draft.new(trip)
  for containers in subsets(draft.loadable()) {
    invariant draft.trip == trip and draft.score.worth() == 0 and are_worth(trip, ties, worth)

    if score_of(trip, containers) == best.score { arrange(edit draft, containers, edit ties) }
  }

  ties.get(widest_moment(trip.burn, load.kg, ties.keys())) else panic("it's one of the keys")
}

spec fn is_worth(trip: Trip, places: [Size?], worth: Int) -> Bool {
  is_loading(trip, places) and total(trip, places, :worth) == worth
}

spec fn are_worth(trip: Trip, ties: Ties, worth: Int) -> Bool {
  every _, places in ties { is_worth(trip, places, worth) }
}

fn subsets(items: [Size]) -> List<List<Size>> {
  var all: List<List<Size>> = [[]]
  for item in items { all.append(all.map(subset => subset + [item])) }
  all
}

fn score_of(trip: Trip, containers: [Size]) -> Score {
  claim result.worth() == total_of(trip, containers, :worth)

  var score = Score {}
  for i, container in containers {
    invariant score.worth() == total_of(trip, containers[..i], :worth)

    score.count(trip.containers[container])
  }

  score
}

// Notes each way to add all these containers to the draft, and leaves it as it was.
fn arrange(edit draft: Draft, containers: [Size], edit ties: Ties) {
  claim draft.trip == old draft.trip and draft.places == old draft.places
  spec worth = (old draft).score.worth() + total_of((old draft).trip, containers, :worth)
  claim if are_worth(draft.trip, old ties, worth) { are_worth(draft.trip, ties, worth) }

  spec (trip, places) = (draft.trip, draft.places)
  if draft.overload_kg > 0 { return }
  container = containers.first() else {
    moment = draft.load().moment
    if not ties.has(moment) { ties[moment] = draft.places }
    return
  }

  for position in copy draft.choices[container] {
    invariant draft.trip == trip and draft.places == places
    invariant if are_worth(trip, old ties, worth) { are_worth(trip, ties, worth) }

    if not draft.is_free(position) { continue }
    proof loading.total_after_move(trip, places, container, position, :worth)
    draft.put(container, position)
    arrange(edit draft, containers[1..], edit ties)
    draft.lift(container)
  }
}

// Returns the first of the moments whose smaller margin is widest. Halving the margin goes through
// the fuel table a few dozen times, where measuring each moment's could take millions.
fn widest_moment(burn: Burn, kg: Int, moments: [Int]) -> Int {
  var widest = moments[0], kept_mm = 0, too_wide_mm = impossible_margin_mm
  while too_wide_mm - kept_mm > 1 {
    middle_mm = (kept_mm + too_wide_mm) / 2
    if first_keeping(burn, kg, moments, middle_mm) is some(moment) {
      (widest, kept_mm) = (moment, middle_mm)
    } else {
      too_wide_mm = middle_mm
    }
  }

  widest
}

// Each margin is tried on its own, since that's how the sheet measures them.
fn first_keeping(burn: Burn, kg: Int, moments: [Int], margin_mm: Int) -> Int? {
  sides = Direction.all.map(direction => windows_at(burn, kg, direction.margins(margin_mm)))
  moments.first_where(moment => {
    sides.all(windows => best_slack(windows, moment) is some(slack) and slack >= 0)
  })
}
