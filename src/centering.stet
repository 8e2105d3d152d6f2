// Finds the best balanced of a small flight's equally good loadings, by listing them all. They have
// the same weight, so their balance depends only on their moments.
//
// The polish has already improved the balance, but only as far as single moves go, and by its slack
// in kg·mm, which is quick enough for any flight. This goes by the margins in millimeters that the
// sheet prints, and misses nothing, which only a small flight has time for.
import ./arrangements { Arrangements, are_worth, is_worth }
import ./balance { Burn }
import ./draft { Draft, Proposal }
import ./margins { Direction, impossible_margin_mm }
import ./proofs/loading { total_of }
import ./score { Score }
import ./trip { Trip }
import ./windows { best_slack, windows_at }

// Of the loadings that score what `best` does, returns one where the smaller of the two least
// margins is widest. That's `best` itself, unless another is wider.
pub fn best_balanced(trip: Trip, best: Proposal) -> List<Size?> {
  require trip.is_small()
  proved require is_worth(trip, best.places, best.score.worth())
  claim is_worth(trip, result, best.score.worth())

  spec worth = best.score.worth()
  var draft = Draft.new(trip)
  draft.put_all(best.places)
  load = draft.load()
  var ties = Arrangements { by_moment: Map.of_pairs([(load.moment, best.places)]) }
  draft = Draft.new(trip)
  for containers in subsets(draft.loadable()) {
    invariant draft.trip == trip
      and draft.score.worth() == 0
      and are_worth(trip, ties.by_moment, worth)

    if score_of(trip, containers) == best.score { _ = ties.collect(edit draft, containers) }
  }

  moment = widest_moment(trip.burn, load.kg, ties.by_moment.keys())
  ties.by_moment.get(moment) else panic("it's one of the keys")
}

fn subsets(items: [Size]) -> List<List<Size>> {
  var all: List<List<Size>> = [[]]
  for item in items { all.append(all.map(subset => subset + [item])) }
  all
}

fn score_of(trip: Trip, containers: [Size]) -> Score {
  claim result.worth() == total_of(trip, containers, :worth)

  var score = Score {}
  for i, container in containers {
    invariant score.worth() == total_of(trip, containers[..i], :worth)

    score.count(trip.containers[container])
  }

  score
}

// Returns the first of the moments whose smaller margin is widest. Halving the margin goes through
// the fuel table a few dozen times, where measuring each moment's could take millions.
fn widest_moment(burn: Burn, kg: Int, moments: [Int]) -> Int {
  var widest = moments[0], kept_mm = 0, too_wide_mm = impossible_margin_mm
  while too_wide_mm - kept_mm > 1 {
    middle_mm = (kept_mm + too_wide_mm) / 2
    if first_keeping(burn, kg, moments, middle_mm) is some(moment) {
      (widest, kept_mm) = (moment, middle_mm)
    } else {
      too_wide_mm = middle_mm
    }
  }

  widest
}

// Each margin is tried on its own, since that's how the sheet measures them.
fn first_keeping(burn: Burn, kg: Int, moments: [Int], margin_mm: Int) -> Int? {
  sides = Direction.all.map(direction => windows_at(burn, kg, direction.margins(margin_mm)))
  moments.first_where(moment => {
    sides.all(windows => best_slack(windows, moment) is some(slack) and slack >= 0)
  })
}
