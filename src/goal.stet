// What annealing is after for a while: more weight of one rank, and no less of any earlier one.
// Later ranks are only ballast.
import ./draft { Draft }
import ./score { Rank, Score, must_fly_rank }

pub data Goal {
  rank: Rank,
  owed: List<(Rank, Int)>,  // the weight that has to be aboard, for each rank that has any
  most_kg: Int,             // of this rank, that could go along with earlier ranks
  least_kg: Int = 0,        // of this rank, that's insisted on
  heaviest_kg: Int,
  average_kg: Int,
  has_ballast: Bool,
}

// `so_far` has the weight to keep of each earlier rank. All that must fly is always owed.
pub fn Goal.new(draft: Draft, so_far: Score, rank: Rank) -> Goal {
  var owed = List<(Rank, Int)>()
  for earlier, kg in so_far.kg_by_rank[..max(rank, must_fly_rank + 1)] {
    if kg > 0 { owed.push((earlier, kg)) }
  }

  // With only fixed containers owed, the steps are sized for the ballast that they need.
  loadable = draft.loadable()
  sought = loadable.filter(container => draft.rank(container) == rank)
  weights =
    (if sought.is_empty() { loadable } else { sought }).map(container => draft.weight_kg(container))
  Goal {
    rank,
    owed,
    most_kg: min(
      sought.sum(container => draft.weight_kg(container)),
      draft.max_cargo_kg - so_far.kg_by_rank[..rank].sum(),
    ),
    heaviest_kg: weights.max() else panic("some cargo can be loaded"),
    average_kg: weights.sum() / weights.size,
    has_ballast: loadable.any(container => draft.rank(container) > rank),
  }
}

// Whether all that's sought is some plan with the cargo that can't be left.
pub fn Goal.is_first_plan(self) -> Bool { @rank == must_fly_rank }

pub fn Goal.is_met(self, score: Score) -> Bool { score.kg_by_rank[@rank] >= @most_kg }

pub fn Goal.insist_on_beating(edit self, score: Score) { @least_kg = score.kg_by_rank[@rank] + 1 }

pub fn Goal.owed_kg(self) -> Int { @owed.sum(((_, kg)) => kg) }

pub fn Goal.shortfall_kg(self, score: Score) -> Int {
  @owed.sum(((rank, kg)) => max(kg - score.kg_by_rank[rank], 0))
    + max(@least_kg - score.kg_by_rank[@rank], 0)
}

pub fn Goal.ballast_kg(self, score: Score) -> Int {
  if @has_ballast { score.kg_by_rank[@rank + 1..].sum() } else { 0 }
}

// The containers, with some repeated so that ballast is at most half of the list.
pub fn Goal.movable(self, draft: Draft, containers: [Size]) -> List<Size> {
  var movable = copy containers
  wanted = movable.filter(container => draft.rank(container) <= @rank)
  ballast_count = movable.size - wanted.size
  while not wanted.is_empty() and movable.size < 2 * ballast_count { movable.extend(wanted) }
  movable
}
