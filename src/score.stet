// How good a loading is, for the search: the weight that it carries of each rank of container.
import ./trip { Container }

// Fixed containers come first, then those that must fly, and then the nine priorities.
pub const rank_count = 11
pub const must_fly_rank = 1
pub type Rank = Int where 0 <= it < rank_count

pub fn rank_of(container: Container) -> Rank {
  if container.position is not none {
    0
  } else if container.must_fly {
    must_fly_rank
  } else {
    container.priority + 1
  }
}

pub data Score { kg_by_rank: [Size; rank_count] = [0; rank_count] }

// Proofs treat a score as one huge number, which has a digit for each rank.
pub spec fn Score.worth(self) -> Int { digits_worth(@kg_by_rank) }

spec fn digits_worth(digits: [Size]) -> Int {
  last = digits.last() else return 0
  digits_worth(digits[..digits.size - 1]) * (1 << 57) + last
}

pub spec fn kg_worth(rank: Rank, kg: Int) -> Int { kg * (1 << 57).pow(rank_count - 1 - rank) }

pub spec fn worth_of(container: Container) -> Int {
  kg_worth(rank_of(container), container.weight_kg)
}

pub fn Score.add(edit self, rank: Rank, kg: Int) {
  claim @worth() == (old self).worth() + kg_worth(rank, kg)

  @kg_by_rank[rank] += kg
}

pub fn Score.count(edit self, container: Container) {
  claim @worth() == (old self).worth() + worth_of(container)

  @add(rank_of(container), container.weight_kg)
}

// The first rank that differs decides, however much weight follows it.
pub fn Score.beats(self, other: Score) -> Bool {
  claim result == (@worth() > other.worth())

  for rank, kg in @kg_by_rank {
    if kg != other.kg_by_rank[rank] { return kg > other.kg_by_rank[rank] }
  }

  false
}

// Adds what was counted between two running totals.
pub fn Score.plus_gain(self, from: Score, to: Score) -> Score {
  claim result.worth() == @worth() + to.worth() - from.worth()

  var sum = self
  for rank, edit kg in sum.kg_by_rank { kg += to.kg_by_rank[rank] - from.kg_by_rank[rank] }
  sum
}

// The best that any part of this cargo could score, if that part is at most `max_kg`.
pub fn Score.capped(self, max_kg: Size) -> Score {
  var capped = self, room_kg = max_kg
  for edit kg in capped.kg_by_rank {
    kg = min(kg, room_kg)
    room_kg -= kg
  }

  capped
}
