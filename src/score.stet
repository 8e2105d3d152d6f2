// How good a loading is, for the search: the weight that it carries of each rank of container.
import ./trip { Container, Priority }

// Fixed containers come first, then those that must fly, and then the nine priorities.
pub const rank_count = 11
pub const fixed_rank = 0
pub const must_fly_rank = 1
pub type Rank = Int where 0 <= it < rank_count

// A planner gives priorities, from 1. Only the search has ranks, and this is the one link.
pub fn rank_of_priority(priority: Priority) -> Rank { must_fly_rank + priority }

pub fn rank_of(container: Container) -> Rank {
  if container.position is not none {
    fixed_rank
  } else if container.must_fly {
    must_fly_rank
  } else {
    rank_of_priority(container.priority)
  }
}

pub data Score { kg_by_rank: [Size; rank_count] = [0; rank_count] }

// Proofs treat a score as one huge number, which has a digit for each rank.
pub spec fn Score.worth(self) -> Int { worth_by(rank => @kg_of(rank)) }

pub spec fn Score.kg_of(self, rank: Int) -> Int { @kg_by_rank.get(rank) else 0 }

pub spec fn worth_by(kg_of: fn(Int) -> Int) -> Int {
  required = then(kg_of(0), kg_of(1))
  urgent = then(then(then(then(required, kg_of(2)), kg_of(3)), kg_of(4)), kg_of(5))
  then(then(then(then(then(urgent, kg_of(6)), kg_of(7)), kg_of(8)), kg_of(9)), kg_of(10))
}

// A digit has more bits than a Size, so it never carries.
spec fn then(earlier: Int, digit: Int) -> Int { earlier * (1 << 57) + digit }

pub spec fn kg_worth(rank: Int, kg: Int) -> Int {
  worth_by(each => if each == rank { kg } else { 0 })
}

// The sum is written out, so that no proof about it needs induction.
pub spec fn over_ranks(f: fn(Int) -> Int) -> Int {
  f(0) + f(1) + f(2) + f(3) + f(4) + f(5) + f(6) + f(7) + f(8) + f(9) + f(10)
}

pub spec fn worth_of(container: Container) -> Int {
  kg_worth(rank_of(container), container.weight_kg)
}

pub fn Score.add(edit self, rank: Rank, kg: Int) {
  claim @worth() == (old self).worth() + kg_worth(rank, kg)

  @kg_by_rank[rank] += kg
}

pub fn Score.count(edit self, container: Container) {
  claim @worth() == (old self).worth() + worth_of(container)
  claim every rank: Int {
    @kg_of(rank)
      == (old self).kg_of(rank) + if rank == rank_of(container) { container.weight_kg } else { 0 }
  }

  @add(rank_of(container), container.weight_kg)
}

// The first rank that differs decides, however much weight follows it.
pub fn Score.beats(self, other: Score) -> Bool {
  claim result == (@worth() > other.worth())

  for rank, kg in @kg_by_rank {
    if kg != other.kg_by_rank[rank] { return kg > other.kg_by_rank[rank] }
  }

  false
}

// Adds what was counted between two running totals.
pub fn Score.plus_gain(self, from: Score, to: Score) -> Score {
  claim result.worth() == @worth() + to.worth() - from.worth()

  var sum = self
  for rank, edit kg in sum.kg_by_rank { kg += to.kg_by_rank[rank] - from.kg_by_rank[rank] }
  sum
}

// The best that any part of this cargo could score, if that part is at most `max_kg`.
pub fn Score.capped(self, max_kg: Size) -> Score {
  claim is_capped(result, self, max_kg)

  var capped = self, room_kg = max_kg
  for edit kg in capped.kg_by_rank {
    kg = min(kg, room_kg)
    room_kg -= kg
  }

  capped
}

// Whether each rank has all that it can of the room that earlier ranks leave.
pub spec fn is_capped(capped: Score, all: Score, max_kg: Int) -> Bool {
  every rank in 0..rank_count {
    capped.kg_of(rank) == min(
      all.kg_of(rank),
      max_kg - over_ranks(earlier => if earlier < rank { capped.kg_of(earlier) } else { 0 }),
    )
  }
}

pub proof fn capped_is_best(capped: Score, all: Score, max_kg: Size, part: fn(Int) -> Int) {
  require is_capped(capped, all, max_kg), over_ranks(part) <= max_kg
  require every rank in 0..rank_count { 0 <= part(rank) <= all.kg_of(rank) }
  claim worth_by(part) <= capped.worth()
}

pub proof fn first_digit_decides(one: fn(Int) -> Int, other: fn(Int) -> Int) {
  require every rank in 0..rank_count { one(rank) >= 0 and 0 <= other(rank) < 1 << 57 }
  require any rank in 0..rank_count {
    one(rank) > other(rank) and every earlier in 0..rank { one(earlier) == other(earlier) }
  }

  claim worth_by(one) > worth_by(other)
}

pub proof fn rank_then_weight(one: Container, other: Container) {
  require rank_of(one) < rank_of(other)
    or (rank_of(one) == rank_of(other) and one.weight_kg >= other.weight_kg)
  claim worth_of(one) >= worth_of(other)
  claim if rank_of(one) < rank_of(other) { worth_of(one) > worth_of(other) }
}

pub proof fn worth_is_signed(container: Container, sign: Int) {
  require sign == 1 or sign == -1
  claim kg_worth(rank_of(container), sign * container.weight_kg) == sign * worth_of(container)
}
