// A loading that the search is working on. It always respects each position's sizes, weight limit
// and overlaps, and where the instructions let a container go, but it may overload a stretch or be
// out of balance on the way to something better.
part proofs/draft

import ./balance { Load }
import ./plan { may_go }
import ./proofs/loading { is_allowed, is_loading, is_safe_loading, total }
import ./proofs/ranking { rank_kg, required_kg }
import ./score { Rank, Score, rank_of }
import ./trip { Trip }
import ./windows { Windows }

// Containers, positions and stretches are known here by their indexes in the trip.
pub type Draft {
  pub readonly trip: Trip,
  pub readonly choices: List<List<Size>>,  // for each container, where it fits and may go
  pub readonly max_cargo_kg: Int,          // no plan can carry more
  pub readonly top_score: Score,           // nor score more
  pub readonly least_score: Score,         // of the containers that can't be left
  ranks: List<Rank>,                       // for each container
  blocked_by: List<List<Size>>,            // for each position, itself and those that overlap it
  stretches_over: List<List<Size>>,        // for each position
  windows: Windows,

  pub readonly places: List<Size?>,  // for each container
  pub readonly cargo_kg: Int = 0,
  pub readonly score: Score = Score {},
  pub readonly overload_kg: Int = 0,  // summed over the stretches
  cargo_moment: Int = 0,
  holders: List<Size?>,         // for each position
  blocker_counts: List<Int>,    // for each position, how many of its `blocked_by` are filled
  stretch_spare_kg: List<Int>,  // for each stretch
}
  claim @windows.burn == @trip.burn
  claim @ranks.size == @trip.containers.size
    and every i, container in @trip.containers { @ranks[i] == rank_of(container) }
  claim lists_choices(@trip, @choices) and lists_neighbors(@trip, @blocked_by, @stretches_over)
  claim loading.nothing_beats(@trip, :kg, @max_cargo_kg)
  claim loading.nothing_beats(@trip, :worth, @top_score.worth())
  claim every places: List<Size?> {
    if is_allowed(@trip, places) { total(@trip, places, :worth) >= @least_score.worth() }
  }

  // The running totals are right.
  claim is_loading(@trip, @places)
  claim @cargo_kg == total(@trip, @places, :kg) and @cargo_moment == total(@trip, @places, :moment)
  claim @score.worth() == total(@trip, @places, :worth)
  claim lists_holders(@trip, @places, @holders)
  claim @blocker_counts.size == @trip.positions.size and every i, position in @trip.positions {
    @blocker_counts[i] == total(@trip, @places, :blockers_of(position))
  }

  claim @stretch_spare_kg.size == @trip.stretches.size and every i, stretch in @trip.stretches {
    @stretch_spare_kg[i] == stretch.max_kg - total(@trip, @places, :kg_in(stretch))
  }

  claim @overload_kg == @stretch_spare_kg.sum(spare => max(-spare, 0))

spec fn lists_choices(trip: Trip, choices: [List<Size>]) -> Bool {
  choices.size == trip.containers.size and every i, container in trip.containers {
    every at, position in trip.positions {
      choices[i].has(at)
        == (position.sizes.has(container.size)
          and container.weight_kg <= position.max_kg
          and may_go(trip, container, position))
    }
  }
}

spec fn lists_neighbors(
  trip: Trip,
  blocked_by: [List<Size>],
  stretches_over: [List<Size>],
) -> Bool {
  blocked_by.size == trip.positions.size
    and stretches_over.size == trip.positions.size
    and every at, position in trip.positions {
      are_rising(blocked_by[at])
        and are_rising(stretches_over[at])
        and (every i, other in trip.positions {
          blocked_by[at].has(i) == loading.share_floor(position, other)
        })
        and every i, stretch in trip.stretches {
          stretches_over[at].has(i) == (stretch.from_mm <= position.arm_mm <= stretch.to_mm)
        }
    }
}

spec fn lists_holders(trip: Trip, places: [Size?], holders: [Size?]) -> Bool {
  holders.size == trip.positions.size
    and (every at, holder in holders {
      if holder is some(i) { places.get(i) == some(some(at)) }
    })
    and every i, place in places {
      if place is some(at) { holders.get(at) == some(some(i)) }
    }
}

spec fn are_rising(indexes: [Size]) -> Bool {
  every j, later in indexes {
    every earlier in indexes[..j] { earlier < later }
  }
}

// A safe loading. A higher score is better, and then more slack in the balance.
pub data Proposal { score: Score, slack: Int, places: List<Size?> }

// The worth of the best loading so far, or -1 if there's none yet.
pub spec fn best_worth(best: Proposal?) -> Int { best?.score.worth() else -1 }

// Whether the best loading is the same as before, or else is no worse and scores what it says.
pub spec fn is_progress(trip: Trip, before: Proposal?, after: Proposal?) -> Bool {
  after == before
    or (after is some(found)
      and is_loading(trip, found.places)
      and found.score.worth() >= best_worth(before)
      and found.score.worth() == total(trip, found.places, :worth))
}

// Returns a draft with nothing loaded.
pub fn Draft.new(trip: Trip) -> Draft {
  claim result.trip == trip and result.score == Score {}

  positions = trip.positions
  choices = trip.containers.map(
    container => indexes_where(
      positions,
      position => position.accepts(container) and trip.permits(container, position),
    )
  )
  loadable = indexes_where(choices, places => not places.is_empty())
  loadable_kg = loadable.sum(i => trip.containers[i].weight_kg)
  max_cargo_kg = min(loadable_kg, trip.burn.headroom_kg(trip.empty.weight_kg))
  places: List<Size?> = List.filled(trip.containers.size, none)
  proof loading.nothing_is_placed(trip, places)
  prove every rival: List<Size?> {
    if is_allowed(trip, rival) { total(trip, rival, :kg) <= max_cargo_kg }
  } by {
    loads_only_loadable(trip, choices, loadable, rival, places)
    loading.adds_at_most_all(trip, rival, places, loadable, :kg)
    loading.safe_weight(trip, rival)
  }

  Draft {
    trip,
    choices,
    max_cargo_kg,
    top_score: top_score(trip, choices, loadable, max(max_cargo_kg, 0)),
    least_score: least_score(trip),
    ranks: trip.containers.map(container => rank_of(container)),
    blocked_by: positions.map(
      position => indexes_where(positions, other => other.blocks(position))
    ),
    stretches_over: positions.map(
      position => indexes_where(trip.stretches, stretch => stretch.includes(position))
    ),
    windows: Windows.new(trip.burn),
    places,
    holders: List.filled(positions.size, none),
    blocker_counts: List.filled(positions.size, 0),
    stretch_spare_kg: trip.stretches.map(stretch => Int(stretch.max_kg)),
  }
}

// Fills the weight that can be carried from the first rank on, as if containers could be split.
fn top_score(trip: Trip, choices: [List<Size>], loadable: [Size], max_kg: Size) -> Score {
  proved require lists_choices(trip, choices)
    and every i, places in choices { places.is_empty() or loadable.has(i) }
  claim every rival: List<Size?> {
    if is_allowed(trip, rival) and total(trip, rival, :kg) <= max_kg {
      total(trip, rival, :worth) <= result.worth()
    }
  }

  var all = Score {}
  for n, i in loadable {
    invariant every rank: Int {
      all.kg_of(rank) == loading.total_of(trip, loadable[..n], :kg_of_rank(rank))
    }

    all.count(trip.containers[i])
  }

  top = all.capped(max_kg)
  prove every rival: List<Size?> {
    if is_allowed(trip, rival) and total(trip, rival, :kg) <= max_kg {
      total(trip, rival, :worth) <= top.worth()
    }
  } by {
    spec empty: List<Size?> = List.filled(trip.containers.size, none)
    loading.nothing_is_placed(trip, empty)
    loads_only_loadable(trip, choices, loadable, rival, empty)
    ranking.splits_by_rank(trip, rival)
    prove every rank: Int { rank_kg(trip, rival, rank) <= all.kg_of(rank) } by {
      loading.adds_at_most_all(trip, rival, empty, loadable, :kg_of_rank(rank))
    }

    score.capped_is_best(top, all, max_kg, rank => rank_kg(trip, rival, rank))
  }

  top
}

fn least_score(trip: Trip) -> Score {
  claim every rival: List<Size?> {
    if is_allowed(trip, rival) { total(trip, rival, :worth) >= result.worth() }
  } by {
    ranking.splits_by_rank(trip, rival)
    prove every rank: Int { result.kg_of(rank) <= rank_kg(trip, rival, rank) } by {
      ranking.carries_required(trip, rival, rank)
    }
  }

  var least = Score {}
  for i, container in trip.containers {
    invariant every rank: Int { least.kg_of(rank) == required_kg(trip, i, rank) }

    if not container.may_be_left() { least.count(container) }
  }

  least
}

fn indexes_where<T>(items: [T], is_wanted: fn(T) -> Bool) -> List<Size> {
  claim are_rising(result) and every i in result { i < items.size }
  claim every i, item in items { result.has(i) == is_wanted(item) }

  var indexes = List<Size>()
  for i, item in items {
    if is_wanted(item) { indexes.push(i) }
  }

  indexes
}

pub fn Draft.weight_kg(self, container: Size) -> Int { @trip.containers[container].weight_kg }

pub fn Draft.rank(self, container: Size) -> Rank { @ranks[container] }

// Whether any container is fixed or must fly.
pub fn Draft.has_required_cargo(self) -> Bool { @least_score != Score {} }

// The containers that have somewhere to go.
pub fn Draft.loadable(self) -> List<Size> {
  claim every i in result { i < @choices.size }
  claim every i, places in @choices { places.is_empty() or result.has(i) }

  indexes_where(@choices, places => not places.is_empty())
}

// Returns a container that's in this position or in one that overlaps it.
pub fn Draft.blocker_of(self, position: Size) -> Size? {
  claim if result is none { not @places.has(position) }
  claim if result is some(blocker) {
    @places.get(blocker) is some(some(at))
      and position < @trip.positions.size
      and loading.share_floor(@trip.positions[position], @trip.positions[at])
  }

  @holders[try @blocked_by[position].first_where(other => @holders[other] is not none)]
}

pub fn Draft.is_free(self, position: Size) -> Bool { @blocker_counts[position] == 0 }

// Returns a free choice of the container's that's this position or overlaps it.
pub fn Draft.room_at(self, container: Size, position: Size) -> Size? {
  @blocked_by[position].first_where(other => @is_free(other) and @choices[container].has(other))
}

pub fn Draft.free_count(self) -> Size {
  claim result == loading.free_count(@trip, @places)

  @blocker_counts.count(count => count == 0)
}

// The position has to be one of the container's choices.
pub fn Draft.put(edit self, container: Size, position: Size) {
  require @places[container] is none, @is_free(position)
  claim @places == (old @places).with_item_at(container, position)

  proof {
    if @holders[position] is some(holder) {
      loading.blocks_neighbor(@trip, @places, holder, position)
    }
  }

  @tally(container, position, 1)
}

// Loads an empty draft with each container that has a place in this list.
pub fn Draft.put_all(edit self, places: [Size?]) {
  require @cargo_kg == 0, places.size == @places.size
  claim @places == places

  proof loading.weightless_is_empty(@trip, @places)
  for container, place in places {
    invariant @places.size == places.size and every i, put in @places {
      put == if i < container { places[i] } else { none }
    }

    if place is some(position) { @put(container, position) }
  }
}

// Takes the container off, if it's aboard.
pub fn Draft.lift(edit self, container: Size) {
  claim @places == (old @places).with_item_at(container, none)

  position = @places[container] else return
  @tally(container, position, -1)
}

// Whether `moved` has each container whose place has changed, with the place that it had before.
pub spec fn undoes(moved: [(Size, Size?)], places: [Size?], before: [Size?]) -> Bool {
  places.size == before.size
    and (every (container, place) in moved { before.get(container) == some(place) })
    and every i, place in before { places[i] == place or moved.has((i, place)) }
}

// Undoes a change, given each container that it moved and where that was before.
pub fn Draft.restore(edit self, moved: [(Size, Size?)]) {
  claim every before: List<Size?> {
    if undoes(moved, old @places, before) { @places == before }
  }

  for n, (container, place) in moved {
    invariant every before: List<Size?> {
      if undoes(moved, old @places, before) {
        undoes(moved, @places, before)
          and every (done, was) in moved[..n] { @places[done] == was or @places[done] is none }
      }
    }

    if @places[container] != place { @lift(container) }
  }

  for n, (container, place) in moved {
    invariant every before: List<Size?> {
      if undoes(moved, old @places, before) {
        @places.size == before.size and every i, was in before {
          @places[i] == was or (@places[i] is none and moved[n..].has((i, was)))
        }
      }
    }

    if place is some(position) and @places[container] is none { @put(container, position) }
  }
}

// Puts the container in the position if `sign` is 1, and takes it out if `sign` is -1.
fn Draft.tally(edit self, container: Size, position: Size, sign: Int) {
  proved require container < @places.size
  proved require (sign == 1 and @places[container] is none and @holders.get(position) == some(none))
    or (sign == -1 and @places[container] == position)
  claim @places == (old @places).with_item_at(container, if sign > 0 { position } else { none })

  kg = sign * @weight_kg(container)
  place: Size? = if sign > 0 { position } else { none }
  prove every measure: loading.Measure {
    total(@trip, @places.with_item_at(container, place), measure)
      == total(@trip, @places, measure)
        + sign * loading.share_at(@trip, container, position, measure)
  } by {
    loading.total_after_move(@trip, @places, container, place, measure)
  }

  proof score.worth_is_signed(@trip.containers[container], sign)

  @places[container] = place
  @holders[position] = if sign > 0 { container } else { none }
  @cargo_kg += kg
  @score.add(@ranks[container], kg)
  @cargo_moment += kg * @trip.positions[position].arm_mm
  add_to_each(edit @blocker_counts, @blocked_by[position], sign)
  @overload_kg += use_up(edit @stretch_spare_kg, @stretches_over[position], kg)
}

fn add_to_each(edit counts: [Int], indexes: [Size], amount: Int) {
  proved require are_rising(indexes)
  claim every i, count in old counts {
    counts[i] == count + if indexes.has(i) { amount } else { 0 }
  }

  for index in indexes { counts[index] += amount }
}

// Takes `kg` from what each of these stretches has to spare. Returns the change in the overload.
fn use_up(edit spare_kg: [Int], stretches: [Size], kg: Int) -> Int {
  proved require are_rising(stretches)
  claim every i, spare in old spare_kg {
    spare_kg[i] == spare - if stretches.has(i) { kg } else { 0 }
  }

  claim spare_kg.sum(spare => max(-spare, 0))
    == (old spare_kg).sum(spare => max(-spare, 0)) + result

  var change = 0
  for stretch in stretches {
    change += max(kg - spare_kg[stretch], 0) - max(-spare_kg[stretch], 0)
    spare_kg[stretch] -= kg
  }

  change
}

// See `Windows.slack`.
pub fn Draft.slack(edit self) -> Int? {
  claim if is_safe_loading(@trip, @places) { result is some(slack) and slack >= 0 }

  proof {
    if is_safe_loading(@trip, @places) { loading.safe_totals(@trip, @places) }
  }

  @windows.slack(@load())
}

pub fn Draft.load(self) -> Load {
  empty = @trip.empty
  Load { kg: empty.weight_kg + @cargo_kg, moment: empty.weight_kg * empty.cg_mm + @cargo_moment }
}

// Makes this loading the best one if it's safe, leaves nothing that must fly, and is better.
// Returns whether it did.
pub fn Draft.offer(edit self, edit best: Proposal?) -> Bool {
  claim is_progress(@trip, old best, best)
  claim if result {
    best is some(found) and found.places == @places and found.score == @score
  } else {
    best == old best
  }

  claim if is_allowed(@trip, @places) { @score.worth() <= best_worth(best) }

  proof {
    if is_allowed(@trip, @places) { @admits(@places, []) }
  }

  if @overload_kg > 0 or (best is some(rival) and rival.score.beats(@score)) { return false }
  if best is none and @least_score.beats(@score) { return false }
  slack = @slack() else return false
  if slack < 0 { return false }
  if best is some(rival) and rival.score == @score and rival.slack >= slack { return false }
  best = Proposal { score: @score, slack, places: @places }
  true
}
