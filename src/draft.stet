// A loading that the search is working on. It always respects each position's sizes, weight limit
// and overlaps, but it may overload a stretch or be out of balance on the way to something better.
import ./balance { Load }
import ./trip { Trip }
import ./windows { Windows }

// Containers, positions and stretches are known here by their indexes in the trip.
pub type Draft {
  pub readonly trip: Trip,
  pub readonly choices: List<List<Size>>,  // for each container, the positions that accept it
  pub readonly max_cargo_kg: Int,          // no plan can carry more
  blocked_by: List<List<Size>>,            // for each position, itself and those that overlap it
  stretches_over: List<List<Size>>,        // for each position
  windows: Windows,

  pub readonly places: List<Size?>,  // for each container
  pub readonly cargo_kg: Int = 0,
  pub readonly overload_kg: Int = 0,  // summed over the stretches
  cargo_moment: Int = 0,
  holders: List<Size?>,       // for each position
  blocker_counts: List<Int>,  // for each position, how many of its `blocked_by` are filled
  spare_kg: List<Int>,        // for each stretch
}

// A safe loading. More cargo is better, and then more slack in the balance.
pub data Proposal { cargo_kg: Int, slack: Int, places: List<Size?> }

// Returns a draft with nothing loaded.
pub fn Draft.new(trip: Trip) -> Draft {
  positions = trip.positions
  choices = trip.containers.map(
    container => indexes_where(positions, position => position.accepts(container))
  )
  loadable_kg =
    indexes_where(choices, places => not places.is_empty()).sum(i => trip.containers[i].weight_kg)
  Draft {
    trip,
    choices,
    max_cargo_kg: min(loadable_kg, trip.burn.spare_kg(trip.empty.weight_kg)),
    blocked_by: positions.map(
      position => indexes_where(positions, other => other.blocks(position))
    ),
    stretches_over: positions.map(
      position => indexes_where(trip.stretches, stretch => stretch.includes(position))
    ),
    windows: Windows.new(trip.burn),
    places: List.filled(trip.containers.size, none),
    holders: List.filled(positions.size, none),
    blocker_counts: List.filled(positions.size, 0),
    spare_kg: trip.stretches.map(stretch => Int(stretch.max_kg)),
  }
}

fn indexes_where<T>(items: [T], is_wanted: fn(T) -> Bool) -> List<Size> {
  var indexes = List<Size>()
  for i, item in items {
    if is_wanted(item) { indexes.push(i) }
  }

  indexes
}

pub fn Draft.weight_kg(self, container: Size) -> Int { @trip.containers[container].weight_kg }

// The containers that some position accepts.
pub fn Draft.loadable(self) -> List<Size> {
  indexes_where(@choices, places => not places.is_empty())
}

// Returns a container that's in this position or in one that overlaps it.
pub fn Draft.blocker_of(self, position: Size) -> Size? {
  @holders[try @blocked_by[position].first_where(other => @holders[other] is not none)]
}

pub fn Draft.is_free(self, position: Size) -> Bool { @blocker_counts[position] == 0 }

pub fn Draft.free_count(self) -> Size { @blocker_counts.count(count => count == 0) }

// The position has to be one of the container's choices.
pub fn Draft.put(edit self, container: Size, position: Size) {
  require @places[container] is none, @is_free(position)

  @places[container] = position
  @holders[position] = container
  @tally(container, position, 1)
}

// Takes the container off, if it's aboard.
pub fn Draft.lift(edit self, container: Size) {
  position = @places[container] else return
  @places[container] = none
  @holders[position] = none
  @tally(container, position, -1)
}

// Undoes a change, given each container that it moved and where that was before.
pub fn Draft.restore(edit self, moved: [(Size, Size?)]) {
  for (container, _) in moved { @lift(container) }
  for (container, place) in moved {
    if place is some(position) { @put(container, position) }
  }
}

fn Draft.tally(edit self, container: Size, position: Size, sign: Int) {
  kg = sign * @weight_kg(container)
  @cargo_kg += kg
  @cargo_moment += kg * @trip.positions[position].arm_mm
  for other in @blocked_by[position] { @blocker_counts[other] += sign }
  for stretch in @stretches_over[position] {
    @overload_kg += max(kg - @spare_kg[stretch], 0) - max(-@spare_kg[stretch], 0)
    @spare_kg[stretch] -= kg
  }
}

// See `Windows.slack`.
pub fn Draft.slack(edit self) -> Int? {
  empty = @trip.empty
  @windows.slack(Load {
    kg: empty.weight_kg + @cargo_kg,
    moment: empty.weight_kg * empty.cg_mm + @cargo_moment,
  })
}

// Makes this loading the best one if it's safe and better. Returns whether it did.
pub fn Draft.offer(edit self, edit best: Proposal?) -> Bool {
  if @overload_kg > 0 or @cargo_kg < (best?.cargo_kg else 0) { return false }
  slack = @slack() else return false
  if slack < 0 { return false }
  if best is some(rival) and rival.cargo_kg == @cargo_kg and rival.slack >= slack { return false }
  best = Proposal { cargo_kg: @cargo_kg, slack, places: @places }
  true
}
