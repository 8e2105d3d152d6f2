// Terms and lemmas for the claims about the search. A loading gives each container's index in the
// trip's positions, or none to leave it behind. Nothing here is built into the program.
import ../balance { Load }
import ../fraction { whole }
import ../plan {
  Placement, fits_structure, follows_instructions, is_safe, placement_of, placements_of,
}
import ../score { rank_of, worth_of }
import ../trip { Container, Position, Stretch, Trip }

pub spec fn is_loading(trip: Trip, places: [Size?]) -> Bool {
  places.size == trip.containers.size and every place in places {
    if place is some(at) { at < trip.positions.size }
  }
}

pub spec fn is_safe_loading(trip: Trip, places: [Size?]) -> Bool {
  is_loading(trip, places) and is_safe(trip, placements_of(trip, places))
}

// Whether a loading keeps every rule that a Plan claims to.
pub spec fn is_allowed(trip: Trip, places: [Size?]) -> Bool {
  is_safe_loading(trip, places) and follows_instructions(trip, places)
}

pub spec fn is_fitting_loading(trip: Trip, places: [Size?]) -> Bool {
  is_loading(trip, places) and fits_structure(trip, placements_of(trip, places))
}

// Whether a loading keeps every rule but the envelope's.
pub spec fn is_placeable(trip: Trip, places: [Size?]) -> Bool {
  is_fitting_loading(trip, places) and follows_instructions(trip, places)
}

// Something that's added up over the containers aboard.
pub spec type Measure =
  | kg
  | worth
  | kg_of_rank(Int)
  | moment
  | kg_in(Stretch)
  | blockers_of(Position)

pub spec fn total(trip: Trip, places: [Size?], measure: Measure) -> Int {
  placements_of(trip, places).sum(placed => share(placed, measure))
}

pub spec fn share(placed: Placement, measure: Measure) -> Int {
  (kg, arm_mm) = (placed.container.weight_kg, placed.position.arm_mm)
  match measure {
    :kg | :worth | :kg_of_rank(_) => own_share(placed.container, measure)
    :moment => kg * arm_mm
    :kg_in(stretch) => if stretch.from_mm <= arm_mm <= stretch.to_mm { kg } else { 0 }
    :blockers_of(position) => if share_floor(placed.position, position) { 1 } else { 0 }
  }
}

// The share of a measure that doesn't depend on the position.
pub spec fn own_share(container: Container, measure: Measure) -> Int {
  claim result >= 0

  match measure {
    :kg => container.weight_kg
    :worth => worth_of(container)
    :kg_of_rank(rank) => if rank_of(container) == rank { container.weight_kg } else { 0 }
    else => 0
  }
}

pub spec fn share_floor(a: Position, b: Position) -> Bool {
  a.name == b.name or a.overlaps.has(b.name) or b.overlaps.has(a.name)
}

pub spec fn share_at(trip: Trip, container: Int, place: Size?, measure: Measure) -> Int {
  placement_of(trip, container, place).sum(placed => share(placed, measure))
}

pub proof fn total_after_move(
  trip: Trip,
  places: [Size?],
  container: Int,
  place: Size?,
  measure: Measure,
) {
  require 0 <= container < places.size
  claim total(trip, places.with_item_at(container, place), measure)
    == total(trip, places, measure)
      - share_at(trip, container, places[container], measure)
      + share_at(trip, container, place, measure)

  spec (last, moved) = (places.size - 1, places.with_item_at(container, place))
  if container < last {
    total_after_move(trip, places[..last], container, place, measure)
  }
}

pub proof fn nothing_is_placed(trip: Trip, places: [Size?]) {
  require every place in places { place is none }
  claim placements_of(trip, places).is_empty()

  if places.size > 0 { nothing_is_placed(trip, places[..places.size - 1]) }
}

// A safe loading's stretches and balance, in terms of its totals.
pub proof fn safe_totals(trip: Trip, places: [Size?]) {
  require is_safe_loading(trip, places)
  claim every stretch in trip.stretches { total(trip, places, :kg_in(stretch)) <= stretch.max_kg }
  claim any load: Load {
    load.kg == trip.empty.weight_kg + total(trip, places, :kg)
      and load.moment == trip.empty.weight_kg * trip.empty.cg_mm + total(trip, places, :moment)
      and trip.burn.stays_in_outline(load, whole(0))
  }
}

pub proof fn safe_weight(trip: Trip, places: [Size?]) {
  require is_safe_loading(trip, places)
  claim trip.empty.weight_kg + total(trip, places, :kg) + trip.burn.takeoff_kg
    <= trip.burn.envelope.heaviest_kg()

  prove every load: Load {
    if trip.burn.stays_in_outline(load, whole(0)) {
      load.kg + trip.burn.takeoff_kg <= trip.burn.envelope.heaviest_kg()
    }
  } by {
    balance.outline_limits_weight(trip.burn, load)
  }
}

pub proof fn weightless_is_empty(trip: Trip, places: [Size?]) {
  require is_loading(trip, places), total(trip, places, :kg) == 0
  claim every place in places { place is none }

  prove every i, place in places { place is none } by {
    total_after_move(trip, places, i, none, :kg)
  }
}

// Whether `fuller` is `places` with nothing moved, and perhaps some of these containers added.
pub spec fn adds_to(fuller: [Size?], places: [Size?], addable: [Size]) -> Bool {
  fuller.size == places.size
    and every i, place in places { fuller[i] == place or (place is none and addable.has(i)) }
}

// The same, with any containers added.
pub spec fn keeps_places(fuller: [Size?], places: [Size?]) -> Bool {
  fuller.size == places.size and every i, place in places { place is none or fuller[i] == place }
}

// What these containers would add, wherever they went.
pub spec fn total_of(trip: Trip, containers: [Size], measure: Measure) -> Int {
  containers.sum(i => own_share_at(trip, i, measure))
}

pub spec fn own_share_at(trip: Trip, index: Size, measure: Measure) -> Int {
  container = trip.containers.get(index) else return 0
  own_share(container, measure)
}

// Whether no allowed loading has more than this. With -1, it says that there's none at all.
pub spec fn nothing_beats(trip: Trip, measure: Measure, most: Int) -> Bool {
  every places: List<Size?> {
    if is_allowed(trip, places) { total(trip, places, measure) <= most }
  }
}

pub proof fn totals_only_grow(trip: Trip, fuller: [Size?], places: [Size?], measure: Measure) {
  require measure is not :moment, fuller.size == places.size
  require every i, place in places { place is none or fuller[i] == place }
  claim 0 <= total(trip, places, measure) <= total(trip, fuller, measure)

  if places.size > 0 {
    totals_only_grow(trip, fuller[..places.size - 1], places[..places.size - 1], measure)
  }
}

proof fn is_placed(trip: Trip, places: [Size?], container: Int) {
  require 0 <= container < places.size
  claim every placed in placement_of(trip, container, places[container]) {
    placements_of(trip, places).has(placed)
  }

  if container < places.size - 1 { is_placed(trip, places[..places.size - 1], container) }
}

pub proof fn fitting_place_accepts(trip: Trip, places: [Size?], container: Int) {
  require is_fitting_loading(trip, places), 0 <= container < places.size
  claim if places[container] is some(at) {
    trip.positions[at].sizes.has(trip.containers[container].size)
      and trip.containers[container].weight_kg <= trip.positions[at].max_kg
  }

  is_placed(trip, places, container)
}

// In a loading that fits the structure, the only container in the way of a filled position is its
// own.
pub proof fn fitting_place_is_free(
  trip: Trip,
  fuller: [Size?],
  places: [Size?],
  container: Int,
  at: Size,
) {
  require is_fitting_loading(trip, fuller), fuller.size == places.size
  require every i, place in places { place is none or fuller[i] == place }
  require 0 <= container < places.size, places[container] is none, fuller[container] == at
  claim total(trip, places, :blockers_of(trip.positions[at])) == 0

  spec position = trip.positions[at]
  spec placements = placements_of(trip, fuller)
  is_placed(trip, fuller, container)
  prove placements.has(Placement { container: trip.containers[container], position })
  if placements.find_where(placed => placed.position == position) is some(own) {
    only_one_blocks(placements, own)
  }

  total_after_move(trip, fuller, container, none, :blockers_of(position))
  totals_only_grow(trip, fuller.with_item_at(container, none), places, :blockers_of(position))
}

pub proof fn blocks_neighbor(trip: Trip, places: [Size?], container: Size, neighbor: Size) {
  require is_loading(trip, places), container < places.size, neighbor < trip.positions.size
  require places[container] is some(at)
    and share_floor(trip.positions[at], trip.positions[neighbor])
  claim total(trip, places, :blockers_of(trip.positions[neighbor])) > 0

  total_after_move(trip, places, container, none, :blockers_of(trip.positions[neighbor]))
}

proof fn only_one_blocks(placements: [Placement], own: Int) {
  require 0 <= own < placements.size
  require every i, placed in placements {
    i == own or not share_floor(placed.position, placements[own].position)
  }

  claim placements.sum(placed => share(placed, :blockers_of(placements[own].position))) == 1
}

pub spec fn free_count(trip: Trip, places: [Size?]) -> Int {
  trip.positions.count(position => total(trip, places, :blockers_of(position)) == 0)
}

proof fn filling_uses_a_position(trip: Trip, places: [Size?], container: Int, at: Size) {
  require is_loading(trip, places), 0 <= container < places.size, places[container] is none
  require at < trip.positions.size, total(trip, places, :blockers_of(trip.positions[at])) == 0
  claim free_count(trip, places.with_item_at(container, at)) < free_count(trip, places)

  spec after = places.with_item_at(container, at)
  prove every position in trip.positions {
    0 <= total(trip, places, :blockers_of(position)) <= total(trip, after, :blockers_of(position))
  } by {
    totals_only_grow(trip, after, places, :blockers_of(position))
  }

  total_after_move(trip, places, container, at, :blockers_of(trip.positions[at]))
}

pub proof fn adds_at_most_all(
  trip: Trip,
  fuller: [Size?],
  places: [Size?],
  addable: [Size],
  measure: Measure,
) {
  require is_loading(trip, fuller),
    adds_to(fuller, places, addable),
    measure is :kg | :kg_of_rank(_)
  decreases addable.size
  claim total(trip, fuller, measure)
    <= total(trip, places, measure) + total_of(trip, addable, measure)

  if addable.first() is some(first) {
    if first < places.size and fuller[first] != places[first] {
      total_after_move(trip, places, first, fuller[first], measure)
      adds_at_most_all(
        trip,
        fuller,
        places.with_item_at(first, fuller[first]),
        addable[1..],
        measure,
      )
    } else {
      adds_at_most_all(trip, fuller, places, addable[1..], measure)
    }
  } else {
    prove fuller == places
  }
}

pub spec fn are_worthiest_first(trip: Trip, containers: [Size]) -> Bool {
  (every i in containers { i < trip.containers.size }) and every k in 1..containers.size {
    own_share_at(trip, containers[k - 1], :worth) >= own_share_at(trip, containers[k], :worth)
  }
}

// Each container that's added takes at least one free position. So with `room` of those, no more
// can be added than the `room` worthiest containers are worth.
pub proof fn adds_at_most_worthiest(
  trip: Trip,
  fuller: [Size?],
  places: [Size?],
  addable: [Size],
  room: Int,
) {
  require is_safe_loading(trip, fuller), is_loading(trip, places), adds_to(fuller, places, addable)
  require are_worthiest_first(trip, addable), 0 <= room, free_count(trip, places) <= room
  decreases addable.size
  claim total(trip, fuller, :worth)
    <= total(trip, places, :worth) + total_of(trip, addable[..min(room, addable.size)], :worth)

  if addable.first() is some(first) {
    spec rest = addable[1..]
    if places[first] is none and fuller[first] is some(at) {
      fitting_place_is_free(trip, fuller, places, first, at)
      filling_uses_a_position(trip, places, first, at)
      total_after_move(trip, places, first, at, :worth)
      adds_at_most_worthiest(trip, fuller, places.with_item_at(first, at), rest, room - 1)
    } else {
      adds_at_most_worthiest(trip, fuller, places, rest, room)
    }
  } else {
    prove fuller == places
  }
}
