// Terms and lemmas for the claims about the search. A loading gives each container's index in the
// trip's positions, or none to leave it behind. Nothing here is built into the program.
import ./balance { Load }
import ./fraction { whole }
import ./plan { Placement, is_safe, placement_of, placements_of }
import ./trip { Position, Stretch, Trip }

pub spec fn is_loading(trip: Trip, places: [Size?]) -> Bool {
  places.size == trip.containers.size and every place in places {
    if place is some(at) { at < trip.positions.size }
  }
}

// Whether a loading keeps every rule that a Plan claims to.
pub spec fn is_safe_loading(trip: Trip, places: [Size?]) -> Bool {
  is_loading(trip, places) and is_safe(trip, placements_of(trip, places))
}

// Something that's added up over the containers aboard.
pub spec type Measure = kg | moment | kg_in(Stretch) | blockers_of(Position)

pub spec fn total(trip: Trip, places: [Size?], measure: Measure) -> Int {
  placements_of(trip, places).sum(placed => share(placed, measure))
}

pub spec fn share(placed: Placement, measure: Measure) -> Int {
  (kg, arm_mm) = (placed.container.weight_kg, placed.position.arm_mm)
  match measure {
    :kg => kg
    :moment => kg * arm_mm
    :kg_in(stretch) => if stretch.from_mm <= arm_mm <= stretch.to_mm { kg } else { 0 }
    :blockers_of(position) => if share_floor(placed.position, position) { 1 } else { 0 }
  }
}

pub spec fn share_floor(a: Position, b: Position) -> Bool {
  a.name == b.name or a.overlaps.has(b.name) or b.overlaps.has(a.name)
}

pub spec fn share_at(trip: Trip, container: Int, place: Size?, measure: Measure) -> Int {
  placement_of(trip, container, place).sum(placed => share(placed, measure))
}

pub proof fn total_after_move(
  trip: Trip,
  places: [Size?],
  container: Int,
  place: Size?,
  measure: Measure,
) {
  require 0 <= container < places.size
  claim total(trip, places.with_item_at(container, place), measure)
    == total(trip, places, measure)
      - share_at(trip, container, places[container], measure)
      + share_at(trip, container, place, measure)

  spec (last, moved) = (places.size - 1, places.with_item_at(container, place))
  total_of_last(trip, places, measure)
  total_of_last(trip, moved, measure)
  if container < last {
    prove moved[..last] == places[..last].with_item_at(container, place)
    total_after_move(trip, places[..last], container, place, measure)
  } else {
    prove moved[..last] == places[..last]
  }
}

proof fn total_of_last(trip: Trip, places: [Size?], measure: Measure) {
  require places.size > 0
  claim total(trip, places, measure)
    == total(trip, places[..places.size - 1], measure)
      + share_at(trip, places.size - 1, places[places.size - 1], measure)
}

pub proof fn nothing_is_placed(trip: Trip, places: [Size?]) {
  require every place in places { place is none }
  claim placements_of(trip, places).is_empty()

  if places.size > 0 { nothing_is_placed(trip, places[..places.size - 1]) }
}

// A safe loading's stretches and balance, in terms of its totals.
pub proof fn safe_totals(trip: Trip, places: [Size?]) {
  require is_safe_loading(trip, places)
  claim every stretch in trip.stretches { total(trip, places, :kg_in(stretch)) <= stretch.max_kg }
  claim any load: Load {
    load.kg == trip.empty.weight_kg + total(trip, places, :kg)
      and load.moment == trip.empty.weight_kg * trip.empty.cg_mm + total(trip, places, :moment)
      and trip.burn.stays_in_outline(load, whole(0))
  }
}
