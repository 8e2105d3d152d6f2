// Works out why a flight has no plan. reasons.stet puts each cause into words.
import ./margins { Breach, breach }
import ./plan { Placement, cargo_kg_in, load_of }
import ./room
import ./trip { Container, Name, Trip }

pub type Cause =
  | misplaced(container: Name, position: Name, Fault)  // a fixed container
  | overloaded(stretch: Name, by_kg: Int)              // by the fixed containers
  | unaccepted(container: Name)                        // one that must fly, by any open position
  | no_room                                            // for all that can't be left
  | outside_envelope(Breach, has_fixed_cargo: Bool)    // with only the fixed containers

// What's wrong with a fixed container's position.
pub type Fault = closed | wrong_size | too_weak(max_kg: Int) | blocked(by: Name)

// Returns each cause that it can tell, in the sheet's order. There may be none.
pub fn of_no_plan(trip: Trip) -> List<Cause> {
  fixed = trip.containers.filter_map(container => fixed_placement(trip, container))
  var causes = misplaced(trip, fixed)
  causes.append(overloaded(trip, fixed))
  causes.append(unaccepted(trip))

  // Looking for room takes a search, and any of those is a plainer cause. With no room, the balance
  // isn't why, though it may be wrong too.
  if causes.is_empty() and room.is_lacking(trip) {
    causes.push(:no_room)
  } else if breach(trip.burn, load_of(trip, fixed)) is some(found) {
    causes.push(:outside_envelope(found, has_fixed_cargo: not fixed.is_empty()))
  }

  causes
}

fn fixed_placement(trip: Trip, container: Container) -> Placement? {
  Placement { container, position: trip.position_named(try container.position) }
}

fn misplaced(trip: Trip, fixed: [Placement]) -> List<Cause> {
  var causes = List<Cause>()
  for i, placed in fixed {
    fault = fault_of(trip, placed, fixed[..i]) else continue
    causes.push(:misplaced(placed.container.id, placed.position.name, fault))
  }

  causes
}

// Of two fixed containers that are in each other's way, the later one is at fault.
fn fault_of(trip: Trip, placed: Placement, earlier: [Placement]) -> Fault? {
  (container, position) = (placed.container, placed.position)
  if trip.is_closed(position) { return :closed }
  if not position.sizes.has(container.size) { return :wrong_size }
  if container.weight_kg > position.max_kg { return :too_weak(position.max_kg) }

  blocker = try earlier.first_where(other => other.position.blocks(position))
  :blocked(blocker.container.id)
}

fn overloaded(trip: Trip, fixed: [Placement]) -> List<Cause> {
  trip.stretches.filter_map(stretch => {
    over_kg = cargo_kg_in(stretch, fixed) - stretch.max_kg
    if over_kg > 0 { Cause.overloaded(stretch.name, over_kg) } else { none }
  })
}

fn unaccepted(trip: Trip) -> List<Cause> {
  open = trip.positions.filter(position => not trip.is_closed(position))
  trip.containers.filter_map(container => {
    if not container.must_fly or container.position is not none { return none }
    if open.any(position => position.accepts(container)) { return none }
    Cause.unaccepted(container.id)
  })
}
