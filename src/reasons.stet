// Says why a container is left behind, and why there's no plan.
import ./margins { breach }
import ./plan { Placement, Plan, cargo_kg_in, load_of }
import ./room
import ./trip { Container, Position, Trip }
import ./units { Unit }

// Says what stops this container from being added to the plan as it stands. The plan has to be one
// that nothing can simply be added to.
pub fn why_left(plan: Plan, container: Container, unit: Unit) -> Text {
  sized = plan.trip.positions.filter(position => position.sizes.has(container.size))
  max_kg = sized.map(position => position.max_kg).max() else return "no position accepts this size"
  if container.weight_kg > max_kg {
    return "positions for this size take at most {unit.weight_text(max_kg)}"
  }

  fitting = sized.filter(position => position.accepts(container))
  var names_by_obstacle = Map<Text, List<Text>>()
  for position in fitting {
    if is_free(plan, position) {
      names_by_obstacle.get_or_insert(obstacle(plan, Placement { container, position }, unit), [])
        .push(position.name)
    }
  }

  if names_by_obstacle.is_empty() {
    if fitting.any(position => plan.trip.is_closed(position)) {
      return "every position that could take it is closed, filled or overlapped"
    }

    return "every position that could take it is filled or overlapped"
  }

  names_by_obstacle.map((text, names) => "in {some_of(names)} it would {text}").join("; ")
}

fn is_free(plan: Plan, position: Position) -> Bool {
  not plan.trip.is_closed(position)
    and not plan.placements.any(placed => placed.position.blocks(position))
}

fn some_of(names: [Text]) -> Text {
  if names.size <= 3 { return names.join(" or ") }
  "{names[0]} or {names.size - 1} other free positions"
}

fn obstacle(plan: Plan, added: Placement, unit: Unit) -> Text {
  placements = plan.placements + [added]
  overloaded =
    plan.trip.stretches.first_where(stretch => cargo_kg_in(stretch, placements) > stretch.max_kg)
  if overloaded is some(stretch) { return "overload stretch {stretch.name}" }

  found = breach(plan.trip.burn, load_of(plan.trip, placements))
    else panic("the search adds whatever fits")
  match found {
    :too_heavy(by_kg) => "put takeoff {unit.weight_text(by_kg)} over the envelope's highest weight"
    :too_light(_) => panic("a safe plan is heavy enough, and this is heavier")
    :off_balance(direction, _) => "take the center of gravity too far {direction}"
  }
}

// Returns a sentence for each cause that it can tell. There may be none.
pub fn why_no_plan(trip: Trip, unit: Unit) -> List<Text> {
  fixed = trip.containers.filter_map(container => fixed_placement(trip, container))
  var causes = List<Text>()
  for i, placed in fixed {
    if why_not_there(trip, placed, fixed[..i], unit) is some(why) {
      causes.push("{placed.container.id} can't go in {placed.position.name}, which {why}.")
    }
  }

  for stretch in trip.stretches {
    over_kg = cargo_kg_in(stretch, fixed) - stretch.max_kg
    if over_kg > 0 {
      causes.push(
        "The fixed containers overload stretch {stretch.name} by {unit.weight_text(over_kg)}."
      )
    }
  }

  open = trip.positions.filter(position => not trip.is_closed(position))
  for container in trip.containers {
    if container.must_fly
        and container.position is none
        and not open.any(position => position.accepts(container)) {
      causes.push("No open position accepts {container.id}, which must fly.")
    }
  }

  // With no room, the balance isn't why, though it may be wrong too.
  if causes.is_empty() and room.is_lacking(trip) {
    return ["There isn't room for all the containers that must fly."]
  }

  if why_not_with_only(trip, fixed, unit) is some(cause) { causes.push(cause) }
  causes
}

fn fixed_placement(trip: Trip, container: Container) -> Placement? {
  Placement { container, position: trip.position_named(try container.position) }
}

// Says what's wrong with a fixed container's position, given those that are listed before it.
fn why_not_there(trip: Trip, placed: Placement, earlier: [Placement], unit: Unit) -> Text? {
  (container, position) = (placed.container, placed.position)
  if trip.is_closed(position) { return "is closed" }
  if not position.sizes.has(container.size) { return "doesn't accept its size" }
  if container.weight_kg > position.max_kg {
    return "takes at most {unit.weight_text(position.max_kg)}"
  }

  blocker = try earlier.first_where(other => other.position.blocks(position))
  "is filled or overlapped by {blocker.container.id}"
}

// Returns none if the aircraft stays in its envelope with just the fixed containers.
fn why_not_with_only(trip: Trip, fixed: [Placement], unit: Unit) -> Text? {
  opening = if fixed.is_empty() { "With no cargo" } else { "With only the fixed containers" }
  match try breach(trip.burn, load_of(trip, fixed)) {
    :too_heavy(by_kg) =>
      "{opening}, takeoff is already {unit.weight_text(by_kg)} over the envelope's highest weight."
    :too_light(by_kg) =>
      "{opening}, landing is {unit.weight_text(by_kg)} under the envelope's lowest weight."
    :off_balance(direction, fuel_kg) => "{opening}, the center of gravity is too far {direction} with about {unit.weight_text(fuel_kg)} of fuel aboard."
  }
}
