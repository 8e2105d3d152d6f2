// Says why a container is left behind, and why there's no plan.
import ./causes { Cause, Fault }
import ./margins { Breach, breach }
import ./plan { Placement, Plan, cargo_kg_in, load_of }
import ./trip { Container, Position }
import ./units { Unit }

// Says what stops this container from being added to the plan as it stands. The plan has to be one
// that nothing can simply be added to.
pub fn why_left(plan: Plan, container: Container, unit: Unit) -> Text {
  sized = plan.trip.positions.filter(position => position.sizes.has(container.size))
  max_kg = sized.map(position => position.max_kg).max() else return "no position accepts this size"
  if container.weight_kg > max_kg {
    return "positions for this size take at most {unit.weight_text(max_kg)}"
  }

  fitting = sized.filter(position => position.accepts(container))
  var names_by_obstacle = Map<Text, List<Text>>()
  for position in fitting {
    if is_free(plan, position) {
      names_by_obstacle.get_or_insert(obstacle(plan, Placement { container, position }, unit), [])
        .push(position.name)
    }
  }

  if names_by_obstacle.is_empty() {
    if fitting.any(position => plan.trip.is_closed(position)) {
      return "every position that could take it is closed, filled or overlapped"
    }

    return "every position that could take it is filled or overlapped"
  }

  names_by_obstacle.map((text, names) => "in {some_of(names)} it would {text}").join("; ")
}

fn is_free(plan: Plan, position: Position) -> Bool {
  not plan.trip.is_closed(position)
    and not plan.placements.any(placed => placed.position.blocks(position))
}

fn some_of(names: [Text]) -> Text {
  if names.size <= 3 { return names.join(" or ") }
  "{names[0]} or {names.size - 1} other free positions"
}

fn obstacle(plan: Plan, added: Placement, unit: Unit) -> Text {
  placements = plan.placements + [added]
  overloaded =
    plan.trip.stretches.first_where(stretch => cargo_kg_in(stretch, placements) > stretch.max_kg)
  if overloaded is some(stretch) { return "overload stretch {stretch.name}" }

  found = breach(plan.trip.burn, load_of(plan.trip, placements))
    else panic("the search adds whatever fits")
  match found {
    :too_heavy(by_kg) => "put takeoff {unit.weight_text(by_kg)} over the envelope's highest weight"
    :too_light(_) => panic("a safe plan is heavy enough, and this is heavier")
    :off_balance(direction, _) => "take the center of gravity too far {direction}"
  }
}

// Puts one cause of having no plan into a sentence.
pub fn why_no_plan(cause: Cause, unit: Unit) -> Text {
  match cause {
    :misplaced(container, position, fault) =>
      "{container} can't go in {position}, which {fault_text(fault, unit)}."
    :overloaded(stretch, by_kg) =>
      "The fixed containers overload stretch {stretch} by {unit.weight_text(by_kg)}."
    :unaccepted(container) => "No open position accepts {container}, which must fly."
    :no_room => "There isn't room for all the containers that must fly."
    :outside_envelope(found, has_fixed_cargo) => {
      opening = if has_fixed_cargo { "With only the fixed containers" } else { "With no cargo" }
      "{opening}, {breach_text(found, unit)}."
    }
  }
}

fn fault_text(fault: Fault, unit: Unit) -> Text {
  match fault {
    :closed => "is closed"
    :wrong_size => "doesn't accept its size"
    :too_weak(max_kg) => "takes at most {unit.weight_text(max_kg)}"
    :blocked(by) => "is filled or overlapped by {by}"
  }
}

fn breach_text(found: Breach, unit: Unit) -> Text {
  match found {
    :too_heavy(by_kg) =>
      "takeoff is already {unit.weight_text(by_kg)} over the envelope's highest weight"
    :too_light(by_kg) => "landing is {unit.weight_text(by_kg)} under the envelope's lowest weight"
    :off_balance(direction, fuel_kg) => "the center of gravity is too far {direction} with about {unit.weight_text(fuel_kg)} of fuel aboard"
  }
}
