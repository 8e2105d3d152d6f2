// What makes a loading safe, and true to the flight's instructions. The search only proposes
// loadings, and `Plan.checked` is the one way to turn a proposal into a Plan that can be printed.
//
// The claims spell each rule out again, on purpose, so that they don't share a slip with the code.
import ./balance { Load }
import ./fraction { whole }
import ./trip { Container, Position, Stretch, Trip }

pub data Placement { container: Container, position: Position }

pub type Plan {
  pub readonly trip: Trip,
  pub readonly placements: List<Placement>,
  pub readonly left_behind: List<Container>,
}
  claim is_safe(@trip, @placements)
  claim every placement in @placements { @trip.positions.has(placement.position) }

  // Every instruction is followed.
  claim every placed in @placements { may_go(@trip, placed.container, placed.position) }
  claim every container in @left_behind { may_stay_behind(container) }

  // No container is lost, loaded twice or made up.
  claim every container: Container {
    @placements.count(placement => placement.container == container)
        + @left_behind.count_of(container)
      == @trip.containers.count_of(container)
  }

// The plan that puts each container at its index in `places`, or leaves it behind for none.
pub spec fn placements_of(trip: Trip, places: [Size?]) -> List<Placement> {
  last = places.last() else return []
  placements_of(trip, places[..places.size - 1]) + placement_of(trip, places.size - 1, last)
}

pub spec fn placement_of(trip: Trip, index: Int, place: Size?) -> List<Placement> {
  container = trip.containers.get(index) else return []
  at = place else return []
  position = trip.positions.get(at) else return []
  [Placement { container, position }]
}

pub spec fn follows_instructions(trip: Trip, places: [Size?]) -> Bool {
  every i, place in places { follows_instruction(trip, i, place) }
}

pub spec fn follows_instruction(trip: Trip, index: Int, place: Size?) -> Bool {
  container = trip.containers.get(index) else return false
  at = place else return may_stay_behind(container)
  position = trip.positions.get(at) else return false
  may_go(trip, container, position)
}

pub spec fn may_go(trip: Trip, container: Container, position: Position) -> Bool {
  not trip.closed_positions.has(position.name)
    and if container.position is some(fixed) { position.name == fixed }
}

pub spec fn may_stay_behind(container: Container) -> Bool {
  container.position is none and not container.must_fly
}

pub spec fn is_safe(trip: Trip, placements: [Placement]) -> Bool {
  fits_structure(trip, placements) and stays_in_envelope(trip, placements)
}

pub spec fn fits_structure(trip: Trip, placements: [Placement]) -> Bool {
  each_container_fits(placements)
    and no_floor_is_shared(placements)
    and no_stretch_is_overloaded(trip.stretches, placements)
}

spec fn each_container_fits(placements: [Placement]) -> Bool {
  every placed in placements {
    placed.position.sizes.has(placed.container.size)
      and placed.container.weight_kg <= placed.position.max_kg
  }
}

spec fn no_floor_is_shared(placements: [Placement]) -> Bool {
  every i, a in placements {
    every j, b in placements {
      if i != j {
        a.position.name != b.position.name and not a.position.overlaps.has(b.position.name)
      }
    }
  }
}

spec fn no_stretch_is_overloaded(stretches: [Stretch], placements: [Placement]) -> Bool {
  every stretch in stretches {
    stretch.max_kg >= placements.sum(placed => {
      if stretch.from_mm <= placed.position.arm_mm <= stretch.to_mm {
        placed.container.weight_kg
      } else {
        0
      }
    })
  }
}

spec fn stays_in_envelope(trip: Trip, placements: [Placement]) -> Bool {
  any load: Load {
    load.kg == trip.empty.weight_kg + placements.sum(placed => placed.container.weight_kg)
      and load.moment
        == trip.empty.weight_kg * trip.empty.cg_mm
          + placements.sum(placed => placed.container.weight_kg * placed.position.arm_mm)
      and trip.burn.stays_in_outline(load, whole(0))
  }
}

// `places` gives each container's index in the trip's positions, or none to leave it behind.
// Returns none if that breaks a rule or an instruction.
pub fn Plan.checked(trip: Trip, places: [Size?]) -> Plan? {
  require places.size == trip.containers.size
  claim if result is some(plan) {
    plan.trip == trip and plan.placements == placements_of(trip, places)
  }

  claim (result is not none)
    == (is_safe(trip, placements_of(trip, places)) and follows_instructions(trip, places))

  var placements = List<Placement>(), left_behind = List<Container>()
  for i, container in trip.containers {
    invariant placements == placements_of(trip, places[..i])

    if places[i] is some(place) {
      if not trip.permits(container, trip.positions[place]) { return none }
      placements.push(Placement { container, position: trip.positions[place] })
    } else {
      if not container.may_be_left() { return none }
      left_behind.push(container)
    }
  }

  if not keeps_every_rule(trip, placements) { return none }
  Plan { trip, placements, left_behind }
}

fn keeps_every_rule(trip: Trip, placements: [Placement]) -> Bool {
  claim result == is_safe(trip, placements)

  placements.all(placed => placed.position.accepts(placed.container))
    and not has_shared_floor(placements)
    and trip.stretches.all(stretch => cargo_kg_in(stretch, placements) <= stretch.max_kg)
    and trip.burn.keeps(load_of(trip, placements))
}

fn has_shared_floor(placements: [Placement]) -> Bool {
  claim result != no_floor_is_shared(placements)

  for i, placement in placements {
    if placements[..i].any(other => other.position.blocks(placement.position)) { return true }
  }

  false
}

pub fn cargo_kg(placements: [Placement]) -> Int {
  placements.sum(placed => placed.container.weight_kg)
}

pub fn cargo_kg_in(stretch: Stretch, placements: [Placement]) -> Int {
  placements.sum(placed => if stretch.includes(placed.position) {
    placed.container.weight_kg
  } else {
    0
  })
}

pub fn load_of(trip: Trip, placements: [Placement]) -> Load {
  cargo_moment = placements.sum(placed => placed.container.weight_kg * placed.position.arm_mm)
  Load {
    kg: trip.empty.weight_kg + cargo_kg(placements),
    moment: trip.empty.weight_kg * trip.empty.cg_mm + cargo_moment,
  }
}
