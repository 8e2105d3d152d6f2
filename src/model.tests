// A slow and obvious version of the spec's rules, which calls none of the program's code.
import ./envelope { Corner }
import ./fuel { Entry }
import ./trip { Container, Trip }

pub data Chart {
  outline: List<Corner>,
  table: List<Entry>,
  takeoff_kg: Int,
  landing_kg: Int,
  shift_mm: Int = 0,  // moves the center of gravity aft, to try a margin
}

// Whether the point at weight `kg / kg_scale` and center of gravity `mm / mm_scale` is on the
// outline or inside it. It's inside if a ray toward the nose crosses the outline an odd number of
// times.
pub fn is_in_outline(
  outline: [Corner],
  kg: i128,
  kg_scale: i128,
  mm: i128,
  mm_scale: i128,
) -> Bool {
  var is_inside = false
  for i, a in outline {
    b = outline[(i + 1) % outline.size]
    (a_up, a_aft) = (a.weight_kg * kg_scale - kg, a.cg_mm * mm_scale - mm)
    (b_up, b_aft) = (b.weight_kg * kg_scale - kg, b.cg_mm * mm_scale - mm)
    cross = a_aft * b_up - a_up * b_aft
    if cross == 0 and a_up.sign() * b_up.sign() <= 0 and a_aft.sign() * b_aft.sign() <= 0 {
      return true
    }

    if (a_up > 0) != (b_up > 0) and (cross < 0) == (b_up > a_up) { is_inside = not is_inside }
  }

  is_inside
}

// The weight `kg / kg_scale` and the center of gravity `mm / mm_scale`.
pub data Point { kg: i128, kg_scale: i128 = 1, mm: i128, mm_scale: i128 = 1 }

pub fn Point.is_in(self, outline: [Corner]) -> Bool {
  is_in_outline(outline, @kg, @kg_scale, @mm, @mm_scale)
}

// Where the aircraft is with `fuel / scale` kg of fuel aboard.
pub fn point_at(chart: Chart, kg: Int, moment: Int, fuel: Int, scale: Int) -> Point {
  i = chart.table[1..].find_where(entry => fuel <= entry.fuel_kg * scale) else panic("no entry")
  (a, b) = (chart.table[i], chart.table[i + 1])
  gap = i128(b.fuel_kg - a.fuel_kg) * scale
  arm_by_gap = i128(a.arm_mm) * (b.fuel_kg * scale - fuel) + b.arm_mm * (fuel - a.fuel_kg * scale)
  total = kg * scale + fuel
  Point {
    kg: total,
    kg_scale: scale,
    mm: gap * moment * scale + arm_by_gap * fuel + gap * total * chart.shift_mm,
    mm_scale: gap * total,
  }
}

// Looks at the burn `per_kg` times in each kilogram of fuel.
pub fn is_balanced(chart: Chart, kg: Int, moment: Int, per_kg: Int) -> Bool {
  for fuel in chart.landing_kg * per_kg..=chart.takeoff_kg * per_kg {
    if not point_at(chart, kg, moment, fuel, per_kg).is_in(chart.outline) { return false }
  }

  true
}

// Whether the containers may fly in these places, each an index in the trip's positions.
pub fn is_safe(chart: Chart, trip: Trip, places: [Int?]) -> Bool {
  (kg, moment) = weigh(trip, places) else return false
  is_balanced(chart, kg, moment, 64)
}

// Returns the weight and the moment without fuel, or none if a structural limit is broken.
pub fn weigh(trip: Trip, places: [Int?]) -> (Int, Int)? {
  var kg = Int(trip.empty.weight_kg), moment = trip.empty.weight_kg * trip.empty.cg_mm
  var kg_at = List.filled(trip.positions.size, 0)
  for i, container in trip.containers {
    at = places[i] else continue
    position = trip.positions[at]
    if kg_at[at] > 0 or not position.sizes.has(container.size) { return none }
    kg_at[at] = container.weight_kg
    kg += container.weight_kg
    moment += container.weight_kg * position.arm_mm
  }

  for at, position in trip.positions {
    if kg_at[at] > position.max_kg { return none }
    for other_at, other in trip.positions {
      if kg_at[at] > 0 and kg_at[other_at] > 0 and other.overlaps.has(position.name) { return none }
    }
  }

  for stretch in trip.stretches {
    var total = 0
    for at, position in trip.positions {
      if stretch.from_mm <= position.arm_mm and position.arm_mm <= stretch.to_mm {
        total += kg_at[at]
      }
    }

    if total > stretch.max_kg { return none }
  }

  (kg, moment)
}

// Tries every way to place the containers. Returns none if no way is safe.
pub fn most_cargo_kg(chart: Chart, trip: Trip) -> Int? {
  ways = trip.positions.size + 1
  var most: Int? = none
  for code in 0..ways.pow(trip.containers.size) {
    var places = List<Int?>(), kg = 0
    for i, container in trip.containers {
      digit = code / ways.pow(i) % ways
      places.push(if digit == 0 { none } else { digit - 1 })
      if digit != 0 { kg += container.weight_kg }
    }

    if kg > (most else -1) and is_safe(chart, trip, places) { most = kg }
  }

  most
}

// Returns each weight and moment that some loading within the structural limits has.
pub fn every_load(trip: Trip) -> Set<(Int, Int)> {
  Set.of(every_loading(trip).filter_map(places => weigh(trip, places)))
}

pub fn every_loading(trip: Trip) -> List<List<Int?>> {
  var loadings: List<List<Int?>> = [List.filled(trip.containers.size, none)]
  for container in 0..trip.containers.size {
    for earlier in 0..loadings.size {
      for position in 0..trip.positions.size {
        var places = copy loadings[earlier]
        places[container] = position
        if weigh(trip, places) is not none { loadings.push(places) }
      }
    }
  }

  loadings
}

// The weight aboard of each priority, from the most urgent. A greater list is a better loading.
pub fn merit(trip: Trip, places: [Int?]) -> List<Int> {
  var kg_by_priority = List.filled(9, 0)
  for i, container in trip.containers {
    if places[i] is not none and is_optional(container) {
      kg_by_priority[container.priority - 1] += container.weight_kg
    }
  }

  kg_by_priority
}

pub fn is_optional(container: Container) -> Bool {
  not container.must_fly and container.position is none
}

pub fn has_instructions(trip: Trip) -> Bool {
  trip.closed_positions.size > 0
    or not trip.containers.all(container => is_optional(container) and container.priority == 5)
}

pub fn follows_instructions(trip: Trip, places: [Int?]) -> Bool {
  for i, container in trip.containers {
    name = places[i].map(at => trip.positions[at].name)
    if name is some(filled) and trip.closed_positions.has(filled) { return false }
    if container.must_fly and name is none { return false }
    if container.position is not none and container.position != name { return false }
  }

  true
}

// Whether the fixed and must-fly containers can all be placed, with the envelope ignored.
pub fn has_room(trip: Trip) -> Bool {
  required = Trip {
    ..trip,
    containers: trip.containers.filter(container => not is_optional(container)),
  }

  every_loading(required).any(places => follows_instructions(required, places))
}
