// A second way to tell whether a burn stays in an outline, for figures that are too large to sample
// finely. It follows the outline's sides and knows nothing of bands. Like the model, it calls none
// of the program's code.
import ./envelope { Corner }
import ./model { Chart, Point }
import ./trip { Trip }

// Fuel is counted here in parts of a kilogram. With many more, the sums wouldn't fit in 128 bits.
pub const parts_per_kg = 4096

// Tries every way to place the containers. Returns none if no way is safe.
pub fn most_cargo_kg(chart: Chart, trip: Trip) -> Int? {
  loads = model.every_load(trip).keys().sorted()
  heaviest = try loads.last_where(((kg, moment)) => stays_inside(chart, kg, moment))
  heaviest.0 - trip.empty.weight_kg
}

// Whether the aircraft stays inside the outline for the whole burn.
pub fn stays_inside(chart: Chart, kg: Int, moment: Int) -> Bool {
  corners = chart.table.map(entry => Int(entry.fuel_kg))
    + chart.outline.map(corner => corner.weight_kg - kg)
  stops = [chart.landing_kg]
    + corners.filter(fuel_kg => chart.landing_kg < fuel_kg < chart.takeoff_kg).sorted()
    + [chart.takeoff_kg]
  for i in 1..stops.size {
    (from, to) = (stops[i - 1] * parts_per_kg, stops[i] * parts_per_kg)
    if not stays_inside_between(chart, kg, moment, from, to) { return false }
  }

  true
}

// Between two stops, the aircraft can only leave the outline by crossing a side that's beside it
// all the way. Its moment about that side is a parabola, so only the ends and the tip can differ.
fn stays_inside_between(chart: Chart, kg: Int, moment: Int, from: Int, to: Int) -> Bool {
  points = List.filled_by(5, i => point_at(chart, kg, moment, from + (to - from) * i / 4))
  if not points.all(point => point.is_in(chart.outline)) { return false }
  if from == to { return true }

  for (a, b) in sides(chart.outline) {
    if min(a.weight_kg, b.weight_kg) * parts_per_kg > points[0].kg { continue }
    if max(a.weight_kg, b.weight_kg) * parts_per_kg < points[4].kg { continue }

    // These are just inside the stops, so that all three are scaled by the same leg of the table.
    (middle, reach) = ((from + to) / 2, (to - from) / 4)
    [before, during, after] = [middle - reach, middle, middle + reach].map(
      fuel => turn(a, b, point_at(chart, kg, moment, fuel))
    ) else panic("there are three")
    bend = F64(before - 2 * during + after)
    shift = if bend == 0.0 { 0.0 } else { F64(reach) * F64(before - after) / (2.0 * bend) }
    tip = (F64(middle) + shift).round().to_int_clamped(from, to)
    turns = [from, tip, to].map(fuel => turn(a, b, point_at(chart, kg, moment, fuel)))
    if turns.any(amount => amount < 0) and turns.any(amount => amount > 0) { return false }
  }

  true
}

pub fn point_at(chart: Chart, kg: Int, moment: Int, fuel: Int) -> Point {
  model.point_at(chart, kg, moment, fuel, parts_per_kg)
}

// Its sign says which hand of the line from `a` to `b` the point is on.
fn turn(a: Corner, b: Corner, point: Point) -> i128 {
  (point.mm - a.cg_mm * point.mm_scale) * point.kg_scale * (b.weight_kg - a.weight_kg)
    - (point.kg - a.weight_kg * point.kg_scale) * point.mm_scale * (b.cg_mm - a.cg_mm)
}

pub fn sides(outline: [Corner]) -> List<(Corner, Corner)> {
  List.filled_by(outline.size, i => (outline[i], outline[(i + 1) % outline.size]))
}

// Whether the sides meet only where one ends and the next begins. No corner may be repeated.
pub fn is_simple(outline: [Corner]) -> Bool {
  for i, (a, b) in sides(outline) {
    for j, corner in outline {
      is_an_end = j == i or j == (i + 1) % outline.size
      if not is_an_end and model.is_in_outline([a, b], corner.weight_kg, 1, corner.cg_mm, 1) {
        return false
      }
    }

    if sides(outline).any(((c, d)) => divides(a, b, c, d) and divides(c, d, a, b)) { return false }
  }

  true
}

fn divides(a: Corner, b: Corner, c: Corner, d: Corner) -> Bool {
  turns = [c, d].map(end => turn(a, b, Point { kg: end.weight_kg, mm: end.cg_mm }).sign())
  turns[0] * turns[1] < 0
}
