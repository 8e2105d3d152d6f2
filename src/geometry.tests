// A second way to tell whether a burn stays in an outline, for figures that are too large to sample
// finely. It follows the outline's sides and knows nothing of bands. Like the model, it calls none
// of the program's code.
import ./envelope { Corner }
import ./model { Chart, Point }

// Fuel is counted here in parts of a kilogram. With many more, the sums wouldn't fit in 128 bits.
pub const parts_per_kg = 4096

// Whether the aircraft stays inside the outline for the whole burn.
pub fn stays_inside(chart: Chart, kg: Int, moment: Int) -> Bool {
  passages(chart, kg, moment).all(passage => passage.is_inside)
}

// Whether the aircraft leaves the outline while it's aft of a part of it, or for a negative `sign`,
// forward of one.
pub fn strays(chart: Chart, kg: Int, moment: Int, sign: Int) -> Bool {
  passages(chart, kg, moment).any(passage => {
    not passage.is_inside and passage.hands.count(hands => hands.has(sign)) >= 2
  })
}

// How many sides the aircraft is ever aft of, or for a negative `sign`, forward of.
pub fn sides_passed(chart: Chart, kg: Int, moment: Int, sign: Int) -> Int {
  passages(chart, kg, moment).sum(passage => passage.hands.count(hands => hands.has(sign)))
}

// A part of the burn that passes no corner and no entry of the fuel table. For each side that's
// beside it, `hands` has -1 if the aircraft is ever forward of that side, and 1 if it's ever aft.
data Passage { is_inside: Bool, hands: List<List<Int>> }

fn passages(chart: Chart, kg: Int, moment: Int) -> List<Passage> {
  corners = chart.table.map(entry => Int(entry.fuel_kg))
    + chart.outline.map(corner => corner.weight_kg - kg)
  stops = [chart.landing_kg]
    + corners.filter(fuel_kg => chart.landing_kg < fuel_kg < chart.takeoff_kg).sorted()
    + [chart.takeoff_kg]
  List.filled_by(stops.size - 1, i => {
    passage(chart, kg, moment, stops[i] * parts_per_kg, stops[i + 1] * parts_per_kg)
  })
}

// The aircraft can only leave the outline by crossing a side that's beside it. Its moment about
// that side is a parabola, so only the ends and the tip can differ.
fn passage(chart: Chart, kg: Int, moment: Int, from: Int, to: Int) -> Passage {
  points = List.filled_by(5, i => point_at(chart, kg, moment, from + (to - from) * i / 4))
  var hands = List<List<Int>>()
  for (one, other) in sides(chart.outline) {
    (a, b) = if one.weight_kg < other.weight_kg { (one, other) } else { (other, one) }
    if a.weight_kg * parts_per_kg > points[0].kg or b.weight_kg * parts_per_kg < points[4].kg {
      continue
    }

    // These keep clear of the ends, so that all three are scaled by the same leg of the table.
    turns = points[1..4].map(point => turn(a, b, point))
    bend = F64(turns[0] - 2 * turns[1] + turns[2])
    quarters = if bend == 0.0 { 2.0 } else { 2.0 + F64(turns[0] - turns[2]) / (2.0 * bend) }
    tip = (F64(from) + quarters * F64(to - from) / 4.0).round().to_int_clamped(from, to)
    hands.push(
      [from, tip, to].map(fuel => Int(turn(a, b, point_at(chart, kg, moment, fuel)).sign()))
    )
  }

  Passage {
    is_inside: points.all(point => point.is_in(chart.outline))
      and not hands.any(seen => seen.has(-1) and seen.has(1)),
    hands,
  }
}

pub fn point_at(chart: Chart, kg: Int, moment: Int, fuel: Int) -> Point {
  model.point_at(chart, kg, moment, fuel, parts_per_kg)
}

// Whether a point at a whole weight stays inside the outline while its weight rises by `by_kg`.
// Between two corners' weights, it has to be inside halfway, and cross no side.
pub fn can_rise(outline: [Corner], start: Point, by_kg: Int) -> Bool {
  (from_kg, to_kg) = (Int(start.kg), Int(start.kg) + by_kg)
  corners = outline.map(corner => Int(corner.weight_kg)).filter(kg => from_kg < kg < to_kg)
  stops = [from_kg] + corners.sorted() + [to_kg]
  for i in 1..stops.size {
    (low, high) = (Point { ..start, kg: stops[i - 1] }, Point { ..start, kg: stops[i] })
    if not Point { ..start, kg: low.kg + high.kg, kg_scale: 2 }.is_in(outline) { return false }
    for (a, b) in sides(outline) {
      is_beside =
        min(a.weight_kg, b.weight_kg) <= low.kg and high.kg <= max(a.weight_kg, b.weight_kg)
      if is_beside and turn(a, b, low).sign() * turn(a, b, high).sign() < 0 { return false }
    }
  }

  true
}

// Its sign says which hand of the line from `a` to `b` the point is on.
fn turn(a: Corner, b: Corner, point: Point) -> i128 {
  (point.mm - a.cg_mm * point.mm_scale) * point.kg_scale * (b.weight_kg - a.weight_kg)
    - (point.kg - a.weight_kg * point.kg_scale) * point.mm_scale * (b.cg_mm - a.cg_mm)
}

pub fn sides(outline: [Corner]) -> List<(Corner, Corner)> {
  List.filled_by(outline.size, i => (outline[i], outline[(i + 1) % outline.size]))
}

// Whether the sides meet only where one ends and the next begins. No corner may be repeated.
pub fn is_simple(outline: [Corner]) -> Bool {
  for i, (a, b) in sides(outline) {
    for j, corner in outline {
      is_an_end = j == i or j == (i + 1) % outline.size
      if not is_an_end and model.is_in_outline([a, b], corner.weight_kg, 1, corner.cg_mm, 1) {
        return false
      }
    }

    if sides(outline).any(((c, d)) => divides(a, b, c, d) and divides(c, d, a, b)) { return false }
  }

  true
}

fn divides(a: Corner, b: Corner, c: Corner, d: Corner) -> Bool {
  turns = [c, d].map(end => turn(a, b, Point { kg: end.weight_kg, mm: end.cg_mm }).sign())
  turns[0] * turns[1] < 0
}
