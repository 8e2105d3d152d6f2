// A parabola can't get from zero or less to a positive value without taking small positive values
// on the way. This is why a center of gravity can't cross a notch in the envelope without leaving
// it. There are only fractions here, so the proof walks along the curve in very small steps.
part of quadratic

// Between `from` and `to`, no positive value is less than the distance to the nearer end, divided
// by `k`.
pub spec fn Parabola.skips_small_values(self, from: Int, to: Int, k: Int) -> Bool {
  every x: Fraction {
    if x.bottom > 0 and x.room_in(from, to) > 0 and @scaled_at(x) > 0 {
      k * @scaled_at(x) >= x.room_in(from, to) * x.bottom
    }
  }
}

pub proof fn cannot_jump(f: Parabola, from: Int, to: Int, k: Int, end: Fraction) {
  require 0 <= from < to, k > 0, f.skips_small_values(from, to, k)
  require f.scaled_at(Fraction { top: 2 * from + 1, bottom: 2 }) <= 0
  require end.is_between(from, to)
  claim f.scaled_at(end) <= 0

  // The walk takes `parts` steps for each unit, and keeps `room` steps clear of the ends.
  spec slope = steepest(f, to)
  spec room = k * slope + 1
  spec scale = 2 * end.bottom * slope * room
  spec half = end.bottom * end.bottom * slope * room
  spec parts = 2 * half
  sizes_suffice(end.bottom, slope, room)

  spec (start, goal) = (from * parts + half, end.top * scale)
  rescale(f, Fraction { top: 2 * from + 1, bottom: 2 }, half, Fraction {
    top: start,
    bottom: parts,
  })

  rescale(f, end, scale, Fraction { top: goal, bottom: parts })

  spec near = max(from * parts + room, min(goal, to * parts - room))
  walk(f, from, to, k, parts, room, start, near)

  // The goal is too near for the curve to rise by a whole unit of `end`'s scale.
  rises_slowly(f, to, parts, near, goal, room)
}

spec fn steepest(f: Parabola, to: Int) -> Int {
  claim result >= 1

  2 * max(f.a, -f.a) * max(to, 0) + max(f.b, -f.b) + 1
}

proof fn sizes_suffice(bottom: Int, slope: Int, room: Int) {
  require bottom >= 1, slope >= 1, room >= 1
  claim bottom * bottom * slope * room >= room, 2 * bottom * slope * room > 0
  claim slope * (2 * (bottom * bottom * slope * room)) * room
    < (2 * bottom * slope * room) * (2 * bottom * slope * room)
}

proof fn rescale(f: Parabola, x: Fraction, factor: Int, same: Fraction) {
  require factor > 0, same.top == x.top * factor, same.bottom == x.bottom * factor
  claim if f.scaled_at(x) <= 0 {
    f.scaled_at(same) <= 0
  } else {
    f.scaled_at(same) >= factor * factor
  }

  prove f.scaled_at(same) == f.scaled_at(x) * (factor * factor)
}

proof fn rises_slowly(f: Parabola, to: Int, parts: Int, t: Int, u: Int, steps: Int) {
  require parts > 0, 0 <= t <= to * parts, 0 <= u <= to * parts, -steps <= u - t <= steps
  claim f.scaled_at(Fraction { top: u, bottom: parts })
    <= f.scaled_at(Fraction { top: t, bottom: parts }) + steepest(f, to) * parts * steps

  spec chord = f.a * (t + u) + f.b * parts
  product_bound(chord, steepest(f, to) * parts, u - t, steps)
}

proof fn product_bound(x: Int, x_limit: Int, y: Int, y_limit: Int) {
  require -x_limit <= x <= x_limit, -y_limit <= y <= y_limit
  claim -(x_limit * y_limit) <= x * y <= x_limit * y_limit
}

// One step is too short to get past the values that are skipped.
proof fn walk(f: Parabola, from: Int, to: Int, k: Int, parts: Int, room: Int, t: Int, goal: Int) {
  require from >= 0, k > 0, parts > 0, room > k * steepest(f, to), f.skips_small_values(from, to, k)
  require from * parts + room <= min(t, goal), max(t, goal) <= to * parts - room
  require f.scaled_at(Fraction { top: t, bottom: parts }) <= 0
  decreases max(goal - t, t - goal)
  claim f.scaled_at(Fraction { top: goal, bottom: parts }) <= 0

  if t != goal {
    spec next = Fraction { top: if t < goal { t + 1 } else { t - 1 }, bottom: parts }
    rises_slowly(f, to, parts, t, next.top, 1)
    mul_monotonic(k * steepest(f, to) + 1, next.room_in(from, to), parts)
    walk(f, from, to, k, parts, room, next.top, goal)
  }
}
