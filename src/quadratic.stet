// The lowest value of a quadratic over an interval, worked out exactly. This is what finds an
// unsafe middle between two safe ends.
part proofs/quadratic

import ./fraction { Fraction }

// The function a·x² + b·x + c.
pub data Quadratic { a: i128, b: i128, c: i128 }

// The value at x, multiplied by the square of x's bottom to make it whole.
pub spec fn Quadratic.scaled_at(self, x: Fraction) -> Int {
  @a * x.top * x.top + @b * x.top * x.bottom + @c * x.bottom * x.bottom
}

// The same for proofs, with no limit on its numbers.
pub spec data Parabola { a: Int, b: Int, c: Int }

pub spec fn Quadratic.exact(self) -> Parabola { Parabola { a: @a, b: @b, c: @c } }

pub spec fn Parabola.scaled_at(self, x: Fraction) -> Int {
  @a * x.top * x.top + @b * x.top * x.bottom + @c * x.bottom * x.bottom
}

pub spec fn Parabola.negated(self) -> Parabola { Parabola { a: -@a, b: -@b, c: -@c } }

pub fn Quadratic.negated(self) -> Quadratic { Quadratic { a: -@a, b: -@b, c: -@c } }

fn Quadratic.at(self, x: Int) -> i128 { (@a * x + @b) * x + @c }

// Whether the curve falls at `from` and rises at `to`, and so is lowest in between.
fn Quadratic.dips_between(self, from: Int, to: Int) -> Bool {
  @a > 0 and 2 * @a * from < -@b < 2 * @a * to
}

// Returns the lowest value from `from` to `to`, rounded down.
pub fn Quadratic.lowest(self, from: Int, to: Int) -> i128 {
  claim every x: Fraction {
    if x.is_between(from, to) { result * x.bottom * x.bottom <= @scaled_at(x) }
  }

  claim if from <= to {
    any x: Fraction {
      x.is_between(from, to) and @scaled_at(x) < (result + 1) * x.bottom * x.bottom
    }
  }

  if @dips_between(from, to) {
    bottom = (4 * @a * @c - @b * @b).floor_div(4 * @a)
    prove every x: Fraction { bottom * x.bottom * x.bottom <= @scaled_at(x) } by {
      above_turning_point(self, bottom, x)
    }

    spec tip = Fraction { top: -@b, bottom: 2 * @a }
    prove @scaled_at(tip) == @a * (4 * @a * @c - @b * @b)
    prove tip.is_between(from, to) and @scaled_at(tip) < (bottom + 1) * tip.bottom * tip.bottom
    return bottom
  }

  least = min(@at(from), @at(to))
  prove every x: Fraction {
    if x.is_between(from, to) { least * x.bottom * x.bottom <= @scaled_at(x) }
  } by {
    above_lower_end(self, from, to, least, x)
  }

  spec end = Fraction { top: if @at(from) <= @at(to) { from } else { to }, bottom: 1 }
  prove if from <= to { end.is_between(from, to) and @scaled_at(end) == least }
  least
}

// Returns the whole number that's nearest to where the value is lowest.
pub fn Quadratic.lowest_place(self, from: Int, to: Int) -> Int {
  if @dips_between(from, to) { return Int((@a - @b).floor_div(2 * @a)) }
  if @at(from) <= @at(to) { from } else { to }
}

// By completing the square.
proof fn above_turning_point(f: Quadratic, least: Int, x: Fraction) {
  require f.a > 0, 4 * f.a * least <= 4 * f.a * f.c - f.b * f.b
  claim least * x.bottom * x.bottom <= f.scaled_at(x)

  spec slope = 2 * f.a * x.top + f.b * x.bottom
  spec room = 4 * f.a * f.c - f.b * f.b - 4 * f.a * least
  prove slope * slope >= 0
  prove 4 * f.a * (f.scaled_at(x) - least * x.bottom * x.bottom)
    == slope * slope + room * (x.bottom * x.bottom)
}

// Without a dip, either the chord from `from` to x rises, or the chord from x to `to` falls.
proof fn above_lower_end(f: Quadratic, from: Int, to: Int, least: Int, x: Fraction) {
  require x.is_between(from, to)
  require not (f.a > 0 and 2 * f.a * from < -f.b < 2 * f.a * to)
  require least <= (f.a * from + f.b) * from + f.c, least <= (f.a * to + f.b) * to + f.c
  claim least * x.bottom * x.bottom <= f.scaled_at(x)

  spec first = f.a * (x.top + from * x.bottom) + f.b * x.bottom
  spec second = f.a * (x.top + to * x.bottom) + f.b * x.bottom

  // These are the two chords' slopes, scaled to be whole.
  prove first >= 0 or second <= 0
  if first >= 0 {
    mul_nonnegative(x.top - from * x.bottom, first)
  } else {
    mul_nonnegative(to * x.bottom - x.top, -second)
  }
}
