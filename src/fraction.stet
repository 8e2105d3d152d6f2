// Exact fractions, for claims only. Fuel doesn't burn a whole kilogram at a time, so the claims
// about the burn are about every fraction. These operations suppose that each bottom is positive.

pub spec data Fraction { top: Int, bottom: Int }

pub spec fn whole(n: Int) -> Fraction { Fraction { top: n, bottom: 1 } }

pub spec fn Fraction.plus(self, other: Fraction) -> Fraction {
  Fraction { top: @top * other.bottom + other.top * @bottom, bottom: @bottom * other.bottom }
}

pub spec fn Fraction.times(self, other: Fraction) -> Fraction {
  Fraction { top: @top * other.top, bottom: @bottom * other.bottom }
}

// Divides by a positive number.
pub spec fn Fraction.over(self, other: Fraction) -> Fraction {
  Fraction { top: @top * other.bottom, bottom: @bottom * other.top }
}

// The difference, multiplied by both bottoms.
pub spec fn Fraction.scaled_excess_over(self, other: Fraction) -> Int {
  @top * other.bottom - other.top * @bottom
}

pub spec fn Fraction.is_at_most(self, other: Fraction) -> Bool { @scaled_excess_over(other) <= 0 }

pub spec fn Fraction.is_between(self, low: Int, high: Int) -> Bool {
  @bottom > 0 and low * @bottom <= @top <= high * @bottom
}

// The distance to the nearer end of a range, multiplied by the bottom. It's negative outside it.
pub spec fn Fraction.room_in(self, low: Int, high: Int) -> Int {
  min(@top - low * @bottom, high * @bottom - @top)
}
