// A distance that changes in a straight line with a weight. The fuel's balance point does that
// between two entries of its table, and so does the envelope's edge between two corners.
import ./fraction { Fraction, whole }
import ./units { Kg, Mm }

pub data Segment { low_kg: Kg, low_mm: Mm, high_kg: Kg, high_mm: Mm } where low_kg < high_kg

// The distance at a weight, by linear interpolation.
pub spec fn Segment.mm_at(self, kg: Fraction) -> Fraction {
  share = kg.plus(whole(-@low_kg)).over(whole(@high_kg - @low_kg))
  whole(@low_mm).plus(share.times(whole(@high_mm - @low_mm)))
}

pub fn Segment.run(self) -> Int { @high_kg - @low_kg }

pub fn Segment.rise(self) -> Int { @high_mm - @low_mm }

// The distance at a weight, multiplied by `run` to make it whole.
pub fn Segment.scaled_mm_at(self, kg: Int) -> i128 {
  i128(@low_mm) * @run() + i128(@rise()) * (kg - @low_kg)
}

pub fn Segment.spans(self, from_kg: Int, to_kg: Int) -> Bool {
  @low_kg <= from_kg and to_kg <= @high_kg
}
