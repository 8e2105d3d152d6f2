// A distance that changes in a straight line with a weight. The fuel's balance point does that
// between two entries of its table, and so does the envelope's edge between two corners.
import ./fraction { Fraction, whole }
import ./units { Kg, Mm, max_kg }

pub data Segment { low_kg: Kg, low_mm: Mm, high_kg: Kg, high_mm: Mm } where low_kg < high_kg

// A distance that needn't be a whole number of millimeters.
pub data ExactMm { top: i128, bottom: i128 } where bottom > 0

pub spec fn ExactMm.fraction(self) -> Fraction { Fraction { top: @top, bottom: @bottom } }

// The distance at a weight, by linear interpolation.
pub spec fn Segment.mm_at(self, kg: Fraction) -> Fraction {
  share = kg.plus(whole(-@low_kg)).over(whole(@high_kg - @low_kg))
  whole(@low_mm).plus(share.times(whole(@high_mm - @low_mm)))
}

// How far a distance is aft of this segment at a weight. It's scaled, so only its sign tells much.
pub spec fn Segment.offset(self, kg: Fraction, mm: Fraction) -> Int {
  mm.scaled_excess_over(@mm_at(kg))
}

// How far the other segment is aft of this one at a weight, multiplied by both runs.
pub spec fn Segment.gap(self, other: Segment, kg: Int) -> Int {
  (run, other_run) = (@high_kg - @low_kg, other.high_kg - other.low_kg)
  (other.low_mm * other_run + (other.high_mm - other.low_mm) * (kg - other.low_kg)) * run
    - (@low_mm * run + (@high_mm - @low_mm) * (kg - @low_kg)) * other_run
}

// Whether this segment is forward of the other between two weights. They may meet at one of those.
pub spec fn Segment.stays_ahead(self, other: Segment, from_kg: Int, to_kg: Int) -> Bool {
  (first, last) = (@gap(other, from_kg), @gap(other, to_kg))
  first >= 0 and last >= 0 and first + last > 0
}

pub fn Segment.is_ahead_of(self, other: Segment, from_kg: Kg, to_kg: Kg) -> Bool {
  claim result == @stays_ahead(other, from_kg, to_kg)

  first = other.scaled_mm_at(from_kg) * @run() - @scaled_mm_at(from_kg) * other.run()
  last = other.scaled_mm_at(to_kg) * @run() - @scaled_mm_at(to_kg) * other.run()
  first >= 0 and last >= 0 and first + last > 0
}

pub fn Segment.run(self) -> Int { @high_kg - @low_kg }

pub fn Segment.rise(self) -> Int { @high_mm - @low_mm }

// The distance at a weight, multiplied by `run` to make it whole.
pub fn Segment.scaled_mm_at(self, kg: Int) -> i128 {
  i128(@low_mm) * @run() + i128(@rise()) * (kg - @low_kg)
}

// How far a distance is aft of this segment at a whole weight. Like `offset`, it's scaled.
pub fn Segment.offset_at(self, kg: Int, mm: ExactMm) -> i128 {
  claim result == @offset(whole(kg), mm.fraction())

  mm.top * @run() - @scaled_mm_at(kg) * mm.bottom
}

pub fn Segment.spans(self, from_kg: Int, to_kg: Int) -> Bool {
  @low_kg <= from_kg and to_kg <= @high_kg
}

pub proof fn ahead_is_transitive(a: Segment, b: Segment, c: Segment, from_kg: Int, to_kg: Int) {
  require a.stays_ahead(b, from_kg, to_kg), b.stays_ahead(c, from_kg, to_kg)
  claim a.stays_ahead(c, from_kg, to_kg)

  spec (a_run, b_run, c_run) = (a.high_kg - a.low_kg, b.high_kg - b.low_kg, c.high_kg - c.low_kg)
  prove a.gap(c, from_kg) * b_run == a.gap(b, from_kg) * c_run + b.gap(c, from_kg) * a_run
  prove a.gap(c, to_kg) * b_run == a.gap(b, to_kg) * c_run + b.gap(c, to_kg) * a_run
}

// A point that's aft of `b` is aft of any segment that's ahead of `b`. The further it is from the
// two weights, where the segments might meet, the further it has to be from one or the other.
pub proof fn aft_of_both(
  a: Segment,
  b: Segment,
  from_kg: Int,
  to_kg: Int,
  kg: Fraction,
  mm: Fraction,
) {
  require a.stays_ahead(b, from_kg, to_kg), 0 <= from_kg < to_kg <= max_kg
  require kg.is_between(from_kg, to_kg), mm.bottom > 0
  claim if b.offset(kg, mm) >= 0 { a.offset(kg, mm) >= 0 }
  claim if b.offset(kg, mm) > 0 { a.offset(kg, mm) > 0 }
  claim if b.offset(kg, mm) >= 0 {
    max_kg * max_kg * a.offset(kg, mm) >= kg.room_in(from_kg, to_kg) * mm.bottom
  }

  claim if a.offset(kg, mm) <= 0 {
    max_kg * max_kg * -b.offset(kg, mm) >= kg.room_in(from_kg, to_kg) * mm.bottom
  }

  spec (a_run, b_run) = (a.high_kg - a.low_kg, b.high_kg - b.low_kg)
  spec gap = a.gap(b, from_kg) * (to_kg * kg.bottom - kg.top)
    + a.gap(b, to_kg) * (kg.top - from_kg * kg.bottom)
  prove gap >= kg.room_in(from_kg, to_kg) and gap >= 0
  prove (a.offset(kg, mm) * b_run - b.offset(kg, mm) * a_run) * (to_kg - from_kg) == gap * mm.bottom
  prove a.offset(kg, mm) * b_run >= b.offset(kg, mm) * a_run
}

// A distance that's on one hand of a segment at two weights is on that hand between them too.
pub proof fn keeps_hand(edge: Segment, from_kg: Int, to_kg: Int, kg: Fraction, mm: Fraction) {
  require kg.is_between(from_kg, to_kg)
  claim if edge.offset(whole(from_kg), mm) >= 0 and edge.offset(whole(to_kg), mm) >= 0 {
    edge.offset(kg, mm) >= 0
  }

  claim if edge.offset(whole(from_kg), mm) <= 0 and edge.offset(whole(to_kg), mm) <= 0 {
    edge.offset(kg, mm) <= 0
  }

  spec slope = (edge.high_mm - edge.low_mm) * mm.bottom
  prove edge.offset(kg, mm)
    == edge.offset(whole(from_kg), mm) * kg.bottom - slope * (kg.top - from_kg * kg.bottom)
  prove edge.offset(kg, mm)
    == edge.offset(whole(to_kg), mm) * kg.bottom + slope * (to_kg * kg.bottom - kg.top)
}
