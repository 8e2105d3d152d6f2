// The allowed combinations of total weight and center of gravity. The user gives an outline, which
// may have steps and notches. It's cut at the weight of each corner into bands with straight sides.
part proofs/envelope

import ./fraction { Fraction, whole }
import ./segment { ExactMm, Segment }
import ./units { Mm, PositiveKg, max_kg }

pub data Corner { weight_kg: PositiveKg, cg_mm: Mm }

// From `low_kg` to `high_kg`, the center of gravity may be on these two edges or between them.
pub data Band { low_kg: PositiveKg, high_kg: PositiveKg, forward: Segment, aft: Segment }

// The bands are in order of weight. Several have the same weights where the outline has a notch.
pub type Envelope { pub readonly outline: List<Corner>, pub readonly bands: List<Band> }
  where not bands.is_empty()
  // The bands hold every point that's inside the outline, and no other.
  claim every kg: Fraction, mm: Fraction {
    if kg.bottom > 0 and mm.bottom > 0 { any_holds(@bands, kg, mm) == encloses(@outline, kg, mm) }
  }

  claim are_in_order(@bands)

// Whether a point is on the outline or inside it. It's inside if a ray toward the nose crosses an
// odd number of sides. Where the ray would meet a corner, it may pass just above it or just below
// it. The two agree unless the point is on the outline.
pub spec fn encloses(outline: [Corner], kg: Fraction, mm: Fraction) -> Bool {
  is_inside_above(sloping_sides(outline), kg, mm) or is_inside_below(sloping_sides(outline), kg, mm)
}

spec fn is_inside_above(sides: [Segment], kg: Fraction, mm: Fraction) -> Bool {
  (any side in sides { spans_above(side, kg) and side.offset(kg, mm) == 0 })
    or sides.count(side => spans_above(side, kg) and side.offset(kg, mm) > 0) % 2 == 1
}

spec fn is_inside_below(sides: [Segment], kg: Fraction, mm: Fraction) -> Bool {
  (any side in sides { spans_below(side, kg) and side.offset(kg, mm) == 0 })
    or sides.count(side => spans_below(side, kg) and side.offset(kg, mm) > 0) % 2 == 1
}

spec fn spans_above(side: Segment, kg: Fraction) -> Bool {
  side.low_kg * kg.bottom <= kg.top < side.high_kg * kg.bottom
}

spec fn spans_below(side: Segment, kg: Fraction) -> Bool {
  side.low_kg * kg.bottom < kg.top <= side.high_kg * kg.bottom
}

spec fn sloping_sides(outline: [Corner]) -> List<Segment> {
  range_list(0, outline.size).flat_map(i => side_from(outline, i))
}

// The side from this corner to the next, unless it's level.
spec fn side_from(outline: [Corner], i: Int) -> List<Segment> {
  a = outline.get(i) else return []
  b = outline.get(i + 1) else outline[0]
  if a.weight_kg < b.weight_kg {
    [Segment { low_kg: a.weight_kg, low_mm: a.cg_mm, high_kg: b.weight_kg, high_mm: b.cg_mm }]
  } else if b.weight_kg < a.weight_kg {
    [Segment { low_kg: b.weight_kg, low_mm: b.cg_mm, high_kg: a.weight_kg, high_mm: a.cg_mm }]
  } else {
    []
  }
}

pub spec fn Band.holds(self, kg: Fraction, mm: Fraction) -> Bool {
  kg.is_between(@low_kg, @high_kg) and @forward.offset(kg, mm) >= 0 and @aft.offset(kg, mm) <= 0
}

pub spec fn any_holds(bands: [Band], kg: Fraction, mm: Fraction) -> Bool {
  any band in bands { band.holds(kg, mm) }
}

// Each band is wholly lighter than a later one, or else has the same weights and is ahead of it.
pub spec fn are_in_order(bands: [Band]) -> Bool {
  every j, b in bands {
    b.low_kg < b.high_kg
      and b.forward.stays_ahead(b.aft, b.low_kg, b.high_kg)
      and every i in 0..j { bands[i].comes_before(b) }
  }
}

pub spec fn Band.comes_before(self, other: Band) -> Bool {
  @high_kg <= other.low_kg
    or (@low_kg == other.low_kg
      and @high_kg == other.high_kg
      and @aft.stays_ahead(other.forward, @low_kg, @high_kg))
}

pub type OutlineError = too_few_corners | touches_itself(Side, Side)

pub data Side { from: Corner, to: Corner }

// The corners go around the outline in either direction. The first may be repeated at the end.
pub fn Envelope.new(outline: [Corner]) -> Envelope {
  claim if succeeds { result.outline == outline }

  sides = sides_of(outline)
  if sides.size < 3 { fail OutlineError.too_few_corners }
  check_is_simple(sides)

  edges = edges_of(outline)
  weights = weights_of(outline)
  proof sides_end_at_corners(outline, weights)
  var bands = List<Band>()
  for i in 1..weights.size {
    invariant every band in bands { band.high_kg <= weights[i - 1] }
    invariant every kg: Fraction, mm: Fraction {
      if mm.bottom > 0 {
        any_holds(bands, kg, mm)
          == any k in 1..i { is_in_level(edges, weights[k - 1], weights[k], kg, mm) }
      }
    }

    bands.append(bands_between(edges, weights[i - 1], weights[i]))
  }

  prove every kg: Fraction, mm: Fraction {
    if kg.bottom > 0 and mm.bottom > 0 { any_holds(bands, kg, mm) == encloses(outline, kg, mm) }
  } by {
    levels_make_up_outline(outline, weights, kg, mm)
  }

  Envelope { outline, bands }
}

pub fn Envelope.lightest_kg(self) -> PositiveKg { @bands[0].low_kg }

pub fn Envelope.heaviest_kg(self) -> PositiveKg { @bands[@bands.size - 1].high_kg }

// Returns the weight of the next corner above this weight, if there is one.
pub fn Envelope.next_corner_kg(self, kg: Int) -> PositiveKg? {
  claim every band in @bands {
    if band.high_kg > kg { result is some(corner_kg) and corner_kg <= band.high_kg }
  }

  @bands.first_where(band => band.high_kg > kg)?.high_kg
}

// Returns the last whole weight before a point that rises from `from_kg` first leaves the envelope.
pub fn Envelope.ceiling_kg(self, from_kg: Int, mm: ExactMm) -> Int {
  require @bands.any(band => band.has(from_kg, mm))
  claim result >= from_kg
  claim every kg: Fraction {
    if kg.is_between(from_kg, result) { encloses(@outline, kg, mm.fraction()) }
  }

  prove every band in @bands {
    if band.holds(whole(from_kg), mm.fraction()) {
      band.holds_rise(from_kg, from_kg, mm.fraction())
    }
  } by {
    band_is_convex(band, from_kg, from_kg, mm.fraction())
  }

  // The bands are in order of weight, so each takes over where a lighter one left off.
  var reached_kg = from_kg
  for band in @bands {
    // The rise so far has no gap.
    invariant reached_kg >= from_kg and every kg: Fraction {
      if kg.is_between(from_kg, reached_kg) { any_holds(@bands, kg, mm.fraction()) }
    }

    if band.has(reached_kg, mm) { reached_kg = band.ceiling_kg(reached_kg, mm) }
  }

  reached_kg
}

// A band's sides are straight, so a rising point that has left it never comes back.
fn Band.ceiling_kg(self, from_kg: Int, mm: ExactMm) -> Int {
  proved require @holds(whole(from_kg), mm.fraction())
  claim result >= from_kg and @holds_rise(from_kg, result, mm.fraction())

  var held_kg = from_kg, too_heavy_kg = @high_kg + 1
  while too_heavy_kg - held_kg > 1 {
    middle_kg = (held_kg + too_heavy_kg) / 2
    if @has(middle_kg, mm) { held_kg = middle_kg } else { too_heavy_kg = middle_kg }
  }

  proof band_is_convex(self, from_kg, held_kg, mm.fraction())
  held_kg
}

fn Band.has(self, kg: Int, mm: ExactMm) -> Bool {
  claim result == @holds(whole(kg), mm.fraction())

  @spans(kg, kg) and @forward.offset_at(kg, mm) >= 0 and @aft.offset_at(kg, mm) <= 0
}

pub fn Band.spans(self, from_kg: Int, to_kg: Int) -> Bool {
  @low_kg <= from_kg and to_kg <= @high_kg
}

fn sides_of(outline: [Corner]) -> List<Side> {
  List
    .filled_by(outline.size, i => Side { from: outline[i], to: outline[(i + 1) % outline.size] })
    .filter(side => side.from != side.to)
}

fn edges_of(outline: [Corner]) -> List<Segment> {
  claim result == sloping_sides(outline)

  var edges = List<Segment>()
  for i, from in outline {
    invariant edges == range_list(0, i).flat_map(k => side_from(outline, k))

    if Side { from, to: outline[(i + 1) % outline.size] }.edge() is some(edge) { edges.push(edge) }
  }

  edges
}

fn weights_of(outline: [Corner]) -> List<PositiveKg> {
  claim are_rising(result)
  claim every corner in outline { result.has(corner.weight_kg) }

  var weights = outline.map(corner => corner.weight_kg).sorted()
  weights.dedup()
  weights
}

// An outline that crosses itself usually has its corners out of order, and has no clear inside.
fn check_is_simple(sides: [Side]) {
  for i, side in sides {
    next = sides[(i + 1) % sides.size]
    if side.has(next.to) or next.has(side.from) { fail OutlineError.touches_itself(side, next) }

    // The last side is the first one's neighbor.
    end = if i == 0 { sides.size - 1 } else { sides.size }
    for j in i + 2..end {
      if side.meets(sides[j]) { fail OutlineError.touches_itself(side, sides[j]) }
    }
  }
}

// Going aft between two neighboring weights, the edges lead into and out of the envelope in turn.
fn bands_between(edges: [Segment], low_kg: PositiveKg, high_kg: PositiveKg) -> List<Band> {
  proved require low_kg < high_kg
  claim are_in_order(result)
  claim every band in result { band.low_kg == low_kg and band.high_kg == high_kg }
  claim every kg: Fraction, mm: Fraction {
    if mm.bottom > 0 {
      any_holds(result, kg, mm) == is_in_level(edges, low_kg, high_kg, kg, mm)
    }
  }

  var crossed = edges.filter(edge => edge.spans(low_kg, high_kg))
  crossed.sort_with((a, b) => {
    a_middle = a.scaled_mm_at(low_kg) + a.scaled_mm_at(high_kg)
    b_middle = b.scaled_mm_at(low_kg) + b.scaled_mm_at(high_kg)
    a_middle * b.run() < b_middle * a.run()
  })

  // The proof relies on this test, and not on the sort or on `check_is_simple`.
  if not are_paired(crossed, low_kg, high_kg) { panic("a simple outline's edges don't cross") }

  bands = List.filled_by(crossed.size / 2, i => {
    Band { low_kg, high_kg, forward: crossed[2 * i], aft: crossed[2 * i + 1] }
  })

  prove every kg: Fraction, mm: Fraction {
    if mm.bottom > 0 {
      any_holds(bands, kg, mm) == is_in_level(edges, low_kg, high_kg, kg, mm)
    }
  } by {
    pairs_make_up_level(edges, crossed, bands, low_kg, high_kg, kg, mm)
  }

  bands
}

fn are_paired(edges: [Segment], low_kg: PositiveKg, high_kg: PositiveKg) -> Bool {
  claim if result { edges.size % 2 == 0 and run_aft(edges, low_kg, high_kg) }

  for i in 1..edges.size {
    if not edges[i - 1].is_ahead_of(edges[i], low_kg, high_kg) { return false }
  }

  proof neighbors_suffice(edges, low_kg, high_kg)
  edges.size % 2 == 0
}

// Returns none for a side that stays at one weight.
fn Side.edge(self) -> Segment? {
  if @from.weight_kg == @to.weight_kg { return none }
  (low, high) = if @from.weight_kg < @to.weight_kg { (@from, @to) } else { (@to, @from) }
  Segment { low_kg: low.weight_kg, low_mm: low.cg_mm, high_kg: high.weight_kg, high_mm: high.cg_mm }
}

// Returns 1 or -1 for a corner on one hand of this side's line or the other, and 0 for one on it.
fn Side.turn_to(self, corner: Corner) -> Int {
  along = (@to.cg_mm - @from.cg_mm) * (corner.weight_kg - @from.weight_kg)
  across = (@to.weight_kg - @from.weight_kg) * (corner.cg_mm - @from.cg_mm)
  (along - across).sign()
}

fn Side.has(self, corner: Corner) -> Bool {
  @turn_to(corner) == 0
    and (corner.cg_mm - @from.cg_mm) * (corner.cg_mm - @to.cg_mm) <= 0
    and (corner.weight_kg - @from.weight_kg) * (corner.weight_kg - @to.weight_kg) <= 0
}

fn Side.separates_ends_of(self, other: Side) -> Bool {
  @turn_to(other.from) * @turn_to(other.to) < 0
}

fn Side.meets(self, other: Side) -> Bool {
  if @separates_ends_of(other) and other.separates_ends_of(self) { return true }
  @has(other.from) or @has(other.to) or other.has(@from) or other.has(@to)
}
