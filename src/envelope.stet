// The allowed combinations of total weight and center of gravity. The user gives an outline, which
// may have steps and notches. It's cut at the weight of each corner into bands with straight sides.
import ./segment { Segment }
import ./units { Mm, PositiveKg }

pub data Corner { weight_kg: PositiveKg, cg_mm: Mm }

// From `low_kg` to `high_kg`, the center of gravity may be on these two edges or between them.
pub data Band { low_kg: PositiveKg, high_kg: PositiveKg, forward: Segment, aft: Segment }

// The bands are in order of weight. Several have the same weights where the outline has a notch.
pub type Envelope { pub readonly bands: List<Band> } where not bands.is_empty()

pub type OutlineError = too_few_corners | touches_itself(Side, Side)

pub data Side { from: Corner, to: Corner }

// The corners go around the outline in either direction. The first may be repeated at the end.
pub fn Envelope.new(outline: [Corner]) -> Envelope {
  sides = sides_of(outline)
  if sides.size < 3 { fail OutlineError.too_few_corners }
  check_is_simple(sides)

  edges = sides.filter_map(side => side.edge())
  var weights = outline.map(corner => corner.weight_kg).sorted(), bands = List<Band>()
  weights.dedup()
  for i in 1..weights.size {
    bands.append(bands_between(edges, weights[i - 1], weights[i]))
  }

  Envelope { bands }
}

pub fn Envelope.lightest_kg(self) -> PositiveKg { @bands[0].low_kg }

pub fn Envelope.heaviest_kg(self) -> PositiveKg { @bands[@bands.size - 1].high_kg }

// Returns the weight of the next corner above this weight, if there is one.
pub fn Envelope.next_corner_kg(self, kg: Int) -> PositiveKg? {
  @bands.first_where(band => band.high_kg > kg)?.high_kg
}

pub fn Band.spans(self, from_kg: Int, to_kg: Int) -> Bool {
  @low_kg <= from_kg and to_kg <= @high_kg
}

fn sides_of(outline: [Corner]) -> List<Side> {
  List
    .filled_by(outline.size, i => Side { from: outline[i], to: outline[(i + 1) % outline.size] })
    .filter(side => side.from != side.to)
}

// An outline that crosses itself usually has its corners out of order, and has no clear inside.
fn check_is_simple(sides: [Side]) {
  for i, side in sides {
    next = sides[(i + 1) % sides.size]
    if side.has(next.to) or next.has(side.from) { fail OutlineError.touches_itself(side, next) }

    // The last side is the first one's neighbor.
    end = if i == 0 { sides.size - 1 } else { sides.size }
    for j in i + 2..end {
      if side.meets(sides[j]) { fail OutlineError.touches_itself(side, sides[j]) }
    }
  }
}

// Going aft between two neighboring weights, the edges lead into and out of the envelope in turn.
fn bands_between(edges: [Segment], low_kg: PositiveKg, high_kg: PositiveKg) -> List<Band> {
  var crossed = edges.filter(edge => edge.spans(low_kg, high_kg))
  crossed.sort_with((a, b) => {
    a_middle = a.scaled_mm_at(low_kg) + a.scaled_mm_at(high_kg)
    b_middle = b.scaled_mm_at(low_kg) + b.scaled_mm_at(high_kg)
    a_middle * b.run() < b_middle * a.run()
  })

  crossed.chunks(2).map(pair => Band { low_kg, high_kg, forward: pair[0], aft: pair[1] })
}

// Returns none for a side that stays at one weight.
fn Side.edge(self) -> Segment? {
  if @from.weight_kg == @to.weight_kg { return none }
  (low, high) = if @from.weight_kg < @to.weight_kg { (@from, @to) } else { (@to, @from) }
  Segment { low_kg: low.weight_kg, low_mm: low.cg_mm, high_kg: high.weight_kg, high_mm: high.cg_mm }
}

// Returns 1 or -1 for a corner on one hand of this side's line or the other, and 0 for one on it.
fn Side.turn_to(self, corner: Corner) -> Int {
  along = (@to.cg_mm - @from.cg_mm) * (corner.weight_kg - @from.weight_kg)
  across = (@to.weight_kg - @from.weight_kg) * (corner.cg_mm - @from.cg_mm)
  (along - across).sign()
}

fn Side.has(self, corner: Corner) -> Bool {
  @turn_to(corner) == 0
    and (corner.cg_mm - @from.cg_mm) * (corner.cg_mm - @to.cg_mm) <= 0
    and (corner.weight_kg - @from.weight_kg) * (corner.weight_kg - @to.weight_kg) <= 0
}

fn Side.separates_ends_of(self, other: Side) -> Bool {
  @turn_to(other.from) * @turn_to(other.to) < 0
}

fn Side.meets(self, other: Side) -> Bool {
  if @separates_ends_of(other) and other.separates_ends_of(self) { return true }
  @has(other.from) or @has(other.to) or other.has(@from) or other.has(@to)
}
