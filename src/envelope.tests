import random
import ./full_size { Scale }
import ./geometry
import ./model { Point }

fn outline(points: [(Int, Int)]) -> List<Corner> {
  points.map(((weight_kg, cg_mm)) => Corner { weight_kg, cg_mm })
}

// Whether the point at a quarter of these two numbers is in a band.
fn Envelope.has_quarters(self, kg: Int, mm: Int) -> Bool {
  @bands.any(
    band => 4 * band.low_kg <= kg <= 4 * band.high_kg
      and band.forward.quarters_aft(kg, mm) >= 0
      and band.aft.quarters_aft(kg, mm) <= 0
  )
}

fn Segment.quarters_aft(self, kg: Int, mm: Int) -> Int {
  (mm - 4 * @low_mm) * (@high_kg - @low_kg) - (@high_mm - @low_mm) * (kg - 4 * @low_kg)
}

test "the bands cover just what's inside the outline" (seed: u32) {
  var rng = random.new(seed)
  for _ in 0..30 {
    corners = List.filled_by(3 + rng.below(5), _ => Corner {
      weight_kg: 1 + rng.below(5),
      cg_mm: rng.below(5) - 2,
    })

    envelope = Envelope.new(corners) catch _ { continue }
    for kg in 2..23 {
      for mm in -10..11 {
        expect envelope.has_quarters(kg, mm) == model.is_in_outline(corners, kg, 4, mm, 4)
      }
    }
  }
}

fn Envelope.has(self, point: Point) -> Bool {
  @bands.any(
    band => band.low_kg * point.kg_scale <= point.kg <= band.high_kg * point.kg_scale
      and band.forward.scaled_aft(point) >= 0
      and band.aft.scaled_aft(point) <= 0
  )
}

fn Segment.scaled_aft(self, point: Point) -> i128 {
  (point.mm - @low_mm * point.mm_scale) * point.kg_scale * (@high_kg - @low_kg)
    - (point.kg - @low_kg * point.kg_scale) * point.mm_scale * (@high_mm - @low_mm)
}

test "at full size, the bands and the outline agree on each side and a hair from it" (seed: u32) {
  var rng = random.new(seed)
  for scale in Scale.all {
    corners = scale.outline(edit rng, rng.below(40))
    envelope = Envelope.new(corners)
    parts = 10_000_000
    for (a, b) in geometry.sides(corners) {
      for share in [0, 1, rng.below(parts), parts - 1] {
        kg = a.weight_kg * parts + (b.weight_kg - a.weight_kg) * share
        mm = a.cg_mm * parts + (b.cg_mm - a.cg_mm) * share
        for (up, aft) in [(0, 0), (-1, 0), (1, 0), (0, -1), (0, 1)] {
          point = Point { kg: kg + up, kg_scale: parts, mm: mm + aft, mm_scale: parts }
          expect envelope.has(point) == point.is_in(corners)
        }
      }
    }
  }
}

test "at full size, an outline is refused just when it crosses or touches itself" {
  var rng = random.new(7), accepted = 0, refused = 0
  for _ in 0..3000 {
    scale = Scale.all[rng.below(Scale.all.size)]
    var corners = scale.outline(edit rng, rng.below(12))
    corner = scale.corner(edit rng, corners)
    if corners.has(corner) { continue }
    corners.insert(rng.below(corners.size), corner)
    if geometry.is_simple(corners) {
      expect Envelope.new(corners) succeeds
      accepted += 1
    } else {
      expect Envelope.new(corners) fails :touches_itself(_, _)
      refused += 1
    }
  }

  expect accepted > 500 and refused > 500
}

test "a notch in the top leaves two bands side by side" {
  envelope = Envelope.new(outline([(10, 0), (30, 0), (20, 50), (30, 100), (10, 100)]))
  expect envelope.bands.map(band => band.low_kg) == [10, 20, 20]
  expect envelope.next_corner_kg(19) == 20 and envelope.next_corner_kg(20) == 30
  expect envelope.next_corner_kg(30) is none
  expect envelope.lightest_kg() == 10 and envelope.heaviest_kg() == 30
}

test "an outline may be closed, have a step, and have a corner on a straight side" {
  points = [(10, 0), (20, 0), (20, 10), (30, 10), (30, 50), (15, 50), (10, 50), (10, 0)]
  expect Envelope.new(outline(points)).bands.size == 3
}

test "an outline with no clear inside is refused" {
  expect Envelope.new([]) fails :too_few_corners
  expect Envelope.new(outline([(10, 0), (20, 0), (10, 0)])) fails :too_few_corners

  bow_tie = outline([(10, 0), (20, 0), (10, 50), (20, 50)])
  flat = outline([(10, 0), (10, 20), (10, 50)])
  spike = outline([(10, 0), (30, 0), (20, 0), (20, 50)])
  pinched = outline([(10, 0), (30, 0), (30, 50), (20, 0), (10, 50)])
  for corners in [bow_tie, flat, spike, pinched] {
    expect Envelope.new(corners) fails :touches_itself(_, _)
  }
}
