// Draws aircraft and flights with a real freighter's figures, or with figures out to the ends of
// the ranges that the files allow.
import random
import ./envelope { Corner }
import ./fuel
import ./geometry
import ./model { Chart }
import ./samples { burn_of, random_chart, random_trip }
import ./trip { Container, EmptyAircraft, Position, Stretch, Trip }

// The weights and distances that an outline is drawn in. The fuel can be further out, by
// `reach_mm`.
pub table Scale | low_kg: Int | high_kg: Int | forward_mm: Int | aft_mm: Int | reach_mm: Int {
  feeder        | 11_003      | 23_497       | 11_713          | 12_409      | 1500
  wide_body     | 150_011     | 397_001      | 33_007          | 34_711      | 3000
  utmost        | 1           | 1_000_000    | -200_000        | 200_000     | 0
  sliver        | 999_000     | 1_000_000    | -200_000        | -199_900    | 200_000
}

pub fn Scale.span_kg(self) -> Int { @high_kg - @low_kg }

// Any distance that fuel or cargo might be at.
pub fn Scale.arm_mm(self, edit rng: random.Rng) -> Int {
  rng.between(max(@forward_mm - @reach_mm, -200_000), min(@aft_mm + @reach_mm, 200_000))
}

// It's often level with one of these corners, or just misses that, to make steps and thin slivers.
pub fn Scale.corner(self, edit rng: random.Rng, others: [Corner]) -> Corner {
  var kg = rng.between(@low_kg, @high_kg), mm = rng.between(@forward_mm, @aft_mm)
  if rng.choice(others) is some(other) and rng.chance(0.5) {
    kg = other.weight_kg + [0, 0, 0, -1, 1][rng.below(5)]
  }

  if rng.choice(others) is some(other) and rng.chance(0.3) { mm = other.cg_mm + rng.between(-1, 1) }
  Corner { weight_kg: kg.clamp(@low_kg, @high_kg), cg_mm: mm.clamp(@forward_mm, @aft_mm) }
}

// Starts from the whole box, and adds or moves a corner wherever that leaves the outline simple.
pub fn Scale.outline(self, edit rng: random.Rng, changes: Int) -> List<Corner> {
  var corners: List<Corner> = [
    Corner { weight_kg: @low_kg, cg_mm: @forward_mm },
    Corner { weight_kg: @high_kg, cg_mm: @forward_mm },
    Corner { weight_kg: @high_kg, cg_mm: @aft_mm },
    Corner { weight_kg: @low_kg, cg_mm: @aft_mm },
  ]

  for _ in 0..changes {
    var changed = copy corners
    (at, corner) = (rng.below(corners.size), @corner(edit rng, corners))
    if rng.chance(0.25) { changed[at] = corner } else { changed.insert(at, corner) }
    if geometry.is_simple(changed) { corners = changed }
  }

  if rng.chance(0.5) { corners.reverse() }
  corners
}

pub fn Scale.chart(self, edit rng: random.Rng, changes: Int) -> Chart {
  tank_kg = rng.between(@span_kg() / 10, @span_kg() / 2)
  var quantities = [0, tank_kg] + List.filled_by(rng.below(4), _ => rng.below(tank_kg))
  quantities.sort()
  quantities.dedup()
  burn = List.filled_by(2, _ => if rng.chance(0.3) {
    quantities[rng.below(quantities.size)]
  } else {
    rng.below(tank_kg)
  })

  Chart {
    outline: @outline(edit rng, changes),
    table: quantities.map(fuel_kg => fuel.Entry { fuel_kg, arm_mm: @arm_mm(edit rng) }),
    takeoff_kg: max(burn[0], burn[1]),
    landing_kg: min(burn[0], burn[1]),
  }
}

// A trip in which each rule often matters. Its weights are few, so that limits are met exactly.
pub fn Scale.trip(
  self,
  edit rng: random.Rng,
  made: Chart,
  positions: Size,
  containers: Size,
) -> Trip {
  sizes = ["AKE", "AKE", "PMC"]
  weights = List.filled_by(5, _ => rng.between(1, @span_kg() / 8))
  arms = List.filled_by(positions + 1, _ => @arm_mm(edit rng))
  Trip {
    aircraft: "A",
    flight: "F",
    empty: EmptyAircraft {
      weight_kg: max(@low_kg + rng.between(-@span_kg() / 4, @span_kg() * 2 / 3), 1),
      cg_mm: rng.between(@forward_mm, @aft_mm),
    },
    positions: List.filled_by(positions, i => Position {
      name: "P{i}",
      arm_mm: arms[rng.below(arms.size)],
      max_kg: max(weights[rng.below(5)], weights[rng.below(5)]) - rng.below(2),
      sizes: List.filled_by(1 + rng.below(2), _ => sizes[rng.below(3)]),
      overlaps: if positions > 1 and rng.chance(0.3) {
        ["P{(i + 1 + rng.below(positions - 1)) % positions}"]
      } else {
        []
      },
    }),
    stretches: List.filled_by(rng.below(4), i => {
      (a, b) = (arms[rng.below(arms.size)], arms[rng.below(arms.size)])
      max_kg = weights[rng.below(5)] + weights[rng.below(5)] - rng.below(2)
      Stretch { name: "Z{i}", from_mm: min(a, b), to_mm: max(a, b), max_kg }
    }),
    burn: burn_of(made),
    containers: List.filled_by(containers, i => Container {
      id: "C{i}",
      size: sizes[rng.below(3)],
      weight_kg: weights[rng.below(5)],
    }),
  }
}

// A small flight, where ties are common, or a full-size one.
pub fn drawn_flight(edit rng: random.Rng) -> (Chart, Trip) {
  if rng.chance(0.5) and random_chart(edit rng) is some(made) {
    return (made, random_trip(edit rng, made))
  }

  scale = Scale.all[rng.below(Scale.all.size)]
  made = scale.chart(edit rng, rng.below(8))
  (made, scale.trip(edit rng, made, rng.below(8), rng.below(8)))
}
