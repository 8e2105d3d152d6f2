import random
import ./envelope { Corner }
import ./model { Chart, Point }
import ./samples { box, burn_of, chart, load_at, random_chart }

test "a margin is measured where it's least, between the table's entries" {
  // The center of gravity is at 4q(100 - q) / (100 + q), which peaks at 68.6 mm when q is 41.4.
  burn = burn_of(chart(box, [(0, 400), (100, 0)], 100, 0))
  expect margin_mm(burn, load_at(100, 0), :aft) == 31
  expect margin_mm(burn, load_at(100, 0), :forward) == 100

  // The moment about 68 mm peaks when q is 41.5, and the margin there is also 31 mm.
  expect tightest_fuel_kg(burn, load_at(100, 0), :aft) == 42
}

test "a load on the edge has no margin there" {
  burn = burn_of(chart(box, [(0, 0), (100, 0)], 100, 0))
  expect margin_mm(burn, load_at(100, -100), :forward) == 0
  expect tightest_fuel_kg(burn, load_at(100, -100), :forward) == 0
  expect margin_mm(burn, load_at(100, -100), :aft) == 150
  expect tightest_fuel_kg(burn, load_at(100, -100), :aft) == 100
}

test "at exactly a step's weight, a margin is measured in the band above it or the one below" {
  stair = [
    (100, -100),
    (200, -100),
    (200, 0),
    (300, 0),
    (300, 150),
    (200, 150),
    (200, 50),
    (100, 50),
  ]
  burn = burn_of(chart(stair, [(0, 0), (100, 0)], 0, 0))
  expect margin_mm(burn, load_at(200, 50), :forward) == 150

  // The outline itself goes on for another 100 mm, along the step.
  expect margin_mm(burn, load_at(200, 51), :forward) == 51
}

test "each kind of breach is told apart" {
  burn = burn_of(chart(box, [(0, 0), (50, 400), (100, 0)], 100, 0))
  expect breach(burn, load_at(203, 0)) == :too_heavy(3)
  expect breach(burn, load_at(98, 0)) == :too_light(2)
  expect breach(burn, load_at(100, 0)) == :off_balance(:aft, 50)
  expect breach(burn, load_at(100, -101)) == :off_balance(:forward, 0)
  expect breach(burn, load_at(100, -90)) is none
}

test "a burn that crosses a notch is out of balance in the notch, and not beyond it" {
  // The center of gravity is at 0 mm with no fuel, 40 mm with 25 kg, 60 mm with 43 kg, and 100 mm
  // with 100 kg.
  fork = [(50, -10), (300, -10), (300, 40), (60, 40), (60, 60), (300, 60), (300, 110), (50, 110)]
  burn = burn_of(chart(fork, [(0, 200), (100, 200)], 100, 0))
  expect breach(burn, load_at(100, 0)) is some(:off_balance(_, fuel_kg)) and 25 < fuel_kg < 43
}

test "the drawn flight whose breach was first found to be named inside the envelope" {
  outline = [
    (999_000, -199_900),
    (1_000_000, -199_900),
    (1_000_000, -200_000),
    (999_923, -199_939),
    (999_573, -200_000),
    (999_743, -199_901),
    (999_585, -199_984),
  ]
  burn = burn_of(chart(outline, [(0, -64_125), (147, -185_371), (344, -130_285)], 344, 0))
  load = load_at(999_550, -199_955)
  expect breach(burn, load) is some(:off_balance(_, fuel_kg)) and not burn.at(fuel_kg).keeps(load)
}

// Moving the outline aft is the same as moving the center of gravity forward.
fn shifted(made: Chart, mm: Int) -> Chart {
  Chart {
    ..made,
    outline: made.outline.map(corner => Corner { ..corner, cg_mm: corner.cg_mm + mm }),
  }
}

test "the outline can be moved by a margin, and no further" {
  var rng = random.new(2), measured = 0
  for _ in 0..10_000 {
    made = random_chart(edit rng) else continue
    burn = burn_of(made)
    load = load_at(2 + rng.below(14), rng.below(61) - 30)
    expect (breach(burn, load) is none) == burn.keeps(load)
    if not burn.keeps(load) { continue }

    measured += 1
    for (direction, sign) in [(Direction.forward, 1), (Direction.aft, -1)] {
      margin = margin_mm(burn, load, direction)
      expect made.landing_kg <= tightest_fuel_kg(burn, load, direction) <= made.takeoff_kg
      for mm in 0..=margin {
        expect model.is_balanced(shifted(made, sign * mm), load.kg, load.moment, 16)
      }

      // One more millimeter could jump a narrow notch into the next band.
      if not has_notch(burn) {
        expect not model.is_balanced(shifted(made, sign * (margin + 1)), load.kg, load.moment, 128)
      }
    }
  }

  expect measured > 200
}

test "takeoff can be heavier by any part of the weight margin, and no more" {
  var rng = random.new(3), measured = 0, under_the_top = 0, at_the_limit = 0
  for _ in 0..40_000 {
    drawn = random_chart(edit rng) else continue

    // With no fuel, the center of gravity is often right on an upright side or under a corner.
    fuel_kg = if rng.chance(0.5) { 0 } else { drawn.takeoff_kg }
    made = Chart { ..drawn, takeoff_kg: fuel_kg, landing_kg: fuel_kg }
    (burn, load) = (burn_of(made), load_at(2 + rng.below(14), 5 * rng.below(13) - 30))
    if not burn.keeps(load) { continue }

    takeoff = model.point_at(made, load.kg, load.moment, fuel_kg, 1)
    var parts = 0
    while Point { ..takeoff, kg: takeoff.kg * 128 + parts + 1, kg_scale: 128 }.is_in(made.outline) {
      parts += 1
    }

    margin_kg = weight_margin_kg(burn, load)
    expect margin_kg == parts / 128
    measured += 1
    if margin_kg < burn.headroom_kg(load.kg) { under_the_top += 1 }
    if margin_kg == 0 { at_the_limit += 1 }
  }

  expect measured > 1000 and under_the_top > 500 and at_the_limit > 100
}

test "the least safe fuel is where a burn that goes on first leaves the outline" {
  var rng = random.new(4), to_the_end = 0, cut_short = 0, safe_again = 0
  for _ in 0..80_000 {
    made = random_chart(edit rng) else continue
    (burn, load) = (burn_of(made), load_at(2 + rng.below(14), rng.below(61) - 30))
    if not burn.keeps(load) { continue }

    var fuel_kg = made.landing_kg
    while fuel_kg > 0
        and model.is_balanced(
          Chart { ..made, landing_kg: fuel_kg - 1 },
          load.kg,
          load.moment,
          128,
        ) {
      fuel_kg -= 1
    }

    expect least_safe_fuel_kg(burn, load) == fuel_kg
    if fuel_kg == 0 { to_the_end += 1 } else { cut_short += 1 }
    if fuel_kg > 0 and burn.at(0).keeps(load) { safe_again += 1 }
  }

  expect to_the_end > 300 and cut_short > 300 and safe_again > 50
}

fn has_notch(burn: Burn) -> Bool {
  burn.envelope.bands.chunks_by(band => band.low_kg).any(level => level.size > 1)
}
