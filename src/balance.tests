import random
import ./full_size { Scale }
import ./geometry
import ./model
import ./samples { box, burn_of, chart, load_at, random_chart }

// Whether takeoff and landing are safe, and yet the burn between them isn't.
fn hides_unsafe_middle(burn: Burn, load: Load) -> Bool {
  Burn { ..burn, landing_kg: burn.takeoff_kg }.keeps(load)
    and Burn { ..burn, takeoff_kg: burn.landing_kg }.keeps(load)
    and not burn.keeps(load)
}

test "an unsafe middle is found at an entry of the table" {
  burn = burn_of(chart(box, [(0, 0), (50, 400), (100, 0)], 100, 0))
  expect hides_unsafe_middle(burn, load_at(100, 0))
}

test "an unsafe middle is found between the only two entries" {
  // With 50 kg of fuel at 400 mm, the center of gravity is at 133 mm.
  arm_mm = each(800, -800)
  burn = burn_of(chart(box, [(0, arm_mm), (100, 0)], 100, 0))
  expect hides_unsafe_middle(burn, load_at(100, 0))
}

test "an unsafe middle is found within one kilogram" {
  burn = burn_of(chart(box, [(0, 50_000), (1, 0)], 1, 0))
  expect hides_unsafe_middle(burn, load_at(100, 0))
}

test "an unsafe middle is found at a dent in the envelope" {
  dented = [(100, -100), (150, 10), (300, -100), (300, 100), (100, 100)]
  expect hides_unsafe_middle(burn_of(chart(dented, [(0, 0), (100, 0)], 100, 0)), load_at(100, 0))
}

test "the outline itself is allowed, and nothing past it" {
  burn = burn_of(chart(box, [(0, 100), (200, 100)], 200, 0))
  expect burn.keeps(load_at(100, 100))
  expect not burn.keeps(Load { kg: 100, moment: 10_001 })
  expect not burn.keeps(load_at(99, 0)) and not burn.keeps(load_at(101, 0))
}

test "the most extreme figures don't overflow" {
  (a, b, c) = (each(-200_000, 200_000), each(-200_000, 200_000), each(-200_000, 200_000))
  kg = each(1, 500_000, 999_999)
  wedge = [(1, a), (1_000_000, -a), (each(1, 1_000_000), 0)]
  extreme = chart(wedge, [(0, b), (1_000_000, -b)], 1_000_000 - kg, 0)
  for offset_mm in [0, 400_001] {
    expect not burn_of(extreme)
      .keeps(load_at(kg, c), Margins { forward_mm: offset_mm, aft_mm: 400_001 })
  }
}

test "the answer is the same as from sampling the burn finely" {
  var rng = random.new(1), safe = 0, hidden = 0
  for _ in 0..6000 {
    made = random_chart(edit rng) else continue
    burn = burn_of(made)
    for _ in 0..10 {
      load = load_at(2 + rng.below(14), rng.below(61) - 30)
      expect burn.keeps(load) == model.is_balanced(made, load.kg, load.moment, 128)
      expect burn.keeps(load) == geometry.stays_inside(made, load.kg, load.moment)
      if burn.keeps(load) { safe += 1 }
      if hides_unsafe_middle(burn, load) { hidden += 1 }
    }
  }

  expect safe > 1000 and hidden > 50
}

test "at full size, the check agrees with the outline right up to the last safe moment" {
  scale = each(Scale.all)
  var rng = random.new(8), safe = 0, hidden = 0
  for _ in 0..1500 {
    made = scale.chart(edit rng, rng.below(12))
    burn = burn_of(made)
    kg = rng.between(scale.low_kg, scale.high_kg - made.takeoff_kg)
    load = load_at(kg, rng.between(scale.forward_mm, scale.aft_mm))
    expect burn.keeps(load) == geometry.stays_inside(made, kg, load.moment)
    if not burn.keeps(load) { continue }
    safe += 1

    // This closes in on two moments that are 1 kg·mm apart, of which only one is kept.
    var kept = load.moment, refused = [-1, 1][rng.below(2)] * 500_000_000_000
    while (refused - kept).abs() > 1 {
      middle = (kept + refused) / 2
      if burn.keeps(Load { kg, moment: middle }) { kept = middle } else { refused = middle }
    }

    expect geometry.stays_inside(made, kg, kept) and not geometry.stays_inside(made, kg, refused)
    if hides_unsafe_middle(burn, Load { kg, moment: refused }) { hidden += 1 }
  }

  expect safe > 200 and hidden > 20
}
