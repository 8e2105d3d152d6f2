import random
import ./samples { box, burn_of, chart, random_chart }

test "the slack is the distance to the nearer end of the window" {
  var windows = Windows.new(burn_of(chart(box, [(0, 0), (100, 0)], 100, 0)))
  expect windows.slack(Load { kg: 100, moment: 9000 }) == 1000
  expect windows.slack(Load { kg: 100, moment: -10_001 }) == -1
  expect windows.slack(Load { kg: 201, moment: 0 }) is none
}

test "the windows hold exactly the moments that the check accepts" (seed: u32) {
  var rng = random.new(seed)
  burn = burn_of(random_chart(edit rng) else return)
  var windows = Windows.new(burn)
  for kg in 1..20 {
    for moment in -40 * kg..40 * kg {
      load = Load { kg, moment }
      expect (windows.slack(load) is some(slack) and slack >= 0) == burn.keeps(load)
    }
  }
}

test "with a margin, the windows hold exactly the moments that keep it" (seed: u32) {
  var rng = random.new(seed)
  burn = burn_of(random_chart(edit rng) else return)
  margins = each(Margins { forward_mm: 1 + rng.below(20) }, Margins { aft_mm: 1 + rng.below(20) })
  for kg in 1..20 {
    if not burn.allows_weight(kg) { continue }
    windows = windows_at(burn, kg, margins)
    for moment in -40 * kg..40 * kg {
      expect windows.any(window => window.low <= moment <= window.high)
        == burn.keeps(Load { kg, moment }, margins)
    }
  }
}
