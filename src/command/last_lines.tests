// The last two lines of a plan's sheet: takeoff's weight margin, and the least fuel that's safe.
import server/scenarios
import ./trainer { behind, trainer_sheet }

const upright: List<(Int, Int)> = [(9000, 9700), (22_000, 9700)]

fn ending(margin_kg: Str, last_line: Str) -> Text {
  "\nAt its center of gravity, takeoff is {margin_kg} kg under the envelope's limit.\n{last_line}\n"
}

fn safe_down_to(fuel_kg: Str) -> Text {
  "The aircraft stays inside the envelope down to {fuel_kg} kg of fuel, where the fuel table ends."
}

fn warning(fuel_kg: Str) -> Text {
  "WARNING: the aircraft stays inside the envelope only down to {fuel_kg} kg of fuel."
}

test "the weight margin stops at a step in the envelope's top" with scenarios {
  stepped = behind([(9000, 9700), (15_011, 9700), (15_011, 10_100), (21_800, 10_100)])
  expect trainer_sheet(stepped).ends_with(ending("11", safe_down_to("0")))
}

test "the weight margin stops at a slope, by the exact center of gravity" with scenarios {
  // The center of gravity is at 9,867.07 mm. From 9,867 mm, the margin would be 2,340 kg.
  sloped = behind([(9000, 9700), (14_000, 9700), (22_000, 10_100)])
  expect trainer_sheet(sloped, pallet_mm: 9003).ends_with(ending("2,341", safe_down_to("0")))
}

test "the weight margin stops at a notch, though the outline goes on above" with scenarios {
  notch = [(16_000, 9700), (16_000, 10_100), (17_000, 10_100), (17_000, 9700)]
  notched = behind([(9000, 9700)] + notch + [(22_000, 9700)])
  expect trainer_sheet(notched).ends_with(ending("1,000", safe_down_to("0")))
}

test "the weight margin runs on along an upright side" with scenarios {
  stepped = behind([(9000, 9700), (16_000, 9700), (16_000, 10_000), (20_000, 10_000)])
  expect trainer_sheet(stepped).ends_with(ending("5,000", safe_down_to("0")))
}

test "a plan that's out of balance with dry tanks has a warning" with scenarios {
  printed = trainer_sheet(behind(upright), [(0, 11_000), (5000, 11_000)], pallet_mm: 7900)
  expect printed.contains("The least forward margin is 53 mm, with about 1,000 kg of fuel aboard.")
  expect printed.ends_with(ending("7,000", warning("462")))
}

test "the warning stops at an unsafe part of the reserve, though dry tanks are safe"
    with scenarios {
  fuel_table = [(0, 10_000), (500, 14_000), (1000, 10_000), (5000, 10_000)]
  printed = trainer_sheet(behind(upright), fuel_table, pallet_mm: 10_200, empty_mm: 10_200)
  expect printed.ends_with(ending("7,000", warning("767")))
}

test "falling under the envelope's lowest weight has a warning" with scenarios {
  (lowest_kg, reserve) = each(
    (13_000, warning("1,000")),
    (12_400, warning("400")),
    (12_101, warning("101")),
    (12_100, safe_down_to("100")),
    (9000, safe_down_to("100")),
  )

  outline = behind([(lowest_kg, 9700), (22_000, 9700)])
  expect trainer_sheet(outline, [(100, 10_000), (5000, 10_000)]).ends_with(ending("7,000", reserve))
}

test "a fuel table that ends at the landing fuel has no warning" with scenarios {
  expect trainer_sheet(behind(upright), [(1000, 10_000), (5000, 10_000)])
    .ends_with(ending("7,000", safe_down_to("1,000")))
}
