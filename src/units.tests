test "a weight goes to the nearest pound" {
  expect Unit.pounds.weight_text(980) == "2,161 lb"
  expect Unit.pounds.weight_text(1350) == "2,976 lb"
  expect Unit.kilograms.weight_text(1350) == "1,350 kg"
}

test "pounds are rounded each way, and an exact number of them is left alone" {
  (kg, down, nearest, up) = each(
    (0, 0, 0, 0),
    (1, 2, 2, 3),
    (980, 2160, 2161, 2161),
    (45_359_237, 100_000_000, 100_000_000, 100_000_000),
    (100_000 * max_kg, 220_462_262_184, 220_462_262_185, 220_462_262_185),
  )

  expect Unit.pounds.rounded_down(kg) == down
  expect Unit.pounds.nearest(kg) == nearest
  expect Unit.pounds.rounded_up(kg) == up
}
