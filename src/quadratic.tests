type Small = Int where -12 <= it <= 12

test "a dip between two whole numbers is found" {
  // (4x - 1)(4x - 3) is 3 at both ends, and -1 halfway.
  expect Quadratic { a: 16, b: -16, c: 3 }.lowest(0, 1) == -1
}

test "a dip outside the interval is ignored" {
  expect Quadratic { a: 16, b: -16, c: 3 }.lowest(1, 5) == 3
}

test "the lowest value is the least of a fine sample" (
  a: Small,
  b: Small,
  c: Small,
  x: Small,
  y: Small,
) {
  from = min(x, y)
  to = max(x, y)

  // The turning point is a multiple of 1/(2a), so the sample includes it.
  steps = max(2 * a.abs(), 1)
  var least = Int.max_value()
  for n in from * steps..=to * steps {
    least = min(least, (a * n * n + b * n * steps + c * steps * steps).floor_div(steps * steps))
  }

  expect Quadratic { a, b, c }.lowest(from, to) == least
}
