import ./samples { box, chart, open_trip }
import ./trip { EmptyAircraft }

// Each container must fly and fits everywhere, so nothing cuts the search short.
fn alike(containers: Size, positions: Size) -> Trip {
  var trip = open_trip(
    chart(box, [(0, 0), (10, 0)], 10, 0),
    EmptyAircraft { weight_kg: 150, cg_mm: 0 },
    arms_mm: List.filled_by(positions, i => i),
    weights_kg: List.filled(containers, 50),
  )

  for edit container in trip.containers { container.must_fly = true }
  trip
}

test "the hardest small flight is settled, and weight over the envelope's isn't a lack of room" {
  expect is_lacking(alike(10, 7)) and not is_lacking(alike(7, 7))
}

test "a large flight with too many ways to try is given up on" {
  expect not is_lacking(alike(33, 32))
}
