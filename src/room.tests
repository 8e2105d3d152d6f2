import ./samples { box, burn_of, chart }
import ./trip { Container, EmptyAircraft, Position }

// Each container must fly and fits everywhere, so nothing cuts the search short.
fn alike(containers: Size, positions: Size) -> Trip {
  Trip {
    aircraft: "A",
    flight: "F",
    empty: EmptyAircraft { weight_kg: 150, cg_mm: 0 },
    positions: List.filled_by(positions, i => Position {
      name: "P{i}",
      arm_mm: i,
      max_kg: 50,
      sizes: ["S"],
    }),
    stretches: [],
    burn: burn_of(chart(box, [(0, 0), (10, 0)], 10, 0)),
    containers: List.filled_by(containers, i => Container {
      id: "C{i}",
      size: "S",
      weight_kg: 50,
      must_fly: true,
    }),
  }
}

test "the hardest small flight is settled, and weight over the envelope's isn't a lack of room" {
  expect is_lacking(alike(10, 7)) and not is_lacking(alike(7, 7))
}

test "a large flight with too many ways to try is given up on" {
  expect not is_lacking(alike(33, 32))
}
