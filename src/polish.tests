import random
import ./model
import ./samples { box, chart, open_trip, random_chart, random_trip }
import ./trip { EmptyAircraft }

test "of equally heavy loadings, the better balanced one is chosen" {
  trip = open_trip(
    chart(box, [(0, 0), (10, 0)], 10, 0),
    EmptyAircraft { weight_kg: 150, cg_mm: 0 },
    arms_mm: [-300, 200],
    weights_kg: [30, 20],
  )

  var draft = Draft.new(trip)
  score = draft.top_score
  var best: Proposal? = Proposal { score, slack: 15_000, places: [0, 1] }
  improve(edit draft, edit best)
  expect best == Proposal { score, slack: 20_000, places: [1, 0] }
}

test "the result is safe, and nothing that's left could simply be added" {
  var rng = random.new(5), left = 0
  for _ in 0..8000 {
    made = random_chart(edit rng) else continue
    trip = random_trip(edit rng, made)
    var draft = Draft.new(trip), best: Proposal? = none
    _ = draft.offer(edit best)
    improve(edit draft, edit best)

    places: List<Int?> = (best else continue).places.map(place => place.map(at => Int(at)))
    expect model.is_safe(made, trip, places)
    for container, place in places {
      if place is not none { continue }
      left += 1
      for position in 0..trip.positions.size {
        var fuller = copy places
        fuller[container] = position
        expect not model.is_safe(made, trip, fuller)
      }
    }
  }

  expect left > 100
}
