// Finds a flight's best loading by trying them all, at any scale. The model gives the structural
// limits and the geometry the balance. Like them, it calls none of the program's code.
import ./geometry { stays_inside }
import ./model { Chart }
import ./trip { Trip }

// Tries every way to place the containers. Returns none if no way is safe.
pub fn most_cargo_kg(chart: Chart, trip: Trip) -> Int? {
  loads = model.every_load(trip).keys().sorted()
  heaviest = try loads.last_where(((kg, moment)) => stays_inside(chart, kg, moment))
  heaviest.0 - trip.empty.weight_kg
}

// Likewise, but returns the best loading's `model.merit`.
pub fn best_merit(chart: Chart, trip: Trip) -> List<Int>? {
  loadings = model.every_loading(trip).map(places => (model.merit(trip, places), places))
  best = try loadings
    .sorted_by(loading => loading.0[..])
    .last_where(((_, places)) => allows(chart, trip, places))
  best.0
}

// Whether this loading may fly.
pub fn allows(chart: Chart, trip: Trip, places: [Int?]) -> Bool {
  (kg, moment) = model.weigh(trip, places) else return false
  model.follows_instructions(trip, places) and stays_inside(chart, kg, moment)
}
