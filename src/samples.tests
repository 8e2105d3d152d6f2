// Inputs that several modules' tests share.
import random
import ./balance { Burn, Load }
import ./envelope { Corner, Envelope }
import ./fuel
import ./model { Chart }

pub const box: List<(Int, Int)> = [(100, -100), (300, -100), (300, 100), (100, 100)]

pub fn chart(
  outline: [(Int, Int)],
  entries: [(Int, Int)],
  takeoff_kg: Int,
  landing_kg: Int,
) -> Chart {
  Chart {
    outline: outline.map(((weight_kg, cg_mm)) => Corner { weight_kg, cg_mm }),
    table: entries.map(((fuel_kg, arm_mm)) => fuel.Entry { fuel_kg, arm_mm }),
    takeoff_kg,
    landing_kg,
  }
}

pub fn burn_of(chart: Chart) -> Burn {
  Burn {
    envelope: Envelope.new(chart.outline),
    fuel: fuel.Table.new(chart.table),
    takeoff_kg: chart.takeoff_kg,
    landing_kg: chart.landing_kg,
  }
}

pub fn load_at(kg: Int, cg_mm: Int) -> Load { Load { kg, moment: kg * cg_mm } }

// A small chart whose outline has any shape, or none if the outline crosses itself.
pub fn random_chart(edit rng: random.Rng) -> Chart? {
  outline = List.filled_by(3 + rng.below(5), _ => (4 + 4 * rng.below(5), 10 * rng.below(7) - 30))
  entries = [0, 1 + rng.below(7), 8].map(fuel_kg => (fuel_kg, rng.below(161) - 80))
  (a, b) = (rng.below(9), rng.below(9))
  made = chart(outline, entries, max(a, b), min(a, b))
  _ = burn_of(made) catch _ { return none }
  made
}

pub const feeder: Str = embed "../examples/feeder.json"
pub const feeder_flight: Str = embed "../examples/feeder-flight.json"
