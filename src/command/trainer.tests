// An aircraft with one position, for tests that need the center of gravity at a known place.
import ../envelope { Corner }
import ../fuel { Entry }
import ../trip { EmptyAircraft, Position }
import ./files { Aircraft, Cargo, Flight, run_on }

// Plans one 2,000 kg pallet on a 10,000 kg aircraft, which burns from 3,000 kg of fuel to 1,000.
pub fn trainer_sheet(
  outline: [(Int, Int)],
  fuel_table: [(Int, Int)] = [(0, 10_000), (5000, 10_000)],
  pallet_mm: Int = 10_000,
  empty_mm: Int = 10_000,
  command: Str = "a.json f.json",
) -> Text {
  aircraft = Aircraft {
    name: "A",
    empty: EmptyAircraft { weight_kg: 10_000, cg_mm: empty_mm },
    positions: [Position { name: "A", arm_mm: pallet_mm, max_kg: 3000, sizes: ["PAG"] }],
    stretches: [],
    fuel_table: fuel_table.map(((fuel_kg, arm_mm)) => Entry { fuel_kg, arm_mm }),
    envelope: outline.map(((weight_kg, cg_mm)) => Corner { weight_kg, cg_mm }),
  }

  flight = Flight {
    takeoff_fuel_kg: 3000,
    landing_fuel_kg: 1000,
    containers: [Cargo { id: "PAG1", size: "PAG", weight_kg: 2000 }],
  }

  run = run_on(aircraft, flight, command)
  expect run.exit_code == 0 and run.stderr == ""
  run.stdout
}

// An outline with this forward side, and an aft side that's upright at 10,300 mm.
pub fn behind(forward: [(Int, Int)]) -> List<(Int, Int)> {
  forward + [(forward[forward.size - 1].0, 10_300), (forward[0].0, 10_300)]
}
