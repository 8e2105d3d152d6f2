// Sheets that have no plan, and the causes that they give.
import server/scenarios
import ../trip { EmptyAircraft, Stretch }
import ./files { Aircraft, Cargo, Flight, feeder, feeder_flight, run_on }

test "with no safe plan, every container is named" with scenarios {
  tail_heavy = Aircraft { ..feeder, empty: EmptyAircraft { weight_kg: 12_000, cg_mm: 19_000 } }
  run = run_on(tail_heavy, feeder_flight)
  expect run.exit_code == 3 and run.stdout.starts_with("NO SAFE PLAN for FX 101")
  for id in ["PAG1001", "AKE2001", "AKE2002", "AKE2003", "AKE2004", "PMC3001"] {
    expect run.stdout.contains("\n{id} ")
  }
}

test "with no plan, every cause is given in order" with scenarios {
  flight = Flight {
    name: "FX 205",
    closed_positions: ["A"],
    containers: [
      Cargo { id: "PAG1", size: "PAG", weight_kg: 2600, position: "CD" },
      Cargo { id: "AKE1", size: "AKE", weight_kg: 1020, position: "E" },
      Cargo { id: "AKE2", size: "AKE", weight_kg: 500, position: "C" },
      Cargo { id: "PAG2", size: "PAG", weight_kg: 900, position: "B" },
      Cargo { id: "AKE3", size: "AKE", weight_kg: 300, position: "A" },
      Cargo { id: "PMC1", size: "PMC", weight_kg: 2100, must_fly: true },
      Cargo { id: "AKE4", size: "AKE", weight_kg: 400 },
    ],
  }

  run = run_on(feeder, flight)
  expect run.exit_code == 3 and run.stdout == """
    NO SAFE PLAN for FX 205 on Example feeder
    AKE1 can't go in E, which takes at most 1,000 kg.
    AKE2 can't go in C, which is filled or overlapped by PAG1.
    PAG2 can't go in B, which doesn't accept its size.
    AKE3 can't go in A, which is closed.
    The fixed containers overload stretch Aft by 120 kg.
    No open position accepts PMC1, which must fly.
    With only the fixed containers, the center of gravity is too far aft with about 1,917 kg of fuel aboard.
    No safe plan follows the instructions.

    Left behind  Size  Instruction  Weight kg  Why
    PAG1         PAG   fixed            2,600  there is no plan
    AKE1         AKE   fixed            1,020  there is no plan
    AKE2         AKE   fixed              500  there is no plan
    PAG2         PAG   fixed              900  there is no plan
    AKE3         AKE   fixed              300  there is no plan
    PMC1         PMC   must fly         2,100  there is no plan
    AKE4         AKE   priority 5         400  there is no plan

    """
}

test "two pallets that must fly and can't both go have no plan" with scenarios {
  flight = Flight {
    name: "FX 206",
    containers: [
      Cargo { id: "PAG1", size: "PAG", weight_kg: 1500, must_fly: true },
      Cargo { id: "PAG2", size: "PAG", weight_kg: 1400, must_fly: true },
      Cargo { id: "AKE1", size: "AKE", weight_kg: 500, priority: 1 },
    ],
  }

  run = run_on(feeder, flight)
  expect run.exit_code == 3 and run.stdout == """
    NO SAFE PLAN for FX 206 on Example feeder
    There isn't room for all the containers that must fly.
    No safe plan follows the instructions.

    Left behind  Size  Instruction  Weight kg  Why
    PAG1         PAG   must fly         1,500  there is no plan
    PAG2         PAG   must fly         1,400  there is no plan
    AKE1         AKE   priority 1         500  there is no plan

    """
}

test "closings, weight limits and overlaps can together leave no room" with scenarios {
  flight = Flight {
    name: "FX 407",
    closed_positions: ["B", "D"],
    containers: [
      Cargo { id: "PAG1", size: "PAG", weight_kg: 2900, must_fly: true },
      Cargo { id: "AKE1", size: "AKE", weight_kg: 1100, must_fly: true },
      Cargo { id: "AKE2", size: "AKE", weight_kg: 1200, must_fly: true },
    ],
  }

  run = run_on(feeder, flight)
  expect run.exit_code == 3 and run.stdout == """
    NO SAFE PLAN for FX 407 on Example feeder
    There isn't room for all the containers that must fly.
    No safe plan follows the instructions.

    Left behind  Size  Instruction  Weight kg  Why
    PAG1         PAG   must fly         2,900  there is no plan
    AKE1         AKE   must fly         1,100  there is no plan
    AKE2         AKE   must fly         1,200  there is no plan

    """
}

test "a lack of room is the cause, and not the fixed container's balance" with scenarios {
  flight = Flight {
    name: "FX 405",
    containers: [
      Cargo { id: "AKE1", size: "AKE", weight_kg: 1000, position: "E" },
      Cargo { id: "PAG1", size: "PAG", weight_kg: 2000, must_fly: true },
      Cargo { id: "PAG2", size: "PAG", weight_kg: 2000, must_fly: true },
    ],
  }

  run = run_on(feeder, flight)
  expect run.exit_code == 3 and run.stdout == """
    NO SAFE PLAN for FX 405 on Example feeder
    There isn't room for all the containers that must fly.
    No safe plan follows the instructions.

    Left behind  Size  Instruction  Weight kg  Why
    AKE1         AKE   fixed            1,000  there is no plan
    PAG1         PAG   must fly         2,000  there is no plan
    PAG2         PAG   must fly         2,000  there is no plan

    """
}

test "where there's room, the fixed container's balance is still the cause" with scenarios {
  flight = Flight {
    name: "FX 406",
    containers: [
      Cargo { id: "AKE1", size: "AKE", weight_kg: 1000, position: "E" },
      Cargo { id: "AKE2", size: "AKE", weight_kg: 100, must_fly: true },
    ],
  }

  run = run_on(feeder, flight)
  expect run.exit_code == 3 and run.stdout == """
    NO SAFE PLAN for FX 406 on Example feeder
    With only the fixed containers, the center of gravity is too far aft with about 1,917 kg of fuel aboard.
    No safe plan follows the instructions.

    Left behind  Size  Instruction  Weight kg  Why
    AKE1         AKE   fixed            1,000  there is no plan
    AKE2         AKE   must fly           100  there is no plan

    """
}

test "a limit on the whole payload can leave no room" with scenarios {
  payload = Stretch { name: "Payload", from_mm: 0, to_mm: 20_000, max_kg: 1999 }
  aircraft = Aircraft { ..feeder, stretches: feeder.stretches + [payload] }
  flight = Flight {
    name: "FX 506",
    containers: [
      Cargo { id: "AKE1", size: "AKE", weight_kg: 1000, must_fly: true },
      Cargo { id: "AKE2", size: "AKE", weight_kg: 1000, must_fly: true },
    ],
  }

  run = run_on(aircraft, flight)
  expect run.exit_code == 3 and run.stdout == """
    NO SAFE PLAN for FX 506 on Example feeder
    There isn't room for all the containers that must fly.
    No safe plan follows the instructions.

    Left behind  Size  Instruction  Weight kg  Why
    AKE1         AKE   must fly         1,000  there is no plan
    AKE2         AKE   must fly         1,000  there is no plan

    """
}
