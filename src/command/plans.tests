// Which plan a flight gets, and the sheet that shows it.
import server/scenarios
import ../trip { Position, Stretch }
import ./files { Aircraft, Cargo, Flight, feeder, run_on }

test "a flight with everything loaded exits with 0" with scenarios {
  flight = Flight {
    takeoff_fuel_kg: 900,
    landing_fuel_kg: 0,
    containers: [Cargo { id: "X", size: "AKE", weight_kg: 1500 }],
  }

  run = run_on(feeder, flight)
  expect run.exit_code == 0 and not run.stdout.contains("Left behind")
  expect run.stdout.contains("Loaded 1 of 1 container, 1,500 kg. Nothing is left behind.")
}

test "a flight with no containers still has its balance checked" with scenarios {
  ferry = Flight { name: "Ferry", takeoff_fuel_kg: 5000, landing_fuel_kg: 0, containers: [] }

  // The aft margin falls to 144.7 mm between two entries of the fuel table, and is rounded down.
  run = run_on(feeder, ferry)
  expect run.exit_code == 0 and run.stdout.contains("The least aft margin is 144 mm")
}

test "a stretch may cover just one closed position, at its very end" with scenarios {
  tail = Stretch { name: "Tail", from_mm: 17_000, to_mm: 19_000, max_kg: 800 }
  aircraft = Aircraft { ..feeder, stretches: feeder.stretches + [tail] }
  flight = Flight {
    name: "FX 402",
    closed_positions: ["E"],
    containers: [Cargo { id: "AKE1", size: "AKE", weight_kg: 900 }],
  }

  run = run_on(aircraft, flight)
  expect run.exit_code == 0 and run.stdout == """
    Load plan for FX 402 on Example feeder
    Loaded 1 of 1 container, 900 kg. Nothing is left behind.
    Closed positions: E.

    Position  Container  Size  Instruction  Arm mm  Weight kg  Limit kg  Margin kg
    B         AKE1       AKE   priority 5    9,500        900     1,500        600

    Stretch  From mm   To mm  Cargo kg  Limit kg  Margin kg
    Forward    5,000  11,000       900     3,600      2,700
    Aft       13,000  19,000         0     3,500      3,500
    Tail      17,000  19,000         0       800        800

    Balance  Fuel kg  Total kg   CG mm  Forward margin mm  Aft margin mm
    Takeoff    4,200    17,100  11,998                298            401
    Landing      800    13,700  11,978                277            422

    The center of gravity stays inside the envelope from takeoff to landing.
    The least forward margin is 277 mm, with about 800 kg of fuel aboard.
    The least aft margin is 309 mm, with about 2,278 kg of fuel aboard.
    At its center of gravity, takeoff is 5,900 kg under the envelope's limit.
    The aircraft stays inside the envelope down to 0 kg of fuel, where the fuel table ends.

    """
}

test "a small flight gets its best balanced arrangement, at any effort" with scenarios {
  flight = Flight {
    name: "FX 403",
    containers: [
      Cargo { id: "PAG1", size: "PAG", weight_kg: 1000 },
      Cargo { id: "AKE1", size: "AKE", weight_kg: 300 },
      Cargo { id: "AKE2", size: "AKE", weight_kg: 1150 },
      Cargo { id: "AKE3", size: "AKE", weight_kg: 1400 },
    ],
  }

  run = run_on(feeder, flight, each("a.json f.json", "a.json f.json --effort 1000"))
  expect run.exit_code == 0 and run.stdout == """
    Load plan for FX 403 on Example feeder
    Loaded 4 of 4 containers, 3,850 kg. Nothing is left behind.

    Position  Container  Size  Arm mm  Weight kg  Limit kg  Margin kg
    A         AKE2       AKE    7,000      1,150     1,200         50
    BC        PAG1       PAG   10,750      1,000     3,000      2,000
    D         AKE3       AKE   14,500      1,400     1,500        100
    E         AKE1       AKE   17,000        300     1,000        700

    Stretch  From mm   To mm  Cargo kg  Limit kg  Margin kg
    Forward    5,000  11,000     2,150     3,600      1,450
    Aft       13,000  19,000     1,700     3,500      1,800

    Balance  Fuel kg  Total kg   CG mm  Forward margin mm  Aft margin mm
    Takeoff    4,200    20,050  12,011                228            389
    Landing      800    16,650  11,997                296            403

    The center of gravity stays inside the envelope from takeoff to landing.
    The least forward margin is 228 mm, with about 4,200 kg of fuel aboard.
    The least aft margin is 310 mm, with about 2,280 kg of fuel aboard.
    At its center of gravity, takeoff is 2,950 kg under the envelope's limit.
    The aircraft stays inside the envelope down to 0 kg of fuel, where the fuel table ends.

    """
}

test "a small flight with instructions gets the best balanced of its best plans" with scenarios {
  flight = Flight {
    name: "FX 404",
    containers: [
      Cargo { id: "PAG1", size: "PAG", weight_kg: 1400, must_fly: true },
      Cargo { id: "PAG2", size: "PAG", weight_kg: 550, priority: 1 },
      Cargo { id: "AKE1", size: "AKE", weight_kg: 450 },
      Cargo { id: "AKE2", size: "AKE", weight_kg: 500 },
      Cargo { id: "AKE3", size: "AKE", weight_kg: 1340 },
    ],
  }

  run = run_on(feeder, flight)
  expect run.exit_code == 1 and run.stdout == """
    Load plan for FX 404 on Example feeder
    Loaded 4 of 5 containers, 3,690 kg. No safe plan follows the instructions better.

    Position  Container  Size  Instruction  Arm mm  Weight kg  Limit kg  Margin kg
    A         AKE1       AKE   priority 5    7,000        450     1,200        750
    B         AKE3       AKE   priority 5    9,500      1,340     1,500        160
    CD        PAG1       PAG   must fly     13,250      1,400     3,000      1,600
    E         AKE2       AKE   priority 5   17,000        500     1,000        500

    Left behind  Size  Instruction  Weight kg  Why
    PAG2         PAG   priority 1         550  every position that could take it is filled or overlapped

    Stretch  From mm   To mm  Cargo kg  Limit kg  Margin kg
    Forward    5,000  11,000     1,790     3,600      1,810
    Aft       13,000  19,000     1,900     3,500      1,600

    Balance  Fuel kg  Total kg   CG mm  Forward margin mm  Aft margin mm
    Takeoff    4,200    19,890  12,044                268            356
    Landing      800    16,490  12,036                336            363

    The center of gravity stays inside the envelope from takeoff to landing.
    The least forward margin is 268 mm, with about 4,200 kg of fuel aboard.
    The least aft margin is 273 mm, with about 2,236 kg of fuel aboard.
    At its center of gravity, takeoff is 3,110 kg under the envelope's limit.
    The aircraft stays inside the envelope down to 0 kg of fuel, where the fuel table ends.

    """
}

test "a table with no rows is left out" with scenarios {
  aircraft = Aircraft { ..feeder, stretches: [] }
  flight = Flight { name: "Ferry 503", takeoff_fuel_kg: 5000, landing_fuel_kg: 0, containers: [] }
  run = run_on(aircraft, flight)
  expect run.exit_code == 0 and run.stdout == """
    Load plan for Ferry 503 on Example feeder
    Loaded 0 of 0 containers, 0 kg. Nothing is left behind.

    Balance  Fuel kg  Total kg   CG mm  Forward margin mm  Aft margin mm
    Takeoff    5,000    17,000  12,041                341            358
    Landing        0    12,000  12,100                400            300

    The center of gravity stays inside the envelope from takeoff to landing.
    The least forward margin is 341 mm, with about 5,000 kg of fuel aboard.
    The least aft margin is 144 mm, with about 2,086 kg of fuel aboard.
    At its center of gravity, takeoff is 6,000 kg under the envelope's limit.
    The aircraft stays inside the envelope down to 0 kg of fuel, where the fuel table ends.

    """
}

test "two positions that overlap the same third one may both be filled" with scenarios {
  aircraft = Aircraft {
    ..feeder,
    positions: [
      Position { name: "A", arm_mm: 7000, max_kg: 1200, sizes: ["AKE"] },
      Position { name: "B", arm_mm: 9500, max_kg: 1500, sizes: ["AKE"], overlaps: ["A", "C"] },
      Position { name: "C", arm_mm: 12_000, max_kg: 1500, sizes: ["AKE"] },
    ],
    stretches: [Stretch { name: "Forward", from_mm: 5000, to_mm: 11_000, max_kg: 800 }],
  }

  flight = Flight {
    name: "FX 504",
    containers: [
      Cargo { id: "AKE1", size: "AKE", weight_kg: 800 },
      Cargo { id: "AKE2", size: "AKE", weight_kg: 1500 },
      Cargo { id: "AKE3", size: "AKE", weight_kg: 400 },
    ],
  }

  run = run_on(aircraft, flight)
  expect run.exit_code == 1 and run.stdout == """
    Load plan for FX 504 on Example feeder
    Loaded 2 of 3 containers, 2,300 kg. No safe plan carries more weight.

    Position  Container  Size  Arm mm  Weight kg  Limit kg  Margin kg
    A         AKE1       AKE    7,000        800     1,200        400
    C         AKE2       AKE   12,000      1,500     1,500          0

    Left behind  Size  Weight kg  Why
    AKE3         AKE         400  every position that could take it is filled or overlapped

    Stretch  From mm   To mm  Cargo kg  Limit kg  Margin kg
    Forward    5,000  11,000       800       800          0

    Balance  Fuel kg  Total kg   CG mm  Forward margin mm  Aft margin mm
    Takeoff    4,200    18,500  11,904                183            496
    Landing      800    15,100  11,864                164            535

    The center of gravity stays inside the envelope from takeoff to landing.
    The least forward margin is 164 mm, with about 800 kg of fuel aboard.
    The least aft margin is 421 mm, with about 2,409 kg of fuel aboard.
    At its center of gravity, takeoff is 4,500 kg under the envelope's limit.
    The aircraft stays inside the envelope down to 0 kg of fuel, where the fuel table ends.

    """
}

test "a reason gives each free position's own obstacle" with scenarios {
  var aircraft = feeder
  aircraft.stretches[0] = Stretch { name: "Forward", from_mm: 5000, to_mm: 11_000, max_kg: 3000 }
  flight = Flight {
    name: "FX 501",
    containers: [
      Cargo { id: "PAG1", size: "PAG", weight_kg: 2600, position: "BC" },
      Cargo { id: "AKE1", size: "AKE", weight_kg: 1500, position: "D" },
      Cargo { id: "AKE2", size: "AKE", weight_kg: 980 },
    ],
  }

  run = run_on(aircraft, flight)
  expect run.exit_code == 1 and run.stdout == """
    Load plan for FX 501 on Example feeder
    Loaded 2 of 3 containers, 4,100 kg. No safe plan follows the instructions better.

    Position  Container  Size  Instruction  Arm mm  Weight kg  Limit kg  Margin kg
    BC        PAG1       PAG   fixed        10,750      2,600     3,000        400
    D         AKE1       AKE   fixed        14,500      1,500     1,500          0

    Left behind  Size  Instruction  Weight kg  Why
    AKE2         AKE   priority 5         980  in A it would overload stretch Forward; in E it would take the center of gravity too far aft

    Stretch  From mm   To mm  Cargo kg  Limit kg  Margin kg
    Forward    5,000  11,000     2,600     3,000        400
    Aft       13,000  19,000     1,500     3,500      2,000

    Balance  Fuel kg  Total kg   CG mm  Forward margin mm  Aft margin mm
    Takeoff    4,200    20,300  12,134                341            266
    Landing      800    16,900  12,145                444            255

    The center of gravity stays inside the envelope from takeoff to landing.
    The least forward margin is 341 mm, with about 4,200 kg of fuel aboard.
    The least aft margin is 174 mm, with about 2,121 kg of fuel aboard.
    At its center of gravity, takeoff is 2,700 kg under the envelope's limit.
    The aircraft stays inside the envelope down to 0 kg of fuel, where the fuel table ends.

    """
}
