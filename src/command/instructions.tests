// Sheets for flights with priorities, fixed or must-fly containers, and closed positions.
import server/scenarios
import ./files { Cargo, Flight, feeder, run_on }

test "a light urgent pallet flies in place of a heavy one" with scenarios {
  flight = Flight {
    name: "FX 201",
    containers: [
      Cargo { id: "PAG1", size: "PAG", weight_kg: 2900, priority: 2 },
      Cargo { id: "PAG2", size: "PAG", weight_kg: 600, priority: 1 },
      Cargo { id: "AKE1", size: "AKE", weight_kg: 1350 },
      Cargo { id: "AKE2", size: "AKE", weight_kg: 1100 },
      Cargo { id: "AKE3", size: "AKE", weight_kg: 200 },
      Cargo { id: "AKE4", size: "AKE", weight_kg: 1450, priority: 9 },
    ],
  }

  run = run_on(feeder, flight)
  expect run.exit_code == 1 and run.stdout == """
    Load plan for FX 201 on Example feeder
    Loaded 4 of 6 containers, 3,250 kg. No safe plan follows the instructions better.

    Position  Container  Size  Instruction  Arm mm  Weight kg  Limit kg  Margin kg
    A         AKE2       AKE   priority 5    7,000      1,100     1,200        100
    BC        PAG2       PAG   priority 1   10,750        600     3,000      2,400
    D         AKE1       AKE   priority 5   14,500      1,350     1,500        150
    E         AKE3       AKE   priority 5   17,000        200     1,000        800

    Left behind  Size  Instruction  Weight kg  Why
    PAG1         PAG   priority 2       2,900  every position that could take it is filled or overlapped
    AKE4         AKE   priority 9       1,450  every position that could take it is filled or overlapped

    Stretch  From mm   To mm  Cargo kg  Limit kg  Margin kg
    Forward    5,000  11,000     1,700     3,600      1,900
    Aft       13,000  19,000     1,550     3,500      1,950

    Balance  Fuel kg  Total kg   CG mm  Forward margin mm  Aft margin mm
    Takeoff    4,200    19,450  12,018                259            382
    Landing      800    16,050  12,004                304            395

    The center of gravity stays inside the envelope from takeoff to landing.
    The least forward margin is 259 mm, with about 4,200 kg of fuel aboard.
    The least aft margin is 299 mm, with about 2,267 kg of fuel aboard.
    At its center of gravity, takeoff is 3,550 kg under the envelope's limit.
    The aircraft stays inside the envelope down to 0 kg of fuel, where the fuel table ends.

    """
}

test "fixed and must-fly containers come before any priority" with scenarios {
  flight = Flight {
    name: "FX 203",
    closed_positions: ["E", "C"],
    containers: [
      Cargo { id: "AKE1", size: "AKE", weight_kg: 700, position: "A", priority: 9 },
      Cargo { id: "PAG1", size: "PAG", weight_kg: 2950, must_fly: true, priority: 9 },
      Cargo { id: "PAG2", size: "PAG", weight_kg: 2500, priority: 1 },
      Cargo { id: "AKE2", size: "AKE", weight_kg: 1400 },
      Cargo { id: "AKE3", size: "AKE", weight_kg: 1300, priority: 2 },
      Cargo { id: "AKE4", size: "AKE", weight_kg: 400, priority: 3 },
    ],
  }

  run = run_on(feeder, flight)
  expect run.exit_code == 1 and run.stdout == """
    Load plan for FX 203 on Example feeder
    Loaded 3 of 6 containers, 4,950 kg. No safe plan follows the instructions better.
    Closed positions: E, C.
    WARNING: PAG1 is in CD, which overlaps closed position C.

    Position  Container  Size  Instruction  Arm mm  Weight kg  Limit kg  Margin kg
    A         AKE1       AKE   fixed         7,000        700     1,200        500
    B         AKE3       AKE   priority 2    9,500      1,300     1,500        200
    CD        PAG1       PAG   must fly     13,250      2,950     3,000         50

    Left behind  Size  Instruction  Weight kg  Why
    PAG2         PAG   priority 1       2,500  every position that could take it is filled or overlapped
    AKE2         AKE   priority 5       1,400  every position that could take it is closed, filled or overlapped
    AKE4         AKE   priority 3         400  every position that could take it is closed, filled or overlapped

    Stretch  From mm   To mm  Cargo kg  Limit kg  Margin kg
    Forward    5,000  11,000     2,000     3,600      1,600
    Aft       13,000  19,000     2,950     3,500        550

    Balance  Fuel kg  Total kg   CG mm  Forward margin mm  Aft margin mm
    Takeoff    4,200    21,150  11,960                134            439
    Landing      800    17,750  11,937                237            462

    The center of gravity stays inside the envelope from takeoff to landing.
    The least forward margin is 134 mm, with about 4,200 kg of fuel aboard.
    The least aft margin is 370 mm, with about 2,350 kg of fuel aboard.
    At its center of gravity, takeoff is 1,850 kg under the envelope's limit.
    The aircraft stays inside the envelope down to 0 kg of fuel, where the fuel table ends.

    """
}

test "fixing every container checks a hand-made plan" with scenarios {
  flight = Flight {
    name: "FX 204",
    containers: [
      Cargo { id: "AKE1", size: "AKE", weight_kg: 600, position: "A" },
      Cargo { id: "AKE2", size: "AKE", weight_kg: 900, position: "B" },
      Cargo { id: "PAG1", size: "PAG", weight_kg: 2000, position: "CD" },
      Cargo { id: "AKE3", size: "AKE", weight_kg: 400, position: "E", must_fly: false },
    ],
  }

  run = run_on(feeder, flight)
  expect run.exit_code == 0 and run.stdout == """
    Load plan for FX 204 on Example feeder
    Loaded 4 of 4 containers, 3,900 kg. Nothing is left behind.

    Position  Container  Size  Instruction  Arm mm  Weight kg  Limit kg  Margin kg
    A         AKE1       AKE   fixed         7,000        600     1,200        600
    B         AKE2       AKE   fixed         9,500        900     1,500        600
    CD        PAG1       PAG   fixed        13,250      2,000     3,000      1,000
    E         AKE3       AKE   fixed        17,000        400     1,000        600

    Stretch  From mm   To mm  Cargo kg  Limit kg  Margin kg
    Forward    5,000  11,000     1,500     3,600      2,100
    Aft       13,000  19,000     2,400     3,500      1,100

    Balance  Fuel kg  Total kg   CG mm  Forward margin mm  Aft margin mm
    Takeoff    4,200    20,100  12,073                289            326
    Landing      800    16,700  12,072                371            328

    The center of gravity stays inside the envelope from takeoff to landing.
    The least forward margin is 289 mm, with about 4,200 kg of fuel aboard.
    The least aft margin is 241 mm, with about 2,199 kg of fuel aboard.
    At its center of gravity, takeoff is 2,900 kg under the envelope's limit.
    The aircraft stays inside the envelope down to 0 kg of fuel, where the fuel table ends.

    """
}

test "fields that instruct nothing give the plain sheet" with scenarios {
  flight = Flight {
    name: "FX 207",
    closed_positions: [],
    containers: [
      Cargo { id: "PAG1", size: "PAG", weight_kg: 2600, priority: 5 },
      Cargo { id: "AKE1", size: "AKE", weight_kg: 1350, must_fly: false },
      Cargo { id: "AKE2", size: "AKE", weight_kg: 1100 },
      Cargo { id: "AKE3", size: "AKE", weight_kg: 760 },
      Cargo { id: "PMC1", size: "PMC", weight_kg: 2100 },
    ],
  }

  run = run_on(feeder, flight)
  expect run.exit_code == 1 and run.stdout == """
    Load plan for FX 207 on Example feeder
    Loaded 4 of 5 containers, 5,810 kg. No safe plan carries more weight.

    Position  Container  Size  Arm mm  Weight kg  Limit kg  Margin kg
    A         AKE2       AKE    7,000      1,100     1,200        100
    B         AKE1       AKE    9,500      1,350     1,500        150
    CD        PAG1       PAG   13,250      2,600     3,000        400
    E         AKE3       AKE   17,000        760     1,000        240

    Left behind  Size  Weight kg  Why
    PMC1         PMC       2,100  no position accepts this size

    Stretch  From mm   To mm  Cargo kg  Limit kg  Margin kg
    Forward    5,000  11,000     2,450     3,600      1,150
    Aft       13,000  19,000     3,360     3,500        140

    Balance  Fuel kg  Total kg   CG mm  Forward margin mm  Aft margin mm
    Takeoff    4,200    22,010  12,018                157            382
    Landing      800    18,610  12,007                282            393

    The center of gravity stays inside the envelope from takeoff to landing.
    The least forward margin is 157 mm, with about 4,200 kg of fuel aboard.
    The least aft margin is 310 mm, with about 2,280 kg of fuel aboard.
    At its center of gravity, takeoff is 990 kg under the envelope's limit.
    The aircraft stays inside the envelope down to 0 kg of fuel, where the fuel table ends.

    """
}

test "closed positions stay empty, and are listed in the flight's order" with scenarios {
  flight = Flight {
    name: "FX 202",
    closed_positions: ["D", "C", "CD"],
    containers: [
      Cargo { id: "AKE1", size: "AKE", weight_kg: 1200, priority: 1 },
      Cargo { id: "AKE2", size: "AKE", weight_kg: 1500, priority: 1 },
      Cargo { id: "PAG1", size: "PAG", weight_kg: 2000, priority: 3 },
      Cargo { id: "AKE3", size: "AKE", weight_kg: 1100, priority: 4 },
      Cargo { id: "AKE4", size: "AKE", weight_kg: 900, priority: 9 },
    ],
  }

  run = run_on(feeder, flight)
  expect run.exit_code == 1 and run.stdout == """
    Load plan for FX 202 on Example feeder
    Loaded 3 of 5 containers, 3,600 kg. No safe plan follows the instructions better.
    Closed positions: D, C, CD.

    Position  Container  Size  Instruction  Arm mm  Weight kg  Limit kg  Margin kg
    A         AKE1       AKE   priority 1    7,000      1,200     1,200          0
    B         AKE2       AKE   priority 1    9,500      1,500     1,500          0
    E         AKE4       AKE   priority 9   17,000        900     1,000        100

    Left behind  Size  Instruction  Weight kg  Why
    PAG1         PAG   priority 3       2,000  every position that could take it is closed, filled or overlapped
    AKE3         AKE   priority 4       1,100  every position that could take it is closed, filled or overlapped

    Stretch  From mm   To mm  Cargo kg  Limit kg  Margin kg
    Forward    5,000  11,000     2,700     3,600        900
    Aft       13,000  19,000       900     3,500      2,600

    Balance  Fuel kg  Total kg   CG mm  Forward margin mm  Aft margin mm
    Takeoff    4,200    19,800  11,847                 74            553
    Landing      800    16,400  11,799                 98            601

    The center of gravity stays inside the envelope from takeoff to landing.
    The least forward margin is 74 mm, with about 4,200 kg of fuel aboard.
    The least aft margin is 489 mm, with about 2,488 kg of fuel aboard.
    At its center of gravity, takeoff is 1,874 kg under the envelope's limit.
    The aircraft stays inside the envelope down to 0 kg of fuel, where the fuel table ends.

    """
}

test "a pallet on closed floor has a warning for each closed position under it" with scenarios {
  flight = Flight {
    name: "FX 408",
    closed_positions: ["D", "C", "B"],
    containers: [Cargo { id: "PAG1", size: "PAG", weight_kg: 2000 }],
  }

  run = run_on(feeder, flight)
  expect run.exit_code == 0 and run.stdout == """
    Load plan for FX 408 on Example feeder
    Loaded 1 of 1 container, 2,000 kg. Nothing is left behind.
    Closed positions: D, C, B.
    WARNING: PAG1 is in BC, which overlaps closed position C.
    WARNING: PAG1 is in BC, which overlaps closed position B.

    Position  Container  Size  Instruction  Arm mm  Weight kg  Limit kg  Margin kg
    BC        PAG1       PAG   priority 5   10,750      2,000     3,000      1,000

    Stretch  From mm   To mm  Cargo kg  Limit kg  Margin kg
    Forward    5,000  11,000     2,000     3,600      1,600
    Aft       13,000  19,000         0     3,500      3,500

    Balance  Fuel kg  Total kg   CG mm  Forward margin mm  Aft margin mm
    Takeoff    4,200    18,200  11,985                276            415
    Landing      800    14,800  11,963                262            437

    The center of gravity stays inside the envelope from takeoff to landing.
    The least forward margin is 262 mm, with about 800 kg of fuel aboard.
    The least aft margin is 330 mm, with about 2,303 kg of fuel aboard.
    At its center of gravity, takeoff is 4,800 kg under the envelope's limit.
    The aircraft stays inside the envelope down to 0 kg of fuel, where the fuel table ends.

    """
}

test "the least urgent cargo flies as ballast for a fixed container" with scenarios {
  flight = Flight {
    name: "FX 502",
    containers: [
      Cargo { id: "AKE1", size: "AKE", weight_kg: 1000, position: "E" },
      Cargo { id: "AKE2", size: "AKE", weight_kg: 1100, priority: 9 },
    ],
  }

  run = run_on(feeder, flight)
  expect run.exit_code == 0 and run.stdout == """
    Load plan for FX 502 on Example feeder
    Loaded 2 of 2 containers, 2,100 kg. Nothing is left behind.

    Position  Container  Size  Instruction  Arm mm  Weight kg  Limit kg  Margin kg
    A         AKE2       AKE   priority 9    7,000      1,100     1,200        100
    E         AKE1       AKE   fixed        17,000      1,000     1,000          0

    Stretch  From mm   To mm  Cargo kg  Limit kg  Margin kg
    Forward    5,000  11,000     1,100     3,600      2,500
    Aft       13,000  19,000     1,000     3,500      2,500

    Balance  Fuel kg  Total kg   CG mm  Forward margin mm  Aft margin mm
    Takeoff    4,200    18,300  12,094                381            306
    Landing      800    14,900  12,097                397            302

    The center of gravity stays inside the envelope from takeoff to landing.
    The least forward margin is 381 mm, with about 4,200 kg of fuel aboard.
    The least aft margin is 208 mm, with about 2,161 kg of fuel aboard.
    At its center of gravity, takeoff is 4,700 kg under the envelope's limit.
    The aircraft stays inside the envelope down to 0 kg of fuel, where the fuel table ends.

    """
}
