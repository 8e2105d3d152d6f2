// Sheets that are printed with --pounds.
import server/scenarios
import ../audit
import ../trip { EmptyAircraft, Position, Stretch }
import ./files { Aircraft, Cargo, Flight, feeder, run_on }
import ./trainer { behind, trainer_sheet }

// The example feeder, with slightly higher limits.
const uprated = Aircraft {
  ..feeder,
  positions: [
    Position { name: "A", arm_mm: 7000, max_kg: 1300, sizes: ["AKE"] },
    Position { name: "B", arm_mm: 9500, max_kg: 1520, sizes: ["AKE"] },
    Position { name: "C", arm_mm: 12_000, max_kg: 1520, sizes: ["AKE"] },
    Position { name: "D", arm_mm: 14_500, max_kg: 1520, sizes: ["AKE"] },
    Position { name: "E", arm_mm: 17_000, max_kg: 1090, sizes: ["AKE"] },
    Position { name: "BC", arm_mm: 10_750, max_kg: 3030, sizes: ["PAG"], overlaps: ["B", "C"] },
    Position {
      name: "CD",
      arm_mm: 13_250,
      max_kg: 3030,
      sizes: ["PAG"],
      overlaps: ["C", "D", "BC"],
    },
  ],
  stretches: [
    Stretch { name: "Forward", from_mm: 5000, to_mm: 11_000, max_kg: 3680 },
    Stretch { name: "Aft", from_mm: 13_000, to_mm: 19_000, max_kg: 3500 },
  ],
}

test "the sheet is in pounds with --pounds, and in kilograms without" with scenarios {
  flight = Flight {
    name: "FX 301",
    containers: [
      Cargo { id: "PAG1", size: "PAG", weight_kg: 2585, position: "BC" },
      Cargo { id: "AKE1", size: "AKE", weight_kg: 790, position: "A" },
      Cargo { id: "AKE2", size: "AKE", weight_kg: 1260, position: "D" },
      Cargo { id: "AKE3", size: "AKE", weight_kg: 845, position: "E" },
    ],
  }

  run = run_on(uprated, flight, "a.json f.json --pounds")
  expect run.exit_code == 0 and run.stdout == """
    Load plan for FX 301 on Example feeder
    Loaded 4 of 4 containers, 12,081 lb. Nothing is left behind.

    Position  Container  Size  Instruction  Arm mm  Weight lb  Limit lb  Margin lb
    A         AKE1       AKE   fixed         7,000      1,742     2,866      1,124
    BC        PAG1       PAG   fixed        10,750      5,699     6,680        981
    D         AKE2       AKE   fixed        14,500      2,778     3,351        573
    E         AKE3       AKE   fixed        17,000      1,863     2,403        540

    Stretch  From mm   To mm  Cargo lb  Limit lb  Margin lb
    Forward    5,000  11,000     7,441     8,113        672
    Aft       13,000  19,000     4,641     7,716      3,075

    Balance  Fuel lb  Total lb   CG mm  Forward margin mm  Aft margin mm
    Takeoff    9,259    47,796  12,111                264            288
    Landing    1,764    40,301  12,117                405            282

    The center of gravity stays inside the envelope from takeoff to landing.
    The least forward margin is 264 mm, with about 9,259 lb of fuel aboard.
    The least aft margin is 206 mm, with about 4,758 lb of fuel aboard.
    At its center of gravity, takeoff is 2,910 lb under the envelope's limit.
    The aircraft stays inside the envelope down to 0 lb of fuel, where the fuel table ends.

    """

  plain = run_on(uprated, flight)
  expect plain.exit_code == 0 and plain.stdout == """
    Load plan for FX 301 on Example feeder
    Loaded 4 of 4 containers, 5,480 kg. Nothing is left behind.

    Position  Container  Size  Instruction  Arm mm  Weight kg  Limit kg  Margin kg
    A         AKE1       AKE   fixed         7,000        790     1,300        510
    BC        PAG1       PAG   fixed        10,750      2,585     3,030        445
    D         AKE2       AKE   fixed        14,500      1,260     1,520        260
    E         AKE3       AKE   fixed        17,000        845     1,090        245

    Stretch  From mm   To mm  Cargo kg  Limit kg  Margin kg
    Forward    5,000  11,000     3,375     3,680        305
    Aft       13,000  19,000     2,105     3,500      1,395

    Balance  Fuel kg  Total kg   CG mm  Forward margin mm  Aft margin mm
    Takeoff    4,200    21,680  12,111                264            288
    Landing      800    18,280  12,117                405            282

    The center of gravity stays inside the envelope from takeoff to landing.
    The least forward margin is 264 mm, with about 4,200 kg of fuel aboard.
    The least aft margin is 206 mm, with about 2,158 kg of fuel aboard.
    At its center of gravity, takeoff is 1,320 kg under the envelope's limit.
    The aircraft stays inside the envelope down to 0 kg of fuel, where the fuel table ends.

    """
}

test "--pounds takes no value, and may be given with --effort" with scenarios {
  flight = Flight {
    name: "FX 302",
    containers: [
      Cargo { id: "PAG1", size: "PAG", weight_kg: 2950 },
      Cargo { id: "AKE1", size: "AKE", weight_kg: 1445 },
      Cargo { id: "AKE2", size: "AKE", weight_kg: 1760 },
      Cargo { id: "PMC1", size: "PMC", weight_kg: 2100 },
    ],
  }

  expect run_on(uprated, flight, "--pounds=true a.json f.json").exit_code == 2
  run = run_on(uprated, flight, "--pounds --effort 2 a.json f.json")
  expect run.exit_code == 1 and run.stdout == """
    Load plan for FX 302 on Example feeder
    Loaded 2 of 4 containers, 9,689 lb. No safe plan carries more weight.

    Position  Container  Size  Arm mm  Weight lb  Limit lb  Margin lb
    BC        PAG1       PAG   10,750      6,504     6,680        176
    D         AKE1       AKE   14,500      3,186     3,351        165

    Left behind  Size  Weight lb  Why
    AKE2         AKE       3,880  positions for this size take at most 3,351 lb
    PMC1         PMC       4,630  no position accepts this size

    Stretch  From mm   To mm  Cargo lb  Limit lb  Margin lb
    Forward    5,000  11,000     6,504     8,113      1,609
    Aft       13,000  19,000     3,186     7,716      4,530

    Balance  Fuel lb  Total lb   CG mm  Forward margin mm  Aft margin mm
    Takeoff    9,259    45,404  12,104                300            295
    Landing    1,764    37,908  12,109                408            291

    The center of gravity stays inside the envelope from takeoff to landing.
    The least forward margin is 300 mm, with about 9,259 lb of fuel aboard.
    The least aft margin is 209 mm, with about 4,766 lb of fuel aboard.
    At its center of gravity, takeoff is 5,302 lb under the envelope's limit.
    The aircraft stays inside the envelope down to 0 lb of fuel, where the fuel table ends.

    """
}

test "in pounds, the warning is converted, and names that contain kg aren't" with scenarios {
  var aircraft = Aircraft { ..uprated, name: "Feeder 23,000 kg" }
  aircraft.stretches[1].name = "Aft pkg"
  flight = Flight {
    name: "FX 303",
    takeoff_fuel_kg: 3000,
    landing_fuel_kg: 985,
    containers: [
      Cargo { id: "AKE1", size: "AKE", weight_kg: 1030, position: "A" },
      Cargo { id: "AKE2", size: "AKE", weight_kg: 410, position: "B" },
    ],
  }

  run = run_on(aircraft, flight, "a.json f.json --pounds")
  expect run.exit_code == 0 and run.stdout == """
    Load plan for FX 303 on Feeder 23,000 kg
    Loaded 2 of 2 containers, 3,175 lb. Nothing is left behind.

    Position  Container  Size  Instruction  Arm mm  Weight lb  Limit lb  Margin lb
    A         AKE1       AKE   fixed         7,000      2,271     2,866        595
    B         AKE2       AKE   fixed         9,500        904     3,351      2,447

    Stretch  From mm   To mm  Cargo lb  Limit lb  Margin lb
    Forward    5,000  11,000     3,175     8,113      4,938
    Aft pkg   13,000  19,000         0     7,716      7,716

    Balance  Fuel lb  Total lb   CG mm  Forward margin mm  Aft margin mm
    Takeoff    6,614    36,244  11,836                135            564
    Landing    2,172    31,802  11,727                 27            672

    The center of gravity stays inside the envelope from takeoff to landing.
    The least forward margin is 27 mm, with about 2,172 lb of fuel aboard.
    The least aft margin is 559 mm, with about 5,666 lb of fuel aboard.
    At its center of gravity, takeoff is 10,908 lb under the envelope's limit.
    WARNING: the aircraft stays inside the envelope only down to 1,711 lb of fuel.

    """
}

test "the reason for leaving a container is in pounds" with scenarios {
  flight = Flight {
    name: "FX 305",
    containers: [
      Cargo { id: "AKE1", size: "AKE", weight_kg: 1275, position: "C" },
      Cargo { id: "AKE2", size: "AKE", weight_kg: 895 },
    ],
  }

  aircraft = Aircraft { ..uprated, empty: EmptyAircraft { weight_kg: 17_000, cg_mm: 12_100 } }
  run = run_on(aircraft, flight, "a.json f.json --pounds")
  expect run.exit_code == 1 and run.stdout == """
    Load plan for FX 305 on Example feeder
    Loaded 1 of 2 containers, 2,811 lb. No safe plan follows the instructions better.

    Position  Container  Size  Instruction  Arm mm  Weight lb  Limit lb  Margin lb
    C         AKE1       AKE   fixed        12,000      2,811     3,351        540

    Left behind  Size  Instruction  Weight lb  Why
    AKE2         AKE   priority 5       1,973  in A or 3 other free positions it would put takeoff 816 lb over the envelope's highest weight

    Stretch  From mm   To mm  Cargo lb  Limit lb  Margin lb
    Forward    5,000  11,000         0     8,113      8,113
    Aft       13,000  19,000         0     7,716      7,716

    Balance  Fuel lb  Total lb   CG mm  Forward margin mm  Aft margin mm
    Takeoff    9,259    49,549  12,121                242            278
    Landing    1,764    42,053  12,128                385            271

    The center of gravity stays inside the envelope from takeoff to landing.
    The least forward margin is 242 mm, with about 9,259 lb of fuel aboard.
    The least aft margin is 198 mm, with about 4,738 lb of fuel aboard.
    At its center of gravity, takeoff is 1,157 lb under the envelope's limit.
    The aircraft stays inside the envelope down to 0 lb of fuel, where the fuel table ends.

    """
}

test "the causes of having no plan are in pounds" with scenarios {
  flight = Flight {
    name: "FX 304",
    containers: [
      Cargo { id: "AKE1", size: "AKE", weight_kg: 1115, position: "E" },
      Cargo { id: "PAG1", size: "PAG", weight_kg: 2555, position: "CD" },
    ],
  }

  run = run_on(uprated, flight, "a.json f.json --pounds")
  expect run.exit_code == 3 and run.stdout == """
    NO SAFE PLAN for FX 304 on Example feeder
    AKE1 can't go in E, which takes at most 2,403 lb.
    The fixed containers overload stretch Aft by 375 lb.
    With only the fixed containers, the center of gravity is too far aft with about 3,307 lb of fuel aboard.
    No safe plan follows the instructions.

    Left behind  Size  Instruction  Weight lb  Why
    AKE1         AKE   fixed            2,458  there is no plan
    PAG1         PAG   fixed            5,633  there is no plan

    """
}

test "a mistake in a file is explained in kilograms, even with --pounds" with scenarios {
  flight = Flight {
    name: "FX 306",
    takeoff_fuel_kg: 5001,
    containers: [Cargo { id: "AKE1", size: "AKE", weight_kg: 980 }],
  }

  run = run_on(uprated, flight, "a.json f.json --pounds")
  expect run.exit_code == 2 and run.stdout == "" and run.stderr.contains("5000 kg")
  expect run == run_on(uprated, flight)
}

test "no margin in pounds is larger than it is, though the nearest pound would be" with scenarios {
  flight = Flight {
    containers: [
      Cargo { id: "X", size: "AKE", weight_kg: 1350, position: "D" },
      Cargo { id: "Y", size: "AKE", weight_kg: 1200, position: "A" },
    ],
  }

  // The margins are 150 kg or 330.69 lb at D, and 2,150 kg or 4,739.94 lb in the stretch.
  printed = run_on(feeder, flight, "a.json f.json --pounds").stdout
  expect audit.rows(printed, "Position")[1][5..] == ["2,976", "3,307", "330"]
  expect audit.rows(printed, "Stretch")[1][3..] == ["2,976", "7,716", "4,739"]

  // A weight that meets its limit doesn't look over it.
  expect audit.rows(printed, "Position")[0][5..] == ["2,646", "2,646", "0"]

  // Takeoff is 1,000 kg or 2,204.62 lb under the top.
  expect trainer_sheet(behind([(9000, 9700), (16_000, 9700)]), command: "a.json f.json --pounds")
    .contains("takeoff is 2,204 lb under the envelope's limit.")
}

test "the last line in pounds never names less fuel than is known to be safe" with scenarios {
  // The envelope ends at 101 kg or 222.67 lb of fuel, or at 105 kg or 231.49 lb. The fuel table
  // ends at 100 kg or 220.46 lb.
  (lowest_kg, reserve) = each(
    (12_101, "only down to 223 lb of fuel.\n"),
    (12_105, "only down to 232 lb of fuel.\n"),
    (9000, "down to 221 lb of fuel, where the fuel table ends.\n"),
  )

  outline = behind([(lowest_kg, 9700), (22_000, 9700)])
  fuel_table = [(100, 10_000), (5000, 10_000)]
  expect trainer_sheet(outline, fuel_table, command: "a.json f.json --pounds").ends_with(reserve)
}

test "how far an aircraft is under its lowest weight is in pounds" with scenarios {
  aircraft = Aircraft { ..feeder, empty: EmptyAircraft { weight_kg: 9500, cg_mm: 12_100 } }
  flight = Flight {
    name: "FX 505",
    containers: [Cargo { id: "AKE1", size: "AKE", weight_kg: 400 }],
  }

  run = run_on(aircraft, flight, "a.json f.json --pounds")
  expect run.exit_code == 3 and run.stdout == """
    NO SAFE PLAN for FX 505 on Example feeder
    With no cargo, landing is 1,543 lb under the envelope's lowest weight.
    No loading keeps the aircraft inside its envelope.

    Left behind  Size  Weight lb  Why
    AKE1         AKE         882  there is no plan

    """
}
