// Mistakes in the command line or a file, which are refused with no sheet.
import server/scenarios { CommandResult }
import ../trip { Stretch }
import ./files { Cargo, Flight, feeder, feeder_flight, run_on }

test "bad input names its file, and prints no sheet" with scenarios {
  flight = Flight {
    containers: [
      Cargo { id: "AKE2001", size: "AKE", weight_kg: 1350 },
      Cargo { id: "AKE2001", size: "AKE", weight_kg: 980 },
    ],
  }

  expect run_on(feeder, flight) == CommandResult {
    exit_code: 2,
    stderr: "loadplan: f.json: container AKE2001 is listed twice\n",
  }

  expect run_on(feeder, flight, "f.json a.json").stderr.starts_with("loadplan: f.json: ")
  expect run_on(feeder, flight, "a.json x")
    == CommandResult { exit_code: 2, stderr: "loadplan: x: no such file or folder\n" }
  expect run_on(feeder, feeder_flight, each("a.json", "a.json f.json --effort 0")).exit_code == 2
}

test "a stretch whose ends are typed in centimeters is refused" with scenarios {
  var aircraft = feeder
  aircraft.stretches[0] = Stretch { name: "Forward", from_mm: 500, to_mm: 1100, max_kg: 3600 }
  flight = Flight {
    name: "FX 401",
    containers: [
      Cargo { id: "PAG1", size: "PAG", weight_kg: 3000 },
      Cargo { id: "AKE1", size: "AKE", weight_kg: 1200 },
      Cargo { id: "AKE2", size: "AKE", weight_kg: 1500 },
      Cargo { id: "AKE3", size: "AKE", weight_kg: 1000 },
    ],
  }

  expect run_on(aircraft, flight) == CommandResult {
    exit_code: 2,
    stderr: "loadplan: a.json: stretch Forward covers no position\n",
  }
}

test "a container that's fixed in an unknown position is refused" with scenarios {
  flight = Flight {
    name: "FX 208",
    containers: [Cargo { id: "AKE1", size: "AKE", weight_kg: 600, position: "Z9" }],
  }

  expect run_on(feeder, flight) == CommandResult {
    exit_code: 2,
    stderr: "loadplan: f.json: container AKE1 is fixed in Z9, but the aircraft has no such position\n",
  }
}

test "a position that's closed twice is refused" with scenarios {
  flight = Flight {
    name: "FX 507",
    closed_positions: ["E", "C", "E"],
    containers: [Cargo { id: "AKE1", size: "AKE", weight_kg: 900 }],
  }

  expect run_on(feeder, flight) == CommandResult {
    exit_code: 2,
    stderr: "loadplan: f.json: closed position E is listed twice\n",
  }
}
