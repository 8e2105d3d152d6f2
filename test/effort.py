#!/usr/bin/env python3
"""Runs the built program, $PROGRAM, on flights that are just too large for the default effort to
settle. The sheet mustn't rule out a plan, or a better one, until a greater --effort has."""
import json
import os
import subprocess


def plan(containers, positions, empty_cg_mm, *options, **instruction):
    """Every container fits everywhere, but only seven can go, so there are many equal loadings."""
    corners = [(9000, 4000), (20_000, 4000), (20_000, 6000), (9000, 6000)]
    aircraft = {
        "name": "A",
        "empty": {"weight_kg": 10_000, "cg_mm": empty_cg_mm},
        "positions": [{"name": f"P{i}", "arm_mm": 1000 * i, "max_kg": 100, "sizes": ["S"]} for i in range(positions)],
        "stretches": [{"name": "All", "from_mm": 0, "to_mm": 20_000, "max_kg": 750}],
        "fuel_table": [{"fuel_kg": kg, "arm_mm": 5000} for kg in (0, 1000)],
        "envelope": [{"weight_kg": kg, "cg_mm": mm} for kg, mm in corners],
    }
    flight = {
        "name": "F",
        "takeoff_fuel_kg": 1000,
        "landing_fuel_kg": 0,
        "containers": [{"id": f"C{i}", "size": "S", "weight_kg": 100, **instruction} for i in range(containers)],
    }
    for name, contents in ("aircraft.json", aircraft), ("flight.json", flight):
        with open(name, "w") as file:
            json.dump(contents, file)
    command = [os.environ["PROGRAM"], "aircraft.json", "flight.json", *options]
    run = subprocess.run(command, capture_output=True, text=True)
    heading, rest = run.stdout.split("\n\n", 1)
    verdict = heading.splitlines()[-1]
    if run.returncode == 3:
        gave_up = "More --effort might" in verdict
        assert heading.startswith("NO PLAN FOUND for F on A\n" if gave_up else "NO SAFE PLAN for F on A\n"), heading
        assert rest.count("  no plan was found\n" if gave_up else "  there is no plan\n") == containers, rest
    return run.returncode, verdict


def expect(actual, *expected):
    assert actual == expected, actual


loaded = "Loaded 7 of 9 containers, 700 kg."
expect(plan(9, 9, 5000), 1, f"{loaded} More --effort might find a plan that carries more weight.")
expect(plan(9, 9, 5000, "--effort", "2"), 1, f"{loaded} No safe plan carries more weight.")

# No cargo could balance this aircraft.
unsure = "The search found no loading that keeps the aircraft inside its envelope. More --effort might."
expect(plan(8, 10, 9000), 3, unsure)
expect(plan(8, 10, 9000, "--effort", "2"), 3, "No loading keeps the aircraft inside its envelope.")

# The same goes for flights with instructions.
expect(plan(9, 9, 5000, priority=1), 1, f"{loaded} More --effort might find a better plan.")
expect(plan(9, 9, 5000, "--effort", "2", priority=1), 1, f"{loaded} No safe plan follows the instructions better.")
expect(plan(8, 12, 5000, must_fly=True), 3, "The search found no safe plan that follows the instructions. More --effort might.")
expect(plan(8, 8, 5000, must_fly=True), 3, "No safe plan follows the instructions.")
