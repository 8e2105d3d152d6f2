#!/usr/bin/env python3
"""Checks the whole sheet that the built program, $PROGRAM, prints when its search gives up. No cargo
could balance this aircraft, but there are too many loadings to rule them all out."""
import json
import os
import subprocess

corners = [(9000, 4000), (20_000, 4000), (20_000, 6000), (9000, 6000)]
aircraft = {
    "name": "Long deck",
    "empty": {"weight_kg": 10_000, "cg_mm": 9000},
    "positions": [{"name": f"P{i}", "arm_mm": 1000 * i, "max_kg": 100, "sizes": ["AKE"]} for i in range(12)],
    "stretches": [],
    "fuel_table": [{"fuel_kg": kg, "arm_mm": 5000} for kg in (0, 1000)],
    "envelope": [{"weight_kg": kg, "cg_mm": mm} for kg, mm in corners],
}
flight = {
    "name": "FX 508",
    "takeoff_fuel_kg": 1000,
    "landing_fuel_kg": 0,
    "containers": [{"id": f"AKE{i}", "size": "AKE", "weight_kg": 100} for i in range(1, 10)],
}
for name, contents in ("aircraft.json", aircraft), ("flight.json", flight):
    with open(name, "w") as file:
        json.dump(contents, file)
run = subprocess.run([os.environ["PROGRAM"], "aircraft.json", "flight.json"], capture_output=True, text=True)

sheet = """\
NO PLAN FOUND for FX 508 on Long deck
With no cargo, the center of gravity is too far aft with about 0 kg of fuel aboard.
The search found no loading that keeps the aircraft inside its envelope. More --effort might.

Left behind  Size  Weight kg  Why
AKE1         AKE         100  no plan was found
AKE2         AKE         100  no plan was found
AKE3         AKE         100  no plan was found
AKE4         AKE         100  no plan was found
AKE5         AKE         100  no plan was found
AKE6         AKE         100  no plan was found
AKE7         AKE         100  no plan was found
AKE8         AKE         100  no plan was found
AKE9         AKE         100  no plan was found
"""
assert (run.returncode, run.stdout) == (3, sheet), run
