#!/usr/bin/env python3
"""Prints a very heavy flight in pounds with the built program, $PROGRAM. Nothing limits the total
of the fixed containers, and converting this one doesn't fit in 64 bits."""
import json
import os
import pathlib
import subprocess
from fractions import Fraction

COUNT, WEIGHT_KG = 100_000, 1_000_000
FEEDER = pathlib.Path(__file__).parent / "../examples/feeder.json"


def pounds(kg):
    return f"{round(kg / Fraction('0.45359237')):,}"


containers = [{"id": f"C{i}", "size": "AKE", "weight_kg": WEIGHT_KG, "position": "E"} for i in range(COUNT)]
with open("flight.json", "w") as file:
    json.dump({"name": "F", "takeoff_fuel_kg": 4200, "landing_fuel_kg": 800, "containers": containers}, file)
run = subprocess.run([os.environ["PROGRAM"], FEEDER, "flight.json", "--pounds"], capture_output=True, text=True)

cargo_kg = COUNT * WEIGHT_KG
assert run.returncode == 3 and "kg" not in run.stdout, run.stderr
assert f"overload stretch Aft by {pounds(cargo_kg - 3500)} lb." in run.stdout
assert f"takeoff is already {pounds(12_000 + 4200 + cargo_kg - 23_000)} lb over" in run.stdout
assert run.stdout.count(f" {pounds(WEIGHT_KG)}  there is no plan\n") == COUNT
