#!/usr/bin/env python3
"""Checks the plan of a flight that's far larger than any real one, with instructions of every kind.
Run it in an empty folder, with $PROGRAM set to the built program."""
import pathlib
import sys

sys.dont_write_bytecode = True
sys.path.insert(0, str(pathlib.Path(__file__).parent / "../test"))
from large_flights import aircraft, check, flight, instructed

mixed = {f"C{i}": {"priority": 1 + i % 9, "must_fly": i < 4} for i in range(3000)}
pallet = next(each["id"] for each in flight(3000)["containers"] if each["size"] == "PGA")
check(aircraft(100, 200, 34_000), instructed(flight(3000), {**mixed, pallet: {"position": "G50"}}, closed_positions=["M0L"]), 130_000)
