#!/usr/bin/env python3
"""Checks the plans of large flights. The slowest case is in slow/."""
import sys

sys.dont_write_bytecode = True
from large_flights import aircraft, check, flight, instructed

# Everything fits, though the aircraft is too tail-heavy to fly empty.
everything = flight(30)
check(aircraft(15, 17, 35_500), everything, sum(container["weight_kg"] for container in everything["containers"]))

# The stretches allow about 137 tonnes, and there's more than that to choose from.
wide_body, overbooked = aircraft(15, 200, 34_000), flight(120)
plan = check(wide_body, overbooked, 130_000)

# Ten light containers that weight alone left behind all fly once they're urgent.
urgent = sorted((each for each in overbooked["containers"] if each["id"] not in plan), key=lambda each: each["weight_kg"])[:10]
with_urgent = instructed(overbooked, {each["id"]: {"priority": 1} for each in urgent}, closed_positions=["M3L", "H9R"])
assert check(wide_body, with_urgent, 120_000).keys() >= {each["id"] for each in urgent}

# The whole of that first load is found again if it must fly, though it fills the stretches.
check(wide_body, instructed(overbooked, {name: {"must_fly": True} for name in plan}), 130_000)

# With one container removed and the others fixed, they stay put.
kept = dict(list(plan.items())[:-1])
lighter = {**overbooked, "containers": [each for each in overbooked["containers"] if each["id"] in kept]}
assert check(wide_body, instructed(lighter, {name: {"position": at} for name, at in kept.items()}), 0) == kept

# The envelope narrows with weight, until it has no room for the fuel's travel. About 29 tonnes can
# go, and some must, since the aircraft is too nose-heavy to fly empty.
narrowing = [(150_000, 34_200), (200_000, 34_200), (397_000, 34_699)], [(150_000, 34_700), (397_000, 34_700)]
check(aircraft(15, 17, 34_000, *narrowing), {**flight(60), "takeoff_fuel_kg": 110_000}, 28_000)

# This is far larger than any real aircraft or flight.
check(aircraft(100, 200, 34_000), flight(3000), 130_000)
