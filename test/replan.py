#!/usr/bin/env python3
"""Plans large flights again, with some containers fixed where an earlier plan put them. These
aircraft are so tail-heavy that they need nearly all their cargo, packed as far forward as it goes."""
import sys

sys.dont_write_bytecode = True
from large_flights import aircraft, check, flight, instructed


def fixed(trip, **places):
    return instructed(trip, {name: {"position": at} for name, at in places.items()})


three = {"C4": "M13L", "C10": "G12", "C11": "G10"}
for places in [three] + [{name: at} for name, at in three.items()]:
    assert len(check(aircraft(15, 17, 38_400), fixed(flight(30), **places), 77_558)) == 30

seven = {"C12": "H7R", "C28": "M7L", "C10": "M7R", "C1": "G9", "C21": "M10L", "C0": "M10R", "C35": "M11R"}
check(aircraft(15, 17, 38_700), fixed(flight(36), **seven), 76_357)
