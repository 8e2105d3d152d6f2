"""Plans large flights with the built program, $PROGRAM, and checks each printed sheet against the
input files in exact fractions, sharing no code with the program."""
import json
import os
import random
import re
import subprocess
from fractions import Fraction

FORWARD = [(150_000, 33_000), (300_000, 33_000), (397_000, 33_600)]
AFT = [(150_000, 34_700), (340_000, 34_700), (397_000, 34_300)]
FUEL = [(0, 33_500), (30_000, 32_600), (70_000, 35_200), (110_000, 34_800), (160_000, 32_300)]
STRETCHES = [(0, 20_000, 21_000), (0, 28_000, 45_000), (28_000, 40_000, 44_000), (40_000, 70_000, 48_000)]
WEIGHTS = {"PMC": (1200, 5200), "AKE": (300, 1550), "PGA": (5000, 12_000)}


def interpolate(points, x):
    (x0, y0), (x1, y1) = next(pair for pair in zip(points, points[1:]) if x <= pair[1][0])
    return y0 + Fraction((y1 - y0) * (x - x0), x1 - x0)


def aircraft(rows, fuel_entries, empty_cg_mm, forward=FORWARD, aft=AFT):
    """Each row has two pallets on the main deck and two containers below. A long pallet covers two rows."""
    positions = []
    for row in range(rows):
        arm = 12_000 + 45_000 * row // rows
        for side in "LR":
            positions.append({"name": f"M{row}{side}", "arm_mm": arm, "max_kg": 4600, "sizes": ["PMC"]})
            positions.append({"name": f"H{row}{side}", "arm_mm": arm, "max_kg": 1500, "sizes": ["AKE"]})
        if row > 0:
            covered = [f"M{r}{side}" for r in (row - 1, row) for side in "LR"] + [f"G{row - 1}"] * (row > 1)
            positions.append(
                {"name": f"G{row}", "arm_mm": arm - 22_500 // rows, "max_kg": 12_000, "sizes": ["PGA"], "overlaps": covered}
            )
    quantities = [160_000 * i // (fuel_entries - 1) for i in range(fuel_entries)]
    return {
        "name": "Wide body",
        "empty": {"weight_kg": 165_000, "cg_mm": empty_cg_mm},
        "positions": positions,
        "stretches": [{"name": f"Z{i}", "from_mm": a, "to_mm": b, "max_kg": kg} for i, (a, b, kg) in enumerate(STRETCHES)],
        "fuel_table": [{"fuel_kg": kg, "arm_mm": round(interpolate(FUEL, kg))} for kg in quantities],
        "envelope": [{"weight_kg": kg, "cg_mm": mm} for kg, mm in forward + aft[::-1]],
    }


def flight(count):
    rng = random.Random(count)
    sizes = rng.choices(list(WEIGHTS), [8, 6, 1], k=count)
    containers = [{"id": f"C{i}", "size": size, "weight_kg": rng.randint(*WEIGHTS[size])} for i, size in enumerate(sizes)]
    return {"name": "Long haul", "takeoff_fuel_kg": 90_000, "landing_fuel_kg": 9000, "containers": containers}


def table(sheet, title):
    section = next((part for part in sheet.split("\n\n") if part.startswith(title)), "")
    return [line.split() for line in section.splitlines()[1:]]


def check(plane, trip, min_cargo_kg):
    for name, contents in ("aircraft.json", plane), ("flight.json", trip):
        with open(name, "w") as file:
            json.dump(contents, file)
    run = subprocess.run([os.environ["PROGRAM"], "aircraft.json", "flight.json"], capture_output=True, text=True)

    positions = {position["name"]: position for position in plane["positions"]}
    containers = {container["id"]: container for container in trip["containers"]}
    loaded = [(positions[row[0]], containers[row[1]]) for row in table(run.stdout, "Position")]
    left = [row[0] for row in table(run.stdout, "Left behind")]
    assert run.returncode == (1 if left else 0), run
    assert sorted([container["id"] for _, container in loaded] + left) == sorted(containers)

    filled = {position["name"] for position, _ in loaded}
    assert len(filled) == len(loaded)
    for position, container in loaded:
        assert container["size"] in position["sizes"] and container["weight_kg"] <= position["max_kg"]
        assert filled.isdisjoint(position.get("overlaps", []))

    weights = [(container["weight_kg"], position["arm_mm"]) for position, container in loaded]
    assert sum(kg for kg, _ in weights) >= min_cargo_kg, run.stdout[:200]
    for (start, end, limit), row in zip(STRETCHES, table(run.stdout, "Stretch"), strict=True):
        margin = limit - sum(kg for kg, arm in weights if start <= arm <= end)
        assert margin >= 0 and row[-1] == f"{margin:,}"

    check_balance(plane, trip, weights + [(plane["empty"]["weight_kg"], plane["empty"]["cg_mm"])], run.stdout)

    places = {container["id"]: position["name"] for position, container in loaded}
    assert filled.isdisjoint(trip.get("closed_positions", []))
    assert [line for line in run.stdout.splitlines()[:-1] if "WARNING" in line] == [
        f"WARNING: {container['id']} is in {position['name']}, which overlaps closed position {name}."
        for position, container in loaded
        for name in trip.get("closed_positions", [])
        if name in position.get("overlaps", []) or position["name"] in positions[name].get("overlaps", [])
    ]
    for name, container in containers.items():
        assert places.get(name) == container.get("position", places.get(name))
        assert name in places or not container.get("must_fly")
    return places


def instructed(trip, instructions, **fields):
    """The same flight, with the instructions that are listed for each container's id."""
    return {**trip, **fields, "containers": [{**each, **instructions.get(each["id"], {})} for each in trip["containers"]]}


def check_balance(plane, trip, weights, sheet):
    dry_kg, dry_moment = sum(kg for kg, _ in weights), sum(kg * arm for kg, arm in weights)
    fuel_table = [(entry["fuel_kg"], entry["arm_mm"]) for entry in plane["fuel_table"]]
    landing, takeoff = trip["landing_fuel_kg"], trip["takeoff_fuel_kg"]
    outline = [(corner["weight_kg"], corner["cg_mm"]) for corner in plane["envelope"]]
    top = outline.index(max(outline))
    forward, aft = outline[:top], outline[top:][::-1]
    assert dry_kg + takeoff <= forward[-1][0]

    corners = [kg for kg, _ in fuel_table] + [kg - dry_kg for kg, _ in outline]
    samples = [*range(landing, takeoff, 20), takeoff, *(kg for kg in corners if landing < kg < takeoff)]
    cgs = {dry_kg + kg: (dry_moment + kg * interpolate(fuel_table, kg)) / (dry_kg + kg) for kg in samples}
    for direction, edge, sign in ("forward", forward, 1), ("aft", aft, -1):
        margin = min(sign * (cg - interpolate(edge, kg)) for kg, cg in cgs.items())
        assert margin >= 0 and f"The least {direction} margin is {int(margin):,} mm" in sheet, (direction, float(margin))

    def is_inside(total_kg, cg):
        return forward[0][0] <= total_kg <= forward[-1][0] and interpolate(forward, total_kg) <= cg <= interpolate(aft, total_kg)

    def is_safe_with(kg):
        return kg >= 0 and is_inside(dry_kg + kg, (dry_moment + kg * interpolate(fuel_table, kg)) / (dry_kg + kg))

    # These outlines are convex, so the weight margin's two ends settle it.
    margin_kg, least_kg = (int(re.search(r"([\d,]+) kg", line)[1].replace(",", "")) for line in sheet.splitlines()[-2:])
    takeoff_kg = dry_kg + takeoff
    assert is_inside(takeoff_kg + margin_kg, cgs[takeoff_kg]) and not is_inside(takeoff_kg + margin_kg + 1, cgs[takeoff_kg])
    assert all(map(is_safe_with, range(least_kg, landing))) and not is_safe_with(least_kg - 1)
    assert ("WARNING: the aircraft" in sheet) == (least_kg > 0)
