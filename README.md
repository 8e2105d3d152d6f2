# loadplan

loadplan is a command for an airline's load planner. It reads one file that describes a cargo aircraft and another that describes a flight, and decides which container goes in which position. It carries as much weight as it can within the aircraft's structural limits, follows the planner's instructions, and keeps the center of gravity (CG) inside the envelope for the whole fuel burn. The envelope is the outline of the total weights and CGs that the aircraft may fly at. The load sheet that it prints gives the margins, and names every container that's left behind.

## Planning a flight
You write the aircraft's file once, from its manual, and a flight file for each flight. This one is examples/feeder-flight.json. It gives the fuel at takeoff and at landing, and the weighed containers.

    {
      "name": "FX 101",
      "takeoff_fuel_kg": 4200,
      "landing_fuel_kg": 800,
      "containers": [
        {"id": "PAG1001", "size": "PAG", "weight_kg": 2600},
        {"id": "AKE2001", "size": "AKE", "weight_kg": 1350},
        {"id": "AKE2002", "size": "AKE", "weight_kg": 980},
        {"id": "AKE2003", "size": "AKE", "weight_kg": 760},
        {"id": "AKE2004", "size": "AKE", "weight_kg": 540},
        {"id": "PMC3001", "size": "PMC", "weight_kg": 2100}
      ]
    }

Build the program, and run it with the aircraft's file and then the flight's:

    stet build
    tmp/main examples/feeder.json examples/feeder-flight.json

It prints this load sheet.

    Load plan for FX 101 on Example feeder
    Loaded 4 of 6 containers, 5,690 kg. No safe plan carries more weight.

    Position  Container  Size  Arm mm  Weight kg  Limit kg  Margin kg
    A         AKE2002    AKE    7,000        980     1,200        220
    BC        PAG1001    PAG   10,750      2,600     3,000        400
    D         AKE2001    AKE   14,500      1,350     1,500        150
    E         AKE2003    AKE   17,000        760     1,000        240

    Left behind  Size  Weight kg  Why
    AKE2004      AKE         540  every position that could take it is filled or overlapped
    PMC3001      PMC       2,100  no position accepts this size

    Stretch  From mm   To mm  Cargo kg  Limit kg  Margin kg
    Forward    5,000  11,000     3,580     3,600         20
    Aft       13,000  19,000     2,110     3,500      1,390

    Balance  Fuel kg  Total kg   CG mm  Forward margin mm  Aft margin mm
    Takeoff    4,200    21,890  12,057                201            343
    Landing      800    18,490  12,053                332            347

    The center of gravity stays inside the envelope from takeoff to landing.
    The least forward margin is 201 mm, with about 4,200 kg of fuel aboard.
    The least aft margin is 267 mm, with about 2,229 kg of fuel aboard.
    At its center of gravity, takeoff is 1,110 kg under the envelope's limit.
    The aircraft stays inside the envelope down to 0 kg of fuel, where the fuel table ends.

An arm is a position's distance along the fuselage, and a stretch is a part of the fuselage that has a limit on its total cargo. A margin says how far the plan is from a limit. Here the aft margin is least in mid-flight, where neither takeoff nor landing shows it.

The last line is for a flight that holds or diverts, and burns more than was planned. It says how low the fuel can go before the aircraft first leaves the envelope in any way, even by becoming too light. If that happens before the aircraft's fuel table ends, the line is a warning, which changes neither the plan nor the exit code:

    WARNING: the aircraft stays inside the envelope only down to 462 kg of fuel.

The exit code says how the planning went.

| Exit code | Meaning |
|-|-|
| 0 | Everything is loaded. |
| 1 | The plan is safe, but containers are left behind. |
| 2 | The command line or a file has a mistake, which is explained on standard error. |
| 3 | There's no plan. The title is NO SAFE PLAN if none exists, and NO PLAN FOUND if the search gave up, so that more `--effort` might find one. The sheet says what's wrong with the instructions or the empty aircraft, if it can tell, and names every container. |
| 4 | The sheet couldn't be written. |

## The two files
Both files are JSON, and examples/feeder.json shows a whole aircraft. Weights are whole kilograms, up to 1,000,000. Distances are whole millimeters aft of any one datum, up to 200,000 either way. Every field is required except `overlaps` and the instructions in the next section, and an unknown field is refused.

| Flight field | What it holds |
|-|-|
| `name` | A name for the sheet. |
| `takeoff_fuel_kg`, `landing_fuel_kg` | The two ends of the burn. The plan has to be safe between them and no further, so give the least fuel that you might land with, after any diversion. |
| `containers` | Each has an `id`, a `size` and a `weight_kg`. |

| Aircraft field | What it holds |
|-|-|
| `name` | A name for the sheet. |
| `empty` | The `weight_kg` and `cg_mm` with no cargo or fuel. |
| `positions` | Each has a `name`, a distance `arm_mm`, a limit `max_kg`, the `sizes` that it accepts, and the names of the positions that it `overlaps`. It's enough for one of the two to list the other. |
| `stretches` | Cumulative limits. Each has a `name`, and a `max_kg` for the cargo in all positions whose `arm_mm` is from `from_mm` to `to_mm`, ends included. One that covers no position, open or closed, is refused. To limit the whole payload, add one that covers the whole fuselage. |
| `fuel_table` | The fuel's balance point `arm_mm` at each rising `fuel_kg`. Between entries, it moves in a straight line. |
| `envelope` | The outline's corners, each a total `weight_kg` and a `cg_mm`, in order around it. A plan may use all of it, so draw any safety allowance into the outline. |

## Instructions
These optional fields of the flight file say what flies, and where.

| Field | What it does |
|-|-|
| A container's `"position": "B"` | Fixes it there, so it must fly. Fix every container to check a hand-made plan, or fix those that are already loaded to keep them put. |
| A container's `"must_fly": true` | Forbids leaving it. |
| A container's `"priority"` | From 1, the most urgent, to 9, and 5 if absent. It counts only if the container may be left. |
| The flight's `"closed_positions": ["C"]` | Keeps them empty. Positions that overlap them stay open. |

Of the safe plans that follow the instructions, the best has the most weight of priority 1, then the most of priority 2, and so on. So one light urgent container outranks any weight of less urgent ones, though those may fly as ballast. With instructions, the sheet has a column for each container's, and a plan's sheet lists the closed positions. It then warns of each filled position that overlaps one, which changes neither the plan nor the exit code:

    Closed positions: C.
    WARNING: PAG1 is in BC, which overlaps closed position C.

No instruction overrides a safety rule. If they can't all be followed, there's no plan, and the sheet gives each cause that it can tell:

    NO SAFE PLAN for FX 205 on Example feeder
    AKE2 can't go in C, which is filled or overlapped by PAG1.
    The fixed containers overload stretch Aft by 120 kg.
    No open position accepts PMC1, which must fly.
    No safe plan follows the instructions.

If none of those causes applies, there may still be more fixed and must-fly containers than can be placed even with the envelope ignored, as when two pallets must fly and only one fits. The sheet then says "There isn't room for all the containers that must fly", and nothing about the balance.

A sheet may also give no cause at all. To see what can go, give the containers priority 1 in place of `must_fly`.

## Pounds
`--pounds` prints the same sheet in whole pounds, with "lb" for "kg", and may be given with `--effort`. The plan, the verdict and the exit code don't change. Distances stay in millimeters, and names as they were given. The two files stay in kilograms, and so do the messages about mistakes in them.

A pound is exactly 0.45359237 kg. Weights and limits go to the nearest pound, so 980 kg is 2,161 lb. To stay on the safe side, margins are rounded down, and the last line's fuel is rounded up. Each figure is converted on its own from the kilograms that the sheet would show, so a total or a margin needn't be exactly what its printed parts give.

## How good the plan is
A flight is **small** if it has at most 10 containers, on an aircraft with at most 7 positions. The program searches a small flight exhaustively, so it finds the best plan if there is one, and always notices a lack of room. If several plans are equally good, it takes the best balanced, which is the one where the smaller of the two least margins, as printed, is largest. No cargo is given up for that, and `--effort` doesn't change the plan.

A larger flight is searched exhaustively too if that's quick, but seven containers can be too many on a wide-body. Otherwise the program uses simulated annealing, which tries random changes and keeps those that help. That takes about 5 seconds for a wide-body, or up to twice as long with several priorities. Containers are then moved and exchanged to bring the balance toward the middle of its safe range.

The sheet says whether a better plan is ruled out. If it isn't, `--effort 10` searches ten times as long, though its plan can now and then be a little worse. The same files and effort always give the same plan.

## Limits, and what to do
- **A larger flight's search may miss the best plan, or find none.** That can happen even with containers fixed where an earlier plan put them, if that plan had almost no margin. So try more effort before you unload anything.
- **A larger flight may not be told that there isn't room.** With 33 containers that must fly and 32 positions, the sheet may say "More --effort might", though no effort could help.
- **The weight margin isn't room for a late container.** It holds the CG where it is at takeoff, and leaves out the rest of the burn and the structural limits. Add the container to the flight file, and plan again.
- **Only a small flight is promised the best balance.** A larger one's plan may be near an edge of the envelope when another arrangement isn't. To try one, fix the containers in it.
- **A plan may be unsafe below its landing fuel.** To be rid of the warning, plan with less landing fuel. At the fuel table's first entry, no plan has one, though less cargo may go, or there may be no safe plan.
- **The fuel's balance point moves in a straight line between entries, and its moment doesn't.** If your manual interpolates moments, give closer entries. With the example's three, the two ways put the CG up to 63 mm apart.
- **Closing a position doesn't close its floor.** For damaged floor, close every position over it, including the pallet positions that overlap it.
- **Most slips in the aircraft file go unnoticed.** A mistyped stretch is refused only if it runs backward or covers no position at all. An overlap that neither position lists isn't noticed, so both may be filled. Check the file against the aircraft's manual.
- **A container counts in a stretch in full or not at all,** by its position's `arm_mm`. For a pallet that straddles a stretch's end, widen the stretch to take in its position.

## What's proved, and what's only tested
Every plan is checked before it's printed. That check is proved to refuse any plan that breaks a weight limit, shares floor space, ignores an instruction or leaves the envelope at any moment of the burn. It's also proved that when the program rules out a plan, or a better one, it's right, and that it never overstates the two least balance margins or takeoff's weight margin.

It isn't proved that the search finds a plan, or the best one. Reading your files and printing the sheet are only tested, on thousands of flights. And no proof can tell whether your files match the real aircraft and its cargo.

The rest of this section gives the details. The proofs cover what's worked out from the figures in the two files, and say nothing of a run that crashes or never ends.

### The plan
The check that's made on every run is proved to pass a plan if and only if it keeps these five rules:
1. The CG is on or inside the envelope's outline, as the aircraft file gives it, at every quantity of fuel from takeoff to landing, including fractions of a kilogram.
2. No position holds two containers, and no two overlapping positions are filled.
3. Each container is in a position of the aircraft that accepts its size and its weight.
4. No stretch carries more than its limit.
5. Each fixed container is in its position, each that must fly is aboard, and each closed position is empty.

The check cuts the envelope into bands, at the weight of each corner. That each band's edges are in order is checked on every run, and given that, the bands are proved to match the outline. It's only tested that these checks pass, so that a valid flight gets a sheet.

It's proved that each container is either loaded once or on the plan's left-behind list. It's also proved that none is left behind that could replace a less urgent one in the very same position, with nothing else moved, and keep all five rules. That doesn't cover an urgent pallet that's kept out by containers in overlapping positions.

### The verdict
A verdict that rules something out is proved right, for a flight of any size and at any effort.

| When the sheet says | It's proved that |
|-|-|
| "Nothing is left behind" | Every container is loaded. This is the verdict whenever they all are. |
| "No safe plan carries more weight" | No heavier loading keeps rules 1 to 4. |
| "No loading keeps the aircraft inside its envelope" | No loading keeps rules 1 to 4. |
| "No safe plan follows the instructions better" | No loading that keeps all five rules is better by its priorities. |
| "No safe plan follows the instructions", NO SAFE PLAN or "there is no plan" | No loading keeps all five rules. |

If the sheet says "More --effort might", a plan or a better plan may exist.

When the program finds that there isn't room for what must fly, it's proved that no loading keeps rules 2 to 5. It's only tested that the sheet says so just when that's found and no earlier cause applies, and that it's always found for a small flight.

### The margins and the last line
It's proved that the CG could move forward or aft by the least margin on that side, or by any part of it, and stay inside the outline for the whole burn. Likewise, takeoff could be heavier by its weight margin, or by any part of it, and stay inside the outline at the same exact CG. It's only tested that those margins are less than 1 mm or 1 kg too small, and that the sheet names the right place in the burn. At exactly the weight of a step in the outline, a balance margin can be smaller than that (NOTES.md).

It's proved that the aircraft is inside the outline at every moment from takeoff down to the last line's fuel, and that no smaller whole number of kilograms that the fuel table covers would do.

### The search
How well the search does is only tested. It's compared with trying every loading, on thousands of drawn flights of up to ten containers and seven positions. Those tests check that a small flight is never left at "More --effort might", and that it gets the best balanced of its best plans, the same one at any effort. With instructions, the choice of cargo is compared on up to seven containers. test/effort.py shows more effort settling larger flights.

Other tests build large flights around a load that's known to be safe, whether stretches or the balance limit it, and the search has to come near that load. In some, the load must fly or urgent cargo needs ballast, and others are planned again with part of their plan fixed. test/large.py and test/replan.py check printed sheets again in exact fractions.

### The files and the sheet
It's proved that every stretch of an accepted aircraft covers a position. Otherwise, reading the command line and the files is only tested. So is refusing a file that has a mistake, such as an outline that crosses itself, a container that's listed twice, an unknown position or a name with an invisible character.

The exit code and the text of the sheet are only tested. That includes the positions' and stretches' margins, the takeoff and landing rows, the reasons, the causes, the warnings, the wording with and without instructions, and that the proved figures are the ones printed. On thousands of drawn flights, the sheet is read back and compared with models that share no code with the program. Their figures run from a few kilograms, through a feeder's and a wide-body's, to the ends of the ranges.

A figure that's converted to pounds is proved to be less than a pound out, or less than half a pound if it goes to the nearest. Rounding down never gives more than the kilograms, and rounding up never gives less. It's only tested that `--pounds` converts every weight, rounds each the right way and changes nothing else. Thousands of drawn sheets are compared with a separate conversion of their text.

## For programmers
Start at src/main.stet. It reads the files with src/input.stet, gets an outcome from src/search.stet, and prints it with src/sheet.stet. The search only proposes loadings, and src/plan.stet decides whether one is safe.

The rules are written out as claims in src/plan.stet, src/search.stet, src/sheet.stet, src/room.stet, src/input.stet, src/margins.stet, src/envelope.stet and src/units.stet. The terms that they share and the longer arguments are in src/proofs/. A module's tests are beside it, those of the whole command are in src/command/, and the scripts in test/ and slow/ run the built program.

Run `stet prove --thorough` and `stet test --thorough --scripts` before you land a change. NOTES.md has the rules that it has to keep.
