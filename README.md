# loadplan

Assigns a flight's cargo containers to an aircraft's positions. It follows the planner's instructions, carries as much weight as it can within the structural limits, keeps the center of gravity (CG) inside the envelope for the whole fuel burn, reports the margins, and names every container that's left behind.

Build it with `stet build`, and then run:

    tmp/main examples/feeder.json examples/feeder-flight.json

It prints the load sheet. Here the aft margin is least in mid-flight, where neither takeoff nor landing shows it.

    Load plan for FX 101 on Example feeder
    Loaded 4 of 6 containers, 5,690 kg. No safe plan carries more weight.

    Position  Container  Size  Arm mm  Weight kg  Limit kg  Margin kg
    A         AKE2002    AKE    7,000        980     1,200        220
    BC        PAG1001    PAG   10,750      2,600     3,000        400
    D         AKE2001    AKE   14,500      1,350     1,500        150
    E         AKE2003    AKE   17,000        760     1,000        240

    Left behind  Size  Weight kg  Why
    AKE2004      AKE         540  every position that could take it is filled or overlapped
    PMC3001      PMC       2,100  no position accepts this size

    Stretch  From mm   To mm  Cargo kg  Limit kg  Margin kg
    Forward    5,000  11,000     3,580     3,600         20
    Aft       13,000  19,000     2,110     3,500      1,390

    Balance  Fuel kg  Total kg   CG mm  Forward margin mm  Aft margin mm
    Takeoff    4,200    21,890  12,057                201            343
    Landing      800    18,490  12,053                332            347

    The center of gravity stays inside the envelope from takeoff to landing.
    The least forward margin is 201 mm, with about 4,200 kg of fuel aboard.
    The least aft margin is 267 mm, with about 2,229 kg of fuel aboard.
    At its center of gravity, takeoff is 1,110 kg under the envelope's limit.
    The aircraft stays inside the envelope down to 0 kg of fuel, where the fuel table ends.

The last line is for a flight that holds or diverts, and burns more than was planned. If that would take it outside the envelope before the fuel table ends, the line is a warning, which changes neither the plan nor the exit code:

    WARNING: the aircraft stays inside the envelope only down to 462 kg of fuel.

| Exit code | Meaning |
|-|-|
| 0 | Everything is loaded. |
| 1 | The plan is safe, but containers are left behind. |
| 2 | The command line or a file has a mistake, which is explained on standard error. |
| 3 | There's no plan. The title is NO SAFE PLAN if none exists, and NO PLAN FOUND if the search gave up, so that more `--effort` might find one. The sheet says what's wrong with the instructions or the empty aircraft, if it can tell, and names every container. |
| 4 | The sheet couldn't be written. |

## Pounds
`--pounds` prints the same sheet in whole pounds, with "lb" for "kg", and may be given with `--effort`. The plan, the verdict and the exit code don't change. Distances stay in millimeters, and names as they were given. The two files stay in kilograms, and so do the messages about mistakes in them.

A pound is exactly 0.45359237 kg. Weights and limits go to the nearest pound, so 980 kg is 2,161 lb. To stay on the safe side, margins are rounded down, and the last line's fuel is rounded up. Each figure is converted on its own from the kilograms that the sheet would show, so a total or a margin needn't be exactly what its printed parts give.

## The files
Both are JSON, as in examples/. Weights are whole kilograms, up to 1,000,000. Distances are whole millimeters aft of any one datum, up to 200,000 either way. Every field is required except `overlaps` and the instructions, and an unknown field is refused.

| Aircraft field | What it holds |
|-|-|
| `name` | A name for the sheet. |
| `empty` | The `weight_kg` and `cg_mm` with no cargo or fuel. |
| `positions` | Each has a `name`, a distance `arm_mm`, a limit `max_kg`, the `sizes` that it accepts, and the names of the positions that it `overlaps`. It's enough for one of the two to list the other. |
| `stretches` | Cumulative limits. Each has a `name`, and a `max_kg` for the cargo in all positions whose `arm_mm` is from `from_mm` to `to_mm`, ends included. One that covers no position, open or closed, is refused. To limit the whole payload, add one that covers the whole fuselage. |
| `fuel_table` | The fuel's balance point `arm_mm` at each rising `fuel_kg`. Between entries, it moves in a straight line. |
| `envelope` | The outline's corners, each a total `weight_kg` and a `cg_mm`, in order around it. A plan may use all of it, so draw any safety allowance into the outline. |

| Flight field | What it holds |
|-|-|
| `name` | A name for the sheet. |
| `takeoff_fuel_kg`, `landing_fuel_kg` | The two ends of the burn. The plan has to be safe between them and no further, so give the least fuel that you might land with, after any diversion. |
| `containers` | Each has an `id`, a `size` and a `weight_kg`. |

## Instructions
These optional fields of the flight file say what flies, and where.

| Field | What it does |
|-|-|
| A container's `"position": "B"` | Fixes it there, so it must fly. Fix every container to check a hand-made plan, or fix those that are already loaded to keep them put. |
| A container's `"must_fly": true` | Forbids leaving it. |
| A container's `"priority"` | From 1, the most urgent, to 9, and 5 if absent. It counts only if the container may be left. |
| The flight's `"closed_positions": ["C"]` | Keeps them empty. Positions that overlap them stay open. |

Of the safe plans that follow the instructions, the best has the most weight of priority 1, then the most of priority 2, and so on. So one light urgent container outranks any weight of less urgent ones, though those may fly as ballast. With instructions, the sheet has a column for each container's, and a plan's sheet lists the closed positions. It then warns of each filled position that overlaps one, which changes neither the plan nor the exit code:

    Closed positions: C.
    WARNING: PAG1 is in BC, which overlaps closed position C.

No instruction overrides a safety rule. If they can't all be followed, there's no plan, and the sheet gives each cause that it can tell:

    NO SAFE PLAN for FX 205 on Example feeder
    AKE2 can't go in C, which is filled or overlapped by PAG1.
    The fixed containers overload stretch Aft by 120 kg.
    No open position accepts PMC1, which must fly.
    No safe plan follows the instructions.

Failing those, the fixed and must-fly containers may be more than can be placed even with the envelope ignored, as when two pallets must fly and only one fits. The sheet then says "There isn't room for all the containers that must fly", and nothing about the balance. A small flight (see "The search") always gets that cause when it applies, but a larger one may go without.

A sheet may give no cause. Give the containers priority 1 in place of `must_fly` to see what can go.

## Limits, and what to do
- **The weight margin isn't room for a late container.** It holds the CG where it is at takeoff, and leaves out the rest of the burn and the structural limits. Add the container to the flight file, and plan again.
- **Only a small flight is promised the best balance** (see "The search"). A larger one's plan may be near an edge of the envelope when another arrangement isn't. To try one, fix the containers in it.
- **A plan may be unsafe below its landing fuel.** To be rid of the warning, plan with less landing fuel. At the fuel table's first entry, no plan has one, though less cargo may go, or there may be no safe plan.
- **The fuel's balance point moves in a straight line between entries, and its moment doesn't.** If your manual interpolates moments, give closer entries. With the example's three, the two ways put the CG up to 63 mm apart.
- **Closing a position doesn't close its floor.** For damaged floor, close every position over it, including the pallet positions that overlap it.
- **Most slips in the aircraft file go unnoticed.** A mistyped stretch is refused only if it runs backward or covers no position at all. An overlap that neither position lists isn't noticed, so both may be filled. Check the file against the aircraft's manual.
- **A container counts in a stretch in full or not at all,** by its position's `arm_mm`. For a pallet that straddles a stretch's end, widen the stretch to take in its position.

## The search
A **small** flight has at most 10 containers, on an aircraft with at most 7 positions. It's searched exhaustively, and gets the best balanced of its best plans: the one where the smaller of the two least margins, as printed, is largest. No cargo is given up for that, and `--effort` doesn't change the plan.

A larger flight is searched exhaustively if that's quick, but seven containers can be too many on a wide-body. Any other is searched by simulated annealing, which takes about 5 seconds for a wide-body, or up to twice that with several priorities, and may miss the best plan or find none. That can happen even with containers fixed where an earlier plan put them, if that plan had almost no margin. So try more effort before you unload anything. The sheet says whether a better plan is ruled out. `--effort 10` searches ten times as long, though its plan can now and then be a little worse. Containers are then moved and exchanged to bring the balance toward the middle of its safe range. The same files and effort give the same plan.

## What's proved, and what's tested
The proofs cover what's worked out from the figures in the two files. Reading the files and printing the sheet are only tested. The proofs say nothing of a run that crashes or never ends.

**The plan is safe, and follows the instructions.** The search's answer is **checked on every run** before it's printed, and that check is **proved** to pass a plan if and only if it keeps these five rules:
1. The CG is on or inside the envelope's outline, as the aircraft file gives it, at every quantity of fuel from takeoff to landing, including fractions of a kilogram.
2. No position holds two containers, and no two overlapping positions are filled.
3. Each container is in a position of the aircraft that accepts its size and its weight.
4. No stretch carries more than its limit.
5. Each fixed container is in its position, each that must fly is aboard, and each closed position is empty.

The check cuts the envelope into bands, at the weight of each corner. That each band's edges are in order is **checked on every run**, and given that, the bands are proved to match the outline.

**A verdict that rules something out is proved right,** for a flight of any size, at any effort:
- "Nothing is left behind" is the verdict just when every container is loaded.
- "No safe plan carries more weight": no heavier loading keeps rules 1 to 4.
- "No loading keeps the aircraft inside its envelope": no loading keeps rules 1 to 4.
- "No safe plan follows the instructions better": no loading that keeps all five rules is better by its priorities.
- "No safe plan follows the instructions", the title NO SAFE PLAN and the reason "there is no plan": no loading keeps all five rules.

**It isn't proved that the search finds a plan, or the best one.** If the sheet says "More --effort might", a plan or a better plan may exist. With no plan, its title is then NO PLAN FOUND.

These are **proved** too:
- Every stretch of an aircraft that's accepted covers a position.
- Each container is either loaded once or on the plan's left-behind list.
- When the program finds that there isn't room for what must fly, no loading keeps rules 2 to 5.
- No container is left behind that could replace a less urgent one in the very same position, with nothing else moved, and keep all five rules. That doesn't cover an urgent pallet that's kept out by containers in overlapping positions.
- The CG could move forward or aft by the least margin on that side, or by any part of it, and stay inside the outline for the whole burn.
- Takeoff could be heavier by its weight margin, or by any part of it, and stay inside the outline at the same exact CG.
- The aircraft is inside the outline at every moment from takeoff down to the last line's fuel. No smaller whole number of kilograms that the fuel table covers would do.
- A figure that's converted to pounds is less than a pound out, or less than half a pound if it goes to the nearest. Rounding down never gives more than the kilograms, and rounding up never gives less.

These are **only tested**:
- Reading the command line and the two files, and refusing a file that has a mistake, such as an outline that crosses itself, a container that's listed twice, an unknown position or a name with an invisible character.
- The exit code, and the text of the sheet: its tables, the positions' and stretches' margins, the takeoff and landing rows, the reasons for leaving a container, the causes of having no plan, the warnings about closed positions, that the proved figures are the ones printed, and whether the last line is a warning. On thousands of drawn flights, the printed sheet is read back and compared with models that share no code with the program. Their figures run from a few kilograms, through a feeder's and a wide-body's, to the ends of the ranges.
- That `--pounds` converts every weight on the sheet, rounds each the right way, and changes nothing else, including the plan, the verdict and the exit code. Thousands of drawn sheets are compared with a separate conversion of their text in kilograms.
- That a flight with no instructions gets the sheet without their column and wording.
- That a balance margin is less than 1 mm too small, and where in the burn it's least. At exactly the weight of a step in the outline it can be smaller than that (NOTES.md).
- That takeoff's weight margin is less than 1 kg too small.
- That the checks at run time pass, so that a valid flight gets a sheet.
- That a small flight is settled, and not left at "More --effort might", and that more effort searches further. The search is compared with trying every loading, on flights of up to ten containers and seven positions, or with instructions, seven containers. test/effort.py shows more effort settling larger ones.
- That "There isn't room" is printed just when the program finds so and no earlier cause applies, and that it always does find so for a small flight.
- That a small flight gets the best balanced of its best plans, and the same one at any effort. On thousands of drawn flights, its margins are compared with those of every loading that's as good.
- That large flights get a plan, and a good one. The search is tried on flights that are built around a known safe load, whether stretches or the balance limit it, and on ones where that load must fly or urgent cargo needs ballast. Others are planned again with part of their plan fixed. test/large.py and test/replan.py check printed sheets again in exact fractions.

The rules are written out as claims in src/plan.stet, src/search.stet, src/sheet.stet, src/room.stet, src/input.stet, src/margins.stet, src/envelope.stet and src/units.stet. The terms that they share and the longer arguments are in src/proofs/.
