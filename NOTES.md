# Notes

## Open questions about the spec
None.

## Rules that must always hold
1. The center of gravity is inside the envelope at every moment from takeoff to landing, including between the fuel table's entries and between the envelope's corners.
2. No position holds two containers, and no two overlapping positions are both filled.
3. No container is in a position that doesn't accept its size or its weight.
4. No stretch of the fuselage carries more than its limit.
5. Every container is either in exactly one position or named as left behind.
6. A margin is never reported as larger than it is. Takeoff could be heavier by the weight margin, or by any part of it, at the same center of gravity.
7. The planner is never told that no plan, or no better one, follows the instructions when one does. With no instructions, better means heavier.
8. The aircraft is inside the envelope at every moment from takeoff down to the fuel that a plan's last line names.
9. A plan follows every instruction, and no instruction overrides a safety rule.
10. At any size and effort, no container is left behind that could safely take the position of a less urgent one that may be left.
11. The plan, the verdict and the exit code are the same with and without `--pounds`.
12. A sheet's figures are all in kilograms or all in pounds, distances aside, and each figure in pounds is less than a pound from the kilograms that it stands for.
13. Every stretch of an accepted aircraft covers a position.
14. A small flight gets the best balanced of its best plans, and no flight gives up cargo for balance.
15. "NO SAFE PLAN" and "There isn't room" are printed only when they're true.

## Other rules that a user would notice
- A plan has to be safe from the takeoff fuel to the landing fuel, and no further.
- A plan's sheet ends with the least whole kilograms of fuel, no lower than the fuel table's first entry, down to which the entire burn from takeoff stays inside the envelope. Any way of leaving counts, including falling under the lowest weight, and so does an unsafe part that's safe again further down. Above the first entry, the line is a WARNING, which changes neither the plan nor the exit code.
- The fuel's balance point, and not its moment, moves in a straight line between the table's entries.
- A stretch counts cargo only. A container counts in full if its position's distance is in the stretch, ends included, and otherwise not at all.
- The best plan has the most weight of priority 1, then the most of priority 2, and so on. A container that's fixed or must fly counts toward no priority, though one that's out of range is still refused.
- Every container and position in the files counts toward whether a flight is small, even a container that fits nowhere or a position that's closed.
- A flight has instructions only if something is fixed, must fly, is closed or has a priority other than 5. Only then does its sheet speak of them.
- A fixed container must fly, even with `"must_fly": false`. A `"position"` of null fixes nothing.
- An unknown position, or one that's closed twice, is a mistake in the input. Instructions that can't be followed, such as two containers fixed in one position, aren't: they give NO SAFE PLAN.
- A closed position stays empty and isn't free, but positions that overlap it stay open. It still counts toward "no position accepts this size" and "positions for this size take at most".
- With instructions, a sheet with no plan gives every cause that applies, which may be none: each fixed container that can't go in its position, each stretch that the fixed containers overload, each unfixed container that must fly and that no open position accepts, and then the envelope with only the fixed containers. These count every fixed container, even one that can't go in its position. If none applies but perhaps the envelope's, a lack of room is given in its place.
- A larger flight is told that there isn't room if a short search shows it, whatever the effort. Cargo that's only too heavy for the envelope has room.
- A limit may be met exactly: a weight may equal its limit, and the center of gravity may be on the outline.
- Overlap isn't passed on. If A overlaps B and B overlaps C, then A and C may both be filled.
- Names and sizes are compared exactly, so AKE1 and ake1 differ, as do a Cyrillic А and a Latin A, or two ways of typing an accent. A container whose size no position accepts is left behind, and isn't a mistake in the input.
- A name or a size may be in any script, but is refused if it has an invisible character, such as a zero-width space or joiner, or any space but the plain one.
- A fuel table that's out of order is refused, and not sorted. So is fuel beyond either end of the table.
- An outline may have steps and notches, and may repeat its first corner at the end, but it may not cross or touch itself.
- A reason for leaving a container says why it can't be added to the plan as printed. Another plan might carry it in place of something else.
- The sheet's CG is rounded to the nearest millimeter, and its balance margins are rounded down. So a CG and a margin may add up to 1 mm less than the edge.
- A balance margin may be understated when takeoff or landing is at exactly a step's weight. It's measured to the edge just above the step or just below it, and not along the step.
- Where a burn crosses a notch in the outline, it's called too far forward or aft of the part on either side of the notch, and the fuel that's named is within a kilogram of a moment when it's outside.
- The weight margin is the most whole kilograms by which takeoff could rise, by all or any part, and stay on or inside the outline at its exact, unrounded CG. It stops at a notch, runs on along an upright side, and may be 0.
- In pounds, a limit goes to the nearest pound as a weight does, so a weight that meets its limit never looks over it. So do an amount over or under a limit in a reason or a cause, and "about" so much fuel.
- In pounds, the last line's fuel is rounded up even where the fuel table ends. So it may be 1 lb above the fuel in the Takeoff or Landing row when they're the same in kilograms.
