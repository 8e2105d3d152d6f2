# Notes

## Open questions about the spec
None.

## Rules that must always hold
1. The center of gravity is inside the envelope at every moment from takeoff to landing, and on down to the fuel that a plan's last line names. That includes between the fuel table's entries and between the envelope's corners.
2. No position holds two containers, and no two overlapping positions are both filled.
3. No container is in a position that doesn't accept its size or its weight.
4. No stretch of the fuselage carries more than its limit, and every stretch of an accepted aircraft covers a position.
5. A plan follows every instruction, and no instruction overrides a safety rule.
6. Every container is either in exactly one position or named as left behind.
7. A margin is never reported as larger than it is. Takeoff could be heavier by the weight margin, or by any part of it, at the same center of gravity.
8. A sheet never rules out what's possible. It says "NO SAFE PLAN", "There isn't room" or that no plan is better only when that's true. With no instructions, better means heavier.
9. At any size and effort, no container is left behind that could safely take the position of a less urgent one that may be left.
10. A small flight gets the best balanced of its best plans, and no flight gives up cargo for balance.
11. `--pounds` changes neither the plan, the verdict nor the exit code. A sheet's weights are all in kilograms or all in pounds, and each one in pounds is less than a pound from the kilograms that it stands for.

## Other rules that a user would notice
These are the ones that neither SPEC.md nor README.md gives.

### The files
- Names and sizes are compared exactly, so AKE1 and ake1 differ, as do a Cyrillic А and a Latin A, or two ways of typing an accent. A container whose size no position accepts isn't a mistake in the input.
- A name or a size may be in any script, but is refused if it has an invisible character, such as a zero-width space or joiner, or any space but the plain one.
- A fuel table that's out of order is refused, and not sorted. So is fuel beyond either end of the table.
- An outline may have steps and notches, and may repeat its first corner at the end, but it may not cross or touch itself.
- Overlap isn't passed on. If A overlaps B and B overlaps C, then A and C may both be filled.
- A limit may be met exactly: a weight may equal its limit, and the center of gravity may be on the outline.
- Every container and position in the files counts toward whether a flight is small, even a container that fits nowhere or a position that's closed.

### Instructions
- A flight has instructions only if something is fixed, must fly, is closed or has a priority other than 5.
- A fixed container must fly, even with `"must_fly": false`. A `"position"` of null fixes nothing.
- An unknown position, a position that's closed twice and a priority that's out of range are mistakes in the input, the last even on a container that's fixed or must fly. Instructions that can't be followed, such as two containers fixed in one position, aren't mistakes.

### Reasons and causes
- A reason for leaving a container says why it can't be added to the plan as printed. Another plan might carry it in place of something else.
- A closed position doesn't count as free in a reason, but it does count toward "no position accepts this size" and "positions for this size take at most".
- The causes of having no plan come in this order: each fixed container that can't go in its position, each stretch that the fixed containers overload, each unfixed container that must fly and that no open position accepts, and then the envelope with only the fixed containers. They count every fixed container, even one that can't go in its position.
- A flight that isn't small is told that there isn't room if a short search shows it, whatever the effort.
- Where a burn crosses a notch in the outline, it's called too far forward or aft of the part on either side of the notch, and the fuel that's named is within a kilogram of a moment when it's outside.

### Figures
- The sheet's CG is rounded to the nearest millimeter, and its balance margins are rounded down. So a CG and a margin may add up to 1 mm less than the edge.
- A balance margin may be understated when takeoff or landing is at exactly a step's weight. It's measured to the edge just above the step or just below it, and not along the step.
- The weight margin is the most whole kilograms by which takeoff could rise at its exact, unrounded CG. It stops at a notch, runs on along an upright side, and may be 0.
- In pounds, an amount over or under a limit in a reason or a cause goes to the nearest pound, and so does "about" so much fuel.
- In pounds, the last line's fuel is rounded up even where the fuel table ends. So it may be 1 lb above the fuel in the Takeoff or Landing row when they're the same in kilograms.
