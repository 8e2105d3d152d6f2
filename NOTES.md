# Notes

## Open questions about the spec
- **What lies between two entries of the fuel table?** The table gives balance points, so the balance point is taken to move in a straight line from one entry to the next. A manual that interpolates the fuel's moment needs closer entries here: with the example's three, the two readings put the CG up to 63 mm apart.
- **Where does the burn end?** At the flight's landing fuel. Reserves below that, and taxi fuel above the takeoff fuel, are only covered if the planner includes them in those two figures. So a plan can pass with 59 mm to spare at landing, and be 50 mm outside the envelope with dry tanks. Should the burn always be checked down to no fuel?
- **What counts toward a stretch?** Cargo only. A position has one distance and no length, so its container counts in full if that distance is in the stretch, ends included, and otherwise not at all. So a 2,600 kg pallet that's centered 50 mm past a stretch's end adds nothing to it, though nearly half of it lies there. Sharing its weight would need a length for each position.
- **Which containers stay when not all can go?** The spec gives no priorities, so the plan carries as much weight as it can.
- **Should a margin run along a step in the outline?** When takeoff or landing is at exactly a step's weight, its margin is measured to the edge just above the step or just below it. That can be far less than the distance along the step, such as 37 mm for 437 mm, but is never more.
- **Should names that look alike count as the same?** They're compared exactly, so AKE1 and ake1 are two containers. So are two ids that differ only in a Cyrillic А for a Latin A, or in how an accent was typed.

## Rules that must always hold
1. The center of gravity is inside the envelope at every moment from takeoff to landing, including between the fuel table's entries and between the envelope's corners.
2. No position holds two containers, and no two overlapping positions are both filled.
3. No container is in a position that doesn't accept its size or its weight.
4. No stretch of the fuselage carries more than its limit.
5. Every container is either in exactly one position or named as left behind.
6. A margin is never reported as larger than it is. Takeoff could be heavier by the weight margin, or by any part of it, at the same center of gravity.
7. The planner is never told that no plan, or no heavier plan, exists when one does.

## Other rules that a user would notice
- A limit may be met exactly: a weight may equal its limit, and the center of gravity may be on the outline.
- Overlap isn't passed on. If A overlaps B and B overlaps C, then A and C may both be filled.
- Names and sizes are compared exactly, including their case. A container whose size no position accepts is left behind, and isn't a mistake in the input.
- A name or a size may be in any script, but is refused if it has an invisible character, such as a zero-width space or joiner, or any space but the plain one.
- A fuel table that's out of order is refused, and not sorted. So is fuel beyond either end of the table.
- An outline may have steps and notches, and may repeat its first corner at the end, but it may not cross or touch itself.
- A reason for leaving a container says why it can't be added to the plan as printed. Another plan might carry it in place of something else.
- The sheet's CG is rounded to the nearest millimeter, and its balance margins are rounded down. So a CG and a margin may add up to 1 mm less than the edge.
- Where a burn crosses a notch in the outline, it's called too far forward or aft of the part on either side of the notch, and the fuel that's named is within a kilogram of a moment when it's outside.
- The weight margin is the most whole kilograms by which takeoff could rise, by all or any part, and stay on or inside the outline at its exact, unrounded CG. It stops at a notch, runs on along an upright side, and may be 0.
