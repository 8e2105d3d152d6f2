# Notes

## Open questions about the spec
- **What lies between two entries of the fuel table?** The table gives balance points, so the balance point is taken to move in a straight line from one entry to the next. A manual that interpolates the fuel's moment gives slightly different figures, and needs closer entries here.
- **Where does the burn end?** At the flight's landing fuel. Reserves below that, and taxi fuel above the takeoff fuel, are only covered if the planner includes them in those two figures.
- **What counts toward a stretch?** Cargo only. A position has one distance and no length, so its container counts in full if that distance is in the stretch, ends included, and otherwise not at all.
- **Which containers stay when not all can go?** The spec gives no priorities, so the plan carries as much weight as it can.

## Rules that must always hold
1. The center of gravity is inside the envelope at every moment from takeoff to landing, including between the fuel table's entries and between the envelope's corners.
2. No position holds two containers, and no two overlapping positions are both filled.
3. No container is in a position that doesn't accept its size or its weight.
4. No stretch of the fuselage carries more than its limit.
5. Every container is either in exactly one position or named as left behind.
6. A margin is never reported as larger than it is.
7. The planner is never told that no plan, or no heavier plan, exists when one does.

## Other rules that a user would notice
- A limit may be met exactly: a weight may equal its limit, and the center of gravity may be on the outline.
- Overlap isn't passed on. If A overlaps B and B overlaps C, then A and C may both be filled.
- Names and sizes are compared exactly, including their case. A container whose size no position accepts is left behind, and isn't a mistake in the input.
- A name or a size may be in any script, but is refused if it has an invisible character, such as a zero-width space or joiner, or any space but the plain one.
- A fuel table that's out of order is refused, and not sorted. So is fuel beyond either end of the table.
- An outline may have steps and notches, and may repeat its first corner at the end, but it may not cross or touch itself.
- A reason for leaving a container says why it can't be added to the plan as printed. Another plan might carry it in place of something else.
- The sheet's CG is rounded to the nearest millimeter, and its balance margins are rounded down. So a CG and a margin may add up to 1 mm less than the edge.
- Where a burn crosses a notch in the outline, it's called too far forward or aft of the part on either side of the notch, and the fuel that's named is within a kilogram of a moment when it's outside.
- At exactly the weight of a step in the outline, a margin is measured to the edge just above the step or just below it, so it can be smaller than the distance along the step.
- The takeoff weight is compared with the envelope's highest point. Where the top slopes, less weight than that can be added at the same center of gravity.
