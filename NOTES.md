# Notes

## Open questions about the spec
- **What lies between two entries of the fuel table?** The table gives balance points, so the balance point is taken to move in a straight line from one entry to the next. A manual that interpolates the fuel's moment gives slightly different figures, and needs closer entries here.
- **Where does the burn end?** At the flight's landing fuel. Reserves below that, and taxi fuel above the takeoff fuel, are only covered if the planner includes them in those two figures.
- **What counts toward a stretch?** Cargo only. A position has one distance and no length, so its container counts in full if that distance is in the stretch, ends included, and otherwise not at all.
- **Which containers stay when not all can go?** The spec gives no priorities, so the plan carries as much weight as it can.

## Rules that must always hold
1. The center of gravity is inside the envelope at every moment from takeoff to landing, including between the fuel table's entries and between the envelope's corners.
2. No position holds two containers, and no two overlapping positions are both filled.
3. No container is in a position that doesn't accept its size or its weight.
4. No stretch of the fuselage carries more than its limit.
5. Every container is either in exactly one position or named as left behind.
6. A margin is never reported as larger than it is.
7. The planner is never told that no plan, or no heavier plan, exists when one does.
