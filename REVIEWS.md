# Reviews

## 2027-01-06, at 96b9a5e (after `--pounds`)
**No bug found.**

### What was tried, on the built program
- 20,000 drawn small flights, against a separate brute force in exact fractions. They had stepped, notched and star-shaped envelopes, ties, limits met exactly and every kind of instruction. The plan, the exit code, the names left behind, the balance and weight margins and the last line were right. The one disagreement was the model's mistake: it missed a notch that the program caught.
- The same flights with `--pounds`, against a separate conversion of every figure, with "kg" in the names.
- About 100 wide-body flights built around a known safe load: plain, all must-fly and with nine priorities. The whole load was found each time. On 60 overbooked ones, no container was left that could have pushed less urgent ones out of its way.
- About 120 more, mostly limited by balance. Those with a plan were planned again with parts of it fixed, must-fly or urgent. See the first gap below.
- Files that were cut short, doubled, nested, swapped, linked or piped; repeated, null and misspelled fields; odd numbers, names and options; and a full disk. Each was read rightly, or ended with a message and the right exit code.
- With nine priorities, 3,000 containers took 13 s, and 100,000 took 34 s.

### For the owner to decide
README.md or NOTES.md allows each of these, but each could hurt a user.

1. **Fixing containers where the program itself put them can give NO SAFE PLAN.** Take `aircraft(15, 17, 38_400)` and `flight(30)` from test/large_flights.py. All 30 containers are loaded, 77,558 kg. Now fix three where that plan has them: C4 in M13L, C10 in G12 and C11 in G10. The answer is NO SAFE PLAN, exit code 3, with "More --effort might." Fixing C4 alone leaves 5,658 kg behind. With the three fixed, `--effort 3` loads all 30 again, and so does making the rest must-fly.

   This happened in 5 of 120 such tries, on aircraft that are far out of balance when empty. In one it still happened at `--effort 10`: `aircraft(15, 17, 38_700)` and `flight(36)`, with the last seven rows of its plan fixed. Is that good enough for planning again in mid-loading? And should a search that gave up have the same title and exit code as a flight that's impossible?
2. **A pallet that straddles a stretch's end may count for nothing.** In examples/feeder.json, move BC's `arm_mm` to 11,050. Fix a 3,000 kg PAG in BC and a 1,200 kg AKE in A, and add AKEs of 1,500 and 1,000 kg. Stretch Forward, which ends at 11,000 mm, shows 1,200 kg of cargo and 2,400 kg to spare, though about half the pallet is in it. The sheet gives no hint. The owner has already settled this rule.
3. **A forgotten overlap isn't noticed.** Take "BC" out of CD's `overlaps` in examples/feeder.json, and two 2,000 kg PAGs go in BC and CD, though both still cover C. Should two positions that overlap the same third one draw a warning?
4. **Look-alike ids pass the check for a container that's listed twice.** AKE1 with a Latin A and with a Cyrillic one are both loaded, so the balance may count a container that doesn't exist. The owner has already settled this rule too.
5. **In pounds, a sheet can seem to contradict itself.** Give the feeder an envelope from 12,900 to 23,000 kg and 11,700 to 12,400 mm, and fly it empty from 4,200 down to 900 kg of fuel. The sheet says that it's inside until landing, with 1,984 lb, and then warns that it's inside "only down to 1,985 lb". An empty stretch has a limit of 7,937 lb and a margin of 7,936. Both err on the safe side, and follow from the open question in NOTES.md.

Two other named gaps were tried, and neither is unsafe. At exactly a step's weight, a balance margin was 37 mm where 437 mm is true. And 33 must-fly containers for 32 positions get "More --effort might", though no effort could help.

## 2027-01-06, at 4c947ad (a second look at the same code)
**No bug found.**

### What was tried, on the built program
- 36 full loads, each known to be safe, on a 119-position aircraft with three layouts on each deck, positions that take two sizes, and limits that fall toward the ends. Each was loaded whole, both plain and all must-fly.
- 80 large flights with a lowest weight that needs ballast, a notched envelope, 30 nested stretches, or only empty and full containers. Drawn priorities, two of the loaded containers made must-fly, and closing the unused positions never lost a plan. The last two changed the cargo by at most 413 kg. Moving the datum to mid-fuselage changed no placement or least margin. For the 14 flights with no plan, a separate search found none either.
- 3,000 feeder flights, whose balance margins were compared with every other arrangement of the same cargo. See the first gap below.
- Fuel tables of up to 16,001 entries, and outlines of 500 corners. None took over 11 s.
- Wide, combining and right-to-left names; UTF-16; a byte-order mark with CR LF; weights such as 1.200 and 1.000; a field repeated through an escape; a million open brackets; and no positions, cargo or fuel. Each was read rightly or refused.

### For the owner to decide
Nothing in SPEC.md, README.md or NOTES.md rules these out, but each could hurt a user. All use examples/feeder.json, with 4,200 kg of fuel at takeoff and 800 kg at landing.

1. **A small flight can be planned at the envelope's edge for no gain.** Fly a 1,000 kg PAG, and AKEs of 300, 1,150 and 1,400 kg. They go in CD, E, A and B, with a forward margin of 4 mm and "WARNING: the aircraft stays inside the envelope only down to 521 kg of fuel." `--effort 1000` gives the same sheet. Fixed in BC, E, A and D, the same cargo has a least margin of 228 mm, and no warning. In 150 of the 3,000 flights, another arrangement had over 100 mm more. README.md promises only to move the balance "toward the middle", but it also says that a small flight is searched exhaustively, and the sheet gives no hint of a safer arrangement. Should a small flight get the best balanced of its equally good plans?
2. **A stretch that covers no position is accepted, so a slip in typing removes its limit.** Give Forward's ends in centimeters, as 500 and 1,100. Fly a 3,000 kg PAG, and AKEs of 1,200, 1,500 and 1,000 kg. All are loaded, with exit code 0, and 4,200 kg is where 3,600 kg was meant to be the most. The only sign is Forward's row, with those ends and no cargo. Should such a stretch be refused, as an overlap with an unknown position is?
3. **NO SAFE PLAN's only cause can be the wrong one.** Fix a 1,000 kg AKE in E, and make two 2,000 kg PAGs must-fly. The sheet says "With only the fixed containers, the center of gravity is too far aft", which is true, but isn't why there's no plan. There's room for just one PAG, and that isn't said. Freeing the AKE still gives no plan, while letting one PAG be left gives a plan with the AKE still in E. A planner might have the AKE unloaded for nothing.
4. **A pallet may be put on floor that's all closed.** Close B, C and D, and fly a 2,000 kg PAG. It goes in BC, under the line "Closed positions: B, C, D." README.md gives this rule. It suits a broken lock, but someone who closes positions for a damaged floor gets no warning.
