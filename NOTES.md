# Notes

## Open questions about the spec
- **When are bottles "short"?** We double the interval each time the bottles that are left have
  halved: with 12, 6, 3 and 1 left. That covers 68 bottles' worth of flow with 24. A larger storm
  still runs the rack out.
- **Is an interrupted dose taken again?** We say no. Part of it is already in the bottle, so a second
  one would give that moment too much weight, and cost room and battery.
- **May a bottle be filled to the brim?** We say no. Doses are estimates, so a tenth of each bottle is
  kept free.

## Rules that must always hold
1. The arm never moves while water is being delivered.
2. Recorded doses, counting interrupted ones at full size, never exceed a bottle's capacity.
3. A dose is called good only if the liquid sensor stayed wet throughout it.
4. Every dose is recorded once, against the bottle that it went into.
5. A good dose is the size that I asked for, whatever the lift, and no bottle overflows.
6. The interval doubles as bottles run short, and never changes within a bottle.
7. The pump is never left running, the battery never dies in the middle of a sample, and a long
   record takes no more memory than a short one.
