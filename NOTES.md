# Notes

## Open questions about the spec
- **When are bottles "short"?** We double the interval each time the bottles that are left have
  halved: with 12, 6, 3 and 1 left. That covers 68 bottles' worth of flow with 24. A larger storm
  still runs the rack out.
- **Is an interrupted dose taken again?** We say no. Part of it is already in the bottle, so a
  second one would give that moment too much weight, and cost room and battery.
- **May a bottle be filled to the brim?** We say no. Doses are estimates, so a tenth of each bottle
  is kept free.
- **Should it try less hard when no water comes?** We make three tries and two long purges every
  time, since a lift that's too high looks like a leaf. That can spend the battery before the creek
  rises within reach: records/storm.csv with `--hose 12 --height 9.8 --interval 200 --leaves 0`
  stops at 6:07 with no dose, just before the peak. It could try only once after several misses in
  a row, at the cost of clearing a stubborn leaf later.
- **Should a dose that's interrupted before any water leaves the spout take up room?** We say yes,
  as the spec counts interrupted doses at full size. With one dose to a bottle, that leaves a bottle
  empty. It could be called missed instead.
- **Must it cope with faulty hardware?** We say no, and the command can't simulate any. With a
  sensor that's stuck dry, one sample pours up to a liter through the default hose, and is recorded
  as missed. Doses are still called good when the hose is a meter off (30% wrong), when a worn tube
  moves 5% less (6% too large), or when pulses are timed 5% off (4% wrong at 8 m). It could stop
  after several misses in a row, take a calibration for the tube, and average the last few pulses.

## Rules that must always hold
1. The arm never moves while water is being delivered.
2. Recorded doses, counting interrupted ones at full size, never exceed a bottle's capacity.
3. A dose is called good only if the liquid sensor stayed wet throughout it.
4. Every dose is recorded once, against the bottle that it went into, and every other sample that
   falls due before the sampler stops is recorded as missed.
5. A good dose is within 3% plus 2 mL of the size that I asked for, whatever the lift and the
   battery, and no bottle overflows.
6. The interval doubles as bottles run short, and never changes within a bottle.
7. The pump is never left running, the battery never dies in the middle of a sample, and a long
   record takes no more memory than a short one.

## Other rules
- The first sample is taken after one whole interval, and not at the start of the record.
- If several samples fall due before the sampler can take one, it takes one and counts the rest as
  missed. A missed sample takes no room, and isn't made up later.
- Samples that are still due when the record ends, or when the battery stops the sampler, are missed
  too. They're in the table, but `--verbose` has no line for them. Any that would have fallen due
  after the sampler stopped aren't counted.
- A dose stops at the first sign of air. One that isn't complete after four pulses of the pump for
  each milliliter is also called interrupted.
- Water that comes too late to measure isn't poured, and the sample is missed. That starts between
  7.7 and 9.1 m of lift: at about 9 m on a fresh battery, and under 8 m on one that's nearly flat.
- The sampler powers down for good when its bottles are full, or when the battery might not last
  through the worst possible sample, which is about 210 mAh with the default settings.
- The creek rises by half the square root of its flow, in meters, and holds its level during a
  sample. It always covers the strainer, and a flood that reaches the sampler only brings the lift
  to 0.
- The same record, options and seed always give the same output.
- A record may span a century, with flows up to 100,000 m³/s, which keeps the flow meter in range. A
  line may have 65,536 bytes with its ending, which keeps memory fixed. A longer one makes the
  record unreadable.
- A line ends with LF or CR LF. A CR alone doesn't end one, or end a comment.
- Flow is added up in floating point, so a century's total can be off by a few parts in a billion.
- After a mistake in the record no table is printed, though `--verbose` may have printed samples.
