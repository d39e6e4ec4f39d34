# Notes

## Open questions about the spec
- **Should a flow that's a hair under a half round down?** One within a part in a trillion counts
  as the half, so that true halves survive floating point. It takes a huge, almost level flow to
  show: `0,1000.001` `2000000,1000` with `--start 1000.001 --hold 0 --interval 1000000000` ends its
  storm at 16666:43, where exact arithmetic gives 16666:41. We keep that answer, since the ticket
  asks only about exact halves and wants the rest unchanged.

## Rules that must always hold
1. The arm never moves while water is being delivered.
2. Recorded doses, counting interrupted ones at full size, never exceed a bottle's capacity.
3. A dose is called good only if the liquid sensor stayed wet throughout it.
4. Every dose is recorded once, against the bottle that it went into, and every other sample that
   falls due before the sampler stops is recorded as missed.
5. A good dose is within 3% plus 2 mL of the size that I asked for, whatever the lift and the
   battery, and no bottle overflows. That size is `--flush` for a first flush, and `--dose` for
   every other dose.
6. The interval doubles as bottles run short, and never changes within a bottle.
7. The pump is never left running, the battery never dies in the middle of a sample, and a long
   record takes no more memory than a short one.
8. No bottle ever holds water from two storms, or a first flush and any other dose.
9. With `--start`, the pump runs only during a storm. A storm begins at a wake where the flow is
   `--start` or more. It ends at the first wake that's `--hold` minutes or more after the flow was
   seen below `--stop`, if every wake since, this one included, saw it below too. A wake that finds
   the battery too low neither begins nor ends one.
10. Each whole interval of a storm's flow gives one dose or one missed sample, so a storm is never
    shown as more than fully covered.
11. The list of storms always says when a storm's flow was cut short, and at what time.
12. No reading in the record is skipped without a warning, unless it's commented out.

## Other rules
- The interval doubles each time the bottles that are left have halved: with 12, 6, 3 and 1 left.
  Closed bottles count as used, however little they hold. A large storm can still run the rack out.
- A tenth of each bottle is kept free, since doses are estimates.
- An interrupted dose isn't taken again. It takes a whole dose's room, even if no water left the
  spout.
- A sample gets three tries and two long purges, however many were missed before it.
- The sampler needn't cope with faulty hardware, and the command can't simulate any.
- Without `--start`, the first sample is taken after one whole interval, and not at the start of the
  record.
- The sampler doesn't wake at the first reading or during a sample, so it doesn't see the flow then.
  Seeing the flow costs no charge.
- The flow, `--start` and `--stop` are rounded to the nearest liter a second, with halves up,
  however far apart the readings are. A flow that's short of a half by under a part in a trillion
  counts as the half. The options' ranges, and that `--stop` is no more than `--start`, are checked
  before rounding.
- A storm's first flush is an ordinary sample but for its size, which is `--flush`, or else
  `--dose`. Its bottle is closed even if it was interrupted or missed, and it covers no flow.
- `--flush` needs `--start`. It's a whole number from 50 to 10000. One that's more than nine tenths
  of `--bottle` exits with 2.
- A storm's intervals count from the flow meter's reading at the wake that begins it. A sample
  that's due at the wake that ends it is still taken, and a part interval is dropped. Between
  storms, no sample falls due or is missed.
- When a storm ends, the open bottle is closed if it has any dose or missed sample. Closing the last
  bottle means that the bottles ran out at that minute.
- If the wake that ends a storm also uses up the last bottle, that minute is listed under Ended.
- A storm's flow goes by the flow meter, which reads whole liters. It's listed to the nearest m³,
  with halves up.
- If several samples fall due before the sampler can take one, it takes one and counts the rest as
  missed. A missed sample takes no room, and isn't made up later.
- Samples that are still due when the record ends, or when the battery stops the sampler, are missed
  too. They're in the table, but `--verbose` has no line for them. Any that would have fallen due
  after the sampler stopped aren't counted.
- A dose stops at the first sign of air. One that isn't complete after four pulses of the pump for
  each milliliter is also called interrupted.
- Water that comes too late to measure isn't poured, and the sample is missed. That starts between
  7.7 and 9.1 m of lift: at about 9 m on a fresh battery, and under 8 m on one that's nearly flat.
- The sampler powers down for good when its bottles run out, or when the battery might not last
  through its next sample at its worst. That's about 210 mAh with the default settings, and 7 mAh
  more for each 100 mL. This reserve covers just the next sample, which is a first flush between
  storms and an ordinary dose during one.
- The creek rises by half the square root of its flow, in meters, and holds its level during a
  sample. It always covers the strainer, and a flood that reaches the sampler only brings the lift
  to 0.
- The same record, options and seed always give the same output.
- A record may span a century, with flows up to 100,000 m³/s, which keeps the flow meter in range. A
  line may have 65,536 bytes with its ending, which keeps memory fixed. A longer one makes the
  record unreadable, whatever is in it. So a record of more than that size whose lines all end with
  CR alone exits with 2, as one line that's too long.
- White space at either end of a line, CR included, is ignored. Lines are numbered by their LFs.
- Flow is added up in floating point, so a century's total can be off by a few parts in a billion,
  and a total that ends in half a m³ may be rounded either way.
- After a mistake in the record no table is printed, though `--verbose` may have printed samples.
