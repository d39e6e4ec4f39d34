# Notes

## Rules that must always hold
1. The arm never moves while water is being delivered.
2. Recorded doses, counting interrupted ones at full size, never exceed a bottle's capacity, and no
   bottle overflows.
3. A dose is called good only if the liquid sensor stayed wet throughout it.
4. Until the sampler stops, each whole interval of flow gives one dose or one missed sample, and
   every dose is recorded once, against the bottle that it went into. With `--start`, only a storm's
   flow counts, so a storm is never shown as more than fully covered.
5. A good dose is within 3% plus 2 mL of its size, whatever the lift and the battery. That size is
   `--flush` for a first flush, and `--dose` for every other dose.
6. The interval doubles as bottles run short, and never changes within a bottle.
7. The pump is never left running, the battery never dies in the middle of a sample, and a long
   record takes no more memory than a short one.
8. No bottle ever holds water from two storms, or a first flush and any other dose.
9. With `--start`, the pump runs only during a storm. A storm begins at a wake where the flow is
   `--start` or more. It ends at the first wake that's `--hold` minutes or more after the flow was
   seen below `--stop`, if every wake since, this one included, saw it below too. A wake that finds
   the battery too low neither begins nor ends one.
10. The list of storms always says when a storm's flow was cut short, and at what time.
11. No reading in the record is skipped without a warning, unless it's commented out.

## Other rules

### Samples
- The sampler doesn't wake at the record's first reading. Without `--start`, its first sample comes
  after one whole interval.
- If several samples fall due before the sampler can take one, it takes one and counts the rest as
  missed. A missed sample takes no room, and isn't made up later.
- Samples that are still due when the record ends, or when the battery stops the sampler, are missed
  too. They're in the table, but `--verbose` has no line for them.
- Water that comes too late to measure isn't poured, and the sample is missed. That starts between
  7.7 and 9.1 m of lift.
- A dose that isn't complete after four pulses of the pump for each milliliter is interrupted, like
  one that meets air. An interrupted dose isn't taken again, and takes a whole dose's room even if
  no water left the spout.

### Bottles, storms and the battery
- A closed bottle counts as used when the interval is set, however little it holds. A large storm
  can still use every bottle.
- A sample that's due at the wake that ends a storm is still taken. If that wake closes the last
  bottle, the bottles ran out at that minute, and it's also listed under Ended.
- The battery's reserve for a dose is about 210 mAh with the default settings, and 7 mAh more for
  each 100 mL. Seeing the flow costs no charge.

### Rounding
- The flow, `--start` and `--stop` are rounded to liters a second with halves up, however far apart
  the readings are. A flow that's under a half by less than a part in a trillion counts as the half.
  The options' ranges, and that `--stop` is no more than `--start`, are checked before rounding.
- A storm's flow and its intervals go by the flow meter, which reads whole liters. That flow is
  listed to the nearest m³, with halves up.
- Flow is added up in floating point, so a century's total can be off by a few parts in a billion,
  and a total that ends in half a m³ may be rounded either way.

### The record and the simulation
- A record may span a century, with flows up to 100,000 m³/s, which keeps the flow meter in range.
- A line may have 65,536 bytes with its ending, which keeps memory fixed. A longer one makes the
  record unreadable, whatever is in it. Lines are split and numbered by their LFs, so a larger
  record whose lines all end with CR alone exits with 2, as one line that's too long.
- White space at either end of a line, CR included, is ignored.
- After a mistake in the record no table is printed, though `--verbose` may have printed samples.
- The creek rises by half the square root of its flow, in meters, and holds its level during a
  sample. It always covers the strainer, and a flood that reaches the sampler only brings the lift
  to 0.
- The command can't simulate faulty hardware.
- The same record, options and seed always give the same output.
