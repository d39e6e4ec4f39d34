# Reviews

## 2027-01-09, after `--flush` was added
**No bug was found.**

### What was tried
- 10,000 random runs with storms, checked against a separate script in exact fractions: the flow
  where each storm begins and ends, its bottles, one sample for each interval, the covered flow, each
  dose's size, and that `--verbose` agrees with the table. None differed.
- 30,000 runs aimed at accuracy, with hoses of 1 to 30 m, the highest lifts, flushes of 50 mL to 10
  liters, the tightest bottles, and batteries just above the reserve. None crashed or overflowed, and
  the worst error was under 60% of the 3% plus 2 mL that's allowed.
- The edges and odd spellings of `--flush` and other options, the 16 given cases, and README.md's
  examples.
- Records with a byte order mark, CR LF, CR alone, `nan`, `-0`, a NUL, extra columns, a second record
  inside, and the longest line. Also a link, a folder, a full disk, and the program's own output.
- A century at 1 and at 100,000 m³/s, and five million readings. The slowest took about 2 seconds.

### For the owner to decide
Each of these follows a ticket or NOTES.md, but could hurt a user. The likeliest come first.

1. **A storm that outlasts the sampler looks fully covered.** Its Flow m3 ends where the sampler
   stopped. `records/storm.csv --start 3 --dose 750 --leaves 0` lists 67000 of 67123 m³ as covered.
   Without `--dose 750`, the same storm is listed at 147054 m³, so under half of it was covered. The
   signs are the `-` under Ended and the lines below the list. Should the row say that it's partial?
2. **A large flush is usually interrupted, and isn't taken again.** With the default leaves, on
   `0,4` and `1,4` with `--start 3 --bottle 20000` and seeds 1 to 500, the flush was good 95% of the
   time at 200 mL, 89% at 750 mL, 51% at 5 liters and 27% at 10 liters.
   `records/storm.csv --start 3 --flush 10000 --bottle 20000` gets 1299 mL. It's rightly listed as
   interrupted, but should README.md warn of the odds?
3. **The sampler doesn't see the creek while it pours, so a long flush can hide a storm.** Take
   `0,5` `1,5` `2,0` `5,0` `6,5` `7,5` `8,0` `30,0`, with
   `--start 3 --hold 0 --bottle 20000 --height 8 --leaves 0`. It lists two storms, each with a flush.
   With `--flush 10000` it lists one, from 0:01 to 0:08. It only matters for changes that last a few
   minutes.
4. **A large flush's reserve can cost a whole storm** (NOTES.md's second question).
   `records/storm.csv --start 3 --bottle 12000 --battery 890 --leaves 0` gets 23 good doses. With
   `--flush 10000`, it powers down at 0:01 on a full battery, and prints "No storm began." above the
   line about the battery. Should a battery that can't cover one flush be refused at the start?
5. **Missed flushes can spend the whole rack.** If `--start` is reached while the creek is still out
   of reach, each storm closes an empty bottle. A flow that swings between 0 and 3 every ten minutes,
   with `--start 3 --hold 0 --hose 12 --height 11 --battery 20000`, closes all 24 with no water.
6. **Some damaged records are taken without a warning.** One whose last line, `240,12`, is cut to
   `240,1` gives a tenth of the flow. One whose lines end with CR alone is refused, unless its first
   reading has a comment: `0,1 # a\r10,1\r20,5\r` exits with 0, and reports no flow.

NOTES.md's first question stands too: `--flush 901` is refused with the default bottle, though the
ticket allows up to 10000. The message says why. Faulty hardware can't be tried through the command.

## 2027-01-09, a second review
**One bug was found. It's small, and needs a rare record.**

### The bug: on a long, steady fall, a storm can end a minute early, or be split in two

    printf '0,18\n36000,0\n36100,0\n' | tmp/main --start 0.001 --interval 1000000

- **The right answer** under Ended is 601:00. At minute 35999 the flow is exactly 0.0005 m³/s.
  NOTES.md rounds halves up, so that's 1 liter a second, which isn't below `--stop`. The flow is
  first below it at 600:00, and rule 9 ends the storm 60 minutes later.
- **The program** lists 600:59. Adding the reading `18000,9`, which lies on the same straight line
  and so changes no flow, makes it list 601:00.

With a short `--hold`, that minute can make a storm that the rule doesn't:

    printf '0,18\n36000,0\n36060,18\n' | tmp/main --start 1 --stop 0.001 --hold 1 --interval 1000000

- **The right answer** is one storm, still under way, in bottles 1-6. Only the wake at 600:00 is
  below `--stop`, and `--hold 1` takes two. That's what it lists with `18000,9` added.
- **The program** ends the storm at 600:00, begins another at 600:04, and spends bottle 7 on a flush.

Of 6,841 falls that were built to land on an exact half, 8 went wrong. All 8 had a `--stop` of
0.001, and 25 days or more between two readings.

### What else was tried
None of this showed a bug.
- 4,000 random runs without `--start`, some with 1000 leaves, a creek out of reach or a 1 mAh
  battery. Their total flow and their count of samples were checked in exact fractions. Each was run
  again shifted in time, with readings added on its lines, without its last reading, and without
  `--verbose`, and the answers agreed. No bottle overflowed, or held water without a dose. Bottles
  with interrupted doses were estimated to within 3% plus 2 mL a dose, and lifts to within 0.25 m.
- About 1,500 storms that begin with the flow meter on a half liter, and whose flow is exactly one
  interval or ends in half a m³.
- Input sent a byte at a time, from a terminal, and from a named pipe. Pipes that don't block, or
  that stall for two minutes, at either end. Signals while it waits and while it works, a closed
  input or output, odd file names, and a record that's replaced or emptied during a run.
- 40 odd spellings of a minute or a flow, UTF-16, repeated options, and the limits of `--seed`.
- The lifts at which samples start to be missed, and the largest battery spent on missed samples,
  which took about 2 seconds. A century at 1e-320 m³/s took 22 seconds, but no creek has that flow.
- The drift in the total flow, which stays within what NOTES.md allows: 10 m³ in a century at
  12.34567 m³/s.

### For the owner to decide
The first review's six gaps stand. These could hurt a user too.

1. **A listed time can be minutes before the water was drawn.** It's when the sample began, before
   any purge, rinse or retry. `0,20` `25,20` with `--hose 30 --seed 3 --verbose` lists a good dose at
   0:12, which is also bottle 1's Last. That sample keeps the sampler busy past 0:18, and the dose is
   poured near its end. Should First and Last give the time of the pour?
2. **A small flush can begin a storm that the battery can't sample** (NOTES.md's second question).
   `0,4` `600,4` with `--start 3 --flush 50 --dose 5000 --bottle 6000 --battery 500` takes the flush,
   and powers down at 0:02 with 27 of 500 mAh used. Like the first review's fourth gap, this could be
   refused at the start.
3. **A dose that's interrupted before any water leaves the spout can close an empty bottle,** where
   a bottle holds one dose. `records/storm.csv --dose 750` does so for 12 of the seeds from 1 to 500,
   such as 85. That follows a rule that's settled, and the row rightly shows 0 mL.
