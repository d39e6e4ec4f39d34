# Reviews

## 2027-01-09, after `--flush` was added
**No bug was found.**

### What was tried
- 10,000 random runs with storms, checked against a separate script in exact fractions: the flow
  where each storm begins and ends, its bottles, one sample for each interval, the covered flow, each
  dose's size, and that `--verbose` agrees with the table. None differed.
- 30,000 runs aimed at accuracy, with hoses of 1 to 30 m, the highest lifts, flushes of 50 mL to 10
  liters, the tightest bottles, and batteries just above the reserve. None crashed or overflowed, and
  the worst error was under 60% of the 3% plus 2 mL that's allowed.
- The edges and odd spellings of `--flush` and other options, the 16 given cases, and README.md's
  examples.
- Records with a byte order mark, CR LF, CR alone, `nan`, `-0`, a NUL, extra columns, a second record
  inside, and the longest line. Also a link, a folder, a full disk, and the program's own output.
- A century at 1 and at 100,000 m³/s, and five million readings. The slowest took about 2 seconds.

### For the owner to decide
Each of these follows a ticket or NOTES.md, but could hurt a user. The likeliest come first.

1. **A storm that outlasts the sampler looks fully covered.** Its Flow m3 ends where the sampler
   stopped. `records/storm.csv --start 3 --dose 750 --leaves 0` lists 67000 of 67123 m³ as covered.
   Without `--dose 750`, the same storm is listed at 147054 m³, so under half of it was covered. The
   signs are the `-` under Ended and the lines below the list. Should the row say that it's partial?
2. **A large flush is usually interrupted, and isn't taken again.** With the default leaves, on
   `0,4` and `1,4` with `--start 3 --bottle 20000` and seeds 1 to 500, the flush was good 95% of the
   time at 200 mL, 89% at 750 mL, 51% at 5 liters and 27% at 10 liters.
   `records/storm.csv --start 3 --flush 10000 --bottle 20000` gets 1299 mL. It's rightly listed as
   interrupted, but should README.md warn of the odds?
3. **The sampler doesn't see the creek while it pours, so a long flush can hide a storm.** Take
   `0,5` `1,5` `2,0` `5,0` `6,5` `7,5` `8,0` `30,0`, with
   `--start 3 --hold 0 --bottle 20000 --height 8 --leaves 0`. It lists two storms, each with a flush.
   With `--flush 10000` it lists one, from 0:01 to 0:08. It only matters for changes that last a few
   minutes.
4. **A large flush's reserve can cost a whole storm** (NOTES.md's second question).
   `records/storm.csv --start 3 --bottle 12000 --battery 890 --leaves 0` gets 23 good doses. With
   `--flush 10000`, it powers down at 0:01 on a full battery, and prints "No storm began." above the
   line about the battery. Should a battery that can't cover one flush be refused at the start?
5. **Missed flushes can spend the whole rack.** If `--start` is reached while the creek is still out
   of reach, each storm closes an empty bottle. A flow that swings between 0 and 3 every ten minutes,
   with `--start 3 --hold 0 --hose 12 --height 11 --battery 20000`, closes all 24 with no water.
6. **Some damaged records are taken without a warning.** One whose last line, `240,12`, is cut to
   `240,1` gives a tenth of the flow. One whose lines end with CR alone is refused, unless its first
   reading has a comment: `0,1 # a\r10,1\r20,5\r` exits with 0, and reports no flow.

NOTES.md's first question stands too: `--flush 901` is refused with the default bottle, though the
ticket allows up to 10000. The message says why. Faulty hardware can't be tried through the command.
