// When storms begin and end, which bottles they get, and how they're listed.
import server/scenarios
import /src/firmware/cycle
import /src/firmware/rig { HoseMeters }
import /src/main { with_tool }
import /src/simulation/machine { Leaves }
import ./helpers { Percent, ShortInterval, SmallBattery }
import ./model { Model, Plan }
import ./output { printed, run_sampler }

test "a dry week before the storm spends no bottle" with scenarios {
  input = "0,0.2\n10080,0.2\n10140,2\n10200,8\n10440,2\n10620,0.2\n12000,0.2\n"
  with_tool(() => {
    expect printed("--start 1.1 --stop 0.5 --interval 5000 --leaves 0", input) == """
      Bottle   First    Last  Every m3  Good  Interrupted  Missed  Estimated mL  Actual mL
           1  168:30  168:30     flush     1            0       0           200        199
           2  169:14  169:59      5000     4            0       0           800        799
           3  170:09  170:43      5000     4            0       0           800        799
           4  170:56  171:37      5000     4            0       0           800        797
           5  171:52  172:47      5000     4            0       0           800        797
           6  173:11  175:14      5000     4            0       0           800        798
           7  177:28  177:28      5000     1            0       0           200        199

      Storm   Began   Ended  Bottles  Flow m3  Covered m3
          1  168:30  177:31      1-7   105042      105000

      The record ended with 17 of the bottles still open.
      Flow: 243360 m3 in all, 105000 m3 of it covered by good doses.
      Battery: 675 of 7000 mAh used.

      """
  })
}

test "it says when no storm began" with scenarios {
  input = "0,0.2\n600,0.9\n1440,0.2\n"
  with_tool(() => {
    expect printed("--start 1 --leaves 0", input) == """
      Bottle  First  Last  Every m3  Good  Interrupted  Missed  Estimated mL  Actual mL

      No storm began.

      The record ended with 24 of the bottles still open.
      Flow: 47520 m3 in all, 0 m3 of it covered by good doses.
      Battery: 5 of 7000 mAh used.

      """
  })
}

test "each storm has its own bottles, and one that's unused isn't closed" with scenarios {
  input = "0,2\n5,2\n6,0\n20,0\n21,2\n55,2\n56,0\n70,0\n71,2\n75,2\n76,0\n90,0\n"
  with_tool(() => {
    expect printed("--start 1 --hold 0 --leaves 0", input) == """
      Bottle  First  Last  Every m3  Good  Interrupted  Missed  Estimated mL  Actual mL
           1   0:01  0:01     flush     1            0       0           200        199
           2   0:21  0:21     flush     1            0       0           200        199
           3   0:30  0:55      1000     4            0       0           800        800
           4   1:11  1:11     flush     1            0       0           200        200

      Storm  Began  Ended  Bottles  Flow m3  Covered m3
          1   0:01   0:06        1      540           0
          2   0:21   0:56      2-3     4140        4000
          3   1:11   1:16        4      540           0

      The record ended with 20 of the bottles still open.
      Flow: 5460 m3 in all, 4000 m3 of it covered by good doses.
      Battery: 204 of 7000 mAh used.

      """
  })
}

test "a bottle with only missed samples is closed too" with scenarios {
  input = "0,0\n9,0\n10,1\n40,1\n41,0\n99,0\n100,36\n110,36\n111,0\n130,0\n"
  with_tool(() => {
    expect printed("--start 1 --hold 5 --hose 12 --height 10.5 --interval 1500 --leaves 0", input)
      == """
        Bottle  First  Last  Every m3  Good  Interrupted  Missed  Estimated mL  Actual mL
             1      -     -     flush     0            0       1             0          0
             2      -     -      1500     0            0       1             0          0
             3   1:40  1:40     flush     1            0       0           200        199
             4   1:42  1:48      1500     4            0       7           800        798
             5   1:50  1:50      1500     1            0       3           200        199

        Storm  Began  Ended  Bottles  Flow m3  Covered m3
            1   0:10   0:46      1-2     1830           0
            2   1:40   1:57      3-5    22680        7500

        The record ended with 19 of the bottles still open.
        Flow: 25620 m3 in all, 7500 m3 of it covered by good doses.
        Battery: 555 of 7000 mAh used.

        """
  })
}

test "--verbose prints when storms begin and end" with scenarios {
  input = "0,0.5\n10,2\n20,2\n21,1\n50,1\n51,0.5\n60,0.5\n61,1.5\n70,1.5\n71,0.5\n100,0.5\n101,1.999\n110,1.999\n111,3\n125,3\n"
  with_tool(() => {
    expect printed("--start 2 --stop 1 --hold 10 --verbose --leaves 0", input) == """
      0:10 storm 1 began
      0:10 bottle 1: good, 200 mL in 24.8 turns at a lift of 4.3 m
      0:19 bottle 2: good, 200 mL in 24.8 turns at a lift of 4.3 m
      0:33 bottle 2: good, 200 mL in 25.3 turns at a lift of 4.5 m
      0:50 bottle 2: good, 200 mL in 25.3 turns at a lift of 4.5 m
      1:08 bottle 2: good, 200 mL in 25.1 turns at a lift of 4.4 m
      1:21 storm 1 ended
      1:51 storm 2 began
      1:51 bottle 3: good, 200 mL in 24.4 turns at a lift of 4.1 m
      1:57 bottle 4: good, 200 mL in 24.4 turns at a lift of 4.1 m
      2:03 bottle 4: good, 200 mL in 24.4 turns at a lift of 4.1 m
      Bottle  First  Last  Every m3  Good  Interrupted  Missed  Estimated mL  Actual mL
           1   0:10  0:10     flush     1            0       0           200        199
           2   0:19  1:08      1000     4            0       0           800        798
           3   1:51  1:51     flush     1            0       0           200        200
           4   1:57  2:03      1000     2            0       0           400        399

      Storm  Began  Ended  Bottles  Flow m3  Covered m3
          1   0:10   1:21      1-2     4575        4000
          2   1:51      -      3-4     2520        2000
      Storm 2 hadn't ended by 2:05, and its flow is counted only that far.

      The record ended with 21 of the bottles still open.
      Flow: 9719 m3 in all, 6000 m3 of it covered by good doses.
      Battery: 233 of 7000 mAh used.

      """
  })
}

test "--verbose prints a storm's end after the sample at that wake" with scenarios {
  with_tool(() => {
    options = "-v --start 1 --hold 0 --interval 200 --leaves 0"
    expect run_sampler(options, input: "0,1\n4,1\n5,0.5").events == [
      "0:01 storm 1 began",
      "0:01 bottle 1: good, 200 mL in 25.3 turns at a lift of 4.5 m",
      "0:05 bottle 2: good, 200 mL in 25.7 turns at a lift of 4.6 m",
      "0:05 storm 1 ended",
    ]
  })
}

test "closed bottles stretch the interval, and a flush in the last runs the bottles out"
    with scenarios {
  var input = "0,0\n"
  for at in 0..1200 by 100 {
    if at > 0 { input += "{at},0\n" }
    input += "{at + 10},0\n{at + 11},5\n{at + 45},5\n{at + 46},0\n"
  }

  with_tool(() => {
    expect printed("--start 4 --hold 20 --dose 400 --interval 2000 --height 4 --leaves 0", input)
      == """
        Bottle  First   Last  Every m3  Good  Interrupted  Missed  Estimated mL  Actual mL
             1   0:11   0:11     flush     1            0       0           400        401
             2   0:18   0:25      2000     2            0       0           800        801
             3   0:31   0:38      2000     2            0       0           800        801
             4   0:45   0:45      2000     1            0       0           400        400
             5   1:51   1:51     flush     1            0       0           400        400
             6   1:58   2:05      2000     2            0       0           800        800
             7   2:11   2:18      2000     2            0       0           800        799
             8   2:25   2:25      2000     1            0       0           400        400
             9   3:31   3:31     flush     1            0       0           400        399
            10   3:38   3:45      2000     2            0       0           800        799
            11   3:51   3:58      2000     2            0       0           800        798
            12   4:05   4:05      2000     1            0       0           400        399
            13   5:11   5:11     flush     1            0       0           400        399
            14   5:25   5:38      4000     2            0       0           800        802
            15   6:51   6:51     flush     1            0       0           400        401
            16   7:05   7:18      4000     2            0       0           800        801
            17   8:31   8:31     flush     1            0       0           400        401
            18   8:45   8:58      4000     2            0       0           800        801
            19  10:11  10:11     flush     1            0       0           400        400
            20  10:38  10:38      8000     1            0       0           400        400
            21  11:51  11:51     flush     1            0       0           400        400
            22  13:31  13:31     flush     1            0       0           400        400
            23  15:11  15:11     flush     1            0       0           400        400
            24  16:51  16:51     flush     1            0       0           400        400

        Storm  Began  Ended  Bottles  Flow m3  Covered m3
            1   0:11   1:06      1-4    10350       10000
            2   1:51   2:46      5-8    10350       10000
            3   3:31   4:26     9-12    10350       10000
            4   5:11   6:06    13-14    10350        8000
            5   6:51   7:46    15-16    10350        8000
            6   8:31   9:26    17-18    10350        8000
            7  10:11  11:06    19-20    10350        8000
            8  11:51  12:46       21    10350           0
            9  13:31  14:26       22    10350           0
           10  15:11  16:06       23    10350           0
           11  16:51      -       24        0           0
        Storm 11 hadn't ended by 16:51, and its flow is counted only that far.

        The bottles ran out at 16:51.
        Flow: 126000 m3 in all, 62000 m3 of it covered by good doses.
        Battery: 1005 of 7000 mAh used.

        """
  })
}

test "a storm that ends as the bottles run out is listed as ended" with scenarios {
  var input = "0,0\n"
  for at in 0..110 by 5 { input += "{at + 1},2\n{at + 2},0\n{at + 5},0\n" }
  input += "111,2\n130,2\n131,0\n140,0\n"
  options = "--start 1 --hold 0 --interval 100 --flush 300 --leaves 0"
  with_tool(() => {
    expect printed(options, input) == """
      Bottle  First  Last  Every m3  Good  Interrupted  Missed  Estimated mL  Actual mL
           1   0:01  0:01     flush     1            0       0           300        299
           2   0:06  0:06     flush     1            0       0           300        299
           3   0:11  0:11     flush     1            0       0           300        301
           4   0:16  0:16     flush     1            0       0           300        300
           5   0:21  0:21     flush     1            0       0           300        300
           6   0:26  0:26     flush     1            0       0           300        300
           7   0:31  0:31     flush     1            0       0           300        300
           8   0:36  0:36     flush     1            0       0           300        300
           9   0:41  0:41     flush     1            0       0           300        300
          10   0:46  0:46     flush     1            0       0           300        299
          11   0:51  0:51     flush     1            0       0           300        299
          12   0:56  0:56     flush     1            0       0           300        299
          13   1:01  1:01     flush     1            0       0           300        299
          14   1:06  1:06     flush     1            0       0           300        299
          15   1:11  1:11     flush     1            0       0           300        300
          16   1:16  1:16     flush     1            0       0           300        300
          17   1:21  1:21     flush     1            0       0           300        300
          18   1:26  1:26     flush     1            0       0           300        300
          19   1:31  1:31     flush     1            0       0           300        300
          20   1:36  1:36     flush     1            0       0           300        299
          21   1:41  1:41     flush     1            0       0           300        299
          22   1:46  1:46     flush     1            0       0           300        299
          23   1:51  1:51     flush     1            0       0           300        299
          24   2:05  2:05      1600     1            0       0           200        199

      Storm  Began  Ended  Bottles  Flow m3  Covered m3
          1   0:01   0:02        1       60           0
          2   0:06   0:07        2       60           0
          3   0:11   0:12        3       60           0
          4   0:16   0:17        4       60           0
          5   0:21   0:22        5       60           0
          6   0:26   0:27        6       60           0
          7   0:31   0:32        7       60           0
          8   0:36   0:37        8       60           0
          9   0:41   0:42        9       60           0
         10   0:46   0:47       10       60           0
         11   0:51   0:52       11       60           0
         12   0:56   0:57       12       60           0
         13   1:01   1:02       13       60           0
         14   1:06   1:07       14       60           0
         15   1:11   1:12       15       60           0
         16   1:16   1:17       16       60           0
         17   1:21   1:22       17       60           0
         18   1:26   1:27       18       60           0
         19   1:31   1:32       19       60           0
         20   1:36   1:37       20       60           0
         21   1:41   1:42       21       60           0
         22   1:46   1:47       22       60           0
         23   1:51   2:11    23-24     2340        1600

      The bottles ran out at 2:11.
      Flow: 5040 m3 in all, 1600 m3 of it covered by good doses.
      Battery: 738 of 7000 mAh used.

      """
  })
}

// records/storm.csv has two storms with `--start 3`.
test "a storm that outlasts the bottles says how far its flow is counted" with scenarios {
  options = "records/storm.csv --start 3 --dose 750 --leaves 0"
  with_tool(() => {
    expect printed(options) == """
      Bottle  First  Last  Every m3  Good  Interrupted  Missed  Estimated mL  Actual mL
           1   4:20  4:20     flush     1            0       0           750        748
           2   4:26  4:26      1000     1            0       0           750        750
           3   4:30  4:30      1000     1            0       0           750        750
           4   4:35  4:35      1000     1            0       0           750        750
           5   4:39  4:39      1000     1            0       0           750        749
           6   4:43  4:43      1000     1            0       0           750        749
           7   4:47  4:47      1000     1            0       0           750        748
           8   4:50  4:50      1000     1            0       0           750        750
           9   4:53  4:53      1000     1            0       0           750        749
          10   4:57  4:57      1000     1            0       0           750        747
          11   5:00  5:00      1000     1            0       0           750        749
          12   5:03  5:03      1000     1            0       0           750        749
          13   5:08  5:08      2000     1            0       0           750        748
          14   5:13  5:13      2000     1            0       0           750        750
          15   5:18  5:18      2000     1            0       0           750        748
          16   5:22  5:22      2000     1            0       0           750        747
          17   5:26  5:26      2000     1            0       0           750        749
          18   5:30  5:30      2000     1            0       0           750        748
          19   5:37  5:37      4000     1            0       0           750        747
          20   5:44  5:44      4000     1            0       0           750        750
          21   5:50  5:50      4000     1            0       0           750        749
          22   6:03  6:03      8000     1            0       0           750        750
          23   6:14  6:14      8000     1            0       0           750        750
          24   6:37  6:37     16000     1            0       0           750        748

      Storm  Began  Ended  Bottles  Flow m3  Covered m3
          1   4:20      -     1-24    67123       67000
      Storm 1 hadn't ended by 6:37, and its flow is counted only that far.

      The bottles ran out at 6:37.
      Flow: 272025 m3 in all, 67000 m3 of it covered by good doses.
      Battery: 872 of 7000 mAh used.

      """
  })
}

test "a storm in which the battery stops the sampler has no end" with scenarios {
  input = "0,0.2\n59,0.2\n60,3\n600,3\n"
  with_tool(() => {
    expect printed("--start 1 --battery 420 --leaves 0", input) == """
      Bottle  First  Last  Every m3  Good  Interrupted  Missed  Estimated mL  Actual mL
           1   1:00  1:00     flush     1            0       0           200        199
           2   1:06  1:23      1000     4            0       0           800        798
           3   1:28  1:34      1000     2            0       0           400        399

      Storm  Began  Ended  Bottles  Flow m3  Covered m3
          1   1:00      -      1-3     6300        6000
      Storm 1 hadn't ended by 1:35, and its flow is counted only that far.

      The battery was too low for another sample at 1:35.
      Flow: 98004 m3 in all, 6000 m3 of it covered by good doses.
      Battery: 211 of 420 mAh used.

      """
  })
}

test "a sampler that stops before any storm doesn't say that there was none" with scenarios {
  options = "records/storm.csv --start 3 --bottle 12000 --battery 890 --flush 10000 --leaves 0"
  with_tool(() => {
    expect printed(options) == """
      Bottle  First  Last  Every m3  Good  Interrupted  Missed  Estimated mL  Actual mL

      No storm began before the sampler stopped.

      The battery was too low for another sample at 0:01.
      Flow: 272025 m3 in all, 0 m3 of it covered by good doses.
      Battery: 0 of 890 mAh used.

      """
  })
}

type Quarters = Int where 1 <= it <= 4
type Spell = Int where 1 <= it <= 8
type ShortHold = Int where 0 <= it <= 6
type DosesPerBottle = Int where 1 <= it <= 3

// Each minute's flow in liters a second, and the same as a record. Each round ends with no flow.
fn record_of(spells: [(Spell, Quarters)], rounds: Int) -> (List<Int>, Text) {
  var flows = List<Int>(), input = ""
  for _ in 0..rounds {
    for (minutes, quarters) in spells { flows.grow_by(minutes, 250 * quarters) }
    flows.grow_by(spells[0].0, 0)
  }

  for minute, flow in flows { input += "{minute},{flow}e-3\n" }
  (flows, input)
}

// The flows and the levels are a few quarters of a m³/s, so that they're often equal.
test "storms and their bottles are just as a plain model has them" (
  spells: [(Spell, Quarters); 6],
  levels: (Quarters, Quarters),
  hold: ShortHold,
  hose: HoseMeters,
  doses_per_bottle: DosesPerBottle,
  flush_share: Percent?,
  interval_m3: ShortInterval,
  leaves: Leaves,
  seed: Int,
  small_battery: SmallBattery,
) with scenarios {
  // These runs tend to end with the battery, with the record and with the bottles.
  (battery, rounds) = each((small_battery, 2), (100_000, 1), (100_000, 12))
  (flows, input) = record_of(spells, rounds)
  (start, stop) = (250 * max(levels.0, levels.1), 250 * min(levels.0, levels.1))
  recipe = cycle.Recipe { hose, dose_ml: 100 }

  // Any --flush is between the smallest and the most that fits.
  flush_ml = flush_share.map(share => 50 + (108 * doses_per_bottle - 50) * share / 100)
  flush = cycle.Recipe { hose, dose_ml: flush_ml else 100 }
  var model = Model(
    Plan { recipe, flush, doses_per_bottle, interval_m3, start, stop, hold },
    machine.Machine(hose, leaves, seed, battery),
  )
  model.play(flows)

  with_tool(() => {
    var trigger = "--start {start}e-3 --stop {stop}e-3 --hold {hold}"
    if flush_ml is some(ml) { trigger += " --flush {ml}" }
    settings = "--hose {hose} --dose 100 --bottle {120 * doses_per_bottle} --interval {interval_m3}"
    site = "--height 0 --leaves {leaves} --seed {seed} --battery {battery}"
    output = run_sampler("{trigger} {settings} {site}", input)
    for slot, row in output.bottles {
      expect "{row.every_m3} {row.good} {row.interrupted} {row.missed} {row.actual_ml}"
        == model.bottle_row(slot)
    }

    expect output.storm_list == model.storm_list()
    expect output.ending == model.ending()
    expect output.flow.contains(", {model.covered_m3()} m3 of it covered")
  })
}

// This goes by the record and the printed list alone, as someone who works out a load would.
test "however a run ends, the list of storms is true of the record, up to the time that it gives" (
  spells: [(Spell, Quarters); 6],
  level: Quarters,
  hold: ShortHold,
  hose: HoseMeters,
  interval: ShortInterval,
  small_battery: SmallBattery,
) with scenarios {
  (battery, rounds) = each((small_battery, 2), (100_000, 1), (100_000, 12))
  (flows, input) = record_of(spells, rounds)
  start = 250 * level
  with_tool(() => {
    settings = "--start {start}e-3 --hold {hold} --interval {interval} --dose 100 --bottle 120"
    site = "--hose {hose} --height 0 --battery {battery}"
    output = run_sampler("{settings} {site}", input)
    if output.storms.is_empty() {
      says_it_stopped = output.storm_list == ["No storm began before the sampler stopped."]
      until = if says_it_stopped { output.stopped() } else { flows.size }
      expect until is some(minute) and flows[1..minute].all(flow => flow < start)
    }

    for storm in output.storms {
      until = storm.ended else storm.counted_until else panic("no time is given for this storm")
      var liters = 0
      for minute in storm.began..until { liters += 30 * (flows[minute] + flows[minute + 1]) }
      expect storm.flow_m3 == (liters + 500) / 1000
    }
  })
}
