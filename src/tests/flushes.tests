// A storm's first flush, and the size that --flush gives it.
import server/scenarios
import /src/firmware/gauge { DoseMl }
import /src/main { with_tool }
import ./helpers { SmallBattery, is_accurate }
import ./output { printed, run_sampler }

test "a first flush may be larger than a dose" with scenarios {
  input = "0,0.2\n10,0.2\n20,6\n40,6\n50,0.2\n70,0.2\n"
  options = "--start 1 --hold 10 --flush 750 --verbose --leaves 0"
  with_tool(() => {
    expect printed(options, input) == """
      0:12 storm 1 began
      0:12 bottle 1: good, 750 mL in 91.1 turns at a lift of 4.4 m
      0:18 bottle 2: good, 200 mL in 23.8 turns at a lift of 3.9 m
      0:21 bottle 2: good, 200 mL in 23.6 turns at a lift of 3.8 m
      0:24 bottle 2: good, 200 mL in 23.6 turns at a lift of 3.8 m
      0:27 bottle 2: good, 200 mL in 23.6 turns at a lift of 3.8 m
      0:29 bottle 3: good, 200 mL in 23.6 turns at a lift of 3.8 m
      0:32 bottle 3: good, 200 mL in 23.6 turns at a lift of 3.8 m
      0:35 bottle 3: good, 200 mL in 23.6 turns at a lift of 3.8 m
      0:38 bottle 3: good, 200 mL in 23.6 turns at a lift of 3.8 m
      0:41 bottle 4: good, 200 mL in 23.7 turns at a lift of 3.8 m
      0:44 bottle 4: good, 200 mL in 24.2 turns at a lift of 4.0 m
      0:59 storm 1 ended
      Bottle  First  Last  Every m3  Good  Interrupted  Missed  Estimated mL  Actual mL
           1   0:12  0:12     flush     1            0       0           750        748
           2   0:18  0:27      1000     4            0       0           800        800
           3   0:29  0:38      1000     4            0       0           800        800
           4   0:41  0:44      1000     2            0       0           400        398

      Storm  Began  Ended  Bottles  Flow m3  Covered m3
          1   0:12   0:59      1-4    10934       10000

      The record ended with 20 of the bottles still open.
      Flow: 11280 m3 in all, 10000 m3 of it covered by good doses.
      Battery: 324 of 7000 mAh used.

      """
  })
}

test "a first flush may be smaller than a dose" with scenarios {
  input = "0,0.2\n10,0.2\n20,6\n40,6\n50,0.2\n70,0.2\n"
  options = "--start 1 --hold 10 --flush 50 --dose 400 --leaves 0"
  with_tool(() => {
    expect printed(options, input) == """
      Bottle  First  Last  Every m3  Good  Interrupted  Missed  Estimated mL  Actual mL
           1   0:12  0:12     flush     1            0       0            50         50
           2   0:18  0:21      1000     2            0       0           800        799
           3   0:24  0:27      1000     2            0       0           800        800
           4   0:29  0:32      1000     2            0       0           800        800
           5   0:35  0:38      1000     2            0       0           800        799
           6   0:41  0:44      1000     2            0       0           800        799

      Storm  Began  Ended  Bottles  Flow m3  Covered m3
          1   0:12   0:59      1-6    10934       10000

      The record ended with 18 of the bottles still open.
      Flow: 11280 m3 in all, 10000 m3 of it covered by good doses.
      Battery: 341 of 7000 mAh used.

      """
  })
}

test "every storm's first flush has the size of --flush" with scenarios {
  input = "0,0.1\n5,4\n25,4\n30,0.1\n100,0.1\n110,9\n125,9\n"
  options = "--start 2 --hold 20 --flush 500 --dose 150 --leaves 0"
  with_tool(() => {
    expect printed(options, input) == """
      Bottle  First  Last  Every m3  Good  Interrupted  Missed  Estimated mL  Actual mL
           1   0:03  0:03     flush     1            0       0           500        499
           2   0:08  0:25      1000     5            0       0           750        747
           3   1:43  1:43     flush     1            0       0           500        500
           4   1:47  1:57      1000     6            0       0           900        896
           5   1:59  2:04      1000     4            0       0           600        596

      Storm  Began  Ended  Bottles  Flow m3  Covered m3
          1   0:03   0:48      1-2     5909        5000
          2   1:43      -      3-5    10572       10000
      Storm 2 hadn't ended by 2:05, and its flow is counted only that far.

      The record ended with 20 of the bottles still open.
      Flow: 17280 m3 in all, 15000 m3 of it covered by good doses.
      Battery: 484 of 7000 mAh used.

      """
  })
}

test "a first flush may fill nine tenths of its bottle" with scenarios {
  (bottle, flush) = each((100, 90), (1000, 900), (11_112, 10_000))
  with_tool(() => {
    options = "--start 1 --dose 50 --flush {flush} --bottle {bottle} --leaves 0"
    row = run_sampler("steady.csv {options}").bottle(1)
    expect row.is_flush() and row.good == 1 and row.interrupted == 0 and row.missed == 0
    expect row.estimated_ml == flush and row.actual_ml < bottle
  })
}

test "samples that fall due during a long first flush are missed as usual" with scenarios {
  input = "0,10\n8,10\n"
  options = "--start 5 --interval 600 --bottle 10000 --flush 5000 --verbose --leaves 0"
  with_tool(() => {
    expect printed(options, input) == """
      0:01 storm 1 began
      0:01 bottle 1: good, 5000 mL in 545.5 turns at a lift of 3.4 m
      0:04 bottle 2: good, 200 mL in 22.7 turns at a lift of 3.4 m (2 more missed, too close together)
      0:05 bottle 2: good, 200 mL in 22.7 turns at a lift of 3.4 m
      0:06 bottle 2: good, 200 mL in 22.8 turns at a lift of 3.4 m
      0:07 bottle 2: good, 200 mL in 22.8 turns at a lift of 3.4 m
      0:08 bottle 2: good, 200 mL in 22.8 turns at a lift of 3.4 m
      Bottle  First  Last  Every m3  Good  Interrupted  Missed  Estimated mL  Actual mL
           1   0:01  0:01     flush     1            0       0          5000       4992
           2   0:04  0:08       600     5            0       2          1000        999

      Storm  Began  Ended  Bottles  Flow m3  Covered m3
          1   0:01      -      1-2     4200        3000
      Storm 1 hadn't ended by 0:08, and its flow is counted only that far.

      The record ended with 23 of the bottles still open.
      Flow: 4800 m3 in all, 3000 m3 of it covered by good doses.
      Battery: 232 of 7000 mAh used.

      """
  })
}

test "a missed first flush still closes its bottle, and the next dose is the usual size"
    with scenarios {
  input = "0,1\n3,1\n4,25\n9,25\n"
  options = "--start 1 --hose 12 --height 10.5 --interval 3000 --flush 600 --verbose --leaves 0"
  with_tool(() => {
    expect printed(options, input) == """
      0:01 storm 1 began
      0:01 bottle 1: missed, no water drawn
      0:06 bottle 2: good, 200 mL in 41.3 turns at a lift of 8.0 m
      0:08 bottle 2: good, 200 mL in 41.3 turns at a lift of 8.0 m
      Bottle  First  Last  Every m3  Good  Interrupted  Missed  Estimated mL  Actual mL
           1      -     -     flush     0            0       1             0          0
           2   0:06  0:08      3000     2            0       0           400        400

      Storm  Began  Ended  Bottles  Flow m3  Covered m3
          1   0:01      -      1-2     8400        6000
      Storm 1 hadn't ended by 0:09, and its flow is counted only that far.

      The record ended with 23 of the bottles still open.
      Flow: 8460 m3 in all, 6000 m3 of it covered by good doses.
      Battery: 187 of 7000 mAh used.

      """
  })
}

type Decimeters = Int where 0 <= it <= 90

// This goes by the printed table alone. The machine also panics if the battery dies.
test "whatever the two sizes and the battery, each good dose has its own size and fits" (
  dose: DoseMl,
  flush: DoseMl,
  lift: Decimeters,
  battery: SmallBattery,
  seed: Int,
) with scenarios {
  bottle = (10 * max(max(dose, flush), 90)).ceil_div(9)
  leaves = each(0, 10)
  with_tool(() => {
    settings = "--start 1 --hold 0 --interval 600 --dose {dose} --flush {flush} --bottle {bottle}"
    site = "--hose 10 --height {lift}e-1 --battery {battery} --leaves {leaves} --seed {seed}"
    output = run_sampler("{settings} {site}", input: "0,1\n30,1\n31,0\n59,0\n60,1\n90,1")
    for row in output.bottles {
      expect row.actual_ml <= bottle
      if row.interrupted > 0 { continue }
      asked_ml = row.good * if row.is_flush() { flush } else { dose }
      expect row.estimated_ml == asked_ml and is_accurate(F64(row.actual_ml), asked_ml, row.good)
    }
  })
}
