// The three ways that sampling ends: with the bottles, with the battery and with the record.
import server/scenarios
import /src/firmware/rig { HoseMeters }
import /src/main { with_tool }
import /src/simulation/machine { Leaves }
import ./helpers { ShortInterval, SmallBattery, SmallDose }
import ./output { printed, run_sampler }

test "it says when the bottles ran out, and how much flow they cover" with scenarios {
  with_tool(() => {
    output = run_sampler("--interval 300 --dose 900 --leaves 0", input: "0,1\n600,1")
    expect output.ending == "The bottles ran out at 5:40."
    expect output.flow == "Flow: 36000 m3 in all, 20400 m3 of it covered by good doses."
  })
}

test "with one dose to a bottle, the bottles run out at the 24th dose" with scenarios {
  input = "100,0.5\n160,6\n700,1\n"
  options = "--dose 600 --interval 800 --leaves 0"
  with_tool(() => {
    expect printed(options, input) == """
      Bottle  First  Last  Every m3  Good  Interrupted  Missed  Estimated mL  Actual mL
           1   1:53  1:53       800     1            0       0           600        598
           2   2:00  2:00       800     1            0       0           600        599
           3   2:05  2:05       800     1            0       0           600        600
           4   2:10  2:10       800     1            0       0           600        600
           5   2:14  2:14       800     1            0       0           600        599
           6   2:17  2:17       800     1            0       0           600        598
           7   2:20  2:20       800     1            0       0           600        599
           8   2:24  2:24       800     1            0       0           600        600
           9   2:27  2:27       800     1            0       0           600        599
          10   2:29  2:29       800     1            0       0           600        598
          11   2:32  2:32       800     1            0       0           600        600
          12   2:34  2:34       800     1            0       0           600        598
          13   2:39  2:39      1600     1            0       0           600        600
          14   2:44  2:44      1600     1            0       0           600        600
          15   2:48  2:48      1600     1            0       0           600        599
          16   2:53  2:53      1600     1            0       0           600        599
          17   2:57  2:57      1600     1            0       0           600        598
          18   3:02  3:02      1600     1            0       0           600        598
          19   3:11  3:11      3200     1            0       0           600        599
          20   3:20  3:20      3200     1            0       0           600        598
          21   3:30  3:30      3200     1            0       0           600        601
          22   3:49  3:49      6400     1            0       0           600        599
          23   4:10  4:10      6400     1            0       0           600        599
          24   4:53  4:53     12800     1            0       0           600        599

      The bottles ran out at 4:53.
      Flow: 125100 m3 in all, 54400 m3 of it covered by good doses.
      Battery: 830 of 7000 mAh used.

      """
  })
}

test "it says when the battery stopped it" with scenarios {
  with_tool(() => {
    output = run_sampler("steady.csv --battery 100")
    expect output.ending == "The battery was too low for another sample at 0:01."
    expect output.battery == "Battery: 0 of 100 mAh used."
  })
}

// Ten samples fall due each minute, and through this hose one takes between two and three minutes.
const crowded = "--hose 30 --interval 60 --leaves 0"

test "samples that fall due before the battery stops it are listed as missed" with scenarios {
  with_tool(() => {
    output = run_sampler("{crowded} --battery 800", input: "0,10\n60,10")
    expect output.ending == "The battery was too low for another sample at 0:07."
    expect output.bottle(1).text() == "1 0:01 0:04 60 2 0 68 400 399"
  })
}

test "samples that fall due during the record's last sample are listed as missed" with scenarios {
  with_tool(() => {
    output = run_sampler(crowded, input: "0,10\n3,10")
    expect output.bottle(1).text() == "1 0:01 0:01 60 1 0 29 200 199"
    expect output.flow == "Flow: 1800 m3 in all, 60 m3 of it covered by good doses."
  })
}

test "samples that are due as the battery stops it are missed in the open bottle" with scenarios {
  input = "0,8\n40,8\n"
  options = "--hose 20 --interval 200 --battery 650 --verbose --leaves 0"
  with_tool(() => {
    expect printed(options, input) == """
      0:01 bottle 1: good, 200 mL in 23.2 turns at a lift of 3.6 m (1 more missed, too close together)
      0:03 bottle 1: good, 200 mL in 23.3 turns at a lift of 3.6 m (4 more missed, too close together)
      0:05 bottle 1: good, 200 mL in 23.4 turns at a lift of 3.6 m (4 more missed, too close together)
      0:07 bottle 1: good, 200 mL in 23.5 turns at a lift of 3.6 m (3 more missed, too close together)
      Bottle  First  Last  Every m3  Good  Interrupted  Missed  Estimated mL  Actual mL
           1   0:01  0:07       200     4            0      12           800        797
           2      -     -       200     0            0       5             0          0

      The battery was too low for another sample at 0:09.
      Flow: 19200 m3 in all, 800 m3 of it covered by good doses.
      Battery: 260 of 650 mAh used.

      """
  })
}

type SteadyFlow = Int where 1 <= it <= 20
type RecordMinutes = Int where 1 <= it <= 90

// This goes by the record and the printed table alone, so it shares no count with the sampler.
test "however a run ends, the table accounts for every whole interval of flow until then" (
  hose: HoseMeters,
  dose: SmallDose,
  interval: ShortInterval,
  leaves: Leaves,
  small_battery: SmallBattery,
  flow: SteadyFlow,
  minutes: RecordMinutes,
) with scenarios {
  // A small battery usually stops the sampler, so each run is also tried with one that lasts.
  battery = each(small_battery, 100_000)
  with_tool(() => {
    settings = "--hose {hose} --bottle {2 * dose} --dose {dose} --interval {interval}"
    site = "--height 1 --leaves {leaves} --battery {battery}"
    output = run_sampler("{settings} {site}", input: "0,{flow}\n{minutes},{flow}")

    // A bottle has room for one dose, so the first with none is the open one, or else the last is.
    var listed_m3 = 0, open_interval_m3 = 0
    for row in reverse output.bottles {
      listed_m3 += (row.doses() + row.missed) * row.interval_m3()
      if row.doses() == 0 or open_interval_m3 == 0 { open_interval_m3 = row.interval_m3() }
    }

    passed_m3 = 60 * flow * (output.stopped() else minutes)
    expect 0 <= passed_m3 - listed_m3 < open_interval_m3
  })
}
