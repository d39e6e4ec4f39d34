// What goes in the bottles without --start, and how the table and --verbose show it.
import server/scenarios
import /src/firmware/cycle
import /src/firmware/sampler { Settings }
import /src/main { with_tool }
import /src/report
import /src/simulation/machine { Leaves }
import /src/simulation/record
import /src/simulation/station { Site, Station }
import ./helpers { ShortInterval, SmallDose, clock, is_accurate }
import ./output { printed, run_sampler }

test "every bottle is listed, with its times and contents" with scenarios {
  with_tool(() => {
    output = run_sampler("steady.csv --interval 300 --height 0 --leaves 0")
    expect output.bottle(1).text() == "1 0:05 0:20 300 4 0 0 800 796"
    expect output.bottle(2).text() == "2 0:25 0:30 300 2 0 0 400 398"
    expect output.bottle(3).text() == "3 - - 300 0 0 0 0 0"
    expect output.bottle(24).text() == "24 - - 4800 0 0 0 0 0"
    expect output.ending == "The record ended with 23 of the bottles still open."
    expect output.flow == "Flow: 1800 m3 in all, 1800 m3 of it covered by good doses."
  })
}

test "the interval doubles as bottles run short, so that they last the storm" with scenarios {
  options = "records/storm.csv --interval 2000 --leaves 0"
  with_tool(() => {
    expect printed(options) == """
      Bottle  First   Last  Every m3  Good  Interrupted  Missed  Estimated mL  Actual mL
           1   2:34   4:10      2000     4            0       0           800        799
           2   4:22   4:47      2000     4            0       0           800        797
           3   4:54   5:11      2000     4            0       0           800        800
           4   5:16   5:29      2000     4            0       0           800        798
           5   5:33   5:43      2000     4            0       0           800        798
           6   5:46   5:55      2000     4            0       0           800        797
           7   5:58   6:07      2000     4            0       0           800        800
           8   6:10   6:19      2000     4            0       0           800        800
           9   6:21   6:30      2000     4            0       0           800        798
          10   6:33   6:42      2000     4            0       0           800        797
          11   6:46   6:56      2000     4            0       0           800        797
          12   6:59   7:10      2000     4            0       0           800        798
          13   7:17   7:44      4000     4            0       0           800        800
          14   7:54   8:30      4000     4            0       0           800        797
          15   8:44   9:37      4000     4            0       0           800        797
          16   9:59  11:15      4000     4            0       0           800        798
          17  11:38  12:32      4000     4            0       0           800        800
          18  12:48  13:39      4000     4            0       0           800        798
          19  14:23  18:03      8000     4            0       0           800        798
          20  20:06  31:46      8000     4            0       0           800        799
          21  38:41  47:58      8000     2            0       0           400        398

      The record ended with 4 of the bottles still open.
      Flow: 272025 m3 in all, 272000 m3 of it covered by good doses.
      Battery: 2410 of 7000 mAh used.

      """
  })
}

test "a bottle of any size is filled no further than nine tenths" with scenarios {
  (bottle, dose, doses) = each((100, 50, 1), (250, 75, 3), (999, 300, 2), (2000, 300, 6))
  with_tool(() => {
    options = "--bottle {bottle} --dose {dose} --interval 120 --hose 2 --height 1 --leaves 0"
    row = run_sampler("steady.csv {options}").bottle(1)
    expect row.good == doses and row.estimated_ml == doses * dose and row.actual_ml < bottle
  })
}

test "doses near the highest lift are accurate, on a fresh battery or a tired one" with scenarios {
  (options, input, doses) = each(
    ("--hose 10 --height 9.1", "0,0\n1,0.04", 1),
    ("--hose 9 --height 8.02 --battery 2000", "0,0.001\n5000,0.001", 23),
  )
  with_tool(() => {
    output = run_sampler("{options} --dose 900 --leaves 0 --interval 1", input)
    for row in output.bottles[..doses] {
      expect row.good == 1 and is_accurate(F64(row.actual_ml), 900)
    }
  })
}

test "--verbose prints each sample, however it went" with scenarios {
  with_tool(() => {
    expect run_sampler("steady.csv -v --leaves 0").events.first()
      == "0:17 bottle 1: good, 200 mL in 25.3 turns at a lift of 4.5 m"
    expect run_sampler("steady.csv -v --interval 20 --hose 20 --height 20").events.first()
      == "0:01 bottle 1: missed, no water drawn (2 more missed, too close together)"
  })
}

test "samples are missed until the creek rises within reach" with scenarios {
  input = "0,0.5\n30,0.5\n40,16\n50,16\n"
  options = "- --hose 12 --height 10 --interval 950 --verbose --leaves 0"
  with_tool(() => {
    expect printed(options, input) == """
      0:31 bottle 1: missed, no water drawn
      0:35 bottle 1: good, 200 mL in 46.1 turns at a lift of 8.6 m
      0:37 bottle 1: good, 200 mL in 43.9 turns at a lift of 8.3 m
      0:39 bottle 1: good, 200 mL in 42.2 turns at a lift of 8.1 m (1 more missed, too close together)
      0:41 bottle 1: good, 200 mL in 41.4 turns at a lift of 8.0 m (1 more missed, too close together)
      0:43 bottle 2: good, 200 mL in 41.5 turns at a lift of 8.0 m (1 more missed, too close together)
      0:45 bottle 2: good, 200 mL in 41.6 turns at a lift of 8.0 m (1 more missed, too close together)
      0:47 bottle 2: good, 200 mL in 41.7 turns at a lift of 8.0 m (1 more missed, too close together)
      0:49 bottle 2: good, 200 mL in 41.7 turns at a lift of 8.0 m (1 more missed, too close together)
      Bottle  First  Last  Every m3  Good  Interrupted  Missed  Estimated mL  Actual mL
           1   0:35  0:41       950     4            0       3           800        799
           2   0:43  0:49       950     4            0       4           800        799
           3      -     -       950     0            0       1             0          0

      The record ended with 22 of the bottles still open.
      Flow: 15450 m3 in all, 7600 m3 of it covered by good doses.
      Battery: 491 of 7000 mAh used.

      """
  })
}

test "an interrupted dose is never printed as good" {
  sample = sampler.Sample {
    minute: 61,
    slot: 2,
    dose: cycle.Dose { is_good: false, estimated_ml: 56, lift_mm: 4700, pulses: 96 },
    skipped: 0,
  }

  expect report.sample_line(sample)
    == "1:01 bottle 3: interrupted, 56 mL in 8.0 turns at a lift of 4.7 m\n"
}

test "an interrupted dose isn't listed as good, and covers no flow" with scenarios {
  with_tool(() => {
    options = "-v --interval 300 --dose 300 --hose 2 --height 1 --leaves 200 --seed 2"
    output = run_sampler(options, input: "0,1\n25,1")
    expect output.events == [
      "0:05 bottle 1: good, 300 mL in 26.6 turns at a lift of 0.5 m",
      "0:10 bottle 1: interrupted, 44 mL in 4.6 turns at a lift of 0.5 m",
      "0:15 bottle 1: good, 300 mL in 26.6 turns at a lift of 0.5 m",
      "0:20 bottle 2: good, 300 mL in 26.6 turns at a lift of 0.5 m",
      "0:25 bottle 2: missed, no water drawn",
    ]
    expect output.bottle(1).text() == "1 0:05 0:15 300 2 1 0 644 643"
    expect output.bottle(2).text() == "2 0:20 0:20 300 1 0 1 300 300"
    expect output.flow == "Flow: 1500 m3 in all, 900 m3 of it covered by good doses."
  })
}

test "among thick leaves, each sample is listed as it went" with scenarios {
  input = "0,1\n40,1\n"
  options = "--interval 300 --dose 300 --leaves 80 --seed 1 --verbose"
  with_tool(() => {
    expect printed(options, input) == """
      0:05 bottle 1: interrupted, 152 mL in 19.7 turns at a lift of 4.5 m
      0:10 bottle 1: missed, no water drawn
      0:15 bottle 1: missed, no water drawn
      0:20 bottle 1: missed, no water drawn
      0:25 bottle 1: good, 300 mL in 37.5 turns at a lift of 4.5 m
      0:30 bottle 1: good, 300 mL in 37.5 turns at a lift of 4.5 m
      0:35 bottle 2: good, 300 mL in 37.5 turns at a lift of 4.5 m
      0:40 bottle 2: interrupted, 90 mL in 12.1 turns at a lift of 4.5 m
      Bottle  First  Last  Every m3  Good  Interrupted  Missed  Estimated mL  Actual mL
           1   0:05  0:30       300     2            1       3           752        750
           2   0:35  0:40       300     1            1       0           390        388

      The record ended with 23 of the bottles still open.
      Flow: 2400 m3 in all, 900 m3 of it covered by good doses.
      Battery: 442 of 7000 mAh used.

      """
  })
}

const stretches = List.filled(12, 1) + List.filled(6, 2) + [4, 4, 4, 8, 8, 16]

// A bottle's row, worked out from the samples that were taken and not from the rack. `untried_m3`
// is the flow that came after them, if this bottle was left open.
fn model_row(
  slot: Int,
  samples: [sampler.Sample],
  untried_m3: Int,
  interval: Int,
  poured_ml: F64,
) -> Text {
  every_m3 = interval * stretches[slot]
  own = samples.filter(sample => sample.slot == slot)
  dosed = own.filter(sample => sample.dose is not none)
  doses = own.filter_map(sample => sample.dose)
  times = "{clock(dosed.first()?.minute)} {clock(dosed.last()?.minute)}"
  counts = "{doses.count(dose => dose.is_good)} {doses.count(dose => not dose.is_good)}"
  missed = own.size - dosed.size + own.sum(sample => sample.skipped) + untried_m3 / every_m3
  contents = "{doses.sum(dose => dose.estimated_ml)} {poured_ml.to_fixed(0)}"
  "{slot + 1} {times} {every_m3} {counts} {missed} {contents}"
}

type ShortHose = Int where 1 <= it <= 3
type SpareMl = Int where 0 <= it <= 200

test "the report lists just the samples that fell due" (
  hose: ShortHose,
  dose: SmallDose,
  spare_ml: SpareMl,
  interval: ShortInterval,
  leaves: Leaves,
  seed: Int,
) with scenarios {
  bottle = 2 * dose + spare_ml
  var model = Station(
    Settings { hose, capacity_ml: bottle, dose_ml: dose, flush_ml: dose, interval_m3: interval },
    Site { height: F64(hose), leaves, seed, battery_mah: 5000 },
  )
  var samples = List<sampler.Sample>()
  for minute in [0, 90] {
    model.play(record.Reading { minute, flow: 1.0 }, event => if event is :sampled(sample) {
      samples.push(sample)
    })
  }

  covered_m3 = samples
    .filter(sample => sample.dose?.is_good == true)
    .sum(sample => interval * stretches[sample.slot])
  tried_m3 = samples.sum(sample => (1 + sample.skipped) * interval * stretches[sample.slot])
  last_minute = if model.sampler.status is :battery_low(minute) { minute } else { 90 }

  with_tool(() => {
    settings = "--hose {hose} --bottle {bottle} --dose {dose} --interval {interval}"
    site = "--height {hose} --leaves {leaves} --seed {seed} --battery 5000"
    output = run_sampler("{settings} {site}", input: "0,1\n90,1")
    for slot in 0..24 {
      untried_m3 = if slot == model.sampler.rack.closed { 60 * last_minute - tried_m3 } else { 0 }
      expect output.bottles[slot].text()
        == model_row(slot, samples, untried_m3, interval, model.machine.poured_ml[slot])
    }

    expect output.flow == "Flow: 5400 m3 in all, {covered_m3} m3 of it covered by good doses."
    expect output.battery == "Battery: {model.machine.used_mah.to_fixed(0)} of 5000 mAh used."
  })
}
