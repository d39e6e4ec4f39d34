// The three ways that sampling ends: with the bottles, with the battery and with the record.
import server/scenarios
import /src/firmware/rig { HoseMeters }
import /src/main { with_tool }
import /src/simulation/machine { Leaves }
import ./helpers { ShortInterval, SmallBattery, SmallDose }
import ./output { run_sampler }

test "it says when the bottles ran out, and how much flow they cover" with scenarios {
  with_tool(() => {
    output = run_sampler("--interval 300 --dose 900 --leaves 0", input: "0,1\n600,1")
    expect output.ending == "The bottles ran out at 5:40."
    expect output.flow == "Flow: 36000 m3 in all, 20400 m3 of it covered by good doses."
  })
}

test "it says when the battery stopped it" with scenarios {
  with_tool(() => {
    output = run_sampler("steady.csv --battery 100")
    expect output.ending == "The battery was too low for another sample at 0:01."
    expect output.battery == "Battery: 0 of 100 mAh used."
  })
}

// Ten samples fall due each minute, and through this hose one takes between two and three minutes.
const crowded = "--hose 30 --interval 60 --leaves 0"

test "samples that fall due before the battery stops it are listed as missed" with scenarios {
  with_tool(() => {
    output = run_sampler("{crowded} --battery 800", input: "0,10\n60,10")
    expect output.ending == "The battery was too low for another sample at 0:07."
    expect output.bottle(1).text() == "1 0:01 0:04 60 2 0 68 400 399"
  })
}

test "samples that fall due during the record's last sample are listed as missed" with scenarios {
  with_tool(() => {
    output = run_sampler(crowded, input: "0,10\n3,10")
    expect output.bottle(1).text() == "1 0:01 0:01 60 1 0 29 200 199"
    expect output.flow == "Flow: 1800 m3 in all, 60 m3 of it covered by good doses."
  })
}

type SteadyFlow = Int where 1 <= it <= 20
type RecordMinutes = Int where 1 <= it <= 90

// This goes by the record and the printed table alone, so it shares no count with the sampler.
test "however a run ends, the table accounts for every whole interval of flow until then" (
  hose: HoseMeters,
  dose: SmallDose,
  interval: ShortInterval,
  leaves: Leaves,
  small_battery: SmallBattery,
  flow: SteadyFlow,
  minutes: RecordMinutes,
) with scenarios {
  // A small battery usually stops the sampler, so each run is also tried with one that lasts.
  battery = each(small_battery, 100_000)
  with_tool(() => {
    settings = "--hose {hose} --bottle {2 * dose} --dose {dose} --interval {interval}"
    site = "--height 1 --leaves {leaves} --battery {battery}"
    output = run_sampler("{settings} {site}", input: "0,{flow}\n{minutes},{flow}")

    // A bottle has room for one dose, so the first with none is the open one, or else the last is.
    var listed_m3 = 0, open_interval_m3 = 0
    for row in reverse output.bottles {
      listed_m3 += (row.doses() + row.missed) * row.interval_m3()
      if row.doses() == 0 or open_interval_m3 == 0 { open_interval_m3 = row.interval_m3() }
    }

    passed_m3 = 60 * flow * (output.stopped() else minutes)
    expect 0 <= passed_m3 - listed_m3 < open_interval_m3
  })
}
