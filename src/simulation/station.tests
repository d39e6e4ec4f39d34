import /src/firmware/rig { HoseMeters }
import /src/tests/helpers { Percent, SmallDose, is_accurate }

const usual = Settings { hose: 8, capacity_ml: 1000, dose_ml: 200, flush_ml: 200, interval_m3: 600 }
const clean_site = Site { height: 5.0, leaves: 0, seed: 1, battery_mah: 7000 }

fn Station.play_all(edit self, readings: [(Minute, F64)]) -> List<Sample> {
  var samples = List<Sample>()
  for (minute, flow) in readings {
    @play(Reading { minute, flow }, event => if event is :sampled(sample) { samples.push(sample) })
  }

  samples
}

test "samples come faster as the flow rises" {
  // The flow is t / 10 after t minutes, so 3t² m³ have passed.
  var station = Station(usual, clean_site)
  samples = station.play_all([(1000, 0.0), (1040, 4.0)])
  expect samples.map(sample => sample.minute - 1000) == [15, 20, 25, 29, 32, 35, 38, 40]
  expect (station.machine.creek_liters - 4_800_000.0).abs() < 0.01
}

test "the measured lift follows the creek up and down" {
  var station = Station(Settings { ..usual, interval_m3: 20_000 }, clean_site)
  samples =
    station.play_all([(0, 1.0), (400, 1.0), (401, 16.0), (420, 16.0), (421, 4.0), (500, 4.0)])
  expect samples.map(sample => ((sample.dose?.lift_mm else 0) + 50) / 100) == [45, 30, 40]
}

test "no sample starts while another is under way" {
  var station = Station(Settings { ..usual, hose: 30, interval_m3: 60 }, clean_site)
  samples = station.play_all([(0, 1.0), (10, 1.0)])
  expect samples.map(sample => (sample.minute, sample.skipped)) == [(1, 0), (4, 2), (7, 2), (10, 2)]
}

test "time can't stand still or run backward" {
  var station = Station(usual, clean_site)
  expect station.play_all([(5, 1.0), (each(4, 5), 1.0)]) fails :out_of_order
}

type Spent = Int where 0 <= it < 7000

// The machine also panics if the arm moves at the wrong time, or the battery dies.
test "in any storm, the rack matches what was poured and no bottle overflows" (
  hose: HoseMeters,
  dose_ml: SmallDose,
  height_share: Percent,
  leaves: Leaves,
  seed: Int,
  spent_mah: Spent,
  storm: [(Percent, Percent); 4],
) {
  battery_mah = 7000 - spent_mah
  height = F64(min(hose, 12) * height_share) / 100.0
  var station = Station(
    Settings { hose, capacity_ml: 500, dose_ml, flush_ml: dose_ml, interval_m3: 3000 },
    Site { height, leaves, seed, battery_mah },
  )
  var readings: List<(Minute, F64)> = [(0, 0.0)], minute = 0
  for (gap, flow) in storm {
    minute += 1 + gap
    readings.push((minute, F64(flow) / 4.0))
  }

  samples = station.play_all(readings)
  expect station.machine.is_drained()

  var accounted_m3 = 0
  for slot, bottle in station.sampler.rack.bottles {
    doses = samples.filter(sample => sample.slot == slot).filter_map(sample => sample.dose)
    expect bottle.good == doses.count(dose => dose.is_good) and bottle.doses() == doses.size
    expect bottle.estimated_ml == doses.sum(dose => dose.estimated_ml)

    poured_ml = station.machine.poured_ml[slot]
    expect poured_ml <= 500.0
    expect is_accurate(poured_ml, bottle.estimated_ml, doses.size)
    accounted_m3 += (bottle.doses() + bottle.missed) * station.sampler.pacer.interval_m3(slot)
  }

  expect accounted_m3 * 1000 == station.sampler.pacer.counted
}

test "a day of waiting takes under 5 mAh, however late the record starts" {
  var station = Station(usual, clean_site)
  _ = station.play_all([(5_000_000, 0.0), (5_001_440, 0.0)])
  expect 4.7 < station.machine.used_mah < 4.9
}

test "a sampler that waits for months powers down before its battery is flat" {
  var station = Station(usual, Site { ..clean_site, battery_mah: 250 })
  expect station.play_all([(0, 0.0), (100_000, 0.0), (100_100, 9.0)]).is_empty()
  expect station.sampler.status is :battery_low(_)
}

test "a steady flow reads the same at every minute, even if it's on a half" {
  (flow, liters) = each((0.0015, 2), (1.0005, 1001), (77_777.7775, 77_777_778))
  for minute in 1..=97 {
    between = flow_for_wake(minute, Reading { minute: 0, flow }, Reading { minute: 97, flow })
    expect machine.liters_per_second(between) == liters
  }
}

type WholeLiters = Int where 0 <= it < 100_000_000
type Slope = Int where 1 <= it <= 500

fn reading(minute: Int, ml_per_second: Int) -> Reading {
  record.parse_line("{minute},{ml_per_second}e-6") else panic("this line is a reading")
}

// Each line is built in whole mL a second, so that it's exactly on a half at some minute. It goes
// on for `below` minutes on one side of that and `above` on the other, as far as a record can.
test "on any rise or fall, however long, the flow is rounded to the nearest liter with halves up" (
  liters: WholeLiters,
  slope: Slope,
  lengths: (Minute, Minute),
) {
  half = 1000 * each(0, 1, liters) + 500
  below = min(min(1 + lengths.0, half / slope), 52_595_999)
  above = min(min(1 + lengths.1, (100_000_000_000 - half) / slope), 52_596_000 - below)
  (step, on_half) = each((slope, below), (-slope, above))
  from = reading(0, half - step * on_half)
  to = reading(below + above, half + step * (below + above - on_half))
  for minute in [on_half - 1, on_half, on_half + 1, lengths.0 % to.minute] {
    exact = half + step * (minute - on_half)
    expect machine.liters_per_second(flow_for_wake(minute, from, to)) == (exact + 500) / 1000
  }
}

test "the rig reads the record's flow at the minute of the wake" {
  var station = Station(usual, clean_site)
  _ = station.play_all([(0, 0.0), (3, 1.2346)])
  expect (with Rig = edit station.machine { Rig.read_flow() }) == 1235
}
