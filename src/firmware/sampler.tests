import /src/simulation/machine { Machine }

const usual = Settings { hose: 8, capacity_ml: 1000, dose_ml: 400, interval_m3: 10 }

fn Sampler.wake_after(edit self, edit machine: Machine, minute: Size, m3: Int) -> Sample? {
  machine.add_flow(F64(m3) * 1000.0)
  machine.sleep_until(minute)
  with Rig = edit machine { @wake() }
}

test "nothing moves until a sample is due" {
  var sampler = Sampler(usual), machine = Machine(8)
  expect sampler.wake_after(edit machine, minute: 1, m3: 9) is none
  expect Rig.set_pump never called and Rig.move_arm never called

  sample = try sampler.wake_after(edit machine, minute: 2, m3: 1)
  expect sample.minute == 2 and sample.slot == 0 and sample.dose?.is_good == true
}

test "samples that fall due together are taken once, and the rest are missed" {
  var sampler = Sampler(usual), machine = Machine(8)
  expect sampler.wake_after(edit machine, minute: 1, m3: 35)?.skipped == 2
  expect sampler.wake_after(edit machine, minute: 5, m3: 0) is none
  expect sampler.rack.bottles[0].good == 1 and sampler.rack.bottles[0].missed == 2
}

test "a sample that draws no water is missed, and takes no room" {
  var sampler = Sampler(usual), machine = Machine(8)
  machine.catch_leaf(grip: 4000)
  expect (try sampler.wake_after(edit machine, minute: 1, m3: 10)).dose is none
  expect sampler.rack.bottles[0] == rack.Bottle { missed: 1 }
}

test "in a steady flow the gaps double with 12, 6, 3 and 1 bottles left, and then it stops" {
  var sampler = Sampler(usual), machine = Machine(8), gaps = List<Int>(), previous = 0
  for minute in 1..2000 {
    sample = sampler.wake_after(edit machine, minute, m3: 1) else continue
    gaps.push(sample.minute - previous)
    previous = sample.minute
  }

  expect gaps
    == List.filled(24, 10)
      + List.filled(12, 20)
      + List.filled(6, 40)
      + List.filled(4, 80)
      + List.filled(2, 160)
  expect sampler.status == :bottles_full(1360)
  expect machine.poured_ml.all(ml => 798.0 <= ml <= 802.0)
}

test "a low battery stops sampling between samples, even if every try is wasted" {
  var sampler = Sampler(usual), machine = Machine(8, leaves: each(0, 1000), battery_mah: 600)
  for wake in 1..30 {
    _ = sampler.wake_after(edit machine, minute: wake * 10, m3: 10)
  }

  expect sampler.status is :battery_low(_) and machine.is_drained()
  expect 300.0 < machine.used_mah < 600.0
  expect Rig.power_down.calls.size == 1
}
