import /src/simulation/machine { Machine }

const usual = Settings { hose: 8, capacity_ml: 1000, dose_ml: 400, flush_ml: 400, interval_m3: 10 }

fn Sampler.wake_after(edit self, edit machine: Machine, minute: Size, m3: Int) -> Sample? {
  machine.add_flow(F64(m3) * 1000.0)
  machine.sleep_until(minute)
  with Rig = edit machine { @wake() }
}

test "nothing moves until a sample is due" {
  var sampler = Sampler(usual), machine = Machine(8)
  expect sampler.wake_after(edit machine, minute: 1, m3: 9) is none
  expect Rig.set_pump never called and Rig.move_arm never called

  sample = try sampler.wake_after(edit machine, minute: 2, m3: 1)
  expect sample.minute == 2 and sample.slot == 0 and sample.dose?.is_good == true
}

test "samples that fall due together are taken once, and the rest are missed" {
  var sampler = Sampler(usual), machine = Machine(8)
  expect sampler.wake_after(edit machine, minute: 1, m3: 35)?.skipped == 2
  expect sampler.wake_after(edit machine, minute: 5, m3: 0) is none
  expect sampler.rack.bottles[0].good == 1 and sampler.rack.bottles[0].missed == 2
}

test "a sample that draws no water is missed, and takes no room" {
  var sampler = Sampler(usual), machine = Machine(8)
  machine.catch_leaf(grip: 4000)
  expect (try sampler.wake_after(edit machine, minute: 1, m3: 10)).dose is none
  expect sampler.rack.bottles[0] == rack.Bottle { missed: 1 }
}

test "in a steady flow the gaps double with 12, 6, 3 and 1 bottles left, and then it stops" {
  var sampler = Sampler(usual), machine = Machine(8), gaps = List<Int>(), previous = 0
  for minute in 1..2000 {
    sample = sampler.wake_after(edit machine, minute, m3: 1) else continue
    gaps.push(sample.minute - previous)
    previous = sample.minute
  }

  expect gaps
    == List.filled(24, 10)
      + List.filled(12, 20)
      + List.filled(6, 40)
      + List.filled(4, 80)
      + List.filled(2, 160)
  expect sampler.status == :out_of_bottles(1360)
  expect machine.poured_ml.all(ml => 798.0 <= ml <= 802.0)
}

test "a low battery stops sampling between samples, even if every try is wasted" {
  var sampler = Sampler(usual), machine = Machine(8, leaves: each(0, 1000), battery_mah: 600)
  for wake in 1..30 {
    _ = sampler.wake_after(edit machine, minute: wake * 10, m3: 10)
  }

  expect sampler.status is :battery_low(_) and machine.is_drained()
  expect 300.0 < machine.used_mah < 600.0
  expect Rig.power_down.calls.size == 1
}

const stormy = Settings { ..usual, trigger: Trigger { start: 2000, stop: 1000, hold: 10 } }

// `flow` is what the sampler sees at this wake, and `m3` is what has passed since the last.
fn Sampler.wake_at(edit self, edit machine: Machine, minute: Size, flow: F64, m3: Int) -> Sample? {
  machine.set_flow(flow)
  @wake_after(edit machine, minute, m3)
}

test "before a storm, no sample falls due however much water passes" {
  var sampler = Sampler(stormy), machine = Machine(8)
  expect sampler.wake_at(edit machine, minute: 1, flow: 1.999, m3: 500) is none
  machine.add_flow(500_000.0)
  with Rig = edit machine { sampler.collect_bottles() }
  expect Rig.set_pump never called and sampler.log.count == 0
  expect not sampler.rack.bottles.any(bottle => bottle.is_used())
}

test "a first flush has a bottle to itself even if it's missed, and intervals count from it" {
  var sampler = Sampler(stormy), machine = Machine(8)
  grip = each(0, 4000)
  machine.catch_leaf(grip)
  flush = try sampler.wake_at(edit machine, minute: 1, flow: 2.0, m3: 47)
  expect flush.slot == 0 and flush.skipped == 0 and (flush.dose is none) == (grip > 0)
  expect sampler.rack.bottles[0].doses() + sampler.rack.bottles[0].missed == 1

  expect sampler.wake_at(edit machine, minute: 10, flow: 2.0, m3: 9) is none
  expect sampler.wake_at(edit machine, minute: 11, flow: 2.0, m3: 1)?.slot == 1
  expect sampler.log.all()[0].flow_m3() == 10 and sampler.log.all()[0].covered_m3 == 10
}

test "a sample that's due as a storm ends is taken, and only a used bottle is closed" {
  (m3, closed) = each((9, 1), (19, 2))
  var sampler = Sampler(stormy), machine = Machine(8)
  _ = sampler.wake_at(edit machine, minute: 1, flow: 2.0, m3: 0)
  expect sampler.wake_at(edit machine, minute: 5, flow: 0.999, m3: 0) is none
  expect (sampler.wake_at(edit machine, minute: 15, flow: 0.999, m3) is none) == (m3 < 10)
  expect sampler.log.all()[0].ended == 15 and sampler.rack.closed == closed

  // The 9 m³ that were left over don't count toward the next storm.
  expect sampler.wake_at(edit machine, minute: 20, flow: 2.0, m3: 0)?.slot == closed
  expect sampler.wake_at(edit machine, minute: 25, flow: 2.0, m3: 9) is none
}

test "a wake that finds the battery too low begins no storm" {
  var sampler = Sampler(stormy), machine = Machine(8, battery_mah: 100)
  expect sampler.wake_at(edit machine, minute: 1, flow: 2.0, m3: 50) is none
  expect sampler.status == :battery_low(1) and sampler.log.count == 0
  expect not sampler.rack.bottles[0].is_used()
}

test "a wake that finds the battery too low ends no storm, but counts its missed samples" {
  var sampler = Sampler(stormy), machine = Machine(8, battery_mah: 300)
  _ = sampler.wake_at(edit machine, minute: 1, flow: 2.0, m3: 0)
  _ = sampler.wake_at(edit machine, minute: 5, flow: 0.0, m3: 0)
  expect sampler.wake_at(edit machine, minute: 30_000, flow: 0.0, m3: 25) is none
  expect sampler.status == :battery_low(30_000) and sampler.rack.bottles[1].missed == 2
  expect sampler.log.all()
    == [storms.Storm { began: 1, flush_slot: 0, last_slot: 1, metered_to: 25_000 }]
}

test "a storm that ends in the last bottle runs the bottles out, whether it fills it or not" {
  dose_ml = each(400, 900)
  var sampler = Sampler(Settings { ..stormy, dose_ml, flush_ml: dose_ml }), machine = Machine(8)
  for storm in 0..23 {
    _ = sampler.wake_at(edit machine, minute: 100 * storm, flow: 2.0, m3: 0)
    _ = sampler.wake_at(edit machine, minute: 100 * storm + 5, flow: 0.0, m3: 0)
    m3 = if storm == 22 { 160 } else { 0 }
    _ = sampler.wake_at(edit machine, minute: 100 * storm + 15, flow: 0.0, m3)
  }

  expect sampler.status == :out_of_bottles(2215) and sampler.log.all()[22].ended == 2215
  expect sampler.rack.bottles[23].good == 1 and Rig.power_down.calls.size == 1
}

test "a storm's end runs the bottles out even at a wake that takes no sample" {
  var sampler = Sampler(stormy), machine = Machine(8)
  for storm in 0..23 {
    _ = sampler.wake_at(edit machine, minute: 100 * storm, flow: 2.0, m3: 0)
    m3 = if storm == 22 { 160 } else { 0 }
    _ = sampler.wake_at(edit machine, minute: 100 * storm + 5, flow: 0.0, m3)
    expect sampler.wake_at(edit machine, minute: 100 * storm + 15, flow: 0.0, m3: 0) is none
  }

  expect sampler.status == :out_of_bottles(2215) and sampler.log.all()[22].ended == 2215
}

test "each storm's first flush has its own size, and every other dose keeps the usual one" {
  flush_ml = each(50, 900)
  var sampler = Sampler(Settings { ..stormy, flush_ml }), machine = Machine(8)
  for start in [0, 100] {
    _ = sampler.wake_at(edit machine, minute: start, flow: 2.0, m3: 0)
    _ = sampler.wake_at(edit machine, minute: start + 5, flow: 0.0, m3: 10)
    _ = sampler.wake_at(edit machine, minute: start + 15, flow: 0.0, m3: 10)
  }

  for slot, ml in [flush_ml, 800, flush_ml, 800, 0] {
    expect sampler.rack.bottles[slot].estimated_ml == ml
    expect (machine.poured_ml[slot] - F64(ml)).abs() <= 2.0
  }
}

// At its worst, a sample of 400 mL takes 227 mAh, and one of 10 liters takes 899.
const large_flush = Settings { ..stormy, capacity_ml: 20_000, flush_ml: 10_000 }

test "a first flush isn't started on a battery that only has enough for a dose" {
  var sampler = Sampler(large_flush), machine = Machine(8, battery_mah: 250)
  machine.set_lift(8.0)
  expect sampler.wake_at(edit machine, minute: 1, flow: 2.0, m3: 0) is none
  expect sampler.status == :battery_low(1) and Rig.set_pump never called
}

test "a storm is sampled to its end on a battery that's too low for another first flush" {
  var sampler = Sampler(large_flush), machine = Machine(8, battery_mah: 900)
  expect sampler.wake_at(edit machine, minute: 1, flow: 2.0, m3: 0)?.dose?.is_good == true
  expect sampler.wake_at(edit machine, minute: 10, flow: 0.0, m3: 10)?.dose?.is_good == true
  expect sampler.wake_at(edit machine, minute: 20, flow: 0.0, m3: 10)?.dose?.is_good == true
  expect sampler.log.all()[0].ended == 20 and sampler.status == :sampling

  expect sampler.wake_at(edit machine, minute: 25, flow: 0.0, m3: 0) is none
  expect sampler.status == :battery_low(25)
}

test "a small first flush is taken on a battery that's too low for a dose" {
  var sampler = Sampler(Settings { ..large_flush, dose_ml: 10_000, flush_ml: 400 })
  var machine = Machine(8, battery_mah: 300)
  expect sampler.wake_at(edit machine, minute: 1, flow: 2.0, m3: 0)?.dose?.estimated_ml == 400
  expect sampler.wake_at(edit machine, minute: 5, flow: 2.0, m3: 10) is none
  expect sampler.status == :battery_low(5)
}
