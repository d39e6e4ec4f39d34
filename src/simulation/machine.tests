import sim
import tasks

fn machine_with_lift(meters: F64) -> Machine {
  var machine = Machine(hose: 10)
  machine.set_lift(meters)
  machine
}

// Runs the pump, and returns how many of the pulses were dry.
fn Machine.run(edit self, mode: PumpMode, pulses: Int) -> Int {
  var dry = 0
  with Rig = edit self {
    Rig.set_pump(mode)
    for _ in 0..pulses {
      if not Rig.next_pulse().stayed_wet { dry += 1 }
    }

    Rig.set_pump(:off)
  }

  dry
}

test "with no lift, each pulse past the hose and the spout pours 1 mL into the arm's bottle" {
  var machine = machine_with_lift(0.0)
  with Rig = edit machine { Rig.move_arm(3) }
  expect machine.run(:forward, 710 + 10 + 100) == 710
  expect machine.poured_ml[3] == 100.0
  expect machine.poured_ml.count(ml => ml > 0.0) == 1
}

test "with more lift, water arrives later and less is poured" {
  var low = machine_with_lift(1.0), high = machine_with_lift(6.0)
  expect low.run(:forward, 1500) + 150 < high.run(:forward, 1500)
  expect high.poured_ml[0] < low.poured_ml[0] / 2.0
}

test "reversing drains the hose, and takes nothing from the bottle" {
  var machine = machine_with_lift(0.0)
  _ = machine.run(:forward, 800)
  expect not machine.is_drained()
  _ = machine.run(:reverse, 720)
  expect machine.is_drained() and machine.poured_ml[0] == 80.0
}

fn move_arm_after(pulses: Int, is_stopped: Bool) {
  with Rig = machine_with_lift(0.0) {
    Rig.set_pump(:forward)
    for _ in 0..pulses { _ = Rig.next_pulse() }
    if is_stopped { Rig.set_pump(:off) }
    Rig.move_arm(1)
  }
}

test "the arm can't move while the pump runs or the spout holds water" {
  move_arm_after(5, is_stopped: true)
  sim.allow_panics(2)
  expect tasks.isolated(() => move_arm_after(5, is_stopped: false)) fails tasks.StopReport { .. }
  expect tasks.isolated(() => move_arm_after(715, is_stopped: true)) fails tasks.StopReport { .. }
}

fn sleep_on_one_mah(minutes: Size) {
  var machine = Machine(hose: 10, battery_mah: 1)
  machine.sleep_until(minutes)
}

test "a battery that dies stops the program" {
  sleep_on_one_mah(minutes: 299)
  sim.allow_panics(1)
  expect tasks.isolated(() => sleep_on_one_mah(minutes: 301)) fails tasks.StopReport { .. }
}

test "a leaf stops the water until the pump has reversed for long enough" {
  var machine = machine_with_lift(0.0)
  _ = machine.run(:forward, 800)
  machine.catch_leaf(grip: 1000)
  expect machine.run(:forward, 50) == 50 and machine.poured_ml[0] == 80.0

  _ = machine.run(:reverse, 999)
  expect machine.run(:forward, 720) == 720
  _ = machine.run(:reverse, 1)
  expect machine.run(:forward, 720) == 710
}

test "the pulse in which a leaf is caught is dry, and pours nothing" {
  var machine = machine_with_lift(0.0)
  expect machine.run(:forward, 800) == 710
  machine.leaf_chance = 1.0
  expect machine.run(:forward, 1) == 1 and machine.poured_ml[0] == 80.0
}

test "the pulse that draws the water back from the sensor is dry" {
  var machine = machine_with_lift(0.0)
  _ = machine.run(:forward, 800)
  expect machine.run(:reverse, 10) == 0
  expect machine.run(:reverse, 1) == 1
}

test "no job takes more charge than the firmware allows for it" {
  var machine = Machine(hose: 30, battery_mah: 100)
  machine.set_lift(30.0)
  with Rig = edit machine {
    full = Rig.read_battery()
    Rig.move_arm(23)
    expect full - Rig.read_battery() <= rig.max_arm_charge

    // By the end, the pump is at its slowest and its most heavily loaded.
    Rig.set_pump(:forward)
    while Rig.read_battery() > 100 {
      charge = Rig.read_battery()
      _ = Rig.next_pulse()
      expect charge - Rig.read_battery() <= rig.max_pulse_charge
    }
  }

  expect sleep_milliamps * 60.0 <= F64(rig.max_sleep_charge)
}

test "a flow is rounded to the nearest liter a second, with halves up" {
  expect [0.0, 0.00049, 0.0005, 0.5005, 1.99949, 1.9995, 99_999.9994, 100_000.0].map(
    flow => liters_per_second(flow)
  ) == [0, 0, 1, 501, 1999, 2000, 99_999_999, 100_000_000]
}
