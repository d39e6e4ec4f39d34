import ./rig { Pulse, PumpMode }
import /src/simulation/machine { Machine }
import /src/tests/helpers { is_accurate }

const usual = Recipe { hose: 8, dose_ml: 200 }

fn machine_with_lift(hose: HoseMeters, meters: F64) -> Machine {
  var machine = Machine(hose)
  machine.set_lift(meters)
  machine
}

test "a sample purges, rinses, purges, fills and purges" with Rig = machine_with_lift(8, 3.0) {
  expect take_sample(usual, 5)?.is_good == true
  started = Rig.set_pump.calls.map(call => call.args.mode).filter(mode => mode != :off)
  expect started == [:reverse, :forward, :reverse, :forward, :reverse]
  expect Rig.is_drained()
}

test "a dose is within 3% and 2 mL of its size at any lift, and goes in one bottle" {
  for hose in [1, 2, 4, 8, 15, 30] {
    for dose_ml in [50, 200, 1000] {
      for decimeters in 0..=min(hose * 10, 85) {
        var machine = machine_with_lift(hose, F64(decimeters) / 10.0)
        dose = try (with Rig = edit machine { take_sample(Recipe { hose, dose_ml }, 5) })

        expect dose.is_good and dose.estimated_ml == dose_ml
        expect is_accurate(machine.poured_ml[5], dose_ml)
        expect machine.poured_ml.count(ml => ml > 0.0) == 1
      }
    }
  }
}

// The battery has `left_mah` more than a sample needs, after `spent_mah` went on waiting.
fn machine_with_charge(recipe: Recipe, spent_mah: Int, left_mah: Int) -> Machine {
  needed_mah = recipe.max_charge().ceil_div(3600)
  var machine = Machine(recipe.hose, battery_mah: spent_mah + needed_mah + left_mah)
  machine.sleep_until(spent_mah * 300)
  machine
}

// Takes a sample with a copy of the machine, and checks its dose. Returns whether there was one.
fn pours_accurately(start: Machine, recipe: Recipe, lift_mm: Int) -> Bool {
  var machine = copy start
  machine.set_lift(F64(lift_mm) / 1000.0)
  dose = (with Rig = edit machine { take_sample(recipe, 0) }) else {
    expect machine.poured_ml[0] == 0.0
    return false
  }

  expect dose.is_good and is_accurate(machine.poured_ml[0], recipe.dose_ml)
  true
}

type LiftMm = Int where 0 <= it <= 10_000
type Charge = Int where 0 <= it <= 400_000

test "every good dose is within 3% and 2 mL, whatever the hose, the lift and the battery" (
  recipe: Recipe,
  lift_mm: LiftMm,
  spent_mah: Charge,
  left_mah: Charge,
) {
  poured = pours_accurately(machine_with_charge(recipe, spent_mah, left_mah), recipe, lift_mm)
  expect if poured { lift_mm <= 9100 } else { lift_mm > 7700 }
}

// An error in the slip matters most where the least water gets through, so this closes in on the
// highest lift that gives a dose, wherever that is.
test "a dose is still accurate at the highest lift that gives one" {
  hose = each(8, 9, 10, 12, 18, 24, 30)
  recipe = Recipe { hose, dose_ml: each(50, 900, 10_000) }
  (spent_mah, left_mah) = each((0, 900_000), (0, 0), (3500, 3500), (900_000, 0))
  machine = machine_with_charge(recipe, spent_mah, left_mah)

  var poured_at = 7700, refused_at = 9100
  expect pours_accurately(machine, recipe, poured_at)
  expect not pours_accurately(machine, recipe, refused_at)
  while refused_at - poured_at > 5 {
    lift_mm = (poured_at + refused_at) / 2
    if pours_accurately(machine, recipe, lift_mm) {
      poured_at = lift_mm
    } else {
      refused_at = lift_mm
    }
  }
}

test "nothing is poured at a lift that's too high to measure"
    with Rig = machine_with_lift(15, 11.0) {
  expect take_sample(Recipe { hose: 15, dose_ml: 200 }, 0) is none
  expect Rig.is_drained() and Rig.poured_ml[0] == 0.0
}

// A rig with no lift, whose pulses are counted from each start of the pump.
type Scripted {
  arrives_after: Int = 568,
  bubble_at: Int? = none,
  wet_micros: rig.PulseMicros = 10_000,
  pulses: Int = 0,
}

Scripted is Rig {
  fn set_pump(edit self, _mode: PumpMode) { @pulses = 0 }
  fn move_arm(self, _slot: Slot) {}
  fn read_minute(self) -> Size { 0 }
  fn read_flow_meter(self) -> rig.Liters { 0 }
  fn read_flow(self) -> rig.LitersPerSecond { 0 }
  fn read_battery(self) -> Size { 0 }
  fn power_down(self) {}

  fn next_pulse(edit self) -> Pulse {
    @pulses += 1
    if @pulses <= @arrives_after { return Pulse { micros: 10_000, stayed_wet: false } }
    Pulse { micros: @wet_micros, stayed_wet: @bubble_at != @pulses }
  }
}

test "one bubble anywhere in a dose interrupts it there" {
  for pulses in 1..=209 {
    dose = try (with Rig = (Scripted { bubble_at: 569 + pulses }) { take_sample(usual, 0) })
    expected = if pulses <= 208 {
      Dose { is_good: false, estimated_ml: max(pulses - 9, 0), lift_mm: 0, pulses }
    } else {
      Dose { is_good: true, estimated_ml: 200, lift_mm: 0, pulses: 208 }
    }

    expect dose == expected
  }
}

test "a sensor that's stuck wet starts no dose" with Rig = Scripted { arrives_after: 0 } {
  expect take_sample(usual, 0) is none
}

test "a pump too slow to gain on the slip is given up on"
    with Rig = Scripted { arrives_after: 900, wet_micros: 25_000 } {
  dose = try take_sample(usual, 0)
  expect not dose.is_good and dose.estimated_ml == 0 and dose.pulses == 840
}

test "a leaf is cleared by reversing, with no more tries than it needs" {
  (grip, draws) = each((100, 2), (1000, 3), (3000, 4))
  var machine = machine_with_lift(8, 3.0)
  machine.catch_leaf(grip)
  with Rig = edit machine { expect take_sample(usual, 0)?.is_good == true }
  expect Rig.set_pump.calls.count(call => call.args.mode == :forward) == draws
  expect (machine.poured_ml[0] - 200.0).abs() < 4.0
}

test "a leaf that outlasts three tries costs that sample, and not the next" {
  var machine = machine_with_lift(8, 3.0)
  machine.catch_leaf(grip: 4000)
  expect (with Rig = edit machine { take_sample(usual, 0) }) is none
  expect machine.is_drained() and machine.poured_ml[0] == 0.0
  expect (with Rig = edit machine { take_sample(usual, 0) })?.is_good == true
}

test "among thick leaves, what's poured is what's reported" {
  var good = 0, interrupted = 0, missed = 0
  for seed in 0..200 {
    var machine = Machine(8, leaves: 100, seed)
    machine.set_lift(4.0)
    outcome = with Rig = edit machine { take_sample(usual, 0) }
    expect machine.is_drained()

    if outcome is some(dose) {
      expect (machine.poured_ml[0] - F64(dose.estimated_ml)).abs() < 4.0
      if dose.is_good { good += 1 } else { interrupted += 1 }
    } else {
      expect machine.poured_ml[0] == 0.0
      missed += 1
    }
  }

  expect good > 10 and interrupted > 10 and missed > 10
}

test "a tired battery slows the pump, but doesn't change the dose" {
  var fresh = machine_with_lift(8, 7.0), tired = machine_with_lift(8, 7.0)
  tired.sleep_until(2_000_000)  // This takes 95% of its charge.
  quick = try (with Rig = edit fresh { take_sample(usual, 0) })
  slow = try (with Rig = edit tired { take_sample(usual, 0) })

  expect slow.pulses > quick.pulses * 11 / 10
  expect (tired.poured_ml[0] - 200.0).abs() < 5.0 and (slow.lift_mm - 7000).abs() < 100
}

test "a usual sample takes less than 35 mAh" with Rig = machine_with_lift(8, 4.0) {
  _ = take_sample(usual, 0)
  expect Rig.used_mah < 35.0
}
