// Takes one sample: purge, place the arm, rinse, fill, and purge again. If no water comes, it
// reverses to clear the strainer, and tries again.
import ./gauge { Arrival, DoseMl, Gauge }
import ./rig { HoseMeters, Rig, Slot }

pub data Recipe { hose: HoseMeters, dose_ml: DoseMl }

pub data Dose {
  is_good: Bool,
  estimated_ml: Size,
  lift_mm: Size,
  pulses: Size,  // since the water arrived
}

// The last sample left the hose empty, so a short puff is enough to blow silt off the strainer.
const puff_pulses = 10 * rig.pulses_per_turn

// Most leaves let go quickly, so the long and costly purge is kept for those that don't.
const first_clearing_pulses = 40 * rig.pulses_per_turn
const last_clearing_pulses = 120 * rig.pulses_per_turn

fn Recipe.drain_pulses(self) -> Size { gauge.hose_pulses(@hose) + 5 * rig.pulses_per_turn }

// At the highest lift that can be measured, a dose takes about three pulses for each milliliter.
fn Recipe.max_pour_pulses(self) -> Size { 4 * (@dose_ml + rig.spout_ml) }

// Each try draws water twice, and drains the hose twice.
fn Recipe.max_try_pulses(self) -> Size { 2 * (gauge.latest_arrival(@hose) + 1 + @drain_pulses()) }

fn Recipe.max_pulses(self) -> Size {
  purges = puff_pulses + first_clearing_pulses + last_clearing_pulses
  purges + 3 * @max_try_pulses() + @max_pour_pulses()
}

// The most that one sample can take from the battery.
pub fn Recipe.max_charge(self) -> Size {
  claim result >= @max_pulses() * rig.max_pulse_charge + rig.max_arm_charge

  @max_pulses() * rig.max_pulse_charge + rig.max_arm_charge
}

// Returns none if no dose could be started, and then nothing was poured.
pub fn take_sample(recipe: Recipe, slot: Slot) -> Dose? {
  // **The arm never moves while water is being delivered.** The spout has been blown clear, and the
  // pump has been stopped and has not yet run forward.
  claim before Rig.move_arm(_) {
    was_purged(rig.spout_ml) and is_pump_stopped() and Rig.set_pump(mode: :forward) never called
  }

  // **No water is left in the hose or the spout,** to drip when the arm next moves or to spoil the
  // timing of the next draw.
  claim is_emptied(recipe.hose)
  claim before await_water(_) { is_emptied(recipe.hose) }

  // Water is only drawn while the arm is over the bottle that was asked for.
  claim before Rig.set_pump(mode) {
    if mode == :forward { last Rig.move_arm(placed) returned _ and placed == slot }
  }

  // The pump is never left running.
  claim is_pump_stopped()

  // Whatever the sensor says, a sample stays within its share of the battery.
  claim Rig.next_pulse.calls.size <= recipe.max_pulses()
  claim Rig.move_arm.calls.size <= 1

  // At most one dose is poured, and it's reported just as it went.
  claim pour.calls.size <= 1
  claim if result is some(dose) {
    last pour returned poured and poured == dose
  } else {
    pour never called
  }

  // The dose is measured for the caller's own hose and size, so a short one is never called good.
  claim before Gauge.calibrate(hose, _) { hose == recipe.hose }
  claim before pour(used, _) { used == recipe }
  claim if result is some(dose) { dose.estimated_ml <= recipe.dose_ml }
  claim if result is some(dose) { dose.is_good == (dose.estimated_ml == recipe.dose_ml) }

  purge(puff_pulses)
  Rig.move_arm(slot)
  rinse_and_fill(recipe)
    else retry(recipe, first_clearing_pulses)
    else retry(recipe, last_clearing_pulses)
}

pub spec fn is_pump_stopped() -> Bool { last Rig.set_pump(mode) returned _ and mode == :off }

// One purge was long enough to move that much water.
pub spec fn was_purged(ml: Int) -> Bool {
  any purge(pulses) returned _ { pulses * rig.pulse_microliters >= 1000 * ml }
}

// Each time that water was drawn, all that the hose and the spout can hold was purged afterward.
pub spec fn is_emptied(hose: HoseMeters) -> Bool {
  full_ml = hose * rig.hose_ml_per_meter + rig.spout_ml
  after await_water returned _ { was_purged(full_ml) }
    and after pour returned _ { was_purged(full_ml) }
}

fn purge(pulses: Size) {
  claim Rig.next_pulse.calls.size == pulses
  claim before Rig.next_pulse() { last Rig.set_pump(mode) returned _ and mode == :reverse }
  claim Rig.set_pump(mode: :forward) never called

  Rig.set_pump(:reverse)
  for _ in 0..pulses { _ = Rig.next_pulse() }
  Rig.set_pump(:off)
}

fn retry(recipe: Recipe, clearing_pulses: Size) -> Dose? {
  purge(clearing_pulses)
  rinse_and_fill(recipe)
}

fn rinse_and_fill(recipe: Recipe) -> Dose? {
  claim Rig.next_pulse.calls.size <= recipe.max_try_pulses() + recipe.max_pour_pulses()
  claim if result is none { Rig.next_pulse.calls.size <= recipe.max_try_pulses() }

  if rinse(recipe) { fill(recipe) } else { none }
}

// Wets the hose with the creek's water, short of the spout. Returns whether any came.
fn rinse(recipe: Recipe) -> Bool {
  Rig.set_pump(:forward)
  arrival = await_water(recipe.hose)
  Rig.set_pump(:off)
  purge(recipe.drain_pulses())
  arrival is not none
}

fn fill(recipe: Recipe) -> Dose? {
  // Once `pour` has stopped watching the sensor, no more is pumped forward.
  claim before Rig.next_pulse() {
    if pour returned _ { last Rig.set_pump(mode) returned _ and mode == :reverse }
  }

  var dose: Dose? = none
  Rig.set_pump(:forward)
  if await_water(recipe.hose) is some(arrival)
      and Gauge.calibrate(recipe.hose, arrival) is some(calibrated) {
    dose = pour(recipe, calibrated)
  }

  Rig.set_pump(:off)
  purge(recipe.drain_pulses())
  dose
}

// Counts and times the running pump's pulses until the sensor is wet.
fn await_water(hose: HoseMeters) -> Arrival? {
  // It ends at the first wet pulse, so it can't pour unwatched.
  claim before Rig.next_pulse() {
    every Rig.next_pulse() returned pulse { not pulse.stayed_wet }
  }

  claim Rig.next_pulse.calls.size <= gauge.latest_arrival(hose) + 1

  // With no dry pulse, `last_micros` means nothing, but such an arrival is too soon to be measured.
  var micros = 0, last_micros: rig.PulseMicros = rig.max_pulse_micros
  for pulses in 0..gauge.latest_arrival(hose) + 1 {
    pulse = Rig.next_pulse()
    if pulse.stayed_wet { return Arrival { pulses, micros, last_micros } }
    micros += pulse.micros
    last_micros = pulse.micros
  }

  none
}

// Lets the pump run until the dose is complete. Once the sensor is dry the gauge can't be trusted,
// so the dose ends there.
fn pour(recipe: Recipe, calibrated: Gauge) -> Dose {
  proved require calibrated.poured_ml() == 0

  // **A dose is good only if the sensor stayed wet throughout it,** and a full one that did is
  // good.
  claim result.is_good
    == (result.estimated_ml == recipe.dose_ml
      and every Rig.next_pulse() returned pulse { pulse.stayed_wet })

  // It stops at the first sign of air, and is only cut short by that or by its limit of pulses.
  claim before Rig.next_pulse() {
    every Rig.next_pulse() returned pulse { pulse.stayed_wet }
  }

  claim result.is_good
    or result.pulses == recipe.max_pour_pulses()
    or any Rig.next_pulse() returned pulse { not pulse.stayed_wet }

  // The estimate counts each wet pulse and no other, so an interrupted dose is never given as
  // whole.
  claim result.estimated_ml == calibrated.poured_ml_after(Rig.next_pulse.calls)
  claim result.is_good or result.estimated_ml < recipe.dose_ml
  claim result.pulses == Rig.next_pulse.calls.size
  claim Rig.next_pulse.calls.size <= recipe.max_pour_pulses()

  var measure = copy calibrated, pulses = 0
  while measure.poured_ml() < recipe.dose_ml and pulses < recipe.max_pour_pulses() {
    invariant measure.has_counted(calibrated, Rig.next_pulse.calls)

    pulse = Rig.next_pulse()
    pulses += 1
    if not pulse.stayed_wet { break }
    measure.count_pulse(pulse.micros)
  }

  estimated_ml = measure.poured_ml()
  Dose { is_good: estimated_ml == recipe.dose_ml, estimated_ml, lift_mm: measure.lift_mm(), pulses }
}
