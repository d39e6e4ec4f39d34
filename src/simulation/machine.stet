// A simulated pump, hose, arm and battery. It knows what really reaches each bottle, which the
// firmware can only estimate, and it panics if the firmware does something that would harm a real
// machine.
import random
import /src/firmware/rig { Pulse, PumpMode, Rig, Slot }

const unloaded_pulse_seconds = 1.0 / 60.0
const slowing_per_meter = 0.01
const slowing_when_flat = 0.15
const arm_seconds_per_slot = 0.5

const pump_milliamps = 2000.0
const pump_milliamps_per_meter = 30.0
const arm_milliamps = 300.0
const sleep_milliamps = 0.2

pub type BatteryMah = Int where 1 <= it <= 1_000_000

// The most pulses in reverse that a leaf can need before it lets go of the strainer.
const max_leaf_grip = 4000

// How many leaves are caught, on average, in 100 liters of pumping.
pub type Leaves = Int where 0 <= it <= 1000

// Rounds a flow in m³/s, with halves up. A float may fall just short of the half that it stands
// for, so without the nudge a steady 1.0005 would flicker between 1000 and 1001.
pub fn liters_per_second(flow: F64) -> rig.LitersPerSecond {
  (flow * 1000.0 * (1.0 + 1e-12)).round().to_int() else panic("a flow is limited")
}

pub type Machine {
  hose_ml: F64,
  leaf_chance: F64,  // for each pulse forward
  rng: random.Rng,
  leaf_grip: Size = 0,  // 0 while the strainer is clear
  lift_meters: F64 = 0.0,
  flow: F64 = 0.0,  // in m³/s
  pump: PumpMode = :off,
  arm: Slot = 0,
  water_ml: F64 = 0.0,  // how far the water has come, from the strainer
  is_on: Bool = true,
  pub readonly battery_mah: BatteryMah,
  pub readonly used_mah: F64 = 0.0,
  pub readonly creek_liters: F64 = 0.0,
  pub readonly seconds: F64 = 0.0,
  pub readonly poured_ml: [F64; rig.bottle_count] = [0.0; rig.bottle_count],
}

pub fn Machine.new(
  hose: rig.HoseMeters,
  leaves: Leaves = 0,
  seed: Int = 1,
  battery_mah: BatteryMah = 7000,
) -> Machine {
  Machine {
    hose_ml: F64(hose * rig.hose_ml_per_meter),
    leaf_chance: F64(leaves * rig.pulse_microliters) / 1e8,
    rng: random.new(seed),
    battery_mah,
  }
}

pub fn Machine.set_clock(edit self, minute: Size) { @seconds = F64(minute) * 60.0 }

pub fn Machine.set_lift(edit self, meters: F64) { @lift_meters = meters }

pub fn Machine.set_flow(edit self, flow: F64) { @flow = flow }

pub fn Machine.add_flow(edit self, liters: F64) { @creek_liters += liters }

// Whether a sample is still under way at the start of that minute.
pub fn Machine.is_busy_at(self, minute: Size) -> Bool { @seconds > F64(minute) * 60.0 }

pub fn Machine.sleep_until(edit self, minute: Size) {
  require not @is_busy_at(minute)

  if @is_on { @spend(sleep_milliamps, F64(minute) * 60.0 - @seconds) }
  @set_clock(minute)
}

fn Machine.spend(edit self, milliamps: F64, seconds: F64) {
  @seconds += seconds
  @used_mah += milliamps * seconds / 3600.0
  if @used_mah > F64(@battery_mah) { panic("the battery died before the sampler powered down") }
}

pub fn Machine.is_drained(self) -> Bool { @pump == :off and @water_ml == 0.0 }

// The height of the water that the pump is holding up. The hose rises evenly from the creek.
fn Machine.head_meters(self) -> F64 { @lift_meters * min(@water_ml / @hose_ml, 1.0) }

pub fn Machine.catch_leaf(edit self, grip: Size) { @leaf_grip = grip }

// Behind a blocked strainer the pump only pulls air out of the water, and the sensor sees that.
fn Machine.is_starved(self) -> Bool { @pump == :forward and @leaf_grip > 0 }

fn Machine.has_water_at_sensor(self) -> Bool { @water_ml >= @hose_ml and not @is_starved() }

fn Machine.move_leaves(edit self) {
  if @pump == :reverse {
    @leaf_grip = max(@leaf_grip - 1, 0)
  } else if @leaf_grip == 0 and @rng.chance(@leaf_chance) {
    @catch_leaf(@rng.between(1, max_leaf_grip))
  }
}

fn Machine.load_meters(self) -> F64 {
  if @pump == :forward { @head_meters() } else { 0.0 }
}

// The pump slows under load, and as the battery runs down.
fn Machine.pulse_seconds(self) -> F64 {
  sag = slowing_when_flat * @used_mah / F64(@battery_mah)
  unloaded_pulse_seconds * (1.0 + slowing_per_meter * @load_meters()) * (1.0 + sag)
}

// Moves the water by one pulse of the pump, and pours whatever passes the end of the spout.
fn Machine.move_water(edit self, seconds: F64) {
  swept_ml = F64(rig.pulse_microliters) / 1000.0
  slipped_ml = F64(rig.slip_per_meter) / 1000.0 * @head_meters() * seconds
  pushed_ml = if @pump == :forward { swept_ml } else { -swept_ml }
  reached_ml = max(@water_ml + pushed_ml - slipped_ml, 0.0)

  @water_ml = min(reached_ml, @hose_ml + F64(rig.spout_ml))
  @poured_ml[@arm] += reached_ml - @water_ml
}

pub Machine is Rig {
  fn set_pump(edit self, mode: PumpMode) {
    if @pump != :off and mode != :off { panic("the pump was started while it was running") }
    @pump = mode
  }

  fn next_pulse(edit self) -> Pulse {
    // **A pulse is wet just if no air came during it:** water was at the sensor from its start to
    // its end, and the pump wasn't pulling against a leaf.
    claim result.stayed_wet
      == (old @water_ml >= @hose_ml
        and @water_ml >= @hose_ml
        and (@pump == :reverse or (old @leaf_grip == 0 and @leaf_grip == 0)))

    if @pump == :off { panic("a stopped pump gives no pulse") }
    was_wet = @has_water_at_sensor()
    seconds = @pulse_seconds()
    @move_leaves()
    if not @is_starved() { @move_water(seconds) }
    @spend(pump_milliamps + pump_milliamps_per_meter * @load_meters(), seconds)

    micros = (seconds * 1e6).round().to_int() else panic("a pulse takes a finite time")
    Pulse { micros, stayed_wet: was_wet and @has_water_at_sensor() }
  }

  fn move_arm(edit self, slot: Slot) {
    // Water that has passed the sensor would drip from the spout.
    if @pump != :off or @water_ml > @hose_ml {
      panic("the arm moved while water was being delivered")
    }

    @spend(arm_milliamps, arm_seconds_per_slot * F64((slot - @arm).abs()))
    @arm = slot
  }

  fn read_minute(self) -> Size {
    (@seconds / 60.0).floor().to_int() else panic("the time is finite")
  }

  fn read_flow_meter(self) -> rig.Liters {
    @creek_liters.round().to_int() else panic("a record's length and flows are limited")
  }

  fn read_flow(self) -> rig.LitersPerSecond { liters_per_second(@flow) }

  fn read_battery(self) -> Size {
    ((F64(@battery_mah) - @used_mah) * 3600.0).floor().to_int() else panic("the charge is finite")
  }

  fn power_down(edit self) { @is_on = false }
}
