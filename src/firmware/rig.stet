// The sampler's hardware, as its firmware sees it.
//
//     creek -> strainer -> hose -> liquid sensor -> pump -> spout on the arm -> bottle

pub const bottle_count = 24
pub type Slot = Int where 0 <= it < bottle_count

// The pump's counter gives several pulses for each turn. With no lift, a pulse moves 1 mL.
pub const pulses_per_turn = 12
pub const pulse_microliters = 1000

// Water slips back past the pump's rollers, at this many microliters a second for each meter of
// lift.
pub const slip_per_meter = 4000

pub const hose_ml_per_meter = 71
pub type HoseMeters = Int where 1 <= it <= 30

// What the tube holds between the sensor and the end of the spout.
pub const spout_ml = 10

pub const max_pulse_micros = 25_000
pub type PulseMicros = Int where 10_000 <= it <= max_pulse_micros

// Charge is in millicoulombs, which are milliamp-seconds. These are the most that each job can
// take.
pub const max_pulse_charge = 63
pub const max_arm_charge = 3500
pub const max_sleep_charge = 12  // until the next wake

pub type Liters = Int where 0 <= it <= 1 << 60
pub type LitersPerSecond = Size

pub type PumpMode = off | forward | reverse

pub data Pulse {
  micros: PulseMicros,  // how long it took
  stayed_wet: Bool,     // The sensor latches, so even a bubble between two pulses makes this false.
}

pub port Rig {
  // The pump has to be stopped before it changes direction.
  set_pump(mode: PumpMode)

  // Returns at the running pump's next pulse.
  next_pulse() -> Pulse

  // Returns once the arm is over that bottle. It costs nothing if the arm is there already.
  move_arm(slot: Slot)

  read_minute() -> Size

  // All the water that has gone down the creek since the sampler was set up.
  read_flow_meter() -> Liters

  // How fast the creek is flowing now. Reading it takes no charge.
  read_flow() -> LitersPerSecond

  // The charge that's left.
  read_battery() -> Size

  // Stops drawing on the battery for good. The sampler's memory is kept.
  power_down()
}
