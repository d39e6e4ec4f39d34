// Measures a dose with no flow meter, from the pump's pulses and the time that they take.
//
// A pulse sweeps a fixed volume, and water slips back at a rate that grows with the lift. The
// hose's volume is known, so whatever else was swept before water reached the sensor has slipped.
// That, and the time it took, give the rate of slip for the dose that follows.
import ./rig { HoseMeters, PulseMicros, Rig, pulse_microliters }

pub type DoseMl = Int where 50 <= it <= 10_000

// In microliters a second.
type SlipRate = Int where 0 <= it <= 200_000

// The pulses that an empty hose took before the sensor was wet, and how long they lasted. The last
// of them was against the full lift.
pub data Arrival { pulses: Int, micros: Int, last_micros: PulseMicros }
  where 0 <= pulses <= 10_000 and 10_000 * pulses <= micros <= rig.max_pulse_micros * pulses

// The pulses that fill or empty the hose when there's no lift.
pub fn hose_pulses(hose: HoseMeters) -> Int {
  hose * rig.hose_ml_per_meter * 1000 / pulse_microliters
}

// Water that takes longer than this has lost nearly two thirds of the pump's flow, to a lift of 8
// or 9 m, and a small error in its timing would be a large one in the dose.
pub fn latest_arrival(hose: HoseMeters) -> Int { hose_pulses(hose) * 8 / 5 }

pub type Gauge { slip: SlipRate, past_sensor_microliters: Size = 0 }

// Returns none if the water came too soon for the hose to have been empty, or too late to measure.
pub fn Gauge.calibrate(hose: HoseMeters, arrival: Arrival) -> Gauge? {
  if not (hose_pulses(hose) <= arrival.pulses <= latest_arrival(hose)) { return none }

  // On average, the water arrived halfway through the last dry pulse.
  half_pulse = pulse_microliters / 2
  slipped = max((arrival.pulses - hose_pulses(hose)) * pulse_microliters - half_pulse, 0)
  slipped_per_mille = slipped * 1000 / (arrival.pulses * pulse_microliters)

  // The pump slows as the water rises, so more of the time is spent near the full lift than the
  // count of pulses suggests. Timing them halfway between their mean and the last one makes up for
  // that. Without it, a dose at the highest lift would be 4% too large.
  weighted_micros = (arrival.micros + arrival.pulses * arrival.last_micros) / 2
  slip = slipped * full_lift_per_mille(slipped_per_mille) * 1000 / weighted_micros

  // That half pulse is past the sensor by now, and so is the wet one that ended the wait.
  var gauge = Gauge { slip }
  gauge.past_sensor_microliters = gauge.net_microliters(arrival.last_micros) * 3 / 2
  gauge
}

// How the slip at the full lift compares with the mean slip while the hose filled. It would be
// twice as much if the water rose steadily, but the water slows as it rises. If the share x of a
// pulse slips at the full lift, the mean share is m = 1 + x / ln(1 - x), so x / m is 2 - 2m/3 -
// 2m²/9 - …
fn full_lift_per_mille(mean_per_mille: Int) -> Int {
  require 0 <= mean_per_mille <= 1000

  2000 - mean_per_mille * 2 / 3 - mean_per_mille * mean_per_mille * 2 / 9000
}

// What one pulse gains. The rollers close the tube, so a slow pulse takes nothing back.
fn Gauge.net_microliters(self, micros: PulseMicros) -> Int {
  max(pulse_microliters - (@slip * micros + 500_000) / 1_000_000, 0)
}

pub fn Gauge.count_pulse(edit self, micros: PulseMicros) {
  @past_sensor_microliters += @net_microliters(micros)
}

// What has left the spout, to the nearest milliliter.
pub fn Gauge.poured_ml(self) -> Size {
  max((@past_sensor_microliters + 500) / 1000 - rig.spout_ml, 0)
}

// What will have left the spout once the wet ones among these pulses are counted too.
pub spec fn Gauge.poured_ml_after(self, pulses: [CallOf<Rig.next_pulse>]) -> Int {
  max((@microliters_after(pulses) + 500) / 1000 - rig.spout_ml, 0)
}

pub spec fn Gauge.has_counted(self, start: Gauge, pulses: [CallOf<Rig.next_pulse>]) -> Bool {
  @slip == start.slip and @past_sensor_microliters == start.microliters_after(pulses)
}

spec fn Gauge.microliters_after(self, pulses: [CallOf<Rig.next_pulse>]) -> Int {
  @past_sensor_microliters + pulses.sum(call => @wet_microliters(call.result))
}

spec fn Gauge.wet_microliters(self, answer: rig.Pulse?) -> Int {
  if answer is some(pulse) and pulse.stayed_wet { @net_microliters(pulse.micros) } else { 0 }
}

pub fn Gauge.lift_mm(self) -> Size { @slip * 1000 / rig.slip_per_meter }
