// A sampler beside a creek. It plays a flow record a minute at a time, and keeps only the latest
// reading.
import /src/firmware/rig { Rig }
import /src/firmware/sampler { Sample, Sampler, Settings }
import ./machine { BatteryMah, Leaves, Machine }
import ./record { Minute, Problem, Reading }

// How far the sampler is above the creek when nothing flows, in meters.
pub type Height = F64 where 0.0 <= it <= 30.0

pub data Site { height: Height, leaves: Leaves, seed: Int, battery_mah: BatteryMah }

// What a wake did. Storms are numbered from 1.
pub type Event =
  | storm_began(number: Int, minute: Size)
  | sampled(Sample)
  | storm_ended(number: Int, minute: Size)

pub type Station {
  height: Height,
  pub readonly sampler: Sampler,
  pub readonly machine: Machine,
  pub readonly latest: Reading? = none,
}

pub fn Station.new(settings: Settings, site: Site) -> Station {
  Station {
    height: site.height,
    sampler: Sampler(settings),
    machine: Machine(settings.hose, site.leaves, site.seed, site.battery_mah),
  }
}

// The creek rises by half a meter at 1 m³/s, and by two meters at 16.
fn lift_meters(height: Height, flow: F64) -> F64 { max(height - 0.5 * flow.sqrt(), 0.0) }

// The flow changes in a straight line from one reading to the next. There are two formulas for that
// line, whose last digits differ, and neither can stand in for the other.

// The flow that a wake sees, which sets the lift and begins and ends storms. Both weights are whole
// minutes, so that even near the end of a long fall it's precise enough to round.
fn flow_for_wake(minute: Int, from: Reading, to: Reading) -> F64 {
  weighted = from.flow * F64(to.minute - minute) + to.flow * F64(minute - from.minute)
  weighted / F64(to.minute - from.minute)
}

// The flow that the meter adds up, which paces the samples and gives the totals. Its last digits
// decide which way a total that ends in half a m³ is rounded.
fn flow_for_meter(minute: Int, from: Reading, to: Reading) -> F64 {
  share = F64(minute - from.minute) / F64(to.minute - from.minute)
  from.flow * (1.0 - share) + to.flow * share
}

// Runs up to the time of this reading. The first one sets the sampler up.
pub fn Station.play<E>(edit self, to: Reading, on_event: fn(Event) fails E) {
  from = @latest else {
    @latest = to
    @machine.set_clock(to.minute)
    return
  }

  if to.minute <= from.minute { fail Problem.out_of_order }
  var last_flow = from.flow
  for minute in from.minute + 1..=to.minute {
    flow = flow_for_meter(minute, from, to)
    @run_meter_for_minute(last_flow, flow)
    last_flow = flow
    @wake_and_report(minute, flow_for_wake(minute, from, to), on_event)
  }

  @latest = to
}

// Adds the water that passes while the flow goes from the first of these to the second.
fn Station.run_meter_for_minute(edit self, earlier_flow: F64, later_flow: F64) {
  mean_flow = (earlier_flow + later_flow) / 2.0
  @machine.add_flow(mean_flow * 60.0 * 1000.0)
}

// No wake both begins and ends a storm, so comparing before and after misses neither. A storm's
// samples are reported between its beginning and its end, since the wake that begins it takes its
// first flush, and the wake that ends it may take its last sample.
fn Station.wake_and_report<E>(edit self, minute: Minute, flow: F64, on_event: fn(Event) fails E) {
  was_storm = @sampler.log.is_under_way()
  sample = @wake(minute, flow)
  is_storm = @sampler.log.is_under_way()

  if is_storm and not was_storm { on_event(:storm_began(@sampler.log.count, minute)) }
  if sample is some(taken) { on_event(:sampled(taken)) }
  if was_storm and not is_storm { on_event(:storm_ended(@sampler.log.count, minute)) }
}

// Call this after the last reading. It takes no sample, since the creek isn't known beyond that.
pub fn Station.finish(edit self) {
  with Rig = edit @machine { @sampler.collect_bottles() }
}

// The creek holds its level for the minute or two that a sample takes.
fn Station.wake(edit self, minute: Minute, flow: F64) -> Sample? {
  claim never allocates

  if @machine.is_busy_at(minute) { return none }
  @machine.sleep_until(minute)
  @machine.set_flow(flow)
  @machine.set_lift(lift_meters(@height, flow))
  with Rig = edit @machine { @sampler.wake() }
}
