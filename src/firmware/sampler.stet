// The top of the firmware. A timer wakes it once a minute, and all that it remembers is one
// Sampler, which has a fixed size.
import ./cycle { Dose, Recipe, take_sample }
import ./gauge { DoseMl }
import ./pacing { IntervalM3, Pacer }
import ./rack { BottleMl, Rack }
import ./rig { HoseMeters, Liters, Rig, Slot, bottle_count }
import ./storms { Storm, StormLog }
import ./watch { Creek, Trigger, Watch }

pub data Settings {
  hose: HoseMeters,
  capacity_ml: BottleMl,
  dose_ml: DoseMl,
  flush_ml: DoseMl,
  interval_m3: IntervalM3,
  trigger: Trigger? = none,  // With none, it samples all the time and knows of no storms.
} where max(dose_ml, flush_ml) <= rack.fill_line_ml(capacity_ml)

pub type Status =
  | sampling
  | out_of_bottles(minute: Size)  // Every bottle is closed, however little it holds.
  | battery_low(minute: Size)

pub data Sample {
  minute: Size,
  slot: Slot,
  dose: Dose?,    // none if no water could be drawn
  skipped: Size,  // other samples that fell due while the sampler was busy or asleep
}

pub type Sampler {
  pub readonly hose: HoseMeters,
  pub readonly rack: Rack,
  pub readonly pacer: Pacer,
  pub readonly watch: Watch?,
  pub readonly log: StormLog = StormLog(),
  pub readonly status: Status = :sampling,
}
  claim if @watch is none { @log.count == 0 }

  // A storm finds the open bottle unused, since the last one's bottles are all closed.
  claim if @watch is not none and not @log.is_under_way() and @rack.closed < bottle_count {
    not @rack.bottles[@rack.closed].is_used()
  }

  claim every at in 0..@log.count {
    @log.storms[at].flush_slot <= @log.storms[at].last_slot
      and @rack.bottles[@log.storms[at].last_slot].is_used()
      and (@log.storms[at].ended is none or @log.storms[at].last_slot < @rack.closed)
  }

  // **No two storms share a bottle, and a first flush is alone in a closed one.**
  claim every later in 0..@log.count {
    every at in 0..later { @log.storms[at].last_slot < @log.storms[later].flush_slot }
  }

  claim every at in 0..@log.count {
    @log.storms[at].flush_slot < @rack.closed
      and @rack.bottles[@log.storms[at].flush_slot].is_flush
      and samples_due(@rack.bottles[@log.storms[at].flush_slot]) == 1
  }

  // **No storm is more than fully covered.**
  claim every at in 0..@log.count {
    1000 * @log.storms[at].covered_m3 <= @log.storms[at].metered_to - @log.storms[at].metered_from
      and @log.storms[at].covered_m3 <= @log.storms[at].flow_m3()
  }

  claim if @log.is_under_way() {
    @log.latest().metered_from + 1000 * @log.latest().covered_m3
      <= @pacer.counted
      <= @log.latest().metered_to
  }

pub fn Sampler.new(settings: Settings) -> Sampler {
  Sampler {
    hose: settings.hose,
    rack: Rack(settings.capacity_ml, settings.dose_ml, settings.flush_ml),
    pacer: Pacer(settings.interval_m3),
    watch: settings.trigger.map(trigger => Watch(trigger)),
  }
}

// Begins or ends a storm if the creek says so, and takes a sample if one is due.
pub fn Sampler.wake(edit self) -> Sample? {
  claim never allocates
  claim terminates

  // **The arm never moves while water is being delivered,** and the pump is never left running.
  claim before Rig.move_arm(_) {
    cycle.was_purged(rig.spout_ml)
      and cycle.is_pump_stopped()
      and Rig.set_pump(mode: :forward) never called
  }

  claim Rig.set_pump never called or cycle.is_pump_stopped()

  // The next wake finds the hose and the spout empty.
  claim cycle.is_emptied(old @hose)

  // Only these turn the pump, so no water is drawn that the claims here don't see.
  claim never uses Rig.next_pulse except [cycle.purge, cycle.await_water, cycle.pour]

  // Water is only drawn while the arm is over a bottle that has room for all of it.
  claim before Rig.set_pump(mode) {
    if mode == :forward {
      last Rig.move_arm(slot) returned _
        and slot == old @rack.closed
        and (old @rack.bottles[slot]).doses() * old @rack.dose_ml + next_ml(old self)
          <= old @rack.capacity_ml
    }
  }

  claim before take_sample(recipe, _) {
    recipe.dose_ml == next_ml(old self) and recipe.hose == old @hose
  }

  // **A good first flush is measured to its own size, and any other good dose to the usual one.**
  claim if result is some(sample) and sample.dose is some(dose) {
    size_ml = if has_begun(old self, self) { old @rack.flush_ml } else { old @rack.dose_ml }
    dose.estimated_ml <= size_ml and dose.is_good == (dose.estimated_ml == size_ml)
  }

  // **No sample is started that the battery might not finish,** with enough left to wake again.
  claim before take_sample(recipe, _) {
    last Rig.read_battery() returned charge and charge >= recipe.max_charge() + rig.max_sleep_charge
  }

  // It stops only when the battery is low or every bottle is closed, and then powers down for good.
  claim if old @status is :sampling {
    (@status is :battery_low(_)) == is_battery_low(old @hose, next_ml(old self))
      and (@status is :out_of_bottles(_)) == (@rack.closed == bottle_count)
      and (@status is not :sampling) == (Rig.power_down called)
  } else {
    @status == old @status and take_sample never called
  }

  // The watch is shown the flow at every wake that the battery allows, and at no other time.
  claim if old @watch is some(was) {
    @watch is some(now)
      and now.trigger == was.trigger
      and if old @status is :sampling and @status is not :battery_low(_) {
        last Rig.read_minute() returned minute
          and last Rig.read_flow() returned flow
          and now.seen == was.seen + [watch.Sighting { minute, flow }]
      } else {
        now.seen == was.seen
      }
  } else {
    @watch is none
  }

  // **Storms begin and end just when the flow says,** and never at a wake that finds the battery
  // low.
  claim @log.count
    == old @log.count + if not (old @log).is_under_way() and saw_start(old self) { 1 } else { 0 }
  claim if (old @log).is_under_way() and @watch is some(now) and watch.is_in_order(now.seen) {
    has_ended(old self, self) == (Rig.read_flow called and watch.has_settled(now.seen, now.trigger))
  }

  claim if old @status is not :sampling or @status is :battery_low(_) {
    Rig.read_flow never called and not has_ended(old self, self)
  }

  // **With a trigger, the pump runs only during a storm.**
  claim before Rig.set_pump(_) { not (old self).is_waiting() or saw_start(old self) }

  // **Whatever a bottle is given is listed under the storm of the moment,** and no other.
  claim every slot in 0..bottle_count {
    if @watch is not none
        and (@rack.bottles[slot] != old @rack.bottles[slot] or take_sample(_, slot) called) {
      ((old @log).is_under_way() or has_begun(old self, self))
        and @log.latest().last_slot == slot
        and (@log.latest().flush_slot == slot) == has_begun(old self, self)
    }
  }

  // A storm begins with one sample, which covers no flow, and its intervals count from that wake.
  claim if has_begun(old self, self) {
    last Rig.read_flow_meter() returned metered
      and @pacer.counted == metered
      and result is some(flush)
      and flush.skipped == 0
      and @log.latest() == Storm {
        began: flush.minute,
        flush_slot: flush.slot,
        last_slot: flush.slot,
        metered_from: metered,
        metered_to: metered,
      }
  }

  // Only the storm that's under way changes, and each good dose covers one interval of it.
  claim is_logged(old self, self)
  claim if (old @log).is_under_way() and old @status is :sampling {
    last Rig.read_minute() returned minute
      and (@log.latest().ended else minute) == minute
      and 1000 * (@log.latest().covered_m3 - (old @log).latest().covered_m3)
        == if was_dosed(old @rack.closed, true) {
          (old @pacer).interval_liters(old @rack.closed)
        } else {
          0
        }
  }

  // A bottle is closed exactly when it has no room for another dose, or holds a first flush, or has
  // been used by a storm that ends.
  claim every slot in 0..bottle_count {
    if slot == old @rack.closed {
      @rack.closed
        == slot
          + if not rack.has_room(@rack.bottles[slot], @rack.dose_ml, @rack.capacity_ml)
              or has_begun(old self, self)
              or (has_ended(old self, self) and samples_due(@rack.bottles[slot]) > 0) {
                1
              } else {
                0
              }
    }
  }

  // **Every dose is recorded once,** as it went and against that bottle, and nothing else is.
  claim take_sample.calls.size <= 1
  claim take_sample called or Rig.set_pump never called
  claim every slot in 0..bottle_count {
    @rack.bottles[slot].good
      == (old @rack.bottles[slot].good) + if was_dosed(slot, true) { 1 } else { 0 }
  }

  claim every slot in 0..bottle_count {
    @rack.bottles[slot].interrupted
      == (old @rack.bottles[slot].interrupted) + if was_dosed(slot, false) { 1 } else { 0 }
  }

  claim every slot in 0..bottle_count {
    @rack.bottles[slot].estimated_ml == (old @rack.bottles[slot].estimated_ml) + dosed_ml(slot)
  }

  claim every slot in 0..bottle_count {
    if result is some(sample) and sample.slot == slot and sample.dose is not none {
      @rack.bottles[slot].dosed is some(minutes)
        and minutes.first == ((old @rack.bottles[slot].dosed)?.first else sample.minute)
        and minutes.last == sample.minute
    } else {
      @rack.bottles[slot].dosed == old @rack.bottles[slot].dosed
    }
  }

  // Only a first flush marks its bottle as one, so no other dose is held to that size.
  claim every slot in 0..bottle_count {
    @rack.bottles[slot].is_flush
      == ((old @rack.bottles[slot].is_flush)
        or (slot == old @rack.closed and has_begun(old self, self)))
  }

  // **Each of a bottle's own intervals gives it one dose or one missed sample,** and every whole
  // interval that the meter showed is counted, even by the wake that stops the sampler. A first
  // flush isn't one of them, and there are none between storms.
  claim every slot in 0..bottle_count {
    if slot != old @rack.closed {
      @rack.bottles[slot] == old @rack.bottles[slot]
    } else if not has_begun(old self, self) {
      @pacer.counted - old @pacer.counted
        == (samples_due(@rack.bottles[slot]) - samples_due(old @rack.bottles[slot]))
          * (old @pacer).interval_liters(slot)
    }
  }

  claim if old @status is :sampling and not (old self).is_waiting() {
    last Rig.read_flow_meter() returned metered
      and metered - @pacer.counted < (old @pacer).interval_liters(old @rack.closed)
  }

  // A sample is tried whenever one is counted, if the battery allows. None is counted ahead of the
  // meter.
  claim (result is not none)
    == (has_begun(old self, self)
      or (@pacer.counted > old @pacer.counted and @status is not :battery_low(_)))
  claim @pacer.counted == old @pacer.counted
    or (last Rig.read_flow_meter() returned metered and @pacer.counted <= metered)

  // The caller is told of just the sample that was taken.
  claim if result is some(sample) {
    last Rig.read_minute() returned sample.minute
      and last take_sample(_, used) returned outcome
      and used == sample.slot
      and outcome == sample.dose
  } else {
    take_sample never called
  }

  if @status is not :sampling { return none }
  minute = Rig.read_minute()
  slot = @open_slot()
  metered = Rig.read_flow_meter()
  if not @has_reserve() {
    if not @is_waiting() { @miss_due_samples(slot, metered) }
    @stop(:battery_low(minute))
    return none
  }

  creek = @watch_creek(minute)
  sample = if not @is_waiting() {
    @sample_if_due(minute, slot, metered)
  } else if creek == :high {
    @begin_storm(minute, slot, metered)
  } else {
    none
  }

  if creek == :settled and @log.is_under_way() { @end_storm(minute) }
  if @rack.open_slot() is none { @stop(:out_of_bottles(minute)) }
  sample
}

// Whether the battery is sure to last through the next sample, and the sleep after it. Between
// storms, that sample can only be a first flush.
fn Sampler.has_reserve(self) -> Bool {
  dose_ml = if @is_waiting() { @rack.flush_ml } else { @rack.dose_ml }
  Rig.read_battery() >= Recipe { hose: @hose, dose_ml }.max_charge() + rig.max_sleep_charge
}

// Returns none for a sampler that knows of no storms.
fn Sampler.watch_creek(edit self, minute: Size) -> Creek? {
  if edit @watch is some(watching) { watching.observe(minute, Rig.read_flow()) } else { none }
}

// Takes the first flush, and counts intervals from now.
fn Sampler.begin_storm(edit self, minute: Size, slot: Slot, metered: Liters) -> Sample {
  proved require slot == @rack.closed, @is_waiting()

  dose = take_sample(Recipe { hose: @hose, dose_ml: @rack.flush_ml }, slot)
  @rack.record_flush(dose, minute)
  @log.begin(minute, slot, metered)
  @pacer.restart(metered)
  Sample { minute, slot, dose, skipped: 0 }
}

// If several samples are due, it takes just one, since water that's drawn after a peak would say
// nothing about the peak. It's inline because most wakes find none due, and a call slows those
// down.
inline fn Sampler.sample_if_due(edit self, minute: Size, slot: Slot, metered: Liters) -> Sample? {
  proved require slot == @rack.closed, not @is_waiting()

  due = @pacer.take_due(slot, metered)
  if @log.is_under_way() { @log.note_meter(metered, due, slot) }
  if due == 0 { return none }

  dose = take_sample(Recipe { hose: @hose, dose_ml: @rack.dose_ml }, slot)
  skipped = due - 1
  @rack.record_missed(if dose is none { skipped + 1 } else { skipped })
  if dose is some(poured) {
    @rack.record_dose(poured, minute)
    if poured.is_good and @log.is_under_way() { @log.add_covered(@pacer.interval_m3(slot)) }
  }

  Sample { minute, slot, dose, skipped }
}

fn Sampler.miss_due_samples(edit self, slot: Slot, metered: Liters) {
  proved require slot == @rack.closed, not @is_waiting()

  due = @pacer.take_due(slot, metered)
  if @log.is_under_way() { @log.note_meter(metered, due, slot) }
  @rack.record_missed(due)
}

fn Sampler.end_storm(edit self, minute: Size) {
  @log.end(minute)
  @rack.close_if_used()
}

// Brings the rack and the storm log up to date as the bottles are collected. Samples may have
// fallen due while the last one was being taken, and no wake will come to count them.
pub fn Sampler.collect_bottles(edit self) {
  // **Every whole interval that's left on the meter is a missed sample,** unless it's between
  // storms, and nothing else changes.
  claim if @status is :sampling and not (old self).is_waiting() {
    last Rig.read_flow_meter() returned metered
      and metered - @pacer.counted < (old @pacer).interval_liters(old @rack.closed)
      and (@pacer.counted == old @pacer.counted or @pacer.counted <= metered)
  } else {
    @pacer.counted == old @pacer.counted
  }

  claim every slot in 0..bottle_count {
    if slot == old @rack.closed {
      @rack.bottles[slot]
          == rack.Bottle { ..old @rack.bottles[slot], missed: @rack.bottles[slot].missed }
        and @pacer.counted - old @pacer.counted
          == (@rack.bottles[slot].missed - old @rack.bottles[slot].missed)
            * (old @pacer).interval_liters(slot)
    } else {
      @rack.bottles[slot] == old @rack.bottles[slot]
    }
  }

  claim @status == old @status and @rack.closed == old @rack.closed
  claim @log.count == old @log.count and is_logged(old self, self)
  claim if (old @log).is_under_way() {
    @log.is_under_way() and @log.latest().covered_m3 == (old @log).latest().covered_m3
  }

  if @status is not :sampling or @is_waiting() { return }
  @miss_due_samples(@open_slot(), Rig.read_flow_meter())
}

// Whether it's waiting for a storm. No samples fall due then.
fn Sampler.is_waiting(self) -> Bool { @watch is not none and not @log.is_under_way() }

fn Sampler.open_slot(self) -> Slot {
  @rack.open_slot() else panic("sampling stops when the last bottle is closed")
}

fn Sampler.stop(edit self, status: Status) {
  @status = status
  Rig.power_down()
}

spec fn was_dosed(slot: Int, is_good: Bool) -> Bool {
  last take_sample(_, used) returned outcome
    and used == slot
    and outcome is some(dose)
    and dose.is_good == is_good
}

spec fn dosed_ml(slot: Int) -> Int {
  if last take_sample(_, used) returned outcome and used == slot and outcome is some(dose) {
    dose.estimated_ml
  } else {
    0
  }
}

spec fn samples_due(bottle: rack.Bottle) -> Int { bottle.good + bottle.interrupted + bottle.missed }

// The size of the next sample, which between storms is a first flush.
spec fn next_ml(sampler: Sampler) -> DoseMl {
  if sampler.watch is none or sampler.log.is_under_way() {
    sampler.rack.dose_ml
  } else {
    sampler.rack.flush_ml
  }
}

spec fn is_battery_low(hose: HoseMeters, dose_ml: DoseMl) -> Bool {
  last Rig.read_battery() returned charge
    and charge < Recipe { hose, dose_ml }.max_charge() + rig.max_sleep_charge
}

spec fn has_begun(was: Sampler, now: Sampler) -> Bool { now.log.count > was.log.count }

spec fn has_ended(was: Sampler, now: Sampler) -> Bool {
  was.log.is_under_way() and not now.log.is_under_way()
}

spec fn saw_start(sampler: Sampler) -> Bool {
  sampler.watch is some(watching)
    and last Rig.read_flow() returned flow
    and flow >= watching.trigger.start
}

// A storm that was under way keeps its beginning, and is brought up to the flow meter and the last
// bottle that was given a sample. The others are left alone.
spec fn is_logged(was: Sampler, now: Sampler) -> Bool {
  every at in 0..was.log.count {
    (earlier, later) = (was.log.storms[at], now.log.storms[at])
    if at == was.log.count - 1 and was.log.is_under_way() and was.status is :sampling {
      last Rig.read_flow_meter() returned metered
        and later == Storm {
          ..earlier,
          ended: later.ended,
          covered_m3: later.covered_m3,
          metered_to: max(earlier.metered_to, metered),
          last_slot: if now.pacer.counted > was.pacer.counted {
            was.rack.closed
          } else {
            earlier.last_slot
          },
        }
    } else {
      later == earlier
    }
  }
}
