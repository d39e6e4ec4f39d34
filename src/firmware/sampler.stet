// The top of the firmware. A timer wakes it once a minute, and all that it remembers is one
// Sampler, which has a fixed size.
part wake_rules

import ./cycle { Dose, Recipe, take_sample }
import ./gauge { DoseMl }
import ./pacing { IntervalM3, Pacer }
import ./rack { BottleMl, Rack }
import ./rig { HoseMeters, Liters, Rig, Slot, bottle_count }
import ./storms { Storm, StormLog }
import ./watch { Creek, Trigger, Watch }

pub data Settings {
  hose: HoseMeters,
  capacity_ml: BottleMl,
  dose_ml: DoseMl,
  flush_ml: DoseMl,
  interval_m3: IntervalM3,
  trigger: Trigger? = none,  // With none, it samples all the time and knows of no storms.
} where max(dose_ml, flush_ml) <= rack.fill_line_ml(capacity_ml)

pub type Status =
  | sampling
  | out_of_bottles(minute: Size)  // Every bottle is closed, however little it holds.
  | battery_low(minute: Size)

pub data Sample {
  minute: Size,
  slot: Slot,
  dose: Dose?,    // none if no water could be drawn
  skipped: Size,  // other samples that fell due while the sampler was busy or asleep
}

pub type Sampler {
  pub readonly hose: HoseMeters,
  pub readonly rack: Rack,
  pub readonly pacer: Pacer,
  pub readonly watch: Watch?,
  pub readonly log: StormLog = StormLog(),
  pub readonly status: Status = :sampling,
}
  claim if @watch is none { @log.count == 0 }

  // A storm finds the open bottle unused, since the last one's bottles are all closed.
  claim if @watch is not none and not @log.is_under_way() and @rack.closed < bottle_count {
    not @rack.bottles[@rack.closed].is_used()
  }

  claim every at in 0..@log.count {
    @log.storms[at].flush_slot <= @log.storms[at].last_slot
      and @rack.bottles[@log.storms[at].last_slot].is_used()
      and (@log.storms[at].ended is none or @log.storms[at].last_slot < @rack.closed)
  }

  // **No two storms share a bottle, and a first flush is alone in a closed one.**
  claim every later in 0..@log.count {
    every at in 0..later { @log.storms[at].last_slot < @log.storms[later].flush_slot }
  }

  claim every at in 0..@log.count {
    @log.storms[at].flush_slot < @rack.closed
      and @rack.bottles[@log.storms[at].flush_slot].is_flush
      and samples_due(@rack.bottles[@log.storms[at].flush_slot]) == 1
  }

  // **No storm is more than fully covered.**
  claim every at in 0..@log.count {
    1000 * @log.storms[at].covered_m3 <= @log.storms[at].metered_to - @log.storms[at].metered_from
      and @log.storms[at].covered_m3 <= @log.storms[at].flow_m3()
  }

  claim if @log.is_under_way() {
    @log.latest().metered_from + 1000 * @log.latest().covered_m3
      <= @pacer.counted
      <= @log.latest().metered_to
  }

pub fn Sampler.new(settings: Settings) -> Sampler {
  Sampler {
    hose: settings.hose,
    rack: Rack(settings.capacity_ml, settings.dose_ml, settings.flush_ml),
    pacer: Pacer(settings.interval_m3),
    watch: settings.trigger.map(trigger => Watch(trigger)),
  }
}

// Begins or ends a storm if the creek says so, and takes a sample if one is due. The rules that it
// claims are spelled out in wake_rules.stet, under the same headings.
pub fn Sampler.wake(edit self) -> Sample? {
  claim never allocates
  claim terminates

  // The arm and the pump. Only three functions turn it, so no water is drawn that these don't see.
  claim never uses Rig.next_pulse except [cycle.purge, cycle.await_water, cycle.pour]
  claim take_sample called or Rig.set_pump never called
  claim before Rig.move_arm(_) { is_safe_to_move_arm() }
  claim before Rig.set_pump(mode) { mode != :forward or is_arm_over_room(old self) }
  claim leaves_pump_stopped_and_empty(old self)

  // Doses
  claim take_sample.calls.size <= 1
  claim before take_sample(recipe, _) { is_next_recipe(old self, recipe) }
  claim measures_dose_to_size(old self, self, result)
  claim returns_its_sample(result)
  claim records_dose_once(old self, self)
  claim records_dose_time(old self, self, result)

  // Bottles
  claim closes_bottle_when_done(old self, self)
  claim marks_only_first_flush(old self, self)

  // Pacing
  claim gives_each_interval_one_sample(old self, self)
  claim counts_every_whole_interval(old self, self)
  claim counts_nothing_ahead_of_meter(old self, self)
  claim samples_when_due(old self, self, result)

  // When storms begin and end
  claim watches_creek(old self, self)
  claim begins_storm_when_high(old self, self)
  claim ends_storm_when_settled(old self, self)
  claim ignores_creek_once_stopped(old self, self)
  claim before Rig.set_pump(_) { may_pump(old self) }

  // The storm log
  claim logs_new_storm(old self, self, result)
  claim logs_bottle_under_its_storm(old self, self)
  claim is_logged(old self, self)
  claim logs_end_and_covered_flow(old self, self)

  // The battery
  claim before take_sample(recipe, _) { saw_charge_for(recipe) }
  claim stops_when_it_must(old self, self)

  if @status is not :sampling { return none }
  minute = Rig.read_minute()
  slot = @open_slot()
  metered = Rig.read_flow_meter()
  if not @has_reserve() {
    if not @is_waiting() { @miss_due_samples(slot, metered) }
    @stop(:battery_low(minute))
    return none
  }

  creek = @watch_creek(minute)
  sample = if not @is_waiting() {
    @sample_if_due(minute, slot, metered)
  } else if creek == :high {
    @begin_storm(minute, slot, metered)
  } else {
    none
  }

  if creek == :settled and @log.is_under_way() { @end_storm(minute) }
  if @rack.open_slot() is none { @stop(:out_of_bottles(minute)) }
  sample
}

// Whether the battery is sure to last through the next sample, and the sleep after it. Between
// storms, that sample can only be a first flush.
fn Sampler.has_reserve(self) -> Bool {
  dose_ml = if @is_waiting() { @rack.flush_ml } else { @rack.dose_ml }
  Rig.read_battery() >= Recipe { hose: @hose, dose_ml }.max_charge() + rig.max_sleep_charge
}

// Returns none for a sampler that knows of no storms.
fn Sampler.watch_creek(edit self, minute: Size) -> Creek? {
  if edit @watch is some(watching) { watching.observe(minute, Rig.read_flow()) } else { none }
}

// Takes the first flush, and counts intervals from now.
fn Sampler.begin_storm(edit self, minute: Size, slot: Slot, metered: Liters) -> Sample {
  proved require slot == @rack.closed, @is_waiting()

  dose = take_sample(Recipe { hose: @hose, dose_ml: @rack.flush_ml }, slot)
  @rack.record_flush(dose, minute)
  @log.begin(minute, slot, metered)
  @pacer.restart(metered)
  Sample { minute, slot, dose, skipped: 0 }
}

// If several samples are due, it takes just one, since water that's drawn after a peak would say
// nothing about the peak. It's inline because most wakes find none due, and a call slows those
// down.
inline fn Sampler.sample_if_due(edit self, minute: Size, slot: Slot, metered: Liters) -> Sample? {
  proved require slot == @rack.closed, not @is_waiting()
  claim gives_each_interval_one_sample(old self, self)

  due = @pacer.take_due(slot, metered)
  if @log.is_under_way() { @log.note_meter(metered, due, slot) }
  if due == 0 { return none }

  dose = take_sample(Recipe { hose: @hose, dose_ml: @rack.dose_ml }, slot)
  skipped = due - 1
  @rack.record_missed(if dose is none { skipped + 1 } else { skipped })
  if dose is some(poured) {
    @rack.record_dose(poured, minute)
    if poured.is_good and @log.is_under_way() { @log.add_covered(@pacer.interval_m3(slot)) }
  }

  // Every sample that was counted has now been recorded.
  prove samples_due(@rack.bottles[slot]) - samples_due(old @rack.bottles[slot]) == due
  Sample { minute, slot, dose, skipped }
}

fn Sampler.miss_due_samples(edit self, slot: Slot, metered: Liters) {
  proved require slot == @rack.closed, not @is_waiting()
  claim gives_each_interval_one_sample(old self, self)

  due = @pacer.take_due(slot, metered)
  if @log.is_under_way() { @log.note_meter(metered, due, slot) }
  @rack.record_missed(due)
}

fn Sampler.end_storm(edit self, minute: Size) {
  @log.end(minute)
  @rack.close_if_used()
}

// Brings the rack and the storm log up to date as the bottles are collected. Samples may have
// fallen due while the last one was being taken, and no wake will come to count them.
pub fn Sampler.collect_bottles(edit self) {
  // **Every whole interval that's left on the meter is a missed sample,** unless it's between
  // storms, and nothing else changes.
  claim if @status is :sampling and not (old self).is_waiting() {
    last Rig.read_flow_meter() returned metered
      and metered - @pacer.counted < (old @pacer).interval_liters(old @rack.closed)
      and (@pacer.counted == old @pacer.counted or @pacer.counted <= metered)
  } else {
    @pacer.counted == old @pacer.counted
  }

  claim every slot in 0..bottle_count {
    if slot == old @rack.closed {
      @rack.bottles[slot]
          == rack.Bottle { ..old @rack.bottles[slot], missed: @rack.bottles[slot].missed }
        and @pacer.counted - old @pacer.counted
          == (@rack.bottles[slot].missed - old @rack.bottles[slot].missed)
            * (old @pacer).interval_liters(slot)
    } else {
      @rack.bottles[slot] == old @rack.bottles[slot]
    }
  }

  claim @status == old @status and @rack.closed == old @rack.closed
  claim @log.count == old @log.count and is_logged(old self, self)
  claim if (old @log).is_under_way() {
    @log.is_under_way() and @log.latest().covered_m3 == (old @log).latest().covered_m3
  }

  if @status is not :sampling or @is_waiting() { return }
  @miss_due_samples(@open_slot(), Rig.read_flow_meter())
}

// Whether it's waiting for a storm. No samples fall due then.
fn Sampler.is_waiting(self) -> Bool { @watch is not none and not @log.is_under_way() }

fn Sampler.open_slot(self) -> Slot {
  @rack.open_slot() else panic("sampling stops when the last bottle is closed")
}

fn Sampler.stop(edit self, status: Status) {
  @status = status
  Rig.power_down()
}
