// The top of the firmware. A timer wakes it once a minute, and all that it remembers is one
// Sampler, which has a fixed size.
import ./cycle { Dose, Recipe, take_sample }
import ./gauge { DoseMl }
import ./pacing { IntervalM3, Pacer }
import ./rack { BottleMl, Rack }
import ./rig { HoseMeters, Liters, Rig, Slot, bottle_count }
import ./storms { StormLog }
import ./watch { Creek, Trigger, Watch }

pub data Settings {
  hose: HoseMeters,
  capacity_ml: BottleMl,
  dose_ml: DoseMl,
  interval_m3: IntervalM3,
  trigger: Trigger? = none,  // With none, it samples all the time and knows of no storms.
} where dose_ml <= rack.fill_line_ml(capacity_ml)

pub type Status = sampling | bottles_full(minute: Size) | battery_low(minute: Size)

pub data Sample {
  minute: Size,
  slot: Slot,
  dose: Dose?,    // none if no water could be drawn
  skipped: Size,  // other samples that fell due while the sampler was busy or asleep
}

pub type Sampler {
  pub readonly hose: HoseMeters,
  pub readonly rack: Rack,
  pub readonly pacer: Pacer,
  pub readonly watch: Watch?,
  pub readonly log: StormLog = StormLog(),
  pub readonly status: Status = :sampling,
}

pub fn Sampler.new(settings: Settings) -> Sampler {
  Sampler {
    hose: settings.hose,
    rack: Rack(settings.capacity_ml, settings.dose_ml),
    pacer: Pacer(settings.interval_m3),
    watch: settings.trigger.map(trigger => Watch(trigger)),
  }
}

// Begins or ends a storm if the creek says so, and takes a sample if one is due. If several are, it
// takes just one, since water that's drawn after a peak would say nothing about the peak.
pub fn Sampler.wake(edit self) -> Sample? {
  claim never allocates
  claim terminates

  // **The arm never moves while water is being delivered,** and the pump is never left running.
  claim before Rig.move_arm(_) {
    cycle.was_purged(rig.spout_ml)
      and cycle.is_pump_stopped()
      and Rig.set_pump(mode: :forward) never called
  }

  claim Rig.set_pump never called or cycle.is_pump_stopped()

  // The next wake finds the hose and the spout empty.
  claim cycle.is_emptied(old @hose)

  // Only these turn the pump, so no water is drawn that the claims here don't see.
  claim never uses Rig.next_pulse except [cycle.purge, cycle.await_water, cycle.pour]

  // Water is only drawn while the arm is over a bottle that has room for a whole dose.
  claim before Rig.set_pump(mode) {
    if mode == :forward {
      last Rig.move_arm(slot) returned _
        and slot == old @rack.closed
        and ((old @rack.bottles[slot]).doses() + 1) * old @rack.dose_ml <= old @rack.capacity_ml
    }
  }

  claim before take_sample(recipe, _) {
    recipe.dose_ml == old @rack.dose_ml and recipe.hose == old @hose
  }

  // **No sample is started that the battery might not finish,** with enough left to wake again.
  claim before take_sample(recipe, _) {
    last Rig.read_battery() returned charge and charge >= recipe.max_charge() + rig.max_sleep_charge
  }

  // It stops only for a low battery or a full rack, and then powers down for good.
  claim if old @status is :sampling {
    (@status is :battery_low(_)) == is_battery_low(old @hose, old @rack.dose_ml)
      and (@status is :bottles_full(_)) == (take_sample called and @rack.closed == bottle_count)
      and (@status is not :sampling) == (Rig.power_down called)
  } else {
    @status == old @status and take_sample never called
  }

  // A bottle is left behind exactly when it has no room for another dose.
  claim every slot in 0..bottle_count {
    if slot == old @rack.closed {
      @rack.closed
        == slot
          + if rack.has_room(@rack.bottles[slot], @rack.dose_ml, @rack.capacity_ml) { 0 } else { 1 }
    }
  }

  // **Every dose is recorded once,** as it went and against that bottle, and nothing else is.
  claim take_sample.calls.size <= 1
  claim take_sample called or Rig.set_pump never called
  claim every slot in 0..bottle_count {
    @rack.bottles[slot].good
      == (old @rack.bottles[slot].good) + if was_dosed(slot, true) { 1 } else { 0 }
  }

  claim every slot in 0..bottle_count {
    @rack.bottles[slot].interrupted
      == (old @rack.bottles[slot].interrupted) + if was_dosed(slot, false) { 1 } else { 0 }
  }

  claim every slot in 0..bottle_count {
    @rack.bottles[slot].estimated_ml == (old @rack.bottles[slot].estimated_ml) + dosed_ml(slot)
  }

  claim every slot in 0..bottle_count {
    if result is some(sample) and sample.slot == slot and sample.dose is not none {
      @rack.bottles[slot].dosed is some(minutes)
        and minutes.first == ((old @rack.bottles[slot].dosed)?.first else sample.minute)
        and minutes.last == sample.minute
    } else {
      @rack.bottles[slot].dosed == old @rack.bottles[slot].dosed
    }
  }

  // **Each of a bottle's own intervals gives it one dose or one missed sample,** and every whole
  // interval that the meter showed is counted, even by the wake that stops the sampler.
  claim every slot in 0..bottle_count {
    if slot == old @rack.closed {
      @pacer.counted - old @pacer.counted
        == (samples_due(@rack.bottles[slot]) - samples_due(old @rack.bottles[slot]))
          * (old @pacer).interval_liters(slot)
    } else {
      @rack.bottles[slot] == old @rack.bottles[slot]
    }
  }

  claim if old @status is :sampling {
    last Rig.read_flow_meter() returned metered
      and metered - @pacer.counted < (old @pacer).interval_liters(old @rack.closed)
  }

  // A sample is tried whenever one is counted, if the battery allows. None is counted ahead of the
  // meter.
  claim (result is not none)
    == (@pacer.counted > old @pacer.counted and @status is not :battery_low(_))
  claim @pacer.counted == old @pacer.counted
    or (last Rig.read_flow_meter() returned metered and @pacer.counted <= metered)

  // The caller is told of just the sample that was taken.
  claim if result is some(sample) {
    last Rig.read_minute() returned sample.minute
      and last take_sample(_, used) returned outcome
      and used == sample.slot
      and outcome == sample.dose
  } else {
    take_sample never called
  }

  if @status is not :sampling { return none }
  minute = Rig.read_minute()
  slot = @open_slot()
  metered = Rig.read_flow_meter()
  due = @take_due(slot, metered)
  recipe = Recipe { hose: @hose, dose_ml: @rack.dose_ml }
  if Rig.read_battery() < recipe.max_charge() + rig.max_sleep_charge {
    @rack.record_missed(due)
    @stop(:battery_low(minute))
    return none
  }

  creek: Creek? = if edit @watch is some(watching) {
    watching.observe(minute, Rig.read_flow())
  } else {
    none
  }

  begins = creek == :high and not @log.is_under_way()
  ends = creek == :settled and @log.is_under_way()
  if begins {
    @log.begin(minute, slot, metered)
    @pacer.restart(metered)
  }

  var sample: Sample? = none
  if begins or due > 0 {
    dose = take_sample(recipe, slot)
    skipped = if begins { 0 } else { due - 1 }
    @rack.record_missed(if dose is none { skipped + 1 } else { skipped })
    if dose is some(poured) {
      @rack.record_dose(poured, minute)
      if poured.is_good and @log.is_under_way() and not begins {
        @log.record_covered(@pacer.interval_m3(slot))
      }
    }

    sample = Sample { minute, slot, dose, skipped }
  }

  if ends { @log.end(minute) }
  if begins or ends { @rack.close_if_used() }
  if @rack.open_slot() is none { @stop(:bottles_full(minute)) }
  sample
}

// Brings the record up to date when the bottles are collected. Samples may have fallen due while
// the last one was being taken, and no wake will come to count them.
pub fn Sampler.close_record(edit self) {
  // **Every whole interval that's left on the meter is a missed sample,** and nothing else changes.
  claim if @status is :sampling {
    last Rig.read_flow_meter() returned metered
      and metered - @pacer.counted < (old @pacer).interval_liters(old @rack.closed)
      and (@pacer.counted == old @pacer.counted or @pacer.counted <= metered)
  } else {
    @pacer.counted == old @pacer.counted
  }

  claim every slot in 0..bottle_count {
    if slot == old @rack.closed {
      @rack.bottles[slot]
          == rack.Bottle { ..old @rack.bottles[slot], missed: @rack.bottles[slot].missed }
        and @pacer.counted - old @pacer.counted
          == (@rack.bottles[slot].missed - old @rack.bottles[slot].missed)
            * (old @pacer).interval_liters(slot)
    } else {
      @rack.bottles[slot] == old @rack.bottles[slot]
    }
  }

  claim @status == old @status

  if @status is not :sampling { return }
  due = @take_due(@open_slot(), Rig.read_flow_meter())
  @rack.record_missed(due)
}

// Returns how many samples have fallen due. None do between storms.
fn Sampler.take_due(edit self, slot: Slot, metered: Liters) -> Size {
  if @watch is not none and not @log.is_under_way() { return 0 }
  due = @pacer.take_due(slot, metered)
  if @log.is_under_way() { @log.record_flow(metered, due, slot) }
  due
}

fn Sampler.open_slot(self) -> Slot {
  @rack.open_slot() else panic("sampling stops when the last bottle is closed")
}

fn Sampler.stop(edit self, status: Status) {
  @status = status
  Rig.power_down()
}

spec fn was_dosed(slot: Int, is_good: Bool) -> Bool {
  last take_sample(_, used) returned outcome
    and used == slot
    and outcome is some(dose)
    and dose.is_good == is_good
}

spec fn dosed_ml(slot: Int) -> Int {
  if last take_sample(_, used) returned outcome and used == slot and outcome is some(dose) {
    dose.estimated_ml
  } else {
    0
  }
}

spec fn samples_due(bottle: rack.Bottle) -> Int { bottle.good + bottle.interrupted + bottle.missed }

spec fn is_battery_low(hose: HoseMeters, dose_ml: DoseMl) -> Bool {
  last Rig.read_battery() returned charge
    and charge < Recipe { hose, dose_ml }.max_charge() + rig.max_sleep_charge
}
