// The top of the firmware. A timer wakes it once a minute, and all that it remembers is one
// Sampler, which has a fixed size.
import ./cycle { Dose, Recipe, take_sample }
import ./gauge { DoseMl }
import ./pacing { IntervalM3, Pacer }
import ./rack { BottleMl, Rack }
import ./rig { HoseMeters, Rig, Slot, bottle_count }

pub data Settings {
  hose: HoseMeters,
  capacity_ml: BottleMl,
  dose_ml: DoseMl,
  interval_m3: IntervalM3,
} where dose_ml <= rack.fill_line_ml(capacity_ml)

pub type Status = sampling | bottles_full(minute: Size) | battery_low(minute: Size)

pub data Sample {
  minute: Size,
  slot: Slot,
  dose: Dose?,    // none if no water could be drawn
  skipped: Size,  // other samples that fell due while the sampler was busy or asleep
}

pub type Sampler {
  pub readonly hose: HoseMeters,
  pub readonly rack: Rack,
  pub readonly pacer: Pacer,
  pub readonly status: Status = :sampling,
}

pub fn Sampler.new(settings: Settings) -> Sampler {
  Sampler {
    hose: settings.hose,
    rack: Rack(settings.capacity_ml, settings.dose_ml),
    pacer: Pacer(settings.interval_m3),
  }
}

// Takes a sample if one is due. If several are, it takes just one, since water that's drawn after a
// peak would say nothing about the peak.
pub fn Sampler.wake(edit self) -> Sample? {
  claim never allocates
  claim terminates

  // **The arm never moves while water is being delivered,** and the pump is never left running.
  claim before Rig.move_arm(_) {
    cycle.was_purged(rig.spout_ml)
      and cycle.is_pump_stopped()
      and Rig.set_pump(mode: :forward) never called
  }

  claim Rig.set_pump never called or cycle.is_pump_stopped()

  // The next wake finds the hose and the spout empty.
  claim cycle.is_emptied(old @hose)

  // Only these turn the pump, so no water is drawn that the claims here don't see.
  claim never uses Rig.next_pulse except [cycle.purge, cycle.await_water, cycle.pour]

  // Water is only drawn while the arm is over a bottle that has room for a whole dose.
  claim before Rig.set_pump(mode) {
    if mode == :forward {
      last Rig.move_arm(slot) returned _
        and slot == old @rack.full
        and ((old @rack.bottles[slot]).doses() + 1) * old @rack.dose_ml <= old @rack.capacity_ml
    }
  }

  claim before take_sample(recipe, _) { recipe.dose_ml == old @rack.dose_ml }

  // **No sample is started that the battery might not finish.**
  claim before take_sample(recipe, _) {
    last Rig.read_battery() returned charge and charge >= recipe.max_charge()
  }

  // **Every dose is recorded once,** as it went and against that bottle, and nothing else is.
  claim take_sample.calls.size <= 1
  claim take_sample called or Rig.set_pump never called
  claim every slot in 0..bottle_count {
    @rack.bottles[slot].good
      == (old @rack.bottles[slot].good) + if was_dosed(slot, true) { 1 } else { 0 }
  }

  claim every slot in 0..bottle_count {
    @rack.bottles[slot].interrupted
      == (old @rack.bottles[slot].interrupted) + if was_dosed(slot, false) { 1 } else { 0 }
  }

  claim every slot in 0..bottle_count {
    @rack.bottles[slot].estimated_ml == (old @rack.bottles[slot].estimated_ml) + dosed_ml(slot)
  }

  // The caller is told of just the sample that was taken.
  claim if result is some(sample) {
    last take_sample(_, used) returned outcome and used == sample.slot and outcome == sample.dose
  } else {
    take_sample never called
  }

  if @status is not :sampling { return none }
  minute = Rig.read_minute()
  recipe = Recipe { hose: @hose, dose_ml: @rack.dose_ml }
  if Rig.read_battery() < recipe.max_charge() + rig.max_sleep_charge {
    @stop(:battery_low(minute))
    return none
  }

  slot = @rack.open_slot() else panic("sampling stops when the last bottle is full")
  due = @pacer.take_due(slot, Rig.read_flow_meter())
  if due == 0 { return none }

  dose = take_sample(recipe, slot)
  @rack.record_missed(if dose is none { due } else { due - 1 })
  if dose is some(poured) { @rack.record_dose(poured, minute) }

  if @rack.open_slot() is none { @stop(:bottles_full(minute)) }
  Sample { minute, slot, dose, skipped: due - 1 }
}

fn Sampler.stop(edit self, status: Status) {
  @status = status
  Rig.power_down()
}

spec fn was_dosed(slot: Int, is_good: Bool) -> Bool {
  last take_sample(_, used) returned outcome
    and used == slot
    and outcome is some(dose)
    and dose.is_good == is_good
}

spec fn dosed_ml(slot: Int) -> Int {
  if last take_sample(_, used) returned outcome and used == slot and outcome is some(dose) {
    dose.estimated_ml
  } else {
    0
  }
}
