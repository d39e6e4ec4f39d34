// The rules that `Sampler.wake` claims, in the order that it lists them. `was` is the sampler
// before the wake, `now` is the sampler after it, and `taken` is what the wake returned.
part of sampler

// The arm and the pump

// **The arm never moves while water is being delivered.**
spec fn is_safe_to_move_arm() -> Bool {
  cycle.was_purged(rig.spout_ml)
    and cycle.is_pump_stopped()
    and Rig.set_pump(mode: :forward) never called
}

// Water is only drawn while the arm is over a bottle that has room for all of it.
spec fn is_arm_over_room(was: Sampler) -> Bool {
  last Rig.move_arm(slot) returned _
    and slot == was.rack.closed
    and was.rack.bottles[slot].doses() * was.rack.dose_ml + next_ml(was) <= was.rack.capacity_ml
}

// The pump is never left running, and the next wake finds the hose and the spout empty.
spec fn leaves_pump_stopped_and_empty(was: Sampler) -> Bool {
  (Rig.set_pump never called or cycle.is_pump_stopped()) and cycle.is_emptied(was.hose)
}

// Doses

// The size of the next sample, which between storms is a first flush.
spec fn next_ml(sampler: Sampler) -> DoseMl {
  if sampler.watch is none or sampler.log.is_under_way() {
    sampler.rack.dose_ml
  } else {
    sampler.rack.flush_ml
  }
}

spec fn is_next_recipe(was: Sampler, recipe: Recipe) -> Bool {
  recipe.dose_ml == next_ml(was) and recipe.hose == was.hose
}

// **A good first flush is measured to its own size, and any other good dose to the usual one.**
spec fn measures_dose_to_size(was: Sampler, now: Sampler, taken: Sample?) -> Bool {
  if taken is some(sample) and sample.dose is some(dose) {
    size_ml = if has_begun(was, now) { was.rack.flush_ml } else { was.rack.dose_ml }
    dose.estimated_ml <= size_ml and dose.is_good == (dose.estimated_ml == size_ml)
  }
}

// The caller is told of just the sample that was taken.
spec fn returns_its_sample(taken: Sample?) -> Bool {
  if taken is some(sample) {
    last Rig.read_minute() returned sample.minute
      and last take_sample(_, used) returned outcome
      and used == sample.slot
      and outcome == sample.dose
  } else {
    take_sample never called
  }
}

// **Every dose is recorded once,** as it went and against that bottle, and nothing else is.
spec fn records_dose_once(was: Sampler, now: Sampler) -> Bool {
  every slot in 0..bottle_count {
    (earlier, later) = (was.rack.bottles[slot], now.rack.bottles[slot])
    later.good == earlier.good + (if was_dosed(slot, true) { 1 } else { 0 })
      and later.interrupted == earlier.interrupted + (if was_dosed(slot, false) { 1 } else { 0 })
      and later.estimated_ml == earlier.estimated_ml + dosed_ml(slot)
  }
}

spec fn records_dose_time(was: Sampler, now: Sampler, taken: Sample?) -> Bool {
  every slot in 0..bottle_count {
    if taken is some(sample) and sample.slot == slot and sample.dose is not none {
      now.rack.bottles[slot].dosed is some(minutes)
        and minutes.first == (was.rack.bottles[slot].dosed?.first else sample.minute)
        and minutes.last == sample.minute
    } else {
      now.rack.bottles[slot].dosed == was.rack.bottles[slot].dosed
    }
  }
}

spec fn was_dosed(slot: Int, is_good: Bool) -> Bool {
  last take_sample(_, used) returned outcome
    and used == slot
    and outcome is some(dose)
    and dose.is_good == is_good
}

spec fn dosed_ml(slot: Int) -> Int {
  if last take_sample(_, used) returned outcome and used == slot and outcome is some(dose) {
    dose.estimated_ml
  } else {
    0
  }
}

// Bottles

// A bottle is closed exactly when it has no room for another dose, or holds a first flush, or has
// been used by a storm that ends.
spec fn closes_bottle_when_done(was: Sampler, now: Sampler) -> Bool {
  every slot in 0..bottle_count {
    if slot == was.rack.closed {
      is_done = not rack.has_room(now.rack.bottles[slot], now.rack.dose_ml, now.rack.capacity_ml)
        or has_begun(was, now)
        or (has_ended(was, now) and samples_due(now.rack.bottles[slot]) > 0)
      now.rack.closed == slot + if is_done { 1 } else { 0 }
    }
  }
}

// Only a first flush marks its bottle as one, so no other dose is held to that size.
spec fn marks_only_first_flush(was: Sampler, now: Sampler) -> Bool {
  every slot in 0..bottle_count {
    now.rack.bottles[slot].is_flush
      == (was.rack.bottles[slot].is_flush or (slot == was.rack.closed and has_begun(was, now)))
  }
}

// Pacing

// **Each of a bottle's own intervals gives it one dose or one missed sample.** A first flush isn't
// one of them, and the other bottles are left alone.
spec fn gives_each_interval_one_sample(was: Sampler, now: Sampler) -> Bool {
  every slot in 0..bottle_count {
    if slot != was.rack.closed {
      now.rack.bottles[slot] == was.rack.bottles[slot]
    } else if not has_begun(was, now) {
      now.pacer.counted - was.pacer.counted
        == (samples_due(now.rack.bottles[slot]) - samples_due(was.rack.bottles[slot]))
          * was.pacer.interval_liters(slot)
    }
  }
}

// Every whole interval that the meter showed is counted, even by the wake that stops the sampler,
// though there are none between storms.
spec fn counts_every_whole_interval(was: Sampler, now: Sampler) -> Bool {
  if was.status is :sampling and not was.is_waiting() {
    last Rig.read_flow_meter() returned metered
      and metered - now.pacer.counted < was.pacer.interval_liters(was.rack.closed)
  }
}

spec fn counts_nothing_ahead_of_meter(was: Sampler, now: Sampler) -> Bool {
  now.pacer.counted == was.pacer.counted
    or (last Rig.read_flow_meter() returned metered and now.pacer.counted <= metered)
}

// A sample is tried whenever a storm begins or an interval is counted, if the battery allows.
spec fn samples_when_due(was: Sampler, now: Sampler, taken: Sample?) -> Bool {
  (taken is not none)
    == (has_begun(was, now)
      or (now.pacer.counted > was.pacer.counted and now.status is not :battery_low(_)))
}

spec fn samples_due(bottle: rack.Bottle) -> Int { bottle.good + bottle.interrupted + bottle.missed }

// When storms begin and end

// The watch is shown the flow at every wake that the battery allows, and at no other time.
spec fn watches_creek(was: Sampler, now: Sampler) -> Bool {
  if was.watch is some(earlier) {
    now.watch is some(later)
      and later.trigger == earlier.trigger
      and if was.status is :sampling and now.status is not :battery_low(_) {
        last Rig.read_minute() returned minute
          and last Rig.read_flow() returned flow
          and later.seen == earlier.seen + [watch.Sighting { minute, flow }]
      } else {
        later.seen == earlier.seen
      }
  } else {
    now.watch is none
  }
}

// **A storm begins just when the flow says.**
spec fn begins_storm_when_high(was: Sampler, now: Sampler) -> Bool {
  now.log.count == was.log.count + if not was.log.is_under_way() and saw_start(was) { 1 } else { 0 }
}

// **A storm ends just when the flow says.**
spec fn ends_storm_when_settled(was: Sampler, now: Sampler) -> Bool {
  if was.log.is_under_way() and now.watch is some(watching) and watch.is_in_order(watching.seen) {
    has_ended(was, now)
      == (Rig.read_flow called and watch.has_settled(watching.seen, watching.trigger))
  }
}

// No storm begins or ends at a wake that finds the battery low, or once the sampler has stopped.
spec fn ignores_creek_once_stopped(was: Sampler, now: Sampler) -> Bool {
  if was.status is not :sampling or now.status is :battery_low(_) {
    Rig.read_flow never called and not has_ended(was, now)
  }
}

// **With a trigger, the pump runs only during a storm.**
spec fn may_pump(was: Sampler) -> Bool { not was.is_waiting() or saw_start(was) }

spec fn has_begun(was: Sampler, now: Sampler) -> Bool { now.log.count > was.log.count }

spec fn has_ended(was: Sampler, now: Sampler) -> Bool {
  was.log.is_under_way() and not now.log.is_under_way()
}

spec fn saw_start(sampler: Sampler) -> Bool {
  sampler.watch is some(watching)
    and last Rig.read_flow() returned flow
    and flow >= watching.trigger.start
}

// The storm log

// A storm begins with one sample, which covers no flow, and its intervals count from that wake.
spec fn logs_new_storm(was: Sampler, now: Sampler, taken: Sample?) -> Bool {
  if has_begun(was, now) {
    last Rig.read_flow_meter() returned metered
      and now.pacer.counted == metered
      and taken is some(flush)
      and flush.skipped == 0
      and now.log.latest() == Storm {
        began: flush.minute,
        flush_slot: flush.slot,
        last_slot: flush.slot,
        metered_from: metered,
        metered_to: metered,
      }
  }
}

// **Whatever a bottle is given is listed under the storm of the moment,** and no other.
spec fn logs_bottle_under_its_storm(was: Sampler, now: Sampler) -> Bool {
  every slot in 0..bottle_count {
    if now.watch is not none
        and (now.rack.bottles[slot] != was.rack.bottles[slot] or take_sample(_, slot) called) {
      (was.log.is_under_way() or has_begun(was, now))
        and now.log.latest().last_slot == slot
        and (now.log.latest().flush_slot == slot) == has_begun(was, now)
    }
  }
}

// A storm that was under way keeps its beginning, and is brought up to the flow meter and the last
// bottle that was given a sample. The others are left alone.
spec fn is_logged(was: Sampler, now: Sampler) -> Bool {
  every at in 0..was.log.count {
    (earlier, later) = (was.log.storms[at], now.log.storms[at])
    if at == was.log.count - 1 and was.log.is_under_way() and was.status is :sampling {
      last Rig.read_flow_meter() returned metered
        and later == Storm {
          ..earlier,
          ended: later.ended,
          covered_m3: later.covered_m3,
          metered_to: max(earlier.metered_to, metered),
          last_slot: if now.pacer.counted > was.pacer.counted {
            was.rack.closed
          } else {
            earlier.last_slot
          },
        }
    } else {
      later == earlier
    }
  }
}

// A storm that ends is given this wake's minute, and each good dose covers one interval of it.
spec fn logs_end_and_covered_flow(was: Sampler, now: Sampler) -> Bool {
  if was.log.is_under_way() and was.status is :sampling {
    last Rig.read_minute() returned minute
      and (now.log.latest().ended else minute) == minute
      and 1000 * (now.log.latest().covered_m3 - was.log.latest().covered_m3)
        == if was_dosed(was.rack.closed, true) {
          was.pacer.interval_liters(was.rack.closed)
        } else {
          0
        }
  }
}

// The battery

// **No sample is started that the battery might not finish,** with enough left to wake again.
spec fn saw_charge_for(recipe: Recipe) -> Bool {
  last Rig.read_battery() returned charge and charge >= recipe.max_charge() + rig.max_sleep_charge
}

// It stops only when the battery is low or every bottle is closed, and then powers down for good.
spec fn stops_when_it_must(was: Sampler, now: Sampler) -> Bool {
  if was.status is :sampling {
    (now.status is :battery_low(_)) == is_battery_low(was.hose, next_ml(was))
      and (now.status is :out_of_bottles(_)) == (now.rack.closed == bottle_count)
      and (now.status is not :sampling) == (Rig.power_down called)
  } else {
    now.status == was.status and take_sample never called
  }
}

spec fn is_battery_low(hose: HoseMeters, dose_ml: DoseMl) -> Bool {
  last Rig.read_battery() returned charge
    and charge < Recipe { hose, dose_ml }.max_charge() + rig.max_sleep_charge
}
