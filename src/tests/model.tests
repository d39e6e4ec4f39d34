// A slow, plain sampler that waits for storms, written from the rules and not from the firmware. It
// keeps every wake and every sample, and shares only the machine and the taking of one sample.
import /src/firmware/cycle { Recipe, take_sample }
import /src/firmware/rig { Rig }
import /src/simulation/machine { Machine }
import ./helpers { clock }

// Flows and levels are in liters a second.
pub data Plan {
  recipe: Recipe,
  flush: Recipe,
  doses_per_bottle: Int,
  interval_m3: Int,
  start: Int,
  stop: Int,
  hold: Int,
}

type Outcome = good | interrupted | missed
data Entry { storm: Int, slot: Int, is_flush: Bool, outcome: Outcome }
data Storm { began: Int, ended: Int? = none, liters: Int = 0, wakes: List<(Int, Int)> = [] }

pub type Model {
  plan: Plan,
  machine: Machine,
  storms: List<Storm> = [],
  entries: List<Entry> = [],
  slot: Int = 0,
  stopped: Text? = none,
  minute: Int = 0,  // when the sampler stopped, or else the record's last minute
}

pub fn Model.new(plan: Plan, take machine: Machine) -> Model { Model { plan, machine } }

fn Model.every_m3(self, slot: Int) -> Int {
  @plan.interval_m3 * Int(2).pow([12, 6, 3, 1].count(left => 24 - slot <= left))
}

// The flow that these entries stand for.
fn Model.m3_of(self, entries: [Entry]) -> Int {
  entries.filter(entry => not entry.is_flush).sum(entry => @every_m3(entry.slot))
}

fn Model.is_storm(self) -> Bool { @storms.last() is some(storm) and storm.ended is none }

fn Model.due(self) -> Int {
  if not @is_storm() { return 0 }
  listed_m3 = @m3_of(@entries.filter(entry => entry.storm == @storms.size))
  (@storms[@storms.size - 1].liters - 1000 * listed_m3) / (1000 * @every_m3(@slot))
}

fn Model.add(edit self, outcome: Outcome, count: Int, is_flush: Bool = false) {
  @entries.grow_by(count, Entry { storm: @storms.size, slot: @slot, is_flush, outcome })
}

fn Model.count(self, slot: Int, outcome: Outcome) -> Int {
  @entries.count(entry => entry.slot == slot and entry.outcome == outcome)
}

fn Model.sample(edit self, is_flush: Bool) {
  (recipe, slot) = (if is_flush { @plan.flush } else { @plan.recipe }, @slot)
  dose = with Rig = edit @machine { take_sample(recipe, slot) }
  outcome: Outcome = if dose is none {
    :missed
  } else if dose?.is_good == true {
    :good
  } else {
    :interrupted
  }

  @add(outcome, 1, is_flush)
  if is_flush or @count(slot, :good) + @count(slot, :interrupted) == @plan.doses_per_bottle {
    @slot += 1
  }
}

fn Model.has_settled(self, wakes: [(Int, Int)], minute: Int) -> Bool {
  wakes.any(((since, _)) => {
    minute - since >= @plan.hold and wakes.all(((at, flow)) => at < since or flow < @plan.stop)
  })
}

fn Model.wake(edit self, minute: Size, flow: Int) {
  @machine.sleep_until(minute)
  due = @due()
  next = if @is_storm() { @plan.recipe } else { @plan.flush }
  if (with Rig = edit @machine { Rig.read_battery() }) < next.max_charge() + rig.max_sleep_charge {
    @add(:missed, due)
    @stopped = "The battery was too low for another sample at {clock(minute)}."
    return
  }

  if @is_storm() {
    if due > 0 {
      @add(:missed, due - 1)
      @sample(is_flush: false)
    }

    latest = @storms.size - 1
    @storms[latest].wakes.push((minute, flow))
    if @has_settled(@storms[latest].wakes, minute) {
      @storms[latest].ended = minute
      if @entries.any(entry => entry.slot == @slot) { @slot += 1 }
    }
  } else if flow >= @plan.start {
    @storms.push(Storm { began: minute })
    @sample(is_flush: true)
  }

  if @slot == 24 { @stopped = "The bottles ran out at {clock(minute)}." }
}

// Plays a record that has a reading for each minute from 0, and no lift.
pub fn Model.play(edit self, flows: [Int]) {
  for minute in 1..flows.size {
    @minute = minute
    if @is_storm() {
      @storms[@storms.size - 1].liters += 30 * (flows[minute - 1] + flows[minute])
    }

    if not @machine.is_busy_at(minute) { @wake(minute, flows[minute]) }
    if @stopped is not none { return }
  }

  @add(:missed, @due())
}

// A bottle's columns from `Every m3` to `Missed`, and then `Actual mL`.
pub fn Model.bottle_row(self, slot: Int) -> Text {
  is_flush = @entries.any(entry => entry.slot == slot and entry.is_flush)
  pace = if is_flush { "flush" } else { "{@every_m3(slot)}" }
  counts = "{@count(slot, :good)} {@count(slot, :interrupted)} {@count(slot, :missed)}"
  "{pace} {counts} {@machine.poured_ml[slot].to_fixed(0)}"
}

pub fn Model.storm_list(self) -> List<Text> {
  if @storms.is_empty() and @stopped is none { return ["No storm began."] }
  if @storms.is_empty() { return ["No storm began before the sampler stopped."] }
  var rows: List<Text> = ["Storm Began Ended Bottles Flow m3 Covered m3"]
  for index, storm in @storms {
    own = @entries.filter(entry => entry.storm == index + 1)
    (first, last) = (own[0].slot + 1, own[own.size - 1].slot + 1)
    bottles = if first == last { "{first}" } else { "{first}-{last}" }
    times = "{clock(storm.began)} {clock(storm.ended)}"
    flow_m3 = storm.liters / 1000 + if storm.liters % 1000 >= 500 { 1 } else { 0 }
    covered_m3 = @m3_of(own.filter(entry => entry.outcome == :good))
    rows.push("{index + 1} {times} {bottles} {flow_m3} {covered_m3}")
    if storm.ended is none {
      rows.push(
        "Storm {index + 1} hadn't ended by {clock(@minute)}, and its flow is counted only that far."
      )
    }
  }

  rows
}

pub fn Model.ending(self) -> Text {
  @stopped else "The record ended with {24 - @slot} of the bottles still open."
}

pub fn Model.covered_m3(self) -> Int { @m3_of(@entries.filter(entry => entry.outcome == :good)) }
