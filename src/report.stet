// Words what the sampler did.
import unicode
import ./firmware/rack { Bottle }
import ./firmware/rig { Slot }
import ./firmware/sampler { Sample }
import ./firmware/storms { Storm }
import ./simulation/station { Event, Station }

// Hours and minutes from the record's minute 0.
fn clock(minute: Size) -> Text { "{minute / 60}:{(minute % 60).zero_pad(2)}" }

pub fn sample_line(sample: Sample) -> Text {
  var line = "{clock(sample.minute)} bottle {sample.slot + 1}: "
  if sample.dose is some(dose) {
    turns = (F64(dose.pulses) / F64(rig.pulses_per_turn)).to_fixed(1)
    lift = (F64(dose.lift_mm) / 1000.0).to_fixed(1)
    line += if dose.is_good { "good" } else { "interrupted" }
    line += ", {dose.estimated_ml} mL in {turns} turns at a lift of {lift} m"
  } else {
    line += "missed, no water drawn"
  }

  if sample.skipped > 0 {
    line += " ({sample.skipped} more missed, too close together)"
  }

  line + "\n"
}

pub fn event_line(event: Event) -> Text {
  match event {
    :storm_began(number, minute) => "{clock(minute)} storm {number} began\n"
    :sampled(sample) => sample_line(sample)
    :storm_ended(number, minute) => "{clock(minute)} storm {number} ended\n"
  }
}

fn aligned(rows: [List<Text>]) -> Text {
  unicode.format_table(rows, List.filled(rows[0].size, unicode.Align.right))
}

fn bottle_row(station: Station, slot: Slot, bottle: Bottle) -> List<Text> {
  [
    "{slot + 1}",
    bottle.dosed.map(minutes => clock(minutes.first)) else "-",
    bottle.dosed.map(minutes => clock(minutes.last)) else "-",
    if bottle.is_flush { "flush" } else { "{station.sampler.pacer.interval_m3(slot)}" },
    "{bottle.good}",
    "{bottle.interrupted}",
    "{bottle.missed}",
    "{bottle.estimated_ml}",
    station.machine.poured_ml[slot].to_fixed(0),
  ]
}

fn bottle_table(station: Station) -> Text {
  var rows: List<List<Text>> = [
    [
      "Bottle", "First", "Last", "Every m3", "Good", "Interrupted", "Missed", "Estimated mL",
      "Actual mL",
    ],
  ]

  for slot, bottle in station.sampler.rack.bottles { rows.push(bottle_row(station, slot, bottle)) }
  aligned(rows)
}

fn storm_row(number: Int, storm: Storm) -> List<Text> {
  (first, last) = (storm.flush_slot + 1, storm.last_slot + 1)
  [
    "{number}",
    clock(storm.began),
    storm.ended.map(minute => clock(minute)) else "-",
    if first == last { "{first}" } else { "{first}-{last}" },
    "{storm.flow_m3()}",
    "{storm.covered_m3}",
  ]
}

// How far a storm that hasn't ended is counted.
fn counted_until(station: Station) -> Size {
  match station.sampler.status {
    :sampling => station.latest?.minute else panic("a record with a storm has readings")
    :out_of_bottles(minute) | :battery_low(minute) => minute
  }
}

fn storm_table(station: Station) -> Text {
  storms = station.sampler.log.all()
  if storms.is_empty() {
    if station.sampler.status is :sampling { return "No storm began.\n" }
    return "No storm began before the sampler stopped.\n"
  }

  var rows: List<List<Text>> = [["Storm", "Began", "Ended", "Bottles", "Flow m3", "Covered m3"]]
  for index, storm in storms { rows.push(storm_row(index + 1, storm)) }
  if not station.sampler.log.is_under_way() { return aligned(rows) }

  until = clock(counted_until(station))
  aligned(rows)
    + "Storm {storms.size} hadn't ended by {until}, and its flow is counted only that far.\n"
}

fn tables(station: Station) -> Text {
  if station.sampler.watch is none { return bottle_table(station) }
  "{bottle_table(station)}\n{storm_table(station)}"
}

fn ending(station: Station) -> Text {
  match station.sampler.status {
    :sampling => "The record ended with {rig.bottle_count - station.sampler.rack.closed} of the bottles still open."
    :out_of_bottles(minute) => "The bottles ran out at {clock(minute)}."
    :battery_low(minute) => "The battery was too low for another sample at {clock(minute)}."
  }
}

// Each good dose but a first flush stands for one interval of the creek's flow.
fn covered_m3(station: Station) -> Int {
  var total = 0
  for slot, bottle in station.sampler.rack.bottles {
    if bottle.is_flush { continue }
    total += bottle.good * station.sampler.pacer.interval_m3(slot)
  }

  total
}

pub fn summary(station: Station) -> Text {
  total_m3 = (station.machine.creek_liters / 1000.0).to_fixed(0)
  """
    {tables(station)}
    {ending(station)}
    Flow: {total_m3} m3 in all, {covered_m3(station)} m3 of it covered by good doses.
    Battery: {station.machine.used_mah.to_fixed(0)} of {station.machine.battery_mah} mAh used.

    """
}
