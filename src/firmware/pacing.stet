// Decides when a sample is due, by how much water has gone down the creek.
import ./rig { Liters, Slot, bottle_count }

pub type IntervalM3 = Int where 1 <= it <= 1_000_000_000

// How many times the first interval a bottle uses. It goes by the bottle and not by the dose, so
// that all the doses in one bottle stand for equal shares of the flow.
pub table stretch(slot: Slot) -> Int {
  0..=11  => 1
  12..=17 => 2
  18..=20 => 4
  21..=22 => 8
  23      => 16
}

// **The interval doubles each time the bottles that are left have halved.**
claim every slot: Slot {
  stretch(slot) * (bottle_count - slot) <= bottle_count < 2 * stretch(slot) * (bottle_count - slot)
}

claim every slot in 1..bottle_count {
  stretch(slot) == stretch(slot - 1) or stretch(slot) == 2 * stretch(slot - 1)
}

pub type Pacer {
  pub readonly first_interval_m3: IntervalM3,
  pub readonly counted: Liters = 0,  // the flow meter's reading when the latest sample fell due
}

pub fn Pacer.new(first_interval_m3: IntervalM3) -> Pacer { Pacer { first_interval_m3 } }

pub fn Pacer.interval_m3(self, slot: Slot) -> Size { @first_interval_m3 * stretch(slot) }

// The same interval for claims, so that they don't share a slip in `interval_m3`.
pub spec fn Pacer.interval_liters(self, slot: Slot) -> Int {
  1000 * @first_interval_m3 * stretch(slot)
}

// Counts intervals from this reading, and drops whatever was left over.
pub fn Pacer.restart(edit self, metered: Liters) { @counted = metered }

// Returns how many samples have fallen due since the last call. What's left over counts toward the
// next one, so looking late doesn't make the pace drift.
pub fn Pacer.take_due(edit self, slot: Slot, metered: Liters) -> Size {
  spec interval = (old self).interval_liters(slot)
  claim @counted == old @counted + result * interval
  claim if metered >= old @counted { 0 <= metered - @counted < interval } else { result == 0 }

  liters = 1000 * @interval_m3(slot)
  if metered - @counted < liters { return 0 }
  due = (metered - @counted) / liters
  @counted += due * liters
  due
}
