// The log of storms. Every storm takes a bottle for its first flush, so there can't be more
// storms than bottles.
import ./rig { Liters, Slot, bottle_count }

pub data Storm {
  began: Size = 0,
  ended: Size? = none,
  flush_slot: Slot = 0,
  last_slot: Slot = 0,       // the last bottle with a dose or a missed sample from it
  metered_from: Liters = 0,  // the flow meter's reading as it began
  metered_to: Liters = 0,    // and its highest since then
  covered_m3: Size = 0,      // one interval for each good dose but the flush
}

// To the nearest m³, with halves up.
pub fn Storm.flow_m3(self) -> Int { (@metered_to - @metered_from + 500) / 1000 }

pub type StormLog {
  pub readonly storms: [Storm; bottle_count] = [Storm {}; bottle_count],
  pub readonly count: Int = 0,  // how many have begun
} where 0 <= count <= bottle_count

pub fn StormLog.new() -> StormLog { StormLog {} }

pub fn StormLog.all(self) -> [Storm] { @storms[..@count] }

pub fn StormLog.is_under_way(self) -> Bool { @count > 0 and @storms[@count - 1].ended is none }

pub spec fn StormLog.latest(self) -> Storm { @all().last() else Storm {} }

pub fn StormLog.begin(edit self, minute: Size, flush_slot: Slot, metered: Liters) {
  require not @is_under_way(), @count < bottle_count

  @storms[@count] = Storm {
    began: minute,
    flush_slot,
    last_slot: flush_slot,
    metered_from: metered,
    metered_to: metered,
  }

  @count += 1
}

// Notes a reading of the flow meter, and the samples that it made due for that bottle.
pub fn StormLog.note_meter(edit self, metered: Liters, due: Size, slot: Slot) {
  require @is_under_way()

  edit storm = @storms[@count - 1]
  storm.metered_to = max(storm.metered_to, metered)
  if due > 0 { storm.last_slot = slot }
}

pub fn StormLog.add_covered(edit self, m3: Size) {
  require @is_under_way()

  @storms[@count - 1].covered_m3 += m3
}

pub fn StormLog.end(edit self, minute: Size) {
  require @is_under_way()

  @storms[@count - 1].ended = minute
}
