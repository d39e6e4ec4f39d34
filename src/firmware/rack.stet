// Keeps track of what's in each bottle. They're filled one after another.
import ./cycle { Dose }
import ./gauge { DoseMl }
import ./rig { Slot, bottle_count }

pub type BottleMl = Int where 100 <= it <= 20_000

pub data Bottle {
  good: Size = 0,
  interrupted: Size = 0,
  missed: Size = 0,  // samples that fell due, but put nothing in the bottle
  estimated_ml: Size = 0,
  dosed: Minutes? = none,
  is_flush: Bool = false,
}

// When a bottle's first and last samples began.
pub data Minutes { first: Size, last: Size }

pub fn Bottle.doses(self) -> Int { @good + @interrupted }

pub fn Bottle.is_used(self) -> Bool { @doses() > 0 or @missed > 0 }

fn Bottle.add(edit self, dose: Dose, minute: Size) {
  if dose.is_good { @good += 1 } else { @interrupted += 1 }
  @estimated_ml += dose.estimated_ml
  @dosed = Minutes { first: @dosed?.first else minute, last: minute }
}

// Doses are only estimates, so the top tenth of a bottle is kept free.
pub fn fill_line_ml(capacity_ml: BottleMl) -> Size { capacity_ml * 9 / 10 }

pub type Rack {
  pub readonly capacity_ml: BottleMl,
  pub readonly dose_ml: DoseMl,
  pub readonly flush_ml: DoseMl,
  pub readonly bottles: [Bottle; bottle_count],
  pub readonly closed: Int,  // how many bottles take no more doses
} where 0 <= closed <= bottle_count, flush_ml <= fill_line_ml(capacity_ml)
  // **Recorded doses, counting interrupted ones at full size, never exceed a bottle's capacity,**
  // or even nine tenths of it.
  claim every bottle in @bottles {
    10 * full_ml(bottle, @dose_ml, @flush_ml) <= 9 * @capacity_ml
  }
  claim every bottle in @bottles { bottle.estimated_ml <= full_ml(bottle, @dose_ml, @flush_ml) }

  // That tenth is enough: no bottle would overflow if every dose ran 3% and 2 mL over.
  claim every bottle in @bottles {
    103 * full_ml(bottle, @dose_ml, @flush_ml) + 200 * (bottle.good + bottle.interrupted)
      <= 100 * @capacity_ml
  }

  // A bottle is closed once it has a first flush or no room for a dose, and never while it's
  // unused.
  claim every slot in 0..bottle_count {
    if slot < @closed {
      @bottles[slot].is_used()
    } else {
      has_room(@bottles[slot], @dose_ml, @capacity_ml) and not @bottles[slot].is_flush
    }
  }

  claim every slot in 0..bottle_count {
    if slot > @closed { @bottles[slot] == Bottle {} }
  }

// What a bottle would hold if each of its doses were whole.
spec fn full_ml(bottle: Bottle, dose_ml: Int, flush_ml: Int) -> Int {
  doses = bottle.good + bottle.interrupted
  if bottle.is_flush { doses * flush_ml } else { doses * dose_ml }
}

pub spec fn has_room(bottle: Bottle, dose_ml: Int, capacity_ml: Int) -> Bool {
  10 * (bottle.good + bottle.interrupted + 1) * dose_ml <= 9 * capacity_ml
}

pub fn Rack.new(capacity_ml: BottleMl, dose_ml: DoseMl, flush_ml: DoseMl) -> Rack {
  require dose_ml <= fill_line_ml(capacity_ml), flush_ml <= fill_line_ml(capacity_ml)

  Rack { capacity_ml, dose_ml, flush_ml, bottles: [Bottle {}; bottle_count], closed: 0 }
}

// The bottle that the next dose goes in, or none if they're all closed.
pub fn Rack.open_slot(self) -> Slot? { Slot.of(@closed) }

pub fn Rack.record_dose(edit self, dose: Dose, minute: Size) {
  require @closed < bottle_count, dose.estimated_ml <= @dose_ml

  edit bottle = @bottles[@closed]
  bottle.add(dose, minute)

  // Nobody knows how much of an interrupted dose arrived, so it takes up the room of a whole one.
  if (bottle.doses() + 1) * @dose_ml > fill_line_ml(@capacity_ml) { @closed += 1 }
}

// Gives the open bottle to a first flush, and closes it even if no water could be drawn.
pub fn Rack.record_flush(edit self, dose: Dose?, minute: Size) {
  require @closed < bottle_count, not @bottles[@closed].is_used()
  require (dose?.estimated_ml else 0) <= @flush_ml

  edit bottle = @bottles[@closed]
  bottle.is_flush = true
  if dose is some(poured) { bottle.add(poured, minute) } else { bottle.missed = 1 }
  @closed += 1
}

pub fn Rack.record_missed(edit self, samples: Size) {
  require @closed < bottle_count

  @bottles[@closed].missed += samples
}

// Leaves the open bottle behind if it has any dose or missed sample, so that the next starts fresh.
pub fn Rack.close_if_used(edit self) {
  if @open_slot() is some(slot) and @bottles[slot].is_used() { @closed += 1 }
}
