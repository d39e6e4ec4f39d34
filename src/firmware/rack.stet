// The record of what's in each bottle. They're filled one after another.
import ./cycle { Dose }
import ./gauge { DoseMl }
import ./rig { Slot, bottle_count }

pub type BottleMl = Int where 100 <= it <= 20_000

pub data Bottle {
  good: Size = 0,
  interrupted: Size = 0,
  missed: Size = 0,  // samples that fell due, but put nothing in the bottle
  estimated_ml: Size = 0,
  dosed: Minutes? = none,
}

// When a bottle's first and last samples began.
pub data Minutes { first: Size, last: Size }

pub fn Bottle.doses(self) -> Int { @good + @interrupted }

pub fn Bottle.is_used(self) -> Bool { @doses() > 0 or @missed > 0 }

// Doses are only estimates, so the top tenth of a bottle is kept free.
pub fn fill_line_ml(capacity_ml: BottleMl) -> Size { capacity_ml * 9 / 10 }

pub type Rack {
  pub readonly capacity_ml: BottleMl,
  pub readonly dose_ml: DoseMl,
  pub readonly bottles: [Bottle; bottle_count],
  pub readonly closed: Int,  // how many bottles take no more doses
} where 0 <= closed <= bottle_count
  // **Recorded doses, counting interrupted ones at full size, never exceed a bottle's capacity,**
  // or even nine tenths of it.
  claim every bottle in @bottles {
    10 * (bottle.good + bottle.interrupted) * @dose_ml <= 9 * @capacity_ml
  }
  claim every bottle in @bottles {
    bottle.estimated_ml <= (bottle.good + bottle.interrupted) * @dose_ml
  }

  // That tenth is enough: no bottle would overflow if every dose ran 3% and 2 mL over.
  claim every bottle in @bottles {
    (bottle.good + bottle.interrupted) * (103 * @dose_ml + 200) <= 100 * @capacity_ml
  }

  // A bottle is closed once it has no room for another dose, and never while it's unused.
  claim every slot in 0..bottle_count {
    if slot < @closed {
      @bottles[slot].is_used()
    } else {
      has_room(@bottles[slot], @dose_ml, @capacity_ml)
    }
  }

  claim every slot in 0..bottle_count {
    if slot > @closed { @bottles[slot] == Bottle {} }
  }

pub spec fn has_room(bottle: Bottle, dose_ml: Int, capacity_ml: Int) -> Bool {
  10 * (bottle.good + bottle.interrupted + 1) * dose_ml <= 9 * capacity_ml
}

pub fn Rack.new(capacity_ml: BottleMl, dose_ml: DoseMl) -> Rack {
  require dose_ml <= fill_line_ml(capacity_ml)

  Rack { capacity_ml, dose_ml, bottles: [Bottle {}; bottle_count], closed: 0 }
}

// The bottle that the next dose goes in, or none if they're all closed.
pub fn Rack.open_slot(self) -> Slot? { Slot.of(@closed) }

pub fn Rack.record_dose(edit self, dose: Dose, minute: Size) {
  require @closed < bottle_count, dose.estimated_ml <= @dose_ml

  edit bottle = @bottles[@closed]
  if dose.is_good { bottle.good += 1 } else { bottle.interrupted += 1 }
  bottle.estimated_ml += dose.estimated_ml
  bottle.dosed = Minutes { first: bottle.dosed?.first else minute, last: minute }

  // Nobody knows how much of an interrupted dose arrived, so it takes up the room of a whole one.
  if (bottle.doses() + 1) * @dose_ml > fill_line_ml(@capacity_ml) { @closed += 1 }
}

pub fn Rack.record_missed(edit self, samples: Size) {
  require @closed < bottle_count

  @bottles[@closed].missed += samples
}

// Leaves the open bottle behind if it has any dose or missed sample, so that the next starts fresh.
pub fn Rack.close_if_used(edit self) {
  if @open_slot() is some(slot) and @bottles[slot].is_used() { @closed += 1 }
}
