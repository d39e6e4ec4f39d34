fn good(ml: Size) -> Dose {
  Dose { is_good: true, estimated_ml: ml, lift_mm: 0, pulses: ml }
}

fn interrupted(ml: Size) -> Dose { Dose { ..good(ml), is_good: false } }

test "an interrupted dose takes the room of a whole one, and a missed one takes none" {
  var rack = Rack(1000, 300, flush_ml: 750)
  rack.record_missed(2)
  rack.record_dose(good(300), minute: 10)
  rack.record_dose(interrupted(0), minute: 25)
  expect rack.open_slot() == 0

  rack.record_dose(interrupted(40), minute: 31)
  expect rack.open_slot() == 1 and rack.bottles[1] == Bottle {}
  expect rack.bottles[0] == Bottle {
    good: 1,
    interrupted: 2,
    missed: 2,
    estimated_ml: 340,
    dosed: Minutes { first: 10, last: 31 },
  }
}

test "every bottle takes as many doses as fit under its fill line" {
  (capacity_ml, dose_ml, doses_each) = each(
    (1000, 900, 1),
    (1000, 451, 1),
    (1000, 450, 2),
    (1000, 200, 4),
    (111, 50, 1),
    (20_000, 50, 360),
  )
  var rack = Rack(capacity_ml, dose_ml, flush_ml: 50), minute = 0
  while rack.open_slot() is not none {
    rack.record_dose(good(dose_ml), minute)
    minute += 1
  }

  expect rack.bottles.all(bottle => bottle.good == doses_each)
}

test "a bottle can be closed early if it has a dose or a missed sample, and not if it's unused" {
  var rack = Rack(1000, 300, flush_ml: 750)
  rack.record_missed(0)
  rack.close_if_used()
  expect rack.open_slot() == 0

  rack.record_dose(each(good(300), interrupted(0)), minute: 10)
  rack.close_if_used()
  rack.close_if_used()
  expect rack.open_slot() == 1

  rack.record_missed(1)
  rack.close_if_used()
  expect rack.open_slot() == 2
}

test "a first flush has its own size and its own bottle, which is closed however it went" {
  (dose, expected) = each<(Dose?, Bottle)>(
    (good(750), Bottle { good: 1, estimated_ml: 750 }),
    (interrupted(400), Bottle { interrupted: 1, estimated_ml: 400 }),
    (none, Bottle { missed: 1 }),
  )
  var rack = Rack(1000, 300, flush_ml: 750)
  rack.record_flush(dose, minute: 10)
  dosed = dose.map(_ => Minutes { first: 10, last: 10 })
  expect rack.bottles[0] == Bottle { ..expected, dosed, is_flush: true }
  expect rack.open_slot() == 1

  for minute in 11..=13 { rack.record_dose(good(300), minute) }
  expect rack.open_slot() == 2 and not rack.bottles[1].is_flush
}
