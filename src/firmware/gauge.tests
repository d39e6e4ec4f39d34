fn steady(pulses: Int, micros_each: Int) -> Arrival {
  Arrival { pulses, micros: pulses * micros_each, last_micros: micros_each }
}

test "with no lift, a pulse pours 1 mL once the spout is full" {
  var gauge = try Gauge.calibrate(10, steady(710, 20_000))
  expect gauge.lift_mm() == 0 and gauge.poured_ml() == 0
  for _ in 0..108 { gauge.count_pulse(20_000) }
  expect gauge.poured_ml() == 100
}

test "water that comes too soon or too late isn't measured" {
  expect Gauge.calibrate(10, steady(709, 20_000)) is none
  expect Gauge.calibrate(10, steady(1136, 20_000)) is not none
  expect Gauge.calibrate(10, steady(1137, 20_000)) is none
}

test "the lift agrees with the exact law of a rising column" {
  meters = F64(each(1..=8))
  micros = each(16_000, 19_000)
  share = 4.0 * meters * F64(micros) / 1e6  // of each pulse, that slips at the full lift
  pulses = try (-2130.0 * (1.0 - share).ln() / share).ceil().to_int()

  gauge = try Gauge.calibrate(30, steady(pulses, micros))
  expect (F64(gauge.lift_mm()) - meters * 1000.0).abs() <= meters * 10.0
}

test "the same count of slower pulses means less lift" {
  quick = try Gauge.calibrate(10, steady(900, 15_000))
  slow = try Gauge.calibrate(10, steady(900, 20_000))
  expect slow.lift_mm() * 100 / quick.lift_mm() is 74..=75
}

test "a pump that slows down during a dose pours less with each pulse" {
  var steady_pump = try Gauge.calibrate(10, steady(900, 16_000))
  var slowed_pump = copy steady_pump
  for _ in 0..300 {
    steady_pump.count_pulse(16_000)
    slowed_pump.count_pulse(20_000)
  }

  expect slowed_pump.poured_ml() + 25 < steady_pump.poured_ml()
}

test "a pump that slowed as the water rose shows less lift than a steady one" {
  steady_pump = try Gauge.calibrate(10, steady(1100, 17_500))
  slowed_pump = try Gauge.calibrate(10, Arrival { ..steady(1100, 17_500), last_micros: 18_200 })
  expect slowed_pump.lift_mm() * 1000 / steady_pump.lift_mm() == 980
}

test "every arrival that's in time can be measured, at any speed of the pump" {
  for hose in 1..=30 {
    for pulses in hose_pulses(hose)..=latest_arrival(hose) {
      for micros in [10_000, rig.max_pulse_micros] {
        for last_micros in [10_000, rig.max_pulse_micros] {
          arrival = Arrival { ..steady(pulses, micros), last_micros }
          expect Gauge.calibrate(hose, arrival)?.poured_ml() == 0
        }
      }
    }
  }
}
