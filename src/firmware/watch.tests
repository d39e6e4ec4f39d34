// What a new watch makes of the last of these minutes and flows.
fn creek_after(hold: HoldMinutes, wakes: [(Size, LitersPerSecond)]) -> Creek? {
  var watch = Watch(Trigger { start: 20, stop: 10, hold }), creek: Creek? = none
  for (minute, flow) in wakes { creek = watch.observe(minute, flow) }
  creek
}

test "the creek is high at the start level, and low only below the stop level" {
  expect creek_after(hold: 0, [(1, 20)]) == :high
  expect creek_after(hold: 0, [(1, 19)]) == :unsettled
  expect creek_after(hold: 0, [(1, 10)]) == :unsettled
  expect creek_after(hold: 0, [(1, 9)]) == :settled
}

test "the hold counts minutes from the first low wake, however few wakes there were" {
  expect creek_after(hold: 5, [(1, 20), (4, 9), (8, 9)]) == :unsettled
  expect creek_after(hold: 5, [(1, 20), (4, 9), (9, 9)]) == :settled
  expect creek_after(hold: 5, [(1, 20), (4, 9), (8, 9), (11, 0)]) == :settled
}

test "one wake at the stop level starts the hold again" {
  expect creek_after(hold: 5, [(1, 9), (6, 10)]) == :unsettled
  expect creek_after(hold: 5, [(1, 9), (5, 10), (6, 9), (10, 9)]) == :unsettled
  expect creek_after(hold: 5, [(1, 9), (5, 10), (6, 9), (11, 9)]) == :settled
}
