test "a sample is due at each whole interval, and the rest carries over" {
  var pacer = Pacer(10)
  expect [9_999, 10_000, 10_000, 25_000, 30_000, 75_000].map(liters => pacer.take_due(0, liters))
    == [0, 1, 0, 1, 1, 4]
}

test "a later bottle waits for a longer interval" {
  var pacer = Pacer(10)
  expect pacer.take_due(11, 15_000) == 1
  expect pacer.take_due(12, 29_999) == 0
  expect pacer.take_due(12, 30_000) == 1
}

test "24 bottles last as long as 68 would without doubling" {
  var total = 0
  for slot in 0..24 { total += stretch(slot) }
  expect total == 68
}
