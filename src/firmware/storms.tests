test "a storm's flow is rounded to the nearest m³, with halves up" {
  expect [0, 499, 500, 1499, 2500].map(
    liters => Storm { metered_from: 700, metered_to: 700 + liters }.flow_m3()
  ) == [0, 0, 1, 1, 3]
}
