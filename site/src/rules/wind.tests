test "a breeze, a gust and a lull come round every eight seconds" {
  start = each(0.0, 8.0, 800.0)
  expect [1.0, 3.5, 6.5].map(after => spell(start + after)) == [:breeze, :gust, :lull]
}

test "the wind stays in its range and never jumps" (hundredths: u16) {
  seconds = F64(hundredths) / 100.0
  expect 0.0 <= strength(seconds) <= 1.0
  expect strength(seconds + 0.01).is_near(strength(seconds), 0.01)
}

test "the count to the next lull is the wait for it, rounded up to a whole second" {
  start = 7 * each(0..300)
  var ticks = 0
  while spell(F64(start + ticks) / 120.0) != :lull { ticks += 1 }
  expect seconds_until_lull(F64(start) / 120.0) == ticks.ceil_div(120)
}
