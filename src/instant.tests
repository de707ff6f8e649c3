test "waits that are too short to move a float still add up" {
  start = Instant.at(1e6)
  var now = start
  for _ in 0..1000 { now = now.after(1e-12) }
  expect (now.since(start) - 1e-9).abs() < 1e-20
  expect now.time() == 1e6 + 1e-9
}

type Scale = Int where 0 <= it <= 120

test "the clock never goes back" (waits: List<(u8, Scale)>) {
  var now = Instant.at(0.0)
  for (digits, scale) in waits {
    next = now.after(F64(digits) * 0.5.powi(scale))
    expect next.time() >= now.time() and next.since(now) >= 0.0
    now = next
  }
}
