type Phase = solid | liquid | gas

test "each site's time goes to the group that it was in" {
  var occupancy = Occupancy<Phase>.new([:solid, :solid, :liquid])
  occupancy.move(0, :gas, Instant.at(1.0))
  occupancy.move(2, :solid, Instant.at(3.0))
  occupancy.move(1, :solid, Instant.at(4.0))

  (counts, times) = (occupancy.counts(), occupancy.times(Instant.at(10.0)))
  expect Phase.all.map(phase => counts[phase]) == [2, 0, 1]
  expect Phase.all.map(phase => times[phase]) == [1.0 + 10.0 + 7.0, 3.0, 9.0]
}

test "a wait that's too brief to move even an Instant is counted in full" {
  began = Instant.at(1e18).after(1.0)
  wait = Wait { length: 1e-18, end: began.after(1e-18) }
  expect wait.end.since(began) == 0.0

  var occupancy = Occupancy<Phase>.new([:solid])
  occupancy.move(0, :gas, began)
  occupancy.finish_wait(began, wait)
  expect occupancy.times(wait.end)[:gas] == 1e-18
}

test "the end of a long wait is counted in full, for a site that's moved just before it" {
  began = Instant.at(0.1)
  wait = Wait { length: 1e15, end: began.after(1e15) }

  var occupancy = Occupancy<Phase>.new([:solid])
  occupancy.move(0, :gas, Instant.at(1e15))
  occupancy.finish_wait(began, wait)
  expect occupancy.times(wait.end)[:gas] == 0.1
}

test "the time from the last move until a wait began is counted too" {
  began = Instant.at(3.0)
  wait = Wait { length: 2.0, end: began.after(2.0) }

  var occupancy = Occupancy<Phase>.new([:solid])
  occupancy.move(0, :gas, Instant.at(1.0))
  occupancy.finish_wait(began, wait)
  expect occupancy.times(wait.end)[:gas] == 4.0
}
