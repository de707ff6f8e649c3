type Phase = solid | liquid | gas

test "each site's time goes to the group that it was in" {
  var occupancy = Occupancy<Phase>.new([:solid, :solid, :liquid])
  occupancy.move(0, :gas, Instant.at(1.0))
  occupancy.move(2, :solid, Instant.at(3.0))
  occupancy.move(1, :solid, Instant.at(4.0))

  (counts, times) = (occupancy.counts(), occupancy.times(Instant.at(10.0)))
  expect Phase.all.map(phase => counts[phase]) == [2, 0, 1]
  expect Phase.all.map(phase => times[phase]) == [1.0 + 10.0 + 7.0, 3.0, 9.0]
}
