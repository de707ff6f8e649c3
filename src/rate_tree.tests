// Lists the holder of each ticket, the slow way.
fn dealt(rates: [Weight]) -> List<(Size, Weight)> {
  var holders = List<(Size, Weight)>()
  for index, rate in rates {
    for ticket in 0..Int(rate) { holders.push((index, ticket)) }
  }

  holders
}

type SmallRate = Int where 0 <= it <= 3

// The sizes are on both sides of where the tree gains a level.
test "each index holds as many tickets as its rate" (changes: List<(u8, SmallRate)>) {
  size = each(1, 8, 9, 64, 65, 200)
  var rates: List<Weight> = List.filled_by(size, index => Weight(index % 3))
  var tree = RateTree.new(rates)
  for (pick, rate) in changes {
    rates[Int(pick) % size] = rate
    tree.set(Int(pick) % size, rate)
  }

  expect List.filled_by(Size(tree.total), ticket => tree.find(ticket)) == dealt(rates)
}

test "the smallest rate keeps its ticket among the largest" {
  largest = Weight(Int.max_value())
  var tree = RateTree.new(List.filled(100, largest))
  tree.set(50, 1)
  expect tree.total == 99 * largest + 1
  expect tree.find(50 * largest - 1) == (49, largest - 1)
  expect tree.find(50 * largest) == (50, 0)
  expect tree.find(50 * largest + 1) == (51, 0)
}

expect RateTree.new([]).total == 0
