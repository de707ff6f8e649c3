fn expect_found(directions: [Size]) {
  kept = Directions.of(directions)
  for direction in List.filled_by(140, at => at - 2) + [Int.min_value(), Int.max_value()] {
    expect kept.find(direction, directions.size)
      == directions.find_where(other => other == direction)
  }
}

test "each direction is found at its position, and no other is found" (gaps: List<Gap>) {
  var directions = List<Size>(), next: Size = 0
  for gap in gaps {
    directions.push(next + gap)
    next += gap + 1
  }

  expect_found(directions)
}

type Gap = Int where 0 <= it <= 20

test "that holds on both sides of the last bit" {
  (first, end) = (each(0, 1, 62), each(63, 64, 65))
  expect_found(List.filled_by(end - first, at => Size(first + at)))
}

test "only a site with both a gap and a direction past 63 needs a list" {
  expect Directions.of(List.filled_by(1000, at => Size(at))) == :by_position
  expect Directions.of([1, 63]) is :bits(_)
  expect Directions.of([1, 64]) is :listed(_)
}
