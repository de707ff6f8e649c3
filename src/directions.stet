// Finds which of a site's neighbors lies in a direction.

// The directions that a site has neighbors in. Every site keeps these, whether or not a rule asks,
// so the usual cases allocate nothing.
pub type Directions =
  | by_position  // Each neighbor's direction is its position.
  | bits(u64)    // A bit is set for each direction.
  | listed(Box<List<Size>>)

// Takes the direction of each of a site's neighbors, which have to be in rising order.
pub fn Directions.of(directions: [Size]) -> Directions {
  require every at in 1..directions.size { directions[at - 1] < directions[at] }

  last = directions.last() else return :by_position
  if last == directions.size - 1 { return :by_position }
  if last >= 64 { return :listed(Box.of(copy directions)) }

  var bits: u64 = 0
  for direction in directions { bits |= 1 << direction }
  :bits(bits)
}

// Returns the position of the neighbor in this direction, at a site that has `count` neighbors.
internal fn Directions.find(self, direction: Int, count: Size) -> Size? {
  match self {
    :by_position => if 0 <= direction < count { direction } else { none }
    :bits(bits) => if 0 <= direction < 64 and (bits >> direction & 1) == 1 {
      (bits & ((1 << direction) - 1)).count_ones()
    } else {
      none
    }
    :listed(directions) => {
      at = directions.partition_point(other => other < direction)
      if directions.get(at) == some(direction) { at } else { none }
    }
  }
}
