// Finds which of a site's neighbors lies in a direction.

// The directions that a site has neighbors in. Every site keeps these, whether or not a rule asks,
// so the usual cases allocate nothing.
pub type Directions =
  | by_position  // Each neighbor's direction is its position.
  | bits(u64)    // A bit is set for each direction.
  | listed(Box<List<Size>>)

// Takes the direction of each of a site's neighbors, which have to be in rising order.
pub fn Directions.of(directions: [Size]) -> Directions {
  require every at in 1..directions.size { directions[at - 1] < directions[at] }

  claim result.are(directions)

  last = directions.last() else return :by_position
  if last == directions.size - 1 { return :by_position }
  if last >= 64 { return :listed(Box.of(copy directions)) }

  var bits: u64 = 0
  for at, direction in directions {
    invariant bits.count_ones() == at and Directions.bits(bits).are(directions[..at])
    invariant if at < directions.size { bits >> directions[at] == 0 }

    prove every other in 0..64 {
      find_bit(bits | 1 << direction, other)
        == if other == direction { some(bits.count_ones()) } else { find_bit(bits, other) }
    } by {
      top_bit_comes_last(bits, direction, other)
    }

    proof top_bit_comes_last(bits, direction, 0)
    bits |= 1 << direction
  }

  :bits(bits)
}

// Returns the position of the neighbor in this direction, at a site that has `count` neighbors.
internal fn Directions.find(self, direction: Int, count: Size) -> Size? {
  match self {
    :by_position => if 0 <= direction < count { direction } else { none }
    :bits(bits) => if 0 <= direction < 64 { find_bit(bits, direction) } else { none }
    :listed(directions) => {
      at = directions.partition_point(other => other < direction)
      if directions.get(at) == some(direction) { at } else { none }
    }
  }
}

type Bit = Int where 0 <= it < 64

// If this bit is set, returns how many below it are.
fn find_bit(bits: u64, bit: Bit) -> Size? {
  if (bits >> bit & 1) == 1 { (bits & ((1 << bit) - 1)).count_ones() } else { none }
}

// Setting a bit above all the others puts it last, and leaves them where they were.
proof fn top_bit_comes_last(bits: u64, top: Bit, other: Bit) {
  require bits >> top == 0

  spec after = bits | 1 << top
  claim after.count_ones() == bits.count_ones() + 1
  claim other <= top or after >> other == 0
  claim find_bit(after, other)
    == if other == top { some(bits.count_ones()) } else { find_bit(bits, other) }

  spec below = (u64(1) << other) - 1
  prove other > top or (after & below) == (bits & below) by bits
  prove other < top or ((bits & below) == bits and (bits >> other & 1) == 0) by bits
}

// Each of these directions is found at its position, and no other is found.
pub spec fn Directions.are(self, directions: [Size]) -> Bool {
  (every position, direction in directions { @find(direction, directions.size) == some(position) })
    and every direction: Int {
      if @find(direction, directions.size) is some(at) {
        at < directions.size and directions[at] == direction
      }
    }
}
