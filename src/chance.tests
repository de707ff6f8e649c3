import ../tests/helpers { Stuck }

fn ticket_for(bits: u64, total: Weight) -> Weight {
  var source = Stuck { bits }
  draw_ticket(edit source, total)
}

fn wait_for(bits: u64, total: Weight) -> F64 {
  var source = Stuck { bits }
  draw_wait(edit source, total)
}

test "the smallest and largest numbers draw the first and last tickets" {
  total = each(Weight(1), Weight(6), Weight(half_range), Weight(half_range * half_range - 1))
  expect ticket_for(0, total) == 0
  expect ticket_for(u64.max_value(), total) == total - 1
}

test "evenly spaced numbers draw each ticket equally often" {
  var draws = [0; 4]
  for top in 0..256 { draws[Int(ticket_for(u64(top) << 56, 4))] += 1 }
  expect draws == [64; 4]
}

test "a ticket uses the bits of both numbers" {
  var source = random.new(1), same = random.new(1)
  expected = i128(same.next() >> 1) * (half_range / 2) + i128(same.next() >> 2)
  expect draw_ticket(edit source, 1 << 125) == expected
}

test "half of all waits are shorter than ln 2 over the total rate" {
  expect (wait_for(1 << 63, 10) - 2.0.ln() / 10.0).abs() < 1e-15
}

test "no number gives a wait of nothing, or of forever" {
  wait = wait_for(each(u64(0), u64.max_value()), each(Weight(1), Weight(1 << 125)))
  expect 0.0 < wait < 37.0
}

test "a peek shows the next ticket, and the numbers still come in order" (
  seed: u32,
  peeks: List<Bool>,
) {
  var plain = random.new(seed), source = Lookahead.new(random.new(seed))
  for should_peek in peeks {
    if should_peek {
      var ahead = copy plain
      expect source.peek_ticket(1 << 125) == draw_ticket(edit ahead, 1 << 125)
    } else {
      expect source.next_bits() == plain.next()
    }
  }
}
