// Checks that the time in each state is right to a few last-place units, at any mix of speeds.

import kinetic { Lattice, Rule, Source, fixed }

// Gives the same number every time, so that a test can tell each wait from the total rate. That's
// also the worst case for rounding, since the errors don't cancel.
data Stuck { bits: u64 }

Stuck is Source {
  fn next_bits(edit self) -> u64 { @bits }
}

fn Stuck.wait(self, total_rate: i128) -> F64 {
  -((F64(@bits >> 12) + 0.5) / 2.0.powi(52)).ln() / F64(total_rate)
}

fn last_places_apart(time: F64, exact: F64) -> i128 { (i128(time.bits()) - exact.bits()).abs() }

test "a brief visit gets all of its time, however long the run has gone on" {
  source = Stuck { bits: 1 << 63 }
  var simulation = kinetic.start(Lattice.new([[]]), [0], [], source)
  simulation.run_until(each(0.0, 86_400.0, 1e18))
  simulation.replace_rules([
    Rule.convert("land", 0, 1, fixed(_, 1)),
    Rule.convert("leave", 1, 2, fixed(_, 1 << 62)),
  ])

  while simulation.step() is :fired(_) {}
  expect last_places_apart(simulation.time_in_states()[1], source.wait(1 << 62)) <= 4
}
