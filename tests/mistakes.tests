// Checks that a caller's mistakes panic, and never give a wrong answer.

import kinetic { Lattice, Rate, Rule, Site }
import random
import sim
import tasks

fn panics<E: Copy>(f: concurrent fn() fails E) -> Bool {
  sim.allow_panics(1)
  tasks.isolated(f: () => f()) catch tasks.StopReport(_) { return true }
  false
}

fn three_less(site: Site<Int>) -> Int { site.state - 3 }
fn own_state(site: Site<Int>) -> Rate { site.state }

fn count_down(from: Int) {
  rule = Rule.on_site("count down", three_less, own_state)
  var simulation = kinetic.start(Lattice.new([[]]), [from], [rule], random.new(1))
  _ = simulation.step()
}

test "a negative rate panics, at the start or after an event" {
  expect not panics(() => count_down(3))
  from = each(-1, 2)
  expect panics(() => count_down(from))
}

test "a site number that's out of range panics" {
  lattice = Lattice.grid([:wrapped(3)])
  simulation = kinetic.start(lattice, [0, 0, 0], [], random.new(1))
  site = each(-1..=3)
  is_missing = site == -1 or site == 3
  expect panics(() => { _ = simulation.state(site) }) == is_missing
  expect panics(() => { _ = lattice.neighbors(site) }) == is_missing
}
