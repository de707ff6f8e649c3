// Checks that a run can be given a wait and a next event that owe nothing to what was shown.

import kinetic { Lattice, Rate, Rule, Simulation, Source, fixed }
import random

port Dice {
  roll() -> u64
}

data Rolls {}

Rolls is Source {
  fn next_bits(edit self) -> u64 { Dice.roll() }
}

data Shaker { rng: random.Rng }

Shaker is Dice {
  fn roll(edit self) -> u64 { @rng.next() }
}

fn land(rate: Rate = 1) -> Rule<Int> { Rule.convert("land", 0, 1, fixed(_, rate)) }

// Starts with land, on sites that hold 0 and have no neighbors.
fn apart(sites: Size) -> Simulation<Int, Int, Rolls> {
  lattice = Lattice.new(List.filled(sites, List<Int>()))
  kinetic.start(lattice, List.filled(sites, 0), [land()], Rolls {})
}

test "copies that share a port can part ways" with Dice = Shaker { rng: random.new(1) } {
  var original = apart(100), sites = Set<Int>(), times = Set<u64>()
  _ = original.next_event()
  for _ in 0..1000 {
    var branch = copy original
    :fired(event) = branch.step() else panic("it isn't frozen")
    sites.add(event.site)
    times.add(event.time.bits())
  }

  expect sites.size >= 95 and times.size == 1000
}
