// Checks that a run can be given a wait and a next event that owe nothing to what was shown.

import kinetic { Event, Lattice, Rate, Rule, Simulation, Source, fixed }
import random

port Dice {
  roll() -> u64
}

data Rolls {}

Rolls is Source {
  fn next_bits(edit self) -> u64 { Dice.roll() }
}

data Shaker { rng: random.Rng }

Shaker is Dice {
  fn roll(edit self) -> u64 { @rng.next() }
}

fn land(rate: Rate = 1) -> Rule<Int> { Rule.convert("land", 0, 1, fixed(_, rate)) }

// Starts with land, on sites that hold 0 and have no neighbors.
fn apart(sites: Size) -> Simulation<Int, Int, Rolls> {
  lattice = Lattice.new(List.filled(sites, List<Int>()))
  kinetic.start(lattice, List.filled(sites, 0), [land()], Rolls {})
}

test "copies that share a port can part ways" with Dice = Shaker { rng: random.new(1) } {
  var original = apart(100), sites = Set<Int>(), times = Set<u64>()
  _ = original.next_event()
  for _ in 0..1000 {
    var branch = copy original
    :fired(event) = branch.step() else panic("it isn't frozen")
    sites.add(event.site)
    times.add(event.time.bits())
  }

  expect sites.size >= 95 and times.size == 1000
}

type SmallRate = Int where 0 <= it <= 2
type Call = ask | rate(SmallRate) | set_site(u8, Bool)

// Makes these calls with one seed's numbers. Then it goes on with the other's, and lists the
// events.
fn events_after(calls: [Call], earlier_seed: u32, later_seed: u32) -> List<Event> {
  var simulation = with Dice = Shaker { rng: random.new(earlier_seed) } {
    var simulation = apart(6)
    for call in calls {
      match call {
        :ask => _ = simulation.next_event()
        :rate(rate) => simulation.replace_rule(0, land(rate))
        :set_site(site, is_full) => simulation.set_states([(Int(site % 6), Int(is_full))])
      }
    }

    simulation
  }

  with Dice = Shaker { rng: random.new(later_seed) } {
    simulation.replace_rule(0, land())

    var events = List<Event>()
    while simulation.step() is :fired(event) { events.push(event) }
    events
  }
}

test "what follows owes nothing to any number that was taken before" (
  calls: List<Call>,
  seed: u32,
  other_seed: u32,
  later_seed: u32,
) {
  expect events_after(calls, seed, later_seed) == events_after(calls, other_seed, later_seed)
}
