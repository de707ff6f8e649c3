// Checks that drawing afresh gives a wait and a next event that owe nothing to what was shown.

import kinetic { Event, Lattice, Rate, Rule, Simulation, Source, fixed }
import random

port Dice {
  roll() -> u64
}

data Rolls {}

Rolls is Source {
  fn next_bits(edit self) -> u64 { Dice.roll() }
}

data Shaker { rng: random.Rng }

Shaker is Dice {
  fn roll(edit self) -> u64 { @rng.next() }
}

fn land(rate: Rate = 1) -> Rule<Int> { Rule.convert("land", 0, 1, fixed(_, rate)) }

// Starts with land, on sites that hold 0 and have no neighbors.
fn apart(sites: Size) -> Simulation<Int, Int, Rolls> {
  lattice = Lattice.new(List.filled(sites, List<Int>()))
  kinetic.start(lattice, List.filled(sites, 0), [land()], Rolls {})
}

test "copies that share a port part ways when they draw afresh"
    with Dice = Shaker { rng: random.new(1) } {
  var original = apart(100), sites = Set<Int>(), times = Set<u64>()
  _ = original.next_event()
  for _ in 0..1000 {
    var branch = copy original
    branch.draw_afresh()
    :fired(event) = branch.step() else panic("it isn't frozen")
    sites.add(event.site)
    times.add(event.time.bits())
  }

  expect sites.size >= 95 and times.size == 1000
}

type SmallRate = Int where 0 <= it <= 2
type Call = ask | rate(SmallRate) | set_site(u8, Bool)

// Makes these calls with one seed's numbers. Then it goes on with the other's, and lists the
// events.
fn events_after(calls: [Call], earlier_seed: u32, later_seed: u32) -> List<Event> {
  var simulation = with Dice = Shaker { rng: random.new(earlier_seed) } {
    var simulation = apart(6)
    for call in calls {
      match call {
        :ask => _ = simulation.next_event()
        :rate(rate) => simulation.replace_rule(0, land(rate))
        :set_site(site, is_full) => simulation.set_states([(Int(site % 6), Int(is_full))])
      }
    }

    simulation
  }

  with Dice = Shaker { rng: random.new(later_seed) } {
    simulation.draw_afresh()
    simulation.replace_rule(0, land())

    var events = List<Event>()
    while simulation.step() is :fired(event) { events.push(event) }
    events
  }
}

test "what follows a fresh draw owes nothing to any number that was taken before" (
  calls: List<Call>,
  seed: u32,
  other_seed: u32,
  later_seed: u32,
) {
  expect events_after(calls, seed, later_seed) == events_after(calls, other_seed, later_seed)
}

// Gives 2^63, 0, 0 and 2^62, and then 2^63 for ever.
data Script { given: Size = 0 }

Script is Dice {
  fn roll(edit self) -> u64 {
    @given += 1
    match @given {
      2 | 3 => 0
      4 => 1 << 62
      else => 1 << 63
    }
  }
}

fn expect_next(edit simulation: Simulation<Int, Int, Rolls>, site: Int, time: Str) {
  expect simulation.next_event() is some(event)
    and event.site == site
    and event.time.to_fixed(4) == time
}

test "it throws away two numbers, shown or not, and waits from now" with Dice = Script {} {
  var simulation = apart(2)
  if each(true, false) { expect_next(edit simulation, 0, "0.3466") }

  simulation.run_until(0.1)
  before = (simulation.snapshot(), simulation.candidates())
  simulation.draw_afresh()
  expect Dice.given == 4 and simulation.time == 0.1 and simulation.event_count() == 0
  expect (simulation.snapshot(), simulation.candidates()) == before
  expect_next(edit simulation, 1, "0.7931")
}

test "a frozen lattice throws them away too, and keeps the time that it froze"
    with Dice = Script {} {
  var simulation = apart(2)
  if each(true, false) { expect_next(edit simulation, 0, "0.3466") }

  simulation.run_until(0.1)
  simulation.replace_rules([])
  simulation.run_until(1.0)
  simulation.draw_afresh()
  expect Dice.given == 3 and simulation.status() == :frozen(0.1)

  simulation.replace_rules([land()])
  expect_next(edit simulation, 1, "1.6931")
}
