// The sources, rules and simulations that the tests share.

import kinetic { Event, Lattice, Pair, Rate, Rule, Simulation, Site, Source, Status, fixed }
import random

// With this number, a wait is ln 2 over the total rate, and the middle ticket wins.
pub const half: u64 = 1 << 63

// A source that gives the same number every time.
pub data Stuck { bits: u64 = half }

pub Stuck is Source {
  fn next_bits(edit self) -> u64 { @bits }
}

// A source that takes its numbers from a port, so its copies share them. A Shaker or a Script
// provides the port.
pub data Rolls {}

pub Rolls is Source {
  fn next_bits(edit self) -> u64 { Dice.roll() }
}

pub port Dice {
  roll() -> u64
}

// Gives a generator's numbers.
pub data Shaker { rng: random.Rng }

pub Shaker is Dice {
  fn roll(edit self) -> u64 { @rng.next() }
}

// Gives these numbers, and then `half` for ever. It counts how many it has given.
pub data Script { numbers: List<u64> = [], given: Size = 0 }

pub Script is Dice {
  fn roll(edit self) -> u64 {
    @given += 1
    @numbers.get(@given - 1) else half
  }
}

pub fn convert(name: Str, from: Int, to: Int, rate: Rate = 1) -> Rule<Int> {
  Rule.convert(name, from, to, fixed(_, rate))
}

pub fn land(rate: Rate = 1) -> Rule<Int> { convert("land", 0, 1, rate) }

pub fn same_state<S: Owned + Copy>(site: Site<S>) -> S { site.state }

// Starts with sites that hold these states, and have no neighbors.
pub fn apart<R: Owned + Copy + Source>(
  states: [Int],
  rules: [Rule<Int>],
  take source: R,
) -> Simulation<Int, Int, R> {
  kinetic.start(Lattice.new(List.filled(states.size, List<Int>())), states, rules, source)
}

// Rounds a time to four places.
pub fn rounded(time: F64) -> F64 { (time * 1e4).round() / 1e4 }

// Asks for the next event, and rounds its time.
pub fn shown<R: Owned + Copy + Source>(edit simulation: Simulation<Int, Int, R>) -> Event? {
  event = try simulation.next_event()
  Event { ..event, time: rounded(event.time) }
}

// The rounded time of the next event, which isn't asked for, so no numbers are taken early.
pub fn next_time<R: Owned + Copy + Source>(simulation: Simulation<Int, Int, R>) -> F64? {
  rounded(try simulation.next_event_time())
}

// The rounded time that the lattice froze, or none if it's running.
pub fn frozen_since(status: Status) -> F64? {
  if status is :frozen(since) { rounded(since) } else { none }
}

// Starts with three particles on a ring of eight sites.
pub fn on_a_ring(rules: [Rule<Int>]) -> Simulation<Int, Int, Rolls> {
  kinetic.start(Lattice.grid([:wrapped(8)]), [1, 1, 1, 0, 0, 0, 0, 0], rules, Rolls {})
}

// Hops go on until the particles have all left, which takes until about time 2.
pub fn leaking() -> List<Rule<Int>> { [Rule.hop("hop", 0, fixed(_, 3)), convert("leave", 1, 0)] }

pub type Spot = bare | atom

// Starts one of README.md's examples, which all have the same bare surface and the same seed.
pub fn on_a_surface(rules: [Rule<Spot>]) -> Simulation<Spot, Spot> {
  kinetic.start(surface(), List.filled(surface().size, Spot.bare), rules, random.new(42))
}

pub fn surface() -> Lattice { Lattice.grid([:wrapped(32), :wrapped(32)]) }

// The rules of README.md's first example.
pub fn crystal_rules() -> List<Rule<Spot>> {
  [Rule.convert("land", :bare, :atom, fixed(_, 1)), Rule.hop("hop", :bare, hop_if_alone)]
}

fn hop_if_alone(pair: Pair<Spot>) -> Rate {
  if pair.from.count(:atom) == 0 { 1000 } else { 0 }
}
