// Runs a million sites, and a hub with 50,000 neighbors, in a built program. After each run, the
// list of events has to match that of a new simulation, which scans the states afresh.

import kinetic { Lattice, Pair, Rate, Rule, fixed }
import random

type Spot = bare | atom

fn hop_rate(pair: Pair<Spot>) -> Rate { 1 << (10 * (4 - pair.from.count(:atom))) }

fn stays_fresh(lattice: Lattice, rules: [Rule<Spot>], events: Size) -> Bool {
  var rng = random.new(1)
  states = List.filled_by(lattice.size, _ => Spot.all[rng.below(2)])
  var simulation = kinetic.start(lattice, states, rules, rng)
  for _ in 0..events { _ = simulation.step() }

  fresh = kinetic.start(lattice, simulation.states(), rules, rng)
  site_time = simulation.time_in_states().values().sum()
  simulation.event_count() == events
    and simulation.candidates() == fresh.candidates()
    and simulation.total_rate() == fresh.total_rate()
    and (site_time / (simulation.time * F64(lattice.size)) - 1.0).abs() < 1e-9
}

fn main() {
  land = Rule.convert("land", Spot.bare, Spot.atom, fixed(_, 1))
  grid = Lattice.grid([:wrapped(1000), :wrapped(1000)])
  if not stays_fresh(grid, [land, Rule.hop("hop", Spot.bare, hop_rate)], 500_000) {
    panic("the grid's events or times are wrong")
  }

  var spokes = List.filled(50_001, [0].list())
  spokes[0] = List.filled_by(50_000, spoke => spoke + 1)
  if not stays_fresh(Lattice.new(spokes), [land, Rule.hop("hop", Spot.bare, fixed(_, 5))], 200) {
    panic("the hub's events or times are wrong")
  }
}
