// Runs a million sites, and a hub with 50,000 neighbors, in a built program. After each run, the
// list of events has to match that of a new simulation, which scans the states afresh. On
// the grid, an event also has to cost far less than such a scan. Both are run again with a rule
// that goes by directions, and with walls or empty slots.

import kinetic { Lattice, Pair, Rate, Rule, fixed }
import random

type Spot = bare | atom

fn hop_rate(pair: Pair<Spot>) -> Rate { 1 << (10 * (4 - pair.from.count(:atom))) }

// An atom hops more readily if no atom lies just beyond, in the same direction.
fn glide_rate(pair: Pair<Spot>) -> Rate {
  if pair.from.neighbor(pair.direction) != Spot.bare { panic("it doesn't see where it's going") }
  1 + Int(pair.to.neighbor(pair.direction) != Spot.atom)
}

// Panics as soon as the run falls well behind `per_scan` events in the time that starting took, so
// the limit follows the machine's speed.
fn stays_fresh(lattice: Lattice, rules: [Rule<Spot>], events: Size, per_scan: Int) -> Bool {
  var rng = random.new(1)
  states = List.filled_by(lattice.size, _ => Spot.all[rng.below(2)])
  began = Clock.monotonic()
  var simulation = kinetic.start(lattice, states, rules, rng)
  ready = Clock.monotonic()
  for done in 0..events {
    _ = simulation.step()
    if Clock.monotonic() - ready > 10s + (ready - began) * done / per_scan {
      panic("the events are too slow, so they may be refreshing too much")
    }
  }

  fresh = kinetic.start(lattice, simulation.states(), rules, rng)
  site_time = simulation.time_in_states().values().sum()
  simulation.event_count() == events
    and simulation.candidates() == fresh.candidates()
    and simulation.total_rate() == fresh.total_rate()
    and (site_time / (simulation.time * F64(lattice.size)) - 1.0).abs() < 1e-9
}

fn main() {
  land = Rule.convert("land", Spot.bare, Spot.atom, fixed(_, 1))
  grid = Lattice.grid([:wrapped(1000), :wrapped(1000)])
  if not stays_fresh(grid, [land, Rule.hop("hop", Spot.bare, hop_rate)], 500_000, per_scan: 2000) {
    panic("the grid's events or times are wrong")
  }

  var spokes = List.filled(50_001, [0].list())
  spokes[0] = List.filled_by(50_000, spoke => spoke + 1)
  hop = Rule.hop("hop", Spot.bare, fixed(_, 5))

  // Every link touches the hub, so any event refreshes them all.
  if not stays_fresh(Lattice.new(spokes), [land, hop], 200, per_scan: 1) {
    panic("the hub's events or times are wrong")
  }

  glide = Rule.hop("glide", Spot.bare, glide_rate)
  box = Lattice.grid([:walled(1000), :walled(1000)])
  if not stays_fresh(box, [glide], 100_000, per_scan: 2000) {
    panic("the box's events or times are wrong")
  }

  slots = spokes.map(neighbors => neighbors.flat_map(to => [none, some(to)].list()))
  if not stays_fresh(Lattice.from_slots(slots), [glide], 200, per_scan: 1) {
    panic("the events or times of the hub with empty slots are wrong")
  }
}
