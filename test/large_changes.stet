// Changes the conditions on a million sites, in a built program. Setting a site has to cost about
// as much as an event, and replacing the landing rule far less than a scan of the hops. Afterward,
// the list of events has to match that of a new simulation, which scans the states afresh.

import kinetic { Change, Lattice, Pair, Rate, Rule, Simulation, fixed }
import random

const rounds = 10
const per_round = 10_000

type Spot = bare | atom

fn hop_rate(pair: Pair<Spot>) -> Rate { 1 << (4 - pair.from.count(:atom)) }
fn land(rate: Rate) -> Rule<Spot> { Rule.convert("land", :bare, :atom, fixed(_, rate)) }
fn hop() -> Rule<Spot> { Rule.hop("hop", :bare, hop_rate) }

fn time_of<E>(work: fn() fails E) -> Duration fails E {
  began = Clock.monotonic()
  work()
  Clock.monotonic() - began
}

// The two take turns, so that a busy machine slows both.
fn compare_sets_with_events(edit film: Simulation<Spot, Spot>, sites: Size) {
  var rng = random.new(2), events = 0s, sets = 0s
  for _ in 0..rounds {
    events += time_of(() => {
      for _ in 0..per_round { _ = film.step() }
    })

    sets += time_of(() => {
      for _ in 0..per_round {
        site = rng.below(sites)
        film.set_states([(site, if film.state(site) == :bare { Spot.atom } else { Spot.bare })])
      }
    })

    if sets > 2s + events * 2 {
      panic("setting a site is too slow, so it may refresh too much")
    }
  }

  Console.print("{rounds * per_round} events took {events}, and as many sets took {sets}")
}

fn compare_one_rule_with_all(edit film: Simulation<Spot, Spot>) {
  var one = 0s, all = 0s
  for round in 0..rounds {
    one += time_of(() => film.replace_rule(0, land(round)))
    all += time_of(() => film.replace_rules([land(round), hop()]))
  }

  if one > all / 2 {
    panic("replacing one rule is too slow, so it may scan the other")
  }

  Console.print("replacing the landing rule took {one / rounds}, and both rules {all / rounds}")
}

fn main() {
  grid = Lattice.grid([:wrapped(1024), :wrapped(1024)])
  var rng = random.new(1)
  states = List.filled_by(grid.size, _ => Spot.all[rng.below(2)])
  var film = kinetic.start(grid, states, [land(1), hop()], rng)
  compare_sets_with_events(edit film, grid.size)
  compare_one_rule_with_all(edit film)

  // The first stage sets every site twice, in one list.
  twice = List.filled_by(2 * grid.size, at => (Int(at % grid.size), Spot.all[rng.below(2)]))
  var stages: List<(F64, Change<Spot>)> = [(film.time, :set_states(twice))]
  for stage in 1..=200 {
    stages.push((film.time + F64(stage) * 1e-5, :replace_rule(0, land(stage))))
  }

  last = film.run_schedule(stages, [film.time + 0.001, film.time + 0.003])[1]

  fresh = kinetic.start(grid, last.states, [land(200), hop()], rng)
  is_right = film.candidates() == fresh.candidates()
    and film.total_rate() == fresh.total_rate()
    and last.populations == fresh.populations()
    and last.tallies.values().sum() == film.event_count()
    and (last.time_in_states.values().sum() / (last.time * F64(grid.size)) - 1.0).abs() < 1e-9

  if not is_right { panic("the events or the books are wrong after the changes") }
}
