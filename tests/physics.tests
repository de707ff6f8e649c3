// Compares runs with results that are known exactly. The seeds are fixed, and each tolerance is
// about four standard errors.

import kinetic { Lattice, Pair, Rate, Rule, Site, fixed }
import random
import ./helpers { same_state }

type Cell = empty | atom

fn one_more_than_index(site: Site<Cell>) -> Rate { site.index + 1 }

test "events are picked in proportion to their rates, after exponential waits" {
  tick = Rule.on_site("tick", same_state, one_more_than_index)
  var simulation = kinetic.start(Lattice.grid([:walled(4)]), [Cell.atom; 4], [tick], random.new(1))
  var picks = [0; 4], long_waits = 0
  for _ in 0..40_000 {
    before = simulation.time
    :fired(event) = simulation.step() else panic("it never freezes")
    picks[event.site] += 1
    if event.time - before > 0.2 { long_waits += 1 }
  }

  for site, count in picks { expect (count - 4000 * (site + 1)).abs() < 400 }
  expect (simulation.time - 4000.0).abs() < 80.0
  expect (F64(long_waits) / 40_000.0 - (-2.0).exp()).abs() < 0.007
}

// Each pair of neighboring atoms makes an arrangement three times as likely.
fn bonding(site: Site<Cell>) -> Rate { 3.pow(site.count(:atom)) }

test "a lattice gas spends its time as the Boltzmann distribution says" {
  rules: List<Rule<Cell>> = [
    Rule.convert("land", :empty, :atom, bonding),
    Rule.convert("leave", :atom, :empty, fixed(_, 4)),
  ]

  var simulation = kinetic.start(Lattice.grid([:wrapped(3)]), [Cell.empty; 3], rules, random.new(2))
  simulation.run_until(4000.0)

  // The weights of having 0, 1, 2 and 3 atoms on the ring.
  weights = [1.0, 3.0 / 4.0, 3.0 * 3.0 / 16.0, 27.0 / 64.0]
  mean_atoms = (weights[1] + 2.0 * weights[2] + 3.0 * weights[3]) / weights.sum()
  expect (simulation.time_in_states()[:atom] / 4000.0 - mean_atoms).abs() < 0.06
}

test "traffic on a one-way ring flows at the exclusion process's exact rate" {
  ring = Lattice.new(List.filled_by(10, site => [(site + 1) % 10].list()))
  cars = List.filled_by(10, site => if site < 4 { Cell.atom } else { Cell.empty })
  drive = Rule.hop("drive", Cell.empty, fixed(_, 1))
  var simulation = kinetic.start(ring, cars, [drive], random.new(3))
  simulation.run_until(10_000.0)

  // With n cars on L sites, there are n (L - n) / (L - 1) hops in a unit of time.
  expect (F64(simulation.tallies()["drive"]) / 10_000.0 - 4.0 * 6.0 / 9.0).abs() < 0.05
  expect simulation.populations()[:atom] == 4
  expect (simulation.time_in_states()[:atom] - 40_000.0).abs() < 1e-6
}

fn persuade(pair: Pair<Bool>) -> (Bool, Bool) { (pair.from.state, pair.from.state) }
fn if_they_differ(pair: Pair<Bool>) -> Rate { Int(pair.from.state != pair.to.state) }

test "an opinion that a third of voters hold wins a third of the time" {
  rule = Rule.on_pair("persuade", persuade, if_they_differ)
  grid = Lattice.grid([:walled(3), :walled(2)])
  var wins = 0
  for trial in 0..2000 {
    opinions = [true, true, false, false, false, false]
    var simulation = kinetic.start(grid, opinions, [rule], random.stream(4, trial))
    while simulation.step() is :fired(_) {}

    expect simulation.states().all(opinion => opinion == simulation.state(0))
    if simulation.state(0) { wins += 1 }
  }

  expect (wins - 667).abs() < 85
}
