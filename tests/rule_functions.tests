// Checks which places a rule's functions are asked about. They can't record their calls, so each
// one here panics if it's asked about a place that it wasn't written for.

import kinetic { Lattice, Pair, Rate, Rule, Site }
import random

type Cell = empty | red | blue

fn only_on(site: Site<Cell>, state: Cell) -> Rate {
  if site.state != state { panic("asked about a site that's {site.state}") }
  1
}

fn only_between(pair: Pair<Cell>, from: Cell, to: Cell) -> Rate {
  only_on(pair.from, from) * only_on(pair.to, to)
}

fn only_into_a_vacancy(pair: Pair<Cell>) -> Rate {
  if pair.from.state == :empty { panic("asked about a hop with nothing to move") }
  only_on(pair.to, :empty)
}

// Runs these rules on a grid of random states, and expects each of them to fire.
fn run_all(rules: [Rule<Cell>], seed: Int) {
  var rng = random.new(seed)
  grid = Lattice.grid([:wrapped(4), :walled(3)])
  var states = List.filled_by(grid.size, site => Cell.all[site % 3])
  rng.shuffle(edit states)

  var simulation = kinetic.start(grid, states, rules, rng)
  for _ in 0..300 { _ = simulation.step() }
  expect simulation.tallies().all((_, tally) => tally > 0)
}

test "a rate function is only asked where its rule's states match" {
  rules: List<Rule<Cell>> = [
    Rule.convert("land", :empty, :red, only_on(_, :empty)),
    Rule.hop("hop", :empty, only_into_a_vacancy),
    Rule.swap("mix", :red, :blue, only_between(_, :red, :blue)),
    Rule.react("merge", (:red, :red), (:empty, :blue), only_between(_, :red, :red)),
    Rule.convert("leave", :blue, :empty, only_on(_, :blue)),
  ]

  run_all(rules, each(0..5))
}

fn if_beside_red(site: Site<Cell>) -> Rate { site.count(:red) }
fn if_from_is_red(pair: Pair<Cell>) -> Rate { Int(pair.from.state == :red) }

fn next_state(site: Site<Cell>) -> Cell {
  if if_beside_red(site) == 0 { panic("asked what an impossible event would do") }
  Cell.all[(Int(site.state) + 1) % 3]
}

fn trade(pair: Pair<Cell>) -> (Cell, Cell) {
  if if_from_is_red(pair) == 0 { panic("asked what an impossible event would do") }
  (pair.to.state, pair.from.state)
}

test "`becomes` is only asked where the rate is above 0" {
  rules: List<Rule<Cell>> = [
    Rule.on_site("cycle", next_state, if_beside_red),
    Rule.on_pair("trade", trade, if_from_is_red),
  ]

  run_all(rules, each(0..5))
}
