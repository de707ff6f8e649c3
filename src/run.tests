import random
import ../kinetic { Simulation, fixed }
import ./lattice { Lattice }
import ./rules { PairAction, Rule, SiteAction }

type Cell = empty | atom

// On a square grid, a hop can be seen from 8 sites, which have 46 links. A site that changes alone
// can be seen from 5, which have 32.
fn step_and_count_refreshes(edit simulation: Simulation<Cell, Cell>) -> Bool {
  tested claim SiteAction<Cell>.rate_at.calls.size == if result { 8 } else { 5 }
  tested claim PairAction<Cell>.rate_at.calls.size == if result { 46 } else { 32 }

  :fired(event) = simulation.step() else panic("it never freezes")
  event.neighbor is not none
}

test "each event of a run refreshes only what can see it, however large the grid is" {
  width = each(6, 12)
  grid = Lattice.grid([:wrapped(width), :wrapped(width)])
  rules: List<Rule<Cell>> = [
    Rule.hop("hop", :empty, fixed(_, 1)),
    Rule.convert("stir", :atom, :atom, fixed(_, 2)),
  ]

  states = List.filled_by(grid.size, site => Cell.all[site % 2])
  var simulation = kinetic.start(grid, states, rules, random.new(1))
  for _ in 0..50 { _ = step_and_count_refreshes(edit simulation) }
  expect simulation.tallies().all((_, tally) => tally > 10)
}
