import random
import ../kinetic { Simulation, fixed }
import ./lattice { Lattice }
import ./rules { PairAction, Rate, Rule, SiteAction }

type Cell = empty | atom

// On a square grid, a hop can be seen from 8 sites, which have 46 links. A site that changes alone
// can be seen from 5, which have 32.
fn step_and_count_refreshes(edit simulation: Simulation<Cell, Cell>) -> Bool {
  tested claim SiteAction<Cell>.rate_at.calls.size == if result { 8 } else { 5 }
  tested claim PairAction<Cell>.rate_at.calls.size == if result { 46 } else { 32 }

  :fired(event) = simulation.step() else panic("it never freezes")
  event.neighbor is not none
}

fn stirred(width: Size) -> Simulation<Cell, Cell> {
  grid = Lattice.grid([:wrapped(width), :wrapped(width)])
  rules: List<Rule<Cell>> = [
    Rule.hop("hop", :empty, fixed(_, 1)),
    Rule.convert("stir", :atom, :atom, fixed(_, 2)),
  ]

  states = List.filled_by(grid.size, site => Cell.all[site % 2])
  kinetic.start(grid, states, rules, random.new(1))
}

test "each event of a run refreshes only what can see it, however large the grid is" {
  var simulation = stirred(each(6, 12))
  for _ in 0..50 { _ = step_and_count_refreshes(edit simulation) }
  expect simulation.tallies().all((_, tally) => tally > 10)
}

fn replace_and_count_lookups(edit simulation: Simulation<Cell, Cell>, rate: Rate) {
  tested claim SiteAction<Cell>.rate_at.calls.size == 36
  tested claim PairAction<Cell>.rate_at never called

  simulation.replace_rule(1, Rule.convert("land", :empty, :atom, fixed(_, rate)))
}

test "replacing one rule looks up its own rates once, and no other rule's" {
  var simulation = stirred(6)
  replace_and_count_lookups(edit simulation, 5)
  expect simulation.total_rate() == 18 * 2 + 18 * 5
}

fn set_and_count_lookups(edit simulation: Simulation<Cell, Cell>, state: Cell) {
  tested claim SiteAction<Cell>.rate_at.calls.size == 5
  tested claim PairAction<Cell>.rate_at.calls.size == 32

  simulation.set_states([(0, :empty), (0, state)])
}

test "setting a site refreshes only what can see it, and only once" {
  var simulation = stirred(each(6, 12))
  _ = simulation.step()
  set_and_count_lookups(edit simulation, :atom)
  expect simulation.state(0) == :atom
}

fn ask_and_count_lookups(edit simulation: Simulation<Cell, Cell>) -> Bool {
  tested claim SiteAction<Cell>.rate_at never called
  tested claim PairAction<Cell>.rate_at never called

  simulation.next_event() is not none
}

test "asking for the next event looks up no rates" {
  var simulation = stirred(6)
  for _ in 0..10 {
    expect ask_and_count_lookups(edit simulation)
    _ = simulation.step()
  }
}

fn draw_and_count_lookups(edit simulation: Simulation<Cell, Cell>) {
  tested claim SiteAction<Cell>.rate_at never called
  tested claim PairAction<Cell>.rate_at never called

  simulation.draw_afresh()
}

test "drawing afresh looks up no rates" {
  var simulation = stirred(6)
  before = simulation.next_event_time()
  draw_and_count_lookups(edit simulation)
  expect simulation.next_event_time() != before
}
