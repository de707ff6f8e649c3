// Runs a million fast events after a long wait, in a built program. Subtracting two readings of the
// time in states has to give the number of sites that were in each state in between.

import kinetic { Lattice, Rule, Simulation, Snapshot, fixed }
import random

fn average_since(before: Snapshot<Int, Int>, simulation: Simulation<Int, Int>, state: Int) -> F64 {
  gain = simulation.time_in_states()[state] - before.time_in_states[state]
  gain / (simulation.time - before.time)
}

// A film of 5,000 atoms is held, and then warmed for 100 ns.
fn check_film(hold: F64, hops: Int) {
  surface = Lattice.grid([:wrapped(100), :wrapped(100)])
  states: List<Int> = List.filled_by(surface.size, site => site % 2)
  var film = kinetic.start(surface, states, [], random.new(1))
  film.run_until(hold)
  before = film.snapshot()

  film.replace_rules([Rule.hop("hop", 0, fixed(_, 1_000_000_000))])
  film.run_until(hold + 1e-7)
  if film.event_count() != hops { panic("there were {film.event_count()} hops after {hold}") }

  for state in 0..=1 {
    sites = average_since(before, film, state)
    if not ((sites - 5000.0).abs() <= 5.0) { panic("{sites} sites held {state} after {hold}") }
  }
}

// One particle wakes slowly, and then races around a ring. Nothing is changed by hand.
fn check_ring() {
  rules: List<Rule<Int>> = [
    Rule.convert("wake", 2, 1, fixed(_, 1)),
    Rule.swap("race", 1, 0, fixed(_, 100_000_000_000_000_000)),
  ]

  states: List<Int> = [2, 0, 0, 0, 0, 0, 0, 0, 0, 0]
  var ring = kinetic.start(Lattice.grid([:wrapped(10)]), states, rules, random.new(3))
  _ = ring.step()
  before = ring.snapshot()

  for _ in 0..1_000_000 { _ = ring.step() }
  vacancies = average_since(before, ring, 0)
  if not ((vacancies - 9.0).abs() <= 0.01) { panic("the ring had {vacancies} vacancies") }
}

fn main() {
  check_film(0.0, hops: 1_002_924)
  check_film(600.0, hops: 1_002_924)
  check_film(3600.0, hops: 1_002_925)
  check_film(86_400.0, hops: 1_003_007)
  check_ring()
}
