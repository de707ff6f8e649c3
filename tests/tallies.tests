// Checks that events are tallied by the names of their rules, through any change of the rules.

import kinetic { Lattice, Rule, fixed }
import random
import ./helpers { Spot, Stuck, apart, convert, frozen_since, land }

test "rules that share a name share a tally" {
  flips: List<Rule<Spot>> = [
    Rule.convert("flip", :atom, :bare, fixed(_, 1)),
    Rule.hop("hop", :bare, fixed(_, 1)),
    Rule.convert("flip", :bare, :atom, fixed(_, 1)),
  ]

  var simulation = kinetic.start(Lattice.new([[]]), [Spot.atom], flips, random.new(1))
  for _ in 0..5 { _ = simulation.step() }
  expect simulation.tallies() == Map.of_pairs([("flip", 5), ("hop", 0)])
}

test "tallies carry on by name, and a lattice that stays frozen keeps its time" {
  var simulation = apart([0, 0, 0, 0], [land()], Stuck {})
  simulation.run_until(0.5)
  expect simulation.states() == [0, 1, 1, 0]

  simulation.replace_rules([])
  expect simulation.status() == :frozen(0.5) and simulation.tallies()["land"] == 2

  simulation.run_until(1.0)
  simulation.replace_rules([convert("never", 5, 6)])
  expect simulation.status() == :frozen(0.5)

  simulation.replace_rules([convert("leave", 1, 2), land(), land()])
  while simulation.step() is :fired(_) {}
  expect simulation.tallies().into_list() == [("land", 4), ("never", 0), ("leave", 4)]
  expect simulation.event_count() == 8
}

test "a new name is listed last, wherever its rule is" {
  var simulation = apart([0], [convert("first", 0, 1), convert("second", 1, 2)], Stuck {})
  _ = simulation.step()
  simulation.replace_rule(0, convert("third", 2, 3))
  while simulation.step() is :fired(_) {}
  expect simulation.tallies().into_list() == [("first", 1), ("second", 1), ("third", 1)]
}

test "a shared tally carries on as its rules are replaced one by one" {
  var simulation = apart([0], [convert("flip", 0, 1), convert("flip", 1, 0)], Stuck {})
  for _ in 0..3 { _ = simulation.step() }

  simulation.replace_rule(0, convert("rest", 0, 2))
  while simulation.step() is :fired(_) {}
  expect simulation.tallies().into_list() == [("flip", 4), ("rest", 1)]

  simulation.replace_rule(1, convert("flip", 2, 3))
  while simulation.step() is :fired(_) {}
  expect simulation.tallies().into_list() == [("flip", 5), ("rest", 1)]
  expect simulation.states() == [3] and frozen_since(simulation.status()) == 4.1589
}
