// Checks changes of the rules and the states during a run.

import kinetic { BadPosition, BadSite, Lattice, Rate, Rule, Simulation, Site, Snapshot, fixed }
import ./helpers {
  Dice, Rolls, Script, Spot, apart, convert, crystal_rules, frozen_since, land, next_time,
  on_a_surface, rounded, same_state,
}

with Dice = Script {}

// Replaces a simulation's only rule, in each of the two ways.
fn replace_only_rule(edit simulation: Simulation<Int, Int, Rolls>, rule: Rule<Int>) {
  if each(true, false) {
    simulation.replace_rule(0, rule)
  } else {
    simulation.replace_rules([rule])
  }
}

test "a new total rate takes one number, for a wait that's counted from the change" {
  var simulation = apart([0], [land()], Rolls {})
  expect next_time(simulation) == 0.6931

  simulation.run_until(0.5)
  replace_only_rule(edit simulation, land(10))
  expect next_time(simulation) == 0.5693 and Dice.given == 2

  simulation.run_until(1.0)
  expect frozen_since(simulation.status()) == 0.5693
  expect rounded(simulation.time_in_states()[0]) == 0.5693
  expect rounded(simulation.time_in_states()[1]) == 0.4307
}

test "at the same total rate, the next event keeps its time, and goes by the new rules" {
  var simulation = apart([0], [land()], Rolls {})
  simulation.run_until(0.5)
  replace_only_rule(edit simulation, convert("fade", 0, 2))
  expect next_time(simulation) == 0.6931 and Dice.given == 1

  simulation.run_until(1.0)
  expect simulation.states() == [2]
  expect simulation.tallies().into_list() == [("land", 0), ("fade", 1)]
}

test "several changes at one time each take a number in turn, even if they cancel out" {
  var simulation = apart([0], [land()], Rolls {})
  simulation.run_until(0.5)
  simulation.replace_rules([land(2)])
  simulation.replace_rules([])
  expect simulation.status() == :frozen(0.5) and Dice.given == 2

  simulation.replace_rules([land()])
  expect next_time(simulation) == 1.1931 and Dice.given == 3
}

test "a position that doesn't exist is refused, and nothing changes" {
  var simulation = apart([0, 0, 0], [land()], Rolls {})
  before = (simulation.snapshot(), simulation.candidates(), simulation.next_event_time())

  position = each(1, -1, Int.max_value(), Int.min_value())
  expect simulation.replace_rule(position, convert("fade", 0, 2, rate: 5)) fails BadPosition(e)
    and e == BadPosition { position, rules: 1 }

  expect (simulation.snapshot(), simulation.candidates(), simulation.next_event_time()) == before
  expect Dice.given == 1
  expect "{BadPosition { position: -1, rules: 1 }}"
    == "there's no rule at position -1: the list has 1 rule"
}

test "setting a site wakes a frozen lattice" {
  spread = Rule.react("spread", (1, 0), (1, 1), fixed(_, 1))
  var simulation = kinetic.start(Lattice.grid([:walled(3)]), [0, 0, 0], [spread], Rolls {})
  expect simulation.status() == :frozen(0.0)

  simulation.run_until(10.0)
  simulation.set_states([(0, 1)])
  expect simulation.status() == :running and simulation.event_count() == 0
  expect next_time(simulation) == 10.6931

  simulation.run_until(20.0)
  expect frozen_since(simulation.status()) == 11.3863
  expect simulation.tallies()["spread"] == 2
  expect rounded(simulation.time_in_states()[0]) == 32.0794
  expect rounded(simulation.time_in_states()[1]) == 27.9206
}

test "after a change, events give their rules' positions in the new list" {
  var simulation = apart([0, 0, 0, 0], [land()], Rolls {})
  simulation.run_until(0.5)
  expect simulation.states() == [0, 1, 1, 0]

  simulation.replace_rules([])
  expect simulation.status() == :frozen(0.5) and simulation.tallies()["land"] == 2

  simulation.run_until(1.0)
  simulation.set_states([(0, 1)])
  expect simulation.status() == :frozen(0.5)

  simulation.run_until(2.0)
  simulation.replace_rules([convert("leave", 1, 2), land()])
  expect simulation.tallies().into_list() == [("land", 2), ("leave", 0)]

  var fired = List<(Int, Int)>()
  while simulation.step() is :fired(event) { fired.push((event.rule, event.site)) }
  expect fired == [(0, 2), (0, 1), (1, 3), (0, 3), (0, 0)]
  expect frozen_since(simulation.status()) == 3.7906
  expect simulation.tallies().into_list() == [("land", 3), ("leave", 4)] and Dice.given == 22
}

test "if a site is listed twice, the last one wins, and the other is never listed" {
  var simulation = apart([0, 0, 0], [land()], Rolls {})
  simulation.set_states([(1, 7), (1, 2)])
  expect simulation.states() == [0, 2, 0]
  expect simulation.populations() == Map.of_pairs([(0, 2), (2, 1)])
  expect not simulation.time_in_states().has(7)
}

test "an empty list of states changes nothing, and nor does one with a bad site" {
  var simulation = apart([0, 0, 0], [land()], Rolls {})
  before = (simulation.snapshot(), simulation.candidates(), simulation.next_event_time())

  simulation.set_states([])
  site = each(3, -1, Int.max_value(), Int.min_value())
  expect simulation.set_states([(0, 1), (site, 1), (4, 1)]) fails BadSite(e)
    and e == BadSite { site, sites: 3 }

  expect (simulation.snapshot(), simulation.candidates(), simulation.next_event_time()) == before
  expect Dice.given == 1
  expect "{BadSite { site: 3, sites: 3 }}" == "there's no site 3: the lattice has 3 sites"
}

fn if_all_agree(site: Site<Int>) -> Rate {
  if site.count(site.state) != site.neighbors.size { panic("a rule saw a change half made") }
  1
}

fn is_even(state: Int) -> Bool {
  if state == 7 { panic("the books saw a state that was overwritten") }
  state % 2 == 0
}

test "sites are set all at once, as rules and groups see it" {
  ring = Lattice.grid([:wrapped(3)])
  rule = Rule.on_site("stay", same_state, if_all_agree)
  var simulation = kinetic.start_grouped(ring, [0, 0, 0], [rule], Rolls {}, is_even)
  simulation.run_until(1.0)
  simulation.set_states([(0, 7), (1, 3), (2, 3), (0, 3)])
  expect simulation.populations() == Map.of_pairs([(true, 0), (false, 3)])

  simulation.run_until(3.0)
  expect simulation.time_in_states() == Map.of_pairs([(true, 3.0), (false, 6.0)])
}

test "a site takes the state that it's given, even if that's equal to the one that it has" {
  var simulation = kinetic.start_grouped(Lattice.new([[]]), [0.0], [], Rolls {}, is_nan)
  simulation.set_states([(0, -0.0)])
  expect simulation.state(0).bits() == (-0.0).bits()
}

fn is_nan(state: F64) -> Bool { state.is_nan() }

test "changes to the same rules and states leave the first example's crystal as it was" {
  var crystal = on_a_surface(crystal_rules())
  var snapshots = List<Snapshot<Spot, Spot>>()
  for (change_time, snapshot_times) in [(0.05, [0.1].list()), (0.5, [1.0, 50.0].list())] {
    crystal.run_until(change_time)
    crystal.replace_rules(crystal_rules())
    crystal.set_states([(0, crystal.state(0))])
    snapshots.append(crystal.snapshots_at(snapshot_times))
  }

  expect snapshots.map(snapshot => (snapshot.tallies["land"], snapshot.tallies["hop"]))
    == [(97, 2190), (665, 3710), (1024, 3711)]

  expect crystal.status() is :frozen(since) and since.to_fixed(2) == "7.31"
}
