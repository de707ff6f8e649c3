// Checks that the next event is shown before it fires.

import kinetic { Event, Lattice, Rule, fixed }
import ./helpers {
  Dice, Rolls, Script, Stuck, apart, crystal_rules, half, land, on_a_surface, shown,
}

test "asking shows the event that a step then reports, and leaves everything as it is" {
  var simulation = apart([0, 0, 0, 0], [land()], Stuck {})
  before = simulation.snapshot()
  for _ in 0..3 {
    expect shown(edit simulation) == Event { time: 0.1733, rule: 0, site: 2, neighbor: none }
  }

  expect simulation.time == 0.0 and simulation.states() == [0, 0, 0, 0]
  expect simulation.tallies()["land"] == 0 and simulation.snapshot() == before

  expect simulation.next_event() is some(event) and simulation.step() == :fired(event)
  expect shown(edit simulation) == Event { time: 0.4043, rule: 0, site: 1, neighbor: none }
}

test "the same event is shown until the clock reaches it" {
  var simulation = apart([0, 0, 0, 0], [land()], Stuck {})
  for time in [0.5, 0.7] {
    simulation.run_until(time)
    expect shown(edit simulation) == Event { time: 0.7509, rule: 0, site: 3, neighbor: none }
  }

  simulation.run_until(2.0)
  expect simulation.next_event() is none
}

test "an event on a pair is shown with its neighbor" {
  hop = Rule.hop("hop", 0, fixed(_, 2))
  var simulation = kinetic.start(Lattice.grid([:walled(3)]), [0, 1, 0], [hop], Stuck {})
  expect shown(edit simulation) == Event { time: 0.1733, rule: 0, site: 1, neighbor: 2 }

  _ = simulation.step()
  expect shown(edit simulation) == Event { time: 0.5199, rule: 0, site: 2, neighbor: 1 }
}

test "a frozen lattice shows none, until a change wakes it" {
  var simulation = apart([1, 1], [land()], Stuck {})
  expect simulation.next_event() is none

  simulation.run_until(10.0)
  simulation.set_states([(1, 0)])
  expect shown(edit simulation) == Event { time: 10.6931, rule: 0, site: 1, neighbor: none }
}

test "after a change, it answers for the new conditions" {
  var simulation = apart([0, 0, 1], [land()], Stuck {})
  expect shown(edit simulation) == Event { time: 0.3466, rule: 0, site: 1, neighbor: none }

  simulation.run_until(0.1)
  simulation.set_states([(1, 1), (2, 0)])
  expect shown(edit simulation) == Event { time: 0.3466, rule: 0, site: 2, neighbor: none }

  simulation.replace_rules([])
  expect simulation.next_event() is none
}

test "asking takes two numbers early, which a change can use, and none while it's frozen"
    with Dice = Script {} {
  var simulation = apart([0], [], Rolls {})
  expect simulation.next_event() is none and Dice.given == 0

  simulation.replace_rules([land()])
  for _ in 0..2 {
    expect simulation.next_event() is not none and Dice.given == 3
  }

  simulation.replace_rules([land(2)])
  expect Dice.given == 3
  expect simulation.step() is :fired(_) and Dice.given == 4
}

test "asking one simulation can alter another that shares its port, and itself"
    with Dice = Script { numbers: [half, half, 0, 0, 1 << 62, 3 << 62] } {
  var first = apart([0, 0, 0, 0], [land()], Rolls {})
  var second = apart([0, 0, 0, 0], [land()], Rolls {})
  asks_first = each(false, true)
  if asks_first { _ = first.next_event() }

  expect second.step() is :fired(event) and event.site == if asks_first { 1 } else { 0 }
  expect first.step() is :fired(event) and event.site == if asks_first { 0 } else { 3 }
}

test "each step of the first example's crystal reports the event that was shown" {
  var crystal = on_a_surface(crystal_rules())
  while crystal.next_event() is some(event) { expect crystal.step() == :fired(event) }
  expect crystal.event_count() == 4735 and crystal.step() == :frozen
}
