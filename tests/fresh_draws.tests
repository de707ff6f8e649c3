// Checks that drawing afresh gives a wait and a next event that owe nothing to what was shown.

import kinetic { Event, Lattice }
import random
import ./helpers { Dice, Rolls, Script, Shaker, apart, half, land, next_time, shown }

test "copies that share a port part ways when they draw afresh"
    with Dice = Shaker { rng: random.new(1) } {
  var original = apart([0; 100], [land()], Rolls {}), sites = Set<Int>(), times = Set<u64>()
  _ = original.next_event()
  for _ in 0..1000 {
    var branch = copy original
    branch.draw_afresh()
    :fired(event) = branch.step() else panic("it isn't frozen")
    sites.add(event.site)
    times.add(event.time.bits())
  }

  expect sites.size >= 95 and times.size == 1000
}

test "copies of a generator stay together, even when they draw afresh" {
  var original = apart([0; 100], [land()], random.new(1))
  _ = original.next_event()

  var first = copy original, second = copy original
  first.draw_afresh()
  second.draw_afresh()
  while first.step() is :fired(event) { expect second.step() == :fired(event) }
  expect first.event_count() == 100 and second.step() == :frozen
}

type SmallRate = Int where 0 <= it <= 2
type Call = ask | rate(SmallRate) | set_site(u8, Bool)

// Makes these calls with one seed's numbers. Then it goes on with the other's, and lists the
// events.
fn events_after(calls: [Call], earlier_seed: u32, later_seed: u32) -> List<Event> {
  var simulation = with Dice = Shaker { rng: random.new(earlier_seed) } {
    var simulation = apart([0; 6], [land()], Rolls {})
    for call in calls {
      match call {
        :ask => _ = simulation.next_event()
        :rate(rate) => simulation.replace_rule(0, land(rate))
        :set_site(site, is_full) => simulation.set_states([(Int(site % 6), Int(is_full))])
      }
    }

    simulation
  }

  with Dice = Shaker { rng: random.new(later_seed) } {
    simulation.draw_afresh()
    simulation.replace_rule(0, land())

    var events = List<Event>()
    while simulation.step() is :fired(event) { events.push(event) }
    events
  }
}

test "what follows a fresh draw owes nothing to any number that was taken before" (
  calls: List<Call>,
  seed: u32,
  other_seed: u32,
  later_seed: u32,
) {
  expect events_after(calls, seed, later_seed) == events_after(calls, other_seed, later_seed)
}

// After the first wait, two numbers pick site 0. The next is for a longer wait.
fn first_site_script() -> Script { Script { numbers: [half, 0, 0, 1 << 62] } }

test "it throws away two numbers, shown or not, and waits from now"
    with Dice = first_site_script() {
  var simulation = apart([0, 0], [land()], Rolls {})
  if each(true, false) {
    expect shown(edit simulation) == Event { time: 0.3466, rule: 0, site: 0, neighbor: none }
  }

  simulation.run_until(0.1)
  before = (simulation.snapshot(), simulation.candidates())
  simulation.draw_afresh()
  expect Dice.given == 4 and simulation.time == 0.1 and simulation.event_count() == 0
  expect (simulation.snapshot(), simulation.candidates()) == before
  expect shown(edit simulation) == Event { time: 0.7931, rule: 0, site: 1, neighbor: none }
}

test "a frozen lattice throws them away too, and keeps the time that it froze"
    with Dice = first_site_script() {
  var simulation = apart([0, 0], [land()], Rolls {})
  if each(true, false) {
    expect shown(edit simulation) == Event { time: 0.3466, rule: 0, site: 0, neighbor: none }
  }

  simulation.run_until(0.1)
  simulation.replace_rules([])
  simulation.run_until(1.0)
  simulation.draw_afresh()
  expect Dice.given == 3 and simulation.status() == :frozen(0.1)

  simulation.replace_rules([land()])
  expect shown(edit simulation) == Event { time: 1.6931, rule: 0, site: 1, neighbor: none }
}

test "a number that a change left held is one of the two that are thrown away"
    with Dice = Script { numbers: [half, 1 << 62, 0, 0, 1 << 61] } {
  var simulation = apart([0, 0], [land()], Rolls {})
  asks_first = each(true, false)
  if asks_first { _ = simulation.next_event() }

  // Two numbers have been used, one for each wait, so a third is still held.
  simulation.run_until(0.1)
  simulation.replace_rule(0, land(5))
  expect next_time(simulation) == 0.2386 and Dice.given == if asks_first { 3 } else { 2 }

  simulation.draw_afresh()
  expect Dice.given == 5
  expect shown(edit simulation) == Event { time: 0.3079, rule: 0, site: 1, neighbor: none }
}

test "each fresh draw takes two numbers, even on a lattice that has always been frozen"
    with Dice = Script {} {
  point = Lattice.grid([])
  expect point.size == 1 and point.neighbors(0).is_empty()

  var simulation = kinetic.start(point, [1], [land()], Rolls {})
  simulation.run_until(2.0)
  simulation.draw_afresh()
  simulation.draw_afresh()
  expect Dice.given == 4 and simulation.status() == :frozen(0.0)
  expect simulation.time_in_states() == Map.of_pairs([(1, 2.0)])
}
