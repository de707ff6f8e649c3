// Checks that drawing afresh gives a wait and a next event that owe nothing to what was shown.

import kinetic { Event }
import random
import ./helpers { Dice, Rolls, Script, Shaker, apart, half, land, shown }

test "copies that share a port part ways when they draw afresh"
    with Dice = Shaker { rng: random.new(1) } {
  var original = apart([0; 100], [land()], Rolls {}), sites = Set<Int>(), times = Set<u64>()
  _ = original.next_event()
  for _ in 0..1000 {
    var branch = copy original
    branch.draw_afresh()
    :fired(event) = branch.step() else panic("it isn't frozen")
    sites.add(event.site)
    times.add(event.time.bits())
  }

  expect sites.size >= 95 and times.size == 1000
}

type SmallRate = Int where 0 <= it <= 2
type Call = ask | rate(SmallRate) | set_site(u8, Bool)

// Makes these calls with one seed's numbers. Then it goes on with the other's, and lists the
// events.
fn events_after(calls: [Call], earlier_seed: u32, later_seed: u32) -> List<Event> {
  var simulation = with Dice = Shaker { rng: random.new(earlier_seed) } {
    var simulation = apart([0; 6], [land()], Rolls {})
    for call in calls {
      match call {
        :ask => _ = simulation.next_event()
        :rate(rate) => simulation.replace_rule(0, land(rate))
        :set_site(site, is_full) => simulation.set_states([(Int(site % 6), Int(is_full))])
      }
    }

    simulation
  }

  with Dice = Shaker { rng: random.new(later_seed) } {
    simulation.draw_afresh()
    simulation.replace_rule(0, land())

    var events = List<Event>()
    while simulation.step() is :fired(event) { events.push(event) }
    events
  }
}

test "what follows a fresh draw owes nothing to any number that was taken before" (
  calls: List<Call>,
  seed: u32,
  other_seed: u32,
  later_seed: u32,
) {
  expect events_after(calls, seed, later_seed) == events_after(calls, other_seed, later_seed)
}

// After the first wait, two numbers pick site 0. The next is for a longer wait.
fn first_site_script() -> Script { Script { numbers: [half, 0, 0, 1 << 62] } }

test "it throws away two numbers, shown or not, and waits from now"
    with Dice = first_site_script() {
  var simulation = apart([0, 0], [land()], Rolls {})
  if each(true, false) {
    expect shown(edit simulation) == Event { time: 0.3466, rule: 0, site: 0, neighbor: none }
  }

  simulation.run_until(0.1)
  before = (simulation.snapshot(), simulation.candidates())
  simulation.draw_afresh()
  expect Dice.given == 4 and simulation.time == 0.1 and simulation.event_count() == 0
  expect (simulation.snapshot(), simulation.candidates()) == before
  expect shown(edit simulation) == Event { time: 0.7931, rule: 0, site: 1, neighbor: none }
}

test "a frozen lattice throws them away too, and keeps the time that it froze"
    with Dice = first_site_script() {
  var simulation = apart([0, 0], [land()], Rolls {})
  if each(true, false) {
    expect shown(edit simulation) == Event { time: 0.3466, rule: 0, site: 0, neighbor: none }
  }

  simulation.run_until(0.1)
  simulation.replace_rules([])
  simulation.run_until(1.0)
  simulation.draw_afresh()
  expect Dice.given == 3 and simulation.status() == :frozen(0.1)

  simulation.replace_rules([land()])
  expect shown(edit simulation) == Event { time: 1.6931, rule: 0, site: 1, neighbor: none }
}
