// Stops 10,000 runs just before a rare event, changes the conditions and draws afresh, in a built
// program. What follows has to have the odds that the rates give.

import kinetic { Lattice, Rule, Simulation, fixed }
import random

const runs = 10_000

fn hop() -> Rule<Int> { Rule.hop("hop", 0, fixed(_, 500)) }
fn leave() -> Rule<Int> { Rule.convert("leave", 1, 0, fixed(_, 1)) }

fn is_leave_next(edit ring: Simulation<Int, Int>, rules: [Rule<Int>]) -> Bool {
  event = ring.next_event() else panic("the atom is still there")
  rules[event.rule].name == "leave"
}

// One atom hops around a ring of 8 until it's about to leave.
fn about_to_leave(rules: [Rule<Int>], seed: Int) -> Simulation<Int, Int> {
  states: List<Int> = [1, 0, 0, 0, 0, 0, 0, 0]
  var ring = kinetic.start(Lattice.grid([:wrapped(8)]), states, rules, random.new(seed))
  while not is_leave_next(edit ring, rules) { _ = ring.step() }
  ring
}

fn check_keeping_only_leave(rules: [Rule<Int>], draws_first: Bool) {
  var waits = 0.0, gone = 0
  for seed in 0..runs {
    var ring = about_to_leave(rules, seed)
    if draws_first { ring.draw_afresh() }
    ring.replace_rules([leave()])
    if not draws_first { ring.draw_afresh() }

    waits += (ring.next_event_time() else panic("it isn't frozen")) - ring.time
    ring.run_until(ring.time + 0.01)
    gone += ring.tallies()["leave"]
  }

  mean = waits / F64(runs)
  Console.print("the mean wait was {mean.to_fixed(4)}, and {gone} atoms were gone within 0.01")
  if not ((mean - 1.0).abs() <= 0.05 and 60 <= gone <= 140) { panic("the waits are skewed") }
}

fn check_moving_the_atom(rules: [Rule<Int>]) {
  var leaving = 0
  for seed in 0..runs {
    var ring = about_to_leave(rules, seed)
    site = ring.states().find(1) else panic("the atom is still there")
    ring.set_states([(site, 0), ((site + 4) % 8, 1)])
    ring.draw_afresh()
    leaving += Int(is_leave_next(edit ring, rules))
  }

  Console.print("after a move, {leaving} atoms were next to leave")
  if leaving >= 30 { panic("the next event is skewed") }
}

fn main() {
  for rules in [[hop(), leave()], [leave(), hop()]] {
    check_keeping_only_leave(rules, draws_first: false)
    check_keeping_only_leave(rules, draws_first: true)
    check_moving_the_atom(rules)
  }
}
