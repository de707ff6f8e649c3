// Asks for the next event before each step on a million sites, in a built program. That may take at
// most twice as long as the steps alone, and has to give the same run.

import kinetic { Lattice, Rule, fixed }
import random

const rounds = 10
const per_round = 10_000

type Spot = bare | atom

fn main() {
  grid = Lattice.grid([:wrapped(1024), :wrapped(1024)])
  rules: List<Rule<Spot>> = [
    Rule.convert("land", :bare, :atom, fixed(_, 1)),
    Rule.hop("hop", :bare, fixed(_, 4)),
  ]

  var rng = random.new(1)
  states = List.filled_by(grid.size, _ => Spot.all[rng.below(2)])
  var plain = kinetic.start(grid, states, rules, rng)
  var watched = kinetic.start(grid, states, rules, rng)

  // The two take turns, so that a busy machine slows both.
  var alone = 0s, asking = 0s
  for _ in 0..rounds {
    began = Clock.monotonic()
    for _ in 0..per_round { _ = plain.step() }

    halfway = Clock.monotonic()
    for _ in 0..per_round {
      event = watched.next_event() else panic("it shouldn't be frozen")
      if watched.step() != :fired(event) { panic("the event that was shown didn't fire") }
    }

    alone += halfway - began
    asking += Clock.monotonic() - halfway
  }

  Console.print("{rounds * per_round} steps took {alone} alone, and {asking} with questions")
  if asking > alone * 2 { panic("asking costs more than a step") }
  if watched.snapshot() != plain.snapshot() { panic("asking changed the run") }
}
