// Times droplets coarsening on square grids of several sizes.

import kinetic { Lattice, Pair, Rate, Rule }
import random

const events = 2_000_000

type Liquid = oil | water

// Oil moves less readily the more oil it's touching.
fn mixing_rate(pair: Pair<Liquid>) -> Rate { 1 << (2 * (4 - pair.from.count(:oil))) }

fn main() {
  for width in [64, 256, 1024, 2048] {
    began = Clock.monotonic()
    var rng = random.new(1)
    grid = Lattice.grid([:wrapped(width), :wrapped(width)])
    states = List.filled_by(grid.size, _ => Liquid.all[rng.below(2)])
    mix = Rule.swap("mix", Liquid.oil, Liquid.water, mixing_rate)
    var simulation = kinetic.start(grid, states, [mix], rng)

    ready = Clock.monotonic()
    for _ in 0..events { _ = simulation.step() }
    nanoseconds = (Clock.monotonic() - ready).micros() * 1000 / events
    Console.print("{width} by {width}: ready in {ready - began}, {nanoseconds} ns an event")
  }
}
