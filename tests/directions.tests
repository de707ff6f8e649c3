// Checks that a direction means the same at every site, including beside a wall.

import kinetic { Lattice, Pair, Rate, Rule, Site }
import random

fn toward(pair: Pair<Int>, direction: Int, rate: Rate) -> Rate {
  if pair.position == direction { rate } else { 0 }
}

fn only_at(site: Site<Int>, index: Int, rate: Rate) -> Rate {
  if site.index == index { rate } else { 0 }
}

test "particles that are driven along a channel leave at its far end" {
  rules: List<Rule<Int>> = [
    Rule.convert("enter", 0, 1, only_at(_, 0, 10)),
    Rule.hop("drift", 0, toward(_, 1, 10)),
    Rule.convert("leave", 1, 0, only_at(_, 99, 10)),
  ]

  var channel = kinetic.start(Lattice.grid([:walled(100)]), [0; 100], rules, random.new(1))
  channel.run_until(10_000.0)
  expect channel.tallies()["leave"] == 25_274 and channel.status() == :running
}

test "grains that fall in a closed box settle on its floor" (seed: u32) {
  states = List.filled_by(16, site => Int(site >= 12))
  fall = Rule.hop("fall", 0, toward(_, 2, 1))
  var box = kinetic.start(Lattice.grid([:walled(4), :walled(4)]), states, [fall], random.new(seed))
  for _ in 0..12 { expect box.step() is :fired(_) }
  expect box.status() is :frozen(_)
  expect box.states() == List.filled_by(16, site => Int(site < 4))
}
