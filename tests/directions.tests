// Checks that a direction means the same at every site, including beside a wall.

import kinetic { Axis, Lattice, Pair, Rate, Rule, Site }
import random

fn toward(pair: Pair<Int>, direction: Int, rate: Rate) -> Rate {
  if pair.position == direction { rate } else { 0 }
}

fn only_at(site: Site<Int>, index: Int, rate: Rate) -> Rate {
  if site.index == index { rate } else { 0 }
}

test "particles that are driven along a channel leave at its far end" {
  rules: List<Rule<Int>> = [
    Rule.convert("enter", 0, 1, only_at(_, 0, 10)),
    Rule.hop("drift", 0, toward(_, 1, 10)),
    Rule.convert("leave", 1, 0, only_at(_, 99, 10)),
  ]

  var channel = kinetic.start(Lattice.grid([:walled(100)]), [0; 100], rules, random.new(1))
  channel.run_until(10_000.0)
  expect channel.tallies()["leave"] == 25_274 and channel.status() == :running
}

test "grains that fall in a closed box settle on its floor" (seed: u32) {
  states = List.filled_by(16, site => Int(site >= 12))
  fall = Rule.hop("fall", 0, toward(_, 2, 1))
  var box = kinetic.start(Lattice.grid([:walled(4), :walled(4)]), states, [fall], random.new(seed))
  for _ in 0..12 { expect box.step() is :fired(_) }
  expect box.status() is :frozen(_)
  expect box.states() == List.filled_by(16, site => Int(site < 4))
}

type Length = Int where 1 <= it <= 4

// Returns the site that's one step away, by its coordinates, or none if there's no other site
// there.
fn step_from(shape: [(Length, Bool)], site: Int, direction: Int) -> Int? {
  if not (0 <= direction < 2 * shape.size) { return none }

  var point = List<Int>(), rest = site
  for (length, _) in shape {
    point.push(rest % length)
    rest /= length
  }

  axis = direction / 2
  (length, wraps) = shape[axis]
  point[axis] += if direction % 2 == 0 { -1 } else { 1 }
  if wraps { point[axis] = point[axis].floor_mod(length) }
  if not (0 <= point[axis] < length) { return none }

  var to = 0
  for at, x in reverse point { to = to * shape[at].0 + x }
  if to == site { none } else { to }
}

fn grid_of(shape: [(Length, Bool)]) -> Lattice {
  Lattice.grid(shape.map(((length, wraps)) => {
    if wraps { Axis.wrapped(length) } else { Axis.walled(length) }
  }))
}

fn unchanged(pair: Pair<Int>) -> (Int, Int) { (pair.from.state, pair.to.state) }

test "on any grid, a direction leads the same way from every site" (axes: List<(Length, Bool)>) {
  shape = axes.first_items(4)
  grid = grid_of(shape)
  for direction in 0..=2 * shape.size {
    var expected = List<(Size, Size?)>()
    for site in 0..grid.size {
      if step_from(shape, site, direction) is some(to) { expected.push((site, to)) }
    }

    rule = Rule.on_pair("look", unchanged, toward(_, direction, 1))
    simulation = kinetic.start(grid, List.filled(grid.size, 0), [rule], random.new(1))
    expect simulation.candidates().map(event => (event.site, event.neighbor)) == expected
  }
}
