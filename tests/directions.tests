// Checks that a direction means the same at every site, including beside a wall.

import kinetic { Axis, Candidate, Directions, Lattice, Pair, Rate, Rule, Site }
import random
import ./helpers { same_state }

fn toward(pair: Pair<Int>, direction: Int, rate: Rate) -> Rate {
  if pair.direction == direction { rate } else { 0 }
}

fn only_at(site: Site<Int>, index: Int, rate: Rate) -> Rate {
  if site.index == index { rate } else { 0 }
}

test "particles that are driven along a channel leave at its far end" {
  set_time_limit(120s)

  rules: List<Rule<Int>> = [
    Rule.convert("enter", 0, 1, only_at(_, 0, 10)),
    Rule.hop("drift", 0, toward(_, 1, 10)),
    Rule.convert("leave", 1, 0, only_at(_, 99, 10)),
  ]

  var channel = kinetic.start(Lattice.grid([:walled(100)]), [0; 100], rules, random.new(1))
  channel.run_until(10_000.0)
  expect channel.tallies()["leave"] == 25_274 and channel.status() == :running
}

test "grains that fall in a closed box settle on its floor" (seed: u32) {
  states = List.filled_by(16, site => Int(site >= 12))
  fall = Rule.hop("fall", 0, toward(_, 2, 1))
  var box = kinetic.start(Lattice.grid([:walled(4), :walled(4)]), states, [fall], random.new(seed))
  for _ in 0..12 { expect box.step() is :fired(_) }
  expect box.status() is :frozen(_)
  expect box.states() == List.filled_by(16, site => Int(site < 4))
}

type Length = Int where 1 <= it <= 4

// Returns the site that's one step away, by its coordinates, or none if there's no other site
// there.
fn step_from(shape: [(Length, Bool)], site: Int, direction: Int) -> Int? {
  if not (0 <= direction < 2 * shape.size) { return none }

  var point = List<Int>(), rest = site
  for (length, _) in shape {
    point.push(rest % length)
    rest /= length
  }

  axis = direction / 2
  (length, wraps) = shape[axis]
  point[axis] += if direction % 2 == 0 { -1 } else { 1 }
  if wraps { point[axis] = point[axis].floor_mod(length) }
  if not (0 <= point[axis] < length) { return none }

  var to = 0
  for at, x in reverse point { to = to * shape[at].0 + x }
  if to == site { none } else { to }
}

fn grid_of(shape: [(Length, Bool)]) -> Lattice {
  Lattice.grid(shape.map(((length, wraps)) => {
    if wraps { Axis.wrapped(length) } else { Axis.walled(length) }
  }))
}

fn unchanged(pair: Pair<Int>) -> (Int, Int) { (pair.from.state, pair.to.state) }

test "on any grid, a direction leads the same way from every site" (axes: List<(Length, Bool)>) {
  shape = axes.first_items(4)
  grid = grid_of(shape)
  for direction in 0..=2 * shape.size {
    var expected = List<(Size, Size?)>()
    for site in 0..grid.size {
      if step_from(shape, site, direction) is some(to) { expected.push((site, to)) }
    }

    rule = Rule.on_pair("look", unchanged, toward(_, direction, 1))
    simulation = kinetic.start(grid, List.filled(grid.size, 0), [rule], random.new(1))
    expect simulation.candidates().map(event => (event.site, event.neighbor)) == expected
  }
}

// Each state is its site's number, so a pair's rate spells out where it leads and how.
fn spell_out(pair: Pair<Int>) -> Rate {
  1000 + 100 * pair.to.state + 10 * pair.direction + pair.position
}

// Returns the neighbor, the direction and the position of each of a site's pairs.
fn pairs_of(lattice: Lattice, site: Int) -> List<(Int, Int, Int)> {
  rule = Rule.on_pair("look", unchanged, spell_out)
  simulation =
    kinetic.start(lattice, List.filled_by(lattice.size, at => Int(at)), [rule], random.new(1))
  events = simulation.candidates().filter(event => event.site == site)
  events.map(event => (event.rate / 100 % 10, event.rate / 10 % 10, event.rate % 10))
}

test "a wall shifts positions, but not directions" {
  grid = Lattice.grid([:walled(3), :walled(2)])
  expect pairs_of(grid, 0) == [(1, 1, 0), (3, 3, 1)]
  expect pairs_of(grid, 4) == [(3, 0, 0), (5, 1, 1), (1, 2, 2)]
  expect pairs_of(grid, 5) == [(4, 0, 0), (2, 2, 1)]
}

test "in a list of neighbors, a direction is a position" {
  expect pairs_of(Lattice.new([[2, 1], [], []]), 0) == [(2, 0, 0), (1, 1, 1)]
}

test "an axis of length 1 keeps its directions, and a wrapped one of length 2 has both" {
  grid = Lattice.grid([:wrapped(1), :wrapped(2)])
  expect pairs_of(grid, 0) == [(1, 2, 0), (1, 3, 1)]

  simulation = kinetic.start(grid, [1, 0], [Rule.hop("up", 0, toward(_, 3, 1))], random.new(1))
  expect simulation.candidates() == [Candidate { rule: 0, site: 0, neighbor: 1, rate: 1 }]
}

fn mark_direction(pair: Pair<Int>) -> (Int, Int) { (pair.direction, pair.position) }

test "`becomes` is told the direction of the pair that fires" {
  direction = each(2, 3)
  mark = Rule.on_pair("mark", mark_direction, toward(_, direction, 1))
  grid = Lattice.grid([:walled(1), :wrapped(2)])
  var simulation = kinetic.start(grid, [9, 9], [mark], random.new(1))
  :fired(event) = simulation.step() else panic("it never freezes")
  expect simulation.state(event.site) == direction
  expect simulation.state(1 - event.site) == direction - 2
}

test "a particle follows a slot's direction to the edge" {
  line = Lattice.from_slots([[none, 1], [0, 2], [1, none]])
  back = Rule.hop("back", 0, toward(_, 0, 1))
  var simulation = kinetic.start(line, [0, 0, 1], [back], random.new(1))
  for _ in 0..2 { expect simulation.step() is :fired(_) }
  expect simulation.status() is :frozen(_) and simulation.states() == [1, 0, 0]
}

// These rates tell a test what a site sees: 1 for no neighbor, and otherwise 2 more than its state.
fn report(site: Site<Int>, direction: Int) -> Rate { (site.neighbor(direction) else -1) + 2 }
fn report_from(pair: Pair<Int>, direction: Int) -> Rate { report(pair.from, direction) }
fn report_to(pair: Pair<Int>, direction: Int) -> Rate { report(pair.to, direction) }

fn reported(event: Candidate) -> Int? {
  if event.rate == 1 { none } else { event.rate - 2 }
}

// Returns what each site sees in this direction.
fn seen(lattice: Lattice, states: [Int], direction: Int) -> List<Int?> {
  look = Rule.on_site("look", same_state, report(_, direction))
  kinetic.start(lattice, states, [look], random.new(1)).candidates().map(reported)
}

test "a site sees nothing in a direction that it has no neighbor in, whatever the number" {
  grid = Lattice.grid([:wrapped(1), :wrapped(2)])
  expect seen(grid, [1, 0], each(2, 3)) == [0, 1]
  expect seen(grid, [1, 0], each(0, 1, -1, 4, 66, Int.min_value(), Int.max_value())) == [none, none]
  expect seen(Lattice.new([[2, 1], [], []]), [5, 6, 7], 0) == [7, none, none]
}

fn if_on_top_of_one(site: Site<Int>) -> Rate { Int(site.neighbor(2) == 1) }

test "a column grows straight up beside a wall" (seed: u32) {
  grid = Lattice.grid([:walled(2), :walled(3)])
  grow = Rule.convert("grow", 0, 1, if_on_top_of_one)
  var simulation = kinetic.start(grid, [1, 0, 0, 0, 0, 0], [grow], random.new(seed))
  for site in [2, 4] {
    expect simulation.step() is :fired(event) and event.site == site
  }

  expect simulation.status() is :frozen(_) and simulation.states() == [1, 0, 1, 0, 1, 0]
}

test "on any grid, a site sees the one that's a step away" (axes: List<(Length, Bool)>) {
  shape = axes.first_items(4)
  grid = grid_of(shape)
  numbers = List.filled_by(grid.size, site => Int(site))
  for direction in -1..=2 * shape.size {
    expect seen(grid, numbers, direction) == numbers.map(site => step_from(shape, site, direction))
  }
}

type SiteNumber = Int where 0 <= it < 5
type Gap = Int where 0 <= it <= 40

test "as states move, sites and both ends of pairs see their neighbors' present ones" (
  seed: u32,
  links: List<(SiteNumber, Gap, SiteNumber)>,
) {
  var slots = List.filled(5, List<Int?>())
  for (from, gap, to) in links.first_items(12) {
    slots[from].grow_by(gap, none)
    if from != to { slots[from].push(to) }
  }

  // It looks along each of one site's links, which the other sites may or may not have.
  for direction, slot in slots[0] {
    if slot is none { continue }

    rules: List<Rule<Int>> = [
      Rule.on_site("site", same_state, report(_, direction)),
      Rule.on_pair("from", traded, report_from(_, direction)),
      Rule.on_pair("to", traded, report_to(_, direction)),
    ]

    var simulation =
      kinetic.start(Lattice.from_slots(slots), [0, 1, 2, 3, 4], rules, random.new(seed))
    for _ in 0..10 {
      for event in simulation.candidates() {
        site = if event.rule == 2 { event.neighbor else panic("it's a pair") } else { event.site }
        neighbor = if direction < slots[site].size { slots[site][direction] } else { none }
        expect reported(event) == neighbor.map(other => simulation.state(other))
      }

      _ = simulation.step()
    }
  }
}

fn traded(pair: Pair<Int>) -> (Int, Int) { (pair.to.state, pair.from.state) }

test "a Site can be built by hand, with or without directions" {
  site = Site<Int> { index: 0, state: 0, neighbors: [7, 8] }
  corner = Site { ..site, directions: Directions.of([1, 3]) }
  expect (report(site, 1), report(corner, 1), report(corner, 2)) == (10, 9, 1)
}

// A constant can't hold a Frozen, so sharing directions that way would break such a program.
const ledge = Lattice.from_slots([List<Int?>.filled(70, none) + [some(1)], []])
const perched = kinetic.start(ledge, [1, 0], [Rule.hop("off", 0, toward(_, 70, 1))], random.new(1))

test "a lattice or a simulation can be a constant" {
  var simulation = copy perched
  expect simulation.step() is :fired(_) and simulation.states() == [0, 1]
}
