type Cell = empty | atom

fn decay(sites: Size, rate: Rate = 1) -> Simulation<Cell> {
  rule = Rule.convert("decay", Cell.atom, Cell.empty, fixed(_, rate))
  start(Lattice.grid([:walled(sites)]), List.filled(sites, Cell.atom), [rule], random.new(1))
}

test "there has to be one state for each site" {
  states = List.filled(each(2, 4), Cell.atom)
  expect start(Lattice.grid([:walled(3)]), states, [], random.new(1)) fails WrongStateCount {
    sites: 3,
    ..,
  }

  expect "{WrongStateCount { sites: 3, states: 1 }}"
    == "the lattice needs 3 states, one for each site, and got 1"
}

test "a lattice freezes with its last possible event, and then stays as it is" {
  var simulation = decay(3)
  for left in reverse 1..=3 {
    expect simulation.status() == :running and simulation.total_rate() == left
    expect simulation.step() is :fired(event)
      and event.time == simulation.time
      and simulation.state(event.site) == :empty
  }

  last_time = simulation.time
  expect simulation.step() == :frozen and simulation.time == last_time
  expect simulation.status() == :frozen(last_time) and simulation.candidates() == []
  expect simulation.states() == [:empty, :empty, :empty] and simulation.event_count() == 3
}

test "a lattice with no sites, or with only rates of 0, is frozen from the start" {
  var simulation = each(decay(0), decay(3, rate: 0))
  expect simulation.status() == :frozen(0.0) and simulation.step() == :frozen
}

test "rules that share a name share a tally" {
  flips: List<Rule<Cell>> = [
    Rule.convert("flip", :atom, :empty, fixed(_, 1)),
    Rule.hop("hop", :empty, fixed(_, 1)),
    Rule.convert("flip", :empty, :atom, fixed(_, 1)),
  ]

  var simulation = start(Lattice.new([[]]), [Cell.atom], flips, random.new(1))
  for _ in 0..5 { _ = simulation.step() }
  expect simulation.tallies() == Map.of_pairs([("flip", 5), ("hop", 0)])
}

test "the total rate can be larger than an Int" {
  var simulation = decay(4, rate: Int.max_value())
  expect simulation.total_rate() == 4 * i128(Int.max_value())
  while simulation.step() is :fired(event) { expect event.time > 0.0 }
  expect simulation.event_count() == 4
}

data Script { numbers: List<u64> }

Script is Source {
  fn next_bits(edit self) -> u64 { @numbers.remove(0) }
}

test "the supplied numbers decide the wait, and then the event" {
  half = u64(1 << 63)
  script = Script { numbers: [half, u64.max_value(), 0, half, 0, 0] }
  rule = Rule.convert("decay", Cell.atom, Cell.empty, fixed(_, 5))
  var simulation = start(Lattice.new([[], []]), [Cell.atom, Cell.atom], [rule], script)

  expect simulation.step() is :fired(first)
    and first.site == 1
    and (first.time - 2.0.ln() / 10.0).abs() < 1e-15

  expect simulation.step() is :fired(second)
    and second.site == 0
    and (second.time - 2.0.ln() * (0.1 + 0.2)).abs() < 1e-15
}
