// Checks starting, stepping and freezing, with states of several types. Each other subject has its
// own file in tests/.

import ./tests/helpers { Dice, Rolls, Script, Stuck, apart, half, land, rounded }

test "there has to be one state for each site" {
  states = List.filled(each(2, 4), 0)
  expect start(Lattice.grid([:walled(3)]), states, [], random.new(1)) fails WrongStateCount {
    sites: 3,
    ..,
  }

  expect "{WrongStateCount { sites: 3, states: 1 }}"
    == "the lattice needs 3 states, one for each site, and got 1"
}

test "a lattice freezes with its last possible event, and then stays as it is" {
  var simulation = apart([0, 0, 0], [land()], random.new(1))
  for left in reverse 1..=3 {
    expect simulation.status() == :running and simulation.total_rate() == left
    expect simulation.step() is :fired(event)
      and event.time == simulation.time
      and simulation.state(event.site) == 1
  }

  last_time = simulation.time
  expect simulation.step() == :frozen and simulation.time == last_time
  expect simulation.status() == :frozen(last_time) and simulation.candidates() == []
  expect simulation.states() == [1, 1, 1] and simulation.event_count() == 3
}

test "a lattice with no sites, or with only rates of 0, is frozen from the start" {
  var simulation = each(apart([], [land()], Stuck {}), apart([0, 0, 0], [land(0)], Stuck {}))
  expect simulation.status() == :frozen(0.0) and simulation.step() == :frozen
}

test "the total rate can be larger than an Int" {
  var simulation = apart([0, 0, 0, 0], [land(Int.max_value())], random.new(1))
  expect simulation.total_rate() == 4 * i128(Int.max_value())
  while simulation.step() is :fired(event) { expect event.time > 0.0 }
  expect simulation.event_count() == 4
}

test "the supplied numbers decide the wait, and then the event"
    with Dice = Script { numbers: [half, u64.max_value(), 0, half, 0, 0] } {
  var simulation = apart([0, 0], [land(5)], Rolls {})
  expect simulation.step() is :fired(first)
    and first.site == 1
    and (first.time - 2.0.ln() / 10.0).abs() < 1e-15

  expect simulation.step() is :fired(second)
    and second.site == 0
    and (second.time - 2.0.ln() * (0.1 + 0.2)).abs() < 1e-15

  expect Dice.given == 6
}

test "a lattice that's frozen from the start takes no numbers" with Dice = Script {} {
  var simulation = apart([0], [], Rolls {})
  simulation.run_until(1.0)
  expect simulation.step() == :frozen and Dice.given == 0
}

test "a reaction between equal states is a candidate from each end" {
  split = Rule.react("split", (1, 1), (2, 3), fixed(_, 1))
  var simulation = start(Lattice.new([[1], [0]]), [1, 1], [split], Stuck {})
  expect simulation.candidates().size == 2
  expect simulation.step() is :fired(event)
    and (event.site, event.neighbor, rounded(event.time)) == (1, 0, 0.3466)

  expect simulation.states() == [3, 2]
}

fn meet_halfway(pair: Pair<F64>) -> (F64, F64) {
  middle = (pair.from.state + pair.to.state) / 2.0
  (middle, middle)
}

fn disagreement(pair: Pair<F64>) -> Rate { Int(pair.from.state != pair.to.state) }
fn is_in_favor(opinion: F64) -> Bool { opinion > 0.5 }

test "states that are floats are added up by their groups" {
  talk = Rule.on_pair("talk", meet_halfway, disagreement)
  line = Lattice.grid([:walled(2)])
  var simulation = start_grouped(line, [0.25, 1.0], [talk], random.new(1), is_in_favor)
  simulation.run_until(50.0)

  :frozen(agreed) = simulation.status() else panic("they still disagree")
  expect simulation.states() == [0.625, 0.625]
  expect simulation.populations() == Map.of_pairs([(false, 0), (true, 2)])
  expect simulation.time_in_states()[false] == agreed
}

test "a state can own memory, and goes where it hops" {
  names: List<Text> = ["Ann", "", ""]
  walk = Rule<Text>.hop("walk", "", fixed(_, 1))
  var simulation = start(Lattice.new([[1], [2], []]), names, [walk], random.new(1))
  while simulation.step() is :fired(_) {}
  expect simulation.states() == ["", "", "Ann"] and simulation.populations()["Ann"] == 1
}

fn head_count(visitors: Set<Text>) -> Int { visitors.size }

test "a swap moves the sites' own states, and not the ones that its rule was given" {
  nobody = Set<Text>()
  move = Rule.swap("move", Set<Text>.of(["Ann", "Bob"]), nobody, fixed(_, 1))
  rooms = [Set<Text>.of(["Bob", "Ann"]), nobody]
  var simulation = start_grouped(Lattice.new([[1], []]), rooms, [move], random.new(1), head_count)
  _ = simulation.step()
  expect simulation.state(0).is_empty()
  expect simulation.state(1).keys() == ["Bob", "Ann"]
}
