import ./tests/helpers { Dice, Rolls, Script, Stuck, apart, half, land }

type Cell = empty | atom

test "there has to be one state for each site" {
  states = List.filled(each(2, 4), Cell.atom)
  expect start(Lattice.grid([:walled(3)]), states, [], random.new(1)) fails WrongStateCount {
    sites: 3,
    ..,
  }

  expect "{WrongStateCount { sites: 3, states: 1 }}"
    == "the lattice needs 3 states, one for each site, and got 1"
}

test "a lattice freezes with its last possible event, and then stays as it is" {
  var simulation = apart([0, 0, 0], [land()], random.new(1))
  for left in reverse 1..=3 {
    expect simulation.status() == :running and simulation.total_rate() == left
    expect simulation.step() is :fired(event)
      and event.time == simulation.time
      and simulation.state(event.site) == 1
  }

  last_time = simulation.time
  expect simulation.step() == :frozen and simulation.time == last_time
  expect simulation.status() == :frozen(last_time) and simulation.candidates() == []
  expect simulation.states() == [1, 1, 1] and simulation.event_count() == 3
}

test "a lattice with no sites, or with only rates of 0, is frozen from the start" {
  var simulation = each(apart([], [land()], Stuck {}), apart([0, 0, 0], [land(0)], Stuck {}))
  expect simulation.status() == :frozen(0.0) and simulation.step() == :frozen
}

test "rules that share a name share a tally" {
  flips: List<Rule<Cell>> = [
    Rule.convert("flip", :atom, :empty, fixed(_, 1)),
    Rule.hop("hop", :empty, fixed(_, 1)),
    Rule.convert("flip", :empty, :atom, fixed(_, 1)),
  ]

  var simulation = start(Lattice.new([[]]), [Cell.atom], flips, random.new(1))
  for _ in 0..5 { _ = simulation.step() }
  expect simulation.tallies() == Map.of_pairs([("flip", 5), ("hop", 0)])
}

test "the total rate can be larger than an Int" {
  var simulation = apart([0, 0, 0, 0], [land(Int.max_value())], random.new(1))
  expect simulation.total_rate() == 4 * i128(Int.max_value())
  while simulation.step() is :fired(event) { expect event.time > 0.0 }
  expect simulation.event_count() == 4
}

test "the supplied numbers decide the wait, and then the event"
    with Dice = Script { numbers: [half, u64.max_value(), 0, half, 0, 0] } {
  var simulation = apart([0, 0], [land(5)], Rolls {})
  expect simulation.step() is :fired(first)
    and first.site == 1
    and (first.time - 2.0.ln() / 10.0).abs() < 1e-15

  expect simulation.step() is :fired(second)
    and second.site == 0
    and (second.time - 2.0.ln() * (0.1 + 0.2)).abs() < 1e-15

  expect Dice.given == 6
}

test "a lattice that's frozen from the start takes no numbers" with Dice = Script {} {
  var simulation = apart([0], [], Rolls {})
  simulation.run_until(1.0)
  expect simulation.step() == :frozen and Dice.given == 0
}

// Atoms hop around a ring until they've all evaporated, which takes until about time 3.
fn evaporation(seed: u32) -> Simulation<Cell, Cell> {
  events: List<Rule<Cell>> = [
    Rule.hop("hop", :empty, fixed(_, 4)),
    Rule.convert("evaporate", :atom, :empty, fixed(_, 1)),
  ]

  states = List.filled_by(20, site => Cell.all[site % 2])
  start(Lattice.grid([:wrapped(20)]), states, events, random.new(seed))
}

test "a snapshot shows what plain steps had done by its time" (seed: u32, ticks: List<u8>) {
  var watched = evaporation(seed), plain = evaporation(seed)
  for snapshot in watched.snapshots_at(ticks.sorted().map(tick => F64(tick) / 50.0)) {
    while plain.next_event_time() is some(next) and next <= snapshot.time { _ = plain.step() }
    expect snapshot.states == plain.states() and snapshot.tallies == plain.tallies()
    expect snapshot.status == plain.status()
  }

  // The rest of the run is the same too.
  while plain.step() is :fired(event) { expect watched.step() == :fired(event) }
  expect watched.step() == :frozen

  // So are its totals, to the last bit.
  watched.run_until(100.0)
  plain.run_until(100.0)
  expect watched.snapshot() == plain.snapshot()
}

test "an event at exactly the time of a snapshot is in it" {
  var simulation = apart([0, 0], [land()], random.new(1))
  time = simulation.next_event_time() else panic("it isn't frozen")
  snapshots = simulation.snapshots_at([0.0, F64.from_bits(time.bits() - 1), time, time])
  expect snapshots.map(snapshot => snapshot.tallies["land"]) == [0, 0, 1, 1]
}

test "the clock runs on after the lattice freezes" {
  var simulation = apart([0, 0, 0], [land()], random.new(1))
  var stepped = copy simulation
  while stepped.step() is :fired(_) {}

  simulation.run_until(1e300)
  expect simulation.time == 1e300 and simulation.status() == :frozen(stepped.time)
  expect simulation.next_event_time() is none
}

test "a time in the past, or one that isn't finite, is refused before anything runs" {
  var simulation = evaporation(1)
  simulation.run_until(0.5)
  before = simulation.snapshot()

  time = each(0.25, -1.0, F64.infinity(), 0.0 / 0.0)
  expect simulation.run_until(time) fails BadTime { .. }
  expect simulation.snapshots_at([time]) fails BadTime { .. }
  expect simulation.snapshots_at([1.0, time]) fails BadTime { .. }
  expect simulation.snapshots_at([2.0, 1.0]) fails BadTime { .. }
  expect simulation.snapshots_at([]) == [] and simulation.snapshot() == before
}

test "a time that's out of order is explained" {
  var simulation = apart([0], [land()], random.new(1)), message = ""
  _ = simulation.snapshots_at([2.0, 1.5]) catch e { message = "{e}" }
  expect message == "can't run until 1.5: it has to be a finite time from 2 on"

  simulation.run_until(0.75)
  simulation.run_until(0.25) catch e { message = "{e}" }
  expect message == "can't run until 0.25: it has to be a finite time from 0.75 on"
}

test "time in a state includes the time since the last event" {
  var simulation = apart([0], [land()], random.new(1))
  lifetime = simulation.next_event_time() else panic("it isn't frozen")
  snapshots = simulation.snapshots_at([lifetime / 2.0, 100.0])
  expect snapshots[0].time_in_states == Map.of_pairs([(0, lifetime / 2.0)])
  expect snapshots[1].time_in_states == Map.of_pairs([(0, lifetime), (1, 100.0 - lifetime)])

  expect snapshots[1].populations == Map.of_pairs([(0, 0), (1, 1)])
}

test "a state that's too brief to move the clock still gets its time" {
  flicker: List<Rule<Cell>> = [
    Rule.convert("land", :empty, :atom, fixed(_, 1)),
    Rule.convert("leave", :atom, :empty, fixed(_, 1_000_000_000_000_000_000)),
  ]

  var simulation = start(Lattice.new([[]]), [Cell.empty], flicker, random.new(1))
  while simulation.event_count() < 20_000 {
    _ = simulation.step()
    expect simulation.time_in_states()[:atom] >= 0.0
    expect simulation.snapshot().time_in_states == simulation.time_in_states()
  }

  // There were 10,000 visits of about 1e-18 each, so the standard error is 1%.
  expect 0.96e-14 < simulation.time_in_states()[:atom] < 1.04e-14
}

test "a brief state also gets its time on the second site of a pair" {
  flicker: List<Rule<Cell>> = [
    Rule.react("land", (:empty, :empty), (:empty, :atom), fixed(_, 1)),
    Rule.react("leave", (:empty, :atom), (:empty, :empty), fixed(_, 1_000_000_000_000_000_000)),
  ]

  var simulation = start(Lattice.new([[1], []]), [Cell.empty; 2], flicker, random.new(1))
  for _ in 0..20_000 { _ = simulation.step() }
  expect 0.96e-14 < simulation.time_in_states()[:atom] < 1.04e-14
}

fn meet_halfway(pair: Pair<F64>) -> (F64, F64) {
  middle = (pair.from.state + pair.to.state) / 2.0
  (middle, middle)
}

fn disagreement(pair: Pair<F64>) -> Rate { Int(pair.from.state != pair.to.state) }
fn is_in_favor(opinion: F64) -> Bool { opinion > 0.5 }

test "states that are floats are added up by their groups" {
  talk = Rule.on_pair("talk", meet_halfway, disagreement)
  line = Lattice.grid([:walled(2)])
  var simulation = start_grouped(line, [0.25, 1.0], [talk], random.new(1), is_in_favor)
  simulation.run_until(50.0)

  :frozen(agreed) = simulation.status() else panic("they still disagree")
  expect simulation.states() == [0.625, 0.625]
  expect simulation.populations() == Map.of_pairs([(false, 0), (true, 2)])
  expect simulation.time_in_states()[false] == agreed
}

test "a state can own memory, and goes where it hops" {
  names: List<Text> = ["Ann", "", ""]
  walk = Rule<Text>.hop("walk", "", fixed(_, 1))
  var simulation = start(Lattice.new([[1], [2], []]), names, [walk], random.new(1))
  while simulation.step() is :fired(_) {}
  expect simulation.states() == ["", "", "Ann"] and simulation.populations()["Ann"] == 1
}

fn head_count(visitors: Set<Text>) -> Int { visitors.size }

test "a swap moves the sites' own states, and not the ones that its rule was given" {
  nobody = Set<Text>()
  move = Rule.swap("move", Set<Text>.of(["Ann", "Bob"]), nobody, fixed(_, 1))
  rooms = [Set<Text>.of(["Bob", "Ann"]), nobody]
  var simulation = start_grouped(Lattice.new([[1], []]), rooms, [move], random.new(1), head_count)
  _ = simulation.step()
  expect simulation.state(0).is_empty()
  expect simulation.state(1).keys() == ["Bob", "Ann"]
}
