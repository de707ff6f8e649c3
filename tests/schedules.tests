// Checks schedules of changes and snapshots.

import kinetic {
  BadChange, BadPosition, BadSite, BadTime, Change, Rate, Rule, Simulation, Snapshot,
}
import random
import ./helpers { Stuck, apart, convert, land }

type Schedule = List<(F64, Change<Int>)>

test "at a shared time, the changes come as listed, and then the snapshots" {
  var simulation = apart([0], [], random.new(1))
  changes: Schedule = [
    (1.0, :set_states([(0, 1)])),
    (2.0, :set_states([(0, 2)])),
    (2.0, :set_states([(0, 3)])),
  ]

  snapshots = simulation.run_schedule(changes, [1.0, 2.0, 4.0])
  expect snapshots.map(snapshot => snapshot.states) == [[1], [3], [3]]
  expect snapshots.all(snapshot => snapshot.status == :frozen(0.0))
  expect snapshots[2].time_in_states == Map.of_pairs([(0, 1.0), (1, 1.0), (2, 0.0), (3, 2.0)])
}

test "an event at exactly the time of a change comes before it" {
  var simulation = apart([0], [land()], random.new(1))
  time = simulation.next_event_time() else panic("it isn't frozen")
  snapshots = simulation.run_schedule([(time, :set_states([(0, 5)]))], [time])
  expect snapshots[0].states == [5] and snapshots[0].tallies["land"] == 1
}

test "no event comes between changes and snapshots that share a time, however fast it is" {
  var simulation = apart([0, 0], [], random.new(1))
  changes: Schedule = [(1.0, :replace_rules([land(1 << 62)])), (1.0, :set_states([(0, 5)]))]
  snapshots = simulation.run_schedule(changes, [1.0, 1.0, 2.0])
  expect snapshots.map(snapshot => snapshot.states) == [[5, 0], [5, 0], [5, 1]]
  expect simulation.event_count() == 1
}

test "it runs to the latest time in either list, and either may be empty" {
  var simulation = apart([0], [], random.new(1))
  expect simulation.run_schedule([], []) == [] and simulation.time == 0.0
  expect simulation.run_schedule([], [1.0]).size == 1 and simulation.time == 1.0
  expect simulation.run_schedule([(2.0, :set_states([]))], []) == [] and simulation.time == 2.0
  expect simulation.run_schedule([(4.0, :set_states([]))], [3.0])[0].time == 3.0
  expect simulation.time == 4.0
}

test "a position is checked against the rules that will be in force by then" {
  var simulation = apart([0], [land()], random.new(1))
  shrinking: Schedule = [(1.0, :replace_rules([])), (2.0, :replace_rule(0, land()))]
  expect simulation.run_schedule(shrinking, []) fails BadChange(e)
    and e == BadChange { index: 1, problem: :bad_position(BadPosition { position: 0, rules: 0 }) }

  expect simulation.time == 0.0 and simulation.total_rate() == 1

  growing: Schedule = [(0.0, :replace_rules([land(), land(2)])), (0.0, :replace_rule(1, land(7)))]
  _ = simulation.run_schedule(growing, [])
  expect simulation.total_rate() == 8
}

test "a bad site is refused before anything runs, and the error says which change it's in" {
  var simulation = apart([0, 0, 0], [land()], random.new(1))
  before = simulation.snapshot()
  changes: Schedule = [(1.0, :set_states([(0, 1)])), (2.0, :set_states([(0, 1), (3, 1)]))]
  refusal = BadChange { index: 1, problem: :bad_site(BadSite { site: 3, sites: 3 }) }
  expect simulation.run_schedule(changes, [0.5]) fails BadChange(e) and e == refusal
  expect simulation.snapshot() == before
  expect "{refusal}"
    == "can't make the schedule's change 1, counting from 0, because there's no site 3: the lattice has 3 sites"
}

test "a bad time in either list is refused before anything runs" {
  var simulation = apart([0, 0, 0], [land()], random.new(1))
  simulation.run_until(0.5)
  before = simulation.snapshot()

  bad = each(0.25, -1.0, F64.infinity(), 0.0 / 0.0)
  times: List<F64> = each([bad].list(), [1.0, bad].list(), [2.0, 1.0].list())
  changes = times.map(time => (time, Change<Int>.replace_rules([])))
  expect simulation.run_schedule(changes, [0.75]) fails BadTime { .. }
  expect simulation.run_schedule([(0.75, :replace_rules([]))], times) fails BadTime { .. }
  expect simulation.snapshot() == before
}

// Sets a site that doesn't exist, and then replaces a rule that doesn't.
fn two_bad_changes(first: F64, second: F64) -> Schedule {
  [(first, :set_states([(7, 1)])), (second, :replace_rule(4, land()))]
}

test "the changes' times are checked first, then the snapshots', and then each change in turn" {
  var simulation = apart([0, 0, 0], [land()], Stuck {})
  simulation.run_until(0.1)

  expect simulation.run_schedule(two_bad_changes(2.0, 1.0), [0.05]) fails BadTime(e)
    and e == BadTime { time: 1.0, earliest: 2.0 }
  expect simulation.time == 0.1 and simulation.event_count() == 0

  expect simulation.run_schedule(two_bad_changes(1.0, 2.0), [0.05]) fails BadTime(e)
    and e == BadTime { time: 0.05, earliest: 0.1 }
  expect simulation.time == 0.1 and simulation.event_count() == 0

  expect simulation.run_schedule(two_bad_changes(1.0, 2.0), [3.0]) fails BadChange(e)
    and e == BadChange { index: 0, problem: :bad_site(BadSite { site: 7, sites: 3 }) }
  expect simulation.time == 0.1 and simulation.event_count() == 0
}

// About 10,000 e^-2 sites are left, and the standard error is 34.
test "sites convert at whichever rate is in force" {
  var simulation = apart(List.filled(10_000, 0), [land()], random.new(each(1..=3)))
  changes: Schedule = [(0.5, :replace_rule(0, land(0))), (1.5, :replace_rule(0, land(3)))]
  snapshots = simulation.run_schedule(changes, [0.5, 1.5, 2.0])
  expect snapshots[0].status == :frozen(0.5)
  expect snapshots[1].states == snapshots[0].states and snapshots[1].status == :running
  expect 1200 <= snapshots[2].populations[0] <= 1500
}

type Tick = Int where 0 <= it <= 8
type Digit = Int where 0 <= it <= 3
type Edit = rules(Digit) | rule(Digit, Digit) | state(Digit, Digit)

fn Edit.change(self, speed: Rate) -> Change<Int> {
  match self {
    :rules(count) => :replace_rules(List.filled_by(count + 1, at => cycle(at, 2, speed)))
    :rule(position, rate) => :replace_rule(position - 1, cycle(position, rate, speed))
    :state(site, state) => :set_states([(site, state)])
  }
}

// No rule leads to 3, so sites can leave it at any speed, and a run still has few events.
fn cycle(from: Int, rate: Rate, speed: Rate = 1) -> Rule<Int> {
  scaled = if from == 3 { rate * speed } else { rate }
  convert("from {from}", from, (from + 1) % 3, scaled)
}

// Returns false if the change is refused.
fn make_by_hand(edit simulation: Simulation<Int, Int>, change: Change<Int>) -> Bool {
  match change {
    :replace_rules(rules) => simulation.replace_rules(rules)
    :replace_rule(position, rule) => simulation.replace_rule(position, rule) catch _ {
      return false
    }
    :set_states(states) => simulation.set_states(states) catch _ { return false }
  }

  true
}

// The times are whole numbers, so that many are shared. A change that's refused by hand has to be
// refused at the end of the schedule so far, and is then left out. At the higher speed, a change
// can start a wait that's too short to move the clock.
test "a schedule does just what the same calls by hand do" (
  seed: u32,
  edits: List<(Tick, Edit)>,
  ticks: List<Tick>,
  is_fast: Bool,
  pauses_again: Bool,
) {
  speed = if is_fast { 1 << 61 } else { 1 }
  var scheduled = apart([0, 0, 0], [cycle(0, 1), cycle(1, 1)], random.new(seed))
  var by_hand = copy scheduled
  var changes: Schedule = [], snapshots = List<Snapshot<Int, Int>>()
  for tick in 0..=8 {
    by_hand.run_until(F64(tick))
    for (_, drawn) in edits.filter(timed => timed.0 == tick) {
      changes.push((F64(tick), drawn.change(speed)))
      if not make_by_hand(edit by_hand, drawn.change(speed)) {
        expect scheduled.run_schedule(changes, []) fails BadChange(e)
          and e.index == changes.size - 1
        _ = changes.pop()
      }

      if pauses_again { by_hand.run_until(F64(tick)) }
    }

    for _ in ticks.filter(other => other == tick) { snapshots.push(by_hand.snapshot()) }
  }

  expect scheduled.run_schedule(changes, ticks.sorted().map(tick => F64(tick))) == snapshots

  scheduled.run_until(8.0)
  expect scheduled.snapshot() == by_hand.snapshot()
  for _ in 0..3 { expect scheduled.step() == by_hand.step() }
}
