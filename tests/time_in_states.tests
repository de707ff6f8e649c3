// Checks that the time in each state is right to a few last-place units, at any mix of speeds.

import kinetic { Lattice, Rate, Rule, Simulation, Site, fixed }
import math { ExactSum }
import random
import ./helpers { Spot, Stuck, apart, convert, land }

test "time in a state includes the time since the last event" {
  var simulation = apart([0], [land()], random.new(1))
  lifetime = simulation.next_event_time() else panic("it isn't frozen")
  snapshots = simulation.snapshots_at([lifetime / 2.0, 100.0])
  expect snapshots[0].time_in_states == Map.of_pairs([(0, lifetime / 2.0)])
  expect snapshots[1].time_in_states == Map.of_pairs([(0, lifetime), (1, 100.0 - lifetime)])
  expect snapshots[1].populations == Map.of_pairs([(0, 0), (1, 1)])
}

test "a state that's too brief to move the clock still gets its time" {
  flicker: List<Rule<Spot>> = [
    Rule.convert("land", :bare, :atom, fixed(_, 1)),
    Rule.convert("leave", :atom, :bare, fixed(_, 1_000_000_000_000_000_000)),
  ]

  var simulation = kinetic.start(Lattice.new([[]]), [Spot.bare], flicker, random.new(1))
  while simulation.event_count() < 20_000 {
    _ = simulation.step()
    expect simulation.time_in_states()[:atom] >= 0.0
    expect simulation.snapshot().time_in_states == simulation.time_in_states()
  }

  // There were 10,000 visits of about 1e-18 each, so the standard error is 1%.
  expect 0.96e-14 < simulation.time_in_states()[:atom] < 1.04e-14
}

test "a brief state also gets its time on the second site of a pair" {
  flicker: List<Rule<Spot>> = [
    Rule.react("land", (:bare, :bare), (:bare, :atom), fixed(_, 1)),
    Rule.react("leave", (:bare, :atom), (:bare, :bare), fixed(_, 1_000_000_000_000_000_000)),
  ]

  var simulation = kinetic.start(Lattice.new([[1], []]), [Spot.bare; 2], flicker, random.new(1))
  for _ in 0..20_000 { _ = simulation.step() }
  expect 0.96e-14 < simulation.time_in_states()[:atom] < 1.04e-14
}

// After a step, the clock's reading is rounded by far more than these visits last.
test "a change just after an event is made at that event's own instant" {
  flicker = [land(), convert("leave", 2, 0, rate: 1_000_000_000_000_000_000)]
  var simulation = apart([0], flicker, random.new(1))
  for _ in 0..10_000 {
    _ = simulation.step()
    simulation.set_states([(0, 2)])
    _ = simulation.step()
  }

  // There were 10,000 visits of about 1e-18 each, so the standard error is 1%.
  expect simulation.time_in_states()[1] == 0.0
  expect 0.96e-14 < simulation.time_in_states()[2] < 1.04e-14
}

// With a source that's stuck, a test can tell each wait from the total rate. That's also the worst
// case for rounding, since the errors don't cancel.
fn wait_for(source: Stuck, total_rate: i128) -> F64 {
  -((F64(source.bits >> 12) + 0.5) / 2.0.powi(52)).ln() / F64(total_rate)
}

fn last_places_apart(time: F64, exact: F64) -> i128 { (i128(time.bits()) - exact.bits()).abs() }

test "a brief visit gets all of its time, however long the run has gone on" {
  source = Stuck {}
  var simulation = apart([0], [], source)
  simulation.run_until(each(0.0, 86_400.0, 1e18))
  simulation.replace_rules([land(), convert("leave", 1, 2, rate: 1 << 62)])
  while simulation.step() is :fired(_) {}
  expect last_places_apart(simulation.time_in_states()[1], wait_for(source, 1 << 62)) <= 4
}

const sites = 5
const state_count = 12

type State = Int where 0 <= it < state_count
type Scale = Int where 0 <= it <= 62

// Keeps time with no rounding. `waited` is how much of the present wait has gone by.
data Ledger { clock: ExactSum, waited: ExactSum, time_in: Map<Int, ExactSum> }

fn Ledger.pass(edit self, states: [Int], time: F64) {
  @clock.add(time)
  @waited.add(time)
  for state in states {
    @time_in.get_or_insert_by(state, () => ExactSum.new()).add(time)
  }
}

// Passes the time that brings one of the ledger's sums to `goal`, a float's worth at a time.
fn Ledger.pass_until(edit self, states: [Int], take sum: ExactSum, goal: F64) {
  sum.add(-goal)
  while sum.value() != 0.0 {
    time = -sum.value()
    @pass(states, time)
    sum.add(time)
  }
}

// The states that a site goes through have rates from 1 up to 2^62, in no order.
fn speed(site: Site<Int>, scales: [Scale; state_count]) -> Rate { 1 << scales[site.state] }
fn next_state(site: Site<Int>) -> Int { (site.state + 1) % state_count }

type Stage =
  | steps(u8)
  | pause
  | draw_afresh
  | hold(Scale)
  | speeds([Scale; state_count])
  | speed(Scale)
  | set_state(u8, State)

fn Ledger.go_through(
  edit self,
  edit simulation: Simulation<Int, Int, Stuck>,
  source: Stuck,
  stage: Stage,
) {
  total_before = simulation.total_rate()
  match stage {
    :steps(count) => for _ in 0..count {
      if simulation.total_rate() == 0 { break }
      @pass_until(simulation.states(), copy @waited, wait_for(source, simulation.total_rate()))
      _ = simulation.step()
      @waited = ExactSum.new()
    }
    :pause => if simulation.next_event_time() is some(next) and next > simulation.time * 1.000001 {
      simulation.run_until((simulation.time + next) / 2.0)
      @pass_until(simulation.states(), copy @clock, simulation.time)
    }
    :draw_afresh => {
      simulation.draw_afresh()
      @waited = ExactSum.new()
    }
    :hold(scale) => {
      simulation.replace_rules([])
      simulation.run_until(simulation.time * 1.5 + 3.0.powi(scale))
      @pass_until(simulation.states(), copy @clock, simulation.time)
    }
    :speeds(scales) => simulation.replace_rules([Rule.on_site("go", next_state, speed(_, scales))])
    :speed(scale) =>
      simulation.replace_rules([Rule.on_site("go", next_state, fixed(_, 1 << scale))])
    :set_state(site, state) => simulation.set_states([(Int(site) % sites, state)])
  }

  if stage is not :steps(_) and simulation.total_rate() != total_before { @waited = ExactSum.new() }
}

fn expect_exact_totals(bits: u64, stages: [Stage]) {
  source = Stuck { bits }
  var simulation = kinetic.start(Lattice.grid([:wrapped(sites)]), List.filled(sites, 0), [], source)
  var ledger = Ledger { clock: ExactSum.new(), waited: ExactSum.new(), time_in: Map() }
  for stage in stages {
    ledger.go_through(edit simulation, source, stage)
    for state, time in simulation.time_in_states() {
      expect last_places_apart(time, ledger.time_in.get(state)?.value() else 0.0) <= 4
    }
  }
}

test "each total is within a few last-place units of the exact one" (
  bits: u64,
  stages: [Stage; 20],
) {
  expect_exact_totals(bits, stages)
}

test "a few fast steps after a short hold add up" {
  expect_exact_totals(0, [:hold(0), :speed(60), :steps(18)])
}

test "a total that's too large for a float is infinite, and stays so" {
  var simulation = apart([0, 0], [], Stuck {})
  simulation.run_until(1e308)
  simulation.set_states([(0, 1)])
  simulation.run_until(1.5e308)
  simulation.set_states([(1, 1)])
  expect simulation.time_in_states() == Map.of_pairs([(0, F64.infinity()), (1, 1.5e308 - 1e308)])
}

// The two stretches, once they're rounded, add up to more than the largest float.
test "an empty state's total stays as it is, even at the last time that there is" {
  var simulation = apart([0, 1], [], Stuck {})
  simulation.set_states([(0, 1)])
  for (time, state) in [(3.0 * 2.0.powi(970), 2), (F64.max_value(), 3)] {
    simulation.run_until(time)
    simulation.set_states([(0, state)])
    expect simulation.time_in_states()[0] == 0.0 and simulation.time_in_states()[state] == 0.0
  }
}
