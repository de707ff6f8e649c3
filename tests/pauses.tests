// Checks pauses and snapshots, and that neither they nor asking for the next event change a run.

import kinetic { BadTime, Change, Lattice, Rule, Simulation, Snapshot, fixed }
import random
import ./helpers { Dice, Shaker, Spot, apart, land, leaking, on_a_ring }

// Atoms hop around a ring until they've all evaporated, which takes until about time 3.
fn evaporation(seed: u32) -> Simulation<Spot, Spot> {
  events: List<Rule<Spot>> = [
    Rule.hop("hop", :bare, fixed(_, 4)),
    Rule.convert("evaporate", :atom, :bare, fixed(_, 1)),
  ]

  states = List.filled_by(20, site => Spot.all[site % 2])
  kinetic.start(Lattice.grid([:wrapped(20)]), states, events, random.new(seed))
}

test "a snapshot shows what plain steps had done by its time" (seed: u32, ticks: List<u8>) {
  var watched = evaporation(seed), plain = evaporation(seed)
  for snapshot in watched.snapshots_at(ticks.sorted().map(tick => F64(tick) / 50.0)) {
    while plain.next_event_time() is some(next) and next <= snapshot.time { _ = plain.step() }
    expect snapshot.states == plain.states() and snapshot.tallies == plain.tallies()
    expect snapshot.status == plain.status()
  }

  // The rest of the run is the same too.
  while plain.step() is :fired(event) { expect watched.step() == :fired(event) }
  expect watched.step() == :frozen

  // So are its totals, to the last bit.
  watched.run_until(100.0)
  plain.run_until(100.0)
  expect watched.snapshot() == plain.snapshot()
}

test "an event at exactly the time of a snapshot is in it" {
  var simulation = apart([0, 0], [land()], random.new(1))
  time = simulation.next_event_time() else panic("it isn't frozen")
  snapshots = simulation.snapshots_at([0.0, F64.from_bits(time.bits() - 1), time, time])
  expect snapshots.map(snapshot => snapshot.tallies["land"]) == [0, 0, 1, 1]
}

test "the clock runs on after the lattice freezes" {
  var simulation = apart([0, 0, 0], [land()], random.new(1))
  var stepped = copy simulation
  while stepped.step() is :fired(_) {}

  simulation.run_until(1e300)
  expect simulation.time == 1e300 and simulation.status() == :frozen(stepped.time)
  expect simulation.next_event_time() is none
}

test "a time in the past, or one that isn't finite, is refused before anything runs" {
  var simulation = evaporation(1)
  simulation.run_until(0.5)
  before = simulation.snapshot()

  time = each(0.25, -1.0, F64.infinity(), 0.0 / 0.0)
  expect simulation.run_until(time) fails BadTime { .. }
  expect simulation.snapshots_at([time]) fails BadTime { .. }
  expect simulation.snapshots_at([1.0, time]) fails BadTime { .. }
  expect simulation.snapshots_at([2.0, 1.0]) fails BadTime { .. }
  expect simulation.snapshots_at([]) == [] and simulation.snapshot() == before
}

test "a time that's out of order is explained" {
  var simulation = apart([0], [land()], random.new(1)), message = ""
  _ = simulation.snapshots_at([2.0, 1.5]) catch e { message = "{e}" }
  expect message == "can't run until 1.5: it has to be a finite time from 2 on"

  simulation.run_until(0.75)
  simulation.run_until(0.25) catch e { message = "{e}" }
  expect message == "can't run until 0.25: it has to be a finite time from 0.75 on"
}

// The rest take their numbers from a port. A copy of such a source shares its numbers, so even one
// that's taken from a copy is missed by the run.

test "a run from a port ends the same way, with or without stops"
    with Dice = Shaker { rng: random.new(1) } {
  var simulation = on_a_ring([Rule.hop("hop", 0, fixed(_, 10))])
  stops = [1.0, 2.0, 3.0, 4.0, 5.0]
  match each("straight", "pauses", "snapshots") {
    "straight" => simulation.run_until(5.0)
    "pauses" => for time in stops { simulation.run_until(time) }
    else => _ = simulation.snapshots_at(stops)
  }

  expect simulation.states() == [0, 1, 0, 0, 0, 0, 1, 1] and simulation.event_count() == 225
}

type Call = pause(u8) | snapshots(u8, u8) | look | ask | step

fn later(time: F64, ticks: u8) -> F64 { time + F64(ticks) / 500.0 }

// Makes these calls, and then runs on until the lattice has long been frozen. Returns how the run
// ended, and the next number that the port would give.
fn ending(seed: u32, calls: [Call]) -> (Snapshot<Int, Int>, u64) {
  with Dice = Shaker { rng: random.new(seed) } {
    var simulation = on_a_ring(leaking())
    for call in calls {
      now = simulation.time
      match call {
        :pause(ticks) => simulation.run_until(later(now, ticks))
        :snapshots(first, second) => {
          _ = simulation.snapshots_at([later(now, first), later(later(now, first), second)])
        }
        :look => {
          _ = (simulation.snapshot(), simulation.next_event_time(), simulation.state(0))
          _ = (simulation.candidates(), simulation.total_rate(), simulation.event_count())
        }
        :ask => _ = simulation.next_event()
        :step => _ = simulation.step()
      }
    }

    while simulation.step() is :fired(_) {}
    simulation.run_until(1e9)
    (simulation.snapshot(), Dice.roll())
  }
}

test "whatever is done on the way, a run takes the same numbers from a port as plain steps" (
  seed: u32,
  calls: List<Call>,
) {
  expect ending(seed, calls) == ending(seed, [])
}

// Refills the ring, freezes it, wakes it with faster hops, and then lets the particles leave again.
fn stages() -> List<(F64, Change<Int>)> {
  [
    (0.2, :set_states([(0, 1), (4, 1)])),
    (0.4, :replace_rules([])),
    (0.6, :replace_rules([Rule.hop("hop", 0, fixed(_, 9))])),
    (0.6, :replace_rule(0, Rule.hop("hop", 0, fixed(_, 20)))),
    (0.8, :replace_rules(leaking())),
  ]
}

fn staged_ending(seed: u32, times: [F64]) -> (Snapshot<Int, Int>, u64) {
  with Dice = Shaker { rng: random.new(seed) } {
    var simulation = on_a_ring(leaking())
    _ = simulation.run_schedule(stages(), times)
    simulation.run_until(1e9)
    (simulation.snapshot(), Dice.roll())
  }
}

test "snapshots between changes take no numbers from a port" (seed: u32, ticks: List<u8>) {
  times = ticks.sorted().map(tick => F64(tick / 10) / 20.0)
  expect staged_ending(seed, times) == staged_ending(seed, [])
}

test "asking before a change doesn't alter a run from a port" (seed: u32, asks: [Bool; 5]) {
  expected = staged_ending(seed, [])
  with Dice = Shaker { rng: random.new(seed) } {
    var simulation = on_a_ring(leaking())
    for at, stage in stages() {
      simulation.run_until(stage.0)
      if asks[at] { _ = simulation.next_event() }
      _ = simulation.run_schedule([stage], [])
    }

    simulation.run_until(1e9)
    expect (simulation.snapshot(), Dice.roll()) == expected
  }
}

test "with numbers from a port, the event that's shown outlasts a pause, and fires" (seed: u32) {
  with Dice = Shaker { rng: random.new(seed) } {
    var simulation = on_a_ring(leaking())
    while simulation.next_event() is some(event) {
      _ = simulation.snapshots_at([(simulation.time + event.time) / 2.0])
      expect simulation.next_event() == event and simulation.step() == :fired(event)
    }

    expect simulation.tallies()["leave"] == 3
  }
}
