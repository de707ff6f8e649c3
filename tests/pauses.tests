// Checks that pauses, snapshots and asking for the next event don't change a run whose numbers come
// from a port. A copy of such a source shares its numbers, so even one that's taken from a copy is
// missed by the run.

import kinetic { Change, Rule, Snapshot, fixed }
import random
import ./helpers { Dice, Shaker, leaking, on_a_ring }

test "a run from a port ends the same way, with or without stops"
    with Dice = Shaker { rng: random.new(1) } {
  var simulation = on_a_ring([Rule.hop("hop", 0, fixed(_, 10))])
  stops = [1.0, 2.0, 3.0, 4.0, 5.0]
  match each("straight", "pauses", "snapshots") {
    "straight" => simulation.run_until(5.0)
    "pauses" => for time in stops { simulation.run_until(time) }
    else => _ = simulation.snapshots_at(stops)
  }

  expect simulation.states() == [0, 1, 0, 0, 0, 0, 1, 1] and simulation.event_count() == 225
}

type Call = pause(u8) | snapshots(u8, u8) | look | ask | step

fn later(time: F64, ticks: u8) -> F64 { time + F64(ticks) / 500.0 }

// Makes these calls, and then runs on until the lattice has long been frozen. Returns how the run
// ended, and the next number that the port would give.
fn ending(seed: u32, calls: [Call]) -> (Snapshot<Int, Int>, u64) {
  with Dice = Shaker { rng: random.new(seed) } {
    var simulation = on_a_ring(leaking())
    for call in calls {
      now = simulation.time
      match call {
        :pause(ticks) => simulation.run_until(later(now, ticks))
        :snapshots(first, second) => {
          _ = simulation.snapshots_at([later(now, first), later(later(now, first), second)])
        }
        :look => {
          _ = (simulation.snapshot(), simulation.next_event_time(), simulation.state(0))
          _ = (simulation.candidates(), simulation.total_rate(), simulation.event_count())
        }
        :ask => _ = simulation.next_event()
        :step => _ = simulation.step()
      }
    }

    while simulation.step() is :fired(_) {}
    simulation.run_until(1e9)
    (simulation.snapshot(), Dice.roll())
  }
}

test "whatever is done on the way, a run takes the same numbers from a port as plain steps" (
  seed: u32,
  calls: List<Call>,
) {
  expect ending(seed, calls) == ending(seed, [])
}

// Refills the ring, freezes it, wakes it with faster hops, and then lets the particles leave again.
fn stages() -> List<(F64, Change<Int>)> {
  [
    (0.2, :set_states([(0, 1), (4, 1)])),
    (0.4, :replace_rules([])),
    (0.6, :replace_rules([Rule.hop("hop", 0, fixed(_, 9))])),
    (0.6, :replace_rule(0, Rule.hop("hop", 0, fixed(_, 20)))),
    (0.8, :replace_rules(leaking())),
  ]
}

fn staged_ending(seed: u32, times: [F64]) -> (Snapshot<Int, Int>, u64) {
  with Dice = Shaker { rng: random.new(seed) } {
    var simulation = on_a_ring(leaking())
    _ = simulation.run_schedule(stages(), times)
    simulation.run_until(1e9)
    (simulation.snapshot(), Dice.roll())
  }
}

test "snapshots between changes take no numbers from a port" (seed: u32, ticks: List<u8>) {
  times = ticks.sorted().map(tick => F64(tick / 10) / 20.0)
  expect staged_ending(seed, times) == staged_ending(seed, [])
}

test "asking before a change doesn't alter a run from a port" (seed: u32, asks: [Bool; 5]) {
  expected = staged_ending(seed, [])
  with Dice = Shaker { rng: random.new(seed) } {
    var simulation = on_a_ring(leaking())
    for at, stage in stages() {
      simulation.run_until(stage.0)
      if asks[at] { _ = simulation.next_event() }
      _ = simulation.run_schedule([stage], [])
    }

    simulation.run_until(1e9)
    expect (simulation.snapshot(), Dice.roll()) == expected
  }
}

test "with numbers from a port, the event that's shown outlasts a pause, and fires" (seed: u32) {
  with Dice = Shaker { rng: random.new(seed) } {
    var simulation = on_a_ring(leaking())
    while simulation.next_event() is some(event) {
      _ = simulation.snapshots_at([(simulation.time + event.time) / 2.0])
      expect simulation.next_event() == event and simulation.step() == :fired(event)
    }

    expect simulation.tallies()["leave"] == 3
  }
}
