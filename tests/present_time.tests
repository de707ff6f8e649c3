// Checks that running to the time that the clock already shows fires nothing, even when a wait is
// too short to move the clock. A step fires that event, and so does running to any later time.

import kinetic { Event, Lattice, Rule, Simulation, Snapshot, Source, Status, fixed }
import random
import ./helpers { Dice, Shaker, Stuck, apart, convert, land, leaking, on_a_ring }

// The ways to look at a run, or to run it, without moving its clock.
type Glance = nothing | ask | pause | snapshot | two_snapshots | schedule | schedule_with_change

fn stay_put<R: Owned + Copy + Source>(edit simulation: Simulation<Int, Int, R>, glance: Glance) {
  now = simulation.time
  match glance {
    :nothing => {}
    :ask => _ = simulation.next_event()
    :pause => simulation.run_until(now)
    :snapshot => _ = simulation.snapshots_at([now])
    :two_snapshots => _ = simulation.snapshots_at([now, now])
    :schedule => _ = simulation.run_schedule([], [now])
    :schedule_with_change => _ = simulation.run_schedule([(now, :set_states([]))], [now])
  }
}

// At time 1, a change starts a wait that's too short to move the clock.
fn hurried(sites: Size) -> Simulation<Int, Int, Stuck> {
  var simulation = apart(List.filled(sites, 0), [], Stuck {})
  simulation.run_until(1.0)
  simulation.replace_rules([land(1 << 62)])
  simulation
}

test "an event at the clock's own time waits for a later time, and can be called off" {
  var simulation = hurried(1)
  stay_put(edit simulation, each(Glance.all))
  expect simulation.states() == [0] and simulation.event_count() == 0
  expect simulation.next_event_time() == 1.0

  var called_off = copy simulation
  called_off.replace_rules([])
  called_off.run_until(1.5)
  expect called_off.states() == [0]

  simulation.run_until(each(1.5, 1.0 + F64.epsilon()))
  expect simulation.states() == [1] and simulation.status() == :frozen(1.0)
}

test "an event at the clock's own time is shown, before and after running to that time" {
  var simulation = hurried(1)
  event = Event { time: 1.0, rule: 0, site: 0, neighbor: none }
  expect simulation.next_event() == event

  simulation.run_until(1.0)
  expect simulation.next_event() == event and simulation.step() == :fired(event)
}

test "steps fire the events at the clock's own time, one by one" {
  var simulation = hurried(3)
  for count in 1..=3 {
    expect simulation.step() is :fired(event) and event.time == 1.0

    simulation.run_until(1.0)
    expect simulation.event_count() == count
  }

  expect simulation.states() == [1, 1, 1]
}

test "after a step, running to the clock's own time fires nothing, and a later time does" {
  var simulation = hurried(3)
  _ = simulation.step()
  expect simulation.states() == [0, 1, 0] and simulation.time == 1.0

  simulation.run_until(1.0)
  expect simulation.snapshots_at([1.0])[0].states == [0, 1, 0]
  expect simulation.states() == [0, 1, 0] and simulation.event_count() == 1

  simulation.run_until(1.5)
  expect simulation.states() == [1, 1, 1]
}

test "after a step and any kind of change, running to the clock's own time fires nothing" {
  var simulation = apart([0], [land(), convert("fade", 2, 3, rate: 1 << 62)], Stuck {})
  _ = simulation.step()
  match each("rules", "rule", "states") {
    "rules" => simulation.replace_rules([convert("fade", 1, 3, rate: 1 << 62)])
    "rule" => simulation.replace_rule(1, convert("fade", 1, 3, rate: 1 << 62))
    else => simulation.set_states([(0, 2)])
  }

  simulation.run_until(simulation.time)
  expect simulation.event_count() == 1 and simulation.next_event_time() == simulation.time
}

test "after a change that keeps the total rate, running to the clock's own time fires nothing" {
  fade = convert("fade", 0, 2, rate: 1 << 62)
  var simulation = hurried(2)
  simulation.replace_rules([fade])
  simulation.run_until(1.0)
  expect simulation.states() == [0, 0]

  _ = simulation.step()
  simulation.replace_rules([fade])
  simulation.run_until(1.0)
  expect simulation.states() == [0, 2]

  simulation.run_until(1.0 + F64.epsilon())
  expect simulation.states() == [2, 2]
}

test "a schedule fires nothing before a change at the clock's own time" {
  var simulation = hurried(3)
  _ = simulation.step()
  snapshots = simulation.run_schedule([(1.0, :replace_rules([]))], [1.0, 2.0])
  expect snapshots.map(snapshot => (snapshot.states, snapshot.status, snapshot.tallies["land"]))
    == List.filled(2, ([0, 1, 0].list(), Status.frozen(1.0), 1))
}

// A film of 5,000 atoms is held until this time, and then they start to hop.
fn warmed_film(hold: F64) -> Simulation<Int, Int> {
  surface = Lattice.grid([:wrapped(100), :wrapped(100)])
  states: List<Int> = List.filled_by(surface.size, site => site % 2)
  var film = kinetic.start(surface, states, [], random.new(1))
  film.run_until(hold)
  film.replace_rules([Rule.hop("hop", 0, fixed(_, 1_000_000_000))])
  film
}

test "a film that's warmed after a day, stepped once and frozen has had one event" {
  var film = warmed_film(86_400.0)
  _ = film.step()
  stay_put(edit film, each(Glance.all))
  film.replace_rules([])
  expect film.status() == :frozen(86_400.0) and film.event_count() == 1
}

// README.md gives this count. Only the total rate matters, so one site stands in for the film.
test "at ordinary rates, the next event's time is often the clock's own" {
  total = Int(warmed_film(600.0).total_rate())
  stuck = List.filled_by(1000, seed => seed).count(seed => {
    var site = apart([0], [], random.new(seed))
    site.run_until(600.0)
    site.replace_rules([land(total)])
    site.next_event_time() == site.time
  })

  expect stuck == 415
}

type Move = step | advance | draw_afresh | stop | hurry | refill(u8)

// The particles leave so fast that their waits seldom move the clock.
fn hurrying() -> List<Rule<Int>> { [convert("leave", 1, 0, rate: 1 << 58)] }

// Returns how the run stood after each move, and the next number that the port would give.
fn course(seed: u32, moves: [(Glance, Move)]) -> (List<Snapshot<Int, Int>>, u64) {
  with Dice = Shaker { rng: random.new(seed) } {
    var simulation = on_a_ring(leaking()), snapshots = List<Snapshot<Int, Int>>()
    for (glance, move) in moves {
      stay_put(edit simulation, glance)
      match move {
        :step => _ = simulation.step()
        :advance => simulation.run_until(simulation.time + 0.1)
        :draw_afresh => simulation.draw_afresh()
        :stop => simulation.replace_rules([])
        :hurry => simulation.replace_rules(hurrying())
        :refill(site) => simulation.set_states([(Int(site % 8), 1)])
      }

      snapshots.push(simulation.snapshot())
    }

    // This uses up any numbers that were taken early.
    simulation.set_states([(0, 1)])
    simulation.replace_rules(hurrying())
    while simulation.step() is :fired(_) {}
    (snapshots, Dice.roll())
  }
}

test "looking at the present moment never changes what follows, at any speed" (
  seed: u32,
  moves: [(Glance, Move); 30],
) {
  expect course(seed, moves) == course(seed, moves.map(((_, move)) => (Glance.nothing, move)))
}
