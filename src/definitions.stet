// The terms that the claims on a Simulation are written in. None of this runs in a user's program.

part of kinetic

// Nothing has happened yet, on just this lattice with these states and rules.
spec fn Simulation.is_start_of(self, lattice: Lattice, states: [S], rules: [Rule<S>]) -> Bool {
  identical(@run.board.lattice, lattice)
    and identical(@run.board.rules, rules)
    and has_states(@run.board, states)
    and @time == 0.0
    and @run.wait_began.time() == 0.0
    and @run.event_count == 0
    and @run.tallies.by_name.is_empty()
    and identical(@origin, @run)
    and @is_on_course()
}

// A change has been made at the other's present time, and the run's course starts again from it.
spec fn Simulation.is_change_of(self, before: Simulation<S, G, R>) -> Bool {
  identical(@time, before.time) and @run.is_change_of(before.run, before.now()) and @is_on_course()
}

// The event was possible on this board, and leaves these sites.
spec fn is_by_the_rules<S: Owned + Copy + Equal>(
  before: Board<S>,
  event: Event,
  after: [Site<S>],
) -> Bool {
  any fired: Candidate {
    (fired.rule, fired.site, fired.neighbor) == (event.rule, event.site, event.neighbor)
      and is_possible(before, fired)
      and is_outcome(before, fired, after)
  }
}

// The clock is at this time. If it was there already, nothing has fired since `before`. Otherwise
// each event that has fired was due by then, and the next one isn't.
spec fn Simulation.is_paused_at(self, before: Simulation<S, G, R>, time: F64) -> Bool {
  identical(@time, time)
    and identical(@origin, before.origin)
    and (if time == before.time { identical(@run, before.run) } else { not @run.is_due_by(time) })
    and (identical(@run, before.run) or @run.wait_began.time() <= time)
    and if before.is_on_course() {
      @is_on_course() and are_due(@origin, before.run.event_count, @run.event_count, time)
    }
}

// Each of the run's events from number `first` up to `end` is due by this time.
spec fn are_due<S: Owned + Copy + Equal, G: Owned + Copy + Key, R: Owned + Copy + Source>(
  origin: Run<S, G, R>,
  first: Int,
  end: Int,
  time: F64,
) -> Bool {
  first <= end and every count in first..end {
    origin.after_steps(count - origin.event_count) is some(run) and run.is_due_by(time)
  }
}

// Each time is finite, and none is before the one that it follows.
spec fn are_in_order(now: F64, times: [F64]) -> Bool {
  every at, time in times {
    time.is_finite() and time >= if at == 0 { now } else { times[at - 1] }
  }
}

// The snapshot holds just what asking the simulation for each of its parts would give.
spec fn is_snapshot_of<S: Owned + Copy + Equal, G: Owned + Copy + Key, R: Owned + Copy + Source>(
  snapshot: Snapshot<S, G>,
  simulation: Simulation<S, G, R>,
) -> Bool {
  identical(snapshot.time, simulation.time)
    and identical(snapshot.status, simulation.status())
    and has_states(simulation.run.board, snapshot.states)
    and identical(snapshot.tallies, simulation.tallies())
    and identical(snapshot.populations, simulation.populations())
    and identical(snapshot.time_in_states, simulation.time_in_states())
}

// The clock is at the latest time in either list. If both are empty, nothing has happened.
spec fn Simulation.is_at_end_of(
  self,
  before: Simulation<S, G, R>,
  changes: [(F64, Change<S>)],
  times: [F64],
) -> Bool {
  match (changes.last(), times.last()) {
    (none, none) => identical(self, before)
    (some(timed), none) => @time == timed.0
    (none, some(time)) => @time == time
    (some(timed), some(time)) => @time == if time < timed.0 { timed.0 } else { time }
  }
}

// What making the first `count` changes by hand, and then running to this time, leads to.
spec fn Simulation.by_hand(
  self,
  changes: [(F64, Change<S>)],
  count: Int,
  time: F64,
) -> Simulation<S, G, R>? {
  require 0 <= count <= changes.size

  paused(try @after_changes(changes, count), time)
}

// What running to each of the first `count` changes in turn, and making it, leads to.
spec fn Simulation.after_changes(
  self,
  changes: [(F64, Change<S>)],
  count: Int,
) -> Simulation<S, G, R>? {
  require 0 <= count <= changes.size

  if count == 0 { return self }
  (time, change) = changes[count - 1]
  before = try @after_changes(changes, count - 1)
  changed(try paused(before, time), change)
}

// The snapshot is the one that's taken by hand at this time, after just the changes that are due.
spec fn Simulation.gives_by_hand(
  self,
  changes: [(F64, Change<S>)],
  time: F64,
  snapshot: Snapshot<S, G>,
) -> Bool {
  any count in 0..=changes.size {
    (count == 0 or changes[count - 1].0 <= time)
      and (count == changes.size or time < changes[count].0)
      and if @by_hand(changes, count, time) is some(then) { is_snapshot_of(snapshot, then) }
  }
}

// A claim can't call a method that edits, so it calls this. It's none if the time is refused.
fn paused<S: Owned + Copy + Equal, G: Owned + Copy + Key, R: Owned + Copy + Source>(
  simulation: Simulation<S, G, R>,
  time: F64,
) -> Simulation<S, G, R>? {
  claim (result is not none) == (time.is_finite() and time >= simulation.time)
  claim if result is some(after) { after.is_paused_at(simulation, time) }

  var after = simulation
  after.run_until(time) catch _ { return none }
  after
}

// Like `paused`, for what a step reports and the run that it leaves.
fn stepped<S: Owned + Copy + Equal, G: Owned + Copy + Key, R: Owned + Copy + Source>(
  simulation: Simulation<S, G, R>,
) -> (Step, Run<S, G, R>)? {
  var after = simulation
  report = after.step()
  (report, after.run)
}

// Like `paused`, for a fresh draw.
fn drawn_afresh<S: Owned + Copy + Equal, G: Owned + Copy + Key, R: Owned + Copy + Source>(
  simulation: Simulation<S, G, R>,
) -> Simulation<S, G, R>? {
  var after = simulation
  after.draw_afresh()
  after
}

// Like `paused`, for the call that makes this change by hand.
fn changed<S: Owned + Copy + Equal, G: Owned + Copy + Key, R: Owned + Copy + Source>(
  simulation: Simulation<S, G, R>,
  change: Change<S>,
) -> Simulation<S, G, R>? {
  var after = simulation
  match change {
    :replace_rules(rules) => after.replace_rules(rules)
    :replace_rule(position, rule) => after.replace_rule(position, rule) catch _ { return none }
    :set_states(states) => after.set_states(states) catch _ { return none }
  }

  after
}
