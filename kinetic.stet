// Runs local events on a lattice in continuous time, by kinetic Monte Carlo.
//
// Every call on a Simulation is here, in this order: starting it, running its clock, reading it,
// looking ahead, and changing its conditions. The calls that make a Lattice are in
// src/lattice.stet, and those that make a Rule are in src/rules.stet.
//
// A call begins with its claims, which say what's proved of it, and its code follows them. Their
// terms are defined in src/definitions.stet.

pub module

part src/definitions, src/schedules

import random
import ./src/board { Board, are_set, are_sites, has_no_events, has_states, is_outcome, is_possible }
import ./src/chance
import ./src/conditions { are_possible, check_changes, check_position, check_sites, rules_after }
import ./src/directions
import ./src/instant { Instant }
import ./src/lattice
import ./src/rules
import ./src/run { Run }

pub type Lattice = lattice.Lattice
pub type Axis = lattice.Axis
pub type BadNeighbor = lattice.BadNeighbor
pub type Directions = directions.Directions

pub type Rate = rules.Rate
pub type Rule<S: Owned> = rules.Rule<S>
pub type Site<S: Owned> = rules.Site<S>
pub type Pair<S: Owned> = rules.Pair<S>

pub type Change<S: Owned> = conditions.Change<S>
pub type BadChange = conditions.BadChange
pub type ChangeProblem = conditions.ChangeProblem
pub type BadPosition = conditions.BadPosition
pub type BadSite = conditions.BadSite

pub type Candidate = board.Candidate
pub trait Source = chance.Source

// A rate that's the same everywhere. Pass it to a rule as `fixed(_, 5)`.
pub fn fixed<Place>(_place: Place, rate: Rate) -> Rate { rate }

// A lattice whose sites have states of type S, with its rules, its clock and its random numbers.
// Time is added up by groups of type G, which are the states themselves unless `start_grouped` made
// it.
pub type Simulation<S: Owned + Copy + Equal, G: Owned + Copy + Key, R: Owned + Copy + Source = random.Rng> {
  run: Run<S, G, R>,

  // What the clock shows. After a pause, that may be later than the run's latest event.
  pub readonly time: F64,

  // The run as it was at the start, or just after the latest change, fresh draw or `next_event`.
  // Only proofs have this. The run's *course* is where plain steps lead from there.
  origin: ProofOnly<Run<S, G, R>>,
}
  // It starts on course, and no pause or snapshot takes it off. This isn't a claim on every value,
  // since a user's release would have to prove that of their source, and can't if it uses a port.
  claim every method {
    if (old self).is_on_course() { @is_on_course() }
  }

  // Only a change or a fresh draw sets a new course, from a new origin, and only a change replaces
  // a rule. `next_event` moves the origin too, since it takes numbers early, but it claims that the
  // course is the same. `follow_schedule` and `make_change` do `run_schedule`'s work.
  claim every method except [
    replace_rules,
    replace_rule,
    set_states,
    run_schedule,
    follow_schedule,
    make_change,
    draw_afresh,
    next_event,
  ] { identical(@origin, old @origin) }
  claim every method except [
    replace_rules,
    replace_rule,
    run_schedule,
    follow_schedule,
    make_change,
  ] { @run.has_setup_of(old @run) }

  // It keeps the lattice and the groups that it started with.
  claim every method {
    identical(@run.board.lattice, old @run.board.lattice)
      and identical(@run.grouping, old @run.grouping)
  }

// The run is just where plain steps from its origin would have put it.
spec fn Simulation.is_on_course(self) -> Bool {
  identical(some(@run), @origin.after_steps(@run.event_count - @origin.event_count))
}

// An event that has fired, or is about to. `rule` is a position in the list of rules that was then
// in force, and `neighbor` is the second site of a rule on pairs.
pub data Event { time: F64, rule: Size, site: Size, neighbor: Size? }

pub type Step = fired(Event) | frozen

// A frozen lattice has no possible events, and has had none since the event or change that froze
// it.
pub type Status = running | frozen(since: F64)

// The lattice at one moment, and what had happened up to then.
pub data Snapshot<S: Owned, G: Owned + Key> {
  time: F64,
  status: Status,
  states: List<S>,
  tallies: Map<Text, Int>,
  populations: Map<G, Int>,
  time_in_states: Map<G, F64>,
}

// A time that isn't finite, or is before the earliest that the clock could still stop at.
pub data BadTime { time: F64, earliest: F64 }

BadTime is Shown {
  fn text(self) -> Text {
    "can't run until {@time}: it has to be a finite time from {@earliest} on"
  }
}

pub data WrongStateCount { sites: Size, states: Size }

WrongStateCount is Shown {
  fn text(self) -> Text {
    "the lattice needs {@sites.with_noun("state", "states")}, one for each site, and got {@states}"
  }
}

// Starting

// Starts a simulation at time 0, with one state for each site.
pub fn start<S: Owned + Copy + Key, R: Owned + Copy + Source>(
  take lattice: Lattice,
  states: [S],
  take rules: List<Rule<S>>,
  take source: R,
) -> Simulation<S, S, R> fails WrongStateCount {
  claim fails == (states.size != old lattice.size)
  claim if succeeds { result.is_start_of(old lattice, states, old rules) }
  claim if succeeds {
    every state: S { identical(result.run.grouping.of(state), state) }
  }

  start_grouped(lattice, states, rules, source, itself)
}

fn itself<S: Copy>(state: S) -> S { state }

// Like `start`, but it counts sites and adds up time by groups of states. It's for states that
// can't be a Map's keys, such as floats, or that have too many values to keep a total for each.
pub fn start_grouped<S: Owned + Copy + Equal, G: Owned + Copy + Key, R: Owned + Copy + Source>(
  take lattice: Lattice,
  states: [S],
  take rules: List<Rule<S>>,
  take source: R,
  take group_of: fn(S) -> G,
) -> Simulation<S, G, R> fails WrongStateCount {
  claim fails == (states.size != old lattice.size)
  claim if succeeds { result.is_start_of(old lattice, states, old rules) }

  // This is reported as empty in a program that only calls `start`, but not in the library.
  claim if succeeds {
    every state: S {
      identical(result.run.grouping.of(state), (old group_of)(state))
    }
  }

  if states.size != lattice.size {
    fail WrongStateCount { sites: lattice.size, states: states.size }
  }

  run = Run.new(Board.new(lattice, states, rules), group_of, source)
  Simulation { origin: proof_only(run), run, time: 0.0 }
}

// Running the clock

// Moves the clock to the next event, and fires it. A frozen lattice is left as it is.
pub fn Simulation.step(edit self) -> Step {
  claim (result is :frozen) == has_no_events(old @run.board)
  claim match result {
    :fired(event) => is_by_the_rules(old @run.board, event, @run.board.sites)
    :frozen => identical(self, old self)
  }

  claim if result is :fired(event) {
    identical((old self).next_event_time(), some(event.time))
      and identical(@time, event.time)
      and @event_count() == (old self).event_count() + 1
      and @run.tallies.has_one_more_than(old @run.tallies, event.rule)
  }

  if @run.wait is none { return :frozen }

  Candidate { rule, site, neighbor, .. } = @run.step()
  @time = @run.wait_began.time()
  :fired(Event { time: @time, rule, site, neighbor })
}

// Fires every event up to and including this time, and stops the clock there, even if the lattice
// froze earlier. But running to the time that the clock already shows fires nothing, even if the
// wait is too short to move the clock.
pub fn Simulation.run_until(edit self, time: F64) fails BadTime {
  claim succeeds == (time.is_finite() and time >= old @time)
  claim if fails { identical(self, old self) } else { @is_paused_at(old self, time) }
  claim if @time == old @time { identical(@run, old @run) }

  check_time(time, @time)
  while time > @time and @run.has_event_by(time) {
    // Only plain steps are taken, so stopping here can't change the run.
    invariant if (old self).is_on_course() {
      @is_on_course() and are_due(@origin, old @run.event_count, @run.event_count, time)
    }

    _ = @run.step()
  }

  @time = time
}

// Runs to each of these times in turn, and takes a snapshot there. If the times aren't in order, it
// fails before it runs anything.
pub fn Simulation.snapshots_at(edit self, times: [F64]) -> List<Snapshot<S, G>> fails BadTime {
  claim succeeds == are_in_order(old @time, times)
  claim if fails { identical(self, old self) }
  claim if succeeds {
    result.size == times.size and every at, time in times { result[at].time == time }
  }

  // Each is the snapshot that running straight to its time would give, with no others on the way.
  claim if succeeds and (old self).is_on_course() {
    every at, time in times {
      if paused(old self, time) is some(then) { is_snapshot_of(result[at], then) }
    }
  }

  claim if succeeds {
    if times.last() is some(last) {
      @is_paused_at(old self, last)
    } else {
      identical(self, old self)
    }
  }

  check_times(times, @time)

  var snapshots = List<Snapshot<S, G>>()
  for at, time in times {
    invariant snapshots.size == at and identical(@origin, old @origin)
    invariant if at > 0 { @time >= old @time }
    invariant if at == 0 {
      identical(self, old self)
    } else {
      @is_paused_at(old self, times[at - 1])
    }

    invariant if (old self).is_on_course() {
      every done in 0..at {
        if paused(old self, times[done]) is some(then) { is_snapshot_of(snapshots[done], then) }
      }
    }

    prove time.is_finite() and time >= @time
    @run_until(time)
    prove @is_paused_at(old self, time)
    prove if (old self).is_on_course() and paused(old self, time) is some(then) {
      identical(then, self)
    }

    snapshots.push(@snapshot())
  }

  snapshots
}

fn check_time(time: F64, earliest: F64) fails BadTime {
  if not (time.is_finite() and time >= earliest) { fail BadTime { time, earliest } }
}

fn check_times(times: [F64], now: F64) fails BadTime {
  for at, time in times {
    check_time(time, if at == 0 { now } else { times[at - 1] })
  }
}

// The clock's present moment. At an event, `time` is rounded, and may be slightly before the
// event's own instant, so this gives that instant.
fn Simulation.now(self) -> Instant {
  if @time > @run.wait_began.time() { Instant.at(@time) } else { @run.wait_began }
}

// Reading the lattice and the books

// Returns the lattice as it is now, and what has happened so far. It fires nothing.
pub fn Simulation.snapshot(self) -> Snapshot<S, G> {
  claim is_snapshot_of(result, self)

  Snapshot {
    time: @time,
    status: @status(),
    states: @states(),
    tallies: @tallies(),
    populations: @populations(),
    time_in_states: @time_in_states(),
  }
}

// Returns whether any event is possible, and if none is, since when.
pub fn Simulation.status(self) -> Status {
  claim (result is :frozen(_)) == has_no_events(@run.board)
  claim if result is :frozen(since) { identical(since, @run.wait_began.time()) }

  if @run.wait is none { :frozen(@run.wait_began.time()) } else { :running }
}

// Returns this site's present state. It panics if there's no such site.
pub fn Simulation.state(self, site: Int) -> read S {
  require 0 <= site < @run.board.sites.size

  claim identical(result, @run.board.sites[site].state)

  @run.board.sites[site].state
}

// Returns every site's present state, in order.
pub fn Simulation.states(self) -> List<S> {
  claim has_states(@run.board, result)

  @run.board.sites.map(site => site.state)
}

// Lists the events that are possible now, in order of their rules and then their sites.
pub fn Simulation.candidates(self) -> List<Candidate> {
  claim every event: Candidate { result.has(event) == is_possible(@run.board, event) }
  claim result.sum(event => event.rate) == @run.board.trees.sum(tree => tree.total)

  @run.board.candidates()
}

// Returns the sum of the rates of the events that are possible now.
pub fn Simulation.total_rate(self) -> i128 {
  claim result == @run.board.trees.sum(tree => tree.rates.sum())

  @run.board.total_rate()
}

// Returns how many events have fired in all.
pub fn Simulation.event_count(self) -> Size { @run.event_count }

// Returns how many events have fired, by the names of their rules. Rules that share a name share a
// tally, which outlasts them. The names are in the order that they first appeared.
pub fn Simulation.tallies(self) -> Map<Text, Int> {
  claim every name: Text {
    result.has(name) == @run.tallies.has(name, @run.board.rules)
      and (result.get(name) else 0) == @run.tallies.of(name, @run.board.rules)
  }

  // No event is left out, or counted twice.
  claim result.values().sum() == @event_count()

  @run.tallies.all(@run.board.rules)
}

// Returns how many sites are now in each state that any site has ever been in.
pub fn Simulation.populations(self) -> Map<G, Int> {
  claim every group: G {
    (result.get(group) else 0)
      == @run.board.sites.count(site => @run.grouping.of(site.state) == group)
  }

  @run.occupancy.counts()
}

// Returns the time spent so far in each state that any site has been in, added up over the sites.
pub fn Simulation.time_in_states(self) -> Map<G, F64> { @run.occupancy.times(@now()) }

// Looking ahead

// Returns when the next event will fire, or none if the lattice is frozen. That may be the time
// that the clock already shows, and running to it would then fire nothing, so step instead.
pub fn Simulation.next_event_time(self) -> F64? {
  claim (result is none) == has_no_events(@run.board)

  @run.wait?.end.time()
}

// Returns what a step would report, without firing it, or none if the lattice is frozen. It takes
// the numbers that pick the event early, and holds them, so asking never changes the run. If you
// make a change because of what it shows, call `draw_afresh` too.
pub fn Simulation.next_event(edit self) -> Event? {
  claim (result is none) == has_no_events(@run.board)
  claim identical(@time, old @time) and @run.differs_only_in_source(old @run)
  claim if result is none { identical(self, old self) }

  // A step reports this event, and leaves the run just where it would have without the question.
  claim if result is some(event) and stepped(self) is some((report, _)) {
    identical(report, Step.fired(event))
  }

  claim if stepped(self) is some(asked) and stepped(old self) is some(unasked) {
    identical(asked, unasked)
  }

  // A fresh draw does the same with or without the question.
  claim if drawn_afresh(self) is some(asked) and drawn_afresh(old self) is some(unasked) {
    identical(asked, unasked)
  }

  time = try @next_event_time()
  Candidate { rule, site, neighbor, .. } = @run.peek()
  @origin = proof_only(@run)
  Event { time, rule, site, neighbor }
}

// Throws away the present wait, and the two numbers that would pick the next event, whether or not
// it has been shown. Unless the lattice is frozen, a new wait starts at the clock's present time.
pub fn Simulation.draw_afresh(edit self) {
  claim identical(@time, old @time) and @run.is_fresh_draw_of(old @run, (old self).now())
  claim @is_on_course()

  // So `Run.forgets_what_was_shown` applies to it.
  claim if (old @run).drawn_afresh((old self).now()) is some(then) { identical(@run, then) }

  @run.draw_afresh(@now())
  @origin = proof_only(@run)
}

// Changing the conditions

// Replaces all the rules, at the clock's present time.
pub fn Simulation.replace_rules(edit self, take rules: List<Rule<S>>) {
  claim identical(@run.board.rules, old rules) and identical(@run.board.sites, old @run.board.sites)
  claim @is_change_of(old self)

  @run.replace_rules(rules, @now())
  @origin = proof_only(@run)
}

// Replaces the rule at this position, at the clock's present time. No other rule's rates are looked
// up again.
pub fn Simulation.replace_rule(edit self, position: Int, take rule: Rule<S>) fails BadPosition {
  claim succeeds == (0 <= position < old @run.board.rules.size)
  claim if fails { identical(self, old self) } else { @is_change_of(old self) }
  claim if succeeds {
    identical(@run.board.rules, (old @run.board.rules).with_item_at(position, old rule))
      and identical(@run.board.sites, old @run.board.sites)
  }

  check_position(position, @run.board.rules.size)
  @run.replace_rule(position, rule, @now())
  @origin = proof_only(@run)
}

// Gives each of these sites its state, all at once, at the clock's present time. If a site is
// listed twice, the last one wins.
pub fn Simulation.set_states(edit self, states: [(Int, S)]) fails BadSite {
  claim succeeds == are_sites(states, old @run.board.sites.size)
  claim if fails { identical(self, old self) } else { @is_change_of(old self) }
  claim if succeeds { are_set(old @run.board.sites, states, @run.board.sites) }

  check_sites(states, @run.board.sites.size)
  @run.set_states(states, @now())
  @origin = proof_only(@run)
}

// Makes each change at its time, and takes a snapshot at each of `times`. Each list has to be in
// order. At a shared time, the events that are due come first, then the changes, and then the
// snapshots. If any part is refused, it fails before it runs anything.
pub fn Simulation.run_schedule(
  edit self,
  changes: [(F64, Change<S>)],
  times: [F64],
) -> List<Snapshot<S, G>> fails BadTime | BadChange {
  spec are_times_good =
    are_in_order(old @time, changes.map(timed => timed.0)) and are_in_order(old @time, times)

  claim (fails BadTime) == not are_times_good
  claim succeeds
    == (are_times_good
      and are_possible(changes, old @run.board.sites.size, old @run.board.rules.size))

  claim if fails { identical(self, old self) }
  claim if succeeds {
    result.size == times.size and every at, time in times { result[at].time == time }
  }

  claim if succeeds { @is_at_end_of(old self, changes, times) }

  // Each snapshot, and the end, are what making the changes by hand would give, with no other
  // snapshots on the way.
  claim if succeeds and (old self).is_on_course() {
    every at, time in times { (old self).gives_by_hand(changes, time, result[at]) }
  }

  claim if succeeds and (old self).is_on_course() and changes.size + times.size > 0 {
    if (old self).by_hand(changes, changes.size, @time) is some(then) { identical(self, then) }
  }

  @follow_schedule(changes, times)  // This is in src/schedules.stet.
}
