// A run as it stood just after its latest event. Only an event changes it, so nothing that happens
// between events, such as a snapshot, can alter its course.

import ./board { Board, Candidate, is_outcome, is_possible }
import ./chance { Source, draw_ticket, draw_wait }
import ./instant { Instant }
import ./occupancy { Occupancy }

// The wait for the next event is drawn in advance, so that a pause doesn't use up a random number.
// `next` is when that wait ends, and `fired` counts the events of each rule.
pub type Run<S: Owned + Copy + Equal, G: Owned + Copy + Key, R: Owned + Copy + Source> {
  pub readonly board: Board<S>,
  pub readonly latest: Instant,
  pub readonly next: Instant?,
  pub readonly fired: List<Size>,
  pub readonly event_count: Size,
  pub readonly occupancy: Occupancy<G>,
  pub readonly grouping: Grouping<S, G>,
  source: R,
}
  claim (@next is none) == (@board.trees.sum(tree => tree.total) == 0)
  claim @fired.size == @board.rules.size and @event_count == @fired.sum()
  claim @occupancy.site_count() == @board.sites.size
  claim every index, site in @board.sites {
    @occupancy.has_site_in(index, @grouping.of(site.state))
  }

// A type's claim can only call the stored function through an ordinary one, such as `of`.
pub type Grouping<S: Owned, G: Owned> { group_of: fn(S) -> G }

pub fn Grouping.of(self, state: S) -> G { @group_of(state) }

pub fn Run.new(take board: Board<S>, take group_of: fn(S) -> G, take source: R) -> Run<S, G, R> {
  claim identical(result.board, old board) and result.event_count == 0
  claim result.latest.time == 0.0

  var numbers = source
  latest = Instant.at(0.0)
  next = schedule(board, latest, edit numbers)
  fired = List.filled(board.rules.size, Size(0))
  grouping = Grouping { group_of }
  occupancy = Occupancy.new(board.sites.map(site => grouping.of(site.state)))
  Run { board, latest, next, fired, event_count: 0, occupancy, grouping, source: numbers }
}

// Fires the next event. The run mustn't be frozen.
pub fn Run.step(edit self) -> Candidate {
  claim is_possible(old @board, result) and is_outcome(old @board, result, @board.sites)
  claim identical(some(@latest), old @next) and @event_count == old @event_count + 1
  claim @fired == (old @fired).with_item_at(result.rule, old @fired[result.rule] + 1)
  claim @has_setup_of(old self)

  @latest = @next else panic("a frozen run isn't stepped")
  event = @board.fire(draw_ticket(edit @source, @board.total_rate()))
  @occupancy.move(event.site, @grouping.of(@board.sites[event.site].state), @latest)
  if event.neighbor is some(neighbor) {
    @occupancy.move(neighbor, @grouping.of(@board.sites[neighbor].state), @latest)
  }

  @fired[event.rule] += 1
  @event_count += 1
  @next = schedule(@board, @latest, edit @source)
  event
}

pub fn Run.has_event_by(self, time: F64) -> Bool { @next is some(next) and next.time <= time }

fn schedule<S: Owned + Copy + Equal>(
  board: Board<S>,
  now: Instant,
  edit source: any Source,
) -> Instant? {
  total = board.total_rate()
  if total == 0 { none } else { now.after(draw_wait(edit source, total)) }
}

// The two runs have the same lattice, rules and groups.
pub spec fn Run.has_setup_of(self, other: Run<S, G, R>) -> Bool {
  identical(@board.lattice, other.board.lattice)
    and identical(@board.rules, other.board.rules)
    and identical(@grouping, other.grouping)
}

// How many events have fired by a rule with this name, among the first `rule_count` rules.
pub spec fn Run.tally(self, name: Str, rule_count: Int) -> Int {
  require 0 <= rule_count <= @fired.size

  range_list(0, rule_count).sum(at => if @board.rules[at].name == name { @fired[at] } else { 0 })
}

// The run that this many steps lead to, with nothing done in between.
pub spec fn Run.after_steps(self, count: Int) -> Run<S, G, R>? {
  if count <= 0 { self } else { stepped(try @after_steps(count - 1)) }
}

// A claim can't call a method that edits, so it calls this. To a proof, the result is none if the
// step doesn't return.
fn stepped<S: Owned + Copy + Equal, G: Owned + Copy + Key, R: Owned + Copy + Source>(
  run: Run<S, G, R>,
) -> Run<S, G, R>? {
  var after = run
  _ = after.step()
  after
}
