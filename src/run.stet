// A run as it stood just after its latest event, change or fresh draw. A look at its next event
// only takes some numbers early. Nothing else edits it, so what happens in between, such as a
// snapshot, can't alter its course.

import ./board { Board, Candidate, are_set, are_sites, is_outcome, is_possible }
import ./chance { Lookahead, Source, draw_ticket, draw_wait }
import ./instant { Instant, Wait }
import ./occupancy { Occupancy }
import ./rate_tree { Weight }
import ./rules { Rule }
import ./tallies { Tallies }

// The wait for the next event is drawn in advance, so that a pause doesn't use up a random number.
// `wait_began` is the moment of the start, or of the latest event, fresh wait or change of the
// total rate. If the run is frozen, and so has no wait, that's the moment that it froze.
pub type Run<S: Owned + Copy + Equal, G: Owned + Copy + Key, R: Owned + Copy + Source> {
  pub readonly board: Board<S>,
  pub readonly wait_began: Instant,
  pub readonly wait: Wait?,
  pub readonly tallies: Tallies,
  pub readonly event_count: Size,
  pub readonly occupancy: Occupancy<G>,
  pub readonly grouping: Grouping<S, G>,
  source: Lookahead<R>,
}
  claim (@wait is none) == (@board.trees.sum(tree => tree.total) == 0)
  claim @tallies.by_position.size == @board.rules.size and @event_count == @tallies.total()
  claim @occupancy.site_count() == @board.sites.size
  claim every index, site in @board.sites {
    @occupancy.has_site_in(index, @grouping.of(site.state))
  }

// A type's claim can only call the stored function through an ordinary one, such as `of`.
pub type Grouping<S: Owned, G: Owned> { group_of: fn(S) -> G }

pub fn Grouping.of(self, state: S) -> G { @group_of(state) }

pub fn Run.new(take board: Board<S>, take group_of: fn(S) -> G, take source: R) -> Run<S, G, R> {
  claim identical(result.board, old board) and result.event_count == 0
  claim result.wait_began.time() == 0.0 and result.tallies.by_name.is_empty()

  var numbers = Lookahead.new(source)
  wait_began = Instant.at(0.0)
  wait = new_wait(board, wait_began, edit numbers)
  tallies = Tallies.new(board.rules.size)
  grouping = Grouping { group_of }
  occupancy = Occupancy.new(board.sites.map(site => grouping.of(site.state)))
  Run { board, wait_began, wait, tallies, event_count: 0, occupancy, grouping, source: numbers }
}

// Fires the next event. The run mustn't be frozen.
pub fn Run.step(edit self) -> Candidate {
  claim is_possible(old @board, result) and is_outcome(old @board, result, @board.sites)
  claim identical(some(@wait_began), (old @wait)?.end) and @event_count == old @event_count + 1
  claim @tallies.has_one_more_than(old @tallies, result.rule)
  claim @has_setup_of(old self)

  wait = @wait else panic("a frozen run isn't stepped")
  @occupancy.finish_wait(@wait_began, wait)
  now = wait.end
  event = @board.fire(draw_ticket(edit @source, @board.total_rate()))
  @occupancy.move(event.site, @grouping.of(@board.sites[event.site].state), now)
  if event.neighbor is some(neighbor) {
    @occupancy.move(neighbor, @grouping.of(@board.sites[neighbor].state), now)
  }

  @tallies.count_event(event.rule)
  @event_count += 1
  @wait_began = now
  @wait = new_wait(@board, now, edit @source)
  event
}

// Returns the event that a step would fire. The run mustn't be frozen.
pub fn Run.peek(edit self) -> Candidate {
  claim @differs_only_in_source(old self) and is_possible(@board, result)
  claim if stepped(self) is some(asked) and stepped(old self) is some(unasked) {
    identical(asked, unasked)
  }

  @board.holder_of(@source.peek_ticket(@board.total_rate()))
}

// Throws away the wait and the next ticket. Unless the run is frozen, a new wait starts now.
pub fn Run.draw_afresh(edit self, now: Instant) {
  claim @is_fresh_draw_of(old self, now)

  @source.skip_ticket()
  if @wait is none { return }

  @wait_began = now
  @wait = new_wait(@board, now, edit @source)
}

// A fresh draw has the same outcome, whatever wait and whatever event there were to be shown.
pub proof fn Run.forgets_what_was_shown(self, other: Run<S, G, R>, now: Instant) {
  require @differs_only_in_what_is_shown(other)

  claim if @drawn_afresh(now) is some(first) and other.drawn_afresh(now) is some(second) {
    identical(first, second)
  }
}

pub fn Run.replace_rules(edit self, take rules: List<Rule<S>>, now: Instant) {
  claim identical(@board.rules, old rules) and identical(@board.sites, old @board.sites)
  claim @is_change_of(old self, now)

  total = @board.total_rate()
  @tallies.hand_over(@board.rules, rules.size)
  @board.replace_rules(rules)
  renew_wait_if_rate_changed(edit @wait_began, edit @wait, edit @source, @board, total, now)
}

pub fn Run.replace_rule(edit self, position: Size, take rule: Rule<S>, now: Instant) {
  proved require position < @board.rules.size

  claim identical(@board.rules, (old @board.rules).with_item_at(position, old rule))
  claim identical(@board.sites, old @board.sites) and @is_change_of(old self, now)

  total = @board.total_rate()
  @tallies.hand_over(@board.rules, @board.rules.size)
  @board.replace_rule(position, rule)
  renew_wait_if_rate_changed(edit @wait_began, edit @wait, edit @source, @board, total, now)
}

pub fn Run.set_states(edit self, states: [(Int, S)], now: Instant) {
  proved require are_sites(states, @board.sites.size)

  claim are_set(old @board.sites, states, @board.sites)
  claim @has_setup_of(old self) and @is_change_of(old self, now)

  total = @board.total_rate()
  @board.set_states(states)
  for at, (site, _) in states {
    invariant @occupancy.site_count() == @board.sites.size and every index, other in @board.sites {
      @occupancy.has_site_in(index, @grouping.of(other.state))
        or any left in at..states.size { states[left].0 == index }
    }

    // The state is read from the board, so the books never see one that was overwritten.
    group = @grouping.of(@board.sites[site].state)

    // A move within a group would change how its time is rounded.
    if not @occupancy.is_in(site, group) { @occupancy.move(site, group, now) }
  }

  renew_wait_if_rate_changed(edit @wait_began, edit @wait, edit @source, @board, total, now)
}

pub fn Run.has_event_by(self, time: F64) -> Bool { @wait is some(wait) and wait.end.time() <= time }

// Draws the wait for the next event, from now. There's none if no event is possible.
fn new_wait<S: Owned + Copy + Equal>(
  board: Board<S>,
  now: Instant,
  edit source: any Source,
) -> Wait? {
  total = board.total_rate()
  if total == 0 { return none }

  length = draw_wait(edit source, total)
  Wait { length, end: now.after(length) }
}

// What's left of a wait is as good as a new one at the same total rate. So it's kept if a change
// leaves the total as it was, and so is the time that a frozen run froze.
fn renew_wait_if_rate_changed<S: Owned + Copy + Equal>(
  edit wait_began: Instant,
  edit wait: Wait?,
  edit source: any Source,
  board: Board<S>,
  total_before: Weight,
  now: Instant,
) {
  if board.total_rate() == total_before { return }

  wait_began = now
  wait = new_wait(board, now, edit source)
}

// The claims above are written in terms of these definitions.

// The next event comes by this time.
pub spec fn Run.is_due_by(self, time: F64) -> Bool {
  @wait is some(wait) and wait.end.time() <= time
}

// The two runs have the same board, wait and books.
pub spec fn Run.differs_only_in_source(self, other: Run<S, G, R>) -> Bool {
  identical(self, Run { ..other, source: @source })
}

// Only the wait and the source differ, and no number that was seen is still held. The wait began at
// this instant, unless the run is frozen.
pub spec fn Run.is_fresh_draw_of(self, before: Run<S, G, R>, now: Instant) -> Bool {
  identical(self, Run { ..before, wait_began: @wait_began, wait: @wait, source: @source })
    and @source.holds_nothing()
    and identical(@wait_began, if before.wait is none { before.wait_began } else { now })
}

// The two runs are the same, apart from the wait and the numbers that they've seen early.
spec fn Run.differs_only_in_what_is_shown(self, other: Run<S, G, R>) -> Bool {
  identical(self, Run { ..other, wait: @wait, source: @source })
    and @source.differs_only_in_held(other.source)
}

// The two runs have the same lattice, rules and groups, and the same tallies from earlier rules.
pub spec fn Run.has_setup_of(self, other: Run<S, G, R>) -> Bool {
  identical(@board.lattice, other.board.lattice)
    and identical(@board.rules, other.board.rules)
    and identical(@grouping, other.grouping)
    and identical(@tallies.by_name, other.tallies.by_name)
}

// This run is what a change at this instant makes of the other, apart from its rules and states.
pub spec fn Run.is_change_of(self, before: Run<S, G, R>, now: Instant) -> Bool {
  identical(@board.lattice, before.board.lattice)
    and identical(@grouping, before.grouping)
    and @has_tallies_of(before)
    and @has_wait_after(before, now)
}

// Nothing more is counted, no tally is lost, and the only new names are those of the rules.
spec fn Run.has_tallies_of(self, before: Run<S, G, R>) -> Bool {
  @event_count == before.event_count and every name: Text {
    @tallies.of(name, @board.rules) == before.tallies.of(name, before.board.rules)
      and @tallies.has(name, @board.rules)
        == (before.tallies.has(name, before.board.rules)
          or @board.rules.any(rule => rule.name == name))
  }
}

// The wait goes on if the total rate is the same. Otherwise it ends now, and no number is taken if
// the total is 0. This can't say which new wait is drawn, since a user's release may prove it again
// for a source that uses a port.
spec fn Run.has_wait_after(self, before: Run<S, G, R>, now: Instant) -> Bool {
  spec total = @board.trees.sum(tree => tree.total)
  if total == before.board.trees.sum(tree => tree.total) {
    identical((@wait_began, @wait, @source), (before.wait_began, before.wait, before.source))
  } else {
    identical(@wait_began, now) and if total == 0 { identical(@source, before.source) }
  }
}

// The run that this many steps lead to, with nothing done in between.
pub spec fn Run.after_steps(self, count: Int) -> Run<S, G, R>? {
  if count <= 0 { self } else { stepped(try @after_steps(count - 1)) }
}

// A claim can't call a method that edits, so it calls this. To a proof, the result is none if the
// step doesn't return.
fn stepped<S: Owned + Copy + Equal, G: Owned + Copy + Key, R: Owned + Copy + Source>(
  run: Run<S, G, R>,
) -> Run<S, G, R>? {
  var after = run
  _ = after.step()
  after
}

// Like `stepped`, for a fresh draw.
pub fn Run.drawn_afresh(self, now: Instant) -> Run<S, G, R>? {
  var after = self
  after.draw_afresh(now)
  after
}
