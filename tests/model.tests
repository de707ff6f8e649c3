// Compares the package with a slow model, which scans the whole lattice after each event.

import kinetic { Candidate, Event, Lattice, Pair, Rate, Rule, Simulation, Site }
import random

type Cell = empty | red | blue

// A rate that changes with everything that a rule can see, and is often 0.
fn site_rate(site: Site<Cell>, salt: Int) -> Rate {
  var mix = salt + 3 * site.index + Int(site.state)
  for neighbor in site.neighbors { mix = (mix * 31 + Int(neighbor)).floor_mod(1009) }
  mix.floor_mod(4)
}

fn pair_rate(pair: Pair<Cell>, salt: Int) -> Rate {
  (site_rate(pair.from, salt + pair.position + 7 * pair.direction) + 2 * site_rate(pair.to, salt))
    % 5
}

// The model works in units of `speed`, so it doesn't need these.
fn fast_site_rate(site: Site<Cell>, salt: Int, speed: Int) -> Rate { speed * site_rate(site, salt) }
fn fast_pair_rate(pair: Pair<Cell>, salt: Int, speed: Int) -> Rate { speed * pair_rate(pair, salt) }

fn first_neighbor(site: Site<Cell>) -> Cell { site.neighbors.first() else :red }
fn push_along(pair: Pair<Cell>) -> (Cell, Cell) { (:blue, pair.from.state) }

type Kind = convert | hop | swap | react | on_site | on_pair

fn Kind.rule(self, salt: Int, speed: Int) -> Rule<Cell> {
  match self {
    :convert => Rule.convert(@name, :blue, :empty, fast_site_rate(_, salt, speed))
    :hop => Rule.hop(@name, :empty, fast_pair_rate(_, salt, speed))
    :swap => Rule.swap(@name, :red, :blue, fast_pair_rate(_, salt, speed))
    :react => Rule.react(@name, (:red, :red), (:empty, :blue), fast_pair_rate(_, salt, speed))
    :on_site => Rule.on_site(@name, first_neighbor, fast_site_rate(_, salt, speed))
    :on_pair => Rule.on_pair(@name, push_along, fast_pair_rate(_, salt, speed))
  }
}

// Each rule's salt is its position in the list of kinds.
data Model { slots: List<List<Int?>>, states: List<Cell>, kinds: List<Kind> }
data Move { candidate: Candidate, states: List<Cell> }

fn Model.site(self, index: Int) -> Site<Cell> {
  neighbors = @slots[index].filter_map(slot => slot.map(other => @states[other]))
  Site { index, state: @states[index], neighbors }
}

fn Model.site_outcome(self, kind: Kind, site: Int) -> Cell? {
  match kind {
    :convert if @states[site] == :blue => :empty
    :on_site => first_neighbor(@site(site))
    else => none
  }
}

table pair_outcome(kind: Kind, from: Cell, to: Cell) -> (Cell, Cell)? {
  :hop     | :red or :blue | :empty => (:empty, from)
  :swap    | :red          | :blue  => (:blue, :red)
  :react   | :red          | :red   => (:empty, :blue)
  :on_pair | _             | _      => (:blue, from)
  _        | _             | _      => none
}

// Lists each possible event, with the states that it would leave.
fn Model.scan(self) -> List<Move> {
  var moves = List<Move>()
  for rule, kind in @kinds {
    for site, slots in @slots {
      if @site_outcome(kind, site) is some(state) {
        var states = @states
        states[site] = state
        rate = site_rate(@site(site), rule)
        moves.push(Move { candidate: Candidate { rule, site, neighbor: none, rate }, states })
      }

      for direction, slot in slots {
        neighbor = slot else continue
        position = slots[..direction].count(earlier => earlier is not none)
        outcome = pair_outcome(kind, @states[site], @states[neighbor]) else continue
        var states = @states
        (states[site], states[neighbor]) = outcome
        (from, to) = (@site(site), @site(neighbor))
        rate = pair_rate(Pair { from, to, position, direction }, rule)
        moves.push(Move { candidate: Candidate { rule, site, neighbor, rate }, states })
      }
    }
  }

  moves.filter(move => move.candidate.rate > 0)
}

type SiteCount = Int where 1 <= it <= 24

// Its links may be one-way or repeated, and some sites have none.
fn random_model(edit rng: random.Rng, size: SiteCount, kinds: [Kind], has_gaps: Bool) -> Model {
  var slots = List.filled(size, List<Int?>())
  for _ in 0..3 * size {
    (from, to) = (rng.below(size), rng.below(size))
    if has_gaps { slots[from].grow_by([0, 0, 1, 2, 31][rng.below(5)], none) }
    if from != to { slots[from].push(to) }
  }

  Model { slots, states: List.filled_by(size, _ => Cell.all[rng.below(3)]), kinds }
}

fn Model.lattice(self) -> Lattice {
  if @slots.any(slots => slots.has(none)) { return Lattice.from_slots(@slots) }
  Lattice.new(@slots.map(slots => slots.filter_map(slot => slot)))
}

fn Model.rules(self, speed: Int) -> List<Rule<Cell>> {
  List.filled_by(@kinds.size, salt => @kinds[salt].rule(salt, speed))
}

fn pick(moves: [Move], fraction: F64) -> Move {
  var left = fraction * F64(moves.sum(move => move.candidate.rate))
  for move in moves {
    left -= F64(move.candidate.rate)
    if left < 0.0 { return move }
  }

  panic("the fraction is less than 1")
}

fn next_fraction(edit rng: random.Rng) -> F64 { F64(rng.next()) / 2.0.powi(64) }

// What has happened in the model so far. `time_in` lists the states that some site has been in.
data Books { time: F64, tallies: Map<Text, Int>, time_in: Map<Cell, F64> }

fn Books.pass(edit self, states: [Cell], wait: F64) {
  @time += wait
  for state in states { @time_in.get_or_insert(state, 0.0) += wait }
}

// A simulation, beside a model that's been through the same. The simulation's rates are `speed`
// times the model's. `moves` is the model's latest scan, and `next` is the time of its next event,
// or none while it's frozen.
data Trial {
  simulation: Simulation<Cell, Cell>,
  speed: Int,
  model: Model,
  rng: random.Rng,
  moves: List<Move> = [],
  books: Books = Books { time: 0.0, tallies: Map(), time_in: Map() },
  next: F64? = none,
  frozen_since: F64 = 0.0,
}

// At the higher speed, waits are about 1e-20, and the total rate seldom fits in an Int.
fn Trial.new(seed: u32, size: SiteCount, kinds: [Kind], is_fast: Bool, has_gaps: Bool) -> Trial {
  speed = if is_fast { 1 << 60 } else { 1 }
  var rng = random.new(seed)
  model = random_model(edit rng, size, kinds, has_gaps)
  simulation = kinetic.start(model.lattice(), model.states, model.rules(speed), rng)

  var trial = Trial { simulation, speed, model, rng }
  trial.rescan()
  trial.start_waiting()
  trial.expect_match()
  trial
}

// Scans the model afresh, and lists any new name or state in its books.
fn Trial.rescan(edit self) {
  @moves = @model.scan()
  for kind in @model.kinds { _ = @books.tallies.get_or_insert(kind.name, 0) }
  @books.pass(@model.states, 0.0)
}

fn Trial.total(self) -> Int { @moves.sum(move => move.candidate.rate) }

fn Trial.start_waiting(edit self) {
  if @moves.is_empty() {
    @next = none
    @frozen_since = @books.time
  } else {
    @next = @books.time - next_fraction(edit @rng).ln() / F64(@total())
  }
}

type Action =
  | step
  | ask
  | draw_afresh
  | pause
  | replace_rules([Kind?; 3])
  | replace_rule(u8, Kind)
  | set_states(u8)

// Does the same to the model and to the simulation, and compares them. A pause is halfway to the
// next event.
fn Trial.act(edit self, action: Action) {
  match action {
    :step => @step()
    :ask => {
      shown = @simulation.next_event()
      @expect_next_event(shown)
    }
    :draw_afresh => {
      @simulation.draw_afresh()
      _ = (@rng.next(), @rng.next())
      if @next is not none { @start_waiting() }
    }
    :pause => {
      @books.pass(@model.states, if @next is some(next) { (next - @books.time) / 2.0 } else { 1.0 })
      @simulation.run_until(max(@simulation.time, @books.time / F64(@speed)))
    }
    :replace_rules(kinds) => {
      @model.kinds = kinds.filter_map(kind => kind)
      @simulation.replace_rules(@model.rules(@speed))
      @follow_change()
    }
    :replace_rule(number, kind) => if not @model.kinds.is_empty() {
      position = Int(number) % @model.kinds.size
      @model.kinds[position] = kind
      @simulation.replace_rule(position, kind.rule(position, @speed))
      @follow_change()
    }
    :set_states(seed) => {
      var rng = random.new(seed)
      count = rng.below(6)
      states =
        List.filled_by(count, _ => (Int(rng.below(@model.states.size)), Cell.all[rng.below(3)]))
      for (site, state) in states { @model.states[site] = state }
      @simulation.set_states(states)
      @follow_change()
    }
  }

  @expect_match()
}

fn Trial.step(edit self) {
  report = @simulation.step()
  @expect_next_event(if report is :fired(event) { event } else { none })

  next = @next else return
  @books.pass(@model.states, next - @books.time)
  Move { candidate, states } = pick(@moves, next_fraction(edit @rng))
  _ = @rng.next()  // The second number only refines the first.
  @model.states = states
  @books.tallies.increment(@model.kinds[candidate.rule].name)
  @rescan()
  @start_waiting()
}

fn Trial.follow_change(edit self) {
  total_before = @total()
  @rescan()
  if @total() != total_before { @start_waiting() }
}

fn Trial.is_close(self, time: F64, model_time: F64) -> Bool {
  (time * F64(@speed) - model_time).abs() < 1e-9
}

// Checks an event that's shown or reported. The model takes no numbers for this, so its run goes on
// as if nobody had asked.
fn Trial.expect_next_event(self, given: Event?) {
  expect (given is none) == @moves.is_empty()
  event = given else return

  var rng = copy @rng
  Candidate { rule, site, neighbor, .. } = pick(@moves, next_fraction(edit rng)).candidate
  expect (event.rule, event.site, event.neighbor) == (rule, site, neighbor)
  expect @next is some(next) and @is_close(event.time, next)
}

fn Trial.expect_match(self) {
  simulation = @simulation
  states = @model.states
  time_in = @books.time_in
  expect @is_close(simulation.time, @books.time) and simulation.states() == states

  expect simulation.total_rate() == i128(@speed) * @total()
  expect simulation.candidates()
    == @moves.map(move => Candidate { ..move.candidate, rate: @speed * move.candidate.rate })

  if @next is some(next) {
    expect simulation.status() == :running
    expect simulation.next_event_time() is some(time) and @is_close(time, next)
  } else {
    expect simulation.status() is :frozen(since) and @is_close(since, @frozen_since)
  }

  expect simulation.tallies() == @books.tallies
  expect simulation.tallies().keys() == @books.tallies.keys()
  expect simulation.event_count() == @books.tallies.values().sum()
  expect simulation.populations()
    == Map.of(time_in.keys(), state => (state, Int(states.count(other => other == state))))

  time_in_states = simulation.time_in_states()
  expect time_in_states.size == time_in.size
  for state, time in time_in { expect @is_close(time_in_states[state], time) }
}

test "a run matches the model, event for event" (
  seed: u32,
  size: SiteCount,
  kinds: List<Kind>,
  pauses: [Bool; 30],
  is_fast: Bool,
  has_gaps: Bool,
) {
  var trial = Trial.new(seed, size, kinds.first_items(6), is_fast, has_gaps)
  for should_pause in pauses {
    if should_pause { trial.act(:pause) }
    trial.act(:step)
  }
}

test "a run with changes matches the model" (
  seed: u32,
  size: SiteCount,
  kinds: List<Kind>,
  actions: [Action; 30],
  is_fast: Bool,
  has_gaps: Bool,
) {
  var trial = Trial.new(seed, size, kinds.first_items(4), is_fast, has_gaps)
  for action in actions { trial.act(action) }
}

// Each flag says whether to pause halfway to the next event before the changes.
test "a change to the same rules or states leaves a run as it was, to the last bit" (
  seed: u32,
  size: SiteCount,
  kinds: List<Kind>,
  pauses: [Bool; 20],
) {
  var rng = random.new(seed)
  model = random_model(edit rng, size, kinds.first_items(4), has_gaps: false)
  rules = model.rules(1)
  var changed = kinetic.start(model.lattice(), model.states, rules, rng)
  var plain = copy changed
  for should_pause in pauses {
    if should_pause {
      changed.run_until((changed.time + (changed.next_event_time() else changed.time + 1.0)) / 2.0)
    }

    changed.replace_rules(rules)
    for position, rule in rules { changed.replace_rule(position, rule) }

    site = rng.below(size)
    changed.set_states([(site, :blue), (site, changed.state(site))])
    expect changed.step() == plain.step()
  }

  plain.run_until(changed.time)
  changed.run_until(changed.time)
  expect changed.snapshot() == plain.snapshot()
}
