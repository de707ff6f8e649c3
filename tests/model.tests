// Compares the package with a slow model, which scans the whole lattice after each event.

import kinetic { Candidate, Lattice, Pair, Rate, Rule, Site }
import random

type Cell = empty | red | blue

// A rate that changes with everything that a rule can see, and is often 0.
fn site_rate(site: Site<Cell>, salt: Int) -> Rate {
  var mix = salt + 3 * site.index + Int(site.state)
  for neighbor in site.neighbors { mix = (mix * 31 + Int(neighbor)).floor_mod(1009) }
  mix.floor_mod(4)
}

fn pair_rate(pair: Pair<Cell>, salt: Int) -> Rate {
  (site_rate(pair.from, salt + pair.position) + 2 * site_rate(pair.to, salt)) % 5
}

fn first_neighbor(site: Site<Cell>) -> Cell { site.neighbors.first() else :red }
fn push_along(pair: Pair<Cell>) -> (Cell, Cell) { (:blue, pair.from.state) }

type Kind = convert | hop | swap | react | on_site | on_pair

fn Kind.rule(self, salt: Int) -> Rule<Cell> {
  match self {
    :convert => Rule.convert(@name, :blue, :empty, site_rate(_, salt))
    :hop => Rule.hop(@name, :empty, pair_rate(_, salt))
    :swap => Rule.swap(@name, :red, :blue, pair_rate(_, salt))
    :react => Rule.react(@name, (:red, :red), (:empty, :blue), pair_rate(_, salt))
    :on_site => Rule.on_site(@name, first_neighbor, site_rate(_, salt))
    :on_pair => Rule.on_pair(@name, push_along, pair_rate(_, salt))
  }
}

// Each rule's salt is its position in the list of kinds.
data Model { neighbors: List<List<Int>>, states: List<Cell>, kinds: List<Kind> }
data Move { candidate: Candidate, states: List<Cell> }

fn Model.site(self, index: Int) -> Site<Cell> {
  Site { index, state: @states[index], neighbors: @neighbors[index].map(other => @states[other]) }
}

fn Model.site_outcome(self, kind: Kind, site: Int) -> Cell? {
  match kind {
    :convert if @states[site] == :blue => :empty
    :on_site => first_neighbor(@site(site))
    else => none
  }
}

table pair_outcome(kind: Kind, from: Cell, to: Cell) -> (Cell, Cell)? {
  :hop     | :red or :blue | :empty => (:empty, from)
  :swap    | :red          | :blue  => (:blue, :red)
  :react   | :red          | :red   => (:empty, :blue)
  :on_pair | _             | _      => (:blue, from)
  _        | _             | _      => none
}

// Lists each possible event, with the states that it would leave.
fn Model.scan(self) -> List<Move> {
  var moves = List<Move>()
  for rule, kind in @kinds {
    for site, neighbors in @neighbors {
      if @site_outcome(kind, site) is some(state) {
        var states = @states
        states[site] = state
        rate = site_rate(@site(site), rule)
        moves.push(Move { candidate: Candidate { rule, site, neighbor: none, rate }, states })
      }

      for position, neighbor in neighbors {
        outcome = pair_outcome(kind, @states[site], @states[neighbor]) else continue
        var states = @states
        (states[site], states[neighbor]) = outcome
        (from, to) = (@site(site), @site(neighbor))
        rate = pair_rate(Pair { from, to, position }, rule)
        moves.push(Move { candidate: Candidate { rule, site, neighbor, rate }, states })
      }
    }
  }

  moves.filter(move => move.candidate.rate > 0)
}

type SiteCount = Int where 1 <= it <= 24

// Its links may be one-way or repeated, and some sites have none.
fn random_model(edit rng: random.Rng, size: SiteCount, kinds: [Kind]) -> Model {
  var neighbors = List.filled(size, List<Int>())
  for _ in 0..3 * size {
    (from, to) = (rng.below(size), rng.below(size))
    if from != to { neighbors[from].push(to) }
  }

  Model { neighbors, states: List.filled_by(size, _ => Cell.all[rng.below(3)]), kinds }
}

fn pick(moves: [Move], fraction: F64) -> Move {
  var left = fraction * F64(moves.sum(move => move.candidate.rate))
  for move in moves {
    left -= F64(move.candidate.rate)
    if left < 0.0 { return move }
  }

  panic("the fraction is less than 1")
}

fn next_fraction(edit rng: random.Rng) -> F64 { F64(rng.next()) / 2.0.powi(64) }

test "a run matches the model, event for event" (seed: u32, size: SiteCount, kinds: List<Kind>) {
  var rng = random.new(seed)
  var model = random_model(edit rng, size, kinds.first_items(6))
  rules = List.filled_by(model.kinds.size, salt => model.kinds[salt].rule(salt))
  var simulation = kinetic.start(Lattice.new(model.neighbors), model.states, rules, rng)

  var time = 0.0, tallies = Map.of(model.kinds, kind => (copy kind.name, 0))
  var time_in = [0.0; 3]
  for _ in 0..30 {
    moves = model.scan()
    total = moves.sum(move => move.candidate.rate)
    expect simulation.candidates() == moves.map(move => move.candidate)
    expect simulation.total_rate() == total
    expect (simulation.status() is :frozen(_)) == moves.is_empty()
    if moves.is_empty() { break }

    wait = -next_fraction(edit rng).ln() / F64(total)
    time += wait
    for state in model.states { time_in[Int(state)] += wait }

    Move { candidate, states } = pick(moves, next_fraction(edit rng))
    _ = rng.next()  // The third number only refines the second.
    model.states = states
    tallies.increment(model.kinds[candidate.rule].name)

    :fired(event) = simulation.step() else panic("it froze too soon")
    expect (event.rule, event.site) == (candidate.rule, candidate.site)
    expect event.neighbor == candidate.neighbor and (event.time - time).abs() < 1e-9
    expect simulation.states() == model.states and simulation.tallies() == tallies
    for state in Cell.all {
      // A state that no site has been in isn't listed.
      expect (simulation.populations().get(state) else 0) == states.count(other => other == state)
      expect ((simulation.time_in_states().get(state) else 0.0) - time_in[Int(state)]).abs() < 1e-9
    }
  }
}
