// A lattice's states, together with the rate of every event that could happen on it.
//
// A *place* is where a rule may fire: a site's number for a rule on sites, and a link's number for
// a rule on pairs.

import ./affected { Affected, sees }
import ./lattice { Lattice, Link }
import ./rate_tree { RateTree, Weight }
import ./rules { Pair, PairAction, Rule, Site, SiteAction }

// An event that's possible now. `rule` is a position in the list of rules, and `neighbor` is the
// second site of a rule on pairs.
pub data Candidate { rule: Size, site: Size, neighbor: Size?, rate: Int }

// Each Site keeps copies of its neighbors' states, so a rule is given it without any gathering.
// Each rule has a tree, with a rate for each place.
pub type Board<S: Owned + Copy + Equal> {
  pub readonly lattice: Lattice,
  pub readonly rules: List<Rule<S>>,
  pub readonly sites: List<Site<S>>,
  pub readonly trees: List<RateTree>,
  affected: Affected,
}
  claim are_in_step(@sites, @lattice)
  claim @trees.size == @rules.size and @affected.has_site.size == @lattice.size
  claim every at, rule in @rules { is_fresh(@trees[at].rates, rule, @lattice, @sites) }

pub fn Board.new(take lattice: Lattice, states: [S], take rules: List<Rule<S>>) -> Board<S> {
  require states.size == lattice.size

  claim identical(result.lattice, old lattice) and identical(result.rules, old rules)
  claim has_states(result, states)

  sites = make_sites(lattice, states)
  trees = make_trees(rules, lattice, sites)
  Board { affected: Affected.new(lattice.size), lattice, rules, sites, trees }
}

fn make_sites<S: Owned + Copy>(lattice: Lattice, states: [S]) -> List<Site<S>> {
  proved require states.size == lattice.size

  claim are_in_step(result, lattice)
  claim every index, state in states { identical(result[index].state, state) }

  List.filled_by(lattice.size, index => {
    links = lattice.links[lattice.first_link[index]..lattice.first_link[index + 1]]
    neighbors = links.map(link => states[link.to])
    Site { index, state: states[index], neighbors, directions: lattice.directions(index) }
  })
}

fn make_trees<S: Owned + Copy + Equal>(
  rules: [Rule<S>],
  lattice: Lattice,
  sites: [Site<S>],
) -> List<RateTree> {
  proved require sites.size == lattice.size

  var trees = List<RateTree>()
  for at, rule in rules {
    invariant trees.size == at

    trees.push(RateTree.new(scan(rule, lattice, sites)))
  }

  trees
}

fn scan<S: Owned + Copy + Equal>(
  rule: Rule<S>,
  lattice: Lattice,
  sites: [Site<S>],
) -> List<Weight> {
  proved require sites.size == lattice.size

  claim is_fresh(result, rule, lattice, sites)

  match rule.action {
    :on_site(action) => sites.map(site => Weight(action.rate_at(site)))
    :on_pair(action) => List.filled_by(lattice.links.size, id => {
      Weight(action.rate_at(pair_at(sites, lattice, id)))
    })
  }
}

fn pair_at<S: Owned>(sites: [Site<S>], lattice: Lattice, id: Size) -> Pair<S> {
  claim identical(result.from, sites[lattice.links[id].from])
  claim identical(result.to, sites[lattice.links[id].to])
  claim result.position == id - lattice.first_link[lattice.links[id].from]
  claim result.direction == lattice.links[id].direction

  Link { from, to, direction } = lattice.links[id]
  Pair { from: sites[from], to: sites[to], position: lattice.position_of(id), direction }
}

pub fn Board.total_rate(self) -> Weight {
  claim result == @trees.sum(tree => tree.rates.sum())

  @trees.sum(tree => tree.total)
}

// Lists the events that are possible now, in order of their rules and then their sites.
pub fn Board.candidates(self) -> List<Candidate> {
  claim every event in result { is_possible(self, event) }
  claim every event: Candidate {
    if is_possible(self, event) { result.has(event) }
  }

  claim result.sum(event => event.rate) == @trees.sum(tree => tree.total)

  var candidates = List<Candidate>()
  for rule in 0..@rules.size {
    invariant every event: Candidate {
      if event.rule < rule and is_possible(self, event) { candidates.has(event) }
    }

    candidates.append(@candidates_of(rule))
  }

  candidates
}

fn Board.candidates_of(self, rule: Size) -> List<Candidate> {
  proved require rule < @rules.size

  claim every event in result { is_possible(self, event) }
  claim every event: Candidate {
    if event.rule == rule and is_possible(self, event) { result.has(event) }
  }

  claim result.sum(event => event.rate) == @trees[rule].total

  var candidates = List<Candidate>()
  for place, rate in @trees[rule].rates {
    invariant every done in 0..place {
      if @trees[rule].rates[done] > 0 { candidates.has(@candidate_at(rule, done)) }
    }

    invariant candidates.sum(event => event.rate) == @trees[rule].rates[..place].sum()

    if rate > 0 { candidates.push(@candidate_at(rule, place)) }
  }

  candidates
}

fn Board.candidate_at(self, rule: Size, place: Size) -> Candidate {
  rate = Int(@trees[rule].rates[place])
  match @rules[rule].action {
    :on_site(_) => Candidate { rule, site: place, neighbor: none, rate }
    :on_pair(_) => {
      link = @lattice.links[place]
      Candidate { rule, site: link.from, neighbor: link.to, rate }
    }
  }
}

// Deals the tickets from 0 up to the total rate to the possible events, as many to each as its
// rate, and returns the rule and the place that hold this one.
pub fn Board.pick(self, ticket: Weight) -> (Size, Size) {
  claim result.0 < @trees.size and result.1 < @trees[result.0].rates.size
  claim 0 <= ticket - first_ticket(@trees, result.0, result.1) < @trees[result.0].rates[result.1]

  var rule: Size = 0, left = ticket
  while left >= @trees[rule].total {
    decreases @trees.size - rule

    left -= @trees[rule].total
    rule += 1
  }

  (rule, @trees[rule].find(left).0)
}

// Returns the event that holds this ticket, without firing it.
pub fn Board.holder_of(self, ticket: Weight) -> Candidate {
  (rule, place) = @pick(ticket)
  @candidate_at(rule, place)
}

// Fires the event that holds this ticket, and refreshes the rates that it may have changed.
pub fn Board.fire(edit self, ticket: Weight) -> Candidate {
  claim (old self).pick(ticket) is (its_rule, its_place)
    and result == (old self).candidate_at(its_rule, its_place)

  // A neighbor that's listed twice makes two pairs, and the outcome is that of the one picked.
  claim (old self).pick(ticket) is (its_rule, its_place)
    and if @rules[its_rule].action is :on_pair(action) {
      spec link = @lattice.links[its_place]
      spec states = (@sites[link.from].state, @sites[link.to].state)
      identical(states, action.outcome(pair_at(old @sites, @lattice, its_place)))
    }

  claim is_possible(old self, result) and is_outcome(old self, result, @sites)
  claim identical(@lattice, old @lattice) and identical(@rules, old @rules)

  // The rules are only asked again about the sites that can see the event, and their pairs.
  claim every SiteAction<S>.rate_at(_, site) returned _ { can_see(@lattice, site.index, result) }
  claim every PairAction<S>.rate_at(_, pair) returned _ {
    can_see(@lattice, pair.from.index, result) or can_see(@lattice, pair.to.index, result)
  }

  (rule, place) = @pick(ticket)
  fired = @candidate_at(rule, place)
  spec before = @sites

  @affected.clear()
  match @rules[rule].action {
    :on_site(action) => {
      state = action.outcome(@sites[place])
      set_state(edit @sites, edit @affected, @lattice, place, state)
    }
    :on_pair(action) => {
      link = @lattice.links[place]
      (from_state, to_state) = action.outcome(pair_at(@sites, @lattice, place))
      set_state(edit @sites, edit @affected, @lattice, link.from, from_state)
      set_state(edit @sites, edit @affected, @lattice, link.to, to_state)
    }
  }

  refresh(edit @trees, edit @affected, @rules, @lattice, @sites, proof_only(before))
  fired
}

pub fn Board.replace_rules(edit self, take rules: List<Rule<S>>) {
  claim identical(@rules, old rules)
  claim identical(@lattice, old @lattice) and identical(@sites, old @sites)

  @trees.clear()  // The trees are large, so the old ones go before the new ones are made.
  @trees = make_trees(rules, @lattice, @sites)
  @rules = rules
}

pub fn Board.replace_rule(edit self, position: Size, take rule: Rule<S>) {
  proved require position < @rules.size

  claim identical(@rules, (old @rules).with_item_at(position, old rule))
  claim identical(@lattice, old @lattice) and identical(@sites, old @sites)

  // No other rule is asked about anything.
  claim every SiteAction<S>.rate_at(asked, _) returned _ {
    @rules[position].action is :on_site(action) and identical(asked, action)
  }

  claim every PairAction<S>.rate_at(asked, _) returned _ {
    @rules[position].action is :on_pair(action) and identical(asked, action)
  }

  @trees[position] = RateTree.new(scan(rule, @lattice, @sites))
  @rules[position] = rule
}

// Rates are only refreshed once every state is set, so no rule sees one that's overwritten.
pub fn Board.set_states(edit self, states: [(Int, S)]) {
  proved require are_sites(states, @sites.size)

  claim are_set(old @sites, states, @sites)
  claim identical(@lattice, old @lattice) and identical(@rules, old @rules)

  // The rules are only asked again about the sites that can see a listed one, and their pairs.
  claim every SiteAction<S>.rate_at(_, site) returned _ { sees_any(@lattice, site.index, states) }
  claim every PairAction<S>.rate_at(_, pair) returned _ {
    sees_any(@lattice, pair.from.index, states) or sees_any(@lattice, pair.to.index, states)
  }

  spec before = @sites

  @affected.clear()
  for at, (index, state) in states {
    invariant are_in_step(@sites, @lattice) and differ_only_at(@affected, @sites, before)
    invariant are_set(before, states[..at], @sites)
    invariant every site in 0..@lattice.size {
      if @affected.has_site[site] { sees_any(@lattice, site, states) }
    }

    set_state(edit @sites, edit @affected, @lattice, index, state)
  }

  refresh(edit @trees, edit @affected, @rules, @lattice, @sites, proof_only(before))
}

fn set_state<S: Owned + Copy>(
  edit sites: List<Site<S>>,
  edit affected: Affected,
  lattice: Lattice,
  index: Size,
  state: S,
) {
  proved require are_in_step(sites, lattice), index < lattice.size
  proved require affected.has_site.size == lattice.size

  claim are_in_step(sites, lattice) and affected.has_site.size == lattice.size
  claim every at, site in sites {
    identical(site.state, if at == index { state } else { (old sites)[at].state })
  }

  claim every at in 0..lattice.size {
    affected.has_site[at] == (old affected.has_site[at] or sees(lattice, at, index))
  }

  claim every at, site in sites {
    affected.has_site[at] or (not old affected.has_site[at] and identical(site, (old sites)[at]))
  }

  sites[index].state = state
  spec before = sites
  for at, id in lattice.links_into[index] {
    invariant sites.size == before.size and every other, site in sites {
      site.index == other
        and identical(site.state, before[other].state)
        and site.neighbors.size == before[other].neighbors.size
        and identical(site.directions, before[other].directions)
        and (sees(lattice, other, index) or identical(site, before[other]))
    }

    invariant every other, link in lattice.links {
      lattice.links_into[index][at..].has(other)
        or identical(sites[link.from].neighbors[lattice.position_of(other)], sites[link.to].state)
    }

    sites[lattice.links[id].from].neighbors[lattice.position_of(id)] = state
  }

  affected.add_around(lattice, index)
}

// Brings rates that were right for the sites as they were `before` up to date.
fn refresh<S: Owned + Copy + Equal>(
  edit trees: List<RateTree>,
  edit affected: Affected,
  rules: [Rule<S>],
  lattice: Lattice,
  sites: [Site<S>],
  before: ProofOnly<List<Site<S>>>,
) {
  proved require trees.size == rules.size and sites.size == lattice.size
  proved require differ_only_at(affected, sites, before)
  proved require every at, rule in rules { is_fresh(trees[at].rates, rule, lattice, before) }

  claim trees.size == rules.size and affected.has_site.size == lattice.size
  claim every at, rule in rules { is_fresh(trees[at].rates, rule, lattice, sites) }

  if rules.any(rule => rule.action is :on_pair(_)) { affected.find_links(lattice) }
  for at, rule in rules {
    invariant every left in at..rules.size { identical(trees[left], (old trees)[left]) }

    match rule.action {
      :on_site(action) => refresh_sites(edit trees[at], action, sites, affected.sites)
      :on_pair(action) => refresh_links(edit trees[at], action, sites, lattice, affected.links)
    }
  }
}

fn refresh_sites<S: Owned + Equal>(
  edit tree: RateTree,
  action: SiteAction<S>,
  sites: [Site<S>],
  stale: [Size],
) {
  proved require tree.rates.size == sites.size
  proved require every index, site in sites {
    stale.has(index) or tree.rates[index] == action.rate_at(site)
  }

  claim tree.rates.size == sites.size
  claim every index, site in sites { tree.rates[index] == action.rate_at(site) }

  for at, index in stale {
    invariant tree.rates.size == sites.size and every other, site in sites {
      stale[at..].has(other) or tree.rates[other] == action.rate_at(site)
    }

    tree.set(index, action.rate_at(sites[index]))
  }
}

fn refresh_links<S: Owned + Equal>(
  edit tree: RateTree,
  action: PairAction<S>,
  sites: [Site<S>],
  lattice: Lattice,
  stale: [Size],
) {
  proved require tree.rates.size == lattice.links.size and sites.size == lattice.size
  proved require every id, rate in tree.rates {
    stale.has(id) or rate == action.rate_at(pair_at(sites, lattice, id))
  }

  claim tree.rates.size == lattice.links.size
  claim every id, rate in tree.rates { rate == action.rate_at(pair_at(sites, lattice, id)) }

  for at, id in stale {
    invariant tree.rates.size == lattice.links.size and every other, rate in tree.rates {
      stale[at..].has(other) or rate == action.rate_at(pair_at(sites, lattice, other))
    }

    tree.set(id, action.rate_at(pair_at(sites, lattice, id)))
  }
}

// In any direction, a site sees the present state of the neighbor that its link leads to, and
// nothing if it has no link that way.
pub proof fn sees_by_direction(board: Board<Int>, site: Size, direction: Int) {
  require site < board.sites.size

  spec seen = board.sites[site].neighbor(direction)
  claim every link in board.lattice.links {
    if link.from == site and link.direction == direction {
      seen is some(state) and identical(state, board.sites[link.to].state)
    }
  }

  claim seen is none
    or any link in board.lattice.links { link.from == site and link.direction == direction }
}

// The claims above are written in terms of these definitions.

// These are the board's states, in the order of its sites.
pub spec fn has_states<S: Owned + Copy + Equal>(board: Board<S>, states: [S]) -> Bool {
  states.size == board.sites.size
    and every index, state in states { identical(board.sites[index].state, state) }
}

// Each site has its own number, and the direction and present state of each of its neighbors.
spec fn are_in_step<S: Owned>(sites: [Site<S>], lattice: Lattice) -> Bool {
  sites.size == lattice.size
    and (every index, site in sites {
      site.index == index
        and site.neighbors.size == lattice.first_link[index + 1] - lattice.first_link[index]
        and lattice.has_directions(index, site.directions)
    })
    and every id, link in lattice.links {
      identical(sites[link.from].neighbors[lattice.position_of(id)], sites[link.to].state)
    }
}

// These rates are what asking the rule about every place would give.
spec fn is_fresh<S: Owned + Copy + Equal>(
  rates: [Weight],
  rule: Rule<S>,
  lattice: Lattice,
  sites: [Site<S>],
) -> Bool {
  sites.size == lattice.size and match rule.action {
    :on_site(action) => rates.size == sites.size
      and every index, site in sites { rates[index] == action.rate_at(site) }
    :on_pair(action) => rates.size == lattice.links.size
      and every id, rate in rates { rate == action.rate_at(pair_at(sites, lattice, id)) }
  }
}

spec fn differ_only_at<S: Owned>(affected: Affected, sites: [Site<S>], before: [Site<S>]) -> Bool {
  before.size == sites.size == affected.has_site.size
    and every index, site in sites { affected.has_site[index] or identical(site, before[index]) }
}

// How many tickets are held by the events that come before this one.
spec fn first_ticket(trees: [RateTree], rule: Int, place: Int) -> Int {
  require 0 <= rule < trees.size, 0 <= place <= trees[rule].rates.size

  trees[..rule].sum(tree => tree.total) + trees[rule].rates[..place].sum()
}

// The site is one of the event's own, or has one of those as a neighbor.
pub spec fn can_see(lattice: Lattice, site: Int, event: Candidate) -> Bool {
  sees(lattice, site, event.site) or (event.neighbor is some(other) and sees(lattice, site, other))
}

// The site is one of those listed, or has one of those as a neighbor.
spec fn sees_any<S: Owned>(lattice: Lattice, site: Int, states: [(Int, S)]) -> Bool {
  any listed in states { sees(lattice, site, listed.0) }
}

// Each site that's listed exists.
pub spec fn are_sites<S: Owned>(states: [(Int, S)], site_count: Int) -> Bool {
  every listed in states { 0 <= listed.0 < site_count }
}

// Each listed site has the last state that's listed for it, and the others are as they were.
pub spec fn are_set<S: Owned>(before: [Site<S>], states: [(Int, S)], after: [Site<S>]) -> Bool {
  after.size == before.size
    and are_sites(states, after.size)
    and (every at, listed in states {
      identical(after[listed.0].state, listed.1)
        or any later in at + 1..states.size { states[later].0 == listed.0 }
    })
    and every index, site in after {
      identical(site.state, before[index].state) or any listed in states { listed.0 == index }
    }
}

// Asked afresh, the event's rule gives it this rate, which isn't 0.
pub spec fn is_possible<S: Owned + Copy + Equal>(board: Board<S>, event: Candidate) -> Bool {
  event.rate > 0
    and event.rule < board.rules.size
    and event.site < board.sites.size
    and match board.rules[event.rule].action {
      :on_site(action) =>
        event.neighbor is none and event.rate == action.rate_at(board.sites[event.site])
      :on_pair(action) => any id, link in board.lattice.links {
        link.from == event.site
          and event.neighbor == some(link.to)
          and event.rate == action.rate_at(pair_at(board.sites, board.lattice, id))
      }
    }
}

// The event's sites have the states that its rule gives them, and the others are as they were.
pub spec fn is_outcome<S: Owned + Copy + Equal>(
  board: Board<S>,
  event: Candidate,
  after: [Site<S>],
) -> Bool {
  after.size == board.sites.size
    and event.rule < board.rules.size
    and event.site < after.size
    and (every index, site in after {
      index == event.site
        or event.neighbor == some(index)
        or identical(site.state, board.sites[index].state)
    })
    and match board.rules[event.rule].action {
      :on_site(action) =>
        identical(after[event.site].state, action.outcome(board.sites[event.site]))
      :on_pair(action) => any id, link in board.lattice.links {
        spec pair = pair_at(board.sites, board.lattice, id)
        link.from == event.site
          and event.neighbor == some(link.to)
          and action.rate_at(pair) > 0
          and identical((after[link.from].state, after[link.to].state), action.outcome(pair))
      }
    }
}

// Asked afresh, each rule gives a rate of 0 at every place.
pub spec fn has_no_events<S: Owned + Copy + Equal>(board: Board<S>) -> Bool {
  every rule in board.rules {
    match rule.action {
      :on_site(action) => every site in board.sites { action.rate_at(site) == 0 }
      :on_pair(action) => every id in 0..board.lattice.links.size {
        action.rate_at(pair_at(board.sites, board.lattice, id)) == 0
      }
    }
  }
}
