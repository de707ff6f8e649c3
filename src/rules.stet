// Rules say which local events can happen, how fast, and what they change.
//
// A rule's functions are stored functions, so they can't read anything but the Site or the Pair
// that they're given. That's how the package knows which rates an event can affect.

import ./directions { Directions }

// How many times an event is expected to happen in one unit of time. At 0, it's impossible.
pub type Rate = Int where it >= 0

// What a rule sees of a site: its number, its state, and the states of its neighbors, in order.
pub data Site<S: Owned> {
  index: Size,
  state: S,
  neighbors: List<S>,
  directions: Directions = :by_position,
}

// Returns the state of the neighbor in this direction, or none if the site has no such neighbor.
pub fn Site.neighbor(self, direction: Int) -> read S? {
  @neighbors[try @directions.find(direction, @neighbors.size)]
}

// Returns how many of the site's neighbors are in this state.
pub fn Site.count<S: Owned + Equal>(self, state: S) -> Size {
  claim result == @neighbors.count_of(state)

  @neighbors.count(neighbor => neighbor == state)
}

// What a rule sees of a site and one of its neighbors, which has this position in from.neighbors.
// A missing neighbor shifts the positions after it, but a direction means the same at every site.
pub data Pair<S: Owned> { from: read Site<S>, to: read Site<S>, position: Size, direction: Size }

pub type Rule<S: Owned> { pub readonly name: Text, internal readonly action: Action<S> }

internal type Action<S: Owned> = on_site(SiteAction<S>) | on_pair(PairAction<S>)

internal type SiteAction<S: Owned> { change: SiteChange<S>, rate: fn(Site<S>) -> Rate }
internal type PairAction<S: Owned> { change: PairChange<S>, rate: fn(Pair<S>) -> Rate }

type SiteChange<S: Owned> = convert(from: S, to: S) | update(fn(Site<S>) -> S)

type PairChange<S: Owned> =
  | hop(vacancy: S)
  | swap(before: (S, S))
  | react(before: (S, S), after: (S, S))
  | update(fn(Pair<S>) -> (S, S))

// A site that's in one state changes to another.
pub fn Rule.convert<S: Owned + Copy + Equal>(
  name: Str,
  from: S,
  to: S,
  take rate: fn(Site<S>) -> Rate,
) -> Rule<S> {
  claim result.name == name
  claim result.action is :on_site(action) and every site: Site<S> {
    action.rate_at(site) == (if site.state == from { (old rate)(site) } else { 0 })
      and identical(action.outcome(site), to)
  }

  Rule { name, action: :on_site(SiteAction { change: :convert(from, to), rate }) }
}

// Whatever is on a site moves to a vacant neighbor, and leaves a vacancy behind.
pub fn Rule.hop<S: Owned + Copy + Equal>(
  name: Str,
  vacancy: S,
  take rate: fn(Pair<S>) -> Rate,
) -> Rule<S> {
  claim result.name == name
  claim result.action is :on_pair(action) and every pair: Pair<S> {
    spec can_hop = pair.from.state != vacancy and pair.to.state == vacancy
    action.rate_at(pair) == (if can_hop { (old rate)(pair) } else { 0 }) and trades(action, pair)
  }

  Rule { name, action: :on_pair(PairAction { change: :hop(vacancy), rate }) }
}

// A site in the first state trades places with a neighbor in the second.
pub fn Rule.swap<S: Owned + Copy + Equal>(
  name: Str,
  first: S,
  second: S,
  take rate: fn(Pair<S>) -> Rate,
) -> Rule<S> {
  claim result.name == name
  claim result.action is :on_pair(action) and every pair: Pair<S> {
    if pair.from.state == first and pair.to.state == second {
      action.rate_at(pair) == (old rate)(pair) and trades(action, pair)
    } else {
      action.rate_at(pair) == 0
    }
  }

  Rule { name, action: :on_pair(PairAction { change: :swap((first, second)), rate }) }
}

// A site and a neighbor that are in these two states both convert. If the two states are the same,
// two sites that list each other are a candidate twice, once from each end.
pub fn Rule.react<S: Owned + Copy + Equal>(
  name: Str,
  before: (S, S),
  after: (S, S),
  take rate: fn(Pair<S>) -> Rate,
) -> Rule<S> {
  claim result.name == name
  claim result.action is :on_pair(action) and every pair: Pair<S> {
    spec matches = pair.from.state == before.0 and pair.to.state == before.1
    action.rate_at(pair) == (if matches { (old rate)(pair) } else { 0 })
      and identical(action.outcome(pair), after)
  }

  Rule { name, action: :on_pair(PairAction { change: :react(before, after), rate }) }
}

// Any site whose rate is above 0 takes the state that `becomes` returns.
pub fn Rule.on_site<S: Owned + Copy + Equal>(
  name: Str,
  take becomes: fn(Site<S>) -> S,
  take rate: fn(Site<S>) -> Rate,
) -> Rule<S> {
  claim result.name == name
  claim result.action is :on_site(action) and every site: Site<S> {
    action.rate_at(site) == (old rate)(site)
      and identical(action.outcome(site), (old becomes)(site))
  }

  Rule { name, action: :on_site(SiteAction { change: :update(becomes), rate }) }
}

// Any site and neighbor whose rate is above 0 take the two states that `becomes` returns. Two sites
// that list each other are two pairs, one from each end.
pub fn Rule.on_pair<S: Owned + Copy + Equal>(
  name: Str,
  take becomes: fn(Pair<S>) -> (S, S),
  take rate: fn(Pair<S>) -> Rate,
) -> Rule<S> {
  claim result.name == name
  claim result.action is :on_pair(action) and every pair: Pair<S> {
    action.rate_at(pair) == (old rate)(pair)
      and identical(action.outcome(pair), (old becomes)(pair))
  }

  Rule { name, action: :on_pair(PairAction { change: :update(becomes), rate }) }
}

// The user's function is only asked about a site whose state the rule applies to.
internal fn SiteAction.rate_at<S: Owned + Equal>(self, site: Site<S>) -> Rate {
  applies = match @change {
    :convert(from, _) => site.state == from
    :update(_) => true
  }

  if applies { @rate(site) } else { 0 }
}

internal fn SiteAction.outcome<S: Owned + Copy>(self, site: Site<S>) -> S {
  match @change {
    :convert(_, to) => to
    :update(becomes) => becomes(site)
  }
}

// The user's function is only asked about a pair whose states the rule applies to.
internal fn PairAction.rate_at<S: Owned + Equal>(self, pair: Pair<S>) -> Rate {
  applies = match @change {
    :hop(vacancy) => pair.from.state != vacancy and pair.to.state == vacancy
    :swap(before) | :react(before, _) => pair.from.state == before.0 and pair.to.state == before.1
    :update(_) => true
  }

  if applies { @rate(pair) } else { 0 }
}

internal fn PairAction.outcome<S: Owned + Copy>(self, pair: Pair<S>) -> (S, S) {
  match @change {
    :hop(_) | :swap(_) => (pair.to.state, pair.from.state)
    :react(_, after) => after
    :update(becomes) => becomes(pair)
  }
}

// Nothing is made or lost: each of the two sites ends up with just what the other had, and not
// merely with something that's equal to it.
spec fn trades<S: Owned + Copy + Equal>(action: PairAction<S>, pair: Pair<S>) -> Bool {
  identical(action.outcome(pair), (pair.to.state, pair.from.state))
}
