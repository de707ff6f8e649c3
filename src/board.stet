// A lattice's states, together with the rate of every event that could happen on it.
//
// A *place* is where a rule may fire: a site's number for a rule on sites, and a link's number for
// a rule on pairs.

import ./lattice { Lattice, Link }
import ./rate_tree { RateTree, Weight }
import ./rules { Pair, Rule, Site }

// An event that's possible now. `rule` is a position in the list of rules, and `neighbor` is the
// second site of a rule on pairs.
pub data Candidate { rule: Size, site: Size, neighbor: Size?, rate: Int }

// Each Site keeps copies of its neighbors' states, so a rule is given it without any gathering.
// Each rule has a tree, with a rate for each place.
pub type Board<S: Owned + Copy + Equal> {
  pub readonly lattice: Lattice,
  pub readonly rules: List<Rule<S>>,
  pub readonly sites: List<Site<S>>,
  pub readonly trees: List<RateTree>,
}
  claim are_in_step(@sites, @lattice)
  claim @trees.size == @rules.size
  claim every at, rule in @rules { is_fresh(@trees[at].rates, rule, @lattice, @sites) }

pub fn Board.new(take lattice: Lattice, states: [S], take rules: List<Rule<S>>) -> Board<S> {
  require states.size == lattice.size

  claim identical(result.lattice, old lattice) and identical(result.rules, old rules)
  claim every index, state in states { identical(result.sites[index].state, state) }

  sites = make_sites(lattice, states)
  var trees = List<RateTree>()
  for at, rule in rules {
    invariant trees.size == at
    invariant every done in 0..at { is_fresh(trees[done].rates, rules[done], lattice, sites) }

    trees.push(RateTree.new(scan(rule, lattice, sites)))
  }

  Board { lattice, rules, sites, trees }
}

fn make_sites<S: Owned + Copy>(lattice: Lattice, states: [S]) -> List<Site<S>> {
  proved require states.size == lattice.size

  claim are_in_step(result, lattice)
  claim every index, state in states { identical(result[index].state, state) }

  List.filled_by(lattice.size, index => {
    links = lattice.links[lattice.first_link[index]..lattice.first_link[index + 1]]
    Site { index, state: states[index], neighbors: links.map(link => states[link.to]) }
  })
}

fn scan<S: Owned + Copy + Equal>(
  rule: Rule<S>,
  lattice: Lattice,
  sites: [Site<S>],
) -> List<Weight> {
  proved require sites.size == lattice.size

  claim is_fresh(result, rule, lattice, sites)

  match rule.action {
    :on_site(action) => sites.map(site => Weight(action.rate_at(site)))
    :on_pair(action) => lattice.links.map(link => Weight(action.rate_at(pair_at(sites, link))))
  }
}

fn pair_at<S: Owned>(sites: [Site<S>], link: Link) -> Pair<S> {
  Pair { from: sites[link.from], to: sites[link.to], position: link.position }
}

pub fn Board.total_rate(self) -> Weight {
  claim result == @trees.sum(tree => tree.rates.sum())

  @trees.sum(tree => tree.total)
}

// Lists the events that are possible now, in order of their rules and then their sites.
pub fn Board.candidates(self) -> List<Candidate> {
  var candidates = List<Candidate>()
  for rule, tree in @trees {
    for place, rate in tree.rates {
      if rate > 0 { candidates.push(@candidate_at(rule, place)) }
    }
  }

  candidates
}

fn Board.candidate_at(self, rule: Size, place: Size) -> Candidate {
  rate = Int(@trees[rule].rates[place])
  match @rules[rule].action {
    :on_site(_) => Candidate { rule, site: place, neighbor: none, rate }
    :on_pair(_) => {
      link = @lattice.links[place]
      Candidate { rule, site: link.from, neighbor: link.to, rate }
    }
  }
}

// Each site has its own number, and the present state of each of its neighbors.
spec fn are_in_step<S: Owned>(sites: [Site<S>], lattice: Lattice) -> Bool {
  sites.size == lattice.size
    and (every index, site in sites {
      site.index == index
        and site.neighbors.size == lattice.first_link[index + 1] - lattice.first_link[index]
    })
    and every link in lattice.links {
      identical(sites[link.from].neighbors[link.position], sites[link.to].state)
    }
}

// These rates are what asking the rule about every place would give.
spec fn is_fresh<S: Owned + Copy + Equal>(
  rates: [Weight],
  rule: Rule<S>,
  lattice: Lattice,
  sites: [Site<S>],
) -> Bool {
  sites.size == lattice.size and match rule.action {
    :on_site(action) => rates.size == sites.size
      and every index, site in sites { rates[index] == action.rate_at(site) }
    :on_pair(action) => rates.size == lattice.links.size
      and every id, link in lattice.links { rates[id] == action.rate_at(pair_at(sites, link)) }
  }
}
