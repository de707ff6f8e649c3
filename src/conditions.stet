// Changes of a run's conditions, and the checks that they pass before anything is edited.

import ./board { are_sites }
import ./rules { Rule }

// A change for a schedule to make. Each does what the Simulation's method of the same name does.
pub type Change<S: Owned> =
  | replace_rules(List<Rule<S>>)
  | replace_rule(position: Int, rule: Rule<S>)
  | set_states(List<(Int, S)>)

// A position that isn't in the list of rules, which has this many.
pub data BadPosition { position: Int, rules: Size }

BadPosition is Shown {
  fn text(self) -> Text {
    "there's no rule at position {@position}: the list has {@rules.with_noun("rule", "rules")}"
  }
}

pub fn check_position(position: Int, rules: Size) fails BadPosition {
  if not (0 <= position < rules) { fail BadPosition { position, rules } }
}

// A site that isn't on the lattice, which has this many.
pub data BadSite { site: Int, sites: Size }

BadSite is Shown {
  fn text(self) -> Text {
    "there's no site {@site}: the lattice has {@sites.with_noun("site", "sites")}"
  }
}

pub fn check_sites<S: Owned>(states: [(Int, S)], sites: Size) fails BadSite {
  claim succeeds == are_sites(states, sites)

  for (site, _) in states {
    if not (0 <= site < sites) { fail BadSite { site, sites } }
  }
}

// A change that couldn't be made when its turn came. `index` is its position in the schedule.
pub data BadChange { index: Size, problem: ChangeProblem }

pub type ChangeProblem = bad_position(BadPosition) | bad_site(BadSite)

BadChange is Shown {
  fn text(self) -> Text {
    problem = match @problem {
      :bad_position(position) => position.text()
      :bad_site(site) => site.text()
    }

    "can't make the schedule's change {@index}, counting from 0, because {problem}"
  }
}

// Checks a schedule's changes, for a run that has this many sites, and starts with this many rules.
pub fn check_changes<S: Owned>(changes: [(F64, Change<S>)], sites: Size, rules: Size)
    fails BadChange {
  claim succeeds == are_possible(changes, sites, rules)

  var rule_count = rules
  for index, (_, change) in changes {
    match change {
      :replace_rules(new_rules) => rule_count = new_rules.size
      :replace_rule(position, _) => check_position(position, rule_count) catch e {
        fail BadChange { index, problem: :bad_position(e) }
      }
      :set_states(states) => check_sites(states, sites) catch e {
        fail BadChange { index, problem: :bad_site(e) }
      }
    }
  }
}

// The claims above are written in terms of these definitions.

// Each change's sites, or its position, will exist when its turn comes.
pub spec fn are_possible<S: Owned>(changes: [(F64, Change<S>)], sites: Int, rules: Int) -> Bool {
  every index, timed in changes { timed.1.fits(sites, rules_after(changes, index, rules)) }
}

pub spec fn Change.fits(self, sites: Int, rules: Int) -> Bool {
  match self {
    :replace_rules(_) => true
    :replace_rule(position, _) => 0 <= position < rules
    :set_states(states) => are_sites(states, sites)
  }
}

// How many rules there are after the first `count` changes, if there were this many before.
pub spec fn rules_after<S: Owned>(changes: [(F64, Change<S>)], count: Int, rules: Int) -> Int {
  require count <= changes.size

  if count <= 0 { return rules }
  if changes[count - 1].1 is :replace_rules(new_rules) { return new_rules.size }
  rules_after(changes, count - 1, rules)
}
