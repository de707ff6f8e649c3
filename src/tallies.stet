// Counts events by the names of their rules.
//
// A tally goes by name, since it outlasts its rule, and rules may share one. But looking up a name
// would slow every event. So events are counted by their rule's position, and those counts are only
// moved to the names when the positions are about to mean other rules.

import ./rules { Rule }

// `by_position` has each rule's events since any rule was last replaced, and `by_name` has all the
// earlier ones. A method that takes `rules` needs the list that those positions are in.
pub type Tallies { pub readonly by_position: List<Size>, pub readonly by_name: Map<Text, Int> }

pub fn Tallies.new(rule_count: Size) -> Tallies {
  Tallies { by_position: List.filled(rule_count, Size(0)), by_name: Map() }
}

pub fn Tallies.count_event(edit self, position: Size) { @by_position[position] += 1 }

// Gets ready for these rules to give way to a list of `new_count`. Even if only one is replaced,
// every rule's count is moved, so that a new name is listed after all of theirs.
pub fn Tallies.hand_over<S: Owned>(edit self, rules: [Rule<S>], new_count: Size) {
  proved require @by_position.size == rules.size

  add_by_name(edit @by_name, rules, @by_position)
  @by_position = List.filled(new_count, Size(0))
}

// Returns every tally, with the names in the order that they first appeared.
pub fn Tallies.all<S: Owned>(self, rules: [Rule<S>]) -> Map<Text, Int> {
  proved require @by_position.size == rules.size

  var tallies = @by_name
  add_by_name(edit tallies, rules, @by_position)
  tallies
}

// Adds each rule's events to the tally for its name. A new name is listed after the others.
fn add_by_name<S: Owned>(edit tallies: Map<Text, Int>, rules: [Rule<S>], fired: [Size]) {
  proved require fired.size == rules.size

  claim tallies.values().sum() == (old tallies).values().sum() + fired.sum()
  claim every name: Text {
    tallies.has(name) == ((old tallies).has(name) or rules.any(rule => rule.name == name))
      and (tallies.get(name) else 0)
        == ((old tallies).get(name) else 0) + fired_as(name, rules, fired, fired.size)
  }

  for at, rule in rules {
    invariant tallies.values().sum() == (old tallies).values().sum() + fired[..at].sum()
    invariant every name: Text {
      tallies.has(name) == ((old tallies).has(name) or rules[..at].any(done => done.name == name))
        and (tallies.get(name) else 0)
          == ((old tallies).get(name) else 0) + fired_as(name, rules, fired, at)
    }

    tallies.get_or_insert(rule.name, 0) += fired[at]
  }
}

// The claims here and on Run are written in terms of these definitions.

// How many events have been counted, under all the names.
pub spec fn Tallies.total(self) -> Int { @by_name.values().sum() + @by_position.sum() }

// One of these rules has this name, or an earlier one had it.
pub spec fn Tallies.has<S: Owned>(self, name: Str, rules: [Rule<S>]) -> Bool {
  @by_name.has(name) or rules.any(rule => rule.name == name)
}

// How many events have fired by rules with this name.
pub spec fn Tallies.of<S: Owned>(self, name: Str, rules: [Rule<S>]) -> Int {
  require @by_position.size == rules.size

  (@by_name.get(name) else 0) + fired_as(name, rules, @by_position, rules.size)
}

// These are the other tallies, with one more event for the rule at this position.
pub spec fn Tallies.has_one_more_than(self, before: Tallies, position: Int) -> Bool {
  0 <= position < before.by_position.size
    and @by_position == before.by_position.with_item_at(position, before.by_position[position] + 1)
    and identical(@by_name, before.by_name)
}

// How many events have fired by a rule with this name, among the first `rule_count` rules.
spec fn fired_as<S: Owned>(name: Str, rules: [Rule<S>], fired: [Size], rule_count: Int) -> Int {
  require 0 <= rule_count <= fired.size, fired.size == rules.size

  range_list(0, rule_count).sum(at => if rules[at].name == name { fired[at] } else { 0 })
}
