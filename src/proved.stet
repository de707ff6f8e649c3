// Proves that a rule's rate function is only asked about places whose states the rule applies to.
//
// A claim can't name the calls of a stored function. So each rule here is given one that panics
// whenever it's asked, and the claim is that nothing panics where the rule doesn't apply.

import ./rules { Pair, Rate, Rule, Site }

fn refuse<Place>(_place: Place) -> Rate { panic("the rate function was asked") }

fn look_up_rate(rule: Rule<Int>, pair: Pair<Int>) -> Rate {
  match rule.action {
    :on_site(action) => action.rate_at(pair.from)
    :on_pair(action) => action.rate_at(pair)
  }
}

pub fn convert_asks_only_about_its_state(from: Int, to: Int, pair: Pair<Int>) {
  require pair.from.state != from

  claim never panics

  _ = look_up_rate(Rule.convert("", from, to, refuse), pair)
}

pub fn hop_asks_only_about_moves_to_a_vacancy(vacancy: Int, pair: Pair<Int>) {
  require pair.from.state == vacancy or pair.to.state != vacancy

  claim never panics

  _ = look_up_rate(Rule.hop("", vacancy, refuse), pair)
}

pub fn swap_asks_only_about_its_states(first: Int, second: Int, pair: Pair<Int>) {
  require (pair.from.state, pair.to.state) != (first, second)

  claim never panics

  _ = look_up_rate(Rule.swap("", first, second, refuse), pair)
}

pub fn react_asks_only_about_its_states(before: (Int, Int), after: (Int, Int), pair: Pair<Int>) {
  require (pair.from.state, pair.to.state) != before

  claim never panics

  _ = look_up_rate(Rule.react("", before, after, refuse), pair)
}
