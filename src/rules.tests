import ../kinetic { fixed }

type Cell = empty | red | blue

fn site(state: Cell, neighbors: [Cell] = []) -> Site<Cell> { Site { index: 0, state, neighbors } }

// Returns the rule's rate and outcome, if it can fire there.
fn Rule.try_site<S: Owned + Copy + Equal>(self, site: Site<S>) -> (Rate, S)? {
  :on_site(action) = @action else panic("the rule is for pairs")
  if action.rate_at(site) > 0 { (action.rate_at(site), action.outcome(site)) } else { none }
}

fn try_pair(rule: Rule<Cell>, from_state: Cell, to_state: Cell) -> (Rate, (Cell, Cell))? {
  :on_pair(action) = rule.action else panic("the rule is for sites")
  from = site(from_state, [to_state])
  to = site(to_state, [from_state])
  pair = Pair { from, to, position: 0, direction: 0 }
  if action.rate_at(pair) > 0 { (action.rate_at(pair), action.outcome(pair)) } else { none }
}

fn blue_neighbors(site: Site<Cell>) -> Rate { site.count(:blue) }

test "a conversion needs its state, and takes its rate from the surroundings" {
  rule = Rule.convert("persuade", Cell.red, Cell.blue, blue_neighbors)
  expect rule.try_site(site(:red, [:blue, :red, :blue])) == (2, :blue)
  expect rule.try_site(site(:red, [:red])) is none
  expect rule.try_site(site(:empty, [:blue])) is none
}

test "anything can hop, but only into a vacancy" {
  rule = Rule.hop("hop", Cell.empty, fixed(_, 7))
  mover = each(Cell.red, Cell.blue)
  expect try_pair(rule, mover, :empty) == (7, (:empty, mover))
  expect try_pair(rule, mover, :red) is none
  expect try_pair(rule, :empty, each(Cell.all)) is none
}

test "a swap is found from one end only" {
  rule = Rule.swap("mix", Cell.red, Cell.blue, fixed(_, 3))
  (from, to) = (each(Cell.all), each(Cell.all))
  expected: (Rate, (Cell, Cell))? = if from == :red and to == :blue {
    (3, (to, from))
  } else {
    none
  }

  expect try_pair(rule, from, to) == expected
}

test "a reaction converts both sites" {
  rule = Rule.react("annihilate", (Cell.red, Cell.blue), (Cell.empty, Cell.empty), fixed(_, 1))
  expect try_pair(rule, :red, :blue) == (1, (:empty, :empty))
  expect try_pair(rule, :blue, :red) is none
}

fn one_higher(column: Site<Int>) -> Int { column.state + 1 }
fn both_like_first(pair: Pair<Cell>) -> (Cell, Cell) { (pair.from.state, pair.from.state) }

test "a rule can work out its own outcome" {
  grow = Rule.on_site("grow", one_higher, fixed(_, 4))
  expect grow.try_site(Site { index: 0, state: 41, neighbors: [] }) == (4, 42)

  spread = Rule.on_pair("spread", both_like_first, fixed(_, 2))
  expect try_pair(spread, :blue, :red) == (2, (:blue, :blue))
}
