import ../kinetic { fixed }
import ./rules { Rate }

type Cell = empty | atom

fn crowding(site: Site<Cell>) -> Rate { 10 * site.count(:atom) }

// A line of four sites, with atoms on the first and third.
fn line() -> Board<Cell> {
  Board.new(
    Lattice.grid([:walled(4)]),
    [:atom, :empty, :atom, :empty],
    [Rule.hop("hop", :empty, fixed(_, 2)), Rule.convert("stick", :empty, :atom, crowding)],
  )
}

test "a new board lists every possible event" {
  expect line().candidates() == [
    Candidate { rule: 0, site: 0, neighbor: 1, rate: 2 },
    Candidate { rule: 0, site: 2, neighbor: 1, rate: 2 },
    Candidate { rule: 0, site: 2, neighbor: 3, rate: 2 },
    Candidate { rule: 1, site: 1, neighbor: none, rate: 20 },
    Candidate { rule: 1, site: 3, neighbor: none, rate: 10 },
  ]

  expect line().total_rate() == 36
}

test "a board with no sites or no rules has no events" {
  expect Board<Cell>.new(Lattice.new([]), [], line().rules).total_rate() == 0
  expect Board<Cell>.new(Lattice.new([[]]), [:atom], []).candidates() == []
}

fn Board.states(self) -> List<S> { @sites.map(site => site.state) }

test "each event holds as many tickets as its rate" {
  var fired = List<Candidate>()
  for ticket in 0..36 {
    var board = line()
    fired.push(board.fire(ticket))
  }

  expect fired == line().candidates().flat_map(event => List.filled(event.rate, event))
}

test "firing an event changes its sites, and the events around them" {
  var board = line()
  expect board.fire(0) == Candidate { rule: 0, site: 0, neighbor: 1, rate: 2 }
  expect board.states() == [:empty, :atom, :atom, :empty]
  expect board.candidates() == [
    Candidate { rule: 0, site: 1, neighbor: 0, rate: 2 },
    Candidate { rule: 0, site: 2, neighbor: 3, rate: 2 },
    Candidate { rule: 1, site: 0, neighbor: none, rate: 10 },
    Candidate { rule: 1, site: 3, neighbor: none, rate: 10 },
  ]
}

fn mark_position(pair: Pair<Int>) -> (Int, Int) { (pair.position, pair.position) }

test "a neighbor that's listed twice gets the outcome of the listing that was picked" {
  mark = Rule.on_pair("mark", mark_position, fixed(_, 1))
  var board = Board.new(Lattice.new([[1, 1], []]), [9, 9], [mark])
  position = each(0, 1)
  _ = board.fire(position)
  expect board.states() == [position, position]
}
