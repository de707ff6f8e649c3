// Checks the numbers that README.md's programs print.

import kinetic { Change, Event, Pair, Rate, Rule, Simulation, fixed }
import ./helpers { Spot, crystal_rules, on_a_surface, rounded, surface }

test "the crystal grows until it covers the surface" {
  var crystal = on_a_surface(crystal_rules())
  snapshots = crystal.snapshots_at([0.1, 1.0, 50.0])
  expect snapshots.map(snapshot => (snapshot.tallies["land"], snapshot.tallies["hop"]))
    == [(97, 2190), (665, 3710), (1024, 3711)]

  expect crystal.status() is :frozen(since) and since.to_fixed(2) == "7.31"
  expect (crystal.time_in_states()[:bare] / 1024.0).to_fixed(2) == "0.96"
}

fn bonded_rate(pair: Pair<Spot>, bond: Int) -> Rate { 10_000 / bond.pow(pair.from.count(:atom)) }
fn bonded_hop(bond: Int) -> Rule<Spot> { Rule.hop("hop", :bare, bonded_rate(_, bond)) }

fn bare_edges(states: [Spot]) -> Int {
  grid = surface()
  var edges = 0
  for site, spot in states {
    if spot == :atom {
      edges += grid.neighbors(site).count(to => states[to] == :bare)
    }
  }

  edges
}

test "the annealed film keeps its atoms, and loses bare edges" {
  var film = on_a_surface([Rule.convert("land", :bare, :atom, fixed(_, 1)), bonded_hop(1000)])
  stages: List<(F64, Change<Spot>)> = [
    (0.3, :replace_rules([bonded_hop(1000)])),
    (1.0, :replace_rule(0, bonded_hop(10))),
    (2.0, :replace_rule(0, bonded_hop(30))),
    (3.0, :replace_rule(0, bonded_hop(1000))),
  ]

  snapshots = film.run_schedule(stages, [0.3, 1.0, 4.0])
  expect snapshots.map(snapshot => (snapshot.tallies["land"], bare_edges(snapshot.states)))
    == [(272, 404), (272, 316), (272, 138)]
}

fn film_rules() -> List<Rule<Spot>> {
  [
    Rule.convert("land", :bare, :atom, fixed(_, 200)),
    Rule.hop("hop", :bare, fixed(_, 1000)),
    Rule.convert("leave", :atom, :bare, fixed(_, 1)),
  ]
}

// Steps until an atom is about to leave, and returns that event.
fn stop_before_leaving(edit film: Simulation<Spot, Spot>) -> Event {
  rules = film_rules()
  loop {
    event = film.next_event() else panic("it never freezes")
    if rules[event.rule].name == "leave" { return event }
    _ = film.step()
  }
}

test "the film stops just before an atom first leaves" {
  var film = on_a_surface(film_rules())
  event = stop_before_leaving(edit film)
  expect event.site == 766 and rounded(event.time) == 0.0041 and film.event_count() == 3798
  expect surface().neighbors(event.site).count(to => film.state(to) == :atom) == 3
}

test "the shutter closes just before an atom first leaves" {
  var film = on_a_surface(film_rules())
  _ = stop_before_leaving(edit film)
  film.replace_rules(film_rules()[1..])
  film.draw_afresh()
  expect rounded(film.time) == 0.0041 and film.populations()[:atom] == 575

  film.run_until(film.time + 0.1)
  expect film.tallies()["leave"] == 51 and rounded(film.time) == 0.1041
}
