#!/bin/sh
# Adds the package to a new project, and proves and runs that as a user would. A user's
# release proves the package's type claims again for the states, functions and source that they give
# it, so those claims have to hold for every kind.
set -eu

package=$PWD
project=$(mktemp -d)
trap 'rm -rf "$project"' EXIT

cd "$project"
stet new . tool empty
stet add "$package" local/kinetic

cat > src/main.stet <<'END'
import local/kinetic { Change, Lattice, Pair, Rate, Rule, Site, Source, fixed }
import random

// Takes its numbers from the operating system.
data Entropy {}

Entropy is Source {
  fn next_bits(edit self) -> u64 { Random.bytes(8).le64(0) else panic("there are 8 bytes") }
}

// Takes its numbers from a port of the user's, whose provider changes with each one.
port Dice {
  roll() -> u64
}

data Shaker { rng: random.Rng }

Shaker is Dice {
  fn roll(edit self) -> u64 { @rng.next() }
}

data Rolls {}

Rolls is Source {
  fn next_bits(edit self) -> u64 { Dice.roll() }
}

// Holds its numbers, and panics when they run out.
data Script { numbers: List<u64> }

Script is Source {
  fn next_bits(edit self) -> u64 { @numbers.pop() else panic("the numbers ran out") }
}

type Tracer { kind: Int, tag: Int }

Tracer is Equal {
  fn equals(self, other: Tracer) -> Bool { @kind == other.kind }
}

fn by_site<S: Owned>(pair: Pair<S>, rates: List<Rate>) -> Rate { rates[pair.from.index] }
fn by_count<S: Owned + Equal>(site: Site<S>, state: S) -> Rate { 1000 * site.count(state) }
fn ahead<S: Owned>(pair: Pair<S>) -> Rate { 1000 * Int(pair.from.neighbor(pair.direction) is not none) }
fn never_happens<Place>(_place: Place) -> Rate { 0 }
fn same_state<S: Owned + Copy>(site: Site<S>) -> S { site.state }
fn same_states<S: Owned + Copy>(pair: Pair<S>) -> (S, S) { (pair.from.state, pair.to.state) }
fn is_same<S: Equal>(state: S, other: S) -> Bool { state == other }

// Uses each kind of rule, and each way to run. Whatever the numbers, `full` ends up on site 1.
fn cross<S: Owned + Copy + Equal, R: Owned + Copy + Source>(full: S, empty: S, take source: R) {
  rates: List<Rate> = [1000, 1000]
  rules: List<Rule<S>> = [
    Rule.hop("move", empty, by_site(_, rates)),
    Rule.hop("move", empty, ahead),
    Rule.swap("move", full, empty, fixed(_, 1000)),
    Rule.react("move", (full, empty), (empty, full), fixed(_, 1000)),
    Rule.convert("never", full, empty, by_count(_, full)),
    Rule.on_site("never", same_state, never_happens),
    Rule.on_pair("never", same_states, never_happens),
  ]

  line = Lattice.from_slots([[none, 1], []])
  var simulation = kinetic.start_grouped(line, [full, empty], rules, source, is_same(_, full))
  simulation.run_until(0.0)
  var stepped = copy simulation
  shown = stepped.next_event() else panic("it should have an event to show")
  if stepped.step() != :fired(shown) { panic("the event that was shown should have fired") }
  stepped.draw_afresh()

  snapshot = simulation.snapshots_at([0.0, 1.0])[1]
  is_right = snapshot.states == [empty, full]
    and stepped.states() == [empty, full]
    and snapshot.tallies["move"] == 1
    and simulation.candidates().is_empty()

  if not is_right { panic("it should have moved once, and frozen") }

  // Each kind of change. Whatever the numbers, `full` is put back, and crosses once more.
  changes: List<(F64, Change<S>)> = [
    (2.0, :replace_rules([Rule.convert("never", full, empty, never_happens)])),
    (2.0, :set_states([(0, full), (1, empty)])),
    (3.0, :replace_rule(0, Rule.hop("again", empty, ahead))),
  ]

  later = simulation.run_schedule(changes, [2.0, 4.0])
  has_crossed_again = later[0].states == [full, empty]
    and later[1].states == [empty, full]
    and later[1].tallies.into_list() == [("move", 1), ("never", 0), ("again", 1)]

  if not has_crossed_again { panic("it should have moved once more") }
}

fn main() {
  hop = Rule.hop("hop", 0, fixed(_, 1))
  var simulation = kinetic.start(Lattice.new([[1], []]), [1, 0], [hop], Entropy {})
  simulation.draw_afresh()
  simulation.run_until(100.0)
  if simulation.states() != [0, 1] { panic("it should have hopped") }

  cross(0.5, 0.0, Entropy {})
  cross(Set<Text>.of(["Ann"]), Set<Text>(), random.new(1))
  cross(Tracer { kind: 1, tag: 7 }, Tracer { kind: 0, tag: 8 }, Script { numbers: [1, 2, 3, 4, 5, 6] })
  with Dice = Shaker { rng: random.new(1) } { cross<Int?, Rolls>(some(1), none, Rolls {}) }
}
END

stet prove
stet run
