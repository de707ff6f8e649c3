#!/bin/sh
# Adds the package to a new project whose source uses a port, and proves and runs that as a user
# would. A user's release proves the package's claims again for their own source, and some claims
# can't be proved of one that uses a port. slow/importer.sh tries more kinds of state and source.
set -eu

package=$PWD
project=$(mktemp -d)
trap 'rm -rf "$project"' EXIT

cd "$project"
stet new . tool empty
stet add "$package" local/kinetic

cat > src/main.stet <<'END'
import local/kinetic { Change, Lattice, Rule, Source, fixed }

// Takes its numbers from the operating system.
data Entropy {}

Entropy is Source {
  fn next_bits(edit self) -> u64 { Random.bytes(8).le64(0) else panic("there are 8 bytes") }
}

// Makes each call that edits a simulation. Whatever the numbers, the particle hops twice.
fn main() {
  hop = Rule.hop("hop", 0, fixed(_, 1))
  var simulation = kinetic.start(Lattice.new([[1], []]), [1, 0], [hop], Entropy {})
  simulation.draw_afresh()
  shown = simulation.next_event() else panic("it should have an event to show")
  if simulation.step() != :fired(shown) { panic("the event that was shown should have fired") }

  changes: List<(F64, Change<Int>)> = [
    (100.0, :replace_rules([hop])),
    (100.0, :replace_rule(0, hop)),
    (100.0, :set_states([(0, 1), (1, 0)])),
  ]

  _ = simulation.run_schedule(changes, [])
  snapshot = simulation.snapshots_at([200.0])[0]
  if snapshot.states != [0, 1] or snapshot.tallies["hop"] != 2 { panic("it should hop twice") }
}
END

stet prove
stet run
