#!/bin/sh
# Adds the package to a new project, and proves and runs that as a user would.
set -eu

package=$PWD
project=$(mktemp -d)
trap 'rm -rf "$project"' EXIT

cd "$project"
stet new . tool empty
stet add "$package" local/kinetic

cat > src/main.stet <<'END'
import local/kinetic { Lattice, Rule, fixed }

// Takes its numbers from the operating system.
data Entropy {}

Entropy is kinetic.Source {
  fn next_bits(edit self) -> u64 { Random.bytes(8).le64(0) else panic("there are 8 bytes") }
}

fn main() {
  hop = Rule.hop("hop", 0, fixed(_, 1))
  var simulation = kinetic.start(Lattice.new([[1], []]), [1, 0], [hop], Entropy {})
  simulation.run_until(100.0)
  if simulation.states() != [0, 1] { panic("it should have hopped") }
}
END

stet prove
stet run
