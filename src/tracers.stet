// Proves that hops and swaps carry the whole of a state, including what `==` doesn't compare.
//
// Generic code is only proved for the types that it's given, and for an Int, equal means the same.
// So this gives it a type for which it doesn't, as it doesn't for a float, a Set or a Map.

import random
import ../kinetic { Event, Lattice, Rule, fixed }

// A particle that rules treat like any other of its kind, and that can be followed by its tag.
type Tracer { kind: Int, tag: Int }

Tracer is Equal {
  fn equals(self, other: Tracer) -> Bool { @kind == other.kind }
}

fn kind_of(tracer: Tracer) -> Int { tracer.kind }

// Fires one hop or swap, and returns it with the states that it leaves.
fn move_once(
  take lattice: Lattice,
  before: [Tracer],
  vacancy: Tracer,
  first: Tracer,
  second: Tracer,
  seed: Int,
) -> (Event, List<Tracer>)? {
  claim if result is some((event, after)) {
    event.neighbor is some(neighbor) and after.size == before.size and every site, state in after {
      spec origin = if site == event.site {
        neighbor
      } else if site == neighbor {
        event.site
      } else {
        site
      }

      identical(state, before[origin])
    }
  }

  rules: List<Rule<Tracer>> = [
    Rule.hop("hop", vacancy, fixed(_, 1)),
    Rule.swap("swap", first, second, fixed(_, 1)),
  ]

  var simulation = kinetic.start_grouped(
    lattice,
    before,
    rules,
    random.new(seed),
    kind_of,
  ) catch _ {
    return none
  }

  :fired(event) = simulation.step() else return none
  (event, simulation.states())
}
