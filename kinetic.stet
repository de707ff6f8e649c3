// Runs local events on a lattice in continuous time, by kinetic Monte Carlo.

pub module

import ./src/lattice
import ./src/rules

pub type Lattice = lattice.Lattice
pub type Axis = lattice.Axis
pub type BadNeighbor = lattice.BadNeighbor

pub type Rate = rules.Rate
pub type Rule<S: Owned> = rules.Rule<S>
pub type Site<S: Owned> = rules.Site<S>
pub type Pair<S: Owned> = rules.Pair<S>

// A rate that's the same everywhere. Pass it to a rule as `fixed(_, 5)`.
pub fn fixed<Place>(_place: Place, rate: Rate) -> Rate { rate }
