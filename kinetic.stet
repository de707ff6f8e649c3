// Runs local events on a lattice in continuous time, by kinetic Monte Carlo.

pub module

import ./src/lattice

pub type Lattice = lattice.Lattice
pub type Axis = lattice.Axis
pub type BadNeighbor = lattice.BadNeighbor
