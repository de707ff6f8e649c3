fn all_neighbors(lattice: Lattice) -> List<List<Int>> {
  List.filled_by(lattice.size, site => lattice.neighbors(site))
}

test "neighbors may be one-way, repeated or missing" {
  neighbors: List<List<Int>> = [[2, 1, 1], [], [0]]
  expect all_neighbors(Lattice.new(neighbors)) == neighbors
  expect Lattice.new([]).size == 0
}

test "a neighbor has to be another site" {
  neighbor = each(-1, 1, 2)
  expect Lattice.new([[1], [0, neighbor]]) fails BadNeighbor { site: 1, neighbor }
}

test "a bad neighbor is explained" {
  expect "{BadNeighbor { site: 1, neighbor: 1 }}" == "site 1 lists itself as a neighbor"
  expect "{BadNeighbor { site: 1, neighbor: 7 }}"
    == "site 1 lists 7 as a neighbor, and there's no such site"
}

test "each axis of a grid wraps or has walls" {
  expect all_neighbors(Lattice.grid([:wrapped(3), :walled(2)]))
    == [[2, 1, 3], [0, 2, 4], [1, 0, 5], [5, 4, 0], [3, 5, 1], [4, 3, 2]]
}

test "a site inside a cube has six neighbors" {
  cube = Lattice.grid([:walled(3), :walled(4), :walled(5)])
  expect cube.size == 60 and cube.neighbors(16) == [15, 17, 13, 19, 4, 28]
}

test "a very short axis never makes a site its own neighbor" {
  expect all_neighbors(Lattice.grid([:wrapped(1), :wrapped(2)])) == [[1, 1], [0, 0]]
  expect Lattice.grid([:wrapped(4), :walled(0)]).size == 0
}

type Length = Int where 0 <= it <= 4

test "a grid's neighbors list each other" (lengths: [Length; 3], wraps: [Bool; 3]) {
  grid = Lattice.grid(List.filled_by(3, i => {
    if wraps[i] { Axis.wrapped(lengths[i]) } else { Axis.walled(lengths[i]) }
  }))

  for site in 0..grid.size {
    expect grid.neighbors(site).all(neighbor => grid.neighbors(neighbor).has(site))
  }
}
