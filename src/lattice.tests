fn all_neighbors(lattice: Lattice) -> List<List<Int>> {
  List.filled_by(lattice.size, site => lattice.neighbors(site))
}

test "neighbors may be one-way, repeated or missing" {
  neighbors: List<List<Int>> = [[2, 1, 1], [], [0]]
  expect all_neighbors(Lattice.new(neighbors)) == neighbors
  expect Lattice.new([]).size == 0
}

test "a neighbor has to be another site" {
  neighbor = each(-1, 1, 2)
  expect Lattice.new([[1], [0, neighbor]]) fails BadNeighbor { site: 1, neighbor }
}

test "an empty slot is no neighbor" {
  expect all_neighbors(Lattice.from_slots([[none, 1], [0, 2], [1, none]])) == [[1], [0, 2], [1]]
  expect all_neighbors(Lattice.from_slots([[none, none], []])) == [[], []]
}

test "a slot has to hold another site, or be empty" {
  expect Lattice.from_slots([[none, 0]]) fails BadNeighbor { site: 0, neighbor: 0 }
  neighbor = each(-1, 2, 5)
  expect Lattice.from_slots([[none, neighbor], []]) fails BadNeighbor { site: 0, neighbor }
}

test "a bad neighbor is explained" {
  expect "{BadNeighbor { site: 1, neighbor: 1 }}" == "site 1 lists itself as a neighbor"
  expect "{BadNeighbor { site: 1, neighbor: 7 }}"
    == "site 1 lists 7 as a neighbor, and there's no such site"
}

test "each axis of a grid wraps or has walls" {
  expect all_neighbors(Lattice.grid([:wrapped(3), :walled(2)]))
    == [[2, 1, 3], [0, 2, 4], [1, 0, 5], [5, 4, 0], [3, 5, 1], [4, 3, 2]]
}

test "a site inside a cube has six neighbors" {
  cube = Lattice.grid([:walled(3), :walled(4), :walled(5)])
  expect cube.size == 60 and cube.neighbors(16) == [15, 17, 13, 19, 4, 28]
}

test "a very short axis never makes a site its own neighbor" {
  expect all_neighbors(Lattice.grid([:wrapped(1), :wrapped(2)])) == [[1, 1], [0, 0]]
  expect Lattice.grid([:wrapped(4), :walled(0)]).size == 0
}

type Length = Int where 0 <= it <= 4

test "a grid's neighbors list each other" (lengths: [Length; 3], wraps: [Bool; 3]) {
  grid = Lattice.grid(List.filled_by(3, i => {
    if wraps[i] { Axis.wrapped(lengths[i]) } else { Axis.walled(lengths[i]) }
  }))

  for site in 0..grid.size {
    expect grid.neighbors(site).all(neighbor => grid.neighbors(neighbor).has(site))
  }
}

type LongerLength = Int where 1 <= it <= 6

// Lists each site's coordinates, with the first changing fastest.
fn all_points(lengths: [Int]) -> List<List<Int>> {
  var points: List<List<Int>> = [[]]
  for length in lengths {
    points = List.filled_by(length, x => points.map(point => point + [x])).flat_map(row => row)
  }

  points
}

test "a grid's neighbors are a step back and a step on, along each axis in turn" (
  shape: List<(LongerLength, Bool)>,
) {
  axes = shape.first_items(4)
  grid = Lattice.grid(axes.map(((length, wraps)) => {
    if wraps { Axis.wrapped(length) } else { Axis.walled(length) }
  }))

  points = all_points(axes.map(axis => axis.0))
  expect grid.size == points.size
  for site, point in points {
    var expected = List<List<Int>>()
    for at, (length, wraps) in axes {
      for x in [point[at] - 1, point[at] + 1] {
        var neighbor = point
        neighbor[at] = if wraps { (x + length) % length } else { x }
        if neighbor != point and 0 <= neighbor[at] < length { expected.push(neighbor) }
      }
    }

    expect grid.neighbors(site).map(neighbor => points[neighbor]) == expected
  }
}
