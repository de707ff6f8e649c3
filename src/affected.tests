fn affected_by(lattice: Lattice, changed: [Size]) -> Affected {
  var affected = Affected.new(lattice.size)
  for site in changed { affected.add_around(lattice, site) }
  affected.find_links(lattice)
  affected
}

test "a hop on a square grid affects 8 sites and 46 links, however large the grid is" {
  width = each(8, 40)
  affected = affected_by(Lattice.grid([:wrapped(width), :wrapped(width)]), [0, 1])
  expect affected.sites.size == 8 and affected.links.size == 46
}

test "along a one-way link, only the site that looks is affected" {
  chain = Lattice.new([[1], [2], [3], [4], []])
  affected = affected_by(chain, [2])
  expect affected.sites.sorted() == [1, 2]
  expect affected.links.sorted() == [0, 1, 2]
}

test "nothing is left over from the last event" {
  ring = Lattice.grid([:wrapped(9)])
  var affected = affected_by(ring, [0])
  affected.clear()
  affected.add_around(ring, 2)
  affected.find_links(ring)
  expect affected == affected_by(ring, [2])
}

type SiteNumber = Int where 0 <= it < 8

test "each link with an affected end is listed once" (
  links: List<(SiteNumber, SiteNumber)>,
  changed: SiteNumber,
) {
  var neighbors = List.filled(8, List<Int>())
  for (from, to) in links {
    if from != to { neighbors[from].push(to) }
  }

  lattice = Lattice.new(neighbors)
  is_affected = List.filled_by(8, site => site == changed or neighbors[site].has(changed))
  var expected = List<Size>()
  for id, link in lattice.links {
    if is_affected[link.from] or is_affected[link.to] { expected.push(id) }
  }

  expect affected_by(lattice, [changed]).links.sorted() == expected
}
