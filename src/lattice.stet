// Sites, and which of them are neighbors. A lattice holds no states, and never changes.

import ./directions { Directions }

// Leads from a site to its neighbor in this direction.
pub data Link { from: Size, to: Size, direction: Size }

// Sites are numbered from 0, and so are links. A site's own links have consecutive numbers, from
// first_link[site] up to first_link[site + 1].
pub type Lattice {
  internal readonly links: List<Link>,
  internal readonly first_link: List<Size>,
  internal readonly links_into: List<List<Size>>,
  pub readonly size: Size,
}
  claim @first_link.size == @size + 1 and @links_into.size == @size
  claim every link in @links {
    link.from < @size and link.to < @size and link.from != link.to
  }
  claim every site in 0..@size { @first_link[site] <= @first_link[site + 1] <= @links.size }

  // Each link is listed at both of its ends.
  claim every id, link in @links { @first_link[link.from] <= id < @first_link[link.from + 1] }
  claim every id, link in @links { @links_into[link.to].has(id) }

  // Nothing else is listed there.
  claim every site in 0..@size {
    every id in @first_link[site]..@first_link[site + 1] { @links[id].from == site }
  }

  claim every site, ids in @links_into {
    every id in ids { id < @links.size and @links[id].to == site }
  }

  // A site's links are in order of their directions, and no two share one.
  claim are_by_direction(@links)

// A neighbor that's out of range, or is the site itself, which a swap couldn't trade with.
pub data BadNeighbor { site: Int, neighbor: Int }

BadNeighbor is Shown {
  fn text(self) -> Text {
    if @site == @neighbor { return "site {@site} lists itself as a neighbor" }
    "site {@site} lists {@neighbor} as a neighbor, and there's no such site"
  }
}

// Makes a lattice of any shape from each site's list of neighbors. A neighbor doesn't have to list
// the site in return, and one that's listed twice counts twice. A neighbor's direction is its
// position in the list.
pub fn Lattice.new(neighbors: [List<Int>]) -> Lattice fails BadNeighbor {
  claim succeeds == every site, list in neighbors {
    every to in list { 0 <= to < neighbors.size and to != site }
  }

  claim if succeeds {
    result.size == neighbors.size
      and every site, list in neighbors { lists(result.links, result.first_link, site, list) }
  }

  // Each neighbor's direction is its position.
  claim if succeeds {
    every id, link in result.links { link.direction == result.position_of(id) }
  }

  Lattice.build(neighbors.size, site => neighbors[site].map(to => some(to)))
}

// Makes a lattice of a shape that has edges, from each site's slots. A slot's number is its
// direction, and it's none if the site has no neighbor that way.
pub fn Lattice.from_slots(slots: [List<Int?>]) -> Lattice fails BadNeighbor {
  claim succeeds == every site, list in slots { are_allowed(site, list, slots.size) }
  claim if succeeds {
    result.size == slots.size
      and every site, list in slots { has_slots(result.links, result.first_link, site, list) }
  }

  Lattice.build(slots.size, site => slots[site])
}

// Asks for one site's slots at a time, so that a large grid's needn't all be held at once.
fn Lattice.build(size: Size, slots_of: pure fn(Size) -> List<Int?>) -> Lattice fails BadNeighbor {
  claim succeeds == every site in 0..size { are_allowed(site, slots_of(site), size) }
  claim if succeeds {
    result.size == size and every site in 0..size {
      has_slots(result.links, result.first_link, site, slots_of(site))
    }
  }

  var links = List<Link>(), first_link: List<Size> = [0]
  for from in 0..size {
    invariant first_link.size == from + 1 and first_link[from] == links.size

    invariant every id, link in links {
      link.from < from
        and link.to < size
        and link.from != link.to
        and first_link[link.from] <= id < first_link[link.from + 1]
    }

    invariant are_by_direction(links)
    invariant every site in 0..from {
      are_allowed(site, slots_of(site), size) and has_slots(links, first_link, site, slots_of(site))
    }

    links.append(links_from(from, slots_of(from), size))
    first_link.push(links.size)
  }

  Lattice { links_into: links_by_destination(links, size), links, first_link, size }
}

fn links_from(from: Size, slots: [Int?], site_count: Size) -> List<Link> fails BadNeighbor {
  claim succeeds == are_allowed(from, slots, site_count)
  claim if succeeds {
    are_links_of(result, from, slots) and are_by_direction(result)
  }

  var links = List<Link>()
  for direction, slot in slots {
    // Each filled slot so far has made one link, and an empty one has taken no position.
    invariant are_links_of(links, from, slots[..direction]) and are_by_direction(links)

    to = slot else continue
    if to < 0 or to >= site_count or to == from { fail BadNeighbor { site: from, neighbor: to } }
    links.push(Link { from, to, direction })
  }

  links
}

fn links_by_destination(links: [Link], site_count: Size) -> List<List<Size>> {
  claim result.size == site_count
  claim every id, link in links { link.to < site_count and result[link.to].has(id) }
  claim every site, ids in result {
    every id in ids { id < links.size and links[id].to == site }
  }

  var links_into = List.filled(site_count, List<Size>())
  for id, link in links { links_into[link.to].push(id) }
  links_into
}

// Returns a site's neighbors, in the order that they were listed.
pub fn Lattice.neighbors(self, site: Int) -> List<Int> {
  require 0 <= site < @size

  claim lists(@links, @first_link, site, result)

  @links[@first_link[site]..@first_link[site + 1]].map(link => link.to)
}

// Returns the direction of each of a site's neighbors.
internal fn Lattice.directions(self, site: Size) -> Directions {
  proved require site < @size

  claim @has_directions(site, result)

  Directions.of(@links[@first_link[site]..@first_link[site + 1]].map(link => link.direction))
}

// These find each of the site's links by its direction, and nothing in any other direction.
internal spec fn Lattice.has_directions(self, site: Int, directions: Directions) -> Bool {
  0 <= site < @size
    and directions.are(@links[@first_link[site]..@first_link[site + 1]].map(link => link.direction))
}

// Returns where a link's neighbor comes in its site's list of them.
internal fn Lattice.position_of(self, id: Size) -> Size { id - @first_link[@links[id].from] }

// Whether a site's links lead to just these neighbors, in order.
spec fn lists(links: [Link], first_link: [Size], site: Int, neighbors: [Int]) -> Bool {
  0 <= site < first_link.size - 1
    and first_link[site] + neighbors.size == first_link[site + 1] <= links.size
    and every id in first_link[site]..first_link[site + 1] {
      links[id].from == site and links[id].to == neighbors[id - first_link[site]]
    }
}

// Each slot is empty, or holds another site.
spec fn are_allowed(site: Int, slots: [Int?], site_count: Int) -> Bool {
  every slot in slots {
    if slot is some(to) { 0 <= to < site_count and to != site }
  }
}

// Whether a site's links are those of these slots.
spec fn has_slots(links: [Link], first_link: [Size], site: Int, slots: [Int?]) -> Bool {
  0 <= site < first_link.size - 1
    and first_link[site] <= first_link[site + 1] <= links.size
    and are_links_of(links[first_link[site]..first_link[site + 1]], site, slots)
}

// There's a link for each slot that isn't empty, and its direction is the slot's number.
spec fn are_links_of(links: [Link], site: Int, slots: [Int?]) -> Bool {
  links.size == slots.count(slot => slot is not none) and every position, link in links {
    link.from == site
      and link.direction < slots.size
      and slots[link.direction] == some(link.to)
      and position == slots[..link.direction].count(slot => slot is not none)
  }
}

spec fn are_by_direction(links: [Link]) -> Bool {
  every id in 1..links.size {
    if links[id - 1].from == links[id].from { links[id - 1].direction < links[id].direction }
  }
}

// One dimension of a grid, with its length. A wrapped one joins its last site to its first.
pub type Axis = wrapped(Size) | walled(Size)

fn Axis.length(self) -> Size {
  match self {
    :wrapped(length) | :walled(length) => length
  }
}

// Returns the coordinate that's one step away, unless that's through a wall or back to the start.
fn Axis.step(self, from: Int, step: Int) -> Int? {
  match self {
    :wrapped(length) => if length > 1 { (from + step).floor_mod(length) } else { none }
    :walled(length) => if 0 <= from + step < length { from + step } else { none }
  }
}

// Makes a line, a square grid, a cubic one and so on, with one axis for each dimension. The site at
// (x, y) is number x + width * y. Its neighbors are listed as x - 1, x + 1, y - 1 and y + 1,
// leaving out any that are behind a wall. Their directions are 0, 1, 2 and 3 at every site.
pub fn Lattice.grid(axes: [Axis]) -> Lattice {
  var size: Size = 1
  for axis in axes { size *= axis.length() }

  Lattice.build(size, site => grid_slots(axes, site)) catch _ {
    panic("a step along an axis leads to another site of the grid")
  }
}

fn grid_slots(axes: [Axis], site: Int) -> List<Int?> {
  var slots = List<Int?>(), stride = 1
  for axis in axes {
    from = site / stride % axis.length()
    for step in [-1, 1] {
      slots.push(axis.step(from, step).map(to => site + (to - from) * stride))
    }

    stride *= axis.length()
  }

  slots
}
