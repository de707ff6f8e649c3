// Finds the sites and links whose rates an event may have changed.

import ./lattice { Lattice }

// It's kept from one event to the next, so that an event doesn't have to allocate.
pub type Affected {
  pub readonly sites: List<Size>,
  pub readonly links: List<Size>,
  pub readonly has_site: List<Bool>,
}
  claim every site in @sites { site < @has_site.size }
  claim every site in 0..@has_site.size { @has_site[site] == @sites.has(site) }

pub fn Affected.new(site_count: Size) -> Affected {
  claim result.has_site.size == site_count

  Affected { sites: [], links: [], has_site: List.filled(site_count, false) }
}

pub fn Affected.clear(edit self) {
  claim @sites.is_empty() and @has_site.size == old @has_site.size

  for at, site in @sites {
    invariant every other in 0..@has_site.size {
      if @has_site[other] { @sites[at..].has(other) }
    }

    @has_site[site] = false
  }

  @sites.clear()
  @links.clear()
}

// Adds a site that has changed, and each site that has it as a neighbor.
pub fn Affected.add_around(edit self, lattice: Lattice, changed: Size) {
  proved require changed < lattice.size and @has_site.size == lattice.size

  claim @has_site.size == lattice.size
  claim every site in 0..lattice.size {
    @has_site[site] == (old @has_site[site] or sees(lattice, site, changed))
  }

  @add_site(changed)
  for at, id in lattice.links_into[changed] {
    invariant @has_site.size == lattice.size and every site in 0..lattice.size {
      spec is_done = any done in lattice.links_into[changed][..at] {
        lattice.links[done].from == site
      }

      @has_site[site] == (old @has_site[site] or site == changed or is_done)
    }

    @add_site(lattice.links[id].from)
  }
}

fn Affected.add_site(edit self, site: Size) {
  claim @has_site == (old @has_site).with_item_at(site, true)

  if @has_site[site] { return }
  @has_site[site] = true
  @sites.push(site)
}

// Lists each link that has an affected site at either end.
pub fn Affected.find_links(edit self, lattice: Lattice) {
  proved require @has_site.size == lattice.size

  claim @sites == old @sites and @has_site == old @has_site
  claim every id, link in lattice.links {
    if @has_site[link.from] or @has_site[link.to] { @links.has(id) }
  }

  claim every id in @links { touches(lattice, id, @has_site) }

  @links.clear()
  for at, site in @sites {
    invariant every id, link in lattice.links {
      if @sites[..at].has(link.from) or (@sites[..at].has(link.to) and not @has_site[link.from]) {
        @links.has(id)
      }
    }

    add_links_at(edit @links, lattice, site, @has_site)
  }
}

// A link between two affected sites is left to the one that it starts from.
fn add_links_at(edit links: List<Size>, lattice: Lattice, site: Size, has_site: [Bool]) {
  proved require site < lattice.size and has_site.size == lattice.size and has_site[site]

  claim every id in old links { links.has(id) }
  claim every id in links { (old links).has(id) or touches(lattice, id, has_site) }

  claim every id, link in lattice.links {
    if link.from == site or (link.to == site and not has_site[link.from]) { links.has(id) }
  }

  (first, end) = (lattice.first_link[site], lattice.first_link[site + 1])
  for id in first..end {
    invariant every done in first..id { links.has(done) }

    links.push(id)
  }

  for at, id in lattice.links_into[site] {
    invariant every done in lattice.links_into[site][..at] {
      has_site[lattice.links[done].from] or links.has(done)
    }

    if not has_site[lattice.links[id].from] { links.push(id) }
  }
}

// Whether a rule that looks at one site can see the state of another.
pub spec fn sees(lattice: Lattice, site: Int, other: Int) -> Bool {
  site == other or any link in lattice.links { link.from == site and link.to == other }
}

// The link has one of these sites at either end.
pub spec fn touches(lattice: Lattice, id: Int, has_site: [Bool]) -> Bool {
  0 <= id < lattice.links.size
    and has_site.size == lattice.size
    and (has_site[lattice.links[id].from] or has_site[lattice.links[id].to])
}
