// Counts the sites in each group of states, and adds up the time that they've spent there.

import ./instant { Instant }

// `time` covers the run up to `settled`, when the count last changed. So an event only touches the
// accounts that it moves a site between, and reading the totals touches none.
type Account { count: Size, time: F64, settled: Instant }

fn Account.time_at(self, now: Instant) -> F64 { @time + F64(@count) * now.since(@settled) }

fn Account.settle(edit self, now: Instant) {
  @time = @time_at(now)
  @settled = now
}

// A group gets an account when a site first enters it.
pub type Occupancy<G: Owned + Copy + Key> {
  account_of_group: Map<G, Size>,
  account_of_site: List<Size>,
  accounts: List<Account>,
}
  claim every _, number in @account_of_group { number < @accounts.size }
  claim every group, number in @account_of_group {
    every other, its_number in @account_of_group { (number == its_number) == (group == other) }
  }

  claim every number in @account_of_site { number < @accounts.size }
  claim every number, account in @accounts { account.count == @account_of_site.count_of(number) }

// Starts at time 0, with each site in the group that has its position.
pub fn Occupancy.new(groups: [G]) -> Occupancy<G> {
  claim result.site_count() == groups.size
  claim every site, group in groups { result.has_site_in(site, group) }

  var occupancy = Occupancy<G> { account_of_group: Map(), account_of_site: [], accounts: [] }
  for at, group in groups {
    invariant occupancy.site_count() == at
    invariant every site in 0..at { occupancy.has_site_in(site, groups[site]) }

    number = occupancy.account_for(group, Instant.at(0.0))
    occupancy.accounts[number].count += 1
    occupancy.account_of_site.push(number)
  }

  occupancy
}

fn Occupancy.account_for(edit self, group: G, now: Instant) -> Size {
  if @account_of_group.get(group) is some(number) { return number }

  @account_of_group[group] = @accounts.size
  @accounts.push(Account { count: 0, time: 0.0, settled: now })
  @accounts.size - 1
}

pub fn Occupancy.move(edit self, site: Size, group: G, now: Instant) {
  claim @site_count() == (old self).site_count() and @has_site_in(site, group)
  claim every other in 0..@site_count() {
    every its_group: G {
      if other != site and (old self).has_site_in(other, its_group) {
        @has_site_in(other, its_group)
      }
    }
  }

  (from, to) = (@account_of_site[site], @account_for(group, now))
  @accounts[from].settle(now)
  @accounts[to].settle(now)
  @accounts[from].count -= 1
  @accounts[to].count += 1
  @account_of_site[site] = to
}

pub fn Occupancy.is_in(self, site: Size, group: G) -> Bool {
  claim result == @has_site_in(site, group)

  @account_of_group.get(group) == some(@account_of_site[site])
}

pub fn Occupancy.counts(self) -> Map<G, Int> {
  claim every group: G {
    (result.get(group) else 0)
      == range_list(0, @site_count()).count(site => @has_site_in(site, group))
  }

  var counts = Map<G, Int>()
  for group, number in @account_of_group { counts[group] = @accounts[number].count }
  counts
}

// `now` mustn't be before the latest move.
pub fn Occupancy.times(self, now: Instant) -> Map<G, F64> {
  var times = Map<G, F64>()
  for group, number in @account_of_group { times[group] = @accounts[number].time_at(now) }
  times
}

pub spec fn Occupancy.site_count(self) -> Int { @account_of_site.size }

// The site is counted in this group's account.
pub spec fn Occupancy.has_site_in(self, site: Int, group: G) -> Bool {
  0 <= site < @account_of_site.size and @account_of_group.get(group) == some(@account_of_site[site])
}
