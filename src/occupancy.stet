// Counts the sites in each group of states, and adds up the time that they've spent there.

import ./instant { Instant, Wait }
import ./stopwatches { Stopwatches }
import ./time_sum { TimeSum }

// `total` covers the run up to when the count last changed. So an event only settles the accounts
// that it moves a site between, and reading the totals settles none.
type Account { count: Size, total: TimeSum }

fn Account.total_after(self, time: F64) -> TimeSum {
  // The time may have overflowed, and 0 times infinity is NaN.
  if @count == 0 { @total } else { @total.plus(F64(@count) * time) }
}

// A group gets an account when a site first enters it. Each account has the stopwatch with its
// number, which has run from when its count last changed until `counted_to`.
//
// `counted_to` is when a site was last moved, by an event or by hand, or else the start. It needn't
// be when the run's present wait began. It's earlier if new rules or a fresh draw began the wait,
// and later if a site has been set without changing the total rate.
pub type Occupancy<G: Owned + Copy + Key> {
  account_of_group: Map<G, Size>,
  account_of_site: List<Size>,
  accounts: List<Account>,
  watches: Stopwatches,
  counted_to: Instant,
}
  claim every _, number in @account_of_group { number < @accounts.size }
  claim every group, number in @account_of_group {
    every other, its_number in @account_of_group { (number == its_number) == (group == other) }
  }

  claim every number in @account_of_site { number < @accounts.size }
  claim every number, account in @accounts { account.count == @account_of_site.count_of(number) }

// Starts at time 0, with each site in the group that has its position.
pub fn Occupancy.new(groups: [G]) -> Occupancy<G> {
  claim result.site_count() == groups.size
  claim every site, group in groups { result.has_site_in(site, group) }

  var occupancy = Occupancy<G> {
    account_of_group: Map(),
    account_of_site: [],
    accounts: [],
    watches: Stopwatches.new(),
    counted_to: Instant.at(0.0),
  }

  for at, group in groups {
    invariant occupancy.site_count() == at
    invariant every site in 0..at { occupancy.has_site_in(site, groups[site]) }

    number = occupancy.account_for(group)
    occupancy.accounts[number].count += 1
    occupancy.account_of_site.push(number)
  }

  occupancy
}

fn Occupancy.account_for(edit self, group: G) -> Size {
  if @account_of_group.get(group) is some(number) { return number }

  @account_of_group[group] = @accounts.size
  @accounts.push(Account { count: 0, total: TimeSum.of(0.0) })
  @watches.add()
  @accounts.size - 1
}

// Runs the stopwatches on to the end of this wait. The two formulas are equal on paper, but each
// would lose time in the other's place, so don't merge them.
pub fn Occupancy.finish_wait(edit self, began: Instant, wait: Wait) {
  // A site can only be moved partway through a wait at a later reading of the clock.
  is_partly_counted = @counted_to.time() > began.time()
  uncounted = if is_partly_counted {
    // What's left may be a tiny part of the wait, which subtracting from its length would lose.
    wait.end.since(@counted_to)
  } else {
    // The wait may be too brief for its end to keep it in full, so this goes by its length.
    began.since(@counted_to) + wait.length
  }

  @watches.pass(uncounted)
  @counted_to = wait.end
}

pub fn Occupancy.move(edit self, site: Size, group: G, now: Instant) {
  claim @site_count() == (old self).site_count() and @has_site_in(site, group)
  claim every other in 0..@site_count() {
    every its_group: G {
      if other != site and (old self).has_site_in(other, its_group) {
        @has_site_in(other, its_group)
      }
    }
  }

  @watches.pass(now.since(@counted_to))
  @counted_to = now

  (from, to) = (@account_of_site[site], @account_for(group))
  @accounts[from].total = @accounts[from].total_after(@watches.restart(from))
  @accounts[to].total = @accounts[to].total_after(@watches.restart(to))
  @accounts[from].count -= 1
  @accounts[to].count += 1
  @account_of_site[site] = to
}

pub fn Occupancy.is_in(self, site: Size, group: G) -> Bool {
  claim result == @has_site_in(site, group)

  @account_of_group.get(group) == some(@account_of_site[site])
}

pub fn Occupancy.counts(self) -> Map<G, Int> {
  claim every group: G {
    (result.get(group) else 0)
      == range_list(0, @site_count()).count(site => @has_site_in(site, group))
  }

  var counts = Map<G, Int>()
  for group, number in @account_of_group { counts[group] = @accounts[number].count }
  counts
}

// `now` mustn't be before `counted_to`.
pub fn Occupancy.times(self, now: Instant) -> Map<G, F64> {
  var times = Map<G, F64>()
  for group, number in @account_of_group {
    unsettled = @watches.reading(number) + now.since(@counted_to)
    times[group] = @accounts[number].total_after(unsettled).value
  }

  times
}

pub spec fn Occupancy.site_count(self) -> Int { @account_of_site.size }

// The site is counted in this group's account.
pub spec fn Occupancy.has_site_in(self, site: Int, group: G) -> Bool {
  0 <= site < @account_of_site.size and @account_of_group.get(group) == some(@account_of_site[site])
}
