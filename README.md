# kinetic

A Stet package that runs local hops, swaps and conversions on any lattice, in continuous time, by kinetic Monte Carlo. You supply the sites, their states, the rules and the random numbers. It jumps from one event to the next, and refreshes only the rates that each event affects.

Add it with `stet add PATH/TO/THIS/FOLDER local/kinetic`. In this program, atoms land on a surface and hop around until they meet:

```stet
import local/kinetic { Lattice, Pair, Rate, Rule, fixed }
import random

type Spot = bare | atom

// An atom stops hopping once it touches another.
fn hop_rate(pair: Pair<Spot>) -> Rate { if pair.from.count(:atom) == 0 { 1000 } else { 0 } }

fn main() {
  surface = Lattice.grid([:wrapped(32), :wrapped(32)])
  states = List.filled(surface.size, Spot.bare)
  rules: List<Rule<Spot>> = [
    Rule.convert("land", :bare, :atom, fixed(_, 1)),
    Rule.hop("hop", :bare, hop_rate),
  ]

  var crystal = kinetic.start(surface, states, rules, random.new(42))
  for snapshot in crystal.snapshots_at([0.1, 1.0, 50.0]) {
    (atoms, hops) = (snapshot.tallies["land"], snapshot.tallies["hop"])
    Console.print("time {snapshot.time}: {atoms} atoms, {hops} hops")
  }

  if crystal.status() is :frozen(since) { Console.print("frozen since {since.to_fixed(2)}") }
  bare_time = crystal.time_in_states()[:bare] / F64(surface.size)
  Console.print("the average spot was bare for {bare_time.to_fixed(2)}")
}
```

```text
time 0.1: 97 atoms, 2190 hops
time 1: 665 atoms, 3710 hops
time 50: 1024 atoms, 3711 hops
frozen since 7.31
the average spot was bare for 0.96
```

demo/main.stet draws a growing crystal, coarsening droplets and a spreading opinion. Build and run it with `stet build demo/main.stet -o tmp/demo && tmp/demo`.

## Lattices

Sites are numbered from 0. Each neighbor has a direction, which is a whole number from 0.

- `Lattice.new([[1, 2], [0], []])` takes each site's neighbors, for any shape or network. They may be one-way or repeated. It fails if one doesn't exist or is the site itself. A neighbor's direction is its position in the list.
- `Lattice.from_slots([[none, 1], [0, 2], [1, none]])` is the same, for a shape with edges, such as a triangular patch. A neighbor's direction is the number of its slot. An empty slot is no neighbor, so it makes no pair and takes no position.
- `Lattice.grid([:wrapped(64), :walled(16)])` makes a grid with any number of axes. The site at (x, y) is `x + width * y`. Its neighbors are listed as x - 1, x + 1, y - 1 and y + 1, leaving out any behind a wall. At every site, direction 0 is x - 1, 1 is x + 1, 2 is y - 1, 3 is y + 1, and so on. An axis of length 1 still takes up its two numbers.

## Rules

| Rule | What happens | `rate` is given |
|-|-|-|
| `Rule.convert(name, from, to, rate)` | A site in one state changes to another. | a Site |
| `Rule.hop(name, vacancy, rate)` | Whatever is on a site moves to a vacant neighbor. | a Pair |
| `Rule.swap(name, first, second, rate)` | A site in the first state trades with a neighbor in the second. | a Pair |
| `Rule.react(name, (a, b), (c, d), rate)` | A site in state a and a neighbor in b become c and d. | a Pair |
| `Rule.on_site(name, becomes, rate)` | A site takes the state that `becomes` returns. | a Site |
| `Rule.on_pair(name, becomes, rate)` | A site and a neighbor take the two states that `becomes` returns. | a Pair |

`rate` is a named function that returns a `Rate`: a whole number of events per unit of time, where 0 means that the event can't happen. Use `fixed(_, 5)` for a constant, and `my_rate(_, temperature)` to pass a parameter. For fractional rates, scale them all up, which only changes the unit of time.

`rate` is only asked about a place whose states its rule applies to. So a hop's can take it for granted that `from` holds something and `to` is vacant. `on_site` and `on_pair` apply everywhere, and their `becomes` is only asked where the rate is above 0.

A `Site` has its `index`, its `state`, its `neighbors`' states, and `count(state)` to count those. `neighbor(direction)` is the present state of its neighbor in that direction, or none if it has no such neighbor. A `Pair` has two Sites, `from` and `to`, the `direction` of `to` from `from`, and the `position` of `to` among the neighbors of `from`. Two sites that list each other make two pairs, one from each end.

This hop drives particles to the right, along a grid's first axis:

```stet
fn rightward(pair: Pair<Spot>) -> Rate { if pair.direction == 1 { 10 } else { 0 } }

fn drift() -> Rule<Spot> { Rule.hop("drift", :bare, rightward) }
```

To test a rate function on a Site that you build by hand, give it `directions: Directions.of([1, 3])`, with one for each neighbor. If you leave that out, they're the neighbors' positions.

## Simulations

| Call | What it does |
|-|-|
| `start(lattice, states, rules, source)` | Starts at time 0. The simulation keeps its own copy of the source, so give each run a different one, such as `random.stream(seed, run)`. |
| `start_grouped(lattice, states, rules, source, group_of)` | The same, but counts sites and time by `group_of(state)`. Use it for states that can't be a Map's keys, such as floats, or that rarely repeat. |
| `step()` | Fires the next event, and returns `:fired(event)` or `:frozen`. |
| `run_until(time)` | Fires every event up to and including that time. |
| `snapshots_at(times)` | Runs to each time, and returns a snapshot of each. The times have to be in order. |
| `snapshot()` | Returns the time, status, states, tallies, populations and time in states. |
| `time`, `next_event_time()`, `status()` | The clock, the time of the next event, and `:running` or `:frozen(since)`. |
| `state(site)`, `states()` | The present states. |
| `candidates()`, `total_rate()` | The events that are possible now, and the sum of their rates. |
| `tallies()`, `event_count()` | How many events have fired, by rule name and in all. |
| `populations()`, `time_in_states()` | The number of sites in each state, and the time spent in it, added up over the sites. A state is listed once some site has been in it. |

The source is a `random.Rng`, or a type of yours that `is kinetic.Source`. All 64 bits from its `next_bits` have to be random, so join two numbers from a 32-bit generator. It may take them from a port, such as `Random`, but copies of a simulation then share them.

An event's cost grows with the number of rules and of links near it, and with the logarithm of the lattice's size. For one swap rule on a square grid, bench/main.stet measured about 1 microsecond an event with 4,000 sites, and 5 with a million, which took about 340 MB. `count` reads every neighbor, so a rule on pairs that calls it is slow near a hub: about 1 ms an event with 5,000 neighbors, and 100 ms with 50,000.

## What's proved

These hold for any lattice and any rate functions, in calls that don't panic. The code is generic, and the proofs are checked with Int and a few other types of state. Those about pauses and `snapshots_at` are for a source that uses no ports, such as a `random.Rng`.

- A simulation starts at time 0 with just the lattice, states and rules that you gave, and keeps that lattice and those rules. `state`, `states` and `Site.count` go by the same states that the rules see.
- From `Lattice.new` or `Lattice.from_slots`, each site has just the neighbors that you gave, in order, and each one's direction is its position or the number of its slot. A lattice is refused exactly when it has a bad neighbor.
- A pair has its neighbor's direction and position. `Site.neighbor` is the present state of the neighbor in that direction, and is none exactly when there's no such neighbor. Which neighbor a grid puts in each direction is only tested.
- The listed events are just those that the rules allow on the present states, with the rates that they give, and the total rate is their sum.
- An event fires only if its sites are in the states that its rule needs and its rate is above 0. It gives them the states that the rule says, and changes no other site. A hop or a swap only trades two states, and moves each one whole, including anything that `==` doesn't compare.
- Events are picked by lottery, and each holds exactly as many tickets as its rate. Drawing the ticket is only tested.
- Looking up the rate of a conversion, a hop, a swap or a reaction doesn't call its rate function if the rule doesn't apply to those states. That a simulation calls it in no other way is only tested.
- Firing an event only looks up new rates for its own sites, the sites that list those as neighbors, and the pairs with one of them at either end. That the rest of a step looks up none is only tested.
- However often you pause or take snapshots, the run is exactly where the same number of plain steps would have put it. `run_until` stops between the last event that's due and the next.
- A snapshot holds just what `time`, `status`, `states`, `tallies`, `populations` and `time_in_states` return at that moment. Each one from `snapshots_at` is the one that running straight to its time would give.
- A time is refused exactly when it isn't finite, or is before the clock or the time listed before it, and then nothing has run.
- A lattice is reported as frozen exactly when no event is possible.
- Each event is tallied once, under the name of its rule, and the tallies add up to `event_count`. Each population is the number of sites that are now in that state or group. The time spent in each is only tested.

## What's only tested

- Drawing the ticket and the wait from your random numbers, the clock's arithmetic, time in states, which states are listed, and the order of `candidates`. Runs are compared, event for event, with a slow model that rescans the lattice. They include pauses, and rates up to 2^62. Others are compared with exact results for a lattice gas, an exclusion process and the voter model.
- That pauses and snapshots don't change a run whose source uses a port. Drawn mixes of pauses, snapshots and other calls have to end as plain steps do, and take just as many numbers from the port.
- That a step looks up each affected rate just once, and costs far less than a scan. The lookups are counted on a running simulation, and a script times a million sites.
- That `becomes` is only asked where the rate is above 0.
- `Lattice.grid` and `fixed`. The neighbors and directions of drawn grids are compared with their sites' coordinates.
- That another project can add the package, and prove and run it with its own states and sources, including ones that use ports.

A negative rate, or a site number that's out of range, is caught at run time, and panics.
