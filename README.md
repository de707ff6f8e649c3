# kinetic

A Stet package that runs local hops, swaps and conversions on any lattice, in continuous time, by kinetic Monte Carlo. You supply the sites, their states, the rules and the random numbers. It jumps from one event to the next, and refreshes only the rates that each event affects.

Add it with `stet add PATH/TO/THIS/FOLDER local/kinetic`. In this program, atoms land on a surface and hop around until they meet:

```stet
import local/kinetic { Lattice, Pair, Rate, Rule, fixed }
import random

type Spot = bare | atom

// An atom stops hopping once it touches another.
fn hop_rate(pair: Pair<Spot>) -> Rate { if pair.from.count(:atom) == 0 { 1000 } else { 0 } }

fn main() {
  surface = Lattice.grid([:wrapped(32), :wrapped(32)])
  states = List.filled(surface.size, Spot.bare)
  rules: List<Rule<Spot>> = [
    Rule.convert("land", :bare, :atom, fixed(_, 1)),
    Rule.hop("hop", :bare, hop_rate),
  ]

  var crystal = kinetic.start(surface, states, rules, random.new(42))
  for snapshot in crystal.snapshots_at([0.1, 1.0, 50.0]) {
    (atoms, hops) = (snapshot.tallies["land"], snapshot.tallies["hop"])
    Console.print("time {snapshot.time}: {atoms} atoms, {hops} hops")
  }

  if crystal.status() is :frozen(since) { Console.print("frozen since {since.to_fixed(2)}") }
  bare_time = crystal.time_in_states()[:bare] / F64(surface.size)
  Console.print("the average spot was bare for {bare_time.to_fixed(2)}")
}
```

```text
time 0.1: 97 atoms, 2190 hops
time 1: 665 atoms, 3710 hops
time 50: 1024 atoms, 3711 hops
frozen since 7.31
the average spot was bare for 0.96
```

demo/main.stet draws a growing crystal, coarsening droplets and a spreading opinion. Build and run it with `stet build demo/main.stet -o tmp/demo && tmp/demo`.

## Lattices

Sites are numbered from 0. Each neighbor has a direction, which is a whole number from 0.

- `Lattice.new([[1, 2], [0], []])` takes each site's neighbors, for any shape or network. They may be one-way or repeated. It fails if one doesn't exist or is the site itself. A neighbor's direction is its position in the list.
- `Lattice.from_slots([[none, 1], [0, 2], [1, none]])` is the same, for a shape with edges, such as a triangular patch. A neighbor's direction is the number of its slot. An empty slot is no neighbor, so it makes no pair and takes no position.
- `Lattice.grid([:wrapped(64), :walled(16)])` makes a grid with any number of axes. The site at (x, y) is `x + width * y`. Its neighbors are listed as x - 1, x + 1, y - 1 and y + 1, leaving out any behind a wall. At every site, direction 0 is x - 1, 1 is x + 1, 2 is y - 1, 3 is y + 1, and so on. An axis of length 1 still takes up its two numbers.

## Rules

| Rule | What happens | `rate` is given |
|-|-|-|
| `Rule.convert(name, from, to, rate)` | A site in one state changes to another. | a Site |
| `Rule.hop(name, vacancy, rate)` | Whatever is on a site moves to a vacant neighbor. | a Pair |
| `Rule.swap(name, first, second, rate)` | A site in the first state trades with a neighbor in the second. | a Pair |
| `Rule.react(name, (a, b), (c, d), rate)` | A site in state a and a neighbor in b become c and d. | a Pair |
| `Rule.on_site(name, becomes, rate)` | A site takes the state that `becomes` returns. | a Site |
| `Rule.on_pair(name, becomes, rate)` | A site and a neighbor take the two states that `becomes` returns. | a Pair |

`rate` is a named function that returns a `Rate`: a whole number of events per unit of time, where 0 means that the event can't happen. Use `fixed(_, 5)` for a constant, and `my_rate(_, temperature)` to pass a parameter. For fractional rates, scale them all up, which only changes the unit of time.

`rate` is only asked about a place whose states its rule applies to. So a hop's can take it for granted that `from` holds something and `to` is vacant. `on_site` and `on_pair` apply everywhere, and their `becomes` is only asked where the rate is above 0.

A `Site` has its `index`, its `state`, its `neighbors`' states, and `count(state)` to count those. `neighbor(direction)` is the present state of its neighbor in that direction, or none if it has no such neighbor. A `Pair` has two Sites, `from` and `to`, the `direction` of `to` from `from`, and the `position` of `to` among the neighbors of `from`. Two sites that list each other make two pairs, one from each end.

This hop drives particles to the right, along a grid's first axis:

```stet
fn rightward(pair: Pair<Spot>) -> Rate { if pair.direction == 1 { 10 } else { 0 } }

fn drift() -> Rule<Spot> { Rule.hop("drift", :bare, rightward) }
```

To test a rate function on a Site that you build by hand, give it `directions: Directions.of([1, 3])`, with one for each neighbor. If you leave that out, they're the neighbors' positions.

## Simulations

| Call | What it does |
|-|-|
| `start(lattice, states, rules, source)` | Starts at time 0. The simulation keeps its own copy of the source, so give each run a different one, such as `random.stream(seed, run)`. |
| `start_grouped(lattice, states, rules, source, group_of)` | The same, but counts sites and time by `group_of(state)`. Use it for states that can't be a Map's keys, such as floats, or that rarely repeat. |
| `step()` | Fires the next event, and returns `:fired(event)` or `:frozen`. |
| `next_event()` | Returns the event that a step would report, without firing it, or none if the lattice is frozen. |
| `draw_afresh()` | Throws away the present wait and the next event, and draws a new wait. Call it if you act on what was shown. |
| `run_until(time)` | Fires every event up to and including that time, unless the clock already shows it. Then it fires nothing. |
| `snapshots_at(times)` | Runs to each time, and returns a snapshot of each. The times have to be in order. |
| `snapshot()` | Returns the time, status, states, tallies, populations and time in states. |
| `time`, `next_event_time()`, `status()` | The clock, the time of the next event, and `:running` or `:frozen(since)`. |
| `state(site)`, `states()` | The present states. |
| `candidates()`, `total_rate()` | The events that are possible now, and the sum of their rates. |
| `tallies()`, `event_count()` | How many events have fired, by rule name and in all. |
| `populations()`, `time_in_states()` | The number of sites in each state, and the time spent in it, added up over the sites. A state is listed once some site has been in it. |

Each total in `time_in_states` is right to within a few last-place units, at any mix of speeds and however many events there have been. So you can subtract two readings to get one stage's time, to within a few such units of the later reading.

The source is a `random.Rng`, or a type of yours that `is kinetic.Source`. All 64 bits from its `next_bits` have to be random, so join two numbers from a 32-bit generator. It may take them from a port, such as `Random`, but copies of a simulation then share them. To make those copies independent, see Drawing afresh, below.

A wait can be too short to move the clock, so the next event's time may be the one that the clock already shows. Running to that time fires nothing, whether by hand, for a snapshot or in a schedule. A step fires the event, and so does running to any later time.

So a loop that runs to `next_event_time()` can spin forever, and that happens at ordinary rates. Hold a film of 5,000 atoms until time 600, and then let them hop at a rate of 10^9. For 415 seeds of 1,000, the next event's time is then the clock's own. To go from one event to the next, use `step`, which avoids this.

An event's cost grows with the number of rules and of links near it, and with the logarithm of the lattice's size. For one swap rule on a square grid, bench/main.stet measured about 1 microsecond an event with 4,000 sites, and 5 with a million, which took about 340 MB. `count` reads every neighbor, so a rule on pairs that calls it is slow near a hub: about 1 ms an event with 5,000 neighbors, and 100 ms with 50,000.

## Seeing an event before it fires

`next_event()` gives the next event's `time`, the position of its `rule`, its `site` and, for a rule on pairs, its `neighbor`. That's the event that fires next, unless you make a change or draw afresh first. The clock, the states and the books stay as they are. This program stops just before an atom first leaves the surface, and looks around it:

```stet
import local/kinetic { Lattice, Rule, fixed }
import random

type Spot = bare | atom

fn main() {
  surface = Lattice.grid([:wrapped(32), :wrapped(32)])
  rules: List<Rule<Spot>> = [
    Rule.convert("land", :bare, :atom, fixed(_, 200)),
    Rule.hop("hop", :bare, fixed(_, 1000)),
    Rule.convert("leave", :atom, :bare, fixed(_, 1)),
  ]

  var film = kinetic.start(surface, List.filled(surface.size, Spot.bare), rules, random.new(42))
  while film.next_event() is some(event) {
    if rules[event.rule].name == "leave" {
      touching = surface.neighbors(event.site).count(to => film.state(to) == :atom)
      Console.print("an atom will leave site {event.site} at time {event.time.to_fixed(4)}")
      Console.print("{film.event_count()} events have fired, and it touches {touching} others")
      break
    }

    _ = film.step()
  }
}
```

```text
an atom will leave site 766 at time 0.0041
3798 events have fired, and it touches 3 others
```

You can ask at any point, and after a change it answers for the new conditions. If its answer leads you to make a change, see Drawing afresh, below. It looks up no rates. On a million sites, asking before each step made a run about 6% slower.

The simulation has to be a `var`, because asking takes the two numbers that pick the event from the source, and holds them until they're needed. The run uses the same numbers in the same order, so asking never changes it. But if something else draws from your source's port, such as another simulation, it will find those two gone early, and the numbers may be shared out differently.

## Changing the conditions

A change takes effect at the clock's present time, whether the lattice is running or frozen. The lattice and the grouping stay. A site or a position that doesn't exist is refused, with a `BadSite` or a `BadPosition` that names it, and nothing changes.

| Call | What it does |
|-|-|
| `replace_rules(rules)` | Replaces all the rules, with a list of any length. |
| `replace_rule(position, rule)` | Replaces one rule, and looks up no other rule's rates. |
| `set_states([(site, state)])` | Sets these sites all at once, and only looks up the rates that can see them. If a site is listed twice, the last one wins, and no rule or total ever sees the other. |
| `run_schedule(changes, times)` | Makes each `(time, change)`, takes a snapshot at each of `times`, and returns the snapshots. A `Change` is one of the three calls above. |

This program deposits a film, closes the shutter, and anneals it. The islands merge and grow rounder, so their atoms have fewer bare edges:

```stet
import local/kinetic { Change, Lattice, Pair, Rate, Rule, fixed }
import random

type Spot = bare | atom

// Each atom that it touches slows an atom by this factor, which is smaller in a warmer film.
fn hop_rate(pair: Pair<Spot>, bond: Int) -> Rate { 10_000 / bond.pow(pair.from.count(:atom)) }

fn hop(bond: Int) -> Rule<Spot> { Rule.hop("hop", :bare, hop_rate(_, bond)) }

fn main() {
  surface = Lattice.grid([:wrapped(32), :wrapped(32)])
  land = Rule.convert("land", Spot.bare, Spot.atom, fixed(_, 1))
  bare = List.filled(surface.size, Spot.bare)
  var film = kinetic.start(surface, bare, [land, hop(1000)], random.new(42))

  stages: List<(F64, Change<Spot>)> = [
    (0.3, :replace_rules([hop(1000)])),  // Close the shutter.
    (1.0, :replace_rule(0, hop(10))),    // Warm the film.
    (2.0, :replace_rule(0, hop(30))),    // Cool it in stages.
    (3.0, :replace_rule(0, hop(1000))),
  ]

  for snapshot in film.run_schedule(stages, [0.3, 1.0, 4.0]) {
    var edges = 0
    for site, spot in snapshot.states {
      if spot == :atom {
        edges += surface.neighbors(site).count(to => snapshot.states[to] == :bare)
      }
    }

    Console.print("time {snapshot.time}: {snapshot.tallies["land"]} atoms, {edges} bare edges")
  }
}
```

```text
time 0.3: 272 atoms, 404 bare edges
time 1: 272 atoms, 316 bare edges
time 4: 272 atoms, 138 bare edges
```

Each of a schedule's lists has to be in order, and either may be empty. It runs to the latest time in either. At a shared time, the events that are due come first, then the changes as listed, and then the snapshots. That's just what you'd get by calling `run_until` for each time, and then making its changes and taking its snapshots by hand. It's all checked before anything runs. A bad time gives a `BadTime`, and a bad site or position gives a `BadChange`, whose `index` says which change it was, counting from 0.

A change isn't an event, so it's neither counted nor tallied. Tallies carry on by name, in the order that the names first appeared, and one that's dropped keeps its count. Events and candidates give a rule's position in the list that's then in force. A site's time goes to its old state up to the change, and to its new one afterward.

| If a change leaves the total rate | The next event | Numbers taken |
|-|-|-|
| the same | keeps its time, and is picked under the new conditions. A frozen lattice keeps the time that it froze. | none |
| different, and above 0 | comes after a new wait, counted from the change. That wakes a frozen lattice. | one |
| different, and 0 | There's none, and the lattice is frozen since the change. | none |

Several changes at one time each follow that table in turn. No event comes between them, however short its wait.

Setting a site costs about as much as an event. Replacing a rule scans the lattice for it, which took about 20 ms for a rule on a million sites, and 100 ms for one on their pairs.

## Drawing afresh

**If you make a change because of what `next_event` or `next_event_time` showed, call `draw_afresh()` too,** just before or just after it. A change goes on using the numbers behind what you saw, and once you've chosen a moment by them, they're no longer random. Without a fresh draw, the next wait can be thousands of times too short, or a rare event certain. A change that you'd have made anyway, such as one in a schedule, doesn't need it.

This program stops just before an atom first leaves the surface, and closes the shutter:

```stet
import local/kinetic { Lattice, Rule, fixed }
import random

type Spot = bare | atom

fn main() {
  surface = Lattice.grid([:wrapped(32), :wrapped(32)])
  land = Rule.convert("land", Spot.bare, Spot.atom, fixed(_, 200))
  hop = Rule.hop("hop", Spot.bare, fixed(_, 1000))
  leave = Rule.convert("leave", Spot.atom, Spot.bare, fixed(_, 1))
  rules = [land, hop, leave]

  var film = kinetic.start(surface, List.filled(surface.size, Spot.bare), rules, random.new(42))
  while film.next_event() is some(event) and rules[event.rule].name != "leave" { _ = film.step() }

  film.replace_rules([hop, leave])
  film.draw_afresh()  // We chose this moment by the event that was shown.
  Console.print("closed at time {film.time.to_fixed(4)}, with {film.populations()[:atom]} atoms")

  film.run_until(film.time + 0.1)
  Console.print("{film.tallies()["leave"]} have left by time {film.time.to_fixed(4)}")
}
```

```text
closed at time 0.0041, with 575 atoms
51 have left by time 0.1041
```

It throws away the present wait, and the two numbers that would pick the next event, whether or not that event has been shown. Then it takes one number for a new wait, counted from the clock's present time. On a frozen lattice it still throws away those two numbers, but starts no wait, and keeps the time that it froze. The clock, the states, the rules and the books stay as they are, and it looks up no rates.

**To branch independent runs from one moment,** use a source that takes its numbers from a port, and call `draw_afresh()` in each copy. Otherwise the copies all have the same first wait, and if you'd asked first, the same first event. It can't part copies of a `random.Rng`, which all go on to give the same numbers.

## What's proved

These hold for any lattice and any rate functions, in calls that don't panic. The code is generic, and the proofs are checked with Int and a few other types of state. Those about pauses, `next_event`, `draw_afresh`, `snapshots_at` and `run_schedule` are for a source that uses no ports, such as a `random.Rng`.

Nothing here proves that the odds or the waits come out right, since turning your random numbers into them is only tested.

### Lattices and states

- A simulation starts at time 0 with just the lattice, states and rules that you gave. It keeps the lattice, and keeps the rules until you replace them.
- `state`, `states` and `Site.count` go by the same states that the rules see.
- `Lattice.new` and `Lattice.from_slots` give each site just the neighbors that you listed, in order. A neighbor's direction is its position, or the number of its slot. They refuse a lattice exactly when it has a bad neighbor.
- A pair has its neighbor's direction and position. `Site.neighbor` is the present state of the neighbor in that direction, and is none exactly when there's no such neighbor. Which neighbor a grid puts in each direction is only tested.

### Events

- `candidates` lists just the events that the rules allow on the present states, at the rates that the rules give. The total rate is their sum.
- A lattice is reported as frozen exactly when no event is possible.
- Events are picked by lottery, and each holds exactly as many tickets as its rate.
- An event fires only if its sites are in the states that its rule needs and its rate is above 0. It gives them the states that the rule says, and changes no other site.
- A hop or a swap only trades two states. It moves each one whole, including anything that `==` doesn't compare.
- Each event is tallied once, under the name of its rule, and the tallies add up to `event_count`.
- Each population is the number of sites that are now in that state or group. The time spent in each is only tested.

### Pauses, snapshots and the next event

- Pauses and snapshots never change a run. It's exactly where the same number of plain steps would have put it.
- Running to the time that the clock already shows fires nothing. Running to a later time fires every event up to and including that time, and no others.
- A snapshot holds just what `time`, `status`, `states`, `tallies`, `populations` and `time_in_states` return at that moment. Each one from `snapshots_at` is the one that running straight to its time would give.
- A time is refused exactly when it isn't finite, is before the clock, or is before the previous time in its list. Nothing has run if it's refused.
- `next_event` shows just what a step then reports, and none exactly when no event is possible. It leaves the clock, the states, the tallies, the populations and the time in states alone.
- Asking for the next event doesn't change the run, so long as that event fires before any change or fresh draw, or your very next call is `draw_afresh`. Otherwise, that's only tested.
- `draw_afresh` leaves the clock, the states, the rules, the tallies and the populations alone, and a frozen lattice keeps the time that it froze.
- After `draw_afresh`, a run is the same whatever its wait had been, and whatever numbers `next_event` was holding. How many numbers it takes, and the new wait's length, are only tested.

### Changes and schedules

- A change leaves just the rules and states that you asked for. What's said above of events still holds after it.
- A change is refused exactly when one of its sites, or its rule's position, doesn't exist. Nothing changes if it's refused.
- A change keeps the clock, the event count and every tally. A new name's tally starts at 0.
- A change that leaves the total rate the same keeps the next event's time, or the time that the lattice froze. It takes no number from a source such as a `random.Rng`, and nor does a change that freezes the lattice. When the total rate does change, the new wait or the time of freezing is only tested.
- A schedule is refused exactly when a time is bad, or a site or a position won't exist when its turn comes. Nothing has run if it's refused.
- A schedule ends at its latest time, just where making its changes by hand would, whatever snapshots it takes. Each snapshot is the one that you'd get by making the changes up to its time, and running straight there.

### Which rates are looked up

These are proved of the code that refreshes the rates. That the rest of a step or a change calls no rate function is only tested.

- The rate function of a conversion, a hop, a swap or a reaction is only called where the rule applies to the states.
- After an event, rates are only looked up for its own sites, the sites that list those as neighbors, and the pairs with any of those at either end. The same goes for the sites that `set_states` lists.
- After `replace_rule`, only the new rule is asked for rates.

## What's only tested

- Drawing the ticket and the wait from your random numbers, the clock's arithmetic, time in states, which states are listed, and the order of `candidates` and `tallies`. Runs are compared, event for event, with a slow model that rescans the lattice. They include pauses, asking for the next event, fresh draws, all three changes, and rates up to 2^62. Others are compared with exact results for a lattice gas, an exclusion process and the voter model.
- That time in states is right to within a few last-place units. Drawn runs, with holds of up to 3^62 and rates from 1 to 2^62, are compared with sums that have no rounding. A script runs a million fast events after a day's hold.
- That pauses, snapshots and `next_event` don't change a run whose source uses a port, and that the event that's shown fires there too. Drawn mixes of pauses, snapshots and other calls have to end as plain steps do, and take just as many numbers from the port. So do snapshots in a schedule, compared with one that takes none.
- That a change to the same rules or states leaves a run as it was, to the last bit, and that no rule or group sees a state that's overwritten in the same list.
- Which site, position or change an error names, and how many numbers a change or `next_event` takes from a port.
- That a step looks up each affected rate just once, and costs far less than a scan. The lookups are counted on a running simulation, and a script times a million sites. The same goes for `set_states`.
- That `next_event` and `draw_afresh` look up no rates, and that `next_event` costs no more than a step.
- That the odds are fair after a fresh draw, over 10,000 runs that stop before a rare event and make a change. And that it parts 1,000 copies which share a port.
- That `becomes` is only asked where the rate is above 0.
- `Lattice.grid` and `fixed`. The neighbors and directions of drawn grids are compared with their sites' coordinates.
- That another project can add the package, and prove and run it with its own states and sources, including ones that use ports. The usual scripts try one such source. Trying more kinds takes over a minute, so `stet test --scripts` leaves it out. Run `sh slow/importer.sh` from this folder after a change.

A negative rate is caught at run time, and panics. So does giving `state` or `Lattice.neighbors` a site number that's out of range.
