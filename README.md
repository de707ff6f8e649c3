# kinetic

kinetic is a Stet package for simulating things that change one site at a time, at very different speeds, such as a growing crystal, coarsening droplets or a spreading opinion. You give it a lattice of sites, a state for each site, and rules that say which local events can happen and how fast. It jumps straight from one event to the next, in continuous time, by kinetic Monte Carlo. It gives you snapshots at the times that you ask for, with a tally of the events and the time spent in each state.

## A first simulation

Make a project, and add the package to it:

```sh
stet new crystal tool empty
cd crystal
stet add PATH/TO/THIS/FOLDER local/kinetic
```

Put this program in src/main.stet, and run it with `stet run`. Atoms land on a surface, and hop around until they meet:

```stet
import local/kinetic { Lattice, Pair, Rate, Rule, fixed }
import random

type Spot = bare | atom

// An atom stops hopping once it touches another.
fn hop_rate(pair: Pair<Spot>) -> Rate { if pair.from.count(:atom) == 0 { 1000 } else { 0 } }

fn main() {
  surface = Lattice.grid([:wrapped(32), :wrapped(32)])
  states = List.filled(surface.size, Spot.bare)
  rules: List<Rule<Spot>> = [
    Rule.convert("land", :bare, :atom, fixed(_, 1)),
    Rule.hop("hop", :bare, hop_rate),
  ]

  var crystal = kinetic.start(surface, states, rules, random.new(42))
  for snapshot in crystal.snapshots_at([0.1, 1.0, 50.0]) {
    (atoms, hops) = (snapshot.tallies["land"], snapshot.tallies["hop"])
    Console.print("time {snapshot.time}: {atoms} atoms, {hops} hops")
  }

  if crystal.status() is :frozen(since) { Console.print("frozen since {since.to_fixed(2)}") }
  bare_time = crystal.time_in_states()[:bare] / F64(surface.size)
  Console.print("the average spot was bare for {bare_time.to_fixed(2)}")
}
```

```text
time 0.1: 97 atoms, 2190 hops
time 1: 665 atoms, 3710 hops
time 50: 1024 atoms, 3711 hops
frozen since 7.31
the average spot was bare for 0.96
```

The same seed always gives the same run. For independent runs, give each a different generator, such as `random.stream(seed, run)`, since a simulation keeps its own copy of the one that it's given.

For more examples, demo/main.stet draws a crystal, droplets and an opinion. Run it from this package's folder with `stet build demo/main.stet -o tmp/demo && tmp/demo`.

## Lattices

Sites are numbered from 0, and `neighbors(site)` lists a site's neighbors, or panics if there's no such site. Each neighbor has a direction, which is a whole number from 0. There are three ways to make a lattice:

- `Lattice.grid([:wrapped(64), :walled(16)])` makes a grid with any number of axes. The site at (x, y) is `x + width * y`. Its neighbors are listed as x - 1, x + 1, y - 1 and y + 1, leaving out any behind a wall. At every site, direction 0 is x - 1, 1 is x + 1, 2 is y - 1, 3 is y + 1, and so on. An axis of length 1 still takes up its two numbers.
- `Lattice.new([[1, 2], [0], []])` takes each site's neighbors, for any shape or network. They may be one-way or repeated. It fails if one doesn't exist or is the site itself. A neighbor's direction is its position in the list.
- `Lattice.from_slots([[none, 1], [0, 2], [1, none]])` is the same, for a shape with edges, such as a triangular patch. A neighbor's direction is the number of its slot. An empty slot is no neighbor, so it makes no pair and takes no position.

## Rules

A rule says what can happen to a site, or to a site and a neighbor, and at what rate. Its events are tallied under its name.

| Rule | What happens | `rate` is given |
|-|-|-|
| `Rule.convert(name, from, to, rate)` | A site in one state changes to another. | a Site |
| `Rule.hop(name, vacancy, rate)` | Whatever is on a site moves to a vacant neighbor. | a Pair |
| `Rule.swap(name, first, second, rate)` | A site in the first state trades with a neighbor in the second. | a Pair |
| `Rule.react(name, (a, b), (c, d), rate)` | A site in state a and a neighbor in b become c and d. | a Pair |
| `Rule.on_site(name, becomes, rate)` | A site takes the state that `becomes` returns. | a Site |
| `Rule.on_pair(name, becomes, rate)` | A site and a neighbor take the two states that `becomes` returns. | a Pair |

`rate` is a named function that returns a `Rate`, which is a whole number of events per unit of time. At 0 the event can't happen, and a negative rate panics. Use `fixed(_, 5)` for a constant, and `my_rate(_, temperature)` to pass a parameter. For fractional rates, scale them all up, which only changes the unit of time.

`rate` is only asked about a place whose states its rule applies to. So a hop's can take it for granted that `from` holds something and `to` is vacant. `on_site` and `on_pair` apply everywhere, and their `becomes` is only asked where the rate is above 0.

A `Site` has its `index`, its `state`, its `neighbors`' states, and `count(state)` to count those. `neighbor(direction)` is the present state of its neighbor in that direction, or none if it has no such neighbor. A `Pair` has two Sites, `from` and `to`, the `direction` of `to` from `from`, and the `position` of `to` among the neighbors of `from`. Two sites that list each other make two pairs, one from each end. A rate can see nothing else, so to look further, list more neighbors.

This hop drives particles to the right, along a grid's first axis:

```stet
fn rightward(pair: Pair<Spot>) -> Rate { if pair.direction == 1 { 10 } else { 0 } }

fn drift() -> Rule<Spot> { Rule.hop("drift", :bare, rightward) }
```

To test a rate function on a Site that you build by hand, give it `directions: Directions.of([1, 3])`, with one for each neighbor. If you leave that out, they're the neighbors' positions.

## Running a simulation

| Call | What it does |
|-|-|
| `start(lattice, states, rules, source)` | Starts at time 0, with one state for each site. The source supplies the random numbers. |
| `start_grouped(lattice, states, rules, source, group_of)` | Does the same, but counts sites and time by `group_of(state)`. Use it for states that can't be a Map's keys, such as floats, or that rarely repeat. |
| `step()` | Fires the next event, and returns `:fired(event)`. It returns `:frozen` if no event is possible. |
| `run_until(time)` | Fires every event up to and including that time. If the clock already shows that time, it fires nothing. |
| `snapshots_at(times)` | Runs to each time in turn, and returns a snapshot of each. |

Pausing and taking snapshots never change a run. A time is refused with a `BadTime`, before anything runs, if it isn't finite, is in the past or is out of order.

These calls read a simulation, and leave it as it is:

| Call | What it returns |
|-|-|
| `snapshot()` | The time, status, states, tallies, populations and time in states. |
| `time`, `status()` | The clock, and either `:running` or `:frozen(since)`. |
| `state(site)`, `states()` | The present states. `state` panics if there's no such site. |
| `candidates()`, `total_rate()` | The events that are possible now, and the sum of their rates. |
| `tallies()`, `event_count()` | How many events have fired, by rule name and in all. |
| `populations()`, `time_in_states()` | The number of sites in each state, and the time spent in it, added up over the sites. A state is listed once some site has been in it. |
| `next_event_time()` | The time of the next event, or none if the lattice is frozen. Use `step` to get there, since [running to that time may fire nothing](#very-short-waits). If you act on it, [draw afresh](#drawing-afresh). |

## Changing the conditions

You can replace rules or set states partway through a run. A change takes effect at the clock's present time, whether the lattice is running or frozen. The lattice and the grouping stay. A site or a position that doesn't exist is refused, with a `BadSite` or a `BadPosition` that names it, and nothing changes.

| Call | What it does |
|-|-|
| `replace_rules(rules)` | Replaces all the rules, with a list of any length. |
| `replace_rule(position, rule)` | Replaces one rule, and looks up no other rule's rates. |
| `set_states([(site, state)])` | Sets these sites all at once, and only looks up the rates that can see them. If a site is listed twice, the last one wins, and no rule or total ever sees the other. |
| `run_schedule(changes, times)` | Makes each `(time, change)`, takes a snapshot at each of `times`, and returns the snapshots. A `Change` is one of the three calls above. |

This program deposits a film, closes the shutter, and anneals it. The islands merge and grow rounder, so their atoms have fewer bare edges:

```stet
import local/kinetic { Change, Lattice, Pair, Rate, Rule, fixed }
import random

type Spot = bare | atom

// Each atom that it touches slows an atom by this factor, which is smaller in a warmer film.
fn hop_rate(pair: Pair<Spot>, bond: Int) -> Rate { 10_000 / bond.pow(pair.from.count(:atom)) }

fn hop(bond: Int) -> Rule<Spot> { Rule.hop("hop", :bare, hop_rate(_, bond)) }

fn main() {
  surface = Lattice.grid([:wrapped(32), :wrapped(32)])
  land = Rule.convert("land", Spot.bare, Spot.atom, fixed(_, 1))
  bare = List.filled(surface.size, Spot.bare)
  var film = kinetic.start(surface, bare, [land, hop(1000)], random.new(42))

  stages: List<(F64, Change<Spot>)> = [
    (0.3, :replace_rules([hop(1000)])),  // Close the shutter.
    (1.0, :replace_rule(0, hop(10))),    // Warm the film.
    (2.0, :replace_rule(0, hop(30))),    // Cool it in stages.
    (3.0, :replace_rule(0, hop(1000))),
  ]

  for snapshot in film.run_schedule(stages, [0.3, 1.0, 4.0]) {
    var edges = 0
    for site, spot in snapshot.states {
      if spot == :atom {
        edges += surface.neighbors(site).count(to => snapshot.states[to] == :bare)
      }
    }

    Console.print("time {snapshot.time}: {snapshot.tallies["land"]} atoms, {edges} bare edges")
  }
}
```

```text
time 0.3: 272 atoms, 404 bare edges
time 1: 272 atoms, 316 bare edges
time 4: 272 atoms, 138 bare edges
```

Each of a schedule's lists has to be in order, and either may be empty. It runs to the latest time in either. At a shared time, the events that are due come first, then the changes as listed, and then the snapshots. That's just what you'd get by calling `run_until` for each time, and then making its changes and taking its snapshots by hand. It's all checked before anything runs. A bad time gives a `BadTime`, and a bad site or position gives a `BadChange`, whose `index` says which change it was, counting from 0.

A change isn't an event, so it's neither counted nor tallied. Tallies carry on by name, in the order that the names first appeared, and one that's dropped keeps its count. Events and candidates give a rule's position in the list that's then in force. A site's time goes to its old state up to the change, and to its new one afterward.

What happens to the next event depends on the total rate, and so does how many random numbers the change takes:

| If a change leaves the total rate | The next event | Numbers taken |
|-|-|-|
| the same | keeps its time, and is picked under the new conditions. A frozen lattice keeps the time that it froze. | none |
| different, and above 0 | comes after a new wait, counted from the change. That wakes a frozen lattice. | one |
| different, and 0 | There's none, and the lattice is frozen since the change. | none |

Several changes at one time each follow that table in turn. No event comes between them, however short its wait.

## Seeing an event before it fires

`next_event()` returns the event that a step would report, without firing it, or none if the lattice is frozen. It gives the event's `time`, the position of its `rule`, its `site` and, for a rule on pairs, its `neighbor`. That's the event that fires next, unless you make a change or draw afresh first. The clock, the states, the tallies and the time in states stay as they are. This program stops just before an atom first leaves the surface, and looks around it:

```stet
import local/kinetic { Lattice, Rule, fixed }
import random

type Spot = bare | atom

fn main() {
  surface = Lattice.grid([:wrapped(32), :wrapped(32)])
  rules: List<Rule<Spot>> = [
    Rule.convert("land", :bare, :atom, fixed(_, 200)),
    Rule.hop("hop", :bare, fixed(_, 1000)),
    Rule.convert("leave", :atom, :bare, fixed(_, 1)),
  ]

  var film = kinetic.start(surface, List.filled(surface.size, Spot.bare), rules, random.new(42))
  while film.next_event() is some(event) {
    if rules[event.rule].name == "leave" {
      touching = surface.neighbors(event.site).count(to => film.state(to) == :atom)
      Console.print("an atom will leave site {event.site} at time {event.time.to_fixed(4)}")
      Console.print("{film.event_count()} events have fired, and it touches {touching} others")
      break
    }

    _ = film.step()
  }
}
```

```text
an atom will leave site 766 at time 0.0041
3798 events have fired, and it touches 3 others
```

You can ask at any point, and after a change it answers for the new conditions. The simulation has to be a `var`, because asking takes the two numbers that pick the event from the source, and holds them until they're needed. The run uses the same numbers in the same order, so asking never changes it, unless [something else shares its source's port](#your-own-random-numbers).

## Drawing afresh

**If you make a change because of what `next_event` or `next_event_time` showed, call `draw_afresh()` too,** just before or just after it. A change goes on using the numbers behind what you saw, and once you've chosen a moment by them, they're no longer random. Without a fresh draw, the next wait can be thousands of times too short, or a rare event certain. A change that you'd have made anyway, such as one in a schedule, doesn't need it.

This program stops just before an atom first leaves the surface, and closes the shutter:

```stet
import local/kinetic { Lattice, Rule, fixed }
import random

type Spot = bare | atom

fn main() {
  surface = Lattice.grid([:wrapped(32), :wrapped(32)])
  land = Rule.convert("land", Spot.bare, Spot.atom, fixed(_, 200))
  hop = Rule.hop("hop", Spot.bare, fixed(_, 1000))
  leave = Rule.convert("leave", Spot.atom, Spot.bare, fixed(_, 1))
  rules = [land, hop, leave]

  var film = kinetic.start(surface, List.filled(surface.size, Spot.bare), rules, random.new(42))
  while film.next_event() is some(event) and rules[event.rule].name != "leave" { _ = film.step() }

  film.replace_rules([hop, leave])
  film.draw_afresh()  // We chose this moment by the event that was shown.
  Console.print("closed at time {film.time.to_fixed(4)}, with {film.populations()[:atom]} atoms")

  film.run_until(film.time + 0.1)
  Console.print("{film.tallies()["leave"]} have left by time {film.time.to_fixed(4)}")
}
```

```text
closed at time 0.0041, with 575 atoms
51 have left by time 0.1041
```

`draw_afresh()` throws away the present wait, and the two numbers that would pick the next event, whether or not that event has been shown. Then it takes one number for a new wait, counted from the clock's present time. On a frozen lattice it still throws away those two numbers, but starts no wait, and keeps the time that it froze. The clock, the states, the rules, the tallies and the time in states stay as they are.

## Your own random numbers

The source is a `random.Rng`, or a type of yours that `is kinetic.Source`. All 64 bits from its `next_bits` have to be random, so join two numbers from a 32-bit generator.

A source may take its numbers from a port, such as `Random`, but copies of a simulation then share them. If something else draws from that port, such as another simulation, it will find that `next_event` has taken two numbers early, which can alter both runs.

**To branch independent runs from one moment,** use a source that takes its numbers from a port, and call `draw_afresh()` in each copy. Otherwise the copies all have the same first wait, and if you'd asked first, the same first event. It can't part copies of a `random.Rng`, which all go on to give the same numbers.

## Very short waits

A wait can be too short to move the clock, so the next event's time may be the one that the clock already shows. Running to that time fires nothing, whether by hand, for a snapshot or in a schedule. A step fires the event, and so does running to any later time.

So **a loop that runs to `next_event_time()` can spin forever,** and that happens at ordinary rates. Hold a film of 5,000 atoms until time 600, and then let them hop at a rate of 10^9. For 415 seeds of 1,000, the next event's time is then the clock's own. To go from one event to the next, use `step`.

Such waits still count toward `time_in_states`. Each total there is right to within a few units in a float's last place, at any mix of speeds and however many events there have been. So you can subtract two readings to get one stage's time, to within a few such units of the later reading.

## Speed and size

An event's cost grows with the number of rules and of links near it, and with the logarithm of the lattice's size. For one swap rule on a square grid, bench/main.stet measured about 1 microsecond an event with 4,000 sites, and 5 with a million, which took about 340 MB. `count` reads every neighbor, so a rule on pairs that calls it is slow near a hub: about 1 ms an event with 5,000 neighbors, and 100 ms with 50,000.

Setting a site costs about as much as an event. Replacing a rule scans the lattice for it, which took about 20 ms for a rule on a million sites, and 100 ms for one on their pairs. `next_event` and `draw_afresh` look up no rates, and on a million sites, asking before each step made a run about 6% slower.

## What's proved, and what's only tested

In short, it's proved that only the events that your rules allow can fire, that each does just what its rule says, and that pauses and snapshots never change a run. **It's only tested that the odds and the waits come out right.**

The proofs hold for any lattice and any rate functions, in calls that don't panic. They're checked with Int and a few other types of state. Those about pauses, snapshots, schedules, `next_event` and `draw_afresh` are for a source that uses no ports, such as a `random.Rng`.

### Proved

**Lattices and states.** A simulation starts with just the lattice, states and rules that you gave, and `state` and `states` return the states that the rules see. `Lattice.new` and `Lattice.from_slots` give each site just the neighbors that you listed, and refuse a lattice exactly when one is bad. In each direction, a rule sees that neighbor's present state.

**Events.** `candidates` lists just the events that the rules allow on the present states, at the rules' rates, and the total rate is their sum. A lattice is frozen exactly when there are none. The next event is picked by a lottery, in which each holds as many tickets as its rate. It gives its sites the states that its rule says, and changes no others. A hop or a swap moves each state whole, including anything that `==` doesn't compare. Each event is tallied once, under its rule's name, and each population is the number of sites now in that state.

**Pauses and snapshots.** Running to a later time fires every event up to and including that time, and no others, and leaves the run just where plain steps would. Running to the clock's own time fires nothing. Each snapshot is the one that running straight to its time would give.

**Changes and schedules.** A change leaves just the rules and states that you asked for, and keeps the clock and every tally. If the total rate stays the same, so does the next event's time, or the time that the lattice froze. A schedule's snapshots and its end are what the same calls by hand would give. A time, a change or a schedule is refused exactly when this page says so, and then nothing has changed.

**Looking ahead.** `next_event` shows just what a step then reports. Asking doesn't change the run, so long as that event fires before any change or fresh draw, or your very next call is `draw_afresh`. A fresh draw leaves the clock, the states, the rules, the tallies and the populations alone. After it, a run is the same whatever its wait had been, and whatever numbers `next_event` was holding.

**Which rates are looked up.** The rate function of a conversion, a hop, a swap or a reaction is only asked where its rule applies. After an event or `set_states`, the code that refreshes the rates only asks about the sites and pairs that can see what changed. After `replace_rule`, it only asks the new rule.

### Only tested

**Odds and waits.** Turning your random numbers into a ticket and a wait is only tested, and so are the new wait or the time of freezing after a change, and how many numbers each call takes. Runs are compared, event for event, with a slow model that rescans the lattice, at rates up to 2^62. Others are compared with exact results for a lattice gas, an exclusion process and the voter model. The odds after a fresh draw are measured over 10,000 runs.

**Time.** The clock's arithmetic and time in states are only tested. The totals are compared with sums that have no rounding, over long holds and at rates from 1 to 2^62.

**Sources that use ports.** Tests check that pauses, snapshots and `next_event` don't change such a run, that the event that's shown fires, and that a fresh draw parts copies. A script checks that another project with such a source can be proved and run.

**Cost.** It's only tested that no other code calls a rate function, and that each affected rate is looked up just once. Scripts time steps, changes and `next_event` on a million sites.

**Other details.** Tests alone cover `Lattice.grid` and `fixed`, the order of `candidates` and `tallies`, which states are listed, and what an error names. They also check that asking before a change doesn't alter a run, that a change to the same rules or states doesn't either, that no rule sees a state that's overwritten in the same list, and that `becomes` is only asked where the rate is above 0.

## Working on the package

kinetic.stet has the calls on a simulation, and src/ has the rest. The tests in tests/ are filed by subject, and share tests/helpers.tests. NOTES.md lists the rules that a change has to keep.

After a change, run `stet prove --thorough` and `stet test --thorough --scripts`. Then run `sh slow/importer.sh`, which proves another project with more kinds of state and source, and takes a minute or two.
