# Reviews

## 2027-01-07, at 91451d1

I found one bug.

### Bug: after stopping before a chosen event, a change gets a wait that's far too short or too long

Stop just before a rare event, as README.md shows, and then change the conditions. Here one atom hops around a ring until it's about to leave, and then the hop is taken away:

```stet
import local/kinetic { Lattice, Rule, fixed }
import random

fn main() {
  rules: List<Rule<Int>> = [
    Rule.hop("hop", 0, fixed(_, 500)),
    Rule.convert("leave", 1, 0, fixed(_, 1)),
  ]

  var waits = 0.0, left = 0
  for seed in 0..10_000 {
    states: List<Int> = [1, 0, 0, 0, 0, 0, 0, 0]
    var ring = kinetic.start(Lattice.grid([:wrapped(8)]), states, rules, random.new(seed))
    while ring.next_event() is some(event) and event.rule != 1 { _ = ring.step() }

    ring.replace_rules([rules[1]])  // Only "leave" remains, so the total rate is 1.
    waits += (ring.next_event_time() else panic("it isn't frozen")) - ring.time
    ring.run_until(ring.time + 0.01)
    left += ring.tallies()["leave"]
  }

  Console.print("mean wait {(waits / 10_000.0).to_fixed(4)}, and {left} left within 0.01")
}
```

**The right answer** is a mean wait of about 1, with about 100 of the 10,000 atoms gone within 0.01. The change starts a new wait at a total rate of 1. NOTES.md says that a wait is exponential in the total rate (rule 3). It also says that from a change on, the wait goes by the new conditions alone (rule 12), which was a must-hold in the ticket on changes.

**The program** prints `mean wait 0.0005, and 10000 left within 0.01`, with no warning.

- With the two rules listed the other way round, and the hop's rate then set to 0, the mean wait is 7.9, and none is below 6.9. So the order of the rules decides the physics.
- README.md's own film does it too. Stop before "leave" as it shows, and then drop "land". Over 1,000 seeds, the next wait averages 0.0002 of what it should.
- It only happens when the choice to make the change depends on the event that was shown. Asking once and then changing regardless gives a mean of 1.00, with 77 gone.

NOTES.md says which number the new wait gets, but nothing says that this skews it. Rules 11 and 16, that seeded runs stay the same and that asking never changes a run with changes, seem to require that very number. So the owner may have to choose between those and rules 3 and 12. The ticket on `next_event` didn't ask that a run with changes be the same with and without asking.

### For the owner to decide

1. **After such a stop, a change that keeps the total rate doesn't get fresh odds.** On the ring above, stop before "leave", and use `set_states` to move the atom four sites along. Its next event is "leave" in 10,000 runs of 10,000, where the rates give 1 in 1,001. Rule 12 is against that. But rule 13 needs the same event to follow a change that alters nothing, so I haven't counted it as a bug.
2. **Asking makes every copy take the same next event, even with a source that uses a port.** With 100 empty sites and one landing rule, 1,000 copies each took a step. They landed on 100 different sites, but on just 1 if the original had been asked first. Asked or not, they all had the same first wait. That could mislead someone who branches many runs from one moment.
3. **Asking one simulation alters another that shares its port.** With two of those lattices on one port, stepping the second and then the first fired at sites 57 and 14. After asking the first, it was 69 and 57. README.md warns that the numbers go early, but rule 16 makes no exception.

### What I tried, and found right

- README.md's three programs print what it says, from another project.
- I compared 4,000 runs, each of up to 40 mixed steps, questions, pauses and changes, with a separate model that keeps time in exact fractions. They had all six kinds of rule, grids of 0 to 3 axes with lengths from 0 to 4, rates from 0 to the largest Int, and sources that often give 0, 2^63 or 2^64 - 1. Fifteen differed, each at a pause within two last-place units of an event's time, which is rounding.
- A project with 15 types of state, including text, lists, Maps, trees, floats and types with their own claims, runs and passes `stet release`. It also has a source that uses a port, and runs in several tasks.
- Bad sites, positions, times and schedules are refused with clear messages.
- On a million sites, with a table of rates for each site, 100,000 steps took 0.54 s with or without asking. Pauses, reading the books, setting sites and a schedule of 100,000 changes cost no more. 100,000 named stages, 200,000 distinct states and conversions on a star of 200,000 sites each took well under a second. A rule on pairs took 7 ms an event on a complete graph of 1,000, in line with README.md's warning about links.

## 2027-01-07, at d5a143f

I looked where the review above didn't, and found one more bug. The code hasn't changed since then, so that review's findings are still open.

### Bug: time in states stops adding up when fast events follow a long wait

A film of 5,000 atoms is held cold, and then warmed for 100 ns, with hops at 10^9 a second. This finds the average number of atoms during the warm stage, from the time in states before and after it:

```stet
import local/kinetic { Lattice, Rule, fixed }
import random

fn main() {
  for hold in [0.0, 600.0, 3600.0, 86_400.0] {
    surface = Lattice.grid([:wrapped(100), :wrapped(100)])
    states: List<Int> = List.filled_by(surface.size, site => site % 2)
    var film = kinetic.start(surface, states, [], random.new(1))
    film.run_until(hold)
    before = film.time_in_states()[1]

    film.replace_rules([Rule.hop("hop", 0, fixed(_, 1_000_000_000))])
    film.run_until(hold + 1e-7)
    atoms = (film.time_in_states()[1] - before) / (film.time - hold)
    Console.print("after {hold}: {film.event_count()} hops, {atoms.to_fixed(0)} atoms on average")
  }
}
```

**The right answer** is 5,000 after any hold. Hops only move atoms, so 5,000 sites hold one throughout, and their time has to grow by 0.0005. NOTES.md's rule 6 says that each site's time goes to the state that it was in, and SPEC.md is about events "at very different speeds".

**The program** prints this, with no warning:

```text
after 0: 1002924 hops, 5000 atoms on average
after 600: 1002924 hops, 4820 atoms on average
after 3600: 1002925 hops, 894 atoms on average
after 86400: 1003007 hops, 0 atoms on average
```

- After a day's hold, the clock moves on, but neither state's time moves at all. A stage ten times as long, with ten million hops, still adds 0.
- A float can hold the right answer. The missing 0.0005 is about 8,000 last-place units of that day's total. With the hop's rate at 1,000, all four lines say 5,000.
- The total since time 0 is off by only a few parts in 10^11, or less. So this hurts someone who subtracts two readings, which is the only way that the package gives one stage's time in states.
- It needs no change of conditions, if the rates are far enough apart. On a ring of 10, one particle wakes at rate 1 and then hops at 10^17. With seed 3, over the million hops after it woke, the books gave an average of 0.65 vacancies, where there are always 9.

### For the owner to decide

Both of these follow from the last ticket's rule on which events are due, so I haven't counted them as bugs. README.md's example of a wait that's too short to move the clock is 1e-18, but the film above meets such waits at ordinary rates.

1. **A loop that runs to `next_event_time()` can spin forever after a change.** Just after the film is warmed, I ran to the next event's time 100 times over, and no event fired. That happened with 415 seeds of 1,000 after a hold of 600, and with all of them after 86,400. Only a step or a later time gets past it.
2. **A snapshot at the clock's present time can fire events, and so alter a run with a change.** After the day's hold, warm the film, take one step, and replace the rules with an empty list. It freezes at 86,400 after 1 event. With `snapshots_at([film.time])` just before that last change, it freezes at the same time after 82 events, and in other states. Rule 4 makes no exception for that. Someone who has stopped before a chosen event can also lose it this way. Plain `snapshot()` is safe.

### What I tried, and found right

- Seeds across versions (rule 11): 300 runs with all six kinds of rule, on grids and on networks with one-way and repeated neighbors. Their events, times, candidates and books were the same, byte for byte, at ee23b4c, 5e20f4d, c2a29a6, 93de949 and d5a143f.
- `from_slots` with 2, 63, 64, 65, 66 and 130 slots, from all empty to all full, with rates that look by direction from both ends of a pair. Through steps and `set_states`, all 665,454 candidates and their order matched a scan of the slots themselves.
- One site under a schedule of 20 stages, which keep the total rate, change it, freeze it and wake it. Over 200,000 runs, its last state and its time in states were within 0.2% of the exact answer, both with consecutive seeds and with `random.stream`.
- NaN as a state, an empty name, and snapshots at -0, at 5e-324 and at a repeated time. A rate that turns negative after an event panics in a built program too.
- A user's own test, on 64 by 64 sites with a schedule, passes `stet test --thorough` in 5 s. `stet release` and `stet prove deps` pass in that project. The demo runs, and the benchmark's times agree with README.md.
- With a table of a million numbers in each of the source, `becomes` and `group_of`, 100,000 rounds of asking, setting a site and stepping took 0.03 s. States that are lists of 1,000 numbers took 2.5 microseconds an event, and 1,000 hop rules took about 1 ms. A reaction with a hub that 50,000 sites list took 0.4 ms an event, in line with README.md's warning about links.

A library that imports the package builds for JavaScript and for Python, but I ran neither build.
