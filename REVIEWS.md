# Reviews

## 2027-01-07, at 91451d1

I found one bug.

### Bug: after stopping before a chosen event, a change gets a wait that's far too short or too long

Stop just before a rare event, as README.md shows, and then change the conditions. Here one atom hops around a ring until it's about to leave, and then the hop is taken away:

```stet
import local/kinetic { Lattice, Rule, fixed }
import random

fn main() {
  rules: List<Rule<Int>> = [
    Rule.hop("hop", 0, fixed(_, 500)),
    Rule.convert("leave", 1, 0, fixed(_, 1)),
  ]

  var waits = 0.0, left = 0
  for seed in 0..10_000 {
    states: List<Int> = [1, 0, 0, 0, 0, 0, 0, 0]
    var ring = kinetic.start(Lattice.grid([:wrapped(8)]), states, rules, random.new(seed))
    while ring.next_event() is some(event) and event.rule != 1 { _ = ring.step() }

    ring.replace_rules([rules[1]])  // Only "leave" remains, so the total rate is 1.
    waits += (ring.next_event_time() else panic("it isn't frozen")) - ring.time
    ring.run_until(ring.time + 0.01)
    left += ring.tallies()["leave"]
  }

  Console.print("mean wait {(waits / 10_000.0).to_fixed(4)}, and {left} left within 0.01")
}
```

**The right answer** is a mean wait of about 1, with about 100 of the 10,000 atoms gone within 0.01. The change starts a new wait at a total rate of 1. NOTES.md says that a wait is exponential in the total rate (rule 3). It also says that from a change on, the wait goes by the new conditions alone (rule 12), which was a must-hold in the ticket on changes.

**The program** prints `mean wait 0.0005, and 10000 left within 0.01`, with no warning.

- With the two rules listed the other way round, and the hop's rate then set to 0, the mean wait is 7.9, and none is below 6.9. So the order of the rules decides the physics.
- README.md's own film does it too. Stop before "leave" as it shows, and then drop "land". Over 1,000 seeds, the next wait averages 0.0002 of what it should.
- It only happens when the choice to make the change depends on the event that was shown. Asking once and then changing regardless gives a mean of 1.00, with 77 gone.

NOTES.md says which number the new wait gets, but nothing says that this skews it. Rules 11 and 16, that seeded runs stay the same and that asking never changes a run with changes, seem to require that very number. So the owner may have to choose between those and rules 3 and 12. The ticket on `next_event` didn't ask that a run with changes be the same with and without asking.

### For the owner to decide

1. **After such a stop, a change that keeps the total rate doesn't get fresh odds.** On the ring above, stop before "leave", and use `set_states` to move the atom four sites along. Its next event is "leave" in 10,000 runs of 10,000, where the rates give 1 in 1,001. Rule 12 is against that. But rule 13 needs the same event to follow a change that alters nothing, so I haven't counted it as a bug.
2. **Asking makes every copy take the same next event, even with a source that uses a port.** With 100 empty sites and one landing rule, 1,000 copies each took a step. They landed on 100 different sites, but on just 1 if the original had been asked first. Asked or not, they all had the same first wait. That could mislead someone who branches many runs from one moment.
3. **Asking one simulation alters another that shares its port.** With two of those lattices on one port, stepping the second and then the first fired at sites 57 and 14. After asking the first, it was 69 and 57. README.md warns that the numbers go early, but rule 16 makes no exception.

### What I tried, and found right

- README.md's three programs print what it says, from another project.
- I compared 4,000 runs, each of up to 40 mixed steps, questions, pauses and changes, with a separate model that keeps time in exact fractions. They had all six kinds of rule, grids of 0 to 3 axes with lengths from 0 to 4, rates from 0 to the largest Int, and sources that often give 0, 2^63 or 2^64 - 1. Fifteen differed, each at a pause within two last-place units of an event's time, which is rounding.
- A project with 15 types of state, including text, lists, Maps, trees, floats and types with their own claims, runs and passes `stet release`. It also has a source that uses a port, and runs in several tasks.
- Bad sites, positions, times and schedules are refused with clear messages.
- On a million sites, with a table of rates for each site, 100,000 steps took 0.54 s with or without asking. Pauses, reading the books, setting sites and a schedule of 100,000 changes cost no more. 100,000 named stages, 200,000 distinct states and conversions on a star of 200,000 sites each took well under a second. A rule on pairs took 7 ms an event on a complete graph of 1,000, in line with README.md's warning about links.
