# Notes

## Open questions about the spec
None.

## Rules that must always hold
1. The list of possible events, and its total rate, are what a fresh scan of the lattice would find.
2. An event fires only when its conditions hold, and changes only its own sites. A hop or a swap moves the sites' own states, and never equal ones in their place.
3. Each possible event is picked in proportion to its rate, and the wait for it is exponential in the total rate, under the conditions now in force and no others. Someone who acts on the event or the time that was shown has to draw afresh for this to hold. The wait and the next event then owe nothing to what was shown. Drawing afresh leaves the clock, the states, the rules and the books as they are.
4. Looking never changes the run, whatever its source, and with or without changes or fresh draws. That covers pausing, taking snapshots and asking for the next event, and asking also leaves the clock, the states and the books alone. But asking may take two numbers early from a port that another simulation shares, which can alter both runs.
5. The event that's shown is the one that fires next, at the time shown, unless a change or a fresh draw comes first.
6. A lattice is reported as frozen, and shows no next event, exactly when no event is possible.
7. Running to the time that the clock already shows fires nothing, whether by hand, for a snapshot or in a schedule. A step fires an event at that time, and so does running to any later time.
8. A change never alters the past. A change to the same rules or states leaves every event and its time as it would have been.
9. A change or a schedule that's refused changes nothing, and a schedule that isn't does just what the same calls by hand would.
10. The books balance: each event is tallied once, a change is never counted or tallied, and each site's time goes to the state that it was in, at any mix of speeds. Each total is right to within a few last-place units, however many events there have been.
11. A rate function is only asked about a place whose states its rule applies to, and `becomes` only about one whose rate is above 0.
12. An event, or setting states, refreshes only the sites and pairs that can see it. Replacing one rule looks up no other rule's rates, and drawing afresh looks up none.
13. A direction means the same at every site, and the state seen in it is that neighbor's present one.
14. A seed keeps giving the same events at the same times, from one version to the next.
15. A user's program can be released with any states and any source, including one that uses ports.

## Other rules that a user would notice
- When the clock shows an event's time, which is rounded, time in states is counted up to that event's own instant.
- A total of time in states that's too large for a float is infinite.
- An event with a rate above 0 fires and is tallied even if it leaves the states as they were, so it also keeps a lattice from freezing.
- Starting takes one number from the source, for the first wait, unless the lattice is frozen already. Each event then takes two to pick it, and one for the next wait, unless it freezes the lattice.
- Numbers that were taken early are used first. So if a change needs a new wait, it gets the first that's held, and a fresh draw throws away those that are held before any others. Asking again, or on a frozen lattice, takes none.
- Rules that share a name share a tally, and a rule that has never fired has a tally of 0, even if it was replaced at once.
- On a frozen lattice, `step` leaves the clock alone. `run_until` still moves it, and time in states keeps adding up.
- A wrapped axis of length 1 gives no neighbors, and one of length 2 gives the same neighbor twice, once in each of its directions.
- If a list of states has several bad sites, the error names the first.
- A schedule's faults are looked for in this order: the changes' times, the snapshots' times, and then each change in turn.
