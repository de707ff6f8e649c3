// The work of `run_schedule`, with the proof that it goes just as the same calls would by hand.

part of kinetic

// Checks the whole schedule. Then it runs to the next change or snapshot, and makes or takes it,
// until both lists are used up. The claims on `run_schedule` follow from the loop's invariants.
fn Simulation.follow_schedule(
  edit self,
  changes: [(F64, Change<S>)],
  times: [F64],
) -> List<Snapshot<S, G>> fails BadTime | BadChange {
  check_times(changes.map(timed => timed.0), @time)
  check_times(times, @time)
  check_changes(changes, @run.board.sites.size, @run.board.rules.size)

  // This says that the changes are in order without the `map`, which makes the proof much quicker.
  prove every at, timed in changes {
    timed.0.is_finite() and timed.0 >= if at == 0 { @time } else { changes[at - 1].0 }
  }

  var made: Size = 0, snapshots = List<Snapshot<S, G>>()
  while made < changes.size or snapshots.size < times.size {
    invariant @is_at_end_of(old self, changes[..made], times[..snapshots.size])
    invariant if made < changes.size { @time <= changes[made].0 }
    invariant if snapshots.size < times.size { @time <= times[snapshots.size] }
    invariant every at, snapshot in snapshots { snapshot.time == times[at] }
    invariant @run.board.rules.size == rules_after(changes, made, old @run.board.rules.size)

    // Since the latest change, it has at most run on, which the snapshots can't have altered.
    invariant if (old self).is_on_course()
        and (old self).after_changes(changes, made) is some(base) {
      base.is_on_course()
        and if made + snapshots.size > 0 {
          @is_paused_at(base, @time) and base.time <= @time
        } else {
          identical(self, base)
        }
    }

    invariant if (old self).is_on_course() {
      every at, snapshot in snapshots { (old self).gives_by_hand(changes, times[at], snapshot) }
    }

    is_change_next = made < changes.size
      and (snapshots.size == times.size or changes[made].0 <= times[snapshots.size])

    time = if is_change_next { changes[made].0 } else { times[snapshots.size] }
    @run_until(time)
    prove @time == time
    prove if (old self).is_on_course() and (old self).by_hand(changes, made, time) is some(then) {
      identical(then, self)
    }

    if is_change_next {
      // So the panic can't be reached.
      prove changes[made].1.fits(@run.board.sites.size, @run.board.rules.size)
      @make_change(changes[made].1) catch _ { panic("the changes were checked") }
      made += 1
    } else {
      snapshots.push(@snapshot())
    }
  }

  snapshots
}

// Makes one change, by the call of the same name.
fn Simulation.make_change(edit self, change: Change<S>) fails BadPosition | BadSite {
  claim succeeds == change.fits(old @run.board.sites.size, old @run.board.rules.size)
  claim if succeeds { @is_change_of(old self) }
  claim @run.board.sites.size == old @run.board.sites.size
  claim @run.board.rules.size
    == if change is :replace_rules(rules) { rules.size } else { old @run.board.rules.size }

  claim if succeeds and changed(old self, change) is some(then) { identical(self, then) }

  match change {
    :replace_rules(rules) => @replace_rules(rules)
    :replace_rule(position, rule) => @replace_rule(position, rule)
    :set_states(states) => @set_states(states)
  }
}
