// Whether a change leaves a junction's running lights as they were, and why each allowed one does.
part of state

fn State.cycle_shown(self, name: Str, time: Time) -> ShownCycle? {
  claim if result is some(cycle) and time >= @now {
    @junctions.row(name) is some(junction)
      and Ledger { ..@ledger(name), now: time }.is_running(junction, cycle)
  }

  claim if grants_are_safe(self) and @junctions.row(name) is not none { result is not none }

  signal = try @signal(name, try @junctions.get(name), through: time)
  cycle = signal.shown_at(time)
  prove if time >= @now {
    Ledger { ..@ledger(name), now: time }.is_running(signal.junction, cycle)
  } by {
    the_cycle_shown_is_running(@ledger(name), signal, time)
  }

  cycle
}

spec fn is_allowed_change(before: State, after: State, name: Str) -> Bool {
  before.now <= after.now
    and grants_are_safe(after)
    and (every start: Time {
      if start <= after.now {
        after.grants.row((name, start)) == before.grants.row((name, start))
      }
    })
    and if before.junctions.row(name) is some(junction) {
      after.junctions.row(name) is some(next) and after.ledger(name).allows(junction, next)
    }
}

fn keeps_lights(before: State, after: State, name: Str, present: Time) -> Bool {
  claim if present == after.now and is_allowed_change(before, after, name) { result }

  running = before.cycle_shown(name, present) else return true
  kept = after.cycle_shown(name, present) else return false
  prove if present == after.now and is_allowed_change(before, after, name) {
    kept.carries_on(running, present)
  } by {
    if before.junctions.row(name) is some(junction) and after.junctions.row(name) is some(next) {
      an_allowed_change_keeps_the_lights(
        Ledger { ..before.ledger(name), now: present },
        after.ledger(name),
        junction,
        next,
        running,
        kept,
      )
    }
  }

  kept.carries_on(running, present)
}
