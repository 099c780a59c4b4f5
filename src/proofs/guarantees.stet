// Why a stored plan stays right as time passes, without being planned again.
part of guarantees

// Whether the two differ only in that `after` is later.
spec fn is_later(before: State, after: State) -> Bool {
  after.now >= before.now
    and identical(after.junctions, before.junctions)
    and identical(after.routes, before.routes)
    and identical(after.departures, before.departures)
    and identical(after.grants, before.grants)
}

proof fn time_leaves_the_green(before: State, after: State, id: Text, leg: Int) {
  require is_later(before, after) and grants_are_safe(before)
  claim if passage(before, id, leg) is some(it)
      and it.crosses > after.now
      and it.takes_the_first_green(before) {
    it.takes_the_first_green(after)
  }

  if passage(before, id, leg) is some(it) and before.junctions.row(it.junction) is some(junction) {
    spec ledger = before.ledger(it.junction)
    prove every time: Time {
      if time >= after.now {
        after.ledger(it.junction).is_green(junction, time) == ledger.is_green(junction, time)
      }
    } by {
      settled_grants_leave_the_green(ledger, junction, after.now, time)
    }
  }
}

pub proof fn time_leaves_the_plan(before: State, after: State) {
  require is_later(before, after) and is_planned(before)
  claim is_planned(after)

  prove every id: Text {
    every leg: Int { passage(after, id, leg) == passage(before, id, leg) }
  }

  prove every id: Text {
    every leg: Int {
      if passage(before, id, leg) is some(it) and it.crosses > after.now {
        it.takes_the_first_green(after)
      }
    }
  } by {
    time_leaves_the_green(before, after, id, leg)
  }

  prove every name: Text {
    every start: Time {
      if after.ledger(name).grant(start) is some(grant) {
        before.ledger(name).grant(start) == grant
      }
    }
  }

  prove fuller_buses_win(after)
}
