// Why no timeline or grant that's still to come depends on a row that's swept away.
part of history

proof fn a_sweep_leaves_the_green(before: State, after: State, id: Text, leg: Int) {
  require is_swept(before, after)
  claim if passage(before, id, leg) is some(it) and it.takes_the_first_green(before) {
    it.takes_the_first_green(after)
  }

  if passage(before, id, leg) is some(it) and before.junctions.row(it.junction) is some(junction) {
    spec was = before.ledger(it.junction)
    spec becomes = after.ledger(it.junction)

    // Every grant that's swept away was settled long ago, so the two ledgers have the same ones.
    prove every time: Time {
      was.is_green(junction, time) == becomes.is_green(junction, time)
    } by {
      the_same_grants_give_the_same_green(was, becomes, junction, time)
    }
  }
}

proof fn a_sweep_leaves_unfinished_buses(before: State, after: State, id: Text, leg: Int) {
  require is_swept(before, after) and is_planned(before)
  claim if passage(before, id, leg) is some(it) and it.crosses > before.now {
    identical(after.departures.row(id), before.departures.row(id))
  }

  if passage(before, id, leg) is not none and before.departures.row(id) is some(departure) {
    crossings_are_in_order(before, id, departure, leg, departure.crossings.size - 1)
  }
}

proof fn a_sweep_leaves_the_plan(before: State, after: State) {
  require is_swept(before, after) and is_planned(before)
  claim is_planned(after)

  prove every id: Text {
    every leg: Int {
      if passage(after, id, leg) is some(it) { passage(before, id, leg) == it }
    }
  }

  prove every id: Text {
    every leg: Int {
      if passage(before, id, leg) is some(it) and it.crosses > before.now {
        identical(after.departures.row(id), before.departures.row(id))
          and passage(after, id, leg) == it
          and it.takes_the_first_green(after)
      }
    }
  } by {
    a_sweep_leaves_unfinished_buses(before, after, id, leg)
    a_sweep_leaves_the_green(before, after, id, leg)
  }

  prove timelines_are_whole(after)
  prove buses_arrive_before_they_cross(after)
  prove buses_take_the_first_green(after)
  prove grants_are_allowed_and_used(after)
  prove fuller_buses_win(after)
  prove every name: Text {
    every start: Time {
      after.ledger(name).grant(start) == before.ledger(name).grant(start)
    }
  }

  prove grants_are_safe(after)
}
