// Why a plan that's right for the lenders is right for the store, once it has been saved.
part of schedule

// All that one call of `replan` read, worked out and saved.
spec data Run {
  before: State,
  unfinished: List<(Text, Departure)>,
  trips: List<Trip>,
  timelines: List<List<Time>>,
  corridor: Corridor,
  after: State,
}

spec fn Run.is_sound(self) -> Bool {
  is_ranking(@unfinished, @before)
    and @corridor.stands_for(@before)
    and @corridor.are_trips_of(@before, @trips, @unfinished)
    and @timelines.size == @trips.size
    and is_plan(@corridor.lenders, @trips, @timelines)
    and has_timelines(@after.departures, @before.departures, @unfinished, @timelines)
    and (every name: Text {
      has_grants(@after.grants, @before.grants, name, @corridor.lender(name))
    })
    and identical(@after.junctions, @before.junctions)
    and identical(@after.routes, @before.routes)
    and @after.now == @before.now
}

proof fn saved_grants_are_the_signals_loans(run: Run, name: Text, lender: Lender) {
  require run.is_sound() and identical(run.corridor.lender(name), some(lender))
  claim run.after.junctions.row(name) == lender.signal.junction and lender.now == run.after.now
  claim run.after.ledger(name).is_entered_in(lender.signal, Int.max_value())

  prove every start: Time {
    if start <= lender.now {
      run.after.ledger(name).grant(start) == run.before.ledger(name).grant(start)
    }
  }
}

proof fn saved_grants_are_safe(run: Run) {
  require run.is_sound()
  claim grants_are_safe(run.after)

  prove every name: Text {
    if run.after.junctions.row(name) is some(junction) {
      run.after.ledger(name).is_safe_for(junction)
    }
  } by {
    if run.corridor.lender(name) is some(lender) {
      saved_grants_are_the_signals_loans(run, name, lender)
    }
  }
}

// The guarantees, for one leg of one departure.
spec fn is_right(state: State, id: Text, leg: Int) -> Bool {
  it = passage(state, id, leg) else return true
  it.crosses >= it.arrives
    and (if it.crosses > state.now { it.takes_the_first_green(state) })
    and if it.grant_waited_for(state) is some(grant) { may_win_over(state, grant.departure, id) }
}

proof fn a_planned_leg_is_right(run: Run, bus: Int, leg: Int) {
  require can_be_planned(run.before) and run.is_sound() and 0 <= bus < run.trips.size
  require run.trips[bus].made.size <= leg < run.trips[bus].legs.size
  claim is_right(run.after, run.trips[bus].id, leg)

  spec trip = run.trips[bus]
  spec crossings = run.timelines[bus]
  prove trip.is_served(run.corridor.lenders, crossings, leg)
  spec lender = run.corridor.lenders[trip.legs[leg].lender]
  prove passage(run.after, trip.id, leg) is not none
  if passage(run.after, trip.id, leg) is some(it) {
    prove it.arrives == trip.arrival(crossings, leg) and it.crosses == crossings[leg]
    saved_grants_are_the_signals_loans(run, it.junction, lender)
    prove every time: Time {
      run.after.ledger(it.junction).is_green(lender.signal.junction, time)
        == lender.signal.is_green(time)
    } by {
      stored_green_is_the_signals(
        run.after.ledger(it.junction),
        lender.signal,
        Int.max_value(),
        time,
      )
    }

    prove it.takes_the_first_green(run.after)
    if it.grant_waited_for(run.after) is some(grant) {
      prove has_grants(run.after.grants, run.before.grants, it.junction, lender)
      prove trip.grant_waited_for(run.corridor.lenders, crossings, leg) == grant
      prove any winner in 0..bus + 1 { run.trips[winner].id == grant.departure }
      prove every winner in 0..bus + 1 { may_win_over(run.after, run.trips[winner].id, trip.id) }
    }
  }
}

proof fn every_leg_is_right(run: Run, id: Text, leg: Int) {
  require can_be_planned(run.before) and run.is_sound()
  claim is_right(run.after, id, leg)

  if passage(run.after, id, leg) is some(it) and run.before.departures.row(id) is some(was) {
    if run.unfinished.find_where(row => row.0 == id) is some(bus) {
      spec made = run.trips[bus].made
      if leg >= made.size {
        a_planned_leg_is_right(run, bus, leg)
      } else {
        crossings_are_in_order(run.before, id, was, leg, made.size - 1)
        prove passage(run.before, id, leg) == it and it.crosses <= run.after.now
      }
    } else {
      crossings_are_in_order(run.before, id, was, leg, was.crossings.size - 1)
    }
  }
}

proof fn a_saved_grant_is_used(run: Run, name: Text, start: Time) {
  require can_be_planned(run.before) and run.is_sound() and start > run.after.now
  claim if run.after.grants.row((name, start)) is some(grant) {
    run.after.junctions.row(name) is some(junction)
      and grant.seconds <= junction.lendable
      and grant.green_from >= start
      and is_used(run.after, name, grant)
  }

  prove has_grants(run.after.grants, run.before.grants, name, run.corridor.lender(name))

  if run.after.grants.row((name, start)) is some(grant)
      and run.corridor.positions.get(name) is some(at) {
    prove run.corridor.lenders[at].grants.get(start) == grant
    prove every bus, trip in run.trips {
      every leg in 0..trip.legs.size {
        if trip.legs[leg].lender == at {
          passage(run.after, trip.id, leg) is some(it)
            and it.junction == name
            and it.crosses == run.timelines[bus][leg]
        }
      }
    }

    prove any bus in 0..run.trips.size { run.trips[bus].holds(run.timelines[bus], at, grant) }
  }
}

proof fn the_saved_plan_is_right(run: Run) {
  require can_be_planned(run.before) and run.is_sound()
  claim is_planned(run.after)

  prove timelines_are_whole(run.after)
  prove every id: Text {
    every leg: Int { is_right(run.after, id, leg) }
  } by {
    every_leg_is_right(run, id, leg)
  }

  prove every name: Text {
    every start: Time {
      if start > run.after.now and run.after.grants.row((name, start)) is some(grant) {
        run.after.junctions.row(name) is some(junction)
          and grant.seconds <= junction.lendable
          and grant.green_from >= start
          and is_used(run.after, name, grant)
      }
    }
  } by {
    a_saved_grant_is_used(run, name, start)
  }
}
