// What's true of the stored plan after every change. `State.rules` has this proved for each route
// and job, so none of it runs.
part proofs/guarantees

import ./grant { Grant }
import ./junction { Time, is_time }
import ./ledger { settled_grants_leave_the_green }
import ./state { State }
import ./timetable { Departure, outranks }

// A departure at one of its junctions. `left` is when it departed, or crossed the one before.
pub spec data Passage { junction: Text, left: Int, arrives: Int, crosses: Int }

pub spec fn passage(state: State, id: Text, leg: Int) -> Passage? {
  departure = try state.departures.row(id)
  route = try state.routes.row(departure.booking.route)
  if not (0 <= leg < min(route.legs.size, departure.crossings.size)) { return none }

  left = if leg == 0 { departure.booking.departs } else { departure.crossings[leg - 1] }
  Passage {
    junction: route.legs[leg].junction,
    left,
    arrives: left + (departure.travel_times.get(leg) else route.legs[leg].travel_seconds),
    crosses: departure.crossings[leg],
  }
}

// Each departure has a crossing for every leg of its route.
pub spec fn timelines_are_whole(state: State) -> Bool {
  every id: Text {
    if state.departures.row(id) is some(departure) {
      state.routes.row(departure.booking.route) is some(route)
        and departure.crossings.size == route.legs.size
    }
  }
}

pub spec fn buses_arrive_before_they_cross(state: State) -> Bool {
  every id: Text {
    every leg: Int {
      if passage(state, id, leg) is some(it) { it.crosses >= it.arrives }
    }
  }
}

pub spec fn Passage.takes_the_first_green(self, state: State) -> Bool {
  junction = state.junctions.row(@junction) else return false
  state.ledger(@junction).is_green(junction, @crosses)
    and every time in max(@arrives, state.now)..@crosses {
      not state.ledger(@junction).is_green(junction, time)
    }
}

// So each timeline follows from the grants as they are now, whichever ones its bus used to hold.
pub spec fn buses_take_the_first_green(state: State) -> Bool {
  every id: Text {
    every leg: Int {
      if passage(state, id, leg) is some(it) and it.crosses > state.now {
        it.takes_the_first_green(state)
      }
    }
  }
}

// The grant of the cycle in which the bus has to wait, unless that cycle has begun.
pub spec fn Passage.grant_waited_for(self, state: State) -> Grant? {
  start = (try state.junctions.row(@junction)).start_around(@arrives)
  if @crosses > @arrives and start > state.now and is_time(start) {
    state.grants.row((@junction, start))
  } else {
    none
  }
}

pub spec fn may_win_over(state: State, holder: Text, id: Text) -> Bool {
  holder == id
    or (state.departures.row(holder) is some(winner)
      and state.departures.row(id) is some(loser)
      and outranks((holder, winner), (id, loser)))
}

// No bus waits in a cycle that lends to an emptier bus, or to a later booking that's as full.
pub spec fn fuller_buses_win(state: State) -> Bool {
  every id: Text {
    every leg: Int {
      if passage(state, id, leg) is some(it) and it.grant_waited_for(state) is some(grant) {
        may_win_over(state, grant.departure, id)
      }
    }
  }
}

pub spec fn is_used(state: State, name: Text, grant: Grant) -> Bool {
  any leg: Int {
    passage(state, grant.departure, leg) is some(it)
      and it.junction == name
      and it.crosses > state.now
      and grant.covers(it.crosses)
  }
}

// A cycle that hasn't begun lends no more than its junction now allows, and only to a bus whose
// timeline crosses in those seconds. So no grant is left over from a timeline that was replaced.
pub spec fn grants_are_allowed_and_used(state: State) -> Bool {
  every name: Text {
    every start: Time {
      if start > state.now and state.grants.row((name, start)) is some(grant) {
        state.junctions.row(name) is some(junction)
          and grant.seconds <= junction.lendable
          and grant.green_from >= start
          and is_used(state, name, grant)
      }
    }
  }
}

pub spec fn grants_are_safe(state: State) -> Bool {
  every name: Text {
    if state.junctions.row(name) is some(junction) { state.ledger(name).is_safe_for(junction) }
  }
}

// What `schedule.replan` needs of a state that a route has just changed. A report may have put an
// arrival after a crossing that's still to come.
pub spec fn can_be_planned(state: State) -> Bool {
  (every id: Text {
    every leg: Int {
      if passage(state, id, leg) is some(it) {
        it.crosses > it.left and (it.crosses >= it.arrives or it.crosses > state.now)
      }
    }
  })
    and (every id: Text {
      if state.departures.row(id) is some(departure) {
        is_new = departure.crossings.is_empty() and departure.booking.departs > state.now
        state.routes.row(departure.booking.route) is some(route)
          and (is_new or departure.crossings.size == route.legs.size)
      }
    })
    and every name: Text {
      every start: Time {
        if start > state.now and state.grants.row((name, start)) is not none {
          state.junctions.row(name) is not none
        }
      }
    }
}

pub spec fn is_planned(state: State) -> Bool {
  timelines_are_whole(state)
    and buses_arrive_before_they_cross(state)
    and buses_take_the_first_green(state)
    and fuller_buses_win(state)
    and grants_are_allowed_and_used(state)
    and grants_are_safe(state)
}

pub proof fn a_new_store_is_planned() { claim is_planned(State()) }

pub proof fn crossings_are_in_order(
  state: State,
  id: Text,
  departure: Departure,
  leg: Int,
  later: Int,
) {
  require can_be_planned(state) and state.departures.row(id) == departure
  require 0 <= leg <= later < departure.crossings.size
  claim departure.crossings[leg] <= departure.crossings[later]
  decreases later

  if leg < later { crossings_are_in_order(state, id, departure, leg, later - 1) }
}
