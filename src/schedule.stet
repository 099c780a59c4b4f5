// Shares the signals among the booked buses. Every change ends by planning the whole future again,
// so the plan doesn't depend on which grants a bus happened to hold before.
import ./corridor { Corridor }
import ./grant { Grant }
import ./junction { Time }
import ./state { State }
import ./timetable { Departure, outranks }
import ./trip { follow_all }

// The departures that have yet to finish, fullest first.
fn ranked(state: State) -> List<(Text, Departure)> {
  claim every (id, departure) in result {
    state.departures.row(id) == departure and departure.finishes() > state.now
  }

  claim every id: Text {
    if state.departures.row(id) is some(departure) and departure.finishes() > state.now {
      any (listed, _) in result { listed == id }
    }
  }

  claim every later in 0..result.size {
    every earlier in 0..later { outranks(result[earlier], result[later]) }
  }

  // Going through a Map tells the proof that no departure is listed twice.
  by_id = state.departures.all_by(it => it.finishes).after(state.now).to_map()
  var unfinished = by_id.map((id, departure) => (copy id, copy departure))
  prove every (id, departure) in unfinished { state.departures.row(id) == departure }
  prove every (_, departure) in unfinished {
    (departure.crossings.last() else departure.booking.departs) > state.now
  }

  // Ids sort in the order of booking, which settles a tie.
  unfinished.sort_by(((id, departure)) => (-departure.booking.passengers, id[..]))
  unfinished
}

// Works out every crossing and grant after `state.now`, for the fullest bus first. Returns the ids
// of the departures whose crossings or grants changed, in the order of booking.
pub fn replan(edit state: State) -> List<Text> {
  var corridor = Corridor(state), changed = Set<Text>()
  unfinished = ranked(state)
  trips = corridor.trips(state, unfinished)
  timelines = follow_all(edit corridor.lenders, trips)

  for bus, (id, departure) in unfinished {
    if timelines[bus] != departure.crossings {
      _ = state.departures.update(id, row => { row.crossings = timelines[bus] })
      changed.add(id)
    }
  }

  for name, position in corridor.positions {
    save_grants(edit state, name, corridor.lenders[position].grants, edit changed)
  }

  changed.keys().sorted()
}

// Makes `planned` a junction's grants for the cycles that haven't begun, writing only those that
// differ. Adds each departure that gains or loses one to `changed`.
fn save_grants(
  edit state: State,
  junction: Str,
  planned: Map<Time, Grant>,
  edit changed: Set<Text>,
) {
  var kept = Set<Time>(), lost = List<Time>()
  for row in state.grants.all().under(junction).after((junction, state.now)) {
    (_, cycle_start) = row.key()
    stored = row.value()
    if planned.get(cycle_start) == stored {
      kept.add(cycle_start)
    } else {
      lost.push(cycle_start)
      changed.add(stored.departure)
    }
  }

  for cycle_start in lost { state.grants.remove((junction, cycle_start)) }
  for cycle_start, grant in planned {
    if kept.has(cycle_start) { continue }
    state.grants.insert((junction, cycle_start), grant)
    changed.add(grant.departure)
  }
}
