// Shares the signals among the booked buses. Every change ends by planning the whole future again,
// so the plan doesn't depend on which grants a bus happened to hold before.
import ./grant { Grant }
import ./junction { Time }
import ./lender { Lender }
import ./state { State }
import ./timetable { Route }
import ./trip { Leg, Trip, follow }

// Every junction, at first with only the loans that can no longer be taken back.
type Corridor {
  lenders: List<Lender> = [],
  positions: Map<Text, Size> = Map(),  // of each junction in `lenders`
}

fn Corridor.new(state: State, now: Time) -> Corridor {
  var corridor = Corridor {}
  for (name, junction) in state.junctions.all().to_list() {
    signal =
      state.signal(name, junction, through: now) else panic("stored grants fit their junction")
    corridor.positions[name] = corridor.lenders.size
    corridor.lenders.push(Lender(signal, now))
  }

  corridor
}

fn Corridor.legs(self, route: Route) -> List<Leg> {
  route.legs.map(leg => {
    lender = @positions.get(leg.junction) else panic("a route's junctions are stored")
    Leg { lender, travel: leg.travel_seconds }
  })
}

// Works out every crossing and grant after `state.now`, for the fullest bus first. Returns the ids
// of the departures whose crossings or grants changed, in the order of booking.
pub fn replan(edit state: State) -> List<Text> {
  now = state.now
  var corridor = Corridor(state, now), routes = Map<Text, List<Leg>>(), changed = Set<Text>()

  // Ids sort in the order of booking, which settles a tie.
  var unfinished = state.departures.all_by(it => it.finishes).after(now).to_list()
  unfinished.sort_by(((id, departure)) => (-departure.booking.passengers, id[..]))

  for (id, departure) in unfinished {
    booking = departure.booking
    legs = routes.get_or_insert_by(booking.route, () => corridor.legs(state.route_of(booking)))
    trip = Trip { id, legs, departs: booking.departs, made: departure.crossings_made(now) }
    crossings = follow(edit corridor.lenders, trip)
    if crossings != departure.crossings {
      _ = state.departures.update(id, row => { row.crossings = crossings })
      changed.add(id)
    }
  }

  for name, position in corridor.positions {
    save_grants(edit state, name, corridor.lenders[position].grants, edit changed)
  }

  changed.keys().sorted()
}

// Makes `planned` a junction's grants for the cycles that haven't begun, writing only those that
// differ. Adds each departure that gains or loses one to `changed`.
fn save_grants(
  edit state: State,
  junction: Str,
  planned: Map<Time, Grant>,
  edit changed: Set<Text>,
) {
  var kept = Set<Time>(), lost = List<Time>()
  for row in state.grants.all().under(junction).after((junction, state.now)) {
    (_, cycle_start) = row.key()
    stored = row.value()
    if planned.get(cycle_start) == stored {
      kept.add(cycle_start)
    } else {
      lost.push(cycle_start)
      changed.add(stored.departure)
    }
  }

  for cycle_start in lost { state.grants.remove((junction, cycle_start)) }
  for cycle_start, grant in planned {
    if kept.has(cycle_start) { continue }
    state.grants.insert((junction, cycle_start), grant)
    changed.add(grant.departure)
  }
}
