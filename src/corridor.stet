// The stored junctions and departures, in the form in which they're planned.
import ./junction { Time }
import ./ledger { is_record_of }
import ./lender { Lender }
import ./state { State }
import ./timetable { Departure, Route }
import ./trip { Leg, TravelSeconds, Trip }

// Every junction, at first with only the loans that can no longer be taken back.
pub type Corridor {
  pub lenders: List<Lender> = [],
  pub readonly positions: Map<Text, Size> = Map(),             // of each junction in `lenders`
  pub readonly names: ProofOnly<List<Text>> = proof_only([]),  // of the junction at each position
}

pub spec fn Corridor.lender(self, name: Text) -> Lender? { @lenders.get(try @positions.get(name)) }

// Whether it has one lender for each stored junction, with the stored grants that have begun.
pub spec fn Corridor.stands_for(self, state: State) -> Bool {
  @names.size == @lenders.size
    and (every at, name in @names { @positions.get(name) == at })
    and every name: Text {
      match @positions.get(name) {
        none => state.junctions.row(name) is none
        some(at) => at < @lenders.size
          and @names[at] == name
          and @lenders[at].now == state.now
          and state.junctions.row(name) == @lenders[at].signal.junction
          and every start: Time {
            if start <= state.now {
              is_record_of(
                state.ledger(name).grant(start),
                @lenders[at].signal.junction,
                @lenders[at].signal.loans.get(start),
              )
            }
          }
      }
    }
}

pub fn Corridor.new(state: State) -> Corridor {
  claim result.stands_for(state)
  claim every lender in result.lenders { lender.grants.is_empty() }

  var corridor = Corridor {}
  junctions = state.junctions.all().to_list()
  for done, (name, junction) in junctions {
    invariant corridor.lenders.size == done and corridor.names.size == done
    invariant every lender in corridor.lenders {
      lender.grants.is_empty() and lender.now == state.now
    }

    invariant every at in 0..done {
      corridor.names[at] == junctions[at].0
        and corridor.positions.get(junctions[at].0) == at
        and corridor.lenders[at].signal.junction == junctions[at].1
        and state.ledger(junctions[at].0).is_entered_in(corridor.lenders[at].signal, state.now)
    }

    invariant every other: Text {
      if corridor.positions.get(other) is some(at) { at < done and junctions[at].0 == other }
    }

    signal = state.signal(name, junction, through: state.now)
      else panic("stored grants fit their junction")
    corridor.positions[name] = corridor.lenders.size
    corridor.lenders.push(Lender(signal, state.now))
    corridor.names = proof_only(corridor.names + [name])
  }

  corridor
}

spec fn Corridor.has_legs(self, route: Route, travel_times: [TravelSeconds], legs: [Leg]) -> Bool {
  legs.size == route.legs.size and every at in 0..legs.size {
    legs[at].travel == (travel_times.get(at) else route.legs[at].travel_seconds)
      and @positions.get(route.legs[at].junction) == legs[at].lender
  }
}

fn Corridor.legs(self, route: Route) -> List<Leg> {
  claim @has_legs(route, [], result)

  route.legs.map(leg => {
    lender = @positions.get(leg.junction) else panic("a route's junctions are stored")
    Leg { lender, travel: leg.travel_seconds }
  })
}

spec fn Corridor.is_trip_of(self, state: State, trip: Trip, departure: Departure) -> Bool {
  trip.departs == departure.booking.departs
    and trip.made == departure.crossings_made(state.now)
    and state.routes.row(departure.booking.route) is some(route)
    and @has_legs(route, departure.travel_times, trip.legs)
}

pub spec fn Corridor.are_trips_of(
  self,
  state: State,
  trips: [Trip],
  departures: [(Text, Departure)],
) -> Bool {
  trips.size == departures.size and every bus, (id, departure) in departures {
    trips[bus].id == id and @is_trip_of(state, trips[bus], departure)
  }
}

pub fn Corridor.trips(self, state: State, departures: [(Text, Departure)]) -> List<Trip> {
  claim @are_trips_of(state, result, departures)

  var trips = List<Trip>(), routes = Map<Text, List<Leg>>()
  for (id, departure) in departures {
    invariant every name: Text {
      if routes.get(name) is some(known) {
        state.routes.row(name) is some(route) and @has_legs(route, [], known)
      }
    }

    booking = departure.booking
    var legs = copy routes.get_or_insert_by(booking.route, () => @legs(state.route_of(booking)))
    for at, travel in departure.travel_times { legs[at].travel = travel }
    trips.push(Trip {
      id,
      legs,
      departs: booking.departs,
      made: departure.crossings_made(state.now),
    })
  }

  trips
}
