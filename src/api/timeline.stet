// A departure's planned timeline and its grants, as the API shows them.
import format
import json { Json }
import ../grant { Grant }
import ../guarantees
import ../junction { Time, is_time }
import ../signal { Kind }
import ../state { State }
import ../timetable { Departure }
import ./times { in_bogota }

pub data Repayment { cycle_starts_at: Text, seconds: Int }

pub data GrantView {
  departure: Text,
  kind: Kind,
  cycle_starts_at: Text,
  green_from: Text,
  seconds: Int,
  repayments: List<Repayment>,
}

pub GrantView is Json

pub fn GrantView.new(cycle_start: Time, grant: Grant) -> GrantView {
  var repayments = List<Repayment>()
  for after, seconds in grant.repayments {
    if seconds == 0 { continue }
    cycle_starts_at = in_bogota(cycle_start + (after + 1) * grant.cycle_length)
    repayments.push(Repayment { cycle_starts_at, seconds })
  }

  GrantView {
    departure: grant.departure,
    kind: grant.kind,
    cycle_starts_at: in_bogota(cycle_start),
    green_from: in_bogota(grant.green_from),
    seconds: grant.seconds,
    repayments,
  }
}

// `grant` is the borrowed green that the bus crosses in, which another departure may have won.
pub data Passage {
  junction: Text,
  arrives_at: Text,
  crosses_at: Text,
  wait_seconds: Int,
  delay_seconds: Int,
  grant: GrantView?,
}

pub data Summary {
  id: Text,
  route: Text,
  passengers: Int,
  departs_at: Text,
  finishes_at: Text,
  delay_seconds: Int,
}

pub Summary is Json

fn total_delay(state: State, departure: Departure) -> Int {
  if departure.travel_times.is_empty() { return 0 }
  route = state.route_of(departure.booking)
  List.filled_by(route.legs.size, leg => departure.delay(route, leg)).sum()
}

pub fn Summary.new(state: State, id: Str, departure: Departure) -> Summary {
  Summary {
    id,
    route: departure.booking.route,
    passengers: departure.booking.passengers,
    departs_at: in_bogota(departure.booking.departs),
    finishes_at: in_bogota(departure.finishes()),
    delay_seconds: total_delay(state, departure),
  }
}

pub data Plan { summary: format.Flat<Summary>, timeline: List<Passage> }
pub Plan is Json

pub fn Plan.new(state: State, id: Str, departure: Departure) -> Plan {
  proved require state.departures.row(id) == departure
  claim state.routes.row(departure.booking.route)?.legs.size == result.timeline.size
  claim every leg, shown in result.timeline {
    guarantees.passage(state, id, leg) is some(stored)
      and is_time(stored.arrives)
      and shown.junction == stored.junction
      and shown.arrives_at == in_bogota(stored.arrives)
      and shown.crosses_at == in_bogota(stored.crosses)
      and shown.wait_seconds == stored.crosses - stored.arrives
      and state.routes.row(departure.booking.route) is some(usual)
      and shown.delay_seconds == stored.arrives - stored.left - usual.legs[leg].travel_seconds
  }

  route = state.route_of(departure.booking)
  var timeline = List<Passage>(), left = departure.booking.departs
  for at, leg in route.legs {
    invariant left == if at == 0 { departure.booking.departs } else { departure.crossings[at - 1] }

    (arrives, crosses) = (left + departure.travel(route, at), departure.crossings[at])
    timeline.push(Passage {
      junction: leg.junction,
      arrives_at: in_bogota(arrives),
      crosses_at: in_bogota(crosses),
      wait_seconds: crosses - arrives,
      delay_seconds: departure.delay(route, at),
      grant: grant_at(state, leg.junction, crosses),
    })

    left = crosses
  }

  Plan { summary: format.Flat(Summary(state, id, departure)), timeline }
}

fn grant_at(state: State, junction: Str, time: Time) -> GrantView? {
  latest =
    state.grants.all().under(junction).through((junction, time)).reversed().limit(1).to_list()
  ((_, cycle_start), grant) = try latest.first()
  if grant.green_from <= time < grant.green_from + grant.seconds {
    GrantView(cycle_start, grant)
  } else {
    none
  }
}
