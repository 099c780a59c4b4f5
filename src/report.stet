// The control room says when its buses will reach their junctions.
import ./guarantees { can_be_planned }
import ./junction { Time }
import ./state { State }
import ./timetable { Departure }
import ./trip { TravelSeconds }

pub data Report { departure: Text, leg: Size, arrives: Time }

// A report gets the first of these that applies.
pub type Verdict = not_found | finished | not_next | too_late | out_of_range | accepted

// Whether its bus is to reach the next junction at the reported time, plus the route's travel times
// from the reported junction to that one.
spec fn Report.is_followed(self, state: State) -> Bool {
  departure = state.departures.row(@departure) else return false
  route = state.routes.row(departure.booking.route) else return false
  made = departure.crossings_made(state.now)
  @leg <= made.size < route.legs.size
    and departure.travel_times.size == made.size + 1
    and (made.last() else departure.booking.departs) + departure.travel_times[made.size]
      == @arrives + route.legs[@leg + 1..made.size + 1].sum(leg => leg.travel_seconds)
}

// Whether the two have the same departures, but for how long their next legs take.
spec fn differ_in_next_legs(before: State, after: State) -> Bool {
  every id: Text {
    match (before.departures.row(id), after.departures.row(id)) {
      (some(was), some(becomes)) => becomes.booking == was.booking
        and becomes.crossings == was.crossings
        and before.keeps_other_legs(was, becomes, before.now)
      (none, none) => true
      else => false
    }
  }
}

// If the report is accepted, it sets how long its bus's next leg takes.
fn enter(edit state: State, report: Report) -> Verdict {
  claim differ_in_next_legs(old state, state)
  claim if result is :accepted {
    report.is_followed(state)
      and state.departures.differs_only_at(old state.departures, report.departure)
  } else {
    identical(state, old state)
  }

  departure = state.departures.get(report.departure) else return :not_found
  route = state.route_of(departure.booking)
  made = departure.crossings_made(state.now)
  next = made.size
  if next == route.legs.size { return :finished }
  if report.leg > next { return :not_next }
  if report.arrives <= state.now { return :too_late }

  // A crossing counts as made once its time has come, so a report for its leg is carried forward.
  arrives = report.arrives + route.legs[report.leg + 1..next + 1].sum(leg => leg.travel_seconds)
  left = made.last() else departure.booking.departs
  travel = TravelSeconds.of(arrives - left) else return :out_of_range

  travel_times = List.filled_by(next, leg => departure.travel(route, leg)) + [travel]
  _ = state.departures.update(report.departure, row => { row.travel_times = travel_times })
  :accepted
}

// Whether each bus follows its last accepted report, and a bus that has none is as it was.
spec fn last_accepted_count(
  before: State,
  after: State,
  reports: [Report],
  verdicts: [Verdict],
) -> Bool {
  verdicts.size <= reports.size
    and (every row, verdict in verdicts {
      if verdict is :accepted {
        reports[row].is_followed(after) or any later in row + 1..verdicts.size {
          verdicts[later] is :accepted and reports[later].departure == reports[row].departure
        }
      }
    })
    and every id: Text {
      after.departures.row(id) == before.departures.row(id)
        or any row, verdict in verdicts { verdict is :accepted and reports[row].departure == id }
    }
}

// Judges the reports in order. The crossings ahead are out of date until `schedule.replan` runs.
pub fn enter_all(edit state: State, reports: [Report]) -> List<Verdict> {
  claim differ_in_next_legs(old state, state)
  claim if can_be_planned(old state) { can_be_planned(state) }
  claim result.size == reports.size and last_accepted_count(old state, state, reports, result)

  var verdicts = List<Verdict>()
  for done, report in reports {
    invariant differ_in_next_legs(old state, state)
    invariant verdicts.size == done and last_accepted_count(old state, state, reports, verdicts)

    verdicts.push(enter(edit state, report))
  }

  verdicts
}
