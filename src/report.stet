// The control room says when its buses will reach their junctions.
import ./junction { Time }
import ./state { State }
import ./trip { TravelSeconds }

pub data Report { departure: Text, leg: Size, arrives: Time }

// A report gets the first of these that applies.
pub type Verdict = not_found | finished | not_next | too_late | out_of_range | accepted

// If the report is accepted, it sets how long its bus's next leg takes.
fn enter(edit state: State, report: Report) -> Verdict {
  departure = state.departures.get(report.departure) else return :not_found
  route = state.route_of(departure.booking)
  made = departure.crossings_made(state.now)
  next = made.size
  if next == route.legs.size { return :finished }
  if report.leg > next { return :not_next }
  if report.arrives <= state.now { return :too_late }

  // A crossing counts as made once its time has come, so a report for its leg is carried forward.
  arrives = report.arrives + route.legs[report.leg + 1..next + 1].sum(leg => leg.travel_seconds)
  left = made.last() else departure.booking.departs
  travel = TravelSeconds.of(arrives - left) else return :out_of_range

  travel_times = List.filled_by(next, leg => departure.travel(route, leg)) + [travel]
  _ = state.departures.update(report.departure, row => { row.travel_times = travel_times })
  :accepted
}

// Judges the reports in order. The crossings ahead are out of date until `schedule.replan` runs.
pub fn enter_all(edit state: State, reports: [Report]) -> List<Verdict> {
  List.filled_by(reports.size, row => enter(edit state, reports[row]))
}
