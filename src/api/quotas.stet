// Each change plans every unfinished departure again. These quotas keep the worst replanning well
// inside the limits in `replanning`, so that a cancellation or an engineer's change always goes
// through. test/full_timetable.stet runs the server at them.
import error
import server/http
import ../state { State }

// For each route that calls `schedule.replan`.
pub const replanning = http.Options { cpu: 20s, memory: 1 << 30 }

pub const max_departures = 10_000
const max_crossings = 200_000
const max_junctions = 2_000
const max_routes = 10_000

pub fn check_network(state: State) {
  if state.junctions.size() > max_junctions { fail over("there are too many junctions") }
  if state.routes.size() > max_routes { fail over("there are too many routes") }
}

pub data Load { departures: Int = 0, crossings: Int = 0 }

// What each change has to plan again: the unfinished departures, and all of their crossings.
pub fn booked_ahead(state: State) -> Load {
  var load = Load {}
  for row in state.departures.all_by(it => it.finishes).after(state.now) {
    departure = row.value()
    is_planned = not departure.crossings.is_empty()
    load.departures += 1
    load.crossings += if is_planned {
      departure.crossings.size
    } else {
      state.route_of(departure.booking).legs.size
    }
  }

  load
}

pub fn check_timetable(state: State) {
  load = booked_ahead(state)
  if load.departures > max_departures or load.crossings > max_crossings {
    fail over("too much is booked ahead")
  }
}

fn over(take reason: error.Sentence) -> error.Error { error.conflict(reason, code: "over_quota") }
