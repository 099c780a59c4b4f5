// Planners book departures, and get back a timeline for each.
import error
import json { Json }
import time { Timestamp }
import server/http { Request, Response, SignedIn }
import server/saved_state { Tx }
import server/verbs { Verbs }
import ../schedule
import ../state { database, State }
import ../timetable { Booking, Departure, Name, Passengers }
import ./access
import ./timeline { Plan }
import ./times

pub fn add_routes(edit router: http.Router<Text>) {
  router.read("GET /departures/:id", show)
  router.write("POST /departures", book)
}

const booking_horizon = 24h * 366

data BookingForm is Json { route: Name, departs_at: Timestamp, passengers: Passengers }

// Adds a departure that has yet to be planned, and returns its id.
fn add(edit state: State, edit tx: Tx, form: BookingForm) -> Text {
  if not state.routes.has(form.route) {
    fail error.bad_request("that route hasn't been entered", code: "unknown_route")
  }

  departs = times.from_field("departs_at", form.departs_at)
  if departs <= state.now {
    fail error.bad_request("that time has passed", code: "too_late")
  }

  if departs > state.now + booking_horizon.seconds() {
    fail error.bad_request("that's over a year away", code: "too_early")
  }

  id = tx.new_id()
  booking = Booking { route: form.route, departs, passengers: form.passengers }
  state.departures.insert(id, Departure { booking, crossings: [] })
  id
}

// `replanned` is the other departures whose crossings or grants changed.
data Outcome is Json { departure: Plan, replanned: List<Text> }

fn replan_for(edit state: State, id: Str) -> Outcome {
  replanned = schedule.replan(edit state).filter(other => other != id)
  departure = state.departures.get(id) else panic("planning removes no departure")
  Outcome { departure: Plan(state, id, departure), replanned }
}

fn book(caller: SignedIn<Text>, request: Request, form: BookingForm) -> Response {
  database.write(request, caller, (state, tx) => {
    access.permit(state, tx.user_id, :set_timetable)
    state.advance_to(tx.now)
    id = add(edit state, edit tx, form)
    http.json_of(201, replan_for(edit state, id))
  })
}

fn show(caller: SignedIn<Text>, request: Request, id: Str) -> Plan {
  database.read(request, state => {
    access.permit(state, caller.id, :look)
    Plan(state, id, error.found(state.departures.get(id)))
  })
}
