// How a booking that a planner sends becomes a departure.
import error
import json { Json }
import time { Timestamp }
import server/saved_state { Tx }
import ../guarantees { can_be_planned }
import ../state { State }
import ../timetable { Booking, Departure, Name, Passengers }
import ./times

pub data BookingForm { route: Name, departs_at: Timestamp, passengers: Passengers }
pub BookingForm is Json

// A refusal puts `path`, which says where the form is in the request, before the name of its field.
fn add(edit state: State, edit tx: Tx, form: BookingForm, path: Str) -> Text {
  if not state.routes.has(form.route) {
    unknown = error.bad_request("that route hasn't been entered", code: "unknown_route")
    fail error.with_field(unknown, "{path}route")
  }

  departs = times.upcoming("{path}departs_at", form.departs_at, state.now)
  id = tx.new_id()
  booking = Booking { route: form.route, departs, passengers: form.passengers }
  state.departures.insert(id, Departure { booking, crossings: [] })
  id
}

// Adds departures that have yet to be planned, and returns their ids. `list` is the request's field
// that has the forms, or none if the request is itself a form.
pub fn add_all(edit state: State, edit tx: Tx, forms: [BookingForm], list: Str?) -> List<Text> {
  List.filled_by(forms.size, row => {
    invariant if can_be_planned(old state) { can_be_planned(state) }
    invariant every id: Text {
      if (old state).departures.row(id) is some(booked) { state.departures.row(id) == booked }
    }

    add(
      edit state,
      edit tx,
      forms[row],
      path: if list is some(name) { "{name}[{row}]." } else { "" },
    )
  })
}
