// The body of each request. A time in one is a whole timestamp, such as `at` returns.
import json

data PhaseForm is json.Json { green: Int, walk: Int, clearance: Int }

// The body that enters a junction. By default it's README.md's, whose cycles start on each minute.
// The numbers are plain Ints, so that a test can send ones that the API refuses.
pub fn junction_form(
  starts: Str = "2027-03-01T00:00:00-05:00",
  corridor_green: Int = 30,
  corridor_walk: Int = 20,
  corridor_clearance: Int = 3,
  cross_green: Int = 24,
  cross_walk: Int = 12,
  cross_clearance: Int = 3,
  lendable: Int = 8,
  repay_within: Int = 2,
) -> Text {
  json.object()
    .put("cycle_starts_at", starts)
    .put("corridor", PhaseForm {
      green: corridor_green,
      walk: corridor_walk,
      clearance: corridor_clearance,
    })
    .put("cross", PhaseForm { green: cross_green, walk: cross_walk, clearance: cross_clearance })
    .put("lendable_seconds", lendable)
    .put("repay_within_cycles", repay_within)
    .finish()
}

data LegForm is json.Json { junction: Text, travel_seconds: Int }

// Each leg is a junction and the seconds that it takes to reach it.
pub fn route_form(
  name: Str = "B10",
  legs: [(Str, Int)] = [("calle-45", 35), ("calle-53", 40)],
) -> Text {
  forms = legs.map(((junction, travel_seconds)) => LegForm { junction, travel_seconds })
  json.object().put("name", name).put("legs", forms).finish()
}

pub fn booking_form(departs: Str, passengers: Int, route: Str = "B10") -> Text {
  json.object()
    .put("route", route)
    .put("departs_at", departs)
    .put("passengers", passengers)
    .finish()
}

pub fn timetable_form(bookings: [Text]) -> Text { `{"departures":[` + bookings.join(",") + "]}" }

data AmendmentForm is json.Json { departs_at: Text?, passengers: Int? }

// A field that isn't given is left out.
pub fn amendment_form(departs: Str? = none, passengers: Int? = none) -> Text {
  json.encode(AmendmentForm { departs_at: departs, passengers })
}

pub fn report_form(id: Str, leg: Int, arrives: Str) -> Text {
  json.object().put("departure", id).put("leg", leg).put("arrives_at", arrives).finish()
}

pub fn batch_form(reports: [Text]) -> Text { `{"reports":[` + reports.join(",") + "]}" }
