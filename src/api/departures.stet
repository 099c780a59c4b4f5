// Planners book departures, and get back a timeline for each.
import error
import json { Json }
import time { Timestamp }
import server/http { Request, Response, SignedIn }
import server/verbs { Verbs }
import ../schedule
import ../state { State }
import ../timetable { Passengers }
import ./booking_form { BookingForm }
import ./paging { Page, WantedSince }
import ./stored_plan
import ./quotas { max_departures }
import ./timeline { Plan, Summary }
import ./times

pub fn add_routes(edit router: http.Router<Text>) {
  router.read("GET /departures", list)
  router.read("GET /departures/:id", show)
  router.with(quotas.replanning, group => {
    group.write("POST /departures", book)
    group.write("PATCH /departures/:id", amend)
    group.write("DELETE /departures/:id", cancel)
    group.with(http.Options { max_body: 4 << 20 }, bulk => bulk.write("POST /timetables", book_all))
  })
}

data Outcome is Json { departure: Plan, replanned: List<Text> }

fn replan_for(edit state: State, id: Str) -> Outcome {
  replanned = schedule.replan(edit state).filter(other => other != id)
  departure = state.departures.get(id) else panic("planning removes no departure")
  Outcome { departure: Plan(state, id, departure), replanned }
}

fn book(caller: SignedIn<Text>, request: Request, form: BookingForm) -> Response {
  stored_plan.book(request, caller, [form], (state, ids) => {
    quotas.check_timetable(state)
    http.json_of(201, replan_for(edit state, ids[0]))
  })
}

type BookingForms = List<BookingForm> where 1 <= it.size <= max_departures

data TimetableForm is Json { departures: BookingForms }

// `booked` has the new ids, in the order of the form.
data Booked is Json { booked: List<Text>, replanned: List<Text> }

// Books all of a timetable or none of it, and plans only once.
fn book_all(caller: SignedIn<Text>, request: Request, form: TimetableForm) -> Response {
  stored_plan.book(request, caller, form.departures, list: "departures", (state, booked) => {
    quotas.check_timetable(state)
    new = Set.of(booked)
    replanned = schedule.replan(edit state).filter(id => not new.has(id))
    http.json_of(201, Booked { booked, replanned })
  })
}

fn list(caller: SignedIn<Text>, request: Request, wanted: WantedSince) -> Page<Summary> {
  stored_plan.read(request, caller, (state, _) => {
    rows = state.departures.all_by(it => it.departs).from(wanted.earliest())
    page = rows.page(wanted.from, wanted.limit, (id, departure) => Summary(state, id, departure))
    Page { items: page.items, next: page.next }
  })
}

fn show(caller: SignedIn<Text>, request: Request, id: Str) -> Plan {
  stored_plan.read(request, caller, (state, _) => {
    Plan(state, id, error.found(state.departures.get(id)))
  })
}

// A departure that has crossed its last junction is history, and can't be changed.
fn check_unfinished(state: State, id: Str) {
  if error.found(state.departures.get(id)).finishes() <= state.now {
    fail error.conflict("that bus has finished its route", code: "finished")
  }
}

data Amendment { departs_at: Timestamp?, passengers: Passengers? }
Amendment is Json { null_is_none = false }

// The departure keeps its id, and so its place in a tie.
fn apply(edit state: State, id: Str, form: Amendment) {
  claim if fails { identical(state, old state) }
  claim state.departures.differs_only_at(old state.departures, id)
  claim if succeeds {
    (old state).departures.row(id) is some(was)
      and state.departures.row(id) is some(becomes)
      and becomes.booking.route == was.booking.route
      and becomes.booking.passengers == (form.passengers else was.booking.passengers)
      and match form.departs_at {
        some(given) => becomes.booking.departs == given.to_parts().0
        none => becomes.booking.departs == was.booking.departs
      }
      and if becomes.booking.departs == was.booking.departs {
        becomes.travel_times == was.travel_times
      } else {
        becomes.travel_times.is_empty()
      }
  }

  var departure = error.found(state.departures.get(id))
  if form.departs_at is some(given) {
    departs = times.upcoming("departs_at", given, state.now)
    departure = departure.moved_to(departs, state.now) catch _ {
      under_way = error.conflict("that bus has crossed its first junction", code: "under_way")
      fail error.with_field(under_way, "departs_at")
    }
  }

  if form.passengers is some(passengers) { departure.booking.passengers = passengers }
  state.departures.put(id, departure)
}

fn amend(caller: SignedIn<Text>, request: Request, id: Str, form: Amendment) -> Response {
  if form.departs_at is none {
    _ = error.check_field("passengers", form.passengers, "is needed, unless departs_at is sent")
  }

  stored_plan.change_departure(request, caller, state => {
    check_unfinished(state, id)
    apply(edit state, id, form)
    http.json_of(200, replan_for(edit state, id))
  })
}

data Cancelled is Json { replanned: List<Text> }

fn cancel(caller: SignedIn<Text>, request: Request, id: Str) -> Response {
  stored_plan.change_departure(request, caller, state => {
    check_unfinished(state, id)
    state.departures.remove(id)
    http.json_of(200, Cancelled { replanned: schedule.replan(edit state) })
  })
}
