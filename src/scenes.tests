// Helpers for the tests that run the real server on a simulated network, disk and clock.
import json
import time
import server/scenarios { Reply, TestClient, anonymous, as_user, kill, start }
import ./api/times

pub const settings: List<Text> = ["ADMIN_NAME=admin", "ADMIN_PASSWORD=admin password"]

pub fn crash_and_restart() {
  kill()
  start([])
}

pub fn sign_up(name: Str) -> TestClient { enter("/join", name) }
pub fn log_in(name: Str) -> TestClient { enter("/login", name) }

fn enter(path: Str, name: Str) -> TestClient {
  as_user(name).with_login(anonymous().post(path, "name={name}&password={name}+password", :form))
}

pub fn hire(name: Str, role: Str) -> TestClient {
  member = sign_up(name)
  expect log_in("admin").put("/staff/{name}", json.object().put("role", role).finish()).status()
    == 204
  member
}

// A time of day in Bogotá, on the day when a scene runs or a later one. Each begins just after
// 04:00.
pub fn at(time_of_day: Str, days_later: Int = 0) -> Text {
  day = time.Date { year: 2027, month: 3, day: 1 }.plus_days(days_later) else panic("it's a date")
  "{day}T{time_of_day}-05:00"
}

// The time of day in one of the API's timestamps, such as "07:00:35".
pub fn clock_time(timestamp: Str) -> Text { timestamp[11..19] }

// The scene's time, or a later one, as the API writes it.
pub fn from_now(later: Duration = 0s) -> Text { times.in_bogota((Clock.now() + later).seconds()) }

data PhaseForm is json.Json { green: Int, walk: Int, clearance: Int }

// The body that enters a junction. By default it's README.md's, whose cycles start on each minute.
// The numbers are plain Ints, so that a test can send ones that the API refuses.
pub fn junction_form(
  starts: Str = "2027-03-01T00:00:00-05:00",
  corridor_green: Int = 30,
  corridor_walk: Int = 20,
  corridor_clearance: Int = 3,
  cross_green: Int = 24,
  cross_walk: Int = 12,
  cross_clearance: Int = 3,
  lendable: Int = 8,
  repay_within: Int = 2,
) -> Text {
  json.object()
    .put("cycle_starts_at", starts)
    .put("corridor", PhaseForm {
      green: corridor_green,
      walk: corridor_walk,
      clearance: corridor_clearance,
    })
    .put("cross", PhaseForm { green: cross_green, walk: cross_walk, clearance: cross_clearance })
    .put("lendable_seconds", lendable)
    .put("repay_within_cycles", repay_within)
    .finish()
}

data LegForm is json.Json { junction: Text, travel_seconds: Int }

// Each leg is a junction and the seconds that it takes to reach it.
pub fn route_form(
  name: Str = "B10",
  legs: [(Str, Int)] = [("calle-45", 35), ("calle-53", 40)],
) -> Text {
  forms = legs.map(((junction, travel_seconds)) => LegForm { junction, travel_seconds })
  json.object().put("name", name).put("legs", forms).finish()
}

// As in README.md, Elena is an engineer, Pablo a planner and Carla a controller.
pub data Staff { elena: TestClient, pablo: TestClient, carla: TestClient }

// Hires the staff, and enters the route B10 and its two junctions.
pub fn open_corridor() -> Staff {
  (elena, pablo) = (hire("elena", "engineer"), hire("pablo", "planner"))
  for name in ["calle-45", "calle-53"] {
    expect elena.put("/junctions/{name}", junction_form()).status() == 200
  }

  expect pablo.post("/routes", route_form()).status() == 201
  Staff { elena, pablo, carla: hire("carla", "controller") }
}

pub fn booking_form(departs: Str, passengers: Int, route: Str = "B10") -> Text {
  json.object()
    .put("route", route)
    .put("departs_at", departs)
    .put("passengers", passengers)
    .finish()
}

pub fn timetable_form(bookings: [Text]) -> Text { `{"departures":[` + bookings.join(",") + "]}" }

// Returns the departure's id.
pub fn book(planner: TestClient, time_of_day: Str, passengers: Int) -> Text {
  planner.post("/departures", booking_form(at(time_of_day), passengers)).text_at("departure.id")
}

data AmendmentForm is json.Json { departs_at: Text?, passengers: Int? }

// A field that isn't given is left out.
pub fn amendment_form(departs: Str? = none, passengers: Int? = none) -> Text {
  json.encode(AmendmentForm { departs_at: departs, passengers })
}

pub fn move(planner: TestClient, id: Str, time_of_day: Str) -> Reply {
  planner.patch("/departures/{id}", amendment_form(at(time_of_day)))
}

// The times of day at which a departure on B10 crosses its two junctions.
pub fn crossings(client: TestClient, id: Str) -> List<Text> {
  plan = client.get("/departures/{id}")
  List.filled_by(2, leg => clock_time(plan.text_at("timeline.{leg}.crosses_at")))
}

pub fn report_form(id: Str, leg: Int, arrives: Str) -> Text {
  json.object().put("departure", id).put("leg", leg).put("arrives_at", arrives).finish()
}

pub fn batch_form(reports: [Text]) -> Text { `{"reports":[` + reports.join(",") + "]}" }

// Sets the clock, and sends one report.
pub fn report(client: TestClient, now: Str, id: Str, leg: Int, arrives: Str) -> Reply {
  set_clock(now)
  client.post("/reports", batch_form([report_form(id, leg, at(arrives))]))
}

// The `delay_seconds` of a departure's two legs, and then its own.
pub fn delays(client: TestClient, id: Str) -> List<Int> {
  plan = client.get("/departures/{id}")
  ["timeline.0.", "timeline.1.", ""].map(part => plan.int_at("{part}delay_seconds"))
}

// Every grant at a junction, each as the start of its cycle, its kind and its seconds.
pub fn grants(client: TestClient, junction: Str) -> List<Text> {
  shown = client.get("/junctions/{junction}/grants?since={at("00:00:00")}")
  List.filled_by(shown.int_at("items.size"), row => {
    (starts, kind) =
      (shown.text_at("items.{row}.cycle_starts_at"), shown.text_at("items.{row}.kind"))
    "{clock_time(starts)}: {kind} {shown.int_at("items.{row}.seconds")}"
  })
}

// This aims at the middle of the second, since the clock only moves by whole milliseconds.
pub fn set_clock(time_of_day: Str, days_later: Int = 0) {
  wanted = time.parse(at(time_of_day, days_later)) else panic("it's a time")
  scenarios.move_clock(wanted + 500ms - Clock.now())
}

pub fn confirm_clock(client: TestClient, now: Str) -> Reply {
  client.post("/clock", json.object().put("now", now).finish())
}

// Sets the clock, and enters calle-45 with a cycle that starts at another time of day.
pub fn retime(engineer: TestClient, now: Str, starts: Str) -> Reply {
  set_clock(now)
  engineer.put("/junctions/calle-45", junction_form(starts: at(starts)))
}

// The next cycles at calle-45, each as its start and then when each green begins and its length.
pub fn cycles(client: TestClient, count: Int) -> List<Text> {
  shown = client.get("/junctions/calle-45/cycles?limit={count}")
  List.filled_by(count, cycle => {
    greens = ["corridor", "cross"].map(street => {
      green = "cycles.{cycle}.{street}_green"
      "{street} {clock_time(shown.text_at("{green}.from"))} for {shown.int_at("{green}.seconds")}"
    })

    "{clock_time(shown.text_at("cycles.{cycle}.starts_at"))}: {greens.join(", ")}"
  })
}
