// Queues many changes on the built server's largest timetable, and reads the plan meanwhile. The
// simulator can't show how long that takes, since planning takes none of its time.
import exec
import json
import tasks
import web
import ./support/api { Booking, Leg, Report, client, hire, send, start }

const junction_count = 20
const departure_count = 10_000

fn junction_form(cycle_starts_at: Moment) -> Text {
  json.object()
    .put("cycle_starts_at", cycle_starts_at)
    .object("corridor", json.object().put("green", 30).put("walk", 20).put("clearance", 3))
    .object("cross", json.object().put("green", 24).put("walk", 12).put("clearance", 3))
    .put("lendable_seconds", 8)
    .put("repay_within_cycles", 2)
    .finish()
}

data Corridor {
  engineer: web.Client,
  planner: web.Client,
  bookings: List<Booking>,
  ids: List<Text>,
}

fn Corridor.open() -> Corridor {
  admin = client("login", "admin")
  (engineer, planner) = (hire(admin, "engineer"), hire(admin, "planner"))
  legs = List.filled_by(junction_count, number => Leg { junction: "{number}", travel_seconds: 35 })
  for leg in legs {
    _ = send(engineer, "PUT", "/junctions/{leg.junction}", junction_form(Moment.epoch()))
  }

  _ = send(planner, "POST", "/routes", json.object().put("name", "B10").put("legs", legs).finish())
  first = (Clock.now() + 24h).round_up(1s)
  bookings = List.filled_by(departure_count, number => {
    Booking { route: "B10", departs_at: first + 61s * number, passengers: number * 37 % 250 }
  })

  booked = send(planner, "POST", "/timetables", json.object().put("departures", bookings).finish())
  Corridor { engineer, planner, bookings, ids: booked.at("booked").decode<List<Text>>() }
}

// Returns the reply's status.
fn change(staff: web.Client, method: Str, path: Url, body: Str) -> Int {
  request = web.Request { method, body: :bytes("application/json", body), timeout: 2m }
  staff.send(path, request).status() else panic("a change got no reply")
}

// Says that a bus is 20 seconds late at its first junction.
fn Corridor.report(self, bus: Size) -> Int {
  late = Report { departure: @ids[bus], leg: 0, arrives_at: @bookings[bus].departs_at + 55s }
  change(@planner, "POST", "/reports", json.object().put("reports", [late]).finish())
}

fn Corridor.time_read(self, path: Url) -> Duration {
  asked = Clock.monotonic()
  _ = @planner.request(path, web.Request { timeout: 2m })
  Clock.monotonic() - asked
}

fn try_single_reports(corridor: Corridor) {
  (statuses, waited) = tasks.all(
    () => tasks.map_index(200, bus => corridor.report(bus)),
    () => {
      _ = tasks.sleep(500ms)
      corridor.time_read("/junctions/0/cycles")
    },
  )

  Console.print("200 reports: {statuses.count(it => it == 200)} saved, and a read took {waited}")
  if waited > 3s { panic("the read waited for the queue") }
  for bus, status in statuses {
    plan = json.parse(corridor.planner.get("/departures/{corridor.ids[bus]}").body)
    if (status, plan.at("delay_seconds").int()) is not (200, 20) | (503, 0) {
      panic("a timeline doesn't agree with its report's reply")
    }
  }
}

fn main() {
  server = start()
  corridor = Corridor.open()
  try_single_reports(corridor)
  if exec.stop(server, :term, 30s) is not :exited(0) { panic("the server didn't stop cleanly") }
}
