// Queues many changes on the built server's largest timetable, and reads the plan meanwhile. The
// simulator can't show how long that takes, since planning takes none of its time.
import exec
import json
import tasks
import web
import ./support/api { Booking, Leg, Report, client, hire, send, start }

const junction_count = 20
const departure_count = 10_000

fn junction_form(cycle_starts_at: Moment) -> Text {
  json.object()
    .put("cycle_starts_at", cycle_starts_at)
    .object("corridor", json.object().put("green", 30).put("walk", 20).put("clearance", 3))
    .object("cross", json.object().put("green", 24).put("walk", 12).put("clearance", 3))
    .put("lendable_seconds", 8)
    .put("repay_within_cycles", 2)
    .finish()
}

fn timetable_form(bookings: [Booking]) -> Text {
  json.object().put("departures", bookings).finish()
}

data Corridor {
  engineer: web.Client,
  planner: web.Client,
  bookings: List<Booking>,
  ids: List<Text>,
}

fn Corridor.open() -> Corridor {
  admin = client("login", "admin")
  (engineer, planner) = (hire(admin, "engineer"), hire(admin, "planner"))
  legs = List.filled_by(junction_count, number => Leg { junction: "{number}", travel_seconds: 35 })
  for leg in legs {
    _ = send(engineer, "PUT", "/junctions/{leg.junction}", junction_form(Moment.epoch()))
  }

  _ = send(planner, "POST", "/routes", json.object().put("name", "B10").put("legs", legs).finish())
  first = (Clock.now() + 24h).round_up(1s)
  bookings = List.filled_by(departure_count, number => {
    Booking { route: "B10", departs_at: first + 61s * number, passengers: number * 37 % 250 }
  })

  booked = send(planner, "POST", "/timetables", timetable_form(bookings))
  Corridor { engineer, planner, bookings, ids: booked.at("booked").decode<List<Text>>() }
}

// Returns the reply's status.
fn change(staff: web.Client, method: Str, path: Url, body: Str) -> Int {
  request = web.Request { method, body: :bytes("application/json", body), timeout: 2m }
  staff.send(path, request).status() else panic("a change got no reply")
}

// Says that a bus is 20 seconds late at its first junction.
fn Corridor.report(self, bus: Size) -> Int {
  late = Report { departure: @ids[bus], leg: 0, arrives_at: @bookings[bus].departs_at + 55s }
  change(@planner, "POST", "/reports", json.object().put("reports", [late]).finish())
}

fn Corridor.time_read(self, path: Url) -> Duration {
  asked = Clock.monotonic()
  _ = @planner.request(path, web.Request { timeout: 2m })
  Clock.monotonic() - asked
}

fn try_single_reports(corridor: Corridor) {
  (statuses, waited) = tasks.all(
    () => tasks.map_index(200, bus => corridor.report(bus)),
    () => {
      _ = tasks.sleep(500ms)
      corridor.time_read("/junctions/0/cycles")
    },
  )

  Console.print("200 reports: {statuses.count(it => it == 200)} saved, and a read took {waited}")
  if waited > 3s { panic("the read waited for the queue") }
  for bus, status in statuses {
    plan = json.parse(corridor.planner.get("/departures/{corridor.ids[bus]}").body)
    if (status, plan.at("delay_seconds").int()) is not (200, 20) | (503, 0) {
      panic("a timeline doesn't agree with its report's reply")
    }
  }
}

// The cancellations make room for the bookings, which fill the quota again.
table Burst     | size: Size | status: Int {
  reports       | 8          | 200
  moves         | 8          | 200
  recounts      | 8          | 200
  retimings     | 8          | 200
  cancellations | 16         | 200
  bookings      | 8          | 201
  timetables    | 8          | 201
  refusals      | 40         | 409
}

fn Corridor.make(self, burst: Burst, number: Size) -> Int {
  bus = departure_count - 1 - number
  path: Url = "/departures/{@ids[bus]}"
  booking = @bookings[bus]
  match burst {
    :reports => @report(bus)
    :moves => {
      later = json.object().put("departs_at", booking.departs_at + 9s).finish()
      change(@planner, "PATCH", path, later)
    }
    :recounts => change(@planner, "PATCH", path, `{"passengers":1000}`)
    :retimings =>
      change(@engineer, "PUT", "/junctions/0", junction_form(Moment.from_seconds(7 + 7 * number)))
    :cancellations => change(@planner, "DELETE", path, "")
    :bookings => change(@planner, "POST", "/departures", json.encode(booking))
    :timetables => change(@planner, "POST", "/timetables", timetable_form([booking]))
    :refusals => change(@planner, "POST", "/timetables", timetable_form(@bookings))
  }
}

// A slow machine makes a change slow too, so this counts the changes that end while reads wait.
fn try_burst(corridor: Corridor, burst: Burst) {
  paths: List<Url> = [
    "/junctions",
    "/junctions/0",
    "/junctions/0/cycles",
    "/junctions/0/grants",
    "/departures",
    "/departures/{corridor.ids[0]}",
  ]

  (ends, (asked, waited)) = tasks.all(
    () => tasks.map_index(burst.size, number => {
      if corridor.make(burst, number) != burst.status { panic("a change got the wrong reply") }
      Clock.monotonic()
    }),
    () => {
      _ = tasks.sleep(200ms)
      (Clock.monotonic(), tasks.map(paths, path => corridor.time_read(path)).max() else 0s)
    },
  )

  meanwhile = ends.count(ended => asked < ended < asked + waited)
  Console.print("{burst.size} {burst.name}: reads took {waited}, in which {meanwhile} ended")
  if waited > 500ms and meanwhile > 3 { panic("a read waited for the queue") }
}

fn main() {
  server = start()
  corridor = Corridor.open()
  for burst in Burst.all { try_burst(corridor, burst) }
  try_single_reports(corridor)
  if exec.stop(server, :term, 30s) is not :exited(0) { panic("the server didn't stop cleanly") }
}
