// Fills the built server to its quotas, makes the changes that replan the most, and kills it to see
// that the plan is on the disk. It prints how long each step takes.
import exec
import io
import json
import web
import ./support/api { Booking, Leg, Report, client, hire, send, start }

const junction_count = 2_000
const crossing_count = 200_000

fn timed<T, E>(step: Str, run: fn() -> T fails E) -> T {
  started = Clock.monotonic()
  outcome = run()
  Console.print("{step}: {(Clock.monotonic() - started).ms()} ms")
  outcome
}

fn longest_name(number: Int) -> Text { number.zero_pad(64) }

// The usual cycle is 66 seconds, and its corridor green can repay just one second at a time.
fn set_junction(engineer: web.Client, number: Int, cross_green: Int = 40) {
  form = json.object()
    .put("cycle_starts_at", Moment.epoch())
    .object("corridor", json.object().put("green", 16).put("walk", 15).put("clearance", 5))
    .object("cross", json.object().put("green", cross_green).put("walk", 30).put("clearance", 5))
    .put("lendable_seconds", 10)
    .put("repay_within_cycles", 10)
  _ = send(engineer, "PUT", "/junctions/{longest_name(number)}", form.finish())
}

// The buses are twelve cycles apart, so every crossing wins a grant and takes ten cycles to repay
// it. Doubling the first junction's cycle then moves each of those grants to another cycle.
fn try_full_timetable(leg_count: Int) {
  Console.print("{crossing_count / leg_count} departures through {leg_count} junctions each")
  var server = start()
  admin = client("login", "admin")
  (engineer, planner) = (hire(admin, "engineer"), hire(admin, "planner"))
  for number in 0..junction_count { set_junction(engineer, number) }

  route = longest_name(0)
  legs =
    List.filled_by(leg_count, number => Leg { junction: longest_name(number), travel_seconds: 50 })
  _ = send(planner, "POST", "/routes", json.object().put("name", route).put("legs", legs).finish())

  first = (Clock.now() + 1h).round_up(132s)
  bookings = List.filled_by(crossing_count / leg_count, number => {
    Booking { route, departs_at: first + 792s * number, passengers: number * 37 % 250 }
  })

  timetable = json.object().put("departures", bookings).finish()
  booked = timed("book the timetable", () => send(planner, "POST", "/timetables", timetable))
  (kept, dropped) = (booked.at("booked").item(0).text(), booked.at("booked").item(1).text())

  one_more = json.encode(bookings[0])
  refusal = planner.send("/departures", web.Request { method: "POST", body: :json(one_more) })
  if refusal.status() != some(409) { panic("the quota wasn't enforced") }

  // Each of these buses is a cycle late, which moves all of its grants.
  controller = hire(admin, "controller")
  reports = List.filled_by(1000, number => {
    departure = booked.at("booked").item(number).text()
    Report { departure, leg: 0, arrives_at: bookings[number].departs_at + 50s + 66s }
  })

  batch = json.object().put("reports", reports).finish()
  judged = timed("report", () => send(controller, "POST", "/reports", batch))
  if judged.at("results").decode<List<Text>>() != List.filled(1000, "accepted") {
    panic("a report wasn't accepted")
  }

  stale = json.object().put("reports", reports.map(it => Report { ..it, leg: 1 })).finish()
  ignored = timed("stale reports", () => send(controller, "POST", "/reports", stale))
  if ignored.at("results").decode<List<Text>>() != List.filled(1000, "not_next") {
    panic("a report wasn't stale")
  }

  timed("retime", () => set_junction(engineer, 0, cross_green: 106))
  _ = timed("cancel", () => send(planner, "DELETE", "/departures/{dropped}"))
  _ = timed("book", () => send(planner, "POST", "/departures", one_more))
  _ = timed("recount", () => send(planner, "PATCH", "/departures/{kept}", `{"passengers":1000}`))
  earlier = json.object().put("departs_at", first - 132s).finish()
  _ = timed("move", () => send(planner, "PATCH", "/departures/{kept}", earlier))
  _ = timed("list", () => planner.get("/departures?limit=200"))
  _ = timed("grants", () => planner.get("/junctions/{longest_name(1)}/grants?limit=200"))
  _ = timed(
    "cycles",
    () => planner.get("/junctions/{longest_name(1)}/cycles?limit=200&at={first + 24h * 300}"),
  )

  plan = planner.get("/departures/{kept}").body
  _ = exec.stop(server, :kill, 0s)
  server = timed("restart", start)
  if planner.get("/departures/{kept}").body != plan { panic("the plan changed") }
  if exec.stop(server, :term, 30s) is not :exited(0) { panic("the server didn't stop cleanly") }
}

fn main() {
  for leg_count in [100, 20] {
    try_full_timetable(leg_count)
    io.remove_tree("data")
  }
}
