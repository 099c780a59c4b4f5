// A scene runs the real server on a simulated network, disk and clock. Those here cover every route
// at once, and src/scenes/ has a file for each subject.
import json
import server/access_test { Customer }
import server/request_search
import server/scenarios { kill, start }
import ./scenes/support/dates { at }
import ./scenes/support/forms {
  amendment_form, batch_form, booking_form, junction_form, report_form, route_form, timetable_form,
}
import ./scenes/support/people { Staff, hire, log_in, open_corridor, sign_up }
import ./scenes/support/readings { refusal_in }
import ./scenes/support/requests { book, confirm_clock, move }

with scenarios

// If `autostart` is false, the scene has to start the server itself.
pub fn with_server(autostart: Bool = true, scene: fn()) {
  admin: List<Text> = ["ADMIN_NAME=admin", "ADMIN_PASSWORD=admin password"]
  scenarios.run(main, autostart, settings: admin, scene)
}

pub fn crash_and_restart() {
  kill()
  start([])
}

test "no field of any form may be left out" {
  with_server(() => {
    Staff { elena, pablo, .. } = open_corridor()
    (admin, id) = (log_in("admin"), book(pablo, "07:00:00", 80))
    booking = booking_form(at("08:00:00"), 80)
    (client, method, path, form) = each(
      (admin, "PUT", "/staff/elena", json.object().put("role", "planner").finish()),
      (admin, "POST", "/clock", json.object().put("now", at("04:00:00")).finish()),
      (elena, "PUT", "/junctions/calle-45", junction_form()),
      (pablo, "POST", "/routes", route_form("B11")),
      (pablo, "POST", "/departures", booking),
      (pablo, "POST", "/timetables", timetable_form([booking])),
      (pablo, "POST", "/reports", batch_form([report_form(id, 0, at("07:00:55"))])),
      (pablo, "PATCH", "/departures/{id}", amendment_form(passengers: 1)),
    )
    fields = json.decode<Map<Text, json.RawJson>>(form)
    for left_out, _ in fields {
      var rest = copy fields
      _ = rest.swap_remove(left_out)
      expect refusal_in(client.call(method, path, json.encode(rest)))
        == "400 bad_request {left_out}"
    }

    expect 200 <= client.call(method, path, form).status() <= 204
  })
}

// A member in each role. They send the requests that are hard to guess.
fn set_up_team(name: Str) -> Customer {
  (engineer, planner) = (hire("{name}-e", "engineer"), hire("{name}-p", "planner"))
  controller = hire("{name}-c", "controller")
  for junction in ["calle-45", "calle-53"] {
    _ = engineer.put("/junctions/{junction}", junction_form())
  }

  for route in ["{name}", "{name}-spare"] { _ = planner.post("/routes", route_form(route)) }

  booked = planner.post("/departures", booking_form(at("07:00:00"), 80, route: name))
  _ = planner.post("/timetables", timetable_form([booking_form(at("06:59:56"), 80, route: name)]))
  _ = planner.patch("/departures/{booked.text_at("departure.id")}", `{"passengers":90}`)
  _ = move(planner, booked.text_at("departure.id"), "07:00:05")
  late = report_form(booked.text_at("departure.id"), 0, at("07:00:55"))
  _ = controller.post("/reports", batch_form([late]))
  for query in [
    "/departures?since", "/junctions/calle-45/grants?since", "/junctions/calle-45/cycles?at",
  ] {
    _ = planner.get("{query}={at("07:00:00")}")
  }

  admin = log_in("admin")
  _ = confirm_clock(admin, at("04:00:00"))

  Customer {
    people: [engineer, planner, controller],
    staff: [admin],
    staff_only: ["/staff/*", "/clock"],
    refused: [
      (planner, "PUT /junctions/*"),
      (engineer, "POST DELETE /routes/*"),
      (engineer, "POST /timetables"),
      (engineer, "POST /reports"),
      (engineer, "POST PATCH DELETE /departures/*"),
      (controller, "PUT /junctions/*"),
      (controller, "POST DELETE /routes/*"),
      (controller, "POST /timetables"),
      (controller, "POST PATCH DELETE /departures/*"),
      (sign_up("{name}-s"), "/* except /join /login /logout /me /healthz"),
    ],
  }
}

test "each route refuses the roles that it isn't for" {
  set_time_limit(5m)
  access_test.run(scene => with_server(scene), set_up_team, [:shared("/*")])
}

test "no sequence of requests breaks a rule" (seed: request_search.Seed) {
  set_time_limit(10m)
  request_search.run(scene => with_server(scene), seed, set_up_team)
}
