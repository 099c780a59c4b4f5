// Which bus gets a cycle, how that is repaid, and how both are shown.
import json
import server/scenarios { TestClient }
import ../main { with_server }
import ./support/dates { at, clock_time, set_clock }
import ./support/forms { booking_form, route_form }
import ./support/people { Staff, open_corridor }
import ./support/readings { crossings, grants }
import ./support/requests { book }

with scenarios

test "a fuller bus takes a contested cycle, and the loser's later arrivals and grants change" {
  with_server(() => {
    Staff { pablo, .. } = open_corridor()
    emptier = book(pablo, "07:00:00", 80)
    fuller = pablo.post("/departures", booking_form(at("06:59:56"), 160))
    expect fuller.json_at("replanned") == json.encode([emptier])

    plan = pablo.get("/departures/{emptier}")
    expect not plan.json_at("timeline.0").contains("grant")
    expect plan.int_at("timeline.0.wait_seconds") == 25
    expect plan.text_at("timeline.1.arrives_at") == at("07:01:40")
    expect plan.text_at("timeline.1.crosses_at") == at("07:01:52")
    expect plan.text_at("timeline.1.grant.kind") == "earlier_green"
  })
}

test "an emptier bus shares a green that a fuller one won" {
  with_server(() => {
    Staff { pablo, .. } = open_corridor()
    (emptier, fuller) = (book(pablo, "06:59:56", 80), book(pablo, "07:00:00", 160))
    expect crossings(pablo, emptier) == ["07:00:31", "07:01:11"]
    expect pablo.get("/departures/{emptier}").text_at("timeline.0.grant.departure") == fuller
  })
}

test "a bus that shares a green is listed as replanned when that grant changes" {
  with_server(() => {
    Staff { pablo, .. } = open_corridor()
    (sharer, holder) = (book(pablo, "07:00:00", 10), book(pablo, "07:00:00", 80))
    before = pablo.get("/departures/{sharer}").json_at("timeline")

    // One takes the cycle for a longer green, and the other moves the repayment.
    fullest = pablo.post("/departures", booking_form(at(each("07:00:02", "07:00:54")), 160))
    expect crossings(pablo, sharer) == ["07:00:35", "07:01:15"]
    expect pablo.get("/departures/{sharer}").json_at("timeline") != before
    expect fullest.json_at("replanned") == json.encode([sharer, holder])
  })
}

test "a bus wins its cycle back when it fills up, or when the winner is cancelled" {
  with_server(() => {
    Staff { elena, pablo, .. } = open_corridor()
    (loser, winner) = (book(pablo, "07:00:00", 80), book(pablo, "06:59:56", 160))
    (method, id, body) = each(("PATCH", loser, `{"passengers":161}`), ("DELETE", winner, ""))
    expect elena.call(method, "/departures/{id}", body).status() == 403
    expect crossings(pablo, loser) == ["07:01:00", "07:01:52"]

    expect pablo.call(method, "/departures/{id}", body).int_at("replanned.size") == 1
    expect crossings(pablo, loser) == ["07:00:35", "07:01:15"]
  })
}

test "a bus on its way keeps the crossings that it has made, and can lose a grant ahead" {
  with_server(() => {
    Staff { pablo, .. } = open_corridor()
    (ahead, behind) = (book(pablo, "07:00:20", 80), book(pablo, "07:00:30", 40))
    expect crossings(pablo, ahead) == ["07:00:55", "07:01:35"]

    set_clock("07:00:56")
    expect pablo.patch("/departures/{behind}", `{"passengers":160}`).status() == 200
    expect crossings(pablo, ahead) == ["07:00:55", "07:01:52"]

    set_clock("07:01:52")
    expect pablo.patch("/departures/{ahead}", `{"passengers":1}`).text_at("error") == "finished"
    expect pablo.delete("/departures/{ahead}").text_at("error") == "finished"
  })
}

test "a junction's cycles show the borrowed green and its repayment" {
  with_server(() => {
    Staff { elena, pablo, .. } = open_corridor()
    _ = book(pablo, "07:00:20", 80)
    shown = elena.get("/junctions/calle-45/cycles?at={at("07:00:10")}&limit=3")
    for (field, expected) in [
      ("corridor_green.seconds", [30, 30, 30]),
      ("cross_green.seconds", [19, 29, 24]),
      ("lent_seconds", [5, 0, 0]),
      ("repaid_seconds", [0, 5, 0]),
    ] {
      expect List.filled_by(3, cycle => shown.int_at("cycles.{cycle}.{field}")) == expected
    }

    expect shown.text_at("cycles.1.corridor_green.from") == at("07:00:55")
    expect shown.text_at("cycles.1.cross_green.from") == at("07:01:28")
    expect elena.get("/junctions/calle-45/cycles?at={at("03:00:00")}").status() == 400
  })
}

// How the grant at a departure's first junction is repaid: the seconds, and the start of each
// cycle.
fn repayments(client: TestClient, id: Str) -> Text {
  (plan, path) = (client.get("/departures/{id}"), "timeline.0.grant.repayments")
  shown = List.filled_by(plan.int_at("{path}.size"), row => {
    starts = clock_time(plan.text_at("{path}.{row}.cycle_starts_at"))
    "{plan.int_at("{path}.{row}.seconds")} at {starts}"
  })

  shown.join(", ")
}

test "a repayment is shown in the cycles that the fuller buses leave room in" {
  with_server(() => {
    Staff { pablo, .. } = open_corridor()
    (fuller, expected) =
      each(("07:00:52", "2 at 07:01:00, 4 at 07:02:00"), ("07:00:54", "6 at 07:02:00"))
    _ = book(pablo, fuller, 160)
    expect repayments(pablo, book(pablo, "07:00:00", 80)) == expected
  })
}

test "a timeline shows a grant only for a crossing in its borrowed seconds" {
  with_server(() => {
    Staff { pablo, .. } = open_corridor()
    _ = book(pablo, "07:00:20", 160)
    (departs, is_borrowed) = each(("07:00:24", true), ("07:00:25", false), ("06:59:54", false))
    plan = pablo.get("/departures/{book(pablo, departs, 80)}")
    expect plan.int_at("timeline.0.wait_seconds") == 0
    expect plan.json_at("timeline.0").contains("grant") == is_borrowed
  })
}

test "a cancelled bus's debt is still repaid if its cycle had begun, and its later grants go" {
  with_server(() => {
    Staff { elena, pablo, .. } = open_corridor()
    id = book(pablo, "07:00:20", 80)
    expect elena.get("/junctions/calle-53/grants").int_at("items.size") == 1

    set_clock("07:00:56")
    expect pablo.delete("/departures/{id}").status() == 200
    expect elena.get("/junctions/calle-45/grants").text_at("items.0.departure") == id
    expect elena.get("/junctions/calle-53/grants").int_at("items.size") == 0

    set_clock("07:01:10")
    expect elena.get("/junctions/calle-45/cycles").int_at("cycles.0.repaid_seconds") == 5
  })
}

test "a route may pass a junction twice, and its bus may then meet its own repayment" {
  with_server(() => {
    Staff { pablo, .. } = open_corridor()
    travel = each(120, 50)
    route = route_form("B11", [("calle-45", 35), ("calle-45", travel)])
    expect pablo.post("/routes", route).status() == 201

    booked = pablo.post("/departures", booking_form(at("07:00:00"), 80, route: "B11"))
    id = booked.text_at("departure.id")
    if travel == 120 {
      expect crossings(pablo, id) == ["07:00:35", "07:02:35"]
      expect grants(pablo, "calle-45") == ["07:00:00: longer_green 6", "07:02:00: longer_green 6"]
    } else {
      expect crossings(pablo, id) == ["07:00:35", "07:02:00"]
      expect grants(pablo, "calle-45") == ["07:00:00: longer_green 6"]
      expect booked.int_at("departure.timeline.1.wait_seconds") == 35
      expect not booked.json_at("departure.timeline.1").contains("grant")
    }
  })
}

test "a repayment gives way to a fuller bus until the cycle that lends has begun" {
  with_server(() => {
    Staff { pablo, .. } = open_corridor()
    emptier = book(pablo, "07:00:00", 80)
    has_begun = each(false, true)
    set_clock(if has_begun { "07:00:01" } else { "06:59:59" })
    fuller = book(pablo, "07:00:50", 250)
    if has_begun {
      expect repayments(pablo, emptier) == "6 at 07:01:00"
      expect crossings(pablo, fuller) == ["07:02:00", "07:02:52"]
      expect grants(pablo, "calle-53") == ["07:02:00: earlier_green 8"]
    } else {
      expect repayments(pablo, emptier) == "4 at 07:01:00, 2 at 07:02:00"
      expect crossings(pablo, fuller) == ["07:01:25", "07:02:05"]
    }
  })
}
