// What happens when the machine's clock is wrong, or long after the last change.
import server/scenarios
import ../main { crash_and_restart, with_server }
import ./support/dates { at, from_now, set_clock }
import ./support/forms { batch_form, booking_form, junction_form, report_form, route_form }
import ./support/people { Staff, hire, log_in, open_corridor }
import ./support/readings { expect_plan_for_07_00_20, read_everything, refusal_in }
import ./support/requests { Change, book, confirm_clock, make_change, move }

with scenarios

test "a change under a wrong date is refused, and the timetable is there when it's put right" {
  with_server(() => {
    Staff { pablo, .. } = open_corridor()
    id = book(pablo, "07:00:00", 80)
    plan = pablo.get("/departures/{id}").body

    // Sessions end with the jump, so both log in again.
    set_clock("04:00:00", days_later: 365)
    refusals = [
      log_in("elena").put("/junctions/calle-45", junction_form()),
      log_in("pablo").post("/departures", booking_form(at("08:00:00"), 80)),
    ]

    scenarios.wait(11m, jumps: 11)
    set_clock("05:00:00")
    planner = log_in("pablo")
    expect planner.get("/departures/{id}").body == plan
    expect planner.post("/departures", booking_form(at("08:00:00"), 80)).status() == 201
    for refusal in refusals {
      expect refusal.status() == 409 and refusal.text_at("error") == "check_clock"
    }
  })
}

test "every kind of change is made up to 10 days after the last, and is refused a second later" {
  set_time_limit(5m)
  with_server(() => {
    Staff { elena, pablo, .. } = open_corridor()
    id = pablo.post("/departures", booking_form(at("07:00:00", days_later: 10), 80))
      .text_at("departure.id")
    (now, is_believed) = each(("04:00:00", true), ("04:00:01", false))
    set_clock(now, days_later: 10)
    before = read_everything(elena, id)
    reply = make_change(each(Change.all), elena, pablo, id)
    if is_believed {
      expect 200 <= reply.status() <= 201
    } else {
      expect reply.status() == 409 and reply.text_at("error") == "check_clock"
      expect read_everything(elena, id) == before
    }
  })
}

test "after a long gap, nothing in the plan is changed until the admin confirms the date" {
  with_server(() => {
    Staff { elena, pablo, .. } = open_corridor()
    id = book(pablo, "07:00:00", 80)
    set_clock("04:00:00", days_later: 10)
    expect elena.put("/junctions/calle-45", junction_form()).status() == 200

    set_clock("04:00:01", days_later: 20)
    refusal = elena.put("/junctions/calle-45", junction_form())
    expect refusal.status() == 409 and refusal.text_at("error") == "check_clock"
    for part in [at("04:00:00", days_later: 10), at("04:00:01", days_later: 20), "POST /clock"] {
      expect refusal.text_at("message").contains(part)
    }

    expect pablo.get("/departures/{id}").status() == 200
    expect pablo.post("/routes", route_form("B11")).status() == 201
    expect pablo.put("/junctions/calle-45", junction_form()).status() == 403
    expect confirm_clock(elena, at("04:00:01", days_later: 20)).status() == 403

    admin = log_in("admin")
    (too_far, near_enough) = each(("04:05:02", "04:05:01"), ("03:55:00", "03:55:01"))
    for wrong in [at(too_far, days_later: 20), "0000-01-01T00:00:00Z", "9999-12-31T23:59:59.5Z"] {
      differs = confirm_clock(admin, wrong)
      expect differs.status() == 409 and differs.text_at("error") == "clock_differs"
    }

    expect elena.put("/junctions/calle-45", junction_form()).text_at("error") == "check_clock"
    expect confirm_clock(admin, at(near_enough, days_later: 20)).status() == 204
    crash_and_restart()
    expect elena.put("/junctions/calle-45", junction_form()).status() == 200
  })
}

test "a confirmation alters no timeline, and the next gap is measured from the clock's time" {
  with_server(() => {
    Staff { elena, pablo, .. } = open_corridor()
    id = book(pablo, "07:00:20", 80)
    _ = book(pablo, "07:00:30", 40)
    now = each("06:00:00", "07:00:56", "07:02:00")
    set_clock(now)
    before = read_everything(elena, id)
    ahead = from_now(200s).replace("-05:00", ".25-05:00")
    expect confirm_clock(log_in("admin"), ahead).status() == 204
    expect read_everything(elena, id) == before

    set_clock(now, days_later: 10)
    over = each(0, 1)
    scenarios.move_clock(1s * over)
    expect elena.put("/junctions/calle-45", junction_form()).status()
      == if over == 0 { 200 } else { 409 }
  })
}

test "the very first change is never refused for its date, unless a confirmation came before it" {
  with_server(() => {
    elena = hire("elena", "engineer")
    is_confirmed = each(false, true)
    if is_confirmed {
      expect confirm_clock(log_in("admin"), at("04:00:00")).status() == 204
    }

    set_clock("04:00:00", days_later: 20)
    expect elena.put("/junctions/calle-45", junction_form()).status()
      == if is_confirmed { 409 } else { 200 }
  })
}

test "a stale report under a fast clock doesn't finish a bus for good" {
  with_server(() => {
    Staff { pablo, carla, .. } = open_corridor()
    id = book(pablo, "07:00:00", 80)
    set_clock("06:50:00")
    set_clock("06:50:00", days_later: 3)
    stale = carla.post("/reports", batch_form([report_form(id, 0, at("07:00:55"))]))
    expect stale.status() == 200 and stale.body == `{"results":["finished"],"replanned":[]}`
    if each(false, true) { crash_and_restart() }

    set_clock("06:51:00")
    expect move(pablo, id, "07:00:20").status() == 200
    expect_plan_for_07_00_20(pablo, id)
  })
}

test "a request with reports starts the 10 days again only if one is accepted" {
  with_server(() => {
    Staff { pablo, carla, .. } = open_corridor()
    _ = book(pablo, "07:00:00", 80)
    later = pablo.post("/departures", booking_form(at("07:00:00", days_later: 7), 80))
    stale = report_form("unknown", 0, at("07:00:55"))
    fresh = report_form(later.text_at("departure.id"), 0, at("07:00:55", days_later: 7))

    set_clock("04:00:00", days_later: 6)
    has_fresh = each(false, true)
    sent = carla.post("/reports", batch_form(if has_fresh { [stale, fresh] } else { [stale] }))
    expect sent.json_at("results")
      == if has_fresh { `["not_found","accepted"]` } else { `["not_found"]` }

    set_clock("04:00:00", days_later: 11)
    again = carla.post("/reports", batch_form([stale]))
    if has_fresh {
      expect again.json_at("results") == `["not_found"]`
    } else {
      expect refusal_in(again) == "409 check_clock no field"
    }
  })
}

test "the clock is checked after a change's fields, and before its route or its id" {
  with_server(() => {
    Staff { pablo, .. } = open_corridor()
    set_clock("04:00:00", days_later: 11)
    departs = at("07:00:00", days_later: 11)
    expect refusal_in(pablo.post("/departures", booking_form(departs, 80, route: "B99")))
      == "409 check_clock no field"
    expect refusal_in(pablo.delete("/departures/unknown")) == "409 check_clock no field"
    expect refusal_in(pablo.post("/departures", booking_form(departs, 1001)))
      == "400 bad_request passengers"
  })
}
