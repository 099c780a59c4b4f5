// Booking departures, one at a time or as a timetable, and listing them.
import json
import random
import server/scenarios
import ../main { crash_and_restart, with_server }
import ./support/dates { at, from_now, set_clock }
import ./support/forms { booking_form, junction_form, timetable_form }
import ./support/people { Staff, log_in, open_corridor }
import ./support/readings { crossings, refusal_in }
import ./support/requests { book, confirm_clock }

with scenarios

test "a booking gets a timeline with its grant and repayment, which outlasts a crash" {
  with_server(() => {
    Staff { elena, pablo, .. } = open_corridor()
    booked = pablo.post("/departures", booking_form(at("07:00:00"), 80))
    id = booked.text_at("departure.id")
    expect booked.status() == 201

    crash_and_restart()
    plan = elena.get("/departures/{id}")
    expect plan.json_at("timeline") == booked.json_at("departure.timeline")
    expect plan.text_at("finishes_at") == at("07:01:15")
    expect plan.text_at("timeline.0.arrives_at") == at("07:00:35")
    expect plan.int_at("timeline.0.wait_seconds") == 0
    expect plan.int_at("timeline.0.delay_seconds") == 0 and plan.int_at("delay_seconds") == 0
    expect plan.text_at("timeline.0.grant.departure") == id
    expect plan.text_at("timeline.0.grant.kind") == "longer_green"
    expect plan.text_at("timeline.0.grant.green_from") == at("07:00:30")
    expect plan.int_at("timeline.0.grant.seconds") == 6
    expect plan.text_at("timeline.0.grant.repayments.0.cycle_starts_at") == at("07:01:00")
    expect plan.int_at("timeline.0.grant.repayments.0.seconds") == 6
    expect not plan.json_at("timeline.1").contains("grant")
    expect pablo.delete("/routes/B10").text_at("error") == "route_in_use"
  })
}

test "a booking needs a planner, a route and a time in the coming year" {
  with_server(() => {
    Staff { elena, pablo, .. } = open_corridor()
    expect elena.post("/departures", booking_form(at("07:00:00"), 80)).status() == 403
    for (form, code) in [
      (booking_form(at("07:00:00"), 80, route: "B11"), "unknown_route"),
      (booking_form(at("03:00:00"), 80), "too_late"),
      (booking_form("9999-03-01T07:00:00-05:00", 80), "too_early"),
    ] {
      expect pablo.post("/departures", form).text_at("error") == code
    }

    expect pablo.post("/departures", booking_form(at("07:00:00"), -1)).status() == 400
  })
}

test "a timetable is booked whole or not at all, and its order settles ties" {
  with_server(() => {
    Staff { pablo, .. } = open_corridor()
    earlier = book(pablo, "07:00:01", 10)
    bookings: List<Text> = [booking_form(at("06:59:56"), 80), booking_form(at("07:00:00"), 80)]
    late = pablo.post("/timetables", timetable_form(bookings + [booking_form(at("03:00:00"), 80)]))
    expect late.text_at("error") == "too_late"
    expect pablo.get("/departures").int_at("items.size") == 1

    booked = pablo.post("/timetables", timetable_form(bookings))
    expect crossings(pablo, booked.text_at("booked.0")) == ["07:00:31", "07:01:11"]
    expect crossings(pablo, booked.text_at("booked.1")) == ["07:01:00", "07:01:52"]
    expect booked.json_at("replanned") == json.encode([earlier])
  })
}

test "a refused timetable names the first departure that's at fault" {
  with_server(() => {
    Staff { pablo, .. } = open_corridor()
    _ = book(pablo, "07:00:00", 80)
    good = booking_form(at("08:00:00"), 80)
    unknown = booking_form(at("08:00:00"), 80, route: "B99")
    past = booking_form(at("08:00:00", days_later: -1), 80)
    expect refusal_in(pablo.post("/timetables", timetable_form([good, unknown, unknown])))
      == "400 unknown_route departures[1].route"
    expect refusal_in(pablo.post("/timetables", timetable_form([good, good, past])))
      == "400 too_late departures[2].departs_at"
    expect pablo.get("/departures").int_at("items.size") == 1
  })
}

// Each way to spoil a well-formed booking, by putting `bad` in place of `good`.
table Mistake   | good: Str | bad: Str | code: Str       | field: Str {
  unknown_route | "B10"     | "B99"    | "unknown_route" | "route"
  too_late      | "T08"     | "T03"    | "too_late"      | "departs_at"
  too_early     | "2027"    | "2029"   | "too_early"     | "departs_at"
  fraction      | ":00-"    | ":00.5-" | "bad_request"   | "departs_at"
  before_1970   | "2027"    | "1969"   | "bad_request"   | "departs_at"
}

fn Mistake.form(self) -> Text { booking_form(at("08:00:00"), 80).replace(@good, @bad) }

test "whatever is wrong with a booking, the refusal has its field, and its row in a timetable" (
  seed: u64,
) {
  set_time_limit(5m)
  with_server(() => {
    Staff { pablo, .. } = open_corridor()
    var rng = random.new(seed)
    for first in Mistake.all {
      expect refusal_in(pablo.post("/departures", first.form())) == "400 {first.code} {first.field}"

      good = List.filled(rng.below(12), booking_form(at("08:00:00"), 80))
      rest = List.filled_by(rng.below(3), _ => Mistake.all[rng.below(Mistake.all.size)].form())
      expect refusal_in(pablo.post("/timetables", timetable_form(good + [first.form()] + rest)))
        == "400 {first.code} departures[{good.size}].{first.field}"
    }

    expect pablo.get("/departures").int_at("items.size") == 0
  })
}

test "departures and grants are listed in order of time, a page at a time" {
  with_server(() => {
    Staff { pablo, .. } = open_corridor()
    ids = ["09:00:00", "08:00:00", "07:00:00"].map(time => book(pablo, time, 80))
    for (path, field) in [("/departures", "id"), ("/junctions/calle-45/grants", "departure")] {
      query = "{path}?since={at("08:00:00")}&limit=1"
      first = pablo.get(query)
      expect first.text_at("items.0.{field}") == ids[1]
      expect pablo.get("{query}&from={first.text_at("next")}").text_at("items.0.{field}") == ids[0]
    }
  })
}

test "departures and grants are kept for 30 days" {
  with_server(() => {
    Staff { pablo, .. } = open_corridor()
    _ = book(pablo, "07:00:00", 80)
    newer = book(pablo, "09:00:00", 80)

    set_clock("08:00:00")
    scenarios.move_clock(scenarios.day * 30)
    expect confirm_clock(log_in("admin"), from_now()).status() == 204
    elena = log_in("elena")
    expect elena.put("/junctions/calle-45", junction_form()).status() == 200
    scenarios.wait(11m, jumps: 11)
    for (path, field) in [("/departures", "id"), ("/junctions/calle-45/grants", "departure")] {
      expect elena.get(path).text_at("items.0.{field}") == newer
    }
  })
}
